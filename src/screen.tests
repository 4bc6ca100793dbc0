// A few characters of each width in bytes, so that runs of them meet a line's end in every way.
const characters: List<Text> = [" ", "x", "é", "編", "🧶"]

type Kind = Int where 0 <= it <= 4

test "every line of a rival's remark is marked and fits in 80 columns, and none of it is lost" (
  runs: List<(Kind, u8)>,
  ink: Ink,
) {
  typed = runs.map(((kind, count)) => characters[kind].repeat(count % 70)).join("")
  remark = typed.first_bytes(252).trim()
  if remark.is_empty() { return }

  text = notice_text(ink, :rival_said(remark))
  expect text.ends_with("\n")
  var rest = remark
  for line in text.lines() {
    expect line.size < 80  // No character takes more columns than bytes.
    part = line.strip_prefix("Your rival says: ") else panic("a line isn't marked")
    expect part == longest_part(rest)
    rest = rest[part.size..]
  }

  expect rest == ""
}

// Takes a character at a time, and then goes back to the last space if it has to.
fn longest_part(rest: Str) -> Text {
  var part = "", through_space = ""
  for character in rest.chars {
    if part.size + character.utf8_size() > 60 {
      return if through_space == "" { part } else { through_space }
    }

    part.push_char(character)
    if character == ' ' { through_space = part }
  }

  part
}
