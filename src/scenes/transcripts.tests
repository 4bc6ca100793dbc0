// Helpers that pick things out of what a player has heard.

// The letters between each pair of brackets.
pub fn stripes_in(text: Str) -> List<Text> {
  text.words().filter_map(word => word.strip_prefix("[")?.strip_suffix("]")).map(each => copy each)
}

// Adds up the points that are marked on stripes and garments, such as `+4`.
pub fn points_in(text: Str) -> Int {
  text.words().filter_map(word => word.strip_prefix("+")?.to_int()).sum()
}

// Joins the lines that have nothing but these characters.
fn lines_made_of(characters: Str, text: Str) -> Text {
  lines = text.lines().map(line => line.trim())
  lines.filter(line => line.bytes.all(each => characters.bytes.has(each))).join("")
}

pub fn strand_in(text: Str) -> Text { lines_made_of("RYGBP", text) }

// The marks under the strand, which show where each stitch went.
pub fn marks_in(text: Str) -> Text { lines_made_of("mhs.MHS-", text) }

// The rival's moves that are announced in `text`, as they'd be typed.
pub fn rival_moves_in(text: Str) -> List<Text> {
  text.lines().filter_map(line => match line.trim_suffix(".").words().list() {
    ["Your", "rival", "knits", "a", "row", "of", "their", garment] => "knit {garment}"
    ["Your", "rival", "winds", "off", count, _] => "wind {count}"
    ["Your", "rival", "unravels", count, _] => "unravel {count}"
    else => none
  })
}

// What follows the mark, on each line that's marked as the rival's.
pub fn rival_words_in(text: Str) -> List<Text> {
  text.lines().filter_map(line => line.strip_prefix("Your rival says: ")).map(each => copy each)
}
