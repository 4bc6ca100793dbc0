// What a player can type.
import ./computer { Level }
import ./duel { Move }
import ./yarn { End, Garment }

pub type Command =
  | play(word: Text)  // The word is empty if any rival will do.
  | solo(Level, End)  // The end is the player's.
  | move(Move)
  | say(remark: Text)
  | look
  | resign
  | color(is_on: Bool)
  | rules
  | help
  | quit

// Whether it can start a duel, move one on or end one. `quit` ends one only as any hang-up does.
pub fn Command.may_change_a_duel(self) -> Bool {
  self is :play(_) | :solo(_, _) | :move(_) | :resign
}

const blanks = ascii_set(" \t")

// Returns none if the line isn't a command. Case and extra spaces matter only inside a remark.
pub fn parse(line: [u8]) -> Command? {
  claim if result is some(:say(remark)) { not remark.is_empty() and not remark.has_controls() }

  // Nor can a remark break its line, or turn the text on it around.
  claim if result is some(:say(remark)) {
    every code in utf8_chars(remark) { not (0x2028 <= code <= 0x202e or 0x2066 <= code <= 0x2069) }
  }

  typed = try line.utf8()
  text = typed.lower_ascii()
  match text.words().list() {
    ["play"] => :play("")
    ["play", word] => :play(word)
    ["solo"] => :solo(:easy, :outside)
    ["solo", word] if End.from_name(word) is some(end) => :solo(:easy, end)
    ["solo", level] => :solo(try Level.from_name(level), :outside)
    ["solo", level, end] => :solo(try Level.from_name(level), try End.from_name(end))
    ["knit", garment] => :move(:knit(try Garment.from_name(garment)))
    ["wind", stitches] => :move(:wind(try stitches.to_int()))
    ["unravel"] => :move(:unravel(1))
    ["unravel", pieces] => :move(:unravel(try pieces.to_int()))
    ["say", ..] => :say(try parse_remark(typed.trim_start()["say".size..]))
    ["look"] => :look
    ["resign"] => :resign
    ["color", "on"] => :color(true)
    ["color", "off"] => :color(false)
    ["rules"] => :rules
    ["help"] => :help
    ["quit"] => :quit
    else => none
  }
}

// A control character could let a remark pass for the server's own line, or work the rival's
// terminal.
fn parse_remark(rest: Str) -> Text? {
  remark = rest.trim_chars(blanks)
  if remark.is_empty() or remark.has_controls() { return none }
  for character in remark.chars {
    // The separators of lines and paragraphs, and the marks that change the direction of text.
    if character is '\u{2028}'..='\u{202e}' | '\u{2066}'..='\u{2069}' { return none }
  }

  remark
}

expect parse("  PLAY  Wool ") == :play("wool")
expect parse("play") == :play("")
expect parse("play with me") is none
expect parse("play solo") == :play("solo")
expect parse("solo") == :solo(:easy, :outside)
expect parse("solo center") == :solo(:easy, :center)
expect parse("solo easy") == :solo(:easy, :outside)
expect parse("solo hard") == :solo(:hard, :outside)
expect parse("solo easy center") == :solo(:easy, :center)
expect parse("solo easy easy") is none
expect parse("solo easy center now") is none
expect parse([0xff]) is none
expect parse("Knit Hat") == :move(:knit(:hat))
expect parse("knit sock") is none
expect parse("wind 4") == :move(:wind(4))
expect parse("wind 99999999999999999999") is none
expect parse("unravel") == :move(:unravel(1))
expect parse("unravel 3") == :move(:unravel(3))
expect parse("\tSay\t Très  BIEN \t") == :say("Très  BIEN")
expect parse("say say") == :say("say")
expect parse("say \t ") is none
expect parse("sayhello") is none
expect parse("say a\tb") is none
expect parse("say hello\r") is none
expect parse("say\rhello") is none
