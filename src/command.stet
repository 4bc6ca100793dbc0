// What a player can type.
import ./computer { Level }
import ./duel { Move }
import ./yarn { End, Garment }

pub type Command =
  | play(word: Text)  // The word is empty if any rival will do.
  | solo(Level, End)  // The end is the player's.
  | move(Move)
  | look
  | resign
  | color(is_on: Bool)
  | rules
  | help
  | quit

// Returns none if the line isn't a command. Case and extra spaces don't matter.
pub fn parse(line: [u8]) -> Command? {
  text = (try line.utf8()).lower_ascii()
  match text.words().list() {
    ["play"] => :play("")
    ["play", word] => :play(word)
    ["solo"] => :solo(:easy, :outside)
    ["solo", word] if End.from_name(word) is some(end) => :solo(:easy, end)
    ["solo", level] => :solo(try Level.from_name(level), :outside)
    ["solo", level, end] => :solo(try Level.from_name(level), try End.from_name(end))
    ["knit", garment] => :move(:knit(try Garment.from_name(garment)))
    ["wind", stitches] => :move(:wind(try stitches.to_int()))
    ["unravel"] => :move(:unravel(1))
    ["unravel", pieces] => :move(:unravel(try pieces.to_int()))
    ["look"] => :look
    ["resign"] => :resign
    ["color", "on"] => :color(true)
    ["color", "off"] => :color(false)
    ["rules"] => :rules
    ["help"] => :help
    ["quit"] => :quit
    else => none
  }
}

expect parse("  PLAY  Wool ") == :play("wool")
expect parse("play") == :play("")
expect parse("play with me") is none
expect parse("play solo") == :play("solo")
expect parse("solo") == :solo(:easy, :outside)
expect parse("solo center") == :solo(:easy, :center)
expect parse("solo easy") == :solo(:easy, :outside)
expect parse("solo hard") == :solo(:hard, :outside)
expect parse("solo easy center") == :solo(:easy, :center)
expect parse("solo easy easy") is none
expect parse("solo easy center now") is none
expect parse([0xff]) is none
expect parse("Knit Hat") == :move(:knit(:hat))
expect parse("knit sock") is none
expect parse("wind 4") == :move(:wind(4))
expect parse("wind 99999999999999999999") is none
expect parse("unravel") == :move(:unravel(1))
expect parse("unravel 3") == :move(:unravel(3))
