// What a player can type.
import ./duel { Move }
import ./yarn { Garment }

pub type Command =
  | play(word: Text)  // The word is empty if any rival will do.
  | move(Move)
  | look
  | resign
  | color(is_on: Bool)
  | rules
  | help
  | quit

// Returns none if the line isn't a command. Case and extra spaces don't matter.
pub fn parse(line: [u8]) -> Command? {
  text = (try line.utf8()).lower_ascii()
  match text.words().list() {
    ["play"] => :play("")
    ["play", word] => :play(word)
    ["knit", garment] => :move(:knit(try Garment.from_name(garment)))
    ["wind", stitches] => :move(:wind(try stitches.to_int()))
    ["unravel"] => :move(:unravel(1))
    ["unravel", pieces] => :move(:unravel(try pieces.to_int()))
    ["look"] => :look
    ["resign"] => :resign
    ["color", "on"] => :color(true)
    ["color", "off"] => :color(false)
    ["rules"] => :rules
    ["help"] => :help
    ["quit"] => :quit
    else => none
  }
}

expect parse("  PLAY  Wool ") == :play("wool")
expect parse("play") == :play("")
expect parse("play with me") is none
expect parse([0xff]) is none
expect parse("Knit Hat") == :move(:knit(:hat))
expect parse("knit sock") is none
expect parse("wind 4") == :move(:wind(4))
expect parse("wind 99999999999999999999") is none
expect parse("unravel") == :move(:unravel(1))
expect parse("unravel 3") == :move(:unravel(3))
