// What a player can type.

pub type Command =
  | play(word: Text)  // The word is empty if any rival will do.
  | help
  | quit

// Returns none if the line isn't a command. Case and extra spaces don't matter.
pub fn parse(line: [u8]) -> Command? {
  text = (try line.utf8()).lower_ascii()
  match text.words().list() {
    ["play"] => :play("")
    ["play", word] => :play(word)
    ["help"] => :help
    ["quit"] => :quit
    else => none
  }
}

expect parse("  PLAY  Wool ") == :play("wool")
expect parse("play") == :play("")
expect parse("play with me") is none
expect parse([0xff]) is none
