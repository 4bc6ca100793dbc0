test "a move's number is passed on as it was typed" (number: Int) {
  expect parse("wind {number}") == :move(:wind(number))
  expect parse("unravel {number}") == :move(:unravel(number))
}

test "a remark keeps any character but a control character" {
  for code in 0..0x11_0000 {
    character = Char.of(u32(code)) else continue
    is_control =
      code < 0x20 or 0x7f <= code <= 0x9f or 0x2028 <= code <= 0x202e or 0x2066 <= code <= 0x2069
    remark = "A{character}z"
    expect parse("say {remark}") == if is_control { none } else { some(Command.say(remark)) }
  }
}

test "a line that begins with `say` is a remark or nothing" (rest: List<u8>) {
  expect parse(concat(["say ", rest])) is none | some(:say(_))
}
