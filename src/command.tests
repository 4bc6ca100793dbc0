test "a move's number is passed on as it was typed" (number: Int) {
  expect parse("wind {number}") == :move(:wind(number))
  expect parse("unravel {number}") == :move(:unravel(number))
}
