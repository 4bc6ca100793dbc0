import ./duel { Duel }
import ./helpers { colors, pattern_of }

// The outside knitter's turn, once they've knitted these rows in green.
fn duel_after(rows: [Garment], ball: Str) -> Duel {
  patterns = [
    pattern_of(:mitten, "G B"),
    pattern_of(:hat, "GP RY GB"),
    pattern_of(:scarf, "RGP YGB"),
  ]
  knitted = "G".repeat(rows.sum(garment => Int(garment.width)))
  var game = Duel.new(colors(knitted + ball + "Y".repeat(rows.size)), patterns, [])
  for garment in rows {
    game.play(:outside, :knit(garment))
    game.play(:center, :wind(1))
  }

  game
}

fn easy_after(rows: [Garment], ball: Str) -> Move {
  Computer(:easy).choose(duel_after(rows, ball).view(:outside))
}

test "easy knits its mitten if it can, or else its hat, or else winds off all that it sees" {
  expect easy_after([], "GGGPPPRRR") == :knit(:mitten)
  expect easy_after([], "GGPPPRRRR") == :knit(:hat)
  expect easy_after([], "GGRRRRRRR") == :wind(6)  // Its scarf would have matched.
}

test "easy goes by each garment's next stripe, and passes over one that's finished" {
  expect easy_after([:mitten], "GGGPPPRRR") == :knit(:mitten)
  expect easy_after([:mitten, :mitten], "GGGPPPRRR") == :knit(:hat)
  expect easy_after([:mitten, :mitten], "BBBPPPRRR") == :knit(:mitten)
  expect easy_after(List.filled(4, Garment.mitten), "GGGPPPRRR") == :knit(:hat)
  expect easy_after(List.filled(4, Garment.mitten), "BBBPPPRRR") == :wind(6)
  expect easy_after(List.filled(6, Garment.hat), "BBGGGGRRR") == :wind(6)
}

test "easy winds off the last stitches if they're too few for a row, and the ends meet" {
  expect easy_after([], "GGG") == :knit(:mitten)
  expect easy_after([], "GPP") == :wind(3)
  expect easy_after([], "GG") == :wind(2)

  var game = duel_after([], "GG")
  game.play(:outside, :wind(2))
  expect game.is_over()
}
