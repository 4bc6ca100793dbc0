import ./helpers { colors, pattern_of }

// The outside knitter needs red and then green, and the center knitter blue and then purple.
fn mitten_duel(letters: Str) -> Duel {
  Duel.new(colors(letters), [pattern_of(:mitten, "R G")], [pattern_of(:mitten, "B P")])
}

test "the outside starts, and turns alternate" {
  var duel = mitten_duel("RRRRRRYYBBBBBB")
  expect duel.play(:center, :wind(1)) fails :not_your_turn
  duel.play(:outside, :knit(:mitten))
  expect duel.play(:outside, :knit(:mitten)) fails :not_your_turn
  duel.play(:center, :knit(:mitten))
}

test "each knitter scores by their own pattern, and unraveling takes the points back" {
  var duel = mitten_duel("RRRRRRYYRRRRRR")
  for end in [End.outside, :center, :outside, :center] { duel.play(end, :knit(:mitten)) }
  expect (duel.score(:outside), duel.score(:center)) == (5, 0)
  duel.play(:outside, :unravel(1))
  expect duel.score(:outside) == 0
}

test "a perfect set is worth 51, at either end" {
  end = each(End.all)
  patterns = [
    pattern_of(:mitten, "R G"),
    pattern_of(:hat, "RY GB BP"),
    pattern_of(:scarf, "RYG GBP"),
  ]
  needed = "RRRRRRGGGGGG" + "RRYYYYYYGGGGBBBBPPPPPPBB" + "RRRRYYYYGGGGGGGGBBBBBBBBPPPPGGGG"
  letters = colors(needed + "Y".repeat(14))  // The rival winds off a stitch in each turn.
  var duel =
    Duel.new(if end == :outside { letters } else { letters.reversed() }, patterns, patterns)
  var scores = List<Int>()
  for garment in Garment.all {
    for _ in 0..garment.row_count() {
      if end == :center { duel.play(:outside, :wind(1)) }
      duel.play(end, :knit(garment))
      if end == :outside { duel.play(:center, :wind(1)) }
      scores.push(duel.view(end).score)
    }
  }

  expect scores == [0, 5, 5, 15, 15, 19, 19, 23, 23, 32, 32, 39, 39, 51]
  expect duel.view(other(end)).rival_score == 51
  outcome = duel.outcome() else panic("the ends have met")
  expect (outcome.winner, outcome.work(end).score, outcome.work(other(end)).score) == (end, 51, 0)
}

test "a finished garment takes no more rows" {
  var duel = mitten_duel("R".repeat(30))
  for _ in 0..4 {
    duel.play(:outside, :knit(:mitten))
    duel.play(:center, :wind(1))
  }

  expect duel.play(:outside, :knit(:mitten)) fails :garment_is_finished
}

test "a move has to fit the ball, and the last stitch ends the duel" {
  var duel = mitten_duel("RRGGB")
  expect duel.play(:outside, :knit(:scarf)) fails :too_little_yarn
  expect duel.play(:outside, :wind(6)) fails :too_little_yarn
  expect duel.play(:outside, :wind(each(-1, 0, 7, Int.max_value()))) fails :bad_wind_length
  duel.play(:outside, :wind(2))
  duel.play(:center, :knit(:mitten))
  expect duel.play(:outside, :unravel(1)) fails :duel_is_over
}

test "a knitter may unravel three times, and only what they've pulled" {
  var duel = mitten_duel("R".repeat(30))
  expect duel.play(:outside, :unravel(each(-1, 0, 1))) fails :bad_piece_count
  for _ in 0..3 {
    duel.play(:outside, :wind(2))
    duel.play(:center, :wind(1))
    duel.play(:outside, :unravel(1))
    duel.play(:center, :wind(1))
  }

  duel.play(:outside, :wind(2))
  duel.play(:center, :unravel(6))
  expect duel.play(:outside, :unravel(1)) fails :no_unravels_left
}

test "one unravel can take back any number of pieces, and then the board is as it was" {
  count = each(1, 6, 7, 40)
  var duel = mitten_duel("RYGBP".repeat(20))
  duel.play(:outside, :knit(:mitten))
  duel.play(:center, :wind(1))
  before = duel.view(:outside)
  for _ in 0..count {
    for end in End.all { duel.play(end, :wind(1)) }
  }

  expect duel.play(:outside, :unravel(count + 2)) fails :bad_piece_count
  duel.play(:outside, :unravel(count))
  expect duel.view(:outside)
    == View { ..before, is_my_turn: false, ball_size: before.ball_size - count, unravels_left: 2 }
}

test "the higher score wins when the ends meet, and a tie goes to the center" {
  (letters, winner) =
    each(("RRRRRRYYYYYY", End.outside), ("YYYYYYBBBBBB", End.center), ("RRRRRRBBBBBB", End.center))

  var duel = mitten_duel(letters)
  for end in [End.outside, :center, :outside, :center] {
    expect duel.outcome() is none
    duel.play(end, :knit(:mitten))
  }

  expect duel.outcome()?.winner == winner
}

test "a knitter who forfeits loses, even from ahead" {
  var duel = mitten_duel("RRRRRRYYYYYY")
  for end in [End.outside, :center, :outside] { duel.play(end, :knit(:mitten)) }
  duel.forfeit(:outside)
  expect duel.outcome()?.winner == :center
  expect duel.outcome()?.tally == Tally { garments: 9, waste: 0, ball: 3 }
  expect duel.play(:center, :wind(1)) fails :duel_is_over
}
