import random
import ./deal
import ./duel { Duel }
import ./helpers { colors, pattern_of }
import ./yarn { Piece }

// The outside knitter's turn, once they've knitted these rows in green.
fn duel_after(rows: [Garment], ball: Str) -> Duel {
  patterns = [
    pattern_of(:mitten, "G B"),
    pattern_of(:hat, "GP RY GB"),
    pattern_of(:scarf, "RGP YGB"),
  ]
  knitted = "G".repeat(rows.sum(garment => Int(garment.width)))
  var game = Duel.new(colors(knitted + ball + "Y".repeat(rows.size)), patterns, [])
  for garment in rows {
    game.play(:outside, :knit(garment))
    game.play(:center, :wind(1))
  }

  game
}

fn easy_after(rows: [Garment], ball: Str) -> Move {
  var easy = Computer(:easy, :outside)
  easy.choose(duel_after(rows, ball).view(:outside))
}

test "easy knits its mitten if it can, or else its hat, or else winds off all that it sees" {
  expect easy_after([], "GGGPPPRRR") == :knit(:mitten)
  expect easy_after([], "GGPPPRRRR") == :knit(:hat)
  expect easy_after([], "GGRRRRRRR") == :wind(6)  // Its scarf would have matched.
}

test "easy goes by each garment's next stripe, and passes over one that's finished" {
  expect easy_after([:mitten], "GGGPPPRRR") == :knit(:mitten)
  expect easy_after([:mitten, :mitten], "GGGPPPRRR") == :knit(:hat)
  expect easy_after([:mitten, :mitten], "BBBPPPRRR") == :knit(:mitten)
  expect easy_after(List.filled(4, Garment.mitten), "GGGPPPRRR") == :knit(:hat)
  expect easy_after(List.filled(4, Garment.mitten), "BBBPPPRRR") == :wind(6)
  expect easy_after(List.filled(6, Garment.hat), "BBGGGGRRR") == :wind(6)
}

test "easy winds off the last stitches if they're too few for a row, and the ends meet" {
  expect easy_after([], "GGG") == :knit(:mitten)
  expect easy_after([], "GPP") == :wind(3)
  expect easy_after([], "GG") == :wind(2)

  var game = duel_after([], "GG")
  game.play(:outside, :wind(2))
  expect game.is_over()
}

// Plays out a new deal, with hard at `end` and easy at the other. Returns whether hard won, and
// each of its boards with the move that it made there. Fails if any move is refused.
fn hard_against_easy(end: End) -> (Bool, List<(View, Move)>) {
  var game = Duel.new(deal.dye_strand(), deal.draw_patterns(), deal.draw_patterns())
  var hard = Computer(:hard, end), easy = Computer(:easy, yarn.other(end))
  var turns = List<(View, Move)>()
  while not game.is_over() {
    turn = game.whose_turn()
    view = game.view(turn)
    edit mover = if turn == end { hard } else { easy }
    move = mover.choose(view)
    game.play(turn, move)
    if turn == end { turns.push((view, move)) }
  }

  (game.outcome()?.winner == end, turns)
}

test "hard wins at least 800 of 1,000 drawn duels against easy" {
  set_time_limit(120s)
  var wins = 0
  for _ in 0..500 {
    for end in End.all { wins += Int(hard_against_easy(end).0) }
  }

  expect wins >= 800
}

// A rival who dawdles, races or unravels takes the computer to boards that easy never would.
test "whatever its rival does, none of the computer's moves is refused" (
  level: Level,
  end: End,
  seed: u16,
  moves: List<Move>,
) {
  var game = Duel.new(deal.dye_strand(), deal.draw_patterns(), deal.draw_patterns())
  var rival = Computer(level, end), rng = random.new(seed)
  while not game.is_over() {
    turn = game.whose_turn()
    view = game.view(turn)
    if turn == end {
      game.play(turn, rival.choose(view))
    } else if view.ball_size <= 8 and rng.below(2) == 0 and view.allows(:unravel(1)) {
      game.play(turn, :unravel(view.pieces.size))
    } else {
      game.play(turn, rng.choice(moves.filter(move => view.allows(move))) else :wind(1))
    }
  }
}

// The computer's moves, each with the yarn that it saw, against a rival who winds off one stitch.
fn turns_against_winds(level: Level, end: End, take game: Duel) -> List<(List<Color>, Move)> {
  var rival = Computer(level, end), turns = List<(List<Color>, Move)>()
  while not game.is_over() {
    turn = game.whose_turn()
    view = game.view(turn)
    move = if turn == end { rival.choose(view) } else { :wind(1) }
    game.play(turn, move)
    if turn == end {
      turns.push((view.pieces.flat_map(piece => piece.colors) + view.ahead, move))
    }
  }

  turns
}

test "deals that differ in the middle and in the rival's patterns get the same moves until then" {
  level = each(Level.all)
  end = each(End.all)
  for _ in 0..10 {
    strand = deal.dye_strand()
    own = deal.draw_patterns()
    runs = [strand, strand[..60] + deal.dye_strand()[60..120] + strand[120..]].map(colors => {
      theirs = deal.draw_patterns()
      game = if end == :outside { Duel(colors, own, theirs) } else { Duel(colors, theirs, own) }
      turns_against_winds(level, end, game)
    })

    var at = 0
    while runs[0][at].0 == runs[1][at].0 {
      expect runs[0][at].1 == runs[1][at].1
      at += 1
    }

    expect at >= 7
  }
}

// The newest piece is a scarf's row with a stitch that its stripe doesn't allow.
fn has_just_lost_a_gamble(view: View) -> Bool {
  some(Piece { purpose: :row(:scarf), colors: row }) = view.pieces.last() else return false
  stripe = (rows_of(view.pieces, :scarf).size - 1) / 2
  not row_matches(row, view.patterns[2].stripes[stripe])
}

test "hard gambles on its scarf, unravels a spoiled row, and doesn't knit that row again" {
  end = each(End.all)
  var gambles = 0, mended = 0
  for _ in 0..50 {
    turns = hard_against_easy(end).1
    for at, (view, move) in turns {
      gambles += Int(move == :knit(:scarf))
      if move == :unravel(1) and has_just_lost_a_gamble(view) {
        mended += 1
        expect turns.get(at + 1)?.1 != :knit(:scarf)
      }
    }
  }

  expect gambles >= 50 and mended >= 5
}
