// The rival in a solo duel. It's given only the boards that a person in its seat would be shown.
import ./duel { Move, View }
import ./pattern { row_matches }
import ./planner
import ./yarn { Color, End, Garment, rows_of, rows_per_stripe }

pub type Level = easy | hard

pub type Computer {
  pub readonly level: Level,
  end: End,
  seen: List<Color> = [],  // all that has been in sight at its end, even if it was unraveled since
}

pub fn Computer.new(level: Level, end: End) -> Computer { Computer { level, end } }

// Looks at its board, on its own turn, and chooses a move.
pub fn Computer.choose(edit self, view: View) -> Move uses nothing {
  require view.ball_size > 0 and view.ahead.size == min(duel.sight, view.ball_size)

  // It always comes up with a move, and one that's allowed.
  claim never panics
  claim terminates
  claim view.allows(result)

  claim @level == old @level
  claim if @level == :easy { is_easy_move(view, result) }

  pulled = view.pieces.flat_map(piece => piece.colors)
  if pulled.size + view.ahead.size > @seen.size { @seen = pulled + view.ahead }
  match @level {
    :easy => easy_move(view)
    :hard => planner.best_move(view, @seen, pulled.size, @end)
  }
}

// What would come of showing it a board. This is for claims, which can't call `choose`.
pub fn Computer.after(self, view: View) -> (Computer, Move) {
  require view.ball_size > 0 and view.ahead.size == min(duel.sight, view.ball_size)
  claim never panics
  claim terminates
  claim result.0.level == @level

  var next = copy self
  move = next.choose(view)
  (next, move)
}

// Easy's rule, with its own copy of README.md's numbers.
spec fn is_easy_move(view: View, move: Move) -> Bool {
  if would_match(view, :mitten, 3, 4) { return move == :knit(:mitten) }
  if would_match(view, :hat, 4, 6) { return move == :knit(:hat) }
  move is :wind(length) and length == min(6, view.ball_size)
}

spec fn would_match(view: View, garment: Garment, width: Int, row_count: Int) -> Bool {
  rows = view.pieces.count(piece => piece.purpose == :row(garment))
  rows < row_count and 0 <= width <= view.ahead.size and any design in view.patterns {
    design.garment == garment
      and design.stripes.get(rows / 2) is some(allowed)
      and every stitch in view.ahead[..width] { allowed.has(stitch) }
  }
}

fn easy_move(view: View) -> Move {
  if sees_next_row(view, :mitten) { return :knit(:mitten) }
  if sees_next_row(view, :hat) { return :knit(:hat) }
  :wind(view.ahead.size)
}

// The garment is unfinished, and its next row is all in sight and would match.
fn sees_next_row(view: View, garment: Garment) -> Bool {
  stripe = rows_of(view.pieces, garment).size / rows_per_stripe
  garment.width <= view.ahead.size and view.patterns.any(design => {
    design.garment == garment
      and design.stripes.get(stripe) is some(allowed)
      and row_matches(view.ahead[..garment.width], allowed)
  })
}
