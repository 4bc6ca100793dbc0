// The rival in a solo duel. It's given only the boards that a person in its seat would be shown.
import ./duel { Move, View }
import ./pattern { row_matches }
import ./planner
import ./yarn { Color, End, Garment, rows_of, rows_per_stripe }

pub type Level = easy | hard

pub type Computer {
  pub readonly level: Level,
  end: End,
  seen: List<Color> = [],  // all that has been in sight at its end, even if it was unraveled since
}

pub fn Computer.new(level: Level, end: End) -> Computer { Computer { level, end } }

// Looks at its board, on its own turn, and chooses a move.
pub fn Computer.choose(edit self, view: View) -> Move {
  pulled = view.pieces.flat_map(piece => piece.colors)
  if pulled.size + view.ahead.size > @seen.size { @seen = pulled + view.ahead }
  match @level {
    :easy => easy_move(view)
    :hard => planner.best_move(view, @seen, pulled.size, @end)
  }
}

fn easy_move(view: View) -> Move {
  if sees_next_row(view, :mitten) { return :knit(:mitten) }
  if sees_next_row(view, :hat) { return :knit(:hat) }
  :wind(view.ahead.size)
}

// The garment is unfinished, and its next row is all in sight and would match.
fn sees_next_row(view: View, garment: Garment) -> Bool {
  stripe = rows_of(view.pieces, garment).size / rows_per_stripe
  garment.width <= view.ahead.size and view.patterns.any(design => {
    design.garment == garment
      and design.stripes.get(stripe) is some(allowed)
      and row_matches(view.ahead[..garment.width], allowed)
  })
}
