// The rival in a solo duel. It's given only the boards that a person in its seat would be shown.
import ./duel { Move, View }
import ./pattern { row_matches }
import ./yarn { Garment, rows_of, rows_per_stripe }

pub type Level = easy

pub type Computer { pub readonly level: Level }

pub fn Computer.new(level: Level) -> Computer { Computer { level } }

pub fn Computer.choose(self, view: View) -> Move {
  match @level {
    :easy => easy_move(view)
  }
}

fn easy_move(view: View) -> Move {
  if sees_next_row(view, :mitten) { return :knit(:mitten) }
  if sees_next_row(view, :hat) { return :knit(:hat) }
  :wind(view.ahead.size)
}

// The garment is unfinished, and its next row is all in sight and would match.
fn sees_next_row(view: View, garment: Garment) -> Bool {
  stripe = rows_of(view.pieces, garment).size / rows_per_stripe
  garment.width <= view.ahead.size and view.patterns.any(design => {
    design.garment == garment
      and design.stripes.get(stripe) is some(allowed)
      and row_matches(view.ahead[..garment.width], allowed)
  })
}
