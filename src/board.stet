// Draws yarn and garments as text, with a letter for each stitch.
import ./duel { Outcome, View }
import ./pattern { Pattern }
import ./strand { Place, Stitch }
import ./yarn { Color, End, Piece, Purpose, other, rows_of, rows_per_stripe }

const recent_piece_count = 3
const stitches_per_line = 60

// With `ansi`, each letter also has its color behind it.
pub type Ink = plain | ansi

fn draw_stitch(ink: Ink, color: Color, letter: Char) -> Text {
  match ink {
    :plain => "{letter}"
    :ansi => "\u{1b}[30;{color.ansi_background}m{letter}\u{1b}[0m"
  }
}

fn letters(ink: Ink, colors: [Color]) -> Text {
  colors.map(color => draw_stitch(ink, color, color.letter)).join("")
}

pub fn draw_view(ink: Ink, view: View) -> Text {
  var text = "You {view.score}, rival {view.rival_score}. "
  text += "{view.ball_size.with_noun("stitch", "stitches")} in the ball. "
  text += "{view.unravels_left.with_noun("unravel", "unravels")} left.\n"
  text += draw_garments(ink, view.patterns, view.pieces)
  if not view.pieces.is_empty() {
    recent = view.pieces.last_items(recent_piece_count).reversed()
    text += "  Behind you, newest first: {recent.map(piece => draw_piece(ink, piece)).join(", ")}\n"
  }

  text + draw_end(ink, view)
}

pub fn draw_end(ink: Ink, view: View) -> Text {
  unseen = if view.ball_size > view.ahead.size { "???" } else { "" }
  "  Your end: {letters(ink, view.ahead)}{unseen}\n"
}

fn draw_piece(ink: Ink, piece: Piece) -> Text {
  "{purpose_name(piece.purpose)} {letters(ink, piece.colors)}"
}

fn purpose_name(purpose: Purpose) -> Str {
  match purpose {
    :row(garment) => garment.name
    :waste => "waste"
  }
}

// A line for each garment, such as `hat    [RY] RRYY YYYY +4  [GB] GGGr ....  [RP] .... ....`.
pub fn draw_garments(ink: Ink, patterns: [Pattern], pieces: [Piece]) -> Text {
  var text = ""
  for each in patterns {
    rows = rows_of(pieces, each.garment)
    stripes = List.filled_by(each.stripes.size, stripe => draw_stripe(ink, each, rows, stripe))
    text += "  {each.garment.name.pad_end(6)} {stripes.join("  ")}"
    if each.earns_bonus(rows) { text += "  bonus +{pattern.garment_bonus}" }
    text += "\n"
  }

  text
}

fn draw_stripe(ink: Ink, design: Pattern, rows: [Piece], stripe: Size) -> Text {
  allowed = design.stripes[stripe]
  var text = "[{letters(ink, allowed)}]"
  for at in stripe * rows_per_stripe..(stripe + 1) * rows_per_stripe {
    text += " "
    text += match rows.get(at) {
      some(row) => draw_row(ink, row.colors, allowed)
      none => ".".repeat(design.garment.width)
    }
  }

  if design.stripe_scores(rows, stripe) { text += " +{design.garment.points}" }
  text
}

// A stitch that the pattern doesn't allow is in lower case.
fn draw_row(ink: Ink, row: [Color], allowed: [Color]) -> Text {
  var text = ""
  for color in row {
    letter = if allowed.has(color) { color.letter } else { color.letter.lower_ascii() }
    text += draw_stitch(ink, color, letter)
  }

  text
}

// The whole strand, and then both knitters' garments, for the knitter at `end`.
pub fn draw_outcome(ink: Ink, outcome: Outcome, end: End) -> Text {
  tally = outcome.tally
  mine = outcome.work(end)
  theirs = outcome.work(other(end))
  var text = "The whole strand, from the outside to the center:\n\n"
  for line in outcome.stitches.chunks(stitches_per_line) { text += draw_stitches(ink, line, end) }
  text += "  Your mitten, hat, scarf and waste are m h s . and your rival's are M H S -\n"
  text += "  {tally.garments} in garments + {tally.waste} in waste + {tally.ball} in the ball"
  text += " = {outcome.stitches.size} stitches\n\n"
  text += "Your work:\n{draw_garments(ink, mine.patterns, mine.pieces)}"
  text + "Your rival's work:\n{draw_garments(ink, theirs.patterns, theirs.pieces)}"
}

// A line of colors, and under it a line that marks where each stitch went.
fn draw_stitches(ink: Ink, stitches: [Stitch], end: End) -> Text {
  marks = stitches.map(stitch => mark(stitch.place, end)).join("")
  "  {letters(ink, stitches.map(stitch => stitch.color))}\n{"  {marks}".trim_end()}\n\n"
}

fn mark(place: Place, viewer: End) -> Text {
  match place {
    :ball => " "
    :pulled(end, :waste) => if end == viewer { "." } else { "-" }
    :pulled(end, :row(garment)) => {
      initial = garment.name.first_bytes(1)
      if end == viewer { initial } else { initial.upper_ascii() }
    }
  }
}
