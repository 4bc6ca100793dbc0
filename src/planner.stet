// How the hard computer chooses. It guesses at the unseen yarn many times, plays the rest of the
// duel out after each move that it's considering, and takes the move that did best.
import random
import ./deal
import ./duel { Move, View }
import ./guess { Guesser }
import ./pattern
import ./yarn { Color, End, Garment, Piece, rows_per_stripe }

// Everyone waits while it thinks. Four times as many guesses win under 1% more duels.
const guess_count = 64

// What it expects of a rival's turn, until it has seen their pace.
const usual_pace = 5.0  // stitches
const usual_gain = 0.6  // points

// A set of rows. Each garment has eight bits, with its first row in the lowest.
type Rows = u32

fn all_rows(garment: Garment) -> Rows { u32(0xff) << (8 * Int(garment)) }

const first_rows: Rows = 0x01_01_01

fn stripe_rows(garment: Garment, stripe: Size) -> Rows {
  require stripe < garment.stripe_count

  u32(0b11) << (8 * Int(garment) + rows_per_stripe * stripe)
}

// For each color, the rows that allow it.
type Palette = [Rows; 5]

fn palette_of(view: View) -> Palette {
  var palette: Palette = [0; 5]
  for design in view.patterns {
    for stripe, allowed in design.stripes {
      for color in allowed { palette[Int(color)] |= stripe_rows(design.garment, stripe) }
    }
  }

  palette
}

fn rows_allowing(palette: Palette, colors: [Color]) -> Rows {
  var rows = Rows.max_value()
  for color in colors { rows &= palette[Int(color)] }
  rows
}

// A knitter's work, in a form that's quick to copy and to add to.
data Work { next: Rows = first_rows, matched: Rows = 0 }

fn work_of(pieces: [Piece], palette: Palette) -> Work {
  var work = Work {}
  for piece in pieces {
    if piece.purpose is :row(garment) { work.knit(garment, rows_allowing(palette, piece.colors)) }
  }

  work
}

fn Work.knit(edit self, garment: Garment, matching: Rows) {
  row = @next & all_rows(garment)
  @matched |= row & matching
  @next = (@next ^ row) | (row <<% 1)
}

fn Work.score(self) -> F64 {
  var points = 0.0
  for garment in Garment.all {
    var is_flawless = true
    for stripe in 0..Int(garment.stripe_count) {
      rows = stripe_rows(garment, stripe)
      if (@matched & rows) == rows { points += F64(garment.points) } else { is_flawless = false }
    }

    if is_flawless { points += F64(pattern.garment_bonus) }
  }

  points
}

// The rows that would match from one stitch on, and those that a knitter there would try.
data Spot { matching: Rows = 0, promising: Rows = 0 }

// The first `known` of these colors have really been seen, so no scarf there is a gamble.
fn spots_along(colors: [Color], known: Size, palette: Palette) -> List<Spot> {
  var spots = List.filled(colors.size, Spot {})

  // The rows that allow the next 1, 2, 3 and so on up to 8 stitches.
  var allowing: [Rows; 8] = [0; 8]
  for at, color in reverse colors {
    rows = palette[Int(color)]
    for length in reverse 1..8 { allowing[length] = allowing[length - 1] & rows }
    allowing[0] = rows
    var matching: Rows = 0
    for garment in Garment.all { matching |= allowing[garment.width - 1] & all_rows(garment) }
    is_known = at + Garment.scarf.width <= known
    spots[at] = Spot {
      matching,
      promising: if is_known { matching } else { matching | allowing[duel.sight - 1] },
    }
  }

  spots
}

// A duel as it might go on. Places are counted from the start of the newest piece on the real
// board, since that may be unraveled.
data Playout {
  work: Work,
  unravels_left: Size,
  at: Size,
  rival_at: F64,
  rival_pace: F64,
  rival_turns: F64 = 0.0,
}

fn Playout.new(view: View, used: Size, palette: Palette) -> Playout {
  at = view.pieces.last()?.colors.size else 0
  rival_used = F64(deal.strand_length) - F64(view.ball_size) - F64(used)
  Playout {
    work: work_of(view.pieces, palette),
    unravels_left: view.unravels_left,
    at,
    rival_at: F64(at) + F64(view.ball_size),
    // Three usual turns are counted in, so that a first move doesn't settle it.
    rival_pace: (rival_used + 3.0 * usual_pace) / (F64(view.pieces.size) + 3.0),
  }
}

fn Playout.ball_size(self) -> F64 { @rival_at - F64(@at) }

fn Playout.pass_turn(edit self) {
  @rival_at -= @rival_pace
  @rival_turns += 1.0
}

// No row matches beyond the last spot.
fn spot_at(spots: [Spot], at: Int) -> Spot { spots.get(at) else Spot {} }

fn Playout.knit(edit self, garment: Garment, spots: [Spot]) {
  matching = spot_at(spots, @at).matching
  if (matching & @work.next & all_rows(garment)) != 0 or @unravels_left == 0 {
    @work.knit(garment, matching)
    @at += garment.width
  } else {
    // A lost gamble takes one more turn to unravel, and another to wind past.
    @unravels_left -= 1
    for _ in 0..2 { @pass_turn() }
    @at += deal.shortest_band
  }
}

// Plays on by a simple rule: knit the narrowest row that looks right, or else wind up to the next.
fn Playout.finish(edit self, spots: [Spot]) {
  while @at < spots.size and @ball_size() > 0.0 {
    @pass_turn()
    rows = spot_at(spots, @at).promising & @work.next
    if Garment.all.first_where(each => (rows & all_rows(each)) != 0) is some(garment)
        and F64(garment.width) <= @ball_size() {
      @knit(garment, spots)
    } else {
      var length = 1
      while length < duel.max_wind and (spot_at(spots, @at + length).promising & @work.next) == 0 {
        length += 1
      }

      @at += length
    }
  }
}

// From -1 for a sure loss to 1 for a sure win. The more turns that the rival has had, the less is
// known of their score.
fn Playout.prospects(self, rival_score: F64) -> F64 {
  lead = @work.score() - rival_score - usual_gain * @rival_turns
  doubt = 1.0 + 4.0 * @rival_turns.sqrt()
  lead / (lead * lead + doubt * doubt).sqrt()
}

// Every move that's allowed, apart from a row that's known not to match, or a deep unravel. Of
// moves that do equally well, the earliest here is taken.
fn moves_to_consider(view: View, ahead: [Color], palette: Palette, work: Work) -> List<Move> {
  var moves = List<Move>()
  for garment in Garment.all {
    rows = rows_allowing(palette, ahead.first_items(garment.width))
    if (rows & work.next & all_rows(garment)) != 0 { moves.push(:knit(garment)) }
  }

  for length in reverse 1..=duel.max_wind { moves.push(:wind(length)) }
  moves.push(:unravel(1))
  moves.filter(move => view.allows(move))
}

// `seen` is all the yarn that has been in sight at `end`. The first `used` stitches have been
// pulled.
pub fn best_move(view: View, seen: [Color], used: Size, end: End) -> Move {
  require view.ball_size > 0 and used < seen.size
  claim view.allows(result)

  palette = palette_of(view)
  now = Playout(view, used, palette)
  moves = moves_to_consider(view, seen[used..], palette, now.work)
  older_work = work_of(view.pieces.first_items(max(view.pieces.size - 1, 0)), palette)
  known = (view.pieces.last()?.colors else []) + seen[used..]
  rival_score = F64(view.rival_score) + if end == :outside { 0.5 } else { -0.5 }  // for a tie

  // The seed comes from the board, so that the same board always gets the same guesses.
  var rng = random.new(view.ball_size), totals = List.filled(moves.size, 0.0)
  guesser = Guesser(seen, end)
  for _ in 0..guess_count {
    colors = copy known + guesser.guess(edit rng, view.ball_size)
    spots = spots_along(colors, known.size, palette)
    for index, move in moves {
      var playout = copy now
      match move {
        :knit(garment) => playout.knit(garment, spots)
        :wind(length) => playout.at += length
        :unravel(_) => {
          playout = Playout { ..now, work: older_work, unravels_left: now.unravels_left - 1, at: 0 }
        }
      }

      playout.finish(spots)
      totals[index] += playout.prospects(rival_score)
    }
  }

  moves[totals.find_max_by(total => total) else panic("it can always wind off a stitch")]
}
