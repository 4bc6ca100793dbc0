// Patterns, and what a knitter's work scores against them. No score is stored: it's worked out from
// the pieces, so unraveling a row takes back its points.
import ./yarn { Color, Garment, Piece, rows_of, rows_per_stripe }

pub const garment_bonus = 5  // for a garment whose stripes all score

// The colors that each stripe of a garment allows.
pub data Pattern { garment: Garment, stripes: List<List<Color>> }
  where stripes.size == garment.stripe_count

pub fn row_matches(row: [Color], allowed: [Color]) -> Bool {
  claim result == every stitch in row { allowed.has(stitch) }

  row.all(stitch => allowed.has(stitch))
}

// Both rows of the stripe are knitted, and neither has a stitch in a color that it doesn't allow.
spec fn is_flawless(rows: [Piece], stripe: Int, allowed: [Color]) -> Bool {
  0 <= stripe
    and 2 * stripe + 1 < rows.size
    and (every stitch in rows[2 * stripe].colors { allowed.has(stitch) })
    and (every stitch in rows[2 * stripe + 1].colors { allowed.has(stitch) })
}

// `rows` are the rows of this pattern's garment.
pub fn Pattern.stripe_scores(self, rows: [Piece], stripe: Size) -> Bool {
  require stripe < @stripes.size
  claim result == is_flawless(rows, stripe, @stripes[stripe])

  first = stripe * rows_per_stripe
  end = first + rows_per_stripe
  end <= rows.size and rows[first..end].all(row => row_matches(row.colors, @stripes[stripe]))
}

spec fn flawless_stripes(pattern: Pattern, rows: [Piece], among_first: Int) -> Int {
  range_list(0, among_first)
    .count(stripe => is_flawless(rows, stripe, pattern.stripes.get(stripe) else []))
}

// What `pieces` are worth against one pattern. It has its own copy of README.md's numbers, and
// picks out the rows itself, so that a slip in yarn.stet can't change the rule along with the code.
pub spec fn points_earned(design: Pattern, pieces: [Piece]) -> Int {
  rows = pieces.filter(piece => piece.purpose == :row(design.garment))
  flawless = flawless_stripes(design, rows, design.stripes.size)
  match design.garment {
    :mitten => 5 * flawless + if flawless == 2 { 5 } else { 0 }
    :hat => 4 * flawless + if flawless == 3 { 5 } else { 0 }
    :scarf => 7 * flawless + if flawless == 2 { 5 } else { 0 }
  }
}

pub fn Pattern.score(self, pieces: [Piece]) -> Int {
  claim result == points_earned(self, pieces)

  // Waste, and the rows of other garments, never earn this pattern's points.
  claim if not pieces.any(piece => piece.purpose == :row(@garment)) { result == 0 }

  rows = rows_of(pieces, @garment)
  var scoring = 0
  for stripe in 0..@stripes.size {
    if @stripe_scores(rows, stripe) { scoring += 1 }
  }

  scoring * @garment.points + if @earns_bonus(rows) { garment_bonus } else { 0 }
}

pub fn Pattern.earns_bonus(self, rows: [Piece]) -> Bool {
  every stripe in 0..@stripes.size { @stripe_scores(rows, stripe) }
}
