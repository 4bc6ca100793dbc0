// The one strand of yarn. It's never cut: it runs through the outside knitter's pieces, oldest
// first, then through the ball, and then back out through the center knitter's pieces.
import ./yarn { Color, End, Piece, Purpose }

pub type Strand {
  pub readonly original: ProofOnly<List<Color>>,  // as it was dealt, from the outside in
  pub readonly ball: List<Color>,                 // what's left of it, from the outside in
  pub readonly outside: List<Piece> = [],
  pub readonly center: List<Piece> = [],
}
  // Every stitch is in exactly one place, with its color, and in its original order.
  claim joined(@outside) + @ball + joined(@center).reversed() == @original
  claim every method { @original == old @original }

spec fn joined(pieces: [Piece]) -> [Color] {
  last = pieces.last() else return []
  joined(pieces[..pieces.size - 1]) + last.colors
}

// The ball as the knitter at `end` will pull it.
pub spec fn ball_from(strand: Strand, end: End) -> [Color] {
  if end == :outside { strand.ball } else { strand.ball.reversed() }
}

pub fn Strand.new(colors: [Color]) -> Strand {
  claim result.original == colors and result.ball == colors
  claim result.outside.is_empty() and result.center.is_empty()

  Strand { original: proof_only(colors), ball: copy colors }
}

// What the knitter at `end` has pulled, oldest first.
pub fn Strand.pieces(self, end: End) -> [Piece] {
  claim (end == :outside and result == @outside) or (end == :center and result == @center)

  if end == :outside { @outside } else { @center }
}

// The next `length` stitches at `end`, or all that are left if there are fewer.
pub fn Strand.peek(self, end: End, length: Size) -> List<Color> {
  claim result == ball_from(self, end)[..min(length, @ball.size)]

  match end {
    :outside => copy @ball.first_items(length)
    :center => @ball.last_items(length).reversed()
  }
}

// The next `length` stitches at `end` have left the ball, and are that knitter's newest piece.
pub spec fn has_pulled(
  before: Strand,
  after: Strand,
  end: End,
  purpose: Purpose,
  length: Int,
) -> Bool {
  ahead = ball_from(before, end)
  0 <= length <= ahead.size
    and after.pieces(end) == before.pieces(end) + [Piece { purpose, colors: ahead[..length] }]
    and ball_from(after, end) == ahead[length..]
}

pub fn Strand.pull(edit self, end: End, purpose: Purpose, length: Size) {
  require length <= @ball.size

  claim has_pulled(old self, self, end, purpose, length)
  claim @pieces(yarn.other(end)) == (old self).pieces(yarn.other(end))
  claim @ball.size == (old @ball).size - length

  piece = Piece { purpose, colors: @peek(end, length) }
  match end {
    :outside => {
      @ball.remove_range(0, length)
      @outside.push(piece)
    }
    :center => {
      @ball.truncate(@ball.size - length)
      @center.push(piece)
    }
  }
}

// Just the newest `count` pieces at `end` are gone. That knitter will pull the same colors again,
// in the same order, and then the rest of the ball.
pub spec fn has_unraveled(before: Strand, after: Strand, end: End, count: Int) -> Bool {
  pieces = before.pieces(end)
  kept = pieces.size - count
  0 <= kept <= pieces.size
    and after.pieces(end) == pieces[..kept]
    and ball_from(after, end) == joined(pieces[kept..]) + ball_from(before, end)
}

// Puts the newest `count` pieces at `end` back on the ball.
pub fn Strand.unravel(edit self, end: End, count: Size) {
  require count <= @pieces(end).size

  claim has_unraveled(old self, self, end, count)
  claim @pieces(yarn.other(end)) == (old self).pieces(yarn.other(end))

  match end {
    :outside => @ball = colors_of(@outside.split_off(@outside.size - count)) + @ball
    :center => @ball += colors_of(@center.split_off(@center.size - count)).reversed()
  }
}

fn colors_of(pieces: [Piece]) -> List<Color> {
  claim result == joined(pieces)

  var colors = List<Color>()
  for piece in pieces { colors.extend(piece.colors) }

  colors
}

pub type Place = ball | pulled(by: End, purpose: Purpose)
pub data Stitch { color: Color, place: Place }

// Every stitch and where it went, from the outside in.
pub fn Strand.lay_out(self) -> List<Stitch> {
  claim result.map(stitch => stitch.color) == @original

  stitches_of(@outside, :outside)
    + @ball.map(color => Stitch { color, place: :ball })
    + stitches_of(@center, :center).reversed()
}

fn stitches_of(pieces: [Piece], end: End) -> List<Stitch> {
  claim result.map(stitch => stitch.color) == joined(pieces)

  var stitches = List<Stitch>()
  for piece in pieces {
    stitches += piece.colors.map(color => Stitch { color, place: :pulled(end, piece.purpose) })
  }

  stitches
}

// How many stitches are in each place, for both knitters together.
pub data Tally { garments: Int, waste: Int, ball: Int }

pub fn Strand.tally(self) -> Tally {
  claim result.garments + result.waste + result.ball == @original.size

  stitches = @lay_out()
  Tally {
    garments: stitches.count(stitch => stitch.place is :pulled(_, :row(_))),
    waste: stitches.count(stitch => stitch.place is :pulled(_, :waste)),
    ball: stitches.count(stitch => stitch.place is :ball),
  }
}
