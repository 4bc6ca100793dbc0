// The plain things that the game is made of.

// `ansi_background` is the code that gives a terminal's cell this color.
pub table Color | letter: Char | ansi_background: Int {
  red           | 'R'          | 41
  yellow        | 'Y'          | 43
  green         | 'G'          | 42
  blue          | 'B'          | 44
  purple        | 'P'          | 45
}

// Each knitter is known by the end that they pull from.
pub type End = outside | center

pub table other(end: End) -> End {
  :outside => :center
  :center  => :outside
}

claim every end: End { other(end) != end }

// `width` is the number of stitches in a row. Each of a garment's stripes allows `color_count`
// colors, and is worth `points`.
pub table Garment | width: u8 | stripe_count: u8 | color_count: u8 | points: u8 {
  mitten          | 3         | 2                | 1               | 5
  hat             | 4         | 3                | 2               | 4
  scarf           | 8         | 2                | 3               | 7
}

pub const rows_per_stripe = 2

pub fn Garment.row_count(self) -> Int { Int(@stripe_count) * rows_per_stripe }

pub type Purpose = row(Garment) | waste

// The yarn that one turn took from the ball, a color for each stitch, in the order it was pulled.
pub data Piece { purpose: Purpose, colors: List<Color> }

// The rows of `garment` among a knitter's pieces, oldest first.
pub fn rows_of(pieces: [Piece], garment: Garment) -> List<Piece> {
  pieces.filter(piece => piece.purpose == :row(garment))
}
