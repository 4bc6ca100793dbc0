// The plain things that the game is made of.

pub table Color | letter: Char {
  red           | 'R'
  yellow        | 'Y'
  green         | 'G'
  blue          | 'B'
  purple        | 'P'
}

// Each knitter is known by the end that they pull from.
pub type End = outside | center

pub table other(end: End) -> End {
  :outside => :center
  :center  => :outside
}

// `width` is the number of stitches in a row.
pub table Garment | width: Size {
  mitten          | 3
  hat             | 4
  scarf           | 8
}

pub type Purpose = row(Garment) | waste

// The yarn that one turn took from the ball, a color for each stitch, in the order it was pulled.
pub data Piece { purpose: Purpose, colors: List<Color> }
