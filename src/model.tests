// A slow, plain duel on strings, written from the rules in README.md. It calls none of the game's
// code. The yarn never moves here: a piece is just a name and a length. Player 0 is the outside.

// The name, the width, the number of stripes and the points for each.
const garments: List<(Text, Int, Int, Int)> = [
  ("mitten", 3, 2, 5),
  ("hat", 4, 3, 4),
  ("scarf", 8, 2, 7),
]

data Side { yarn: Text, stripes: List<Text>, pieces: List<(Text, Int)> = [], unravels: Int = 0 }
pub type Model { sides: List<Side>, turn: Int = 0 }

// `stripes` has each player's seven sets of allowed letters.
pub fn Model.new(strand: Str, stripes: [List<Text>]) -> Model {
  backward = strand.bytes.reversed().utf8_lossy()
  Model {
    sides: [
      Side { yarn: strand, stripes: stripes[0] },
      Side { yarn: backward, stripes: stripes[1] },
    ],
  }
}

fn Side.used(self) -> Int { @pieces.sum(piece => piece.1) }

fn Side.rows(self, garment: Str) -> List<Text> {
  var rows = List<Text>(), at = 0
  for (name, length) in @pieces {
    if name == garment { rows.push(@yarn[at..at + length]) }
    at += length
  }

  rows
}

pub fn Model.left(self) -> Int { @sides[0].yarn.size - @sides[0].used() - @sides[1].used() }

// Returns none if the move is allowed, or else what the player is told.
pub fn Model.play(edit self, player: Int, line: Str) -> Text? {
  left = @left()
  too_long = "There isn't that much yarn in the ball."
  if left == 0 { panic("the duel is over") }
  if player != @turn { return "It's your rival's turn." }
  edit side = @sides[player]
  [verb, argument] = line.words().list() else panic("a move has two words")
  if verb == "knit" {
    (_, width, stripes, _) =
      garments.first_where(each => each.0 == argument) else panic("that isn't a garment")
    if side.rows(argument).size == 2 * stripes { return "That garment is finished." }
    if width > left { return too_long }
    side.pieces.push((argument, width))
  } else {
    count = argument.to_int() else panic("that isn't a number")
    if verb == "wind" {
      if count < 1 or count > 6 { return "You can wind off 1 to 6 stitches." }
      if count > left { return too_long }
      side.pieces.push(("waste", count))
    } else {
      if side.unravels == 3 { return "You have no unravels left." }
      if count < 1 or count > side.pieces.size {
        return "You can unravel from one piece up to as many as you've pulled."
      }

      side.pieces.truncate(side.pieces.size - count)
      side.unravels += 1
    }
  }

  @turn = 1 - player
  none
}

pub fn Model.unravels_left(self, player: Int) -> Int { 3 - @sides[player].unravels }

// What `viewer` is shown under each stitch, from the outside in, once the ends have met.
pub fn Model.marks(self, viewer: Int) -> Text {
  by_side = List.filled_by(2, player => {
    marks = @sides[player].pieces
      .map(((name, length)) => {
        mark: Str = if name == "waste" { "." } else { name.first_bytes(1) }
        mark.repeat(length)
      })
      .join("")
    if player == viewer { marks } else { marks.upper_ascii().replace(".", "-") }
  })

  by_side[0] + by_side[1].bytes.reversed().utf8_lossy()
}

pub fn Model.ahead(self, player: Int) -> Text {
  side = @sides[player]
  side.yarn[side.used()..side.used() + min(6, @left())]
}

pub fn Model.score(self, player: Int) -> Int {
  side = @sides[player]
  var total = 0, next_stripe = 0
  for (name, _, stripes, points) in garments {
    rows = side.rows(name)
    var is_flawless = true
    for stripe in 0..stripes {
      allowed = side.stripes[next_stripe]
      next_stripe += 1
      scores = rows.size >= 2 * stripe + 2
        and (rows[2 * stripe] + rows[2 * stripe + 1]).bytes.all(stitch => allowed.bytes.has(stitch))
      if scores { total += points } else { is_flawless = false }
    }

    if is_flawless { total += 5 }
  }

  total
}

pub fn Model.waste(self) -> Int {
  @sides.sum(side => side.rows("waste").sum(piece => piece.size))
}

// Whose turn it is, and a move for them: the widest row that would match, or else one stitch of
// waste. It looks further than a player can.
pub fn Model.careful_move(self) -> (Int, Text) {
  side = @sides[@turn]
  var line = "wind 1", first_stripe = 0
  for (name, width, stripes, _) in garments {
    stripe = side.rows(name).size / 2
    if stripe < stripes and width <= @left() {
      row = side.yarn[side.used()..side.used() + width]
      allowed = side.stripes[first_stripe + stripe]
      if row.bytes.all(stitch => allowed.bytes.has(stitch)) { line = "knit {name}" }
    }

    first_stripe += stripes
  }

  (@turn, line)
}

// The easy computer's move for whoever's turn it is.
pub fn Model.easy_move(self) -> Text {
  side = @sides[@turn]
  sight = @ahead(@turn)
  for (name, width, row_count, first_stripe) in [("mitten", 3, 4, 0), ("hat", 4, 6, 2)] {
    rows = side.rows(name).size
    if rows == row_count or sight.size < width { continue }
    allowed = side.stripes[first_stripe + rows / 2]
    if sight[..width].bytes.all(stitch => allowed.bytes.has(stitch)) { return "knit {name}" }
  }

  "wind {sight.size}"
}

// All the colors and scores that a player is meant to know at this point.
pub fn Model.known_to(self, player: Int) -> Text {
  side = @sides[player]
  seen = "{side.yarn[..side.used()]} {@ahead(player)}"
  "{side.stripes} {seen} {@score(player)} {@score(1 - player)}"
}

pub fn Model.strand(self) -> Str { @sides[0].yarn }

pub fn Model.stripes(self, player: Int) -> [Text] { @sides[player].stripes }
