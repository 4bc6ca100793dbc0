// A slow, plain duel on strings, written from the rules in README.md. It calls none of the game's
// code. The yarn never moves here: a piece is just a name and a length. Player 0 is the outside.

// The name, the width, the number of stripes and the points for each.
const garments: List<(Text, Int, Int, Int)> = [
  ("mitten", 3, 2, 5),
  ("hat", 4, 3, 4),
  ("scarf", 8, 2, 7),
]

data Side { yarn: Text, stripes: List<Text>, pieces: List<(Text, Int)> = [], unravels: Int = 0 }
pub type Model { sides: List<Side>, turn: Int = 0 }

// `stripes` has each player's seven sets of allowed letters.
pub fn Model.new(strand: Str, stripes: [List<Text>]) -> Model {
  backward = strand.bytes.reversed().utf8_lossy()
  Model {
    sides: [
      Side { yarn: strand, stripes: stripes[0] },
      Side { yarn: backward, stripes: stripes[1] },
    ],
  }
}

fn Side.used(self) -> Int { @pieces.sum(piece => piece.1) }

fn Side.rows(self, garment: Str) -> List<Text> {
  var rows = List<Text>(), at = 0
  for (name, length) in @pieces {
    if name == garment { rows.push(@yarn[at..at + length]) }
    at += length
  }

  rows
}

pub fn Model.left(self) -> Int { @sides[0].yarn.size - @sides[0].used() - @sides[1].used() }

// Returns whether the move is allowed.
pub fn Model.play(edit self, player: Int, line: Str) -> Bool {
  left = @left()
  if player != @turn or left == 0 { return false }
  edit side = @sides[player]
  [verb, argument] = line.words().list() else panic("a move has two words")
  if verb == "knit" {
    (_, width, stripes, _) = garments.first_where(each => each.0 == argument) else return false
    if width > left or side.rows(argument).size == 2 * stripes { return false }
    side.pieces.push((argument, width))
  } else {
    count = argument.to_int() else return false
    if verb == "wind" {
      if count < 1 or count > 6 or count > left { return false }
      side.pieces.push(("waste", count))
    } else {
      if count < 1 or count > side.pieces.size or side.unravels == 3 { return false }
      side.pieces.truncate(side.pieces.size - count)
      side.unravels += 1
    }
  }

  @turn = 1 - player
  true
}

pub fn Model.ahead(self, player: Int) -> Text {
  side = @sides[player]
  side.yarn[side.used()..side.used() + min(6, @left())]
}

pub fn Model.score(self, player: Int) -> Int {
  side = @sides[player]
  var total = 0, next_stripe = 0
  for (name, _, stripes, points) in garments {
    rows = side.rows(name)
    var is_flawless = true
    for stripe in 0..stripes {
      allowed = side.stripes[next_stripe]
      next_stripe += 1
      scores = rows.size >= 2 * stripe + 2
        and (rows[2 * stripe] + rows[2 * stripe + 1]).bytes.all(stitch => allowed.bytes.has(stitch))
      if scores { total += points } else { is_flawless = false }
    }

    if is_flawless { total += 5 }
  }

  total
}

pub fn Model.waste(self) -> Int {
  @sides.sum(side => side.rows("waste").sum(piece => piece.size))
}

// Whose turn it is, and a move for them: the widest row that would match, or else one stitch of
// waste. It looks further than a player can.
pub fn Model.careful_move(self) -> (Int, Text) {
  side = @sides[@turn]
  var line = "wind 1", first_stripe = 0
  for (name, width, stripes, _) in garments {
    stripe = side.rows(name).size / 2
    if stripe < stripes and width <= @left() {
      row = side.yarn[side.used()..side.used() + width]
      allowed = side.stripes[first_stripe + stripe]
      if row.bytes.all(stitch => allowed.bytes.has(stitch)) { line = "knit {name}" }
    }

    first_stripe += stripes
  }

  (@turn, line)
}

// All the colors and scores that a player is meant to know at this point.
pub fn Model.known_to(self, player: Int) -> Text {
  side = @sides[player]
  seen = "{side.yarn[..side.used()]} {@ahead(player)}"
  "{side.stripes} {seen} {@score(player)} {@score(1 - player)}"
}

pub fn Model.strand(self) -> Str { @sides[0].yarn }

pub fn Model.stripes(self, player: Int) -> [Text] { @sides[player].stripes }
