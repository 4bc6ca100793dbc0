import ./helpers { colors, pattern_of }

fn hat_score(rows: Str) -> Int {
  pieces = rows.words().map(row => Piece { purpose: :row(:hat), colors: colors(row) })
  pattern_of(:hat, "RY GB RP").score(pieces)
}

test "a stripe scores only once it's finished" {
  expect hat_score("") == 0
  expect hat_score("RRYY") == 0
  expect hat_score("RRYY YYYY") == 4
  expect hat_score("RRYY YYYY GGGG") == 4
}

test "one wrong stitch, anywhere, spoils its stripe and the bonus, but no other stripe" {
  at = each(0, 1, 2, 3, 5, 6, 7, 8)
  first = "RRYY YYRR"
  expect hat_score("{first} GGBB BBBB PPPP RRRP") == 3 * 4 + 5
  expect hat_score("{first[..at]}G{first[at + 1..]} GGBB BBBB PPPP RRRP") == 2 * 4
}

test "the stripes have to come in the pattern's order" {
  expect hat_score("GGBB BBBB RRYY YYRR") == 0
}

test "waste and other garments may lie between a stripe's rows" {
  pieces = [
    Piece { purpose: :row(:mitten), colors: colors("RRR") },
    Piece { purpose: :waste, colors: colors("GGG") },
    Piece { purpose: :row(:hat), colors: colors("BBBB") },
    Piece { purpose: :row(:mitten), colors: colors("RRR") },
  ]

  expect pattern_of(:mitten, "R G").score(pieces) == 5
}
