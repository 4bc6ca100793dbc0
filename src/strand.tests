import ./helpers { colors }

test "the two ends pull toward each other" {
  var strand = Strand.new(colors("RRYGGBP"))
  strand.pull(:outside, :row(:mitten), 3)
  strand.pull(:center, :waste, 2)
  expect strand.outside == [Piece { purpose: :row(:mitten), colors: colors("RRY") }]
  expect strand.center == [Piece { purpose: :waste, colors: colors("PB") }]
  expect strand.peek(:outside, 6) == colors("GG")
}

test "unraveling several pieces restores their order, at either end" {
  end = each(End.all)
  var strand = Strand.new(colors("RYGBPRGYB"))
  strand.pull(end, :waste, 1)
  before = strand.peek(end, 9)
  strand.pull(end, :row(:mitten), 3)
  strand.pull(end, :waste, 2)
  strand.unravel(end, 2)
  expect strand.peek(end, 9) == before
  expect strand.pieces(end).size == 1
}
