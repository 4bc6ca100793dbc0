import ./duel { Duel }
import ./helpers { colors, pattern_of }

test "each knitter's board has their own end, patterns and work" {
  var game = Duel.new(
    colors("RRRRRRYYGGGBBBBPPPPPYYYGGGBBBRRRR"),
    [pattern_of(:mitten, "R G"), pattern_of(:hat, "GB RY BP")],
    [pattern_of(:scarf, "RGB RYP")],
  )

  game.play(:outside, :knit(:mitten))
  game.play(:center, :wind(1))
  game.play(:outside, :knit(:mitten))
  game.play(:center, :wind(2))
  game.play(:outside, :wind(1))
  game.play(:center, :knit(:scarf))
  game.play(:outside, :knit(:hat))
  expect draw_view(:plain, game.view(:outside)) == """
    You 5, rival 0. 11 stitches in the ball. 3 unravels left.
      mitten [R] RRR RRR +5  [G] ... ...
      hat    [GB] yGGG ....  [RY] .... ....  [BP] .... ....
      Behind you, newest first: hat YGGG, waste Y, mitten RRR
      Your end: BBBBPP???

    """
  expect draw_view(:plain, game.view(:center)) == """
    You 0, rival 5. 11 stitches in the ball. 3 unravels left.
      scarf  [RGB] RBBBGGGy ........  [RYP] ........ ........
      Behind you, newest first: scarf RBBBGGGY, waste RR, waste R
      Your end: YYPPPP???

    """
}

test "a flawless garment shows its bonus" {
  rows = "RRR RRR GGG GGG".words().map(row => Piece { purpose: :row(:mitten), colors: colors(row) })
  expect draw_garments(:plain, [pattern_of(:mitten, "R G")], rows)
    == "  mitten [R] RRR RRR +5  [G] GGG GGG +5  bonus +5\n"
}

test "nothing is marked as unseen once all of the ball is in sight" {
  expect draw_end(:plain, Duel.new(colors("RRGGBB"), [], []).view(:center))
    == "  Your end: BBGGRR\n"
}

test "the strand is laid out with where each stitch went" {
  var game = Duel.new(
    colors("RRRYYRRRGGGBBBBPP"),
    [pattern_of(:mitten, "R G")],
    [pattern_of(:hat, "BP RY GB")],
  )

  game.play(:outside, :knit(:mitten))
  game.play(:center, :wind(1))
  game.play(:outside, :wind(2))
  game.play(:center, :knit(:hat))
  game.play(:outside, :knit(:mitten))
  game.forfeit(:center)
  expect draw_outcome(:plain, game.outcome() else panic("it isn't over"), :outside) == """
    The whole strand, from the outside to the center:

      RRRYYRRRGGGBBBBPP
      mmm..mmm    HHHH-

      Your mitten, hat, scarf and waste are m h s . and your rival's are M H S -
      10 in garments + 3 in waste + 4 in the ball = 17 stitches

    Your work:
      mitten [R] RRR RRR +5  [G] ... ...
    Your rival's work:
      hat    [BP] PBBB ....  [RY] .... ....  [GB] .... ....

    """
}

test "in color, each stitch keeps its letter, and the color stops after it" {
  expect draw_row(:ansi, colors("RB"), colors("R"))
    == "\u{1b}[30;41mR\u{1b}[0m\u{1b}[30;44mb\u{1b}[0m"
}

// A terminal's backgrounds are 41 for red, 42 green, 43 yellow, 44 blue and 45 purple.
test "in color, each stitch has the color that its letter names" {
  for at, color in colors("RGYBP") {
    expect letters(:ansi, [color]) == "\u{1b}[30;{41 + at}m{color.letter}\u{1b}[0m"
  }
}
