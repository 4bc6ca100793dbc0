# One Ball, Two Knitters

A duel over a single strand of striped yarn. One player pulls from the outside of the ball and the
other from its center, and each knits garments that need particular colors. It's a TCP server, which
you play with any line-by-line client.

## Running it

    stet build
    tmp/main --listen 127.0.0.1:9000

Each player connects, as with `nc 127.0.0.1 9000`, and types `play`. Friends can find each other by
typing the same word, as in `play wool`. `help` lists the commands, `rules` explains the game, and
`color on` shows the yarn in color. Duels are kept in memory, and end when the server stops.

## The game

The strand is 180 stitches of red, yellow, green, blue and purple, and you see only the next six at
your own end. The outside starts. A turn is one of these:

- `knit mitten`, `knit hat` or `knit scarf` knits that garment's next row, whether or not it matches.
- `wind N` winds off 1 to 6 stitches as waste.
- `unravel`, or `unravel N`, puts your newest rows and waste back on the ball. You may do it three times.

| Garment | Stitches in a row | Stripes | Colors that a stripe allows | Points for a stripe |
|-|-|-|-|-|
| mitten | 3 | 2 | 1 | 5 |
| hat | 4 | 3 | 2 | 4 |
| scarf | 8 | 2 | 3 | 7 |

A stripe is two rows, and scores if every stitch has a color that your secret pattern allows. A
garment whose stripes all score earns 5 more. A scarf's row is longer than you can see, so it's a
gamble. This one was lost on its last stitch, which shows in lower case:

    You 0, rival 0. 154 stitches in the ball. 3 unravels left.
      mitten [G] ... ...  [Y] ... ...
      hat    [GP] .... ....  [YG] .... ....  [RP] .... ....
      scarf  [YGB] YYYYYYYB BBBBBBBr  [GBP] ........ ........
      Behind you, newest first: scarf BBBBBBBR, scarf YYYYYYYB
      Your end: RRRRRR???

When the ends meet, the whole strand is laid out and the higher score wins. A tie goes to the center.
You forfeit if you resign, hang up or take more than five minutes over a turn.

## What's proved

- Garments, waste and ball always add up to the original length, with every stitch in its original
  order. The strand that's laid out at the end is the one that was dealt.
- Unraveling puts back the exact colors, so that you'll pull them again in the same order.
- A row matches exactly when every stitch has an allowed color. A garment earns points for just the
  stripes whose two rows are knitted and match, and its bonus just when all of them do. Picking out
  a garment's rows, and adding up the three garments, are only tested.
- Your board doesn't depend on the ball's colors beyond your next six stitches, or on your rival's
  patterns and work, apart from their score. A duel gives out its outcome only once it's over.
- Turns alternate, a refused move changes nothing, and no move touches the rival's work.
- The knitter whose turn it is always has a move, and a duel can last only a bounded number of moves.
- Nobody wins by forfeiting, or with fewer points than a rival who stayed.

## What's only tested

Everything around those rules: reading commands, which moves are allowed, the deal, pairing, the turn
clock, hang-ups, ties, drawing the boards, and sending each to the right player. Whole duels are
played on a simulated network and replayed in a plain model, and a script plays a hundred duels of
about the greatest length at once on the built server.
