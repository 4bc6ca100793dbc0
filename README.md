# One Ball, Two Knitters

A duel over a single strand of striped yarn. One player pulls from the outside of the ball and the
other from its center, and each knits garments that need particular colors. It's a TCP server, which
you play with any line-by-line client.

## Running it

    stet build
    tmp/main --listen 127.0.0.1:9000

Each player connects, as with `nc 127.0.0.1 9000`, and types `play`. Friends can find each other by
typing the same word, as in `play wool`, and `solo` plays the computer. `help` lists the commands,
`rules` explains the game, and `color on` shows the yarn in color. Duels are kept in memory, and end
when the server stops.
The server takes one connection for each 256 KB of its memory, which `STET_MEMORY` can limit.

## The game

The strand is 180 stitches of red, yellow, green, blue and purple, and you see only the next six at
your own end. The outside starts. A turn is one of these:

- `knit mitten`, `knit hat` or `knit scarf` knits that garment's next row, whether or not it matches.
- `wind N` winds off 1 to 6 stitches as waste.
- `unravel`, or `unravel N`, puts your newest rows and waste back on the ball. You may do it three times.

| Garment | Stitches in a row | Stripes | Colors that a stripe allows | Points for a stripe |
|-|-|-|-|-|
| mitten | 3 | 2 | 1 | 5 |
| hat | 4 | 3 | 2 | 4 |
| scarf | 8 | 2 | 3 | 7 |

A stripe is two rows, and scores if every stitch has a color that your secret pattern allows. A
garment whose stripes all score earns 5 more. A scarf's row is longer than you can see, so it's a
gamble. This one was lost on its last stitch, which shows in lower case:

    You 0, rival 0. 154 stitches in the ball. 3 unravels left.
      mitten [G] ... ...  [Y] ... ...
      hat    [GP] .... ....  [YG] .... ....  [RP] .... ....
      scarf  [YGB] YYYYYYYB BBBBBBBr  [GBP] ........ ........
      Behind you, newest first: scarf BBBBBBBR, scarf YYYYYYYB
      Your end: RRRRRR???

When the ends meet, the whole strand is laid out and the higher score wins. A tie goes to the center.
You forfeit if you resign, hang up or take more than five minutes over a turn.

## Talking

`say TEXT` passes a remark to your rival, on either turn. You hear `You say: TEXT`, and they hear
`Your rival says: TEXT`. It's the rest of the line as you typed it, without the spaces and tabs at its
ends, and may be any UTF-8 text that has no control character. The whole line has to fit in 256 bytes.
Talking isn't a move and doesn't stop the clock. The computer doesn't chat.

Each player may have ten remarks passed on in a turn, whoever's turn it is. Both counts start afresh with
each move that's played, and with each duel. A further remark gets "You've said enough for this turn, so
that wasn't passed on."

A remark of over 60 bytes reaches your rival as several lines, broken after a space where there is one.
Each begins `Your rival says: ` and fits in 80 columns, so none can pass for the server's own, though a
terminal under 80 columns may still wrap a remark. They count as one remark, and `You say` stays one line.

If your rival has fallen far behind in reading, or the server is shutting down, you're told "Your rival
isn't listening just now, so that wasn't passed on." That keeps a flood of remarks from cutting them
off. It relies on the system to report what a socket has yet to deliver, as Linux and macOS do.

## Playing the computer

`solo [easy|hard] [outside|center]` starts a duel at once. The end is yours, and the defaults are easy
and outside. The computer plays by the same rules, and knows only what its own board has shown it and
what `rules` says. If someone is waiting on a plain `play` when your duel ends, you're told.

**Easy** knits its mitten if the next row is all in sight and would match, or else its hat on the same
terms. Otherwise it winds off all that it sees.

**Hard** remembers the yarn at its end, and makes 64 guesses at the rest that fit the way yarn is dyed.
For each move that it's considering, it plays the duel out over every guess by a simple rule, against
a rival who keeps their pace and goes on scoring. It takes the move with the best prospects of
winning. That has it wind up to the start of a band that it needs, gamble on its scarf about three
times a duel, and unravel a spoiled row when that's worth the turns.

Hard won 18,456 of 20,000 drawn duels against easy, half from each end, which is 923 in 1,000. It
thinks for about 0.2 ms a move. With a hundred people playing it at once, the slowest reply that was
measured took 36 ms.

## What's proved

The proofs cover the rules of a duel, the computer's choice of move, and the *hall*, which is the part
of the server that pairs players and runs their duels. They don't rule out a panic in the hall.

Below, you're "told" something once the hall has put a *notice* of it in your *outbox*. Putting that
into words, apart from splitting a remark, and sending it are only tested. So are reading your commands,
and keeping other clients from cutting off your connection, which would forfeit your duel.

**The yarn**
- Garments, waste and ball always add up to the original length, with every stitch in its original
  order. The colors that are laid out at the end are the ones that were dealt, and the three counts
  under them add up. How the total is split among those counts is only tested.
- Unraveling puts back the exact colors, so that you'll pull them again in the same order.

**Pairing**
- `play` seats you with whoever is waiting on your word, who gets the outside. If nobody is, you wait
  where the next player with that word will find you.
- Nobody is in two duels, or is paired with themselves.
- Nothing that a player does outside your duel changes it, or drops you from the waiting list
  without a rival.

**Moves**
- A move is accepted exactly when the rules allow it, and does what was asked for: that garment's
  row, that many stitches of waste, or that many pieces back on the ball, for one of your three
  unravels. Which reason a refusal gives is only tested.
- Turns alternate, and a refused move changes neither the duel nor its clock. No move touches your
  rival's work, or another duel.
- The knitter whose turn it is always has a move, and a duel can last only a bounded number of moves.

**Scores**
- A row matches exactly when every stitch has an allowed color. A garment earns the points in the
  table above for just the stripes whose two rows are knitted and match, and its bonus just when all
  of them do. Your total, on either board and in the outcome, is the sum over your own patterns.
- When the ends meet, the higher total wins, and a tie goes to the center.
- If you resign, leave or run out of time, a rival who's a person is told that they've won. Unless
  you've left, you're told that you've lost. Noticing a hang-up is only tested.
- Each turn's deadline is five minutes after it begins, and no `look` or `play` moves it. The hall
  calls time only when the time that it's given has reached the deadline. Watching the clock is only
  tested.

**Shutting down**
- A command, a hang-up or the clock starts a duel, plays a move or ends a duel only if the server was last
  found not to be shutting down. That this was found just beforehand is only tested, and so is sending an
  earlier verdict ahead of the goodbye.

**Secrets**
- Your board shows nothing of the ball's colors beyond your next six stitches. Of your rival's patterns
  and work, it gives away only their score and how much yarn they've taken. Whether your move is
  refused, and why, follows from your board alone.
- After a move, both players are told just the move, their own board and any outcome. After a refusal,
  your rival is told nothing.
- You're shown only your own board, and an outcome only once your duel is over. That's proved of the
  one function that adds notices to an outbox today, and not that every notice has to go through it.
- Each knitter's patterns come from a separate draw. That the draws are random is only tested.

**Remarks**
- A remark changes no board, no turn and no clock, in any duel, and nobody's seat or wait.
- If it's passed on, just you and your present rival are told, with the same text and in order with
  your moves. If it isn't, you alone are told why not.
- In a duel between people, it's passed on unless your rival was found not to be listening, or has 16
  notices in their outbox, or has been told ten of your remarks in this turn. Finding out whether they're
  listening is only tested.
- You're told at most ten of your rival's remarks between one move, or a duel's start, and the next. That
  goes by a count that's kept by the one function that adds notices. It's proved that it starts afresh
  when you're told of a move or a start, and only tested that nothing else resets it.
- A remark that's read from a line is never empty, and has no control character, counting U+2028 to
  U+202E and U+2066 to U+2069. That it's just what you typed is only tested.
- A remark is split into parts of at most 60 bytes, which join up to the whole of it. Where the breaks
  fall, and marking each part as your rival's, are only tested.

**The computer**
- `solo` seats you at the end and the level that you asked for, and it's then your turn. It changes no
  other player and no other duel. The rules above hold in your duel as in any other.
- Given its board, the computer always comes up with a move, without a panic, and the duel accepts it.
  Easy's is the one described above. How well hard plays, and how fast, is only tested.
- When your move is played and doesn't end the duel, the computer makes exactly one before anything
  else can happen. You're told of just those two moves and any ending. A refused move or a `look`
  gives it no turn.
- It starts out knowing only its level and its end. Each move, and all that it remembers, follow from
  what it knew and from its own board, with no clock and no dice. That hard assumes no more of the
  yarn than `rules` says isn't proved.
- The computer is kept only inside its duel, and no duel is kept once its players have gone.
- A solo duel's verdict is followed by the line about someone waiting exactly when someone is waiting
  on a plain `play`.

## What's only tested

Everything around those rules: reading commands, the shape of the deal, the timers, the rest of a
shutdown, putting notices into words, marking where each stitch went, and sending each outbox to its own
connection.

- Whole duels, both random and careful, are played on a simulated network and replayed in a plain
  model. So are solo duels, at both levels and from both ends.
- For secrecy on the wire, the same lines are typed in pairs of deals that differ in one random
  draw. Each player has to hear the very same bytes, until the rules let them see a difference. How
  long a reply takes isn't compared.
- In such pairs of deals, the computer has to make the same moves until it's shown a difference.
- Hard has to win 800 of 1,000 duels against easy, and to gamble and unravel at times.
- Generated runs of requests from four players check that the hall doesn't panic or pile up notices.
- A player who is flooded with remarks in every turn, and reads none, has to keep their connection and
  be able to play the duel out, and then hears just those that were passed on. A script tries that on real
  sockets too. Two players who talk at once, and keep reading, have to hear all ten of each other's remarks.
- Generated remarks have to arrive as marked lines that fit in 80 columns, broken where the rule says.
- After every kind of ending, a silent player has to be kept for 30 minutes, and then closed.
- When a shutdown comes as a duel ends, both players have to hear the verdict or neither. That's tried in
  simulated races, with a player who is behind in reading, and by a script that stops the built server.
- A script plays a hundred duels of about the greatest length at once on the built server, and then a
  hundred against hard beside a duel between people. Another fills it with clients who never read, and
  checks that the duels beside them go on. A third takes every place, and checks that newcomers displace
  nobody.

## What's checked as it runs

The hall checks that a player or a duel that it looks up exists, that a duel isn't over when it's
forfeited, and that it is over when its outcome is told. If such a check fails, it panics, and that
change to the hall is dropped.
