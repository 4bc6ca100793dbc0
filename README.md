# One Ball, Two Knitters

This is a game for two, played over a single strand of striped yarn. One player pulls from the outside
of the ball and the other from its center, and each knits garments that need particular colors. The
program is a TCP server, and you play a person or the computer with any line-by-line client.

## A first duel

Build the server and start it:

    $ stet build
    $ tmp/main --listen 127.0.0.1:9000
    listening on 127.0.0.1:9000

In another terminal, connect to it. Type `solo` to play the computer, and then `wind 2` for your first
move. The colors and the computer's answer depend on the deal.

    $ nc 127.0.0.1 9000
    ONE BALL, TWO KNITTERS
    Type `play` to meet a rival, `rules` to learn the game, or `help` for commands.
    To play the computer, type `solo`.
    In a terminal, `color on` shows the yarn in color.
    solo

    You have a rival, the easy computer, and you pull from the outside. A turn may take 5 minutes.
    You 0, rival 0. 180 stitches in the ball. 3 unravels left.
      mitten [R] ... ...  [P] ... ...
      hat    [GB] .... ....  [RY] .... ....  [BP] .... ....
      scarf  [RGP] ........ ........  [YGB] ........ ........
      Your end: GGGGGR???
    Your turn: knit mitten|hat|scarf, wind 1-6, or unravel [N].
    wind 2
    You wind off 2 stitches.
      Your end: GGGRRR???
    It's your rival's turn.

    Your rival winds off 6 stitches.
    You 0, rival 0. 172 stitches in the ball. 3 unravels left.
      mitten [R] ... ...  [P] ... ...
      hat    [GB] .... ....  [RY] .... ....  [BP] .... ....
      scarf  [RGP] ........ ........  [YGB] ........ ........
      Behind you, newest first: waste GG
      Your end: GGGRRR???
    Your turn: knit mitten|hat|scarf, wind 1-6, or unravel [N].

Each letter is a color, and each pair of brackets has the colors that one stripe allows.

To play a person, both of you connect and type `play`. Whoever waited gets the outside. Friends can find
each other by typing the same word, as in `play wool`.

## The game

The strand is 180 stitches of red, yellow, green, blue and purple, and you see only the next six at
your own end. The outside starts. A turn is one of these:

- `knit mitten`, `knit hat` or `knit scarf` knits that garment's next row, whether or not it matches.
- `wind N` winds off 1 to 6 stitches as waste.
- `unravel`, or `unravel N`, puts your newest rows and waste back on the ball. You may do it three times.

| Garment | Stitches in a row | Stripes | Colors that a stripe allows | Points for a stripe |
|-|-|-|-|-|
| mitten | 3 | 2 | 1 | 5 |
| hat | 4 | 3 | 2 | 4 |
| scarf | 8 | 2 | 3 | 7 |

A stripe is two rows, and scores if every stitch has a color that your secret pattern allows. A
garment whose stripes all score earns 5 more. A scarf's row is longer than you can see, so it's a
gamble. This one was lost on its last stitch, which shows in lower case:

    You 0, rival 0. 154 stitches in the ball. 3 unravels left.
      mitten [G] ... ...  [Y] ... ...
      hat    [GP] .... ....  [YG] .... ....  [RP] .... ....
      scarf  [YGB] YYYYYYYB BBBBBBBr  [GBP] ........ ........
      Behind you, newest first: scarf BBBBBBBR, scarf YYYYYYYB
      Your end: RRRRRR???

When the ends meet, the whole strand is laid out and the higher score wins. A tie goes to the center.
You forfeit if you resign, hang up or take more than five minutes over a turn. A move that's refused
doesn't use up your turn or restart its clock.

## Talking

`say TEXT` passes a remark to your rival, on either turn. You hear `You say: TEXT`, and they hear
`Your rival says: TEXT`. It's the rest of the line as you typed it, without the spaces and tabs at its
ends. A remark of over 60 bytes reaches them as several lines that each begin that way, though a terminal
of under 80 columns may still wrap one. Talking isn't a move and doesn't stop the clock.

Each player may have ten remarks passed on in a turn. Both counts start afresh with each move that's
played, and with each duel. You're told when a remark isn't passed on, and it then doesn't count. There's
no way to mute a rival.

## Playing the computer

`solo [easy|hard] [outside|center]` starts a duel at once. The end is yours, and the defaults are easy
and outside. The computer plays by the same rules, and knows only what its own board has shown it and
what `rules` says. However your duel ends, you're then told if someone is waiting on a plain `play`, but
never of those who gave a word.

**Easy** knits its mitten if the next row is all in sight and would match, or else its hat on the same
terms. Otherwise it winds off all that it sees.

**Hard** remembers the yarn at its end, and makes 64 guesses at the rest that fit the way yarn is dyed.
For each move that it's considering, it plays the duel out over every guess by a simple rule, against
a rival who keeps their pace and goes on scoring. It takes the move with the best prospects of
winning. That has it wind up to the start of a band that it needs, gamble on its scarf about three
times a duel, and unravel a spoiled row when that's worth the turns.

Hard won 18,456 of 20,000 drawn duels against easy, half from each end, which is 923 in 1,000. It
thinks for about 0.2 ms a move. With a hundred people playing it at once, the slowest reply that was
measured took 36 ms.

## Running a server

Duels are kept in memory, and end when the server stops. It takes one connection for each 256 KB of its
memory, which `STET_MEMORY` can limit.

Outside a duel, a connection that's silent for 30 minutes is closed, even if it's waiting for a rival. The
30 minutes start afresh when its duel ends, however it ends. A full server turns newcomers away, and never
drops anyone to make room. **So connections that never type can hold every place for 30 minutes.**

To keep a flood of remarks from cutting a player off, the server relies on the system to report what a
socket has yet to deliver, as Linux and macOS do.

## What's proved

`stet prove` checks these for every input. They're about the rules of a duel, the computer, and the *hall*,
which pairs players and runs their duels. Here you're "told" something once the hall has queued it for you.

- **Yarn.** Garments, waste and ball always add up to the strand that was dealt, in its original order, and
  those are the colors that are laid out at the end. Unraveling puts back the exact colors.
- **Pairing.** `play` seats you with whoever is waiting on your word, or else has you wait. Nobody is in two
  duels or plays themselves, and no command from outside your duel changes it.
- **Moves.** A move is accepted exactly when the rules allow it, and does what was asked. Turns alternate,
  no move touches your rival's work, and a refused move changes neither the duel nor its clock. There's
  always a move to make, and a duel has a bounded number of them.
- **Scores.** A stripe scores exactly when both its rows are knitted and match, and the points are those
  above. When the ends meet the higher total wins, and a tie goes to the center.
- **Forfeits.** A player who resigns, leaves the hall or has time called on them loses. A turn's deadline is
  five minutes after it begins, and the hall calls time only when it's given a time that has reached that.
- **Secrets.** Your board has none of the ball's colors beyond your next six stitches. Of your rival's
  patterns and work, it has only their score and how much yarn they've taken. A refusal gives away nothing
  more, and your rival isn't told of it. After a move, you're told just the move, your own board and any
  ending.
- **Remarks.** A remark changes no duel, and only you and your present rival are told it, in order with your
  moves. In a duel between people, it's passed on unless they were found not to be listening, have 16 things
  queued, or by the hall's count have had ten of yours in this turn. It has no control character, and its
  parts are at most 60 bytes and join up to the whole.
- **The computer.** `solo` gives you the end and the level that you asked for. The computer answers each move
  that doesn't end the duel with exactly one legal move, which follows from its level, its end and the boards
  that it has been shown. Easy's is the one described above. No duel is kept once its players have gone.
- **Shutting down.** A command, a hang-up or the clock starts, moves or ends a duel only if the server was last
  found not to be shutting down.

## What's only tested

`stet test --scripts` checks the rest. The scenes in src/scenes/ run the server on a simulated network and
clock, and the scripts in test/ run the built server on real sockets.

- **Lines in and out.** Reading commands, putting what you're told into words and sending it are tested. That
  includes the reason for a refusal, and the marks and counts under the strand. Whole duels, between people
  and against the computer, have to agree with a separate, plain model.
- **The deal.** The tests check its bands, and that the two players' patterns are no guide to each other.
- **Secrets on the wire.** The same lines are typed in deals that differ in one draw. Each player has to hear
  the same bytes, and the computer has to make the same moves, until the rules show them a difference. How
  long a reply takes isn't compared.
- **Timers and hang-ups.** Watching a turn's clock, the 30 minutes and noticing a hang-up are tested, the
  timers in simulated time alone.
- **Remarks.** The tests check that a remark is just what was typed, where its lines break and that each is
  marked. They also cover finding out whether a rival is listening, waiting for one who is busy, and that
  nothing but a move or a new duel resets the count of ten.
- **Hard's play.** It has to win 800 of 1,000 drawn duels against easy, half from each end, and to gamble on
  its scarf and unravel at times. Its speed was only measured, and that it assumes no more of the yarn than
  `rules` says isn't proved.
- **Shutdowns.** When one comes as a duel ends, both players have to hear the verdict or neither, ahead of the
  goodbye.
- **Other clients.** Duels have to go on through floods of remarks, and beside clients who never read. The
  scripts also take every place, send huge input, and play a hundred of the longest duels at once.
- **Panics.** The proofs don't rule out a panic in the hall, so generated runs of four players look for one.
  The hall checks as it runs that what it looks up exists, that a duel isn't over when it's forfeited, and
  that it is over when its outcome is told. If a check fails, that change to the hall is dropped.
