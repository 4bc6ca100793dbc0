# Notes

## Rules that must always hold
1. No yarn appears or vanishes. Garments, waste and ball add up to the original length, and the
   strand that's laid out at the end is the one that was dealt.
2. Unraveling gives me back the exact colors, in their original order.
3. My row matches only if every stitch has an allowed color, and I only have points for finished
   stripes whose rows all match.
4. Until the duel is over, I see only a short way along my own end. My rival sees neither my pieces
   nor my patterns, and sees the yarn at my end only once it's within their own sight.
5. We take turns. Nobody moves twice or touches my work, and a refused move costs me nothing.
6. Every duel ends. My rival can't keep me there by unraveling, stalling or hanging up.
7. No other client can cut off my duel, whatever they send or leave unread.
8. The computer never peeks. In two duels where it has been shown the same things, it makes the same
   move, whatever the unseen yarn and my patterns are. It may use only what a person in its seat
   would have been shown in this duel, and what `rules` says.
9. The computer always makes exactly one legal move on its turn, so I'm never left waiting.
10. Every rule of a duel between people holds in my solo duel. It changes nobody else's duel or wait,
    and nobody else can change it.
11. Only my present rival hears my remarks, just as I typed them, and in order with my moves. Every
    line that has my words is marked as mine and fits in 80 columns.
12. A remark changes neither board, nor whose turn it is, nor the clock.
13. However much my rival talks, at most ten of their remarks reach me in one turn.
14. If my rival hears a verdict, so do I, so long as I'm connected and reading.

## Other rules

### Lines
- A client's lines may end in LF or CR LF, and the server's end in LF. Blank lines are ignored, and so is
  the case of ASCII letters in commands and words.
- A line that isn't a command, or is over 256 bytes, gets a hint. It doesn't close the connection,
  since a typing slip would then lose the duel. A player who is partway through a line, however
  long, still gets their notices.
- A connection that begins as HTTP does is closed, so that a web page can't play through its visitor's
  browser.
- The welcome, `help` and the waiting line mention `solo`.

### Duels
- A second `play` replaces the word that a player is waiting on, and `solo` ends their wait. Both are
  refused in a duel.
- The yarn comes in bands of 3 to 8 stitches, though the one at the center may be cut shorter.
  Counting from the outside, each run of five bands has every color once, and no two bands in a row
  are the same color. `rules` says so, since the computer relies on it.
- No garment has two stripes that are the same.
- A rival's score shows, and so do the kind and the length of each move.
- A finished garment takes no more rows. A row or a wind that's longer than the ball is refused, so
  the last stitches may have to be wound off.
- Time is called within a second of the deadline, and a move that arrives before it's called still counts.
- The duel ends as soon as the ball is empty, so the last move can't be unraveled.
- The strand is laid out after a forfeit too, and both players then return to the lobby. But `quit` in
  a duel is leaving it: the player hears just "Goodbye.", and their rival hears the verdict.

### The computer
- It moves before the player's next line is acted on, and within a tenth of a second while up to a
  hundred people are playing it at once. A `look` or a refused move gives it no turn, and it never
  resigns.
- It takes no connection's place, and `play` never pairs anyone with it.

### Remarks
- A remark that isn't passed on is never heard, and gets one line in place of `You say`. That's the
  first of these that applies:
  1. The hint, if it's empty, isn't UTF-8 or has a control character. Those are U+0000 to U+001F,
     U+007F to U+009F, U+2028 to U+202E and U+2066 to U+2069, so a tab inside a remark is one.
  2. "You aren't in a duel", or in a solo duel "The computer doesn't chat."
  3. "Your rival isn't listening", in a shutdown or while the rival has fallen behind. They have when
     half of what their socket holds is in use, which on Linux is 128 KB at most, or when 16 notices
     are still queued for them after a tenth of a second. The other half is kept for the duel itself.
  4. "You've said enough for this turn".
- While over 60 bytes of a remark remain, its next line takes up to and including the last space in the
  first 60, or if there's none, as many whole characters as fit. No other line comes between its lines.

### Closing a connection
- A player whose replies have backed up, and who reads none for a minute, is cut off and forfeits.
- A shutdown says goodbye to everyone and doesn't wait for duels to finish. A half-typed line or unread
  replies delay it by up to four seconds.
- Once a shutdown has begun, no duel starts, moves on or ends. A move, `resign`, `play` or `solo` gets just
  the goodbye, and any lines after it get no reply. Time isn't called, and nobody forfeits by leaving.
  The verdict of a duel that ended before then comes ahead of the goodbye.
