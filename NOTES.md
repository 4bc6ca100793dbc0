# Notes

## Open questions about the spec
- **What can be unraveled?** The spec doesn't say whether a player may pick any garment. The yarn is
  never cut, so here work comes back newest first, and waste that lies in the way comes back with
  it. That's the only way in which the strand itself keeps its original order. It also lets a player
  scout, by winding ahead and taking it all back. The alternative is that waste is gone for good,
  and so is the chance to unravel anything behind it.
- **May a player unravel forever?** Then the ends would never have to meet. Here each player may
  unravel three times in a duel. The alternative is no limit, with a cap on turns to end the duel.
- **Is a rival's score private?** Here it's shown, since knowing who leads decides when to hurry.
  So are the kind and the length of each move, but never its colors. Near the end, though, both
  players see the same stitches, so a score that rises then gives away a color in that stripe. The
  alternative is to hide the score until the duel is over.
- **Should a silent player hold a place on a full server?** Here anyone who has typed a line keeps
  theirs for 30 minutes, or for good if they type now and then, so a crowd can keep newcomers out.
  The alternative is to close idle players in the lobby to make room.

## Rules that must always hold
1. No yarn appears or vanishes. Garments, waste and ball add up to the original length, and the
   strand that's laid out at the end is the one that was dealt.
2. Unraveling gives me back the exact colors, in their original order.
3. My row matches only if every stitch has an allowed color, and I only have points for finished
   stripes whose rows all match.
4. Until the duel is over, I see only a short way along my own end. My rival sees neither my pieces
   nor my patterns, and sees the yarn at my end only once it's within their own sight.
5. We take turns. Nobody moves twice or touches my work, and a refused move costs me nothing.
6. Every duel ends. My rival can't keep me there by unraveling, stalling or hanging up.
7. No other client can cut off my duel, whatever they send or leave unread.

## Other rules
- The player who was waiting gets the outside. A second `play` replaces the word they're waiting on.
- Commands and words ignore the case of ASCII letters. Blank lines are ignored.
- A line that isn't a command, or is over 256 bytes, gets a hint. It doesn't close the connection,
  since a typing slip would then lose the duel. A player who is partway through a line, however
  long, still gets their notices.
- A client's lines may end in LF or CR LF, and the server's end in LF. A connection that begins as
  HTTP does is closed, so that a web page can't play through its visitor's browser.
- A player whose replies have backed up, and who reads none for a minute, is cut off and forfeits.
- A refused move doesn't use up the turn or restart its clock. Time is called within a second of the
  deadline, and a move that arrives before it's called still counts.
- A finished garment takes no more rows. A row or a wind that's longer than the ball is refused, so
  the last stitches may have to be wound off.
- The duel ends as soon as the ball is empty, so the last move can't be unraveled.
- The yarn comes in bands of 3 to 8 stitches, though the one at the center may be cut shorter.
  Counting from the outside, each run of five bands has every color once.
- The two players' patterns are drawn separately. No garment has two stripes that are the same.
- The strand is laid out after a forfeit too, and both players then return to the lobby.
- Outside a duel, a connection that's silent for 30 minutes is closed, even if it's waiting for a rival.
- A shutdown says goodbye to everyone and doesn't wait for duels to finish. Nobody forfeits by
  leaving once it has begun. A half-typed line or unread replies delay it by up to four seconds.
