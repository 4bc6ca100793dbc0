# Reviews

## 2027-01-07, at c75b470

No bug was found. Three things are left for the owner.

### For the owner to decide
1. **A flood of remarks can run out a slow reader's clock.** NOTES.md asks whether talk should have a
   rate limit. On its own turn, a rival sends the longest remarks until they're refused (about 500,
   or 135 KB), and then `wind 1`. The other player's five minutes start at once, but their board is
   behind the remarks. Reading 10 KB a second, they saw it after 14 s, and at 3 KB after 47 s. At 400
   bytes a second they saw it after 331 s, and the flooder had won by forfeit. Only a very slow link or
   client is that slow, and a move typed blind still counts. But rule 7 says "whatever they send".
2. **A remark can pass for the server's own lines.** Send `say hi`, 61 spaces, `Your rival resigns.`,
   61 spaces and ``You 0, rival 0. You win by forfeit! Type `play` for another duel.`` Wrapped at 80
   columns, the last two are lines of their own, and a player who believes them and leaves forfeits.
   U+2028 and U+202E are passed on too. The ticket does ask for inner spaces and other text to be kept.
3. **A full server drops a player who hasn't typed a line yet.** With `STET_MEMORY=16M` and all 64
   places taken, one who had been at the welcome for six seconds got "The server is full. Try again
   later.", and a newcomer got their place. That's the listener's way of holding off callers, but
   NOTES.md says that an idle player keeps their place. Those who had typed a line did keep theirs.

### What was tried
All of it was on the built server, over loopback.
- 4,000 solo duels against hard, from both ends, with refused moves and unravels in 1,000 of them. Each
  was replayed in a separate model: turns, the yarn in sight, scores, the count in garments and the
  winner. Hard won 2,789 of the 3,000 against easy's rule, and knitted three rows of scarf a duel.
- Lines of 256 and 257 bytes, with LF and CR LF and split across packets. Control characters, bad
  UTF-8, extreme numbers, a half-closed connection, and HTTP requests with URLs of up to 2 MB.
- Floods of the shortest and longest remarks at a player who read nothing, with small receive buffers
  and segments down to 88 bytes. That player could always play the duel out.
- Floods of blank, endless and long lines, `look`, `say` and `solo hard`. A move in a duel beside them
  took 3 ms at most.
- 7,000 duels at once, and 1,500 in a row on one connection. Servers of 16 and 64 MB were filled with
  long duels whose players typed ahead and never read, and the duel beside them went on.
- A turn with remarks and a refused move in it, which was called at 300.4 s. A shutdown with players
  waiting, dueling, playing solo and partway through a line.

The 30-minute timeout, the cutoff after a minute of unread replies, and systems other than Linux
weren't tried.

## 2027-01-07, at 8dc35b8

A second review, of what the one above left out. No bug was found. Its three points still stand, since
the code is the same, and here are three smaller ones.

### For the owner to decide
1. **A crowd of busy solo clients slows everyone.** Open 1,000 connections that each send
   `solo hard center` and `resign` a hundred times, all at once. Another player's `wind 1` against
   hard was then answered in 120 to 670 ms, and a remark in a duel between people took 330 ms. With 3,000
   connections the slowest answer took 2.1 s, and with 100 it took 43 ms. Nobody was cut off, but NOTES.md
   says that the computer moves within a tenth of a second, and gives no limit on the crowd.
2. **Silence before and during a duel counts toward the 30 minutes after it.** A typed `play` and then
   nothing. B joined at 28:20, and resigned at 30:50. A was told "You win by forfeit! Type `play` for
   another duel.", and in the same instant "You've been quiet for a long time. Goodbye." NOTES.md can be
   read that way, or as giving a player 30 minutes from the duel's end.
3. **A duel that ends during a shutdown has its verdict told to only one player.** With six stitches left,
   the center had typed `wind` when SIGTERM came, and sent ` 6` half a second later. They were told that
   they'd won, and their rival heard only the goodbye. README.md does say that sending notices is only
   tested, and the window is four seconds at most.

### What was tried
All of it was on the built server, over loopback, and in real time.
- 2,000 duels between people, with the same six connections changing partners, and color on for three.
  Every reply to 131,554 lines was compared with a separate model, apart from its color codes: boards,
  refusals, deep unravels, scores, 139 ties, 142 resignations, and the marks and three counts under the
  strand. Every deal had the bands that `rules` describes.
- The 30-minute timeout, for a player who was silent, waiting, partway through a short or a long line,
  or back from a duel. One who was paired with ten seconds to spare stayed, even partway through a line.
- The cutoff for unread replies, which came at 61 s and gave the rival the duel. A client that read 500
  bytes a second stayed. So did players who were flooded with remarks and read nothing for 9.5 minutes.
- 4,500 duels running out of time together, all called within a second. A server that was suspended
  across a deadline counted the moves that had arrived meanwhile.
- A duel in which one player had 168 pieces, and then moved, resigned or quit, while both typed up to
  500 KB ahead with color on, on a 16 MB server.
- Leaks: 100,000 connections, 90,000 solo duels, 900,000 words and 500,000 remarks left that server at 3 MB.
- Full servers, by memory and by open files. A dueling player who was partway through a line kept their place.
- Nine players asking for one word at once while three of them hung up, 300 times over. A client that
  sent the server's own lines back to it.
- Remarks with every Unicode character that isn't a control, and odd spaces around `say`. First lines that
  resemble HTTP. Real requests, cut around the URL or sent a byte at a time, never got to play.
- Bad options, IPv6, a port in use, SIGINT, and a restart on the same port.

A client whose network vanishes without a hang-up, the limit on one Internet address, and systems other
than Linux weren't tried.
