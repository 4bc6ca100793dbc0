# Reviews

## 2027-01-07, at c75b470

No bug was found. Three things are left for the owner.

### For the owner to decide
1. **A flood of remarks can run out a slow reader's clock.** NOTES.md asks whether talk should have a
   rate limit. On its own turn, a rival sends the longest remarks until they're refused (about 500,
   or 135 KB), and then `wind 1`. The other player's five minutes start at once, but their board is
   behind the remarks. Reading 10 KB a second, they saw it after 14 s, and at 3 KB after 47 s. At 400
   bytes a second they saw it after 331 s, and the flooder had won by forfeit. Only a very slow link or
   client is that slow, and a move typed blind still counts. But rule 7 says "whatever they send".
2. **A remark can pass for the server's own lines.** Send `say hi`, 61 spaces, `Your rival resigns.`,
   61 spaces and ``You 0, rival 0. You win by forfeit! Type `play` for another duel.`` Wrapped at 80
   columns, the last two are lines of their own, and a player who believes them and leaves forfeits.
   U+2028 and U+202E are passed on too. The ticket does ask for inner spaces and other text to be kept.
3. **A full server drops a player who hasn't typed a line yet.** With `STET_MEMORY=16M` and all 64
   places taken, one who had been at the welcome for six seconds got "The server is full. Try again
   later.", and a newcomer got their place. That's the listener's way of holding off callers, but
   NOTES.md says that an idle player keeps their place. Those who had typed a line did keep theirs.

### What was tried
All of it was on the built server, over loopback.
- 4,000 solo duels against hard, from both ends, with refused moves and unravels in 1,000 of them. Each
  was replayed in a separate model: turns, the yarn in sight, scores, the count in garments and the
  winner. Hard won 2,789 of the 3,000 against easy's rule, and knitted three rows of scarf a duel.
- Lines of 256 and 257 bytes, with LF and CR LF and split across packets. Control characters, bad
  UTF-8, extreme numbers, a half-closed connection, and HTTP requests with URLs of up to 2 MB.
- Floods of the shortest and longest remarks at a player who read nothing, with small receive buffers
  and segments down to 88 bytes. That player could always play the duel out.
- Floods of blank, endless and long lines, `look`, `say` and `solo hard`. A move in a duel beside them
  took 3 ms at most.
- 7,000 duels at once, and 1,500 in a row on one connection. Servers of 16 and 64 MB were filled with
  long duels whose players typed ahead and never read, and the duel beside them went on.
- A turn with remarks and a refused move in it, which was called at 300.4 s. A shutdown with players
  waiting, dueling, playing solo and partway through a line.

The 30-minute timeout, the cutoff after a minute of unread replies, and systems other than Linux
weren't tried.
