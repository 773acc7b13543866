# Reviews

## 2027-01-08, after the key for a new season (7eb1629)
I found no bug.

### What I tried
- On a real terminal: whole seasons with seeds 3, -1, the smallest and the largest, each followed by
  n, whose screen matched the next `--seed` in text and color. Also q and n in turn, Alt-n, Ctrl-N, a
  pasted n, n in the logbook and in a small window, a key held for 30 s, Ctrl-Z, a hang-up, bytes that
  aren't UTF-8, windows from 1 by 1 to 500 by 150, bad seeds, and no terminal.
- About 160,000 random keys, mixed with ticks and resizes, which finished 27 seasons and replaced 125.
  Nothing panicked or was cut off. A season was replaced just when NOTES.md says, and only Enter moved
  its score.
- The skies of seeds 0 to 49,999. Every night had a silent craft, began after 0 s and fitted the
  letters. A season that's left to run takes 7 to 13 minutes, and the longest silence was 36 s.

### For the owner to decide
Each of these could be what you want, but could also hurt a player.
1. **A pause takes a digit, but ignores a trace's letter.** With `--seed 3`, press Space, skip to 32 s
   and pause. Type b and 4, and then Space and Enter. The verdict is "A Thimble -300: you said
   Juniper", where b, 4 and Enter without the pause give "B Juniper right, +297". A pause doesn't offer
   the letters, and the screen shows A as selected once it's over. But rule 7 says that a name goes to
   the trace that I chose, and NOTES.md has no line on this. Should a letter select in a pause?
2. **One n on the last screen loses the rank, the logbook and the seed,** as the ticket asks. That
   includes an n meant as "no" at "Press q again to quit", and one that lands just after the last trace
   sets, before the rank has been read. Should n only withdraw that question, or ask here too?
3. **In mid-season n takes two presses, where the ticket has one.** This is NOTES.md's open question.
4. **A held q or n answers its own question,** as README.md says. A held n also goes on by a seed at
   each repeat. Only the last screen shows the seed, so without `--seed` there's then no telling which
   season was given up.
5. **Pausing on the beat holds the clock still,** as README.md says. Over 10 s of that, with the
   display showing for most of it, a trace's worth stayed at 285.
