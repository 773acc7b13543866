# Reviews

## 2027-01-08, after the key for a new season (7eb1629)
I found no bug.

### What I tried
- On a real terminal: whole seasons with seeds 3, -1, the smallest and the largest, each followed by
  n, whose screen matched the next `--seed` in text and color. Also q and n in turn, Alt-n, Ctrl-N, a
  pasted n, n in the logbook and in a small window, a key held for 30 s, Ctrl-Z, a hang-up, bytes that
  aren't UTF-8, windows from 1 by 1 to 500 by 150, bad seeds, and no terminal.
- About 160,000 random keys, mixed with ticks and resizes, which finished 27 seasons and replaced 125.
  Nothing panicked or was cut off. A season was replaced just when NOTES.md says, and only Enter moved
  its score.
- The skies of seeds 0 to 49,999. Every night had a silent craft, began after 0 s and fitted the
  letters. A season that's left to run takes 7 to 13 minutes, and the longest silence was 36 s.

### For the owner to decide
Each of these could be what you want, but could also hurt a player.
1. **A pause takes a digit, but ignores a trace's letter.** With `--seed 3`, press Space, skip to 32 s
   and pause. Type b and 4, and then Space and Enter. The verdict is "A Thimble -300: you said
   Juniper", where b, 4 and Enter without the pause give "B Juniper right, +297". A pause doesn't offer
   the letters, and the screen shows A as selected once it's over. But rule 7 says that a name goes to
   the trace that I chose, and NOTES.md has no line on this. Should a letter select in a pause?
2. **One n on the last screen loses the rank, the logbook and the seed,** as the ticket asks. That
   includes an n meant as "no" at "Press q again to quit", and one that lands just after the last trace
   sets, before the rank has been read. Should n only withdraw that question, or ask here too?
3. **In mid-season n takes two presses, where the ticket has one.** This is NOTES.md's open question.
4. **A held q or n answers its own question,** as README.md says. A held n also goes on by a seed at
   each repeat. Only the last screen shows the seed, so without `--seed` there's then no telling which
   season was given up.
5. **Pausing on the beat holds the clock still,** as README.md says. Over 10 s of that, with the
   display showing for most of it, a trace's worth stayed at 285.

## 2027-01-08, a second look at the same code (cf8dee5)
I found no bug. The five points above still stand.

### What I tried
- Seeds 0 to 47, played to the end on a real terminal by a script that reads only the screen and keeps
  its own ledger. All 240 reports, and the logbook's page for each of the 1,872 traces, agreed with it
  on points, times and ranges. Each truth was inside its ranges, and the same on every night.
- The tests' model player on 300 more seasons. It could always rule out every other name.
- Terminals with 16 colors or none, and `LANG=C`. Open and selected traces still stand out.
- Every byte but Ctrl-C, Ctrl-Z and the keys that leave a screen, twice in a row, on a report and in
  the logbook. Also function and keypad keys, mouse reports and terminals' replies. None quit, replaced
  the season or acted as another key. Ctrl-L and Ctrl-Z withdraw both questions.
- The clock against real time, with output blocked, the program stopped, and a storm of resizes. It
  kept time, and didn't jump ahead after the stop.

### For the owner to decide
1. **A letter's column gives interference away, and then guessing beats reading.** At 80 by 24,
   interference always appears an even number of columns from the 0 kHz mark, and a craft always an odd
   number. That held for all 39,000 traces of seeds 0 to 999. On night 1 of `--seed 3`, C, the ground,
   appears 24 columns from the mark, and A, B and D appear 27, 35 and 21 from it.

   So name each trace as it appears: Ground if its column is even, and else the undimmed craft that's
   due nearest. Without looking at a dot, my script made Keeper of the Catalog in 32 of the 48 seasons,
   and averaged 9,898. The tests' reader, who is never wrong, averages 9,533. Over 1,000 seasons that
   reader beats the tests' guesser in 930, but in only 334 once the guesser knows the columns.

   This is the nearest thing to a bug, since you asked that reading pay better than guessing. I didn't
   count it, as no rule forbids it and you've allowed other clues. Is this one fair play too?
2. **A mistyped key is ignored, so Enter commits the earlier choice, for -300.** NOTES.md allows each of
   these, and the screen shows the choice before Enter. All are on night 1 of `--seed 3`.
   - At 33 s, before D appears, d, 1 and Enter give "A Thimble -300: you said Kestrel".
   - Look up 3 before the night. At 24 s, 5 and Enter give "A Thimble -300: you said Moth".
   - At 33 s, 3 and Enter name A wrongly. Trying to mend that with 2 and Enter costs 300 more, on B.

   Should a letter or a digit that isn't on offer clear the selection or the pick?
