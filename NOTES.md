# Notes

## Open questions
- SPEC.md doesn't say what a wrong name costs. Here it scores nothing and uses the trace up.
- SPEC.md doesn't say whether interference is to be named. Here it is, as "Ground", and it scores
  like any other trace, since a trace's worth would otherwise give away what it is.
- Should guessing pay so well? Naming each trace the moment it appears, from the catalog's times
  alone, averages about 4,550 points, which is the top rank. Watching each until 5 s after its pass,
  and never being wrong, averages about 3,700. A wrong name could cost points instead.
- Is "visibly" wide enough for a person? Only a model has judged it. In 20 seasons it confused no
  trace if it could see 4 dots between two curves, and 2% of them if it needed 6. Wider gaps would
  spread the nights out.
- A quarter of traces come on the air in a fade, so they have a letter but no dots for up to 3 s.
  Here their worth falls from the letter's appearance. It could wait for the first dot.
- Should a pause cost anything? Here it's free, so pausing across each half-second beat holds the
  clock still, with a frozen display showing in between. Each pause could cost a tick instead.

## Rules that must always hold
1. **A trace is honest.** It's drawn from its own craft's pass time, height and tumble. A close pass
   bends sharply, a tumbler fades in rhythm, and interference stays straight.
2. **I can always tell two candidates apart.** Any two craft in a night's catalog differ visibly in
   pass time, height or tumble, however rough their predictions are.
3. **A trace scores once.** Only the moment when I committed its name counts, and nothing that
   happens later changes it.
4. **Earlier is better.** A right name earns more the sooner I give it, and a wrong one earns nothing.
5. **The catalog never lies.** The truth is inside every range that it shows.
6. **A right name pays off.** It tightens that craft's predictions, and no other craft's.
7. **A name goes to the trace that I chose,** or to none if I'm too late.
8. **No single key ends the game,** Ctrl-C aside, whenever I press it.

## Other rules
- One candidate keeps silent each night, so that the last trace can't be named by elimination.
- "Visibly" means that two ranges of pass time are 4 s apart, or that a range of height or tumble
  starts a quarter above the other's end, or that just one craft tumbles.
- Heights and tumbles are dealt afresh each season. The sky depends on the seed, and not on the play.
- A trace can only be named while it's on the air, fades included. Once it's named or has set, the
  player is told what it was, and that craft is dimmed in the catalog.
- If the selected trace sets, or I type the letter of one that has set or been named, nothing is
  selected until I choose another, so a late name goes nowhere.
- The night's first trace is selected for me. After a commit, so is the oldest open one, or else the
  next to appear.
- A letter or a digit that hasn't been shown tonight does nothing.
- Where the selected trace shares a cell with another, or with the sketch, only it is shown.
- Letters that crowd each other move aside, but stay in their traces' order, which ← and → follow.
- A night ends when every trace has been named or has set.
- A pause stops the clock, covers the display and takes no names. So does a window that's too small.
- The question "Press q again to quit" takes the place of the line of keys. Any other key withdraws
  it, even one with no job, and so does a paste. Time and resizing don't.
- A night that q has paused stays paused until Space, even if the window was too small at the time.
- Nothing is saved.
