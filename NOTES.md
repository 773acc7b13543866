# Notes

## Rules that must always hold
1. **A trace is honest.** It's drawn from its own craft's pass time, height and tumble. A close pass
   bends sharply, a tumbler fades in rhythm, and interference stays straight.
2. **I can always tell two candidates apart.** Any two craft in a night's catalog differ visibly in
   pass time, height or tumble, however rough their predictions are.
3. **A trace changes my score once at most,** when I commit its name: up by its worth at that moment
   if I'm right, and down by 300 if I'm wrong. Nothing that happens later changes that.
4. **Earlier is better.** A right name earns more the sooner I give it.
5. **The catalog never lies.** The truth is inside every range that it shows.
6. **A right name pays off.** It tightens that craft's predictions, and no other craft's.
7. **A name goes to the trace that I chose,** or to none if I'm too early or too late. While I'm
   listening or in a pause, a letter from a to k never leaves another trace selected, nor a digit
   another name picked.
8. **No single key ends the game,** Ctrl-C aside, whenever I press it. From a season's first Space
   on, none takes away the season or its results.
9. **The logbook is faithful.** It draws a trace dot for dot as it was heard at that moment, or would
   have been had the night gone on.
10. **The logbook only looks.** Nothing that I do in it changes a name, the score, the clock or a
    prediction.
11. **The logbook gives nothing away.** It shows nothing of a night that isn't over, and no true
    height or fade before the season is.
12. **A new season is a clean start.** One that n starts is just the one that I'd get by running the
    program with its seed. Nothing of the old season carries over.
13. **Where a trace appears across the display tells me nothing of what it is,** at any width, and
    nor does how far from it a sketch starts. Only how it goes on to slide and fade does.

## Other rules
- One candidate keeps silent each night, so that the last trace can't be named by elimination. The
  night's report says which.
- "Visibly" means that two ranges of pass time are 4 s apart, or that a range of height or tumble
  starts a quarter above the other's end, or that just one craft tumbles.
- Interference scores like any other trace, since a trace's worth would otherwise give it away.
- A night's traces appear between 17.5 and 38.5 kHz, and over 1 kHz from where any other does. Every
  sketch starts 2 kHz to the left of where its trace appeared.
- A trace's worth starts at 300 when its letter appears, even in a fade, and falls by one each half
  second. A letter without dots is itself a clue.
- A wrong name uses the trace up, and tightens nothing. Its verdict shows -300, what the trace was
  and what I said. A trace that sets without a name costs nothing, nor does a name that goes nowhere.
- A night's points and the score can go below zero, and are shown whole, with a minus sign.
- The rank goes by the score's share of 300 for each trace: Keeper of the Catalog from 80%, Doppler
  Reader from 70%, Night Watcher from 40%, Backyard Listener from 20%, and else Static Collector.
- The page before each night says what a wrong name costs, and that leaving a trace unnamed is free.
- Heights and tumbles are dealt afresh each season. The sky depends on the seed, and not on the play.
- A trace can only be named while it's on the air, fades included. Once it's named or has set, the
  player is told what it was, and that craft is dimmed in the catalog.
- If the selected trace sets, or I type the letter of one that has set or been named, nothing is
  selected until I choose another, so a late name goes nowhere.
- The night's first trace is selected for me, unless I've already typed another letter. After a
  commit, so is the oldest open one, or else the next to appear.
- A letter from a to k whose trace hasn't appeared leaves nothing selected, until I choose another or
  that trace appears. Then it's selected, and my pick is kept. Until then, the screen doesn't tell
  whether tonight has such a trace.
- A digit that isn't in tonight's catalog leaves nothing picked, before a night and on a report too.
  In the logbook, a letter or a digit that its night lacks does nothing.
- Where the selected trace shares a cell with another, or with the sketch, only it is shown.
- Letters that crowd each other move aside, but stay in their traces' order, which ← and → follow in
  play.
- A night ends when every trace has been named or has set.
- A pause stops the clock, covers the display and takes no names. So does a window that's too small,
  which also takes no letters, digits or arrows, so my earlier choice stands.
- In a pause, letters and ← → select just as they do while I'm listening, the line of keys offers them,
  and the sidebar shows what's selected. Before a night and on a report they do nothing.
- The question "Press q again to quit" takes the place of the line of keys. Any other key withdraws
  it, even one with no job, and so does a paste. Time and resizing don't.
- n or N starts a new season before a night, in a pause, on a report and on the last screen, where the
  line of keys offers it. It does nothing while I'm listening, in the logbook or in a small window.
- A new season's seed is one more than the present one's, and after 9223372036854775807 comes 0.
- One n is enough only before a season's first Space. After that, and on the last screen too, a first n
  only shows "Press n again for a new season", which stands and is withdrawn as the question of
  quitting is. A q or an n withdraws the other's question, and never answers it.
- A night that q has paused stays paused until Space, even if the window was too small at the time.
- The logbook opens on a report, and on the page before any night but the first, where the line of
  keys offers it. A night has started at the first Space, even if it's paused before the clock moves.
- The logbook opens afresh each time, on the latest finished night. On any night it starts at the
  first trace that wasn't named right, or else at A. Closing it leaves the earlier screen as it was.
- Selecting a trace in the logbook, even the one that's selected, winds to half a second before it
  sets and picks its right name. Winding stays within that trace's time on the air.
- The logbook's catalog is as it stood when that night began, with nothing dimmed, and its sketches
  and descriptions use those ranges. Its title bar has the present score.
- In the logbook every trace but the selected one has its verdict's color, and all that are on the
  air have their letters. Traces and the sketch hide each other just as they did at that moment in
  play. A cell that shows two traces takes the right one's color, or else the wrong one's.
- The logbook's sidebar gives the selected trace's verdict, when it appeared and was named, the ranges
  that a right name tightened its craft to, and the craft that kept silent. It adds the true pass
  time, height and fade once the season is over. Times are rounded down to seconds, as the clock is.
- Working out a height by timing a trace, in play or in the logbook, is fair play.
- Nothing is saved.
