# Notes

## Rules that must always hold
1. **A trace is honest.** It's drawn from its own craft's pass time, height and tumble. A close pass
   bends sharply, a tumbler fades in rhythm, and interference stays straight.
2. **I can always tell two candidates apart.** Any two craft in a night's catalog differ visibly in
   pass time, height or tumble, however rough their predictions are. "Visibly" means that two ranges of
   pass time are 4 s apart, or that a range of height or tumble starts a quarter above the other's
   end, or that just one craft tumbles.
3. **A trace changes my score once at most,** when I commit its name: up by its worth at that moment
   if I'm right, and down by 300 if I'm wrong. Nothing that happens later changes that.
4. **Earlier is better.** A right name earns more the sooner I give it.
5. **The catalog never lies.** The truth is inside every range that it shows.
6. **A right name pays off.** It tightens that craft's predictions, and no other craft's. A wrong name
   tightens nothing.
7. **A name goes to the trace that I chose,** or to none if I'm too early or too late. While I'm
   listening or in a pause, a letter from a to k never leaves another trace selected, nor a digit
   another name picked.
8. **No single key ends the game,** Ctrl-C aside, whenever I press it. From a season's first Space
   on, none takes away the season or its results.
9. **The logbook is faithful.** It draws a trace dot for dot as it was heard at that moment, or would
   have been had the night gone on.
10. **The logbook only looks.** Nothing that I do in it changes a name, the score, the clock or a
    prediction.
11. **The logbook gives nothing away.** It shows nothing of a night that isn't over, and no true
    height or fade before the season is.
12. **A new season is a clean start.** One that n starts is just the one that I'd get by running the
    program with its seed. Nothing of the old season carries over.
13. **Where a trace appears across the display tells me nothing of what it is,** at any width, and
    nor does how far from it a sketch starts. Only how it goes on to slide and fade does.

## Other rules
README.md gives the points, the keys and the logbook. These are the rules that it leaves out.

**The sky**
- Heights and tumbles are dealt afresh each season. The sky depends on the seed, and not on the play.
  Nothing is saved.
- A night's traces appear between 17.5 and 38.5 kHz, and over 1 kHz from where any other does. Every
  sketch starts 2 kHz to the left of where its trace appeared.
- A trace can be named just while it's on the air. Its letter shows and its worth falls even in a fade,
  so a letter without dots is itself a clue. Working out a height by timing a trace is fair play too.

**Choosing**
- The night's first trace is selected for me, unless I've already typed another letter. After a
  commit, so is the oldest open one, or else the next to appear.
- If the selected trace sets, or I type the letter of one that has set or been named, nothing is
  selected until I choose another.
- A letter that's too early keeps my pick, and waits for its trace unless I choose another. Until then,
  the screen doesn't tell whether tonight has such a trace.
- Digits and ↑ ↓ pick before a night and on a report just as they do in play.

**The screen**
- Where the selected trace shares a cell with another, or with the sketch, only it is shown. Letters
  that crowd each other move aside, but stay in their traces' order, which ← and → follow in play.
- Once a trace is named or has set, I'm told what it was, and its craft is dimmed in the catalog. A
  wrong name's verdict shows -300 and what I said. Points below zero are shown whole, with a minus sign.
- In a pause, the sidebar shows what's selected, and the line of keys offers the letters. That line
  also offers l and n wherever they work.
- The page before each night says what a wrong name costs, and that leaving a trace unnamed is free.
  The night's report says which craft kept silent.
- The rank goes by the score's share of 300 for each trace: Keeper of the Catalog from 80%, Doppler
  Reader from 70%, Night Watcher from 40%, Backyard Listener from 20%, and else Static Collector.
- A window that's too small stops the clock and covers the screen. Of the game's keys only q works
  there, so it takes no letters, digits or arrows, and my earlier choice stands.

**The two questions**
- "Press q again to quit" and "Press n again for a new season" take the place of the line of keys. Any
  other key withdraws them, even one with no job, and so does a paste. Time and resizing don't. A q or
  an n withdraws the other's question, and never answers it.
- A night that q has paused stays paused until Space, even if the window was too small at the time.

**The logbook**
- It's shut from a night's first Space until that night is over, even if the clock hasn't moved. It
  opens afresh each time, on the latest finished night, and closing it leaves the screen as it was.
- A letter or a digit that its night lacks does nothing. The selected trace's own letter selects it
  afresh.
- Its catalog has nothing dimmed, and its sketches and descriptions use that night's ranges. Its title
  bar has the present score. Times are rounded down to seconds, as the clock is.
- Every trace but the selected one has its verdict's color, and all that are on the air have their
  letters. Traces and the sketch hide each other just as they did at that moment in play. A cell that
  shows two traces takes the right one's color, or else the wrong one's.
