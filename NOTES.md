# Notes

## Open questions
- SPEC.md doesn't say what a wrong name costs. Here it scores nothing and uses the trace up.
- SPEC.md doesn't say whether interference is to be named. Here it is, as "Ground", and it scores
  like any other trace, since a trace's worth would otherwise give away what it is.

## Rules that must always hold
1. **A trace is honest.** It's drawn from its own craft's pass time, height and tumble. A close pass
   bends sharply, a tumbler fades in rhythm, and interference stays straight.
2. **I can always tell two candidates apart.** Any two craft in a night's catalog differ visibly in
   pass time, height or tumble, however rough their predictions are.
3. **A trace scores once.** Only the moment when I committed its name counts, and nothing that
   happens later changes it.
4. **Earlier is better.** A right name earns more the sooner I give it, and a wrong one earns nothing.
5. **The catalog never lies.** The truth is inside every range that it shows.
6. **A right name pays off.** It tightens that craft's predictions, and no other craft's.
