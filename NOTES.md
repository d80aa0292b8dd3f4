# Notes

## Open questions
- **Whose accuracy does the accuracy map show?** Taken as the wall's: how far the located spot is
  from the true one, across the wall. The picture also marks the game's hits, for the other reading.
- **What is a free throw?** Taken as "that ball isn't used up". It adds no ball, so nobody can earn
  balls by kicking the cabinet.
- **What is "one frame's work"?** Taken as both a deadline and a budget: rule 5.

## Rules that must always hold
1. My hit is judged against where the targets were when the ball struck, as the cabinet estimates
   that moment, and not where they had moved to by the time it worked that out.
2. No vibration is counted twice: each detected onset belongs to at most one hit.
3. If the readings fit no location well enough, I get a free throw: no score, and no ball used up.
4. One ball makes one hit, where it struck. Its echoes never score.
5. My throw is resolved within one frame (20 ms) of the impact, by a bounded amount of work.
