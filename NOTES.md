# Notes

## Open questions
None.

## Rules that must always hold
1. My hit is judged against where the targets were when the ball struck, as the cabinet estimates
   that moment, and not where they had moved to by the time it worked that out.
2. No vibration is counted twice, whatever the samples: each detected onset belongs to at most one
   hit.
3. If the readings fit no location well enough, I get a free throw: no score, and no ball used up.
   No free throw of any kind scores, uses a ball or adds one.
4. One ball makes one hit, within 6 cm of where it struck. Its echoes never score. A firm, lone ball
   makes no other call, whether echoes are weak or strong, and whether the settings are true or
   calibrated. Firm means force 30 or more. (README.md has the measured exceptions.)
5. Whatever the samples, the cabinet doesn't crash, and my throw is resolved within one frame
   (20 ms) of the impact, by a bounded amount of work. That budget is for each throw, and not for
   each frame. (The rules below say which throws get no call of their own.)
6. The cabinet never goes quiet on me: each onset that comes while it's ignoring the wall is less
   than 500 ms after the time on a line for that disturbance, or earns a line itself.
7. If a reading is so loud that a ball at its place would surely have made echoes with onsets of
   their own, and no sensor heard any, it's a jolt, which earns an ordinary free throw. Gaps of one
   or two rows don't turn a firm jolt into a hit.
8. A lone real ball is never taken for a jolt, on any wall. Where its echoes might go unheard, a
   reading needs none. (README.md gives that limit.) Gaps of one or two rows don't turn a real ball
   into a jolt.
9. A game heard from its own `samples` has exactly the calls and lights that it has when simulated,
   even if a ball strikes at time 0. (README.md gives the limit, for many strikes at the start.)
10. With `calibrate`'s lines in my scene, playing that recording locates each tap once, within 6 cm
    of its place, and makes no other call.
11. The levels that my sensors rest at do no harm. A still wall makes no call because of them. If a
    recording begins with 5 ms of stillness, adding a level to each sensor, short of clipping,
    leaves each firm, lone ball one hit within 6 cm, and `calibrate` as accurate as before. A level
    within the noise that can't be told from 0 is taken as 0. (README.md gives what that costs.)
12. Lost rows never shift the game's clock. A later hit is judged and listed at its own time in the
    recording.
13. Lost rows never let a ball's echoes score, within the limit that README.md gives. For a crossing
    of the wall and 0.2 ms after a gap of over two rows, a reading is a free throw unless it's
    clearly a new ball. So a firm, lone ball that strikes 20 ms after a gap scores.
14. The lights never draw my balls over my score.

## Other rules
### The game
- A ball is a point, and one on a target's rim counts. A struck target carries on.
- With no balls left, each reading is listed as "game over" and changes nothing.
- Balls are judged in the order that they're first heard, which for two close together may not be
  the order in which they struck.
- A ball that's hidden in another's waves or echoes at every sensor gets no call, and isn't used up.
- A hit needs all four sensors. A throw that some hear earns a free throw. One that none hears gets
  no call, and uses no ball.
- A reading is a free throw, unless its far echoes bear it out, if a sensor may have been set off by
  an echo. That's if it was barely set off, just after a wave that was too faint for that, or if its
  onset began just when an earlier hit's echo was due, and no louder than that echo could be.
- After a free throw, the cabinet listens again once the wall has been still for two crossings. A
  gap counts as stillness. A ball that lands meanwhile isn't used up.
- A repeated free throw is called when a lone knock's would be.
- A simulated game runs until a second after its last throw or knock. A call that isn't due by the
  end of a game, simulated or recorded, isn't listed.

### The lights and the map
- A call shows in the first light frame at or after it's made, and fades over 0.7 s. The lights are
  evenly spaced, up to 80 across and 44 down.
- `watch` keeps time from its first frame. If a live recording stalls, it catches up afterward.
- With `--to`, `watch` and `lights` read no more once the rows have reached that time, so a wrong
  one there goes unnoticed. If that time is in a gap, they do read the row that ends it. If the
  recording ends sooner, the lights go on with no more calls.
- The map's error is how far the located spot is from the true one. Its cabinet has been on for
  100 ms before each throw, so noise affects it as in a game.

### Recordings
- A recording's numbers are digits, and a sample may have a minus sign. A space, a plus sign, a
  blank line or a byte-order mark is wrong. A recording with no whole first line has a wrong header.
- A wrong header prints nothing on standard output. A wrong row stops the game 4 µs after the last
  good one, and its message expects that time, even though a gap would have been accepted.
- A sample that's more than the 16-bit range from its sensor's level is heard at full scale.
- A level is the mean of the middle half of a sensor's samples in the first 5 ms. Until then the
  first millisecond's is used. If gaps leave fewer than 250 samples, it takes the first 250.
- If gaps cut off a hit's first crest at every sensor, any sound that comes when its echoes are due
  is taken for one, however loud.

### Calibration
- A recording of under 1 ms gives no levels, so `calibrate` hears no taps in it.
- A mistake in the scene's `speed`, `echo` or `noise` line doesn't stop `calibrate`.
- If the `echo` that `calibrate` measures would break rule 10, it tries 1, 3 and 10 away from that,
  the higher first. If those would too, the taps "don't fit".
- If several sensors missed taps, `calibrate` names the earliest such tap, and its first such sensor.
- If the far sensors heard the taps no later than the near ones, no speed is measured, and the taps
  "don't fit". A speed that no scene could have also says so, if the taps' times hardly follow their
  distances, since swapped cables can do either.
