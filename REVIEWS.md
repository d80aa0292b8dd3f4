# Reviews

## 2027-01-08, at 8fdde4e

### What I tried
- 3,000 random scenes, with extreme walls and settings, through `play`, `lights` and `calibrate`,
  and some through `map`. Each was also heard from its own `samples`, with and without random gaps.
  Nothing crashed, no call was late, and only two games differed (see "For the owner to decide").
- A million lone balls on 700 walls with no gaps, many on centers, edges and sensors. None made
  two hits.
- Gaps over, between and just after a ball's onsets, on 16 walls at two levels of noise, and lost
  rows around jolts. The bugs below came from these.
- 3,000 still starts with levels and early gaps, and whole games played with `calibrate`'s lines on
  walls whose echo isn't a multiple of 10. All were right.
- The longest gap and one row more, wrong times and their line numbers, a clock past a day, a pipe
  that stalls after a gap, `--from` and `--to` in a gap, odd scene text, and unreadable files.

### Bugs
Each is run like this, which loses the rows from the time FROM up to UNTIL:

    tosswall samples a.wall --to 50 |
      awk -F, 'NR == 1 || $1 < FROM || $1 >= UNTIL' | tosswall play a.wall --recording -

**1. After one gap, one ball scores twice and uses two balls.** Lose 8404 up to 10640.

    wall 600 600
    sensors 20,20 580,20 20,580 580,580
    echo 80
    balls 3
    target bull worth 100 radius 50 at 300,300
    throw 8 at 300,300 force 60

It should be at most one hit, by rule 4. With no gap it's `Score 100`, with 2 balls left. It gave:

       8.001      299,299       1          2    2.999     100      2  bull +100
      11.493      299,301       ?          2    2.507     200      1  bull +100

Any UNTIL that I tried from 10520 to 11032 does the same. So does `echo 100`, a wall in README.md's
table, with only 25 rows lost (8404 up to 8504). I saw it only on this size of wall, for a ball
within a few millimeters of the center and a gap that starts just after its onsets.

**2. The echoes of a ball that struck in a gap score, at the wrong moment or place.** Rule 4 says
that echoes never score. README.md says that if a sensor missed the start of a ball's wave, it's a
free throw or no call, and the ball isn't used up. Each of these scored and used a ball. All have
`balls 3`, and with no gap each is one hit at 8 ms, where it struck.

- `wall 2400 1200`, `sensors 50,50 2350,50 50,1150 2350,1150`, `speed 3000`, `echo 70`,
  `target bull worth 100 radius 100 at 1200,600`, `throw 8 at 1200,600 force 60`. Lose 7000 up to
  8800. It gave `bull +100` at 8.634 ms. Nearly any UNTIL from 8612 to 9008 makes such a hit.
- `wall 4000 500`, `sensors 50,50 3950,50 50,450 3950,450`, `noise 4`,
  `target bull worth 100 radius 100 at 2000,250`, `throw 8 at 2000,250 force 60`. Lose 7000 up to
  13920. It gave `bull +100` at 15.998 ms, which is 8 ms after the ball struck.
- The scene of bug 1, with `target low worth 50 radius 50 at 300,450`, and the throw changed to
  `throw 8 at 305,300 force 90`. Lose 7000 up to 9440. It gave `low +50` at 302,456 and 9.201 ms,
  which is 16 cm from the ball, on a target that it never touched.

**3. Two lost rows let a firm jolt score.** Take `wall 2400 1200`,
`sensors 50,50 2350,50 50,1150 2350,1150`, `balls 3`, `target bull worth 100 radius 100 at 1200,600`
and `knock 10 on 1 force 60`, with the same knock on 2, 3 and 4. Lose just the rows at 10700 and
12100, with `awk -F, '$1 != 10700 && $1 != 12100'`.

It should be a free throw, by rule 7, as it is with no gap. README.md excuses a jolt only if a gap
could hide each of its sure echoes. One row is 4 µs, and src/gaps.stet itself says that a gap of up
to two rows can't hide a wave. It gave `bull +100` at 8.726 ms, and used a ball. Of 1,000 such jolts
of force 30 to 100, none was a hit with no rows lost, 11 were with 1 row in 1,000 lost at random,
and 521 were with 1 in 100.

### For the owner to decide
README.md or NOTES.md names each of these limits, but they could hurt a player.
- **Regular small gaps can all but stop a wall with weak echoes from scoring.** On the 2400 × 1200
  wall, with 3 rows lost every 2 ms (0.6% of them), this many of 100 firm balls were located: 85 at
  `echo 50`, 48 at `echo 20`, 1 at `echo 10`, and 85 at `echo 0`. The rest were free throws. This is
  the open question in NOTES.md, whose figures are for one gap and don't go below `echo 20`.
- **One bad first row can spoil a whole recording.** On that wall, take sensors that rest at 16384
  and a sampler whose first row is `0,0,0,0,0`. There's a free throw at 0.001 ms, and a ball of
  force 60 at 50 ms gets no call. If they rest at 2048, that row scores `bull +100` at -1.278 ms and
  uses a ball. README.md allows wrong levels when the start isn't still, but speaks of hiding only
  soft sounds.
- **One gap of two rows can misplace a soft ball.** With `sensors 300,300 2100,300 300,900 2100,900`
  on that wall, `seed 2551` and `throw 8 at 2312,333 force 17`, losing 10100 up to 10108 moves the
  hit from 13 mm off to 84 mm. README.md's table for gaps has only firm balls.
- **Rule 9 can fail with fewer than "dozens" of strikes.** It took five, in the first 2 ms, on a
  101 × 300 wall with `echo 100` and `noise 5000`. No real wall is likely to be like that.
- **A low threshold makes the first frame wait for the whole game.** With `threshold 130` and one
  throw at 86400000, `lights --to 20` took 81 s to write one frame.
