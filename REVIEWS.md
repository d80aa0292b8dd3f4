# Reviews

These describe the program as it was. What's still so is among the limits in README.md.

## 2027-01-08, at 8fdde4e

### What I tried
- 3,000 random scenes, with extreme walls and settings, through `play`, `lights` and `calibrate`,
  and some through `map`. Each was also heard from its own `samples`, with and without random gaps.
  Nothing crashed, no call was late, and only two games differed (see "For the owner to decide").
- A million lone balls on 700 walls with no gaps, many on centers, edges and sensors. None made
  two hits.
- Gaps over, between and just after a ball's onsets, on 16 walls at two levels of noise, and lost
  rows around jolts. The bugs below came from these.
- 3,000 still starts with levels and early gaps, and whole games played with `calibrate`'s lines on
  walls whose echo isn't a multiple of 10. All were right.
- The longest gap and one row more, wrong times and their line numbers, a clock past a day, a pipe
  that stalls after a gap, `--from` and `--to` in a gap, odd scene text, and unreadable files.

### Bugs
Each is run like this, which loses the rows from the time FROM up to UNTIL:

    tosswall samples a.wall --to 50 |
      awk -F, 'NR == 1 || $1 < FROM || $1 >= UNTIL' | tosswall play a.wall --recording -

**1. After one gap, one ball scores twice and uses two balls.** Lose 8404 up to 10640.

    wall 600 600
    sensors 20,20 580,20 20,580 580,580
    echo 80
    balls 3
    target bull worth 100 radius 50 at 300,300
    throw 8 at 300,300 force 60

It should be at most one hit, by rule 4. With no gap it's `Score 100`, with 2 balls left. It gave:

       8.001      299,299       1          2    2.999     100      2  bull +100
      11.493      299,301       ?          2    2.507     200      1  bull +100

Any UNTIL that I tried from 10520 to 11032 does the same. So does `echo 100`, a wall in README.md's
table, with only 25 rows lost (8404 up to 8504). I saw it only on this size of wall, for a ball
within a few millimeters of the center and a gap that starts just after its onsets.

**2. The echoes of a ball that struck in a gap score, at the wrong moment or place.** Rule 4 says
that echoes never score. README.md says that if a sensor missed the start of a ball's wave, it's a
free throw or no call, and the ball isn't used up. Each of these scored and used a ball. All have
`balls 3`, and with no gap each is one hit at 8 ms, where it struck.

- `wall 2400 1200`, `sensors 50,50 2350,50 50,1150 2350,1150`, `speed 3000`, `echo 70`,
  `target bull worth 100 radius 100 at 1200,600`, `throw 8 at 1200,600 force 60`. Lose 7000 up to
  8800. It gave `bull +100` at 8.634 ms. Nearly any UNTIL from 8612 to 9008 makes such a hit.
- `wall 4000 500`, `sensors 50,50 3950,50 50,450 3950,450`, `noise 4`,
  `target bull worth 100 radius 100 at 2000,250`, `throw 8 at 2000,250 force 60`. Lose 7000 up to
  13920. It gave `bull +100` at 15.998 ms, which is 8 ms after the ball struck.
- The scene of bug 1, with `target low worth 50 radius 50 at 300,450`, and the throw changed to
  `throw 8 at 305,300 force 90`. Lose 7000 up to 9440. It gave `low +50` at 302,456 and 9.201 ms,
  which is 16 cm from the ball, on a target that it never touched.

**3. Two lost rows let a firm jolt score.** Take `wall 2400 1200`,
`sensors 50,50 2350,50 50,1150 2350,1150`, `balls 3`, `target bull worth 100 radius 100 at 1200,600`
and `knock 10 on 1 force 60`, with the same knock on 2, 3 and 4. Lose just the rows at 10700 and
12100, with `awk -F, '$1 != 10700 && $1 != 12100'`.

It should be a free throw, by rule 7, as it is with no gap. README.md excuses a jolt only if a gap
could hide each of its sure echoes. One row is 4 µs, and src/gaps.stet itself says that a gap of up
to two rows can't hide a wave. It gave `bull +100` at 8.726 ms, and used a ball. Of 1,000 such jolts
of force 30 to 100, none was a hit with no rows lost, 11 were with 1 row in 1,000 lost at random,
and 521 were with 1 in 100.

### For the owner to decide
README.md or NOTES.md names each of these limits, but they could hurt a player.
- **Regular small gaps can all but stop a wall with weak echoes from scoring.** On the 2400 × 1200
  wall, with 3 rows lost every 2 ms (0.6% of them), this many of 100 firm balls were located: 85 at
  `echo 50`, 48 at `echo 20`, 1 at `echo 10`, and 85 at `echo 0`. The rest were free throws. This is
  the open question in NOTES.md, whose figures are for one gap and don't go below `echo 20`.
- **One bad first row can spoil a whole recording.** On that wall, take sensors that rest at 16384
  and a sampler whose first row is `0,0,0,0,0`. There's a free throw at 0.001 ms, and a ball of
  force 60 at 50 ms gets no call. If they rest at 2048, that row scores `bull +100` at -1.278 ms and
  uses a ball. README.md allows wrong levels when the start isn't still, but speaks of hiding only
  soft sounds.
- **One gap of two rows can misplace a soft ball.** With `sensors 300,300 2100,300 300,900 2100,900`
  on that wall, `seed 2551` and `throw 8 at 2312,333 force 17`, losing 10100 up to 10108 moves the
  hit from 13 mm off to 84 mm. README.md's table for gaps has only firm balls.
- **Rule 9 can fail with fewer than "dozens" of strikes.** It took five, in the first 2 ms, on a
  101 × 300 wall with `echo 100` and `noise 5000`. No real wall is likely to be like that.
- **A low threshold makes the first frame wait for the whole game.** With `threshold 130` and one
  throw at 86400000, `lights --to 20` took 81 s to write one frame.

## 2027-01-08, second review, at a476d53

The code is as it was for the first, so its bugs are still open. Nothing below has a gap.

### What I tried
- Games heard with `calibrate`'s lines, on five walls with weak echoes that aren't a multiple of 10.
  The first review's games of this kind were right, but bugs 1 and 2 came from these.
- Two million trials with several sources, on ten walls: pairs of balls, two at once, the same spot
  twice, firm with soft, three balls, a ball with a knock, and rattles.
- Lone balls at 20 extremes of `noise`, `threshold`, `tolerance` and `echo`, and on 2,000 random
  walls with weak echoes. With the true `echo` in the scene, I found none taken for a jolt.
- 600,000 firm jolts on the usual wall, with uneven forces and times. None scored alone.
- `calibrate` with every order of the cables and of the taps, and with a recording that's cut short
  or doubled. It accepted only the right order, and refused those that lost or repeated a tap.
- Inverted sensors, uneven gains, 12-bit samples, hum, drift, grain, and taps off their places.
- The lights on tall and thin walls, 100,000 throws, 10,000 targets, a path of 200,000 places, links,
  pipes and a full disk. Nothing crashed, and none of those large scenes took over 5 s.

### Bugs
Bugs 1 and 2 follow README.md's steps for a real wall, which real.wall stands in for. Both scenes
have `wall 2400 1200`, the sensors, and these taps. Only real.wall has the true `echo` and `noise`.

    throw 20 at 300,200 force 50
    throw 120 at 2100,200 force 50
    throw 220 at 300,1000 force 50
    throw 320 at 2100,1000 force 50

    tosswall samples real.wall --to 420 | tosswall calibrate my.wall --recording -

Add the three lines to my.wall. In both, swap the taps for `balls 3`, the target and the throw.

    tosswall samples real.wall --to 50 | tosswall play my.wall --recording -

**1. On a calibrated wall, a lone ball can score twice, and many don't score at all.** Take
`sensors 300,300 2100,300 300,900 2100,900`, with a true `echo 14` and `noise 4`. `calibrate` prints
`speed 1000`, `echo 10` and `noise 4`. Play `target bull worth 100 radius 100 at 900,600` and
`throw 8 at 883,599 force 70`. It should be one hit, by rule 4, as it is with `echo 14`. It gave:

       7.999      884,596       3          2    7.001     100      2  bull +100
       8.343      968,596      85          3    6.657     200      1  bull +100

Of 3,000 lone balls of force 30 to 100, 8 made two hits, and 1,853 got a second call. With the true
noise at the default 40, none made two hits, but 1,065 made none, against about 45 with `echo 14` in
the scene. One is `throw 8 at 1440,730 force 60`. I also saw two hits at a true `echo 15` and
`noise 4`, with the sensors 150 mm in, and on the 600 × 600 wall. I saw none with the usual sensors.

**2. On a calibrated wall, a lone real ball is taken for a jolt.** Take the usual
`sensors 50,50 2350,50 50,1150 2350,1150`, with a true `echo 4` and `noise 4`. `calibrate` prints
`speed 1000`, `echo 10` and `noise 4`. Play `target bull worth 100 radius 100 at 1760,690` and
`throw 8 at 1760,690 force 40`. It should be `bull +100`, since rule 8 holds "on any wall". It gave a
free throw at 8.749 ms. The same recording scores with `echo 4`, and with `echo 0`, at which nothing
is taken for a jolt. Of 3,000 firm balls, 225 made no hit, against none of 20,000 with `echo 4`.

**3. With the sensors set in and weak echoes, a firm lone ball earns a free throw.** This needs no
recording or calibration, just `play` on this scene:

    wall 2400 1200
    sensors 300,300 2100,300 300,900 2100,900
    echo 10
    throw 8 at 2250,730 force 60

It should be one hit, by rule 4, as it is at `echo 20`. README.md's exceptions have every firm ball
located on this wall, and don't warn of weak echoes. It gave a free throw at 8.229 ms. Of 20,000
balls of force 30 to 100, 781 made no hit at `echo 10`, 205 at 15, 26 at 20, and none at 0 or 40.
At `echo 10` and `noise 4`, 1,126 got a second call. The usual sensors lost none at any echo tried.

**4. On an upright sheet, the lights draw the ball count over the score.**

    wall 1200 2400
    sensors 50,50 1150,50 50,2350 1150,2350
    balls 12
    target bull worth 1000 radius 100 at 600,1200
    throw 8 at 600,1200 force 60

`lights --from 900 --to 920` should show 1000 and x11, so that a player can read both. These are its
rows 3 to 7, with # for white and o for amber. A score of 100 is overwritten too. With 9 balls or
fewer, their dots can run through the top of the digits instead.

    ...#..###.###.o##.o...
    ..##..#.#o#o#oo.#oo...
    ...#..#.#.o.#.o.#.o...
    ...#..#.#o#o#.o.#.o...
    ..###.###.###ooo#ooo..

**5. Two balls make three hits.** Take `wall 600 600`, `sensors 20,20 580,20 20,580 580,580`,
`echo 100`, `balls 3`, `target bull worth 100 radius 50 at 300,300`, `throw 10 at 316,247 force 32`
and `throw 12.412 at 283,291 force 67`. The second ball should make at most one hit, by rule 4.
README.md allows for close balls being lost or misplaced, but not for extra hits. It gave a miss for
the first, and then `bull +100` at both 14.560 and 14.834 ms, which used the last ball. It's rare: 3
of 400,000 firm pairs within 6 ms on this wall, and none of 30,000 on each of nine others.

### For the owner to decide
README.md names each of these limits, but they could hurt a player. All are on the usual wall.
- **A jolt that bounces scores.** Knock all four sensors at 10 ms with force 60, and again at 11 ms
  with force 30. That's a hit at the center, which scores and uses a ball. Of 20,000 firm jolts with
  a second, no harder, within 1 ms, 8,405 were hits. README.md has this as "another sound passes for
  one of its own", with no figure.
- **Two balls at the same instant can become one hit between them.** `throw 8 at 1300,790 force 40`
  and `throw 8 at 1300,390 force 80` score `target bull worth 100 radius 100 at 1300,590`, which
  neither touched. About 1 such ball in 150 is misplaced. README.md's 1 in 3,000 is over all gaps
  of up to 6 ms.
- **`calibrate` can accept a speed that misplaces balls, with no warning.** With a grain that makes
  waves 8% slower down than across, it printed `speed 1003`. Of 1,000 firm balls, 325 then made no
  hit, and 185 were misplaced. With no grain, taps that were each 3 cm too near the ends gave
  `speed 972`, and of 2,000 balls, 40 made no hit and 10 were misplaced. At `speed 970`, one ball in
  500 made two hits.
- **Drift costs firm balls.** After all four levels drifted by 2,000 (6% of full scale), 19 of 100
  earned a free throw. After a drift of 300, all were hits, but there were 12 extra free throws.
