# Measurements
These are the figures behind the limits in [README.md](../README.md), which also explains the terms.
They're samples and not bounds. They're for the simulated wall, which has no grain or dispersion,
and whose speed, echo, damping and noise the controller knows exactly. No real wall has been tried.

A ball is *located* if a hit is within 6 cm of it, and a hit is *misplaced* if no ball is. The first
wall in each table is the usual one. A "one-off trial" has no script here that repeats it.

## Lone balls
test/accuracy.sh measures this table and the next two, with places, forces and times drawn evenly.
On the usual wall, a lone throw of force 30 is located to 2 mm on average.

For 20,000 lone balls in each range of force, this is how many were located, how many were
misplaced, and the worst error. The rest earned a free throw, or weren't heard. The last column is
how many of all 60,000 got two calls, and two hits.

| Wall | Force 1 to 9 | 10 to 29 | 30 to 100 | Twice |
|-|-|-|-|-|
| 2400 × 1200, sensors 50 mm in | 4395, 0, 23 mm | 19958, 0, 17 mm | 20000, 0, 15 mm | 0, 0 |
| The same, `echo 80` | 4535, 0, 23 mm | 19960, 0, 17 mm | 20000, 0, 15 mm | 0, 0 |
| The same, `speed 3000` | 7003, 6, 75 mm | 19998, 2, 73 mm | 20000, 0, 46 mm | 0, 0 |
| 2400 × 1200, 300 mm in | 5955, 1, 60 mm | 19997, 0, 53 mm | 20000, 0, 32 mm | 1, 0 |
| The same, `echo 10` | 5805, 2, 79 mm | 19996, 0, 53 mm | 20000, 0, 32 mm | 0, 0 |
| The same, `echo 10` and `noise 4` | 17645, 0, 45 mm | 20000, 0, 29 mm | 20000, 0, 31 mm | 0, 0 |
| 600 × 600, 20 mm in, `echo 100` | 14085, 0, 42 mm | 20000, 0, 14 mm | 20000, 0, 9 mm | 7, 0 |
| 4000 × 500, 50 mm in | 3429, 4, 74 mm | 19902, 5, 77 mm | 19999, 1, 62 mm | 0, 0 |
| 4800 × 3600, 50 mm in, `echo 100` | 13, 1, 61 mm | 14153, 0, 23 mm | 20000, 0, 16 mm | 0, 0 |

In one-off trials at every echo from 0 to 100, with `noise 40` and `noise 4`, each of eight million
firm, lone balls made one hit and no other call. They were on the table's first wall, the one with
the sensors 300 mm in, and the 600 × 600 and 4000 × 500 ones. On the last, about 1 in 16,000 was
misplaced. Other trials had a rare free throw with the sensors 300 mm in or more.

## Pairs of balls
For 20,000 pairs of force 30 to 100 at each distance in time, this is how many of the 40,000 balls
were located, and how many hits were misplaced.

| Wall | Up to 2 ms apart | 2 to 6 ms | 6 to 20 ms |
|-|-|-|-|
| 2400 × 1200, sensors 50 mm in | 22708, 14 | 35081, 10 | 39978, 0 |
| The same, `echo 80` | 19289, 29 | 21899, 5 | 35109, 5 |
| 2400 × 1200, 300 mm in | 14287, 92 | 33288, 26 | 39990, 1 |
| 4000 × 500, 50 mm in | 17878, 278 | 22489, 54 | 39274, 10 |

## Jolts
Of 20,000 jolts in each range of force, each timed just like a ball, this is how many were hits.

| Wall | Force 10 to 29 | 30 to 59 | 60 to 100 |
|-|-|-|-|
| 2400 × 1200, sensors 50 mm in | 3396 | 0 | 0 |
| The same, `echo 80` | 1085 | 0 | 0 |
| The same, `speed 3000` | 13307 | 1414 | 224 |
| 2400 × 1200, 300 mm in | 467 | 0 | 0 |
| 600 × 600, 20 mm in, `echo 100` | 11328 | 159 | 0 |
| 4000 × 500, 50 mm in | 15600 | 5431 | 0 |
| 4800 × 3600, 50 mm in, `echo 100` | 8551 | 140 | 0 |

## Gaps
slow/gaps.stet throws 10,000 lone balls of force 30 to 100 at each wall. This is how many were
located, and how many hits were misplaced, with one gap of up to 4 ms: in the crossing before a
ball's first wave, on its direct waves, or after them. In the next column, one or two rows are lost
about every 25. The last is for 10,000 more balls, on the center lines, all of whose direct waves
were lost. It's how many hits their echoes made.

| Wall | Just before | On its waves | On its echoes | Brief and often | Echoes that scored |
|-|-|-|-|-|-|
| 2400 × 1200, sensors 50 mm in | 9763, 0 | 4484, 0 | 10000, 0 | 10000, 0 | 0 |
| The same, `echo 20` | 6041, 0 | 2877, 0 | 10000, 0 | 10000, 0 | 0 |
| The same, `speed 3000` | 5059, 0 | 1816, 0 | 10000, 0 | 10000, 0 | 0 |
| 2400 × 1200, 300 mm in | 8529, 0 | 3801, 0 | 10000, 0 | 10000, 0 | 0 |
| 600 × 600, 20 mm in, `echo 100` | 7881, 0 | 2346, 0 | 10000, 0 | 10000, 0 | 0 |
| 4000 × 500, 50 mm in | 6041, 0 | 3808, 0 | 10000, 0 | 10000, 0 | 0 |

In ten million one-off trials on 1,000 random walls, with most balls on a center line, the echoes of
a ball that struck in a gap scored under 100 times, on under 20 of the walls. That was never seen on
the usual wall, at `echo` 20, 50, 80 or 100. One case is `wall 1702 834` with the sensors 50 mm in
and `echo 80`, where `throw 8 at 853,418 force 86` is a hit at 10.912 ms if the rows from 8780 up to
11656 are lost.

## Resting levels
In one-off trials, 30,000 games with up to ten strikes in the first 5 ms all kept their calls when
they were heard from their own samples. With levels within the noise, about 1 still start in 300
made a call at a threshold of 3.5 × noise, and none of 5,000 did at 4 × noise, or at the default.

## Calibration
test/calibration.sh tries 1,000 simulated walls of the usual size, with `noise 40`, any echo and
speeds from 500 to 3000. With four taps of force 30 or more, the speed was within 0.27% and the echo
within 3, and none was refused. It tries 90 of them again with levels added, and they do as well.

In one-off trials of 1,200 walls of six layouts, most with weak echoes and little noise, none played
its 100 firm balls any worse with `calibrate`'s lines than with its true settings.

With waves 8% slower down than across, `calibrate` accepted the taps. A third of firm balls then
made no hit, and nearly a fifth were misplaced. Taps that were each 3 cm too near the ends gave a
speed 3% low, at which 1 ball in 50 made no hit, 1 in 200 was misplaced, and 1 in 500 could make two
hits.

## Time and memory
These are for the busy hour of 8,000 throws that `test/busy_hour.sh --scene` prints, on four cores
with AVX-512. With only AVX2 they take about half as long again.

| Command | Time | Memory |
|-|-|-|
| `play` | 0.03 s | 4.6 MB |
| `lights`, which writes 1.7 GB | 0.14 s to /dev/null, and about 0.5 s into a pipe | 5.4 MB |
| `map --throws 500` | 0.27 s | 4.1 MB |

A whole day's game of 86,401 throws takes 0.3 s and 6 MB. A minute's recording is heard in about a
second, on one core, and one of any length takes 4 MB.

slow/frame_time.stet times the controller alone. Its slowest 20 ms frame takes well under 1 ms on
the usual wall. With the sensors huddled at the center and `tolerance 1000`, one call can take 9 ms.
If that cabinet is rattled, a frame has several of those, and overruns to 30 ms.
