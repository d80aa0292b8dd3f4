# tosswall

A ball-toss cabinet whose plain plywood wall knows where it was hit. From a scene of sensors, moving
targets and scripted throws, it makes the noisy samples that four corner sensors would take. A
controller that hears only those samples locates each hit, and the game scores it. It can also hear
a recording of a real wall, and measure that wall's settings.

    stet build -o tmp/tosswall
    tmp/tosswall play scenes/fairground.wall                     # the scores
    tmp/tosswall watch scenes/fairground.wall                    # the lights, in a color terminal
    tmp/tosswall lights scenes/fairground.wall > tmp/film.ppm    # the same, as 50 PPMs a second
    tmp/tosswall map scenes/fairground.wall --force 10           # the accuracy map
    tmp/tosswall samples scenes/fairground.wall --from 600 --to 605    # raw samples, as CSV

`play` prints a line for each call. "off" is the distance from where the script threw the ball,
"misfit" is how far the sensors disagreed, and "took" is the cabinet's time from impact to call.

       impact ms        place  off mm  misfit us  took ms   score  balls  call
         600.002     1849,599       1          4    6.998      10      8  moon +10
        1500.001     1212,948       3          5    6.999      60      7  duck +50
        2300.001     1301,700       1          3    6.999      60      6  miss
        3000.001            -       -          -    5.999      60      6  free throw
        3900.001      326,540       4          3    6.999     160      5  kite +100
        4700.188            -       -          -    5.812     160      5  free throw
        5500.001     1948,329       2          4    6.999     410      4  comet +250
        6500.001      570,960       0          3    6.999     460      3  duck +50
        6500.001     1999,700       1          4    6.999     470      2  moon +10
        7400.001     1399,329       1          4    6.999     470      1  miss
        8400.001     1198,332       3          4    6.999     720      0  comet +250

    Score 720. Thrown 10, located 9, free throws 2, balls left 0.

The lights show the score at the top left, and the balls at the top right: a dot for each, or a
count if there are over nine. If the two don't fit side by side with a dark column between, the
balls go below the score, after a dark row. If the wall has too few lights even for that, the score
comes first, and the balls aren't shown. A score that's wider than the wall is cut off at its edge.

`map` throws balls at every square of the wall and prints each square's mean error, so you can try
a sensor layout or a threshold before you drill. The exit code is 1 for a mistake in the scene or
the recording, or a refused calibration, 2 for a wrong command, a file that can't be read or output
that can't be written, and 141 for a closed pipe.

## Scenes
Places are millimeters from the top left corner. Times are milliseconds, with up to three decimals,
and up to a day. Lines come in any order, `#` starts a comment, and only the first two are required.

| Line | Meaning | Default |
|-|-|-|
| `wall 2400 1200` | Width and height, each from 100 to 20000 | |
| `sensors 50,50 2350,50 50,1150 2350,1150` | Sensors 1 to 4, one in each quarter of the wall | |
| `speed 1000` | The wave's speed in m/s. It must cross the diagonal in 6 ms | 1000 |
| `echo 50` | The percentage of a wave's height that an edge reflects | 50 |
| `noise 40` | The standard deviation of the noise in the 16-bit samples | 40 |
| `seed 1` | The same seed gives the same noise | 1 |
| `threshold 200` | How far a sample must rise to be an onset | 5 × noise, at least 50 |
| `tolerance 24` | The largest misfit, in µs, that counts as a location | 24, less in a faster wall |
| `balls 9` | How many balls the player has | One for each throw |
| `target moon worth 10 radius 230 at 1900,520` | A target that stands still | |
| `target duck worth 50 radius 150 lap 6000 path 250,960 2150,960` | One that loops through two or more places, with the same time for each leg | |
| `throw 600 at 1850,600 force 60` | A ball strikes, with a force from 1 to 100 | |
| `knock 3000 on 2 force 70` | Something jolts just that sensor | |

## Hearing a real wall
`play`, `watch` and `lights` take `--recording FILE`, or `-` for standard input. The controller then
hears that instead of the simulated wall.

    your-sampler | tmp/tosswall watch my.wall --recording -

A recording is the CSV that `samples` writes. Its times start at 0 and rise by 4, apart from gaps,
and its samples go from -32768 to 32767. CRLF is accepted, and a last line with no line end is
ignored.

    microseconds,sensor1,sensor2,sensor3,sensor4
    0,7,5,-3,3
    4,-2,-1,-9,2

- The scene still gives the cabinet, targets and balls, so it needs throws or a `balls` line.
  Its throws and knocks make no sound, but throws still give "off" and "Thrown".
- The game ends 4 µs after the last row, and so do the lights unless you give `--to`.
- From a pipe, each call and each frame is written once the samples are 64 µs past it. `watch` also
  waits, so that it never runs ahead of real time.
- A wrong header or row exits with 1 and names its line. The calls that were due by then stay
  printed, without totals.

A minute's recording is heard in about a second, on one core, and any length takes 4 MB. Only the
rattled, huddled cabinet that's described below has been seen to need more than real time.

### Gaps
If the sampler loses some rows, the game carries on. A gap may come anywhere after the first row,
and there may be any number, each of up to 250,000 rows (one second). A longer one is a wrong row,
and so is a time that repeats, goes back or isn't a multiple of 4. `calibrate` refuses any gap.

A gap of one or two rows is bridged by a straight line, and in a longer one the cabinet hears
nothing. Its clock is still the recording's, so the targets move on, the lights have all their
frames, and a later hit has its own time. From a pipe, whatever fell due in a gap is written once
the next row has come. After its totals, `play` adds a line if there were any:

    Gaps 2, rows lost 375.

A gap can cost a ball its hit, but then the ball isn't used up.
- If a sensor missed the start of a ball's wave, that's a free throw, or no call if nothing is heard.
  After a gap of over two rows, no onset counts for 44 µs, since the sensor may only be ringing.
- What's heard just after such a gap may be the echoes of a ball that struck in it. So **for as long
  as a wave takes to cross the wall, and 0.2 ms more, a reading is a free throw unless it's clearly
  a new ball.** That's 2.9 ms on the wall above, and never over 6.2 ms. A clear one comes out of
  stillness, has no other sound mixed in, and five of its far echoes come on time, each over 0.2 ms
  after its sensor's last onset. A soft ball seldom is, nor any on a wall with very weak echoes. A
  wall with `echo 0` is exempt.
- A brief gap can move an onset by a few µs, which may misplace a ball that's hard to locate anyway.
- A ball whose four onsets were heard doesn't need the echoes that a gap may have hidden.

slow/gaps.stet throws 10,000 lone balls of force 30 to 100 at each wall. This is how many were
located, and how many hits were misplaced, with one gap of up to 4 ms: in the crossing before a
ball's first wave, on its direct waves, or after them. In the next column, one or two rows are lost
about every 25. The last is for 10,000 more balls, on the center lines, all of whose direct waves
were lost. It's how many hits their echoes made.

| Wall | Just before | On its waves | On its echoes | Brief and often | Echoes that scored |
|-|-|-|-|-|-|
| 2400 × 1200, sensors 50 mm in | 9763, 0 | 4484, 0 | 10000, 0 | 10000, 0 | 0 |
| The same, `echo 20` | 6041, 0 | 2877, 0 | 10000, 0 | 10000, 0 | 0 |
| The same, `speed 3000` | 5059, 0 | 1816, 0 | 10000, 0 | 10000, 0 | 0 |
| 2400 × 1200, 300 mm in | 8529, 0 | 3801, 0 | 10000, 0 | 10000, 0 | 0 |
| 600 × 600, 20 mm in, `echo 100` | 7881, 0 | 2346, 0 | 10000, 0 | 10000, 0 | 0 |
| 4000 × 500, 50 mm in | 6041, 0 | 3808, 0 | 10000, 0 | 10000, 0 | 0 |

**The rule's limit.** On some walls, echoes happen to keep just the time that a new ball's would. If
a gap hides that ball's direct waves, they can still score, late or at the wrong place. That was
seen only with an echo of 50 or more, and nearly always for a ball within about 1 cm of a center
line. In ten million one-off trials on 1,000 random walls, with most balls on those lines, it
happened under 100 times, on under 20 of the walls. It was never seen on the table's first wall, at
`echo` 20, 50, 80 or 100. One case is `wall 1702 834` with the sensors 50 mm in and `echo 80`, where
`throw 8 at 853,418 force 86` is a hit at 10.912 ms if the rows from 8780 up to 11656 are lost.

**Regular gaps cost many balls if echoes are weak.** With 3 rows lost every 2 ms, the first wall
locates about 89 in 100 firm balls at `echo 50`, 49 at `echo 20`, 1 at `echo 10` and 91 at `echo 0`.
The rest are free throws.

### Resting levels
Each sensor may rest at its own level, anywhere in the samples' range, and the cabinet hears its
departures from that. A sensor that's stuck at any value is silent. **Start recording with the wall
still for 5 ms.** A level is the mean of the middle half of a sensor's samples in that time. Until
then the first millisecond's is used, so that no call waits. Lost rows don't count, and if they
leave fewer than 250 in that time, the first 250 that came are used. Until they all have, a level
is only taken as 0 if sound could account for it.

- **If the wall isn't still at the start,** the rule is the same, but the levels may be wrong for
  the whole recording. That can make a false call in the first moments, and hide soft sounds.
- **One bad first row can do the same.** If a sampler begins with a row of zeros, and its sensors
  rest at 2048, that row is a hit and uses a ball. If they rest at 16384, it's a free throw, and a
  firm ball can then go unheard.
- **Levels that drift aren't followed.** Start the recording again to measure them anew. After a
  drift of 2,000, about 1 firm ball in 5 was a free throw, and one of 300 added some free throws.
- A level is taken as exactly 0 if the sensor's first sample is within the scene's noise of 0, and
  noise or sound could account for the rest. On a still wall that's a level under about 0.4 × noise,
  or twice that for the first 5 ms.

That last rule leaves a simulated game's own samples as they are. In one-off trials, 30,000 games
with up to ten strikes in the first 5 ms all kept their calls, but on a very noisy wall, strikes
just then can pass for a level. That usually takes dozens, but five did it on a tiny wall with
`echo 100` and `noise 5000`. The price of the rule is that a small level can help noise past a very
low threshold as a recording starts. With levels within the noise, about 1 still start in 300 made a
call at a threshold of 3.5 × noise, and none of 5,000 at 4 × noise, or at the default.

## Calibrating a real wall
1. Write a scene with your `wall` and `sensors`, and a throw at each place that you'll tap. Four
   toward the corners do well. Their times only give the order, and their forces don't matter.

       wall 2400 1200
       sensors 50,50 2350,50 50,1150 2350,1150
       throw 1 at 300,200 force 50
       throw 2 at 2100,200 force 50
       throw 3 at 300,1000 force 50
       throw 4 at 2100,1000 force 50

2. Start recording with the wall still, for at least 5 ms. Tap each place firmly, once and in order,
   and let the wall go quiet after each. Don't stop until the last has died away too.
3. Run `tmp/tosswall calibrate my.wall --recording taps.csv`. It prints three lines.

       speed 1187
       echo 43
       noise 38

4. Put those in your scene, in place of any that it had, which `calibrate` ignored.
5. Run `tmp/tosswall play my.wall --recording taps.csv`. Each tap is one hit, within 6 cm of its
   place. Then swap the throws for your targets and a `balls` line.

**Grain isn't allowed for.** Plywood carries a wave faster along its grain than across, but the
cabinet has one speed for every direction. On such a wall, hits are misplaced or become free throws,
and the taps may not fit at all. **`calibrate` can also accept a wrong speed, with no warning.**
With waves 8% slower down than across, a third of firm balls then made no hit, and nearly a fifth
were misplaced. Taps that were each 3 cm too near the ends gave a speed 3% low, at which 1 ball in
50 made no hit, 1 in 200 was misplaced, and 1 in 500 could make two hits.

- `noise` is the root mean square of the noisiest sensor's first 5 ms, about that sensor's own mean.
  Taps are heard as departures from the resting levels, with the scene's `threshold`, or else this
  noise's default. The first onset begins a tap, and so does any that follows 15 ms with none.
- `speed` is the least-squares fit of all the taps' first onsets to their distances.
- `echo` is the whole number at which the simulated wall's loudness rises and falls most like the
  taps'. If the taps don't fit with that, a few others within 10 of it are tried.

It refuses, with exit code 1, for the first of these reasons that applies.

| Reason | What to do |
|-|-|
| There are no throws, or not as many as taps | Look for a bounce or a stray knock, or tap harder |
| A sensor missed a tap | Check that sensor, or tap harder |
| No tap's distances to the sensors differ by a quarter of the diagonal | Tap nearer the corners |
| No scene could have the speed or the noise | Use a smaller or stiffer wall, or a quieter start |
| The taps don't fit their places, as step 5 would show | Check the cables, and the places' order |

test/calibration.sh tries 1,000 simulated walls like the one above, with `noise 40`, any echo and
speeds from 500 to 3000. With four taps of force 30 or more, the speed was within 0.27% and the echo
within 3, and none was refused. It tries 90 of them again with levels added, and they do as well.
In one-off trials of 1,200 walls of six layouts, most with weak echoes and little noise, none played
its 100 firm balls any worse with `calibrate`'s lines than with its true settings. A noisier wall
needs harder taps: at `noise 120`, a sensor can miss one of force 30. No real wall has been tried.

## How the controller works
Once its tables are built it uses only integers, apart from a square root. It samples at 250 kHz, and
makes its calls at the end of a 1 ms block.
- src/levels.stet takes each sensor's resting level off a recording's samples.
- src/splicer.stet fills a recording's gaps, and src/gaps.stet remembers them.
- src/detector.stet finds onsets against a ring of 16 samples.
- src/feed.stet queues them, src/dispatcher.stet hands them over in order, and they wait in rings of 32.
- src/locate.stet searches 512 × 512 cells through three levels of integer delay tables (1 MB).
- src/echoes.stet predicts when a hit's echoes are due, and how loud they can be. A weak one rides
  on the ringing of the waves before it, which is allowed for.
- src/jolts.stet works out which echoes a ball would surely have made.
- src/controller.stet gives each hit four onsets and throws out its echoes. If another ball's waves
  are mixed in, or a sensor may have missed the direct wave or been set off early by an echo, it
  accepts a location only when that location's echoes were heard too. After a free throw it ignores
  the wall until that's still, and repeats the free throw every half second until then.

The controller's slowest 20 ms frame takes well under 1 ms on the usual cabinet
(slow/frame_time.stet). With the sensors huddled at the center and `tolerance 1000`, a verdict can
take 9 ms. If that cabinet is rattled, a frame has several of those, and overruns to 30 ms.

## How accurate it is
On the wall above, a lone throw of force 30 is located to 2 mm on average. test/accuracy.sh
measures the tables below, with places, forces and gaps drawn evenly. A ball is *located* if a hit
is within 6 cm of it, and a hit is *misplaced* if no ball is. These are samples and not limits.
They're for the simulated wall, which has no grain or dispersion, and whose speed, echo, damping
and noise the controller knows exactly.

For 20,000 lone balls in each range of force, this is how many were located, how many were
misplaced, and the worst error. The rest earned a free throw, or weren't heard. The last column is
how many of all 60,000 got two calls, and two hits.

| Wall | Force 1 to 9 | 10 to 29 | 30 to 100 | Twice |
|-|-|-|-|-|
| 2400 × 1200, sensors 50 mm in | 4395, 0, 23 mm | 19958, 0, 17 mm | 20000, 0, 15 mm | 0, 0 |
| The same, `echo 80` | 4535, 0, 23 mm | 19960, 0, 17 mm | 20000, 0, 15 mm | 0, 0 |
| The same, `speed 3000` | 7003, 6, 75 mm | 19998, 2, 73 mm | 20000, 0, 46 mm | 0, 0 |
| 2400 × 1200, 300 mm in | 5955, 1, 60 mm | 19997, 0, 53 mm | 20000, 0, 32 mm | 1, 0 |
| The same, `echo 10` | 5805, 2, 79 mm | 19996, 0, 53 mm | 20000, 0, 32 mm | 0, 0 |
| The same, `echo 10` and `noise 4` | 17645, 0, 45 mm | 20000, 0, 29 mm | 20000, 0, 31 mm | 0, 0 |
| 600 × 600, 20 mm in, `echo 100` | 14085, 0, 42 mm | 20000, 0, 14 mm | 20000, 0, 9 mm | 7, 0 |
| 4000 × 500, 50 mm in | 3429, 4, 74 mm | 19902, 5, 77 mm | 19999, 1, 62 mm | 0, 0 |
| 4800 × 3600, 50 mm in, `echo 100` | 13, 1, 61 mm | 14153, 0, 23 mm | 20000, 0, 16 mm | 0, 0 |

A soft ball's onsets are less exact, which matters most in a fast or narrow wall, and outside the
sensors. Rarely, two sensors miss a very soft ball's direct wave altogether and hear its echoes,
which can put it 10 cm off or more. A second call is a free throw that an echo earned. Worse layouts
are accepted too: at `speed 6000` with the sensors 300 mm in, about 1 firm ball in 30 is misplaced.
Four sensors in a line across the middle misplace balls by 30 cm on average.

In one-off trials at every echo from 0 to 100, with `noise 40` and `noise 4`, each of eight million
firm, lone balls made one hit and no other call. They were on the table's first wall, the one with
the sensors 300 mm in, and the 600 × 600 and 4000 × 500 ones. On the last, about 1 in 16,000 was
misplaced. Other trials had a rare free throw with the sensors 300 mm in or more.

For 20,000 pairs of force 30 to 100 in each range of gaps, this is how many of the 40,000 balls were
located, and how many hits were misplaced.

| Wall | Up to 2 ms apart | 2 to 6 ms | 6 to 20 ms |
|-|-|-|-|
| 2400 × 1200, sensors 50 mm in | 22708, 14 | 35081, 10 | 39978, 0 |
| The same, `echo 80` | 19289, 29 | 21899, 5 | 35109, 5 |
| 2400 × 1200, 300 mm in | 14287, 92 | 33288, 26 | 39990, 1 |
| 4000 × 500, 50 mm in | 17878, 278 | 22489, 54 | 39274, 10 |

So on the first wall about 1 ball in 3,000 is misplaced within 6 ms of another. On the last two it's
up to 1 in 140.
- **Two balls at the same instant can become one hit between them,** on a target that neither
  touched. On the first wall, about 1 such ball in 150 is misplaced.
- **Two close balls can make three hits,** and use three balls. That was seen only on the 600 × 600
  wall at `echo 100`, in 3 of 400,000 firm pairs within 6 ms.

## Jolts
Knocks on all four sensors can fit a place, but they have no echoes. If no sensor heard an echo, and
a ball would surely have made one, the reading is a free throw. So on the wall above, a lone jolt
whose four knocks each have a force of 30 or more is never a hit.

An echo is *sure* if it has bounced once, comes over 152 µs after the direct wave, and would pass
the threshold despite the worst noise and the ringing of all earlier waves. There has to be one for
the softest ball that could have made the reading, at every place that fits it to 40 µs. Otherwise a
reading needs no echoes, so a jolt can still score:
- if it's soft, or any of its knocks is no higher than 4 × threshold plus the noise's peak
- on a dead wall, or on one so small, fast or narrow that the echoes may merge
- if a poor layout leaves open a place from which the echoes might go unheard
- if an earlier hit's echoes could hide a ball's, or another sound passes for one of its own
- if it bounces: about 2 in 5 firm jolts score if a second, no harder, comes within 1 ms
- if gaps of over two rows could hide each of its sure echoes, or make its ringing pass for one

Of 20,000 jolts in each range of force, each timed just like a ball, this is how many were hits.

| Wall | Force 10 to 29 | 30 to 59 | 60 to 100 |
|-|-|-|-|
| 2400 × 1200, sensors 50 mm in | 3396 | 0 | 0 |
| The same, `echo 80` | 1085 | 0 | 0 |
| The same, `speed 3000` | 13307 | 1414 | 224 |
| 2400 × 1200, 300 mm in | 467 | 0 | 0 |
| 600 × 600, 20 mm in, `echo 100` | 11328 | 159 | 0 |
| 4000 × 500, 50 mm in | 15600 | 5431 | 0 |
| 4800 × 3600, 50 mm in, `echo 100` | 8551 | 140 | 0 |

## How the simulation is fast
src/vibration.stet defines every sample, and `samples` prints those. The other commands give what
hearing all of them would, with far less work.
- src/waves.stet adds up the waves in vectors, and asks the plain model wherever a rounding is close.
- src/excerpts.stet makes only the samples around those that are beyond the threshold.
- src/session.stet cuts a game where the wall has settled, and hears the stretches on every core.
- src/projector.stet draws the lights on every core, 16 lights at a time.

These are for the busy hour of 8,000 throws that `test/busy_hour.sh --scene` prints, on four cores
with AVX-512. With only AVX2 they take about half as long again.

| Command | Time | Memory |
|-|-|-|
| `play` | 0.03 s | 4.6 MB |
| `lights`, which writes 1.7 GB | 0.14 s to /dev/null, and about 0.5 s into a pipe | 5.4 MB |
| `map --throws 500` | 0.27 s | 4.1 MB |

A whole day's game of 86,401 throws takes 0.3 s and 6 MB. If the threshold is under 3.45 × noise,
the noise alone can cross it, so every sample has to be made, on one core. An hour then takes 2 to
3 s, and `watch` and `lights` hear the whole game before their first frame, whatever `--to` says.
For a game that lasts a day, that's over a minute.

## What's proved, and what's only tested
The numbers are those of the rules in NOTES.md. An *onset* is the start of a wave at one sensor, and
a *verdict* is the controller's decision on some onsets: a hit or a free throw. These limits apply
to every proof.
- It starts from the samples that the detectors are given. A recording's have had their levels taken
  off by then, and its gaps filled.
- It doesn't say that the controller is right to take something for an echo, a jolt or ringing, or
  to doubt it because of a gap. So it isn't proved that a hit was a real ball, or that a ball scores
  only once.
- Its times are on the cabinet's clock, and aren't when a line is written. From a pipe, a call that
  falls due in a gap has to wait for the next row.
- It holds unless the program panics.

### Proved
1. While balls remain, a hit uses one. It earns and names the most valuable target that covered its
   place at its moment, or of equals the first, and is a miss only if none did. That goes by where
   each target is on its path. The moment is the mean of the hit's four onsets, less the time that a
   wave takes to each sensor from its place.
2. No two hits in a game share an onset, and the controller is given no onset twice. A ball's echoes
   have onsets of their own, so this doesn't stop them from making a second hit.
3. Every hit is on the wall, and reports the true misfit of its place, which is within the
   tolerance. No cell fits its four onsets better, and the search finds no location only if no cell
   is within the tolerance. The cells cover the wall. A reading that isn't located changes neither
   the score nor the balls, and while balls remain it's called a free throw.
4. Only this much: a plain reading is a hit, unless it's taken for a jolt or doubted because of a
   gap. It's plain if each sensor's oldest waiting onset has no fainter wave just before it and
   doesn't begin like a recent hit's echo, those four fit a place, and all the others are taken for
   its echoes. An earlier hit casts no doubt once its echoes are over, and gaps cast none if the
   controller is told of none.
5. A hit is called within a frame of its moment. A free throw is called within 14 ms of its first
   onset, and no wall is accepted that a wave takes over 6 ms to cross. Whenever it's asked, the
   controller gives every verdict that's due. It keeps each onset for a verdict, unless it's
   ignoring the wall, has no room, or takes the onset for an echo or for ringing after a gap. A hit
   drops only its own onsets and those that are taken for its echoes. A free throw may drop them
   all, and nothing else makes the controller ignore the wall.

   Finding onsets and giving verdicts always ends, and never allocates (the Listener's `hear`,
   `glimpse` and `decide`). A detector hears each row at most once. Before a verdict, at most four
   full queues of onsets get up to 4 tests for an echo each. The verdict then takes at most 64
   searches, of at most 4,096 patches each. Those counts leave out its own tests for echoes, jolts
   and gaps, and the early look at a row that's unfinished as a block ends. That one verdict's work
   fits in 20 ms is only measured, and nothing limits how many verdicts a frame has.
6. While the controller is ignoring the wall, the first onset that comes 500 ms or more after the
   time on the latest free throw's line earns a repeat. A free throw with that time, or an earlier
   one, is then called by the deadline in 5. A repeat is never a hit, drops no waiting onset, and
   doesn't change how long the wall is ignored.
7. Only this much: a reading that's taken for a jolt is no hit. By 3, neither its free throw nor a
   repeat scores, uses a ball or adds one.
8. Only this much: nothing is taken for a jolt at `echo 0`, or if another waiting onset is taken for
   its echo.

Rules 2 and 5 are proved for any samples, with or without gaps. That no samples can cause a panic
is only tested.

Of rule 14, it's proved that the place chosen for the balls is a dark column or row away from the
score. That they're drawn there, and shown whenever there's room, is only tested.

Of the fast code, these parts are proved:
- The delay tables hold exactly the travel times, and the detector's trigger is the plain one.
- The wrapping sums in the detector, the search, the echoes, the noise's scaling and the lights'
  division give the exact results.
- The plain model's noise never passes the peak that `headroom` allows for.
- A controller is at rest by its `recovery` time after its last onset, which `settling` relies on.
- A distance in F32 is within its stated error, and the margin on travel times covers that.

### Checked at run time
The program panics if one of these fails.
- No onset is found after its time has been decided, and none overfills its queue.
- Each stretch of a game ends with its controller at rest, so that a new one can take over.
- No number overflows, and every index is in range.
- The onsets that `calibrate` replays are in order.

Rule 10 is checked on every calibration, which is refused if it fails. The check gives the taps'
onsets to a controller with the measured settings. That `play` then does the same is only tested.

### Only tested
- Rule 4, and so that a hit's place and moment are near the ball's own. That includes which samples
  start an onset, which onsets are taken for echoes, and which four are chosen when balls cross.
- Which echoes are sure, and so that a firm jolt is caught and a lone ball isn't (rules 7 and 8).
- That no ball goes without its call because the simulation left out samples, onsets or verdicts.
- That the fast code as a whole gives the same samples, calls and lights as the plain versions.
  `audible_micros`, the queue's size and the other margins in src/waves.stet have tests of their own.
- That each judged call is announced.
- Reading a recording, that it's heard live, and that it gives the simulated game (rule 9).
- Measuring the resting levels and taking them off (rule 11), and that holding back the
  first millisecond for that delays no call.
- That gaps keep the clock (rule 12) and cost other recordings nothing, and that what fell
  due in one is written once the next row has come.
- That the controller is told of the right gaps, and what it doubts or excuses because of them.
  So rule 13 is only tested, as is bridging a brief gap. "Gaps" and "Jolts" have their
  limits.
- Finding taps, how near `calibrate`'s settings are to the truth, and its reasons for refusing.
- The rest of the scene reader, the lights, the map and all that's printed.
