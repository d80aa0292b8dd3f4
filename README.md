# tosswall

tosswall is for an arcade builder who wants a plain plywood wall to know where a ball struck it. A
sensor near each corner hears the ball's vibration. From the times at which that reaches them, the
cabinet works out where and when the ball struck, and scores it against targets that move across the
wall.

You can try a design on a simulated wall before you build it. The same program can then measure a
real wall, and run the game from its sensors. **So far it has only been tried on simulated walls.**

## Playing a game
A *scene* is a text file that describes a wall, its sensors, its targets and a script of throws.
From this folder, build the program and play the scene that comes with it.

    stet build -o tmp/tosswall
    tmp/tosswall play scenes/fairground.wall

The second command prints this.

       impact ms        place  off mm  misfit us  took ms   score  balls  call
         600.002     1849,599       1          4    6.998      10      8  moon +10
        1500.001     1212,948       3          5    6.999      60      7  duck +50
        2300.001     1301,700       1          3    6.999      60      6  miss
        3000.001            -       -          -    5.999      60      6  free throw
        3900.001      326,540       4          3    6.999     160      5  kite +100
        4700.188            -       -          -    5.812     160      5  free throw
        5500.001     1948,329       2          4    6.999     410      4  comet +250
        6500.001      570,960       0          3    6.999     460      3  duck +50
        6500.001     1999,700       1          4    6.999     470      2  moon +10
        7400.001     1399,329       1          4    6.999     470      1  miss
        8400.001     1198,332       3          4    6.999     720      0  comet +250

    Score 720. Thrown 10, located 9, free throws 2, balls left 0.

Each line is a *call*. A *hit* is a ball that the cabinet located, which uses a ball whether it
scores or misses. A *free throw* is a sound that it couldn't take for a ball, which scores nothing
and uses no ball. Here those are a kick to the cabinet, and a throw that was too soft.

"Impact" is when the ball struck, or when a free throw was first heard. "Off" is the distance from
where the script threw the ball, "misfit" is how far the sensors disagreed, and "took" is the
cabinet's time from impact to call.

## The other commands
    tmp/tosswall watch scenes/fairground.wall                    # the lights, in a color terminal
    tmp/tosswall lights scenes/fairground.wall > tmp/film.ppm    # the same, as 50 PPMs a second
    tmp/tosswall map scenes/fairground.wall --force 10           # the accuracy map
    tmp/tosswall samples scenes/fairground.wall --from 600 --to 605    # raw samples, as CSV

`watch` and `lights` show the wall's lights, with a new *frame* every 20 ms. The score is at the top
left, and the balls are at the top right, as a dot for each or as a count if there are over nine. If
the two don't fit side by side with a dark column between, the balls go below the score, after a
dark row.

`map` throws balls at every square of the wall and prints each square's mean error, so you can try
a sensor layout or a threshold before you drill.

The exit code is 1 for a mistake in the scene or the recording, or for a refused calibration. It's 2
for a wrong command, a file that can't be read or output that can't be written, and 141 for a closed
pipe.

## How a throw is judged
The rest of this page uses these words.
- A ball sends a wave through the wood, and the wall's edges reflect that as *echoes*. A *crossing*
  is the time that a wave takes from one corner to the opposite one.
- An *onset* is the start of a wave at one sensor, when its samples rise past a threshold.
- A *reading* is four onsets, one from each sensor, that may be one ball's. The cabinet looks for
  the place that best fits their times. If one fits well enough, the reading is normally a hit, and
  later onsets that match its echoes are thrown out.
- A *jolt* is a knock to the whole cabinet. Its reading can fit a place, but it has no echoes. So a
  reading is a free throw if no sensor heard an echo, and a ball would surely have made one.
- After a free throw, the cabinet ignores the wall until that's still. If the disturbance goes on,
  it *repeats* the free throw every half second.

The part that does this is the *controller*. It hears only the samples, and never sees the script.

## Writing a scene
Places are millimeters from the top left corner. Times are milliseconds, with up to three decimals,
and up to a day. Lines come in any order, `#` starts a comment, and only the first two are required.

| Line | Meaning | Default |
|-|-|-|
| `wall 2400 1200` | Width and height, each from 100 to 20000 | |
| `sensors 50,50 2350,50 50,1150 2350,1150` | Sensors 1 to 4, one in each quarter of the wall | |
| `speed 1000` | The wave's speed in m/s. It must cross the diagonal in 6 ms | 1000 |
| `echo 50` | The percentage of a wave's height that an edge reflects | 50 |
| `noise 40` | The standard deviation of the noise in the 16-bit samples | 40 |
| `seed 1` | The same seed gives the same noise | 1 |
| `threshold 200` | How far a sample must rise to be an onset | 5 × noise, at least 50 |
| `tolerance 24` | The largest misfit, in µs, that counts as a location | 24, less in a faster wall |
| `balls 9` | How many balls the player has | One for each throw |
| `target moon worth 10 radius 230 at 1900,520` | A target that stands still | |
| `target duck worth 50 radius 150 lap 6000 path 250,960 2150,960` | One that loops through two or more places, with the same time for each leg | |
| `throw 600 at 1850,600 force 60` | A ball strikes, with a force from 1 to 100 | |
| `knock 3000 on 2 force 70` | Something knocks just that sensor | |

## Hearing a real wall
`play`, `watch` and `lights` take `--recording FILE`, or `-` for standard input, and then hear that
instead of the simulated wall. A recording is the CSV that `samples` writes, so this plays the same
game as before. On a real wall, your sampler takes the place of the first command.

    tmp/tosswall samples scenes/fairground.wall |
      tmp/tosswall play scenes/fairground.wall --recording -

A recording's times start at 0 and rise by 4, apart from gaps, and its samples go from -32768 to
32767. CRLF is accepted, and a last line with no line end is ignored.

    microseconds,sensor1,sensor2,sensor3,sensor4
    0,7,5,-3,3
    4,-2,-1,-9,2

- The scene still gives the cabinet, targets and balls, so it needs throws or a `balls` line.
  Its throws and knocks make no sound, but throws still give "off" and "Thrown".
- The game ends 4 µs after the last row, and so do the lights unless you give `--to`.
- From a pipe, each call and each frame is written once the samples are 64 µs past it. `watch` also
  waits, so that it never runs ahead of real time.
- A wrong header or row exits with 1 and names its line. The calls that were due by then stay
  printed, without totals.

**Start recording with the wall still for 5 ms.** Each sensor may rest at its own *level*, anywhere
in the samples' range. The cabinet measures the levels in that time, and then hears each sensor's
departures from its own. A sensor that's stuck at any value is silent.

### Gaps
If the sampler loses some rows, that's a *gap*, and the game carries on. A gap may come anywhere
after the first row, and there may be any number, each of up to 250,000 rows (one second). A longer
one is a wrong row, and so is a time that repeats, goes back or isn't a multiple of 4. `calibrate`
refuses any gap.

A gap of one or two rows is bridged by a straight line, and in a longer one the cabinet hears
nothing. Its clock is still the recording's, so the targets move on, the lights have all their
frames, and a later hit has its own time. From a pipe, whatever fell due in a gap is written once
the next row has come. After its totals, `play` adds a line if there were any:

    Gaps 2, rows lost 375.

## Calibrating a real wall
`calibrate` measures a wall's `speed`, `echo` and `noise` from a recording of taps at known places.
1. Write a scene with your `wall` and `sensors`, and a throw at each place that you'll tap. Four
   toward the corners do well. Their times only give the order, and their forces don't matter.

       wall 2400 1200
       sensors 50,50 2350,50 50,1150 2350,1150
       throw 1 at 300,200 force 50
       throw 2 at 2100,200 force 50
       throw 3 at 300,1000 force 50
       throw 4 at 2100,1000 force 50

2. Start recording with the wall still, for at least 5 ms. Tap each place firmly, once and in order,
   and let the wall go quiet after each. Don't stop until the last has died away too.
3. Run `tmp/tosswall calibrate my.wall --recording taps.csv`. It prints three lines like these.

       speed 1187
       echo 43
       noise 38

4. Put those in your scene, in place of any that it had, which `calibrate` ignored.
5. Run `tmp/tosswall play my.wall --recording taps.csv`. Each tap is one hit, within 6 cm of its
   place. Then swap the throws for your targets and a `balls` line.

- `noise` is the root mean square of the noisiest sensor's first 5 ms, about that sensor's own mean.
  Taps are heard as departures from the resting levels, with the scene's `threshold`, or else this
  noise's default. The first onset begins a tap, and so does any that follows 15 ms with none.
- `speed` is the least-squares fit of all the taps' first onsets to their distances.
- `echo` is the whole number at which the simulated wall's loudness rises and falls most like the
  taps'. If the taps don't fit with that, a few others within 10 of it are tried.

It refuses, with exit code 1, for the first of these reasons that applies.

| Reason | What to do |
|-|-|
| There are no throws, or not as many as taps | Look for a bounce or a stray knock, or tap harder |
| A sensor missed a tap | Check that sensor, or tap harder |
| No tap's distances to the sensors differ by a quarter of the diagonal | Tap nearer the corners |
| No scene could have the speed or the noise | Use a smaller or stiffer wall, or a quieter start |
| The taps don't fit their places, as step 5 would show | Check the cables, and the places' order |

## What's proved, and what's only tested
The cabinet's bookkeeping is proved for any samples, with or without gaps. That it hears a ball
rightly is only tested. The rules' numbers here are those in [NOTES.md](NOTES.md).

### Proved
- **A hit scores what it was on when it struck (rule 1).** While balls remain, a hit uses one. It
  earns and names the most valuable target that covered its place at its moment, or of equals the
  first, and is a miss only if none did. That goes by where each target is on its path. The moment
  is the mean of the hit's four onsets, less the time that a wave takes to each sensor.
- **No onset counts twice (rule 2).** No two hits in a game share an onset, and the controller is
  given no onset twice. A ball's echoes have onsets of their own, so this doesn't stop them from
  making a second hit.
- **A hit has the place that fits best (rule 3).** It's on the wall, and reports its true misfit,
  which is within the tolerance. Of the 512 × 512 cells that cover the wall, none fits its four
  onsets better, and the search finds no place only if no cell is within the tolerance.
- **A free throw costs nothing (rules 3 and 7).** A reading that isn't located, or that's taken for
  a jolt, is no hit. Neither it nor a repeat changes the score or the balls, and while balls remain
  it's called a free throw.
- **A plain reading is a hit (part of rule 4),** unless it's taken for a jolt or doubted because of
  a gap. It's plain if each sensor's oldest waiting onset has no fainter wave just before it and
  doesn't begin like a recent hit's echo, those four fit a place, and all the others are taken for
  its echoes. An earlier hit casts no doubt once its echoes are over, and gaps cast none if the
  controller is told of none.
- **Calls are on time (rule 5).** A hit is called within a frame of its moment, and a free throw
  within 14 ms of its first onset. No wall is accepted whose crossing is over 6 ms. Whenever it's
  asked, the controller makes every call that's due.
- **Onsets aren't dropped without a reason (rule 5).** Each waits to be judged, unless the
  controller is ignoring the wall, has no room, or takes it for an echo or for ringing after a gap.
  A hit drops only its own onsets and those that are taken for its echoes. A free throw may drop
  them all, and nothing else makes the controller ignore the wall.
- **The work for a call is bounded (rule 5).** Finding onsets and judging them always ends, and
  never allocates memory. Each row of samples is heard at most once. Before a call, at most four
  full queues of onsets get up to 4 tests for an echo each. The call then takes at most 64 searches,
  of at most 4,096 patches of cells each. Those counts leave out its own tests for echoes, jolts and
  gaps, and the early look at a row that's unfinished as a millisecond ends.
- **The cabinet doesn't go quiet (rule 6).** While it's ignoring the wall, the first onset that
  comes 500 ms or more after the time on the latest free throw's line earns a repeat. A free throw
  with that time, or an earlier one, is then called within the 14 ms. A repeat is never a hit, drops
  no waiting onset, and doesn't change how long the wall is ignored.
- **Some readings are never jolts (part of rule 8).** Nothing is taken for a jolt at `echo 0`, or if
  another waiting onset is taken for its echo.
- **The balls keep clear of the score (part of rule 14).** The place that's chosen for them is a
  dark column or row away from it.
- **Some shortcuts that are taken for speed are exact.** The delay tables hold exactly the travel
  times, and the level that starts an onset is the plain version's. The wrapping sums in the
  detector, the search, the echoes, the noise's scaling and the lights' division give exact results.
  The simulated noise never passes the peak that's allowed for, and the controller is at rest by a
  known time after its last onset. A distance in F32 is within its stated error, and the margin on
  travel times covers that.

These limits apply to every proof.
- It starts from the samples that are searched for onsets. A recording's have had their levels taken
  off by then, and its gaps filled.
- It doesn't say that the controller is right to take something for an echo, a jolt or ringing, or
  to doubt it because of a gap. So it isn't proved that a hit was a real ball, or that a ball scores
  only once.
- Its times are on the cabinet's clock, and aren't when a line is written. From a pipe, a call that
  falls due in a gap has to wait for the next row.
- It holds unless the program panics.

### Checked as it runs
The program panics if one of these fails.
- No onset is found after its time has been decided, and none overfills its queue.
- A simulated game is heard in stretches, and each ends with its controller at rest.
- No number overflows, and every index is in range.
- The rows that `calibrate` hears, and the onsets that it replays, are in order.

Rule 10, that `calibrate`'s lines locate its taps, is checked on every calibration, which is refused
if it fails. The check gives the taps' onsets to a controller with the measured settings.

### Only tested
- A ball makes one hit, near its own place and moment (rule 4). That includes which samples start an
  onset, which onsets are taken for echoes, and which four are chosen when balls cross.
- No samples make the program panic (rule 5). That a call's work fits in 20 ms is only measured.
- A firm jolt is caught, and a lone ball isn't taken for one (rules 7 and 8).
- A recording is read rightly, is heard live, and gives the game that was simulated (rule 9).
- `calibrate` finds the taps, measures settings near the true ones and refuses for the right
  reasons, and `play` then locates the taps as its check did (rule 10).
- The resting levels are measured and taken off (rule 11), and waiting for them delays no call.
- Gaps keep the clock (rule 12) and cost other recordings nothing, and what fell due in one is
  written once the next row has come.
- Brief gaps are bridged, and the controller is told of the others. It doubts and excuses the right
  readings because of them (rules 7, 8 and 13).
- The balls are drawn at the place that was chosen, and shown whenever there's room (rule 14).
- The fast simulation gives the same samples, calls and lights as the plain one, so no ball goes
  without its call because something was left out. Its margins have tests of their own.
- Each call that's judged is announced, and the rest of the scene reader, the lights, the map and
  all that's printed are right.

## Limits
The figures here are from trials on simulated walls, and aren't guarantees. The *usual wall* is the
one in the example. A ball is *firm* if its force is 30 or more, and a hit is *misplaced* if it's
over 6 cm from any ball. On the usual wall, a firm, lone ball is located to about 2 mm on average.

### Lone balls
- A soft ball may earn a free throw, or go unheard. On the usual wall, most of force under 10 do.
- A soft ball's onsets are less exact, which can misplace a few in 20,000 in a fast or narrow wall,
  or outside the sensors. Rarely, two sensors hear only a very soft ball's echoes,
  which can put it 10 cm off or more.
- Rarely, a ball's echo earns a free throw after its hit. With the sensors 300 mm in or more, even a
  firm ball has had a rare free throw. On a 4000 × 500 wall, about 1 firm ball in 16,000 is
  misplaced.
- Poor layouts are accepted, so try yours with `map`. At `speed 6000` with the sensors 300 mm in,
  about 1 firm ball in 30 is misplaced. Four sensors in a line across the middle misplace balls by
  30 cm on average.

### Balls that come close together
- Balls within 6 ms of each other often aren't located. On the usual wall, about 1 in 3,000 is
  misplaced. On a narrow wall, or with the sensors far in, it's up to 1 in 140.
- **Two balls at the same instant can become one hit between them,** on a target that neither
  touched. On the usual wall, about 1 such ball in 150 is misplaced.
- **Two close balls can make three hits,** and use three balls. That was seen only on a 600 × 600
  wall at `echo 100`, in 3 of 400,000 firm pairs within 6 ms.

### Jolts that score
On the usual wall, a lone jolt whose four knocks are each firm is never a hit. But where a ball's
echoes might go unheard, a reading needs none. So a jolt can still score:
- if it's soft, or any of its knocks is no higher than 4 × threshold plus the noise's peak
- on a dead wall, or on one so small, fast or narrow that the echoes may merge
- if a poor layout leaves open a place from which the echoes might go unheard
- if an earlier hit's echoes could hide a ball's, or another sound passes for one of its own
- if it bounces: about 2 in 5 firm jolts score if a second, no harder, comes within 1 ms
- if gaps of over two rows could hide each echo that a ball would surely have made, or make the
  jolt's ringing pass for one

### What gaps cost
A gap can cost a ball its hit, but then the ball isn't used up.
- If a sensor missed the start of a ball's wave, that's a free throw, or no call if nothing is heard.
  After a gap of over two rows, no onset counts for 44 µs, since the sensor may only be ringing.
- What's heard just after such a gap may be the echoes of a ball that struck in it. So **for as long
  as a wave takes to cross the wall, and 0.2 ms more, a reading is a free throw unless it's clearly
  a new ball.** That's 2.9 ms on the usual wall, and never over 6.2 ms. A clear one comes out of
  stillness, has no other sound mixed in, and five of its far echoes come on time, each over 0.2 ms
  after its sensor's last onset. A soft ball seldom is, nor any on a wall with very weak echoes. A
  wall with `echo 0` is exempt.
- A brief gap can move an onset by a few µs, which may misplace a ball that's hard to locate anyway.
- A ball whose four onsets were heard doesn't need the echoes that a gap may have hidden.
- **On some walls, the echoes of a ball that struck in a gap can still score,** late or at the wrong
  place, because they keep just the time that a new ball's would. That was seen under 100 times in
  ten million trials, only with an echo of 50 or more, and nearly always for a ball within about
  1 cm of a center line. It was never seen on the usual wall.
- **Regular gaps cost many balls if echoes are weak.** With 3 rows lost every 2 ms, the usual wall
  locates about 89 in 100 firm balls at `echo 50`, 49 at `echo 20`, 1 at `echo 10` and 91 at
  `echo 0`. The rest are free throws.

### Wrong resting levels
- **If the wall isn't still at the start,** the levels may be wrong for the whole recording.
  That can make a false call in the first moments, and hide soft sounds.
- **One bad first row can do the same.** If a sampler begins with a row of zeros, and its sensors
  rest at 2048, that row is a hit and uses a ball. If they rest at 16384, it's a free throw, and a
  firm ball can then go unheard.
- **Levels that drift aren't followed.** Start the recording again to measure them anew. After a
  drift of 2,000, about 1 firm ball in 5 was a free throw, and one of 300 added some free throws.
- On a still wall, a level under about 0.4 × noise is taken as 0, or twice that for the first 5 ms.
  It can then help noise past a very low threshold. About 1 still start in 300 made a call at a
  threshold of 3.5 × noise, and none did at 4 × noise or at the default.
- On a very noisy wall, strikes in the first 5 ms can pass for a level, so that a game's own samples
  give other calls. That usually takes dozens, but five did it on a tiny wall with `echo 100` and
  `noise 5000`.

### Wrong calibrations
- **Grain isn't allowed for.** Plywood carries a wave faster along its grain than across, but the
  cabinet has one speed for every direction. On such a wall, hits are misplaced or become free
  throws, and the taps may not fit at all.
- **`calibrate` can accept a wrong speed, with no warning,** if the wall has a grain or the taps are
  off their places. A grain of 8% cost a third of firm balls their hit, and misplaced nearly a
  fifth. Taps that were 3 cm off cost 1 ball in 50, and let 1 in 500 make two hits.
- A noisier wall needs harder taps. At `noise 120`, a sensor can miss one of force 30.

### The lights
If a wall has too few lights for both the score and the balls, the balls aren't shown. A score
that's wider than the wall is cut off at its edge.

### Time
- Nothing limits how many calls fall in one frame. A rattled cabinet, with its sensors huddled at
  the center and `tolerance 1000`, can take 30 ms over a frame. Only that one has been seen to need
  more than real time.
- If the threshold is under 3.45 × noise, the noise alone can cross it, so the simulation has to
  make every sample. An hour's game then takes 2 to 3 s, and `watch` and `lights` hear the whole
  game before their first frame, whatever `--to` says. For a day's game, that's over a minute.

## Where to read more
- [NOTES.md](NOTES.md) has the rules that must always hold, and the finer points of behavior.
- [docs/MEASUREMENTS.md](docs/MEASUREMENTS.md) has the tables of accuracy, time and memory.
- [docs/DESIGN.md](docs/DESIGN.md) says how the program works inside.
