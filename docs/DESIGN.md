# How it works
This is for someone who'll change the program. [README.md](../README.md) explains onsets, readings
and jolts, and says what's proved. In the code, a *verdict* is the controller's decision on some
onsets, which is a hit or a free throw. The game turns each verdict into a call.

## From samples to calls
Once its tables are built, the controller uses only integers, apart from a square root. It samples
at 250 kHz, and gives its verdicts at the end of a 1 ms block. A sample goes through these in turn.
1. src/recording.stet reads a recording in batches, and finds its gaps.
2. src/levels.stet takes each sensor's resting level off its samples.
3. src/splicer.stet bridges each brief gap. It fills a longer one with silence, and src/gaps.stet
   remembers that for the controller.
4. src/listener.stet gives each sensor's rows to its detector, in src/detector.stet, which finds
   onsets against a ring of 16 samples. A simulated game starts here.
5. src/dispatcher.stet queues the onsets, in src/feed.stet, and hands them over in order.
   Calibration replays its taps from here.
6. src/controller.stet keeps them waiting in rings of 32 until a verdict is due. It gives each hit
   four onsets and throws out its echoes. After a free throw it ignores the wall until that's still,
   and repeats the free throw every half second until then.
7. src/referee.stet passes each verdict to src/game.stet, which scores it.

## Whether a reading is a ball
src/readings.stet decides this for the controller. Its `doubt` says when a reading is doubted:
another ball's waves may be mixed in, an echo may have set off a sensor, or a gap has just ended.
Its `witnesses` says which of the reading's echoes count toward clearing each doubt. It uses these.
- src/locate.stet searches 512 × 512 cells through three levels of integer delay tables (1 MB).
- src/echoes.stet predicts when a hit's echoes are due, and how loud they can be. A weak one rides
  on the ringing of the waves before it, which is allowed for.
- src/jolts.stet works out which echoes a ball would surely have made.

An echo is *sure* if it has bounced once, comes over 152 µs after the direct wave, and would pass
the threshold despite the worst noise and the ringing of all earlier waves. A reading is only a jolt
if there's one for the softest ball that could have made it, at every place that fits it to 40 µs.

## Resting levels
NOTES.md says how a level is measured, and `Stage` in src/levels.stet says when. A level is taken as
exactly 0 if the sensor's first sample is within the scene's noise of 0, and noise or sound could
account for the rest. That leaves a simulated game's own samples as they are. While there are fewer
than 250 samples, it's only taken as 0 if sound could account for it.

## Calibration
src/taps.stet finds the noise and the taps, and src/fit.stet fits the speed and the echo to them.
src/calibration.stet then replays the taps' onsets with those settings, and refuses if they don't
fit.

## How the simulation is fast
src/vibration.stet defines every sample, and `samples` prints those. The other commands give what
hearing all of them would, with far less work.
- src/waves.stet adds up the waves in vectors, and asks the plain model wherever a rounding is close.
- src/excerpts.stet makes only the samples around those that are beyond the threshold.
- src/session.stet cuts a game where the wall has settled, and hears the stretches on every core.
- src/projector.stet draws the lights on every core, 16 lights at a time.
