// Tells a jolt to the cabinet from a ball, by the echoes that a ball would surely have made.
//
// echoes.stet says how loud an echo can be, and this says how faint. Each estimate errs toward the
// echo going unheard, so that no real ball is taken for a jolt.
import ./cabinet { Cabinet, Magnitude, Point, Sensor, sensor_count }
import ./detector { Onset, max_latency, max_rise }
import ./echoes { full_height, height_after, max_bounces, mirrored, square_root }
import ./locate { Locator }

const ball_radius = 100
const fading_distance = 8000  // Over this many millimeters, the wood divides a wave's height by e.
const ringing_micros = 70     // In this time, a sensor's ringing falls by as much.

// What's left of the full height as it dies away. Each `decay_steps` divide it by e.
const decay_steps = 128

const decays: List<Int> = List.filled_by(12 * decay_steps, step => {
  left = F64(full_height) * (-F64(step) / F64(decay_steps)).exp()
  left.round().to_int() else panic("it's finite")
})

// Whether a ball that made a hit's four onsets would surely have made another, of which
// `is_missing` holds. That's given the echo's sensor, its time and its least crest.
pub fn lacks_sure_echo(
  locator: Locator,
  direct: [Onset; sensor_count],
  misfit: Int,
  is_missing: fn(Sensor, Int, Magnitude) -> Bool,
) -> Bool {
  // No echo is sure on a dead wall.
  claim if result { locator.cabinet.echo > 0 }

  cabinet = locator.cabinet

  // An onset that starts faintly may be noise or an echo, and then the ball could be anywhere.
  if direct.any(onset => onset.crest <= 4 * cabinet.threshold + cabinet.noise_peak) { return false }

  // These save looking at places, if even the latest echo is too soon or the loudest too faint.
  if 2000 * max(cabinet.width, cabinet.height) <= max_latency * cabinet.speed { return false }
  if direct.all(onset => excess(cabinet, onset.crest * cabinet.echo / 100) <= 0) { return false }

  // A poor layout can misplace a ball by meters, so it has to hold wherever the ball may have been.
  arrivals = [direct[0].time, direct[1].time, direct[2].time, direct[3].time]
  locator.all_that_fit(arrivals, max(misfit, 2 * max_rise), (center, radius) => {
    Spot { cabinet, center, radius }.lacks_sure_echo(direct, is_missing)
  })
}

// How far a wave with this crest is sure to pass a still sensor's trigger. Its own rise lifts the
// trigger by under 22% of the crest. Noise can lower the crest, and lift the trigger 1.5 times
// that.
fn excess(cabinet: Cabinet, crest: Int) -> Int {
  78 * crest / 100 - cabinet.threshold - 5 * sample_error(cabinet) / 2
}

// The most that noise and rounding add to a sample.
fn sample_error(cabinet: Cabinet) -> Int { cabinet.noise_peak + 2 }

// A ball struck within `radius` of `center`.
data Spot { cabinet: read Cabinet, center: Point, radius: Int }

fn Spot.lacks_sure_echo(
  self,
  direct: [Onset; sensor_count],
  is_missing: fn(Sensor, Int, Magnitude) -> Bool,
) -> Bool {
  strength = @least_strength(direct)
  for sensor, onset in direct {
    for (across, down) in [(-1, 0), (1, 0), (0, -1), (0, 1)] {
      path = @path(sensor, across, down)
      detour = path - @path(sensor, 0, 0)
      (soonest, latest) = (@micros(detour - 2 * @radius), @micros(detour + 2 * @radius))
      if soonest <= max_latency { continue }  // It may be part of the first onset.

      height = strength * fading(path + @radius) * @cabinet.echo / (100 * full_height)
      crest = min(height, 32_767)  // The converter clips.

      // At the worst phase, earlier ringing costs an echo three times that ringing's crest.
      if excess(@cabinet, crest) <= 3 * strength * @ringing(sensor, path) / full_height { continue }
      if throughout(soonest, latest, lag => is_missing(sensor, onset.time + lag, crest)) {
        return true
      }
    }
  }

  false
}

// Whether a test holds at both ends of a span of time, and for each onset's length between them.
fn throughout(from: Int, to: Int, holds: fn(Int) -> Bool) -> Bool {
  for time in from..to by max_latency {
    if not holds(time) { return false }
  }

  holds(to)
}

// The least crest that the ball's waves can have had, before they spread out. That's if all those
// that came while a sensor's crest was measured added up.
fn Spot.least_strength(self, direct: [Onset; sensor_count]) -> Int {
  var strength = 0
  for sensor, onset in direct {
    limit = @path(sensor, 0, 0) + 2 * @radius + 2 * max_rise * @cabinet.speed / 1000
    share = @sum_of_waves(sensor, limit, _ => full_height)
    strength = max(strength, (onset.crest - sample_error(@cabinet)) * full_height / share)
  }

  strength
}

// The greatest share of the ball's strength that a sensor can still be ringing with, when a wave
// comes by a path of this length.
fn Spot.ringing(self, sensor: Sensor, path: Int) -> Int {
  @sum_of_waves(sensor, path, earlier => {
    decay(@micros(max(path - earlier - 2 * @radius, 0)), ringing_micros)
  })
}

// Adds up the greatest shares of the waves whose paths are shorter than `limit`, each by the weight
// of its path.
fn Spot.sum_of_waves(self, sensor: Sensor, limit: Int, weight: fn(Int) -> Int) -> Int {
  var sum = 0
  most_across = min(limit / @cabinet.width + 1, max_bounces)
  for across in -most_across..=most_across {
    most_down = min(limit / @cabinet.height + 1, max_bounces - across.abs())
    for down in -most_down..=most_down {
      if @squared_path(sensor, across, down) >= limit * limit { continue }
      path = @path(sensor, across, down)
      kept = Int(height_after(@cabinet, across.abs() + down.abs()))
      share = kept * fading(max(path - @radius, 0))
      sum += (share * weight(path)).ceil_div(full_height * full_height)
    }
  }

  sum
}

fn Spot.micros(self, length: Int) -> Int { length * 1000 / @cabinet.speed }

// How far a wave goes from the center to a sensor, with so many reflections each way.
fn Spot.path(self, sensor: Sensor, across: Int, down: Int) -> Int {
  square_root(u32(@squared_path(sensor, across, down)))
}

fn Spot.squared_path(self, sensor: Sensor, across: Int, down: Int) -> Int {
  dx = mirrored(@center.x, @cabinet.width, across) - @cabinet.sensors[sensor].x
  dy = mirrored(@center.y, @cabinet.height, down) - @cabinet.sensors[sensor].y
  dx * dx + dy * dy
}

// The share of its height that a wave has after going so far, as it spreads and the wood damps it.
fn fading(distance: Int) -> Int {
  squared = (full_height * full_height - 1) * ball_radius / (ball_radius + distance)
  square_root(u32(squared)) * decay(distance, fading_distance) / full_height
}

// Nothing is left by the end of the table.
fn decay(amount: Int, scale: Int) -> Int { decays.get(amount * decay_steps / scale) else 0 }
