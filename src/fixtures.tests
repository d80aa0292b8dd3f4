// Values that the tests of several modules share.
import random
import ./cabinet { Cabinet, Point, Row, row_micros, row_samples, sample_micros, silence }
import ./controller { Verdict }
import ./echoes { Edges }
import ./gaps { Gap }
import ./live { Live }
import ./locate { Locator }
import ./recording { Batch }
import ./referee { Call }
import ./scene { Scene }
import ./taps { Tapping, listen }
import ./vibration { Acoustics, Source, Strike, Wall, Wave, max_bounces }

pub fn point(x: Int, y: Int) -> Point { Point { x, y } }

// Like `map`, but it keeps an array of one item for each sensor.
pub fn map_four<T, R>(items: [T; 4], change: fn(T) -> R) -> [R; 4] {
  [change(items[0]), change(items[1]), change(items[2]), change(items[3])]
}

// A wall with a sensor `inset` from each corner.
pub fn cabinet_of(width: Int, height: Int, speed: Int, inset: Int) -> Cabinet {
  (right, bottom) = (width - inset, height - inset)
  sensors = [point(inset, inset), point(right, inset), point(inset, bottom), point(right, bottom)]
  Cabinet {
    width,
    height,
    sensors,
    speed,
    echo: 50,
    noise_peak: Acoustics {}.noise_peak(),
    threshold: 200,
    tolerance: 24,
  }
}

// A whole sheet of plywood, in which a wave goes a millimeter each microsecond.
pub fn sheet() -> Cabinet { cabinet_of(2400, 1200, speed: 1000, inset: 50) }

// The lines of a scene that has that sheet.
pub const sheet_scene = "wall 2400 1200\nsensors 50,50 2350,50 50,1150 2350,1150\n"

// The cabinet that a scene with this noise has, if it leaves the threshold alone.
pub fn with_noise(cabinet: Cabinet, noise: Int) -> Cabinet {
  Cabinet { ..cabinet, noise_peak: Acoustics { noise }.noise_peak(), threshold: max(5 * noise, 50) }
}

pub fn ball(moment: Int, x: Int, y: Int, force: Int = 60) -> Strike {
  Strike(moment, :ball(point(x, y)), force)
}

pub fn knock(moment: Int, sensor: Int) -> Strike { Strike(moment, :knock(sensor), force: 60) }

// All that one sensor samples in the first milliseconds.
pub fn recording(take wall: Wall, sensor: Int, milliseconds: Int) -> List<i16> {
  var samples = List<i16>(), block = silence
  for millisecond in 0..milliseconds {
    wall.sample(millisecond, edit block)
    samples.extend(block[sensor])
  }

  samples
}

pub fn rows_of(samples: [i16]) -> List<Row> {
  List.filled_by(samples.size / row_samples, number => {
    var row = Row { number, samples: [0; row_samples] }
    row.samples.copy_from(samples.chunk(number, row_samples))
    row
  })
}

// A recording of these rows, up to the time `until`.
pub fn batches_of(rows: [List<Row>; 4], until: Int) -> List<Batch> {
  List.filled_by(until.ceil_div(row_micros), at => {
    from = at * row_micros
    Batch { rows: map_four(rows, heard => heard[at]), from, until: min(from + row_micros, until) }
  })
}

pub fn simulated_batches(take wall: Wall, until: Int) -> List<Batch> {
  batches_of(wall.rows(0, until.ceil_div(row_micros)), until)
}

// The batches that are read if the sampler loses the rows in each span of time. Those are in order.
pub fn losing(spans: [(Int, Int)], batches: [Batch]) -> List<Batch> {
  var kept = List<Batch>(), next = 0
  for batch in batches {
    var part = Batch { ..batch, until: batch.from }
    for time in batch.from..batch.until by sample_micros {
      while spans.get(next) is some((_, until)) and until < time { next += 1 }
      (from, until) = spans.get(next) else (-1, -1)
      if time < from or time > until {
        part.until += sample_micros
        continue
      }

      if part.until > part.from { kept.push(trimmed(part)) }
      if time == until {
        kept.push(trimmed(Batch { ..batch, from: time, until: time + 4, gap: Gap { from, until } }))
      }

      (part.from, part.until) = (time + sample_micros, time + sample_micros)
    }

    if part.until > part.from { kept.push(trimmed(part)) }
  }

  kept
}

fn trimmed(take batch: Batch) -> Batch {
  (first, end) = batch.lanes()
  for edit row in batch.rows {
    for at, edit sample in row.samples {
      if at < first or at >= end { sample = 0 }
    }
  }

  batch
}

// Gaps of any length, in order, with a leaning toward short ones and toward the very start.
pub fn any_gaps(edit rng: random.Rng, before: Int) -> List<(Int, Int)> {
  var gaps = List<(Int, Int)>(), time = 0
  spacing = [2, 30, 300, 3000][rng.below(4)]
  for _ in 0..[1, 3, 1000][rng.below(3)] {
    from = time + sample_micros * rng.between(1, spacing)
    time = from + sample_micros * rng.between(1, [2, 30, 300, 3000][rng.below(4)])
    if time >= before { break }
    gaps.push((from, time))
  }

  gaps
}

// The recording that sensors would make if they rested at these levels. A converter clips.
pub fn resting_at(levels: [Int; 4], batches: [Batch]) -> List<Batch> {
  var shifted = copy batches
  for edit batch in shifted {
    (first, end) = batch.lanes()
    for sensor, edit row in batch.rows {
      for edit sample in row.samples[first..end] {
        sample = i16((Int(sample) + levels[sensor]).clamp(-32_768, 32_767))
      }
    }
  }

  shifted
}

// A level for each sensor that clips none of its samples, with a leaning toward the farthest that
// there are, and toward those that are lost in the noise.
pub fn any_levels(edit rng: random.Rng, batches: [Batch]) -> [Int; 4] {
  map_four([0, 1, 2, 3], sensor => {
    samples = batches.flat_map(batch => batch.rows[sensor].samples.map(sample => Int(sample)))
    (lowest, highest) = (-32_768 - (samples.min() else 0), 32_767 - (samples.max() else 0))
    span = [30, 300, 32_768][rng.below(3)]
    level = if rng.chance(0.2) { [lowest, highest][rng.below(2)] } else { rng.between(-span, span) }
    level.clamp(lowest, highest)
  })
}

// The calls that `play` makes for a recording.
pub fn calls_heard(scene: Scene, batches: [Batch]) -> List<Call> {
  (locator, edges) = (Locator(scene.cabinet), Edges(scene.cabinet))
  calls_heard_by(Live(scene, locator, edges), batches)
}

// This suits a test of many recordings, which can build the cabinet's tables once. It checks that
// each call is announced as soon as it's due.
pub fn calls_heard_by(take live: Live, batches: [Batch]) -> List<Call> {
  var calls = List<Call>(), heard_until = 0
  for batch in batches {
    live.hear(batch, call => {
      expect heard_until < call.made_at <= batch.until
      calls.push(call)
    })

    heard_until = batch.until
  }

  calls
}

// How far a hit may be from a ball's place, and from its moment if that matters.
pub data Margin { millimeters: F64, micros: Int? }

pub const within_6_cm = Margin { millimeters: 60.0, micros: none }

pub fn is_hit_of(strike: Strike, verdict: Verdict, margin: Margin) -> Bool {
  (:hit(hit), :ball(place)) = (verdict, strike.source()) else return false
  if margin.micros is some(most) and (hit.impact.moment - strike.moment).abs() > most {
    return false
  }

  hit.impact.place.distance(place) <= margin.millimeters
}

// What calibration finds in a recording, with this cabinet's detectors.
pub fn tapping_of(batches: [Batch], cabinet: Cabinet, wanted: Int) -> Tapping {
  var given = 0
  listen(() => batches.get(replace(edit given, given + 1)), wanted, _ => cabinet.sensitivity())
}

// Any cabinet that a scene may have, with a leaning toward usual ones.
pub fn any_cabinet(edit rng: random.Rng) -> Cabinet {
  if rng.chance(0.3) { return sheet() }
  longest = [300, 3000, 20_000][rng.below(3)]
  (width, height) = (rng.between(100, longest), rng.between(100, longest))
  speed = rng.between(max((width * width + height * height).isqrt() / 6 + 1, 100), 6000)
  var cabinet = cabinet_of(width, height, speed, inset: 0)
  for edit sensor in cabinet.sensors {
    (dx, dy) = (rng.below(width / 5), rng.below(height / 5))
    sensor = point((sensor.x - dx).abs(), (sensor.y - dy).abs())
  }

  Cabinet {
    ..cabinet,
    echo: [0, 50, 100, rng.below(100)][rng.below(4)],
    noise_peak: [cabinet.noise_peak, rng.below(400)][rng.below(2)],
    threshold: [200, rng.between(1, 400), rng.between(1, 32_767)][rng.below(3)],
    tolerance: [24, rng.below(1001)][rng.below(2)],
  }
}

// Any cabinet that knows its noise. Its sensors may be huddled, or in a line, or anywhere.
pub fn any_layout(edit rng: random.Rng, acoustics: Acoustics) -> Cabinet {
  var cabinet = Cabinet { ..any_cabinet(edit rng), noise_peak: acoustics.noise_peak() }
  (across, down) = (rng.below(3), rng.below(3))
  for edit sensor in cabinet.sensors {
    (dx, dy) = (cabinet.width / 2 - sensor.x, cabinet.height / 2 - sensor.y)
    sensor.x += dx * [0, 99, rng.below(100)][across] / 100
    sensor.y += dy * [0, 99, rng.below(100)][down] / 100
  }

  cabinet
}

pub fn any_place(edit rng: random.Rng, cabinet: Cabinet) -> Point {
  point(rng.between(0, cabinet.width), rng.between(0, cabinet.height))
}

pub fn any_strike(edit rng: random.Rng, cabinet: Cabinet, before: Int) -> Strike {
  place = any_place(edit rng, cabinet)
  source: Source = if rng.chance(0.85) { :ball(place) } else { :knock(rng.below(4)) }
  Strike(rng.below(before), source, force: rng.between(1, 100))
}

pub fn any_acoustics(edit rng: random.Rng) -> Acoustics {
  noise = [40, 40, 0, rng.below(100), rng.below(5001)][rng.below(5)]
  Acoustics { noise, seed: rng.below(Int.max_value()) }
}

pub fn moved(strike: Strike, to: Int) -> Strike { Strike(to, strike.source(), strike.force) }

// All that the plain model sends to one sensor.
pub fn waves_of(strike: Strike, cabinet: Cabinet, sensor: Int) -> List<Wave> {
  bounces = if strike.source() is :ball(_) { max_bounces } else { 0 }
  var waves = List<Wave>()
  for across in -bounces..=bounces {
    for down in across.abs() - bounces..=bounces - across.abs() {
      if strike.wave(cabinet, sensor, across, down) is some(wave) { waves.push(wave) }
    }
  }

  waves
}
