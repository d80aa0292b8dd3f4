// Measures the level that each of a real wall's sensors rests at, and takes that off its samples.
//
// The levels come from a recording's first 5 ms. A call can be due sooner than that, so they're
// first measured roughly, at the end of the first block.
import ./cabinet {
  Magnitude, Sensor, block_micros, block_samples, row_samples, sample_micros, sensor_count,
}
import ./recording { Batch }

// A recording should begin with this much stillness.
pub const still_micros = 5000

pub type Levels = [i16; sensor_count]

// How far a recording's start has come. The levels are measured anew whenever this changes.
type Stage =
  | holding          // The first block isn't over, so there are no levels, and its rows wait.
  | rough_and_short  // It's over, but gaps have left less than a block's samples so far.
  | rough            // The levels are from the first block's worth of samples.
  | short            // The first 5 ms are over, but there's still less than a block's worth.
  | settled          // The levels are final.

// The stage once a recording has reached the time `until`, with `count` samples from each sensor.
fn stage_at(until: Int, count: Size) -> Stage {
  is_short = count < block_samples
  if until < block_micros { return :holding }
  if until < still_micros {
    return if is_short { :rough_and_short } else { :rough }
  }

  if is_short { :short } else { :settled }
}

pub type Gauge {
  noise_peak: Magnitude,
  stage: Stage = :holding,
  start: List<Batch> = [],  // The recording's first, as far as the levels need them.
  count: Size = 0,          // How many samples those have from each sensor.
  levels: Levels = [0; sensor_count],
}

pub fn Gauge.new(noise_peak: Magnitude) -> Gauge { Gauge { noise_peak } }

// Takes the recording's next batch, and passes on its departures from the levels. Those of the
// first block wait for its end, before which no onset can be known.
pub fn Gauge.pass(edit self, batch: Batch, hear: fn(Batch, Levels)) {
  was_holding = @stage is :holding
  if @stage is not :settled { @add_to_start(batch) }
  if @stage is :holding { return }
  if was_holding {
    for held in @start[..@start.size - 1] { hear(@departures(held), @levels) }
  }

  hear(@departures(batch), @levels)
}

fn Gauge.add_to_start(edit self, batch: Batch) {
  @start.push(batch)
  @count += (batch.until - batch.from) / sample_micros
  stage = stage_at(batch.until, @count)
  if stage == @stage { return }

  @stage = stage
  @measure(if stage is :rough_and_short | :rough { block_micros } else { still_micros })
}

// If gaps leave less than a block's samples before `until`, it takes the first block's worth that
// came, once they all have.
fn Gauge.measure(edit self, until: Int) {
  for sensor, edit level in @levels {
    var samples = samples_before(until, @start, sensor)
    if samples.size < block_samples <= @count {
      samples = copy samples_before(Int.max_value(), @start, sensor)[..block_samples]
    }

    level = level_of(samples, @noise_peak)
  }
}

// A detector takes 16 bits, so a departure beyond those is clipped, as a converter would have it.
simd fn Gauge.departures(self, batch: Batch) -> Batch {
  (first, end) = batch.lanes()
  var rows = batch.rows
  for sensor, row in batch.rows {
    var samples = row.samples
    for k in 0..row_samples {
      departure = (i32(samples[k]) - i32(@levels[sensor])).clamp(-32_768, 32_767)
      samples[k] = if i32(first) <= i32(k) < i32(end) { i16(departure) } else { 0 }
    }

    rows[sensor].samples = samples
  }

  Batch { ..batch, rows }
}

// One sensor's samples from the start of a recording, apart from any that were lost.
pub fn samples_before(until: Int, start: [Batch], sensor: Sensor) -> List<Int> {
  start.flat_map(batch => {
    (first, end) = Batch { ..batch, until: until.clamp(batch.from, batch.until) }.lanes()
    batch.rows[sensor].samples[first..end].map(sample => Int(sample))
  })
}

// The mean of the middle half of a sensor's first samples, which a stray sound hardly moves.
//
// It's exactly 0 if the sensor may well rest there. The simulated wall's do, and an error of even 1
// could change the calls that its samples give.
fn level_of(samples: [Int], noise_peak: Magnitude) -> i16 {
  sorted = samples.sorted()
  level = mean(sorted[sorted.size / 4..sorted.size - sorted.size / 4])

  // The wall is at rest until time 0, so even a ball at that moment isn't in the first sample.
  may_be_zero = samples[0].abs() <= noise_peak and level.abs() <= doubt(samples, noise_peak)
  if may_be_zero { 0 } else { i16(level) }
}

// How far noise and sound could have moved the level that these samples give. On a still wall,
// 5 ms leave a doubt of about 0.4 times the noise.
fn doubt(samples: [Int], noise_peak: Magnitude) -> Int {
  by_loud_sound = max(spread(samples) - noise_spread(samples, noise_peak), 0)

  // Among fewer samples, the other doubts could hide a level that's high enough to make an onset.
  if samples.size < block_samples { return by_loud_sound }
  by_chance = (3 * spread(samples)).ceil_div(2 * samples.size.isqrt())

  // Sound can hide in the noise, but unlike a level it comes and goes.
  by_faint_sound = spread(samples.chunks(samples.size / 5).map(part => mean(part)))
  by_chance + by_loud_sound + by_faint_sound
}

// How far apart noise alone could put these samples. A real wall may have up to twice its scene's,
// which shows in the steps between samples: noise jumps about, where ringing is smooth.
fn noise_spread(samples: [Int], noise_peak: Magnitude) -> Int {
  var step = 0
  for at in 1..samples.size { step = max(step, (samples[at] - samples[at - 1]).abs()) }
  (3 * step / 2).clamp(2 * noise_peak, 4 * noise_peak)
}

fn mean(numbers: [Int]) -> Int {
  (2 * numbers.sum() + numbers.size).floor_div(2 * numbers.size)
}

fn spread(numbers: [Int]) -> Int {
  (some(least), some(most)) = (numbers.min(), numbers.max()) else panic("there are samples")
  most - least
}
