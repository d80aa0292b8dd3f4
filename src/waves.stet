// Adds up the waves that reach one sensor during a window of time, 16 samples at once.
//
// It works in F32 and still gives exactly the sums of vibration.stet. Whatever has to be rounded is
// worked out twice, a little too low and a little too high. Those nearly always round to the same
// number, and where they don't, the plain model is asked.
import masks
import ./cabinet { Cabinet, Point, Sensor, row_micros, row_samples, sample_micros }
import ./vibration {
  Strike, Wave, ball_radius, faded, fading_distance, kept, max_bounces, ring_micros, ringing,
}

const lanes = row_samples
pub type Floats = [F32; lanes]

// A wave's samples are in this many rows at most.
const wave_rows = ring_micros / row_micros + 1

// The first rows of a window lack the waves that arrived before it, and the last are cut short.
pub const first_whole_row = wave_rows - 1
pub const whole_rows = 512
const end_whole_row = first_whole_row + whole_rows
const window_rows = end_whole_row + wave_rows

// An F32 that's within 2^22 of this has no bits for a fraction, so adding to it rounds.
pub const rounder = F32(3 << 22)
const max_sum = F32(1 << 21)

// A height's relative error is under 36 roundings of 2^-24 each. Most are the exponent's, which
// has 3 and is under 7.5 for an audible wave. A travel time's is under 3.1.
const height_doubt = F32(3e-6)
const travel_doubt = 2.4e-7

// `ringing`, with a row of silence before it. There's a list for each microsecond between samples.
const shape_size = (wave_rows + 1) * lanes

const shapes: List<F32> = List.filled_by(sample_micros * shape_size, at => {
  micros = (at % shape_size - lanes) * sample_micros - at / shape_size
  F32(ringing.get(micros) else 0.0)
})

// How high a sensor can be ringing is bounded in bins of 128 microseconds.
const bin_shift = 7
const bin_rows = (1 << bin_shift) / row_micros
const tail_bins = 5
const bin_count = (end_whole_row / bin_rows / lanes + 1) * lanes

// The most that a wave adds in its own bin and each later one, for each unit of its height. A swing
// is rounded up by a half at most, which `rounding_weight` covers in the first two bins. It's also
// doubled at most, which the others allow for.
const bin_shares: [F32; tail_bins + 1] = [0.7, 0.7, 0.33, 0.053, 0.0084, 0.0014]
const rounding_weight = F32(0.72)

// Sixteen of a ball's mirror images. One's x is `left + flip_x * x` for a ball at x, and so for y.
type Images {
  left: Floats = [0.0; lanes],
  flip_x: Floats = [0.0; lanes],
  top: Floats = [0.0; lanes],
  flip_y: Floats = [0.0; lanes],
  kept: Floats = [0.0; lanes],
  bounces: [(i8, i8); lanes] = [(0, 0); lanes],
  loudest: F64 = 0.0,  // No wave from these has more of the ball's height.
}

// A cabinet's mirror images, with the loudest first.
pub type Mirrors { pub readonly cabinet: Cabinet, groups: List<Images> }

pub fn Mirrors.new(cabinet: Cabinet) -> Mirrors {
  var images = List<(F64, Int, Int)>()
  for across in -max_bounces..=max_bounces {
    spare = max_bounces - across.abs()
    for down in -spare..=spare {
      dx = max(across.abs() - 1, 0) * cabinet.width
      dy = max(down.abs() - 1, 0) * cabinet.height
      loudest = faded(kept(cabinet, across.abs() + down.abs()), F64(dx).hypot(F64(dy)))
      images.push((loudest, across, down))
    }
  }

  images.sort_by(image => -image.0)
  Mirrors { cabinet, groups: images.chunks(lanes).map(group => Images(cabinet, group)) }
}

fn Images.new(cabinet: Cabinet, images: [(F64, Int, Int)]) -> Images {
  var group = Images { loudest: images[0].0 }
  for k, (_, across, down) in images {
    group.left[k] = F32((across + across.floor_mod(2)) * cabinet.width)
    group.flip_x[k] = F32(1 - 2 * across.floor_mod(2))
    group.top[k] = F32((down + down.floor_mod(2)) * cabinet.height)
    group.flip_y[k] = F32(1 - 2 * down.floor_mod(2))
    group.kept[k] = F32(kept(cabinet, across.abs() + down.abs()))
    group.bounces[k] = (i8(across), i8(down))
  }

  group
}

// Which strike and which group of images sixteen waves came from.
data Origin { strike: Size, group: Size }

// Arrivals count from the start of the window. A lane with no wave has a height of 0.
type Fan { arrivals: [i32; lanes], heights: Floats }

// What a Mixer is working on: the strikes that one sensor may hear in the window from `start`.
pub data Job { mirrors: read Mirrors, strikes: [Strike], sensor: Sensor, start: Int }

fn Job.wave(self, origin: Origin, lane: Size) -> Wave? {
  (across, down) = @mirrors.groups[origin.group].bounces[lane]
  @strikes[origin.strike].wave(@mirrors.cabinet, @sensor, across, down)
}

pub type Mixer {
  pub readonly sums: [Floats; window_rows] = [[rounder; lanes]; window_rows],  // Plus `rounder`.
  bins: [F32; tail_bins + bin_count] = [0.0; tail_bins + bin_count],
  used_rows: Size = 0,
  fans: List<Fan> = [],
  origins: List<Origin> = [],
}

pub fn Mixer.new() -> Mixer { Mixer {} }

// Returns a row from which no sum is beyond `quiet`, and fills `sums` for `more_rows` past that.
// Returns none if so many waves coincide that an F32 can't hold their sum.
pub simd fn Mixer.mix(edit self, job: Job, quiet: Int, more_rows: Size) -> Size? {
  for edit row in @sums[..@used_rows] { row = [rounder; lanes] }
  @bins = [0.0; tail_bins + bin_count]
  @fans.clear()
  @origins.clear()
  for index in 0..job.strikes.size { @launch(job, index) }

  end = try @quiet_from(F32(quiet))
  needed = min(end + more_rows, end_whole_row)
  @used_rows = needed + wave_rows
  for index in 0..@fans.size { @add_fan(job, index, until: i32(needed * row_micros)) }
  end
}

inline fn Mixer.launch(edit self, job: Job, index: Size) {
  strike = job.strikes[index]
  :ball(place) = strike.source else {
    var fan = Fan { arrivals: [0; lanes], heights: [0.0; lanes] }
    origin = Origin { strike: index, group: 0 }
    fan.correct(job, origin, lane: 0)
    @keep(fan, origin)
    return
  }

  for group, images in job.mirrors.groups {
    if strike.height() * images.loudest < 0.99 { break }
    origin = Origin { strike: index, group }
    var (fan, doubts) = estimate(job, strike, place, images)
    while doubts != 0 {
      fan.correct(job, origin, masks.first_set_bit(doubts))
      doubts = masks.clear_first_set_bit(doubts)
    }

    @keep(fan, origin)
  }
}

// Also returns the lanes whose arrival, or whether they're audible, is in doubt.
inline fn estimate(job: Job, strike: Strike, place: Point, images: Images) -> (Fan, u64) {
  sensor = job.mirrors.cabinet.sensors[job.sensor]
  pace = 1000.0 / F64(job.mirrors.cabinet.speed)
  (fast, slow) = (F32(pace * (1.0 - travel_doubt)), F32(pace * (1.0 + travel_doubt)))
  (height, moment) = (F32(strike.height()), F32(strike.moment - job.start) + rounder)

  var fan = Fan { arrivals: [0; lanes], heights: [0.0; lanes] }
  var early: Floats = [0.0; lanes], late: Floats = [0.0; lanes], heights: Floats = [0.0; lanes]
  for k in 0..lanes {
    dx = images.flip_x[k].mul_add(F32(place.x), images.left[k]) - F32(sensor.x)
    dy = images.flip_y[k].mul_add(F32(place.y), images.top[k]) - F32(sensor.y)
    distance = dx.mul_add(dx, dy * dy).sqrt()
    (early[k], late[k]) = (distance.mul_add(fast, moment), distance.mul_add(slow, moment))
    heights[k] = height * images.kept[k] * fading(distance)
    fan.arrivals[k] = i32((early[k] - rounder).to_int_clamped(-1 << 20, 1 << 20))
    fan.heights[k] = if heights[k] >= 1.0 { heights[k] } else { 0.0 }
  }

  doubts = masks.bitmask_x16(k => {
    (heights[k] > 1.0 - height_doubt) & ((early[k] != late[k]) | (heights[k] < 1.0 + height_doubt))
  })

  (fan, doubts)
}

// The share of its height that a wave has left after this distance.
inline fn fading(distance: F32) -> F32 {
  // That's 2 to a power, which is split into a whole number and a fraction of up to a half.
  rate = F32(-1.442_695_040_888_963_4 / fading_distance)
  whole = distance.mul_add(rate, rounder) - rounder
  fraction = distance.mul_add(rate, -whole)
  var power = F32(1.535_336_2e-4)
  power = power.mul_add(fraction, 1.339_887_4e-3)
  power = power.mul_add(fraction, 9.618_437e-3)
  power = power.mul_add(fraction, 5.550_332_5e-2)
  power = power.mul_add(fraction, 2.402_264_8e-1)
  power = power.mul_add(fraction, 6.931_472e-1)
  power = power.mul_add(fraction, 1.0)
  scale = F32.from_bits(u32(whole.to_int_clamped(-126, 0) + 127) << 23)
  (F32(ball_radius) / (F32(ball_radius) + distance)).sqrt() * power * scale
}

inline fn Fan.correct(edit self, job: Job, origin: Origin, lane: Size) {
  wave = job.wave(origin, lane)
  arrival = i32((wave?.arrival else job.start) - job.start)
  height = F32(wave?.height else 0.0)
  for k in 0..lanes {
    @arrivals[k] = if i32(k) == i32(lane) { arrival } else { @arrivals[k] }
    @heights[k] = if i32(k) == i32(lane) { height } else { @heights[k] }
  }
}

// Drops the waves that arrive outside the window, and puts the rest in their bins.
inline fn Mixer.keep(edit self, take fan: Fan, origin: Origin) {
  var weights: Floats = [0.0; lanes], places = [u32(0); lanes]
  for k in 0..lanes {
    arrival = fan.arrivals[k].clamp(0, end_whole_row * row_micros - 1)
    fan.heights[k] = if arrival == fan.arrivals[k] { fan.heights[k] } else { 0.0 }
    weights[k] = if fan.heights[k] > 0.0 { fan.heights[k] + rounding_weight } else { 0.0 }
    places[k] = u32(arrival) >> bin_shift
  }

  for k in 0..lanes { @bins[tail_bins + places[k]] += weights[k] }
  @fans.push(fan)
  @origins.push(origin)
}

inline fn Mixer.quiet_from(self, quiet: F32) -> Size? {
  var end: Size = 0, overloads = u16(0)
  for first in 0..bin_count by lanes {
    var bounds: Floats = [0.0; lanes]
    for age in 0..=tail_bins {
      for k in 0..lanes {
        bounds[k] = @bins[tail_bins + first + k - age].mul_add(bin_shares[age], bounds[k])
      }
    }

    loud = masks.bitmask_x16(k => bounds[k] > quiet)
    end = if loud == 0 { end } else { (first + loud.bit_width()) * bin_rows }
    overloads |= masks.bitmask_x16(k => bounds[k] > max_sum)
  }

  if overloads == 0 { min(end, end_whole_row) } else { none }
}

// A faint wave's swings soon round to 0, so it's added to fewer rows.
inline fn Mixer.add_fan(edit self, job: Job, index: Size, until: i32) {
  fan = @fans[index]
  due = masks.bitmask_x16(k => (fan.arrivals[k] < until) & (fan.heights[k] > 0.0))
  if due == 0 { return }
  above3 = due & masks.bitmask_x16(k => fan.heights[k] > 3.1)
  above5 = due & masks.bitmask_x16(k => fan.heights[k] > 19.0)
  above7 = due & masks.bitmask_x16(k => fan.heights[k] > 120.0)
  if above7 != 0 {
    add_waves(edit @sums, job, fan, @origins[index], due, wave_rows)
  } else if above5 != 0 {
    add_waves(edit @sums, job, fan, @origins[index], due, 7)
  } else if above3 != 0 {
    add_waves(edit @sums, job, fan, @origins[index], due, 5)
  } else {
    add_waves(edit @sums, job, fan, @origins[index], due, 3)
  }
}

inline fn add_waves(
  edit sums: [Floats; window_rows],
  job: Job,
  fan: Fan,
  origin: Origin,
  chosen: u16,
  rows: Size,
) {
  var left = u64(chosen)
  while left != 0 {
    lane = masks.first_set_bit(left)
    left = masks.clear_first_set_bit(left)
    (arrival, height) = (Size(fan.arrivals[lane]), fan.heights[lane])
    (low, high) = (height * (1.0 - height_doubt), height * (1.0 + height_doubt))
    (first, offset) = (arrival / row_micros, arrival % row_micros)
    from = offset % sample_micros * shape_size + lanes - offset / sample_micros
    shape = shapes[from..from + rows * lanes]
    edit reached = sums[first..first + rows]
    var doubts = u64(0)
    for row in 0..rows {
      var under: Floats = [0.0; lanes], over: Floats = [0.0; lanes]
      for k in 0..lanes {
        under[k] = shape[row * lanes + k].mul_add(low, reached[row][k])
        over[k] = shape[row * lanes + k].mul_add(high, reached[row][k])
      }

      if masks.bitmask_x16(k => under[k] != over[k]) == 0 {
        reached[row] = under
      } else {
        doubts |= 1 << row
      }
    }

    if doubts != 0 { add_exactly(edit reached, job, origin, lane, doubts) }
  }
}

// `rows` starts with the one in which the wave arrives, and `chosen` has a bit for each.
fn add_exactly(edit rows: [Floats], job: Job, origin: Origin, lane: Size, chosen: u64) {
  wave = job.wave(origin, lane) else panic("the wave was audible")
  for index, edit row in rows {
    if (chosen >> index) & 1 == 0 { continue }
    micros = index * row_micros - wave.arrival % row_micros
    for k in 0..lanes { row[k] += F32(wave.swing(micros + k * sample_micros)) }
  }
}
