// Adds up the waves that reach one sensor during a window of time, 16 samples at once.
//
// It works in F32 and still gives exactly the sums of vibration.stet. Whatever has to be rounded is
// worked out twice, a little too low and a little too high. Those nearly always round to the same
// number, and where they don't, the plain model is asked.
import masks
import ./cabinet { Cabinet, Point, Sensor, Speed, row_micros, row_samples, sample_micros }
import ./vibration {
  Strike, Wave, ball_radius, faded, fading_distance, kept, max_bounces, ring_micros, ringing,
}

const lanes = row_samples
pub type Floats = [F32; lanes]

// A wave's samples are in this many rows at most.
const wave_rows = ring_micros / row_micros + 1

// The first rows of a window lack the waves that arrived before it, and the last are cut short.
pub const first_whole_row = wave_rows - 1
pub const whole_rows = 512
const end_whole_row = first_whole_row + whole_rows
const window_rows = end_whole_row + wave_rows

// An F32 that's within 2^22 of this has no bits for a fraction, so adding to it rounds.
pub const rounder = F32(3 << 22)
const max_sum = F32(1 << 21)

// A height's relative error is under 36 roundings of 2^-24 each. Most are the exponent's, which
// has 3 and is under 7.5 for an audible wave.
const height_doubt = F32(3e-6)

// These are relative too. A travel time has its length's error, and its pace's.
const length_error = 1.7e-7
const travel_doubt = 2.4e-7

// `ringing`, with a row of silence before it. There's a list for each microsecond between samples.
const shape_size = (wave_rows + 1) * lanes

const exact_shapes: List<F64> = List.filled_by(sample_micros * shape_size, at => {
  ringing.get((at % shape_size - lanes) * sample_micros - at / shape_size) else 0.0
})

const shapes: List<F32> = exact_shapes.map(ring => F32(ring))

// Where to start in those, for the row in which a wave arrives.
inline fn shape_start(arrival: u32) -> u32 {
  arrival % sample_micros * shape_size + lanes - arrival % row_micros / sample_micros
}

// How high a sensor can be ringing is bounded in bins of 128 microseconds.
const bin_shift = 7
const bin_rows = (1 << bin_shift) / row_micros
const tail_bins = 5
const bin_count = (end_whole_row / bin_rows / lanes + 1) * lanes

// The most that a wave adds in its own bin and each later one, for each unit of its height. A swing
// is rounded up by a half at most, which `rounding_weight` covers in the first two bins. It's also
// doubled at most, which the others allow for.
const bin_shares: [F32; tail_bins + 1] = [0.7, 0.7, 0.33, 0.053, 0.0084, 0.0014]
const rounding_weight = F32(0.72)

const max_groups = 2 * max_bounces * (max_bounces + 1) / lanes + 1

// Sixteen of a ball's mirror images. One's x is `left + flip_x * x` for a ball at x, and so for y.
type Images {
  left: Floats = [0.0; lanes],
  flip_x: Floats = [0.0; lanes],
  top: Floats = [0.0; lanes],
  flip_y: Floats = [0.0; lanes],
  kept: Floats = [0.0; lanes],
  bounces: [(i8, i8); lanes] = [(0, 0); lanes],
  loudest: F64 = 0.0,  // No wave from these has more of the ball's height.
}

// A cabinet's mirror images, with the loudest first.
pub type Mirrors { pub readonly cabinet: Cabinet, groups: List<Images> }

pub fn Mirrors.new(cabinet: Cabinet) -> Mirrors {
  var images = List<(F64, Int, Int)>()
  for across in -max_bounces..=max_bounces {
    spare = max_bounces - across.abs()
    for down in -spare..=spare {
      dx = max(across.abs() - 1, 0) * cabinet.width
      dy = max(down.abs() - 1, 0) * cabinet.height
      loudest = faded(kept(cabinet, across.abs() + down.abs()), F64(dx).hypot(F64(dy)))
      images.push((loudest, across, down))
    }
  }

  images.sort_by(image => -image.0)
  Mirrors { cabinet, groups: images.chunks(lanes).map(group => Images(cabinet, group)) }
}

fn Images.new(cabinet: Cabinet, images: [(F64, Int, Int)]) -> Images {
  var group = Images { loudest: images[0].0 }
  for k, (_, across, down) in images {
    group.left[k] = F32((across + across.floor_mod(2)) * cabinet.width)
    group.flip_x[k] = F32(1 - 2 * across.floor_mod(2))
    group.top[k] = F32((down + down.floor_mod(2)) * cabinet.height)
    group.flip_y[k] = F32(1 - 2 * down.floor_mod(2))
    group.kept[k] = F32(kept(cabinet, across.abs() + down.abs()))
    group.bounces[k] = (i8(across), i8(down))
  }

  group
}

// Which strike and which group of images sixteen waves came from.
data Origin { strike: Size, group: Size }

// What a Mixer is working on: the strikes that one sensor may hear in the window from `start`.
pub data Job { mirrors: read Mirrors, strikes: [Strike], sensor: Sensor, start: Int }

fn Job.wave(self, origin: Origin, lane: Size) -> Wave? {
  (across, down) = @mirrors.groups[origin.group].bounces[lane]
  @strikes[origin.strike].wave(@mirrors.cabinet, @sensor, across, down)
}

// Waves are chosen by the bits of a u64.
const batch_size = 64

pub type Mixer {
  // Each sum has `rounder` added. This is a List so that its rows line up with the cache's.
  pub readonly sums: List<Floats> = [],
  bins: [F32; tail_bins + bin_count] = [0.0; tail_bins + bin_count],

  // Each origin has 16 waves in these. An arrival counts from the start of the window, and a lane
  // with no wave has a height of 0.
  origins: List<Origin> = [],
  arrivals: List<i32> = [],
  heights: List<F32> = [],
}

pub fn Mixer.new() -> Mixer {
  var mixer = Mixer {}
  mixer.sums.reserve_exact(window_rows)
  mixer
}

// Returns a row from which no sum is beyond `quiet`, and fills `sums` for `more_rows` past that.
// Returns none if so many waves coincide that an F32 can't hold their sum.
pub simd fn Mixer.mix(edit self, job: Job, quiet: Int, more_rows: Size) -> Size? {
  @launch(job)
  @fill_bins()
  end = try @quiet_from(F32(quiet))
  needed = min(end + more_rows, end_whole_row)
  @sums.clear()
  @sums.grow_to(needed + wave_rows, [rounder; lanes])
  for first in 0..@origins.size * lanes by batch_size {
    @add_batch(job, first, until: i32(needed * row_micros))
  }

  end
}

simd fn Mixer.launch(edit self, job: Job) {
  @origins.clear()
  for index, strike in job.strikes {
    first = @origins.size
    count = if strike.source() is :ball(_) { job.mirrors.audible_groups(strike) } else { 1 }
    for group in 0..count { @origins.push(Origin { strike: index, group }) }
    (from, end) = (first * lanes, (first + count) * lanes)
    @arrivals.grow_to(end + batch_size, 0)
    @heights.grow_to(end + batch_size, 0.0)
    @heights[end..end + batch_size].copy_from([F32(0); batch_size])

    :ball(place) = strike.source() else {
      @heights[from..from + lanes].copy_from([F32(0); lanes])
      @correct(job, from)
      continue
    }

    var doubts = [u16(0); max_groups]
    estimate(
      job,
      strike,
      place,
      count,
      edit @arrivals[from..end],
      edit @heights[from..end],
      edit doubts,
    )
    if doubts == [0; max_groups] { continue }
    for group, lanes_in_doubt in doubts {
      var left = u64(lanes_in_doubt)
      while left != 0 {
        @correct(job, from + group * lanes + masks.first_set_bit(left))
        left = masks.clear_first_set_bit(left)
      }
    }
  }
}

inline fn Mirrors.audible_groups(self, strike: Strike) -> Size {
  @groups.count(images => strike.height() * images.loudest >= 0.99)
}

// Marks each wave whose arrival, or whether it's audible, is in doubt.
inline fn estimate(
  job: Job,
  strike: Strike,
  place: Point,
  count: Size,
  edit arrivals: [i32],
  edit heights: [F32],
  edit doubts: [u16; max_groups],
) {
  require count <= max_groups, arrivals.size == count * lanes, heights.size == count * lanes

  sensor = job.mirrors.cabinet.sensors[job.sensor]
  (fast, slow) = paces(job.mirrors.cabinet.speed)
  (height, moment) = (F32(strike.height()), F32(strike.moment - job.start) + rounder)
  groups = job.mirrors.groups[..count]

  // Two short loops keep the processor busier than one long one.
  for group, images in groups {
    for k in 0..lanes {
      dx = images.flip_x[k].mul_add(F32(place.x), images.left[k]) - F32(sensor.x)
      dy = images.flip_y[k].mul_add(F32(place.y), images.top[k]) - F32(sensor.y)
      heights[group * lanes + k] = length_of(dx, dy)
    }
  }

  for group, images in groups {
    var early: Floats = [0.0; lanes], late: Floats = [0.0; lanes], high: Floats = [0.0; lanes]
    for k in 0..lanes {
      distance = heights[group * lanes + k]
      (early[k], late[k]) = (distance.mul_add(fast, moment), distance.mul_add(slow, moment))
      high[k] = height * images.kept[k] * fading(distance)
    }

    for k in 0..lanes {
      arrivals[group * lanes + k] = i32((early[k] - rounder).to_int_clamped(-1 << 20, 1 << 20))
    }

    for k in 0..lanes {
      heights[group * lanes + k] = if high[k] >= 1.0 { high[k] } else { 0.0 }
    }

    doubts[group] = masks.bitmask_x16(k => {
      (high[k] > 1.0 - height_doubt) & ((early[k] != late[k]) | (high[k] < 1.0 + height_doubt))
    })
  }
}

// A little under and a little over the microseconds that a millimeter takes. They're far enough
// from it to cover a length's error too.
inline fn paces(speed: Speed) -> (F32, F32) {
  claim F64(result.0) * F64(speed) * (1.0 + length_error) < 1000.0
  claim F64(result.1) * F64(speed) * (1.0 - length_error) > 1000.0

  pace = 1000.0 / F64(speed)
  (F32(pace * (1.0 - travel_doubt)), F32(pace * (1.0 + travel_doubt)))
}

inline fn length_of(dx: F32, dy: F32) -> F32 {
  spec exact = (F64(dx) * F64(dx) + F64(dy) * F64(dy)).sqrt()
  claim if dx.abs() <= 1e6 and dy.abs() <= 1e6 and exact >= 1.0 {
    (F64(result) - exact).abs() <= length_error * exact
  }

  dx.mul_add(dx, dy * dy).sqrt()
}

// The share of its height that a wave has left after this distance.
inline fn fading(distance: F32) -> F32 {
  // That's 2 to a power, which is split into a whole number and a fraction of up to a half.
  rate = F32(-1.442_695_040_888_963_4 / fading_distance)
  whole = distance.mul_add(rate, rounder) - rounder
  fraction = distance.mul_add(rate, -whole)
  var power = F32(1.535_336_2e-4)
  power = power.mul_add(fraction, 1.339_887_4e-3)
  power = power.mul_add(fraction, 9.618_437e-3)
  power = power.mul_add(fraction, 5.550_332_5e-2)
  power = power.mul_add(fraction, 2.402_264_8e-1)
  power = power.mul_add(fraction, 6.931_472e-1)
  power = power.mul_add(fraction, 1.0)
  scale = F32.from_bits(u32(whole.to_int_clamped(-126, 0) + 127) << 23)
  (F32(ball_radius) / (F32(ball_radius) + distance)).sqrt() * power * scale
}

fn Mixer.correct(edit self, job: Job, index: Size) {
  wave = job.wave(@origins[index / lanes], index % lanes)
  @arrivals[index] = i32((wave?.arrival else job.start) - job.start)
  @heights[index] = F32(wave?.height else 0.0)
}

// Drops the waves that arrive outside the window, and puts the rest in their bins.
simd fn Mixer.fill_bins(edit self) {
  @bins = [0.0; tail_bins + bin_count]
  count = @origins.size * lanes
  for first in 0..count by batch_size {
    arrivals = @arrivals[first..first + batch_size]
    edit heights = @heights[first..first + batch_size]
    var weights = [F32(0); batch_size], places = [u32(0); batch_size]
    for k in 0..batch_size {
      arrival = arrivals[k].clamp(0, end_whole_row * row_micros - 1)
      heights[k] = if arrival == arrivals[k] { heights[k] } else { 0.0 }
      weights[k] = if heights[k] > 0.0 { heights[k] + rounding_weight } else { 0.0 }
      places[k] = u32(arrival) >> bin_shift
    }

    for k in 0..min(count - first, batch_size) { @bins[tail_bins + places[k]] += weights[k] }
  }
}

inline fn Mixer.quiet_from(self, quiet: F32) -> Size? {
  var end: Size = 0, overloads = u16(0)
  for first in 0..bin_count by lanes {
    var bounds: Floats = [0.0; lanes]
    for age in 0..=tail_bins {
      for k in 0..lanes {
        bounds[k] = @bins[tail_bins + first + k - age].mul_add(bin_shares[age], bounds[k])
      }
    }

    loud = masks.bitmask_x16(k => bounds[k] > quiet)
    end = if loud == 0 { end } else { (first + loud.bit_width()) * bin_rows }
    overloads |= masks.bitmask_x16(k => bounds[k] > max_sum)
  }

  if overloads == 0 { min(end, end_whole_row) } else { none }
}

// A wave that's no higher than these has only swings of 0 after its first 3, 5 and 7 rows.
const silent_after_3 = F32(3.1)
const silent_after_5 = F32(19.0)
const silent_after_7 = F32(120.0)

// Where each of a batch's waves goes, and the least and most that its height can be.
type Placings {
  first_rows: [u32; batch_size],
  starts: [u32; batch_size],
  lows: [F32; batch_size],
  highs: [F32; batch_size],
}

simd fn Mixer.add_batch(edit self, job: Job, first: Size, until: i32) {
  (arrivals, heights) = (@arrivals[first..first + batch_size], @heights[first..first + batch_size])
  due = which(k => (arrivals[k] < until) & (heights[k] > 0.0))
  var first_rows = [u32(0); batch_size], starts = [u32(0); batch_size]
  var lows = [F32(0); batch_size], highs = [F32(0); batch_size]
  for k in 0..batch_size {
    arrival = u32.wrap(arrivals[k])  // It isn't negative if the wave is due.
    (first_rows[k], starts[k]) = (arrival / row_micros, shape_start(arrival))
    (lows[k], highs[k]) = (heights[k] * (1.0 - height_doubt), heights[k] * (1.0 + height_doubt))
  }

  placings = Placings { first_rows, starts, lows, highs }

  // A faint wave's swings soon round to 0, so it's added to fewer rows.
  over3 = due & which(k => heights[k] > silent_after_3)
  over5 = due & which(k => heights[k] > silent_after_5)
  over7 = due & which(k => heights[k] > silent_after_7)
  edit sums = @sums[..]
  var doubts = add_waves<wave_rows>(edit sums, placings, over7)
    | add_waves<7>(edit sums, placings, over5 & ~over7)
    | add_waves<5>(edit sums, placings, over3 & ~over5)
    | add_waves<3>(edit sums, placings, due & ~over3)

  while doubts != 0 {
    index = first + masks.first_set_bit(doubts)
    doubts = masks.clear_first_set_bit(doubts)
    wave = job.wave(@origins[index / lanes], index % lanes) else panic("the wave was audible")
    add_exactly(edit sums, Size(wave.arrival - job.start), wave.height)
  }
}

// This compiles better than `masks.bitmask_x64` does for 32-bit lanes.
inline fn which(is_chosen: fn(Size) -> Bool) -> u64 {
  u64(masks.bitmask_x16(k => is_chosen(k)))
    | (u64(masks.bitmask_x16(k => is_chosen(16 + k))) << 16)
    | (u64(masks.bitmask_x16(k => is_chosen(32 + k))) << 32)
    | (u64(masks.bitmask_x16(k => is_chosen(48 + k))) << 48)
}

// Returns the waves that it left out, because a swing could round either way.
inline fn add_waves<rows>(edit sums: [Floats], placings: Placings, chosen: u64) -> u64 {
  var left = chosen, doubts = u64(0)
  while left != 0 {
    k = masks.first_set_bit(left)
    left = masks.clear_first_set_bit(left)
    (first, from) = (Int(placings.first_rows[k]), Int(placings.starts[k]))
    shape = shapes[from..from + rows * lanes]
    edit reached = sums[first..first + rows]
    var added = [[F32(0); lanes]; rows], others = [[F32(0); lanes]; rows]
    for row in 0..rows {
      for lane in 0..lanes {
        (ring, sum) = (shape[row * lanes + lane], reached[row][lane])
        added[row][lane] = ring.mul_add(placings.lows[k], sum)
        others[row][lane] = ring.mul_add(placings.highs[k], sum)
      }
    }

    // The compiler chains up to 8 comparisons well.
    half = if rows > 8 { rows / 2 } else { rows }
    if (agreeing(added, others, 0, half) & agreeing(added, others, half, rows)) != 0xffff {
      doubts |= 1 << k
      continue
    }

    for row in 0..rows { reached[row] = added[row] }
  }

  doubts
}

inline fn agreeing<rows>(
  these: [Floats; rows],
  those: [Floats; rows],
  from: Size,
  end: Size,
) -> u16 {
  masks.bitmask_x16(lane => {
    var agrees = true
    for row in from..end { agrees = agrees & (these[row][lane] == those[row][lane]) }
    agrees
  })
}

inline fn add_exactly(edit sums: [Floats], arrival: Size, height: F64) {
  from = Int(shape_start(u32(arrival)))
  shape = exact_shapes[from..from + wave_rows * lanes]
  for row, edit sum in sums[arrival / row_micros..][..wave_rows] {
    for k in 0..lanes { sum[k] += F32((height * shape[row * lanes + k]).round()) }
  }
}
