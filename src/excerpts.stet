// Makes just the rows of samples that a detector needs, and the same as vibration.stet would.
//
// The noise has a greatest possible swing. While the waves can't bring that over the threshold, no
// onset can start, and that's nearly all the time unless the threshold is set very low.
import masks
import random
import ./cabinet { Cabinet, Row, Sensor, block_samples, row_micros, row_samples, sensor_count }
import ./detector { rows_to_measure }
import ./vibration { Acoustics, Strike, Wall, max_bounces, ring_micros }
import ./waves { Floats, Job, Mirrors, Mixer, first_whole_row, rounder, whole_rows }

// A window's own rows have the one before them, and the ones that measure their last onset.
const lead_rows = first_whole_row + 1
pub const max_rows = whole_rows - 1 - rows_to_measure

// How long after a strike a sensor can still be ringing from it.
pub fn reach(cabinet: Cabinet) -> Int { (max_bounces + 1) * (cabinet.crossing() + 1) + ring_micros }

// How high the waves can be with no sample beyond the threshold. It's negative if noise alone can.
pub fn headroom(cabinet: Cabinet, acoustics: Acoustics) -> Int {
  cabinet.threshold - ((510 * noise_scale(acoustics) + 2048) >> 12)
}

fn noise_scale(acoustics: Acoustics) -> Int { acoustics.noise * 4096 / 148 }

// Rows from `first` up to `end`, with all the strikes that can be heard in or beside them.
pub data Window { strikes: [Strike], first: Size, end: Size } where first < end <= first + max_rows

// What one sensor's noise in one block is made from.
data Key { start: u32, mask: u32 }

const golden = u32(0x9e37_79b1)

pub type Sampler {
  mirrors: read Mirrors,
  mixer: Mixer = Mixer(),
  first_block: Size = 0,
  keys: List<[Key; sensor_count]> = [],  // From `first_block` on.
  picked: [u16; whole_rows + 4] = [0; whole_rows + 4],
  loud: [u16; whole_rows] = [0; whole_rows],
  rows: List<Row> = [],
}

pub fn Sampler.new(mirrors: Mirrors) -> Sampler { Sampler { mirrors } }

// Passes on, for each sensor, every row of the window that has a sample beyond the threshold, the
// row before it, and the `rows_to_measure` after it. A few others may be among them.
pub fn Sampler.excerpt(edit self, acoustics: Acoustics, window: Window, hear: fn(Sensor, [Row])) {
  cabinet = @mirrors.cabinet
  (base, quiet) = (window.first - lead_rows, headroom(cabinet, acoustics))
  @first_block = max(window.first - 1, 0) * row_samples / block_samples
  @keys.clear()
  for sensor in 0..sensor_count {
    job = Job { mirrors: @mirrors, strikes: window.strikes, sensor, start: base * row_micros }
    quiet_from = @mixer.mix(job, quiet, rows_to_measure) else {
      var wall = Wall(cabinet, acoustics, window.strikes)
      hear(sensor, wall.rows(max(window.first - 1, 0), window.end + rows_to_measure)[sensor])
      continue
    }

    end = min(quiet_from, window.end - base)
    if end <= lead_rows { continue }
    @make_keys(acoustics.seed, last_row: base + end + rows_to_measure)
    @make_rows(Hiss { sensor, scale: i32(noise_scale(acoustics)) }, base, end, quiet)
    hear(sensor, @rows)
  }
}

fn Sampler.make_keys(edit self, seed: Int, last_row: Size) {
  for block in @first_block + @keys.size..=last_row * row_samples / block_samples + 1 {
    var rng = random.stream(seed, block), keys = [Key { start: 0, mask: 0 }; sensor_count]
    for edit key in keys {
      bits = rng.next()
      key = Key { start: u32.wrap(bits) *% golden, mask: u32(bits >> 32) }
    }

    @keys.push(keys)
  }
}

data Hiss { sensor: Sensor, scale: i32 }

// Each pass lists rows for the next without a branch, since which they'll be can't be predicted.
simd fn Sampler.make_rows(edit self, hiss: Hiss, base: Int, end: Size, quiet: Int) {
  var count: Size = 0
  for at in lead_rows..end {
    sums = @mixer.sums[at]
    @picked[count] = u16(at)
    count += Int(masks.bitmask_x16(k => (sums[k] - rounder).abs() > F32(quiet)) != 0)
  }

  // This test leaves out the noise's rounding, and allows 1 for it.
  var loud_count: Size = 0
  (scale, limit) = (F32(hiss.scale) / 4096.0, F32(@mirrors.cabinet.threshold - 1))
  for at in @picked[..count] {
    (sums, bells) = (@mixer.sums[at], @bells(hiss.sensor, base + at))
    loud = masks.bitmask_x16(k => F32(bells[k]).mul_add(scale, sums[k] - rounder).abs() > limit)
    @loud[loud_count] = at
    loud_count += Int(loud != 0)
  }

  var next = max(-base, 0)
  count = 0
  for at in @loud[..loud_count] {
    from = max(Int(at) - 1, next)
    for k in 0..rows_to_measure + 2 { @picked[count + k] = u16.wrap(from + k) }
    next = Int(at) + rows_to_measure + 1
    count += next - from
  }

  @rows.clear()
  for at in @picked[..count] {
    (sums, bells) = (@mixer.sums[at], @bells(hiss.sensor, base + at))
    @rows.push(Row { number: base + at, samples: samples_of(sums, bells, hiss.scale) })
  }
}

// A row's noise before it's scaled. The row may run on into the next block, which has its own key.
inline fn Sampler.bells(self, sensor: Sensor, row: Size) -> [i32; row_samples] {
  (block, at) = (row * row_samples / block_samples, u32(row * row_samples % block_samples))
  (key, next_key) = (@keys[block - @first_block][sensor], @keys[block - @first_block + 1][sensor])
  start = key.start +% at *% golden
  next_start = next_key.start +% (at -% block_samples) *% golden

  var bells = [i32(0); row_samples]
  for k in 0..row_samples {
    is_over = u32(k) >= block_samples - at
    var hash = (if is_over { next_start } else { start }) +% u32(k) *% golden
    hash = (hash ^ (hash >> 16) ^ (if is_over { next_key.mask } else { key.mask })) *% 0x7feb_352d
    hash = (hash ^ (hash >> 15)) *% 0x846c_a68b
    hash ^= hash >> 16
    sum = (hash & 255) + ((hash >> 8) & 255) + ((hash >> 16) & 255) + (hash >> 24)
    bells[k] = i32(sum) - 510
  }

  bells
}

inline fn samples_of(sums: Floats, bells: [i32; row_samples], scale: i32) -> [i16; row_samples] {
  var samples = [i16(0); row_samples]
  for k in 0..row_samples {
    noise = (bells[k] *% scale +% 2048) >> 12  // The product is under 2^27.
    samples[k] = i16((sums[k] - rounder + F32(noise)).to_int_clamped(-32_768, 32_767))
  }

  samples
}
