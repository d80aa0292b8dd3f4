// Makes just the rows of samples that a detector needs, and the same as vibration.stet would.
//
// The noise has a greatest possible swing. While the waves can't bring that over the threshold, no
// onset can start, and that's nearly all the time unless the threshold is set very low.
import masks
import random
import ./cabinet { Cabinet, Row, Sensor, block_samples, row_micros, row_samples, sensor_count }
import ./detector { rows_to_measure }
import ./vibration { Acoustics, Strike, Wall, max_bounces, ring_micros }
import ./waves { Floats, Job, Mirrors, Mixer, first_whole_row, rounder, whole_rows }

// A window's own rows have the one before them, and the ones that measure their last onset.
const lead_rows = first_whole_row + 1
pub const max_rows = whole_rows - 1 - rows_to_measure

// How long after a strike a sensor can still be ringing from it.
pub fn audible_micros(cabinet: Cabinet) -> Int {
  (max_bounces + 1) * (cabinet.crossing() + 1) + ring_micros
}

// How high the waves can be with no sample beyond the threshold. It's negative if noise alone can.
pub fn headroom(cabinet: Cabinet, acoustics: Acoustics) -> Int {
  cabinet.threshold - acoustics.noise_peak()
}

fn noise_scale(acoustics: Acoustics) -> Int { acoustics.noise * 4096 / 148 }

// Rows from `first` up to `end`, with all the strikes that can be heard in or beside them.
pub data Window { strikes: [Strike], first: Size, end: Size } where first < end <= first + max_rows

const golden = u32(0x9e37_79b1)

// Rows are chosen by the bits of u64s.
const word_rows = 64
const max_words = max_rows / word_rows + 1

// What one sensor's noise in one block is made from. `start` suits ticks that count from the start
// of the window's first block.
data Key { start: u32, mask: u32 }

const max_blocks = 64
type Keys = [Key; max_blocks]

// Multiplying bytes by these makes their sum a dot product, which is one instruction. As a
// constant, the multiplication would be folded away.
type Ones = [i8; 4 * row_samples]

pub type Sampler {
  mirrors: read Mirrors,
  mixer: Mixer = Mixer(),
  keys: [Keys; sensor_count] = [[Key { start: 0, mask: 0 }; max_blocks]; sensor_count],
  rows: List<Row> = [],
  ones: Ones = [1; 4 * row_samples],
}
  claim every one in @ones { one == 1 }

pub fn Sampler.new(mirrors: Mirrors) -> Sampler { Sampler { mirrors } }

// Passes on, for each sensor, every row of the window that has a sample beyond the threshold, the
// row before it, and the `rows_to_measure` after it. A few others may be among them.
pub fn Sampler.excerpt(edit self, acoustics: Acoustics, window: Window, hear: fn(Sensor, [Row])) {
  cabinet = @mirrors.cabinet
  (base, quiet) = (window.first - lead_rows, headroom(cabinet, acoustics))
  first_block = (base * row_samples).floor_div(block_samples)
  first_tick = base * row_samples - first_block * block_samples
  var keyed_blocks: Size = 0
  for sensor in 0..sensor_count {
    job = Job { mirrors: @mirrors, strikes: window.strikes, sensor, start: base * row_micros }
    quiet_from = @mixer.mix(job, quiet, rows_to_measure) else {
      // The plain model makes every sensor's rows at once.
      var wall = Wall(cabinet, acoustics, window.strikes)
      rows = wall.rows(max(window.first - 1, 0), window.end + rows_to_measure)
      for rest in sensor..sensor_count { hear(rest, rows[rest]) }
      return
    }

    end = min(quiet_from, window.end - base)
    if end <= lead_rows { continue }
    while keyed_blocks <= (first_tick + (end + rows_to_measure) * row_samples) / block_samples {
      @make_keys(acoustics.seed, first_block, keyed_blocks)
      keyed_blocks += 1
    }

    hiss = Hiss { keys: @keys[sensor], first_tick, scale: i32(noise_scale(acoustics)), ones: @ones }

    sums = @mixer.sums[..end + rows_to_measure]
    loud = loud_rows(sums, hiss, quiet, cabinet.threshold)
    hear(sensor, @rows[..make_rows(sums, hiss, loud, base, edit @rows)])
  }
}

fn Sampler.make_keys(edit self, seed: Int, first_block: Int, index: Size) {
  var rng = random.stream(seed, first_block + index)
  for edit keys in @keys {
    bits = rng.next()
    start = (u32.wrap(bits) -% u32(index * block_samples)) *% golden
    keys[index] = Key { start, mask: u32(bits >> 32) }
  }
}

type Tick = Int where 0 <= it < block_samples
type WindowRow = Int where 0 <= it < lead_rows + (max_words + 1) * word_rows

// One sensor's noise during a window.
data Hiss { keys: read Keys, first_tick: Tick, scale: i32, ones: read Ones }

spec fn Hiss.is_in_range(self) -> Bool {
  0 <= @scale < 1 << 18 and every one in @ones { one == 1 }
}

// Marks the rows that may have a sample beyond the threshold. The first bit is for `lead_rows`.
simd fn loud_rows(sums: [Floats], hiss: Hiss, quiet: Int, threshold: Int) -> [u64; max_words] {
  var words = [u64(0); max_words]
  own = sums[lead_rows..sums.size - rows_to_measure]
  for word in 0..own.size.ceil_div(word_rows) {
    var high = u64(0)
    for row in reverse own.chunk_up_to(word, word_rows) {
      is_high = masks.bitmask_x16(k => (row[k] - rounder).abs() > F32(quiet)) != 0
      high = high +% high +% u64(is_high)
    }

    words[word] = high
  }

  // This test leaves out the noise's rounding, and allows 1 for it.
  (scale, limit) = (F32(hiss.scale) / 4096.0, F32(threshold - 1))
  for word in 0..own.size.ceil_div(word_rows) {
    var left = words[word], loud = u64(0)
    while left != 0 {
      bit = masks.first_set_bit(left)
      left = masks.clear_first_set_bit(left)
      at = word * word_rows + bit
      (row, bells) = (own[at], hiss.bells(lead_rows + at))
      over = masks.bitmask_x16(k => F32(bells[k]).mul_add(scale, row[k] - rounder).abs() > limit)
      loud |= u64(over != 0) << bit
    }

    words[word] = loud
  }

  words
}

// Makes the loud rows and their neighbors at the start of `rows`, and returns how many.
simd fn make_rows(
  sums: [Floats],
  hiss: Hiss,
  loud: [u64; max_words],
  base: Int,
  edit rows: List<Row>,
) -> Size {
  proved require hiss.is_in_range()

  var count: Size = 0, earlier = u64(0)
  for word in 0..(sums.size - lead_rows + 1).ceil_div(word_rows) {
    // The first bit is now for the row before `lead_rows`, and the game has no row before 0.
    var left = loud[word]
    for distance in 1..=1 + rows_to_measure {
      left |= (loud[word] <<% distance) | (earlier >> (word_rows - distance))
    }

    earlier = loud[word]
    if base + lead_rows + word == 0 { left &= ~1 }
    rows.grow_to(count + left.count_ones(), Row { number: 0, samples: [0; row_samples] })
    while left != 0 {
      at = lead_rows - 1 + word * word_rows + masks.first_set_bit(left)
      left = masks.clear_first_set_bit(left)
      rows[count] = Row {
        number: base + at,
        samples: samples_of(sums[at], hiss.bells(at), hiss.scale),
      }

      count += 1
    }
  }

  count
}

// A row's noise before it's scaled. The row may run on into the next block, which has its own key.
inline fn Hiss.bells(self, row: WindowRow) -> [i32; row_samples] {
  claim if @is_in_range() {
    every bell in result { -510 <= bell <= 510 }
  }

  tick = u32(@first_tick + row * row_samples)
  block = tick / block_samples
  (key, next_key) = (@keys[block], @keys[block + 1])
  var hashes = [u32(0); row_samples]
  for k in 0..row_samples {
    is_over = u32(k) >= (block + 1) * block_samples -% tick
    start = if is_over { next_key.start } else { key.start }
    var hash = start +% (tick *% golden +% u32(k) *% golden)
    hash = (hash ^ (hash >> 16) ^ (if is_over { next_key.mask } else { key.mask })) *% 0x7feb_352d
    hash = (hash ^ (hash >> 15)) *% 0x846c_a68b
    hashes[k] = hash ^ (hash >> 16)
  }

  var bytes = [u8(0); 4 * row_samples], bells = [i32(0); row_samples]
  for at in 0..4 * row_samples { bytes[at] = u8.wrap(hashes[at / 4] >> (8 * (at % 4))) }
  for k in 0..row_samples {
    at = 4 * k
    bells[k] = i32(bytes[at]) * i32(@ones[at])
      + i32(bytes[at + 1]) * i32(@ones[at + 1])
      + i32(bytes[at + 2]) * i32(@ones[at + 2])
      + i32(bytes[at + 3]) * i32(@ones[at + 3])
      - 510
  }

  bells
}

inline fn samples_of(sums: Floats, bells: [i32; row_samples], scale: i32) -> [i16; row_samples] {
  proved require 0 <= scale < 1 << 18, every bell in bells { -510 <= bell <= 510 }

  var samples = [i16(0); row_samples]
  for k in 0..row_samples {
    noise = scaled(bells[k], scale)
    samples[k] = i16((sums[k] - rounder + F32(noise)).to_int_clamped(-32_768, 32_767))
  }

  samples
}

inline fn scaled(bell: i32, scale: i32) -> i32 {
  proved require -510 <= bell <= 510, 0 <= scale < 1 << 18
  claim result == (bell * scale + 2048) >> 12  // Nothing wraps.

  (bell *% scale +% 2048) >> 12
}
