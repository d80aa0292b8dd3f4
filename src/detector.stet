// Finds onsets in one sensor's samples: the moments when a new wave reaches it.
//
// A small ring holds the latest magnitudes. A sample starts an onset if it rises well above their
// mean, so a wave is heard over the dying ring of the one before, but that ring itself isn't.
import masks
import ./cabinet {
  Magnitude, Row, Sensitivity, Threshold, before_game, block_end, block_micros, row_micros,
  row_samples, sample_micros,
}

// Each row replaces the whole ring.
const ring_size = row_samples

// An onset's peak is measured over this many, and no other starts meanwhile.
const peak_samples = 32
const rise_samples = 5  // The longest that a wave takes to rise to its first crest.
const crest_samples = rise_samples + 1
pub const max_rise = rise_samples * sample_micros

// An onset is reported no later than this after its time.
pub const max_latency = (peak_samples + rise_samples + 1) * sample_micros

// How many rows an onset can go on for, after the one that it starts in.
pub const rows_to_measure = peak_samples / row_samples

// A stir is a run of samples that are beyond both the threshold and the noise, with gaps of up to
// this many samples. A wave that's too faint for an onset can still make one.
const max_stir_gap = 256
const stir_lead = 24  // A stir that began longer than this before an onset was an earlier wave's.

pub data Onset {
  time: Int,
  peak: Magnitude,
  crest: Magnitude = 0,  // The peak of just its first `crest_samples`.
  follows_stir: Bool = false,
}

// An onset, and the end of the block that had its last sample.
pub data Detection { onset: Onset, known_at: Int }

pub spec fn Detection.is_prompt(self) -> Bool {
  @onset.time < @known_at <= block_end(@onset.time + max_latency)
}

type Lanes = [i32; row_samples]
type Lane = Int where 0 <= it < row_samples
type Countdown = Int where 0 <= it <= peak_samples

// The ticks of a stir's first sample, and of its latest.
type Stir { first: Int = 0, last: Int = -max_stir_gap - 1 }

pub type Detector {
  threshold: Threshold,
  stir_level: Magnitude,
  stir: Stir = Stir {},
  ring: Lanes = [0; ring_size],
  ring_total: i32 = 0,
  pub readonly next_row: Size = 0,
  latest_time: Int = 0,
  latest_follows_stir: Bool = false,
  latest_start: Size = 0,                   // The tick of the sample that started the latest onset.
  latest_peaks: Lanes = [0; row_samples],   // The latest onset's peak is the greatest of these.
  samples_to_measure: Countdown = 0,        // How many more count toward it.
  latest_crests: Lanes = [0; row_samples],  // Its crest is the greatest of these.
}
  claim are_magnitudes(@ring) and @ring_total == @ring.sum()
  claim 0 <= @latest_start * sample_micros - @latest_time <= max_rise
  claim @latest_start <= @next_row * row_samples
  claim @samples_to_measure == 0
    or @latest_start + peak_samples <= @next_row * row_samples + @samples_to_measure

spec fn are_magnitudes(lanes: Lanes) -> Bool {
  every k in 0..row_samples { 0 <= lanes[k] <= 32_768 }
}

// No onset that's yet to be reported has an earlier time than this.
pub spec fn Detector.earliest_time(self) -> Int {
  if @samples_to_measure > 0 { @latest_time } else { @next_row * row_micros - max_rise }
}

// Nor is one known any earlier than this.
pub spec fn Detector.earliest_known(self) -> Int {
  ((@latest_start + peak_samples - 1) * sample_micros / block_micros + 1) * block_micros
}

// It starts with the first row whose onsets are sure to come after the time `after`.
pub fn Detector.new(sensitivity: Sensitivity, after: Int = before_game) -> Detector {
  claim result.earliest_time() > after

  Detector {
    threshold: sensitivity.threshold,
    stir_level: max(sensitivity.threshold, sensitivity.noise_peak),
    next_row: max((after + max_rise).floor_div(row_micros) + 1, 0),
  }
}

// Takes a later row, and returns the onset that it completes, if there is one.
//
// Only a sample that's beyond the threshold can start an onset or a stir. So the caller may skip
// any row that isn't one with such a sample, the row before that, or among the `rows_to_measure`
// after.
pub inline fn Detector.hear(edit self, row: Row) -> Detection? {
  proved require row.number >= @next_row

  // Each onset is reported once, in order, and promptly.
  claim if result is some(found) {
    found.is_prompt()
      and (old self).earliest_time() <= found.onset.time < @earliest_time()
      and (old self).earliest_known() <= found.known_at <= @earliest_known()
  }

  claim @earliest_time() >= (old self).earliest_time()
  claim @earliest_known() >= (old self).earliest_known()
  claim never allocates
  claim terminates

  tick = row.number * row_samples
  var magnitudes: Lanes = [0; row_samples]
  for k in 0..row_samples { magnitudes[k] = i32(row.samples[k].abs()) }
  (triggers, total) = @triggers(magnitudes)

  busy = @samples_to_measure
  rising = busy - (peak_samples - crest_samples)
  for k in 0..row_samples {
    @latest_peaks[k] = max(@latest_peaks[k], if i32(k) < i32(busy) { magnitudes[k] } else { 0 })
    @latest_crests[k] = max(@latest_crests[k], if i32(k) < i32(rising) { magnitudes[k] } else { 0 })
  }

  completed = if 0 < busy <= row_samples { @complete() } else { none }
  @samples_to_measure = max(busy - row_samples, 0)

  stirs = u64(masks.bitmask_x16(k => magnitudes[k] > i32(@stir_level)))
  if stirs != 0 {
    first = tick + masks.first_set_bit(stirs)
    if first > @stir.last + max_stir_gap { @stir.first = first }
    @stir.last = tick + stirs.bit_width() - 1
  }

  rises = u64(masks.bitmask_x16(k => magnitudes[k] > triggers[k])) >> busy
  if rises != 0 {
    at = busy + masks.first_set_bit(rises)
    @latest_start = tick + at
    @latest_time =
      (tick + at) * sample_micros - time_to_rise(@ring, magnitudes, at, foot: triggers[at] / 2)
    @latest_follows_stir = tick + at <= @stir.last + max_stir_gap
      and @stir.first * sample_micros + stir_lead < @latest_time
    @samples_to_measure = peak_samples - (row_samples - at)
    for k in 0..row_samples {
      @latest_peaks[k] = if i32(k) < i32(at) { 0 } else { magnitudes[k] }
      @latest_crests[k] = if i32(k) < i32(at + crest_samples) { @latest_peaks[k] } else { 0 }
    }
  }

  @ring = magnitudes
  @ring_total = total
  @next_row = row.number + 1
  completed
}

// Takes as much of a row as has come by the time `until`, and returns the onset that's known by
// then, if there is one. The row is still to be heard, and won't give that onset again.
pub fn Detector.glimpse(edit self, row: Row, until: Int) -> Detection? {
  proved require row.number >= @next_row

  claim if result is some(found) {
    found.is_prompt()
      and (old self).earliest_time() <= found.onset.time < @earliest_time()
      and (old self).earliest_known() <= found.known_at <= @earliest_known()
  } else {
    self == old self
  }

  claim @earliest_known() == (old self).earliest_known()
  claim never allocates
  claim terminates

  if not (0 < @samples_to_measure <= row_samples) { return none }
  var ahead = copy self
  found = try ahead.hear(row)
  if found.known_at > until { return none }
  @samples_to_measure = 0
  found
}

// The level that each of a row's samples has to pass, and the ring's total after them all.
inline fn Detector.triggers(self, magnitudes: Lanes) -> (Lanes, i32) {
  proved require are_magnitudes(magnitudes)

  // That's the threshold, plus 1.5 times the mean of the 16 samples before it. Nothing wraps.
  claim every k in 0..row_samples {
    result.0[k] == @threshold + 3 * (@ring[k..].sum() + magnitudes[..k].sum()) / (2 * ring_size)
      and result.0[k] >= @threshold
  }

  claim result.1 == magnitudes.sum()

  var changes: Lanes = [0; row_samples], triggers: Lanes = [0; row_samples]
  for k in 0..row_samples { changes[k] = magnitudes[k] -% @ring[k] }
  growth = running_totals(changes)
  prove every k in 0..row_samples { changes[k] == magnitudes[k] - @ring[k] }
  prove every k in 0..row_samples {
    @ring_total + growth[k] - changes[k] == @ring[k..].sum() + magnitudes[..k].sum()
  }

  prove every k in 0..row_samples { 0 <= @ring[k..].sum() + magnitudes[..k].sum() <= 1 << 19 }
  prove 0 <= @ring_total <= 1 << 19
  for k in 0..row_samples {
    invariant every done in 0..k {
      triggers[done]
        == @threshold + 3 * (@ring_total + growth[done] - changes[done]) / (2 * ring_size)
    }

    total = @ring_total +% growth[k] -% changes[k]
    prove total == @ring_total + growth[k] - changes[k] and 0 <= total <= 1 << 19
    triggers[k] = i32(@threshold) +% ((total +% (total >> 1)) >> 4)
  }

  (triggers, @ring_total +% growth[row_samples - 1])
}

inline fn Detector.complete(self) -> Detection {
  var peak = i32(0), crest = i32(0)
  for k in 0..row_samples { peak = max(peak, @latest_peaks[k]) }
  for k in 0..row_samples { crest = max(crest, @latest_crests[k]) }

  last_tick = @latest_start + peak_samples - 1
  known_at = (last_tick * sample_micros / block_micros + 1) * block_micros
  onset = Onset { time: @latest_time, peak, crest, follows_stir: @latest_follows_stir }
  Detection { onset, known_at }
}

// Each lane gets the sum of itself and those before it.
inline fn running_totals(lanes: Lanes) -> Lanes {
  proved require every k in 0..row_samples { -32_768 <= lanes[k] <= 32_768 }
  claim result[0] == lanes[0]
  claim every k in 1..row_samples { result[k] == result[k - 1] + lanes[k] }

  plus_earlier(plus_earlier(plus_earlier(plus_earlier(lanes, 1), 2), 4), 8)
}

inline fn plus_earlier(lanes: Lanes, distance: Size) -> Lanes {
  proved require 1 <= distance <= 8,
    every k in 0..row_samples { Int(lanes[k]).abs() <= 32_768 * distance }
  claim every k in 0..row_samples {
    result[k] == lanes[k] + if k < distance { 0 } else { lanes[k - distance] }
  }

  var earlier: Lanes = [0; row_samples], sums = lanes
  for k in 0..row_samples {
    earlier[k] = if k < distance { 0 } else { lanes[k - distance] }
  }

  for k in 0..row_samples { sums[k] = lanes[k] +% earlier[k] }
  sums
}

// A faint wave reaches the trigger later than a loud one. So this follows the slope back from the
// sample `at` to where it passed the lower level `foot`, and interpolates between the samples
// there.
inline fn time_to_rise(ring: Lanes, magnitudes: Lanes, at: Lane, foot: i32) -> Int {
  proved require foot < magnitudes[at]
  claim 0 <= result <= max_rise

  var recent = [i32(0); ring_size + row_samples]
  for k in 0..row_samples {
    (recent[k], recent[ring_size + k]) = (ring[k], magnitudes[k])
  }

  var later = recent[ring_size + at], time = 0
  for back in 1..=rise_samples {
    invariant later > foot and time == (back - 1) * sample_micros

    earlier = recent[ring_size + at - back]
    if earlier >= later { break }
    if earlier <= foot {
      return time + sample_micros * (later - foot) / (later - earlier)
    }

    later = earlier
    time += sample_micros
  }

  time
}
