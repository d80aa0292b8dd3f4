// Finds onsets in one sensor's samples: the moments when a new wave reaches it.
//
// A small ring holds the latest magnitudes. A sample starts an onset if it rises well above their
// mean, so a wave is heard over the dying ring of the one before, but that ring itself isn't.
import masks
import ./cabinet { Magnitude, Row, Threshold, block_micros, row_samples, sample_micros }

// Each row replaces the whole ring.
const ring_size = row_samples

// An onset's peak is measured over this many, and no other starts meanwhile.
const peak_samples = 32
const rise_samples = 5  // The longest that a wave takes to rise to its first crest.

// An onset is reported no later than this after its time.
pub const max_latency = (peak_samples + rise_samples + 1) * sample_micros

// How many rows an onset can go on for, after the one that it starts in.
pub const rows_to_measure = peak_samples / row_samples

pub data Onset { time: Int, peak: Magnitude }

// An onset, and the end of the block that had its last sample.
pub data Detection { onset: Onset, known_at: Int }

type Lanes = [i32; row_samples]
type Countdown = Int where 0 <= it <= peak_samples

pub type Detector {
  threshold: Threshold,
  ring: Lanes = [0; ring_size],
  ring_total: i32 = 0,
  pub readonly next_row: Size = 0,
  latest_time: Int = 0,
  latest_peaks: Lanes = [0; row_samples],  // The latest onset's peak is the greatest of these.
  samples_to_measure: Countdown = 0,       // How many more count toward it.
}

pub fn Detector.new(threshold: Threshold) -> Detector { Detector { threshold } }

// Takes a later row, and returns the onset that it completes, if there is one.
//
// Only a sample that's beyond the threshold can start an onset. So the caller may skip any row
// that isn't one with such a sample, the row before that, or among the `rows_to_measure` after it.
pub inline fn Detector.hear(edit self, row: Row) -> Detection? {
  claim never allocates
  claim terminates

  tick = row.number * row_samples
  var magnitudes: Lanes = [0; row_samples], changes: Lanes = [0; row_samples]
  for k in 0..row_samples {
    magnitudes[k] = i32(row.samples[k].abs())
    changes[k] = magnitudes[k] -% @ring[k]
  }

  // No total is above 2^19, so nothing here wraps.
  growth = running_totals(changes)
  var triggers: Lanes = [0; row_samples]
  for k in 0..row_samples {
    total = @ring_total +% growth[k] -% changes[k]

    // That's 1.5 times the ring's mean.
    triggers[k] = i32(@threshold) +% ((total +% (total >> 1)) >> 4)
  }

  busy = @samples_to_measure
  for k in 0..row_samples {
    @latest_peaks[k] = max(@latest_peaks[k], if i32(k) < i32(busy) { magnitudes[k] } else { 0 })
  }

  @samples_to_measure = max(busy - row_samples, 0)
  completed = if 0 < busy <= row_samples { @complete(tick + busy - 1) } else { none }

  rises = u64(masks.bitmask_x16(k => magnitudes[k] > triggers[k])) >> busy
  if rises != 0 {
    at = busy + masks.first_set_bit(rises)
    @latest_time =
      (tick + at) * sample_micros - time_to_rise(@ring, magnitudes, at, foot: triggers[at] / 2)
    @samples_to_measure = peak_samples - (row_samples - at)
    for k in 0..row_samples {
      @latest_peaks[k] = if i32(k) < i32(at) { 0 } else { magnitudes[k] }
    }
  }

  @ring = magnitudes
  @ring_total = @ring_total +% growth[row_samples - 1]
  @next_row = row.number + 1
  completed
}

inline fn Detector.complete(self, last_tick: Size) -> Detection {
  var peak = i32(0)
  for k in 0..row_samples { peak = max(peak, @latest_peaks[k]) }

  known_at = (last_tick * sample_micros / block_micros + 1) * block_micros
  Detection { onset: Onset { time: @latest_time, peak }, known_at }
}

// Each lane gets the sum of itself and those before it.
inline fn running_totals(lanes: Lanes) -> Lanes {
  plus_earlier(plus_earlier(plus_earlier(plus_earlier(lanes, 1), 2), 4), 8)
}

inline fn plus_earlier(lanes: Lanes, distance: Size) -> Lanes {
  var earlier: Lanes = [0; row_samples], sums = lanes
  for k in 0..row_samples {
    earlier[k] = if k < distance { 0 } else { lanes[k - distance] }
  }

  for k in 0..row_samples { sums[k] = lanes[k] +% earlier[k] }
  sums
}

// A faint wave reaches the trigger later than a loud one. So this follows the slope back from the
// sample `at` to where it passed the lower level `foot`, and interpolates between the samples
// there.
inline fn time_to_rise(ring: Lanes, magnitudes: Lanes, at: Size, foot: i32) -> Int {
  var recent = [i32(0); ring_size + row_samples]
  for k in 0..row_samples {
    (recent[k], recent[ring_size + k]) = (ring[k], magnitudes[k])
  }

  var later = recent[ring_size + at], time = 0
  for back in 1..=rise_samples {
    earlier = recent[ring_size + at - back]
    if earlier >= later { break }
    if earlier <= foot {
      return time + sample_micros * (later - foot) / (later - earlier)
    }

    later = earlier
    time += sample_micros
  }

  time
}
