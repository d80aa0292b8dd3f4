// Finds onsets in one sensor's samples: the moments when a new wave reaches it.
//
// A small ring holds the latest magnitudes. A sample starts an onset if it rises well above their
// mean, so a wave is heard over the dying ring of the one before, but that ring itself isn't.
import ./cabinet { Channel, Threshold, block_samples, sample_micros }

const ring_size = 16

// An onset's peak is measured over this many, and no other starts meanwhile.
const peak_samples = 32
const rise_samples = 5  // The longest that a wave takes to rise to its first crest.

// An onset is reported no later than this after its time.
pub const max_latency = (peak_samples + rise_samples + 1) * sample_micros

pub type Magnitude = Int where 0 <= it <= 32_768

pub data Onset { time: Int, peak: Magnitude }

pub type Detector {
  threshold: Threshold,
  ring: [u16; ring_size] = [0; ring_size],
  ring_total: Int = 0,
  tick: Size = 0,  // The number of the next sample.
  latest: Onset = Onset { time: 0, peak: 0 },
  samples_to_measure: Size = 0,  // How many more count toward the latest onset's peak.
}

pub fn Detector.new(threshold: Threshold) -> Detector { Detector { threshold } }

// Takes the next millisecond of samples, and reports each onset that's complete.
pub fn Detector.hear(edit self, channel: Channel, report: fn(Onset)) {
  // Nearly every block is only noise. Nothing can start in one, so only its end needs the ring.
  is_idle = @samples_to_measure == 0 and is_quiet(channel, @threshold)
  skipped = if is_idle { block_samples - ring_size } else { 0 }
  @tick += skipped
  for sample in channel[skipped..] {
    if @step(Int(sample).abs()) is some(onset) { report(onset) }
  }
}

simd fn is_quiet(channel: Channel, threshold: Threshold) -> Bool {
  var lowest = i16(0), highest = i16(0)
  for sample in channel {
    (lowest, highest) = (min(lowest, sample), max(highest, sample))
  }

  lowest >= -threshold and highest <= threshold
}

fn Detector.step(edit self, magnitude: Magnitude) -> Onset? {
  trigger = @threshold + 3 * @ring_total / (2 * ring_size)
  if @samples_to_measure == 0 and magnitude > trigger {
    @latest = Onset { time: @time_of_rise(magnitude, trigger / 2), peak: magnitude }
    @samples_to_measure = peak_samples
  }

  @ring_total += magnitude - replace(edit @ring[@tick % ring_size], u16(magnitude))
  @tick += 1
  if @samples_to_measure == 0 { return none }

  @latest.peak = max(@latest.peak, magnitude)
  @samples_to_measure -= 1
  if @samples_to_measure == 0 { @latest } else { none }
}

// A faint wave reaches the trigger later than a loud one. So this follows the slope back through
// the ring to where it passed the lower level `foot`, and interpolates between the samples there.
fn Detector.time_of_rise(self, magnitude: Magnitude, foot: Int) -> Int {
  var later: Int = magnitude, time = @tick * sample_micros
  for back in 1..=rise_samples {
    earlier = Int(@ring[(@tick - back).floor_mod(ring_size)])
    if earlier >= later { break }
    if earlier <= foot {
      return time - sample_micros * (later - foot) / (later - earlier)
    }

    later = earlier
    time -= sample_micros
  }

  time
}
