// The plain version of the detector, which takes one sample at a time.
import ./cabinet { Magnitude, Threshold, sample_micros }
import ./detector { Onset }

const ring_size = 16
const peak_samples = 32
const rise_samples = 5

pub type PlainDetector {
  threshold: Threshold,
  ring: [u16; ring_size] = [0; ring_size],
  ring_total: Int = 0,
  tick: Size = 0,
  latest: Onset = Onset { time: 0, peak: 0 },
  samples_to_measure: Size = 0,
}

pub fn PlainDetector.new(threshold: Threshold) -> PlainDetector { PlainDetector { threshold } }

pub fn PlainDetector.step(edit self, magnitude: Magnitude) -> Onset? {
  trigger = @threshold + 3 * @ring_total / (2 * ring_size)
  if @samples_to_measure == 0 and magnitude > trigger {
    @latest = Onset { time: @time_of_rise(magnitude, trigger / 2), peak: magnitude }
    @samples_to_measure = peak_samples
  }

  @ring_total += magnitude - replace(edit @ring[@tick % ring_size], u16(magnitude))
  @tick += 1
  if @samples_to_measure == 0 { return none }

  @latest.peak = max(@latest.peak, magnitude)
  @samples_to_measure -= 1
  if @samples_to_measure == 0 { @latest } else { none }
}

fn PlainDetector.time_of_rise(self, magnitude: Magnitude, foot: Int) -> Int {
  var later: Int = magnitude, time = @tick * sample_micros
  for back in 1..=rise_samples {
    earlier = Int(@ring[(@tick - back).floor_mod(ring_size)])
    if earlier >= later { break }
    if earlier <= foot {
      return time - sample_micros * (later - foot) / (later - earlier)
    }

    later = earlier
    time -= sample_micros
  }

  time
}
