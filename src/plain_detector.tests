// The plain version of the detector, which takes one sample at a time.
import ./cabinet { Cabinet, Magnitude, Threshold, block_micros, sample_micros, sensor_count }
import ./detector { Onset }
import ./fixtures { recording }
import ./vibration { Acoustics, Strike, Wall }

const ring_size = 16
const peak_samples = 32
const rise_samples = 5
const max_stir_gap = 256
const stir_lead = 24

pub type PlainDetector {
  threshold: Threshold,
  noise_peak: Magnitude,
  stir: List<Size> = [],  // The tick of each sample in the stir that's going on.
  ring: [u16; ring_size] = [0; ring_size],
  ring_total: Int = 0,
  tick: Size = 0,
  latest: Onset = Onset { time: 0, peak: 0 },
  samples_to_measure: Size = 0,
}

pub fn PlainDetector.new(cabinet: Cabinet) -> PlainDetector {
  PlainDetector { threshold: cabinet.threshold, noise_peak: cabinet.noise_peak }
}

pub fn PlainDetector.step(edit self, magnitude: Magnitude) -> Onset? {
  if @stir.last() is some(last) and @tick - last > max_stir_gap { @stir.clear() }
  if magnitude > @threshold and magnitude > @noise_peak { @stir.push(@tick) }

  trigger = @threshold + 3 * @ring_total / (2 * ring_size)
  if @samples_to_measure == 0 and magnitude > trigger {
    time = @time_of_rise(magnitude, trigger / 2)
    follows_stir = @stir.any(tick => time - tick * sample_micros > stir_lead)
    @latest = Onset { time, peak: magnitude, follows_stir }
    @samples_to_measure = peak_samples
  }

  @ring_total += magnitude - replace(edit @ring[@tick % ring_size], u16(magnitude))
  @tick += 1
  if @samples_to_measure == 0 { return none }

  @latest.peak = max(@latest.peak, magnitude)
  if peak_samples - @samples_to_measure <= rise_samples { @latest.crest = @latest.peak }
  @samples_to_measure -= 1
  if @samples_to_measure == 0 { @latest } else { none }
}

fn PlainDetector.time_of_rise(self, magnitude: Magnitude, foot: Int) -> Int {
  var later: Int = magnitude, time = @tick * sample_micros
  for back in 1..=rise_samples {
    earlier = Int(@ring[(@tick - back).floor_mod(ring_size)])
    if earlier >= later { break }
    if earlier <= foot {
      return time - sample_micros * (later - foot) / (later - earlier)
    }

    later = earlier
    time -= sample_micros
  }

  time
}

// Each sensor's onsets, until there's been time for a verdict on the strike.
pub fn plain_onsets(cabinet: Cabinet, acoustics: Acoustics, strike: Strike) -> List<List<Onset>> {
  milliseconds = (strike.moment + 3 * cabinet.crossing()) / block_micros + 2
  List.filled_by(sensor_count, sensor => {
    var detector = PlainDetector(cabinet)
    samples = recording(Wall(cabinet, acoustics, [strike]), sensor, milliseconds)
    samples.filter_map(sample => detector.step(Int(sample).abs()))
  })
}
