// Finds the noise and the taps in a recording that was made for calibration.
//
// It reads the recording once and keeps only a little of each tap, so that may be a long pipe.
import ./cabinet { Row, Sensitivity, Sensor, row_micros, sensor_count }
import ./detector { Detection, Detector, Onset, max_latency }
import ./levels { Gauge, Levels, samples_before, still_micros }
import ./recording { Batch }

const tap_gap = 15_000  // An onset that follows this long with none begins a tap.

// No ball's echoes go on for half this long, so later onsets needn't be kept.
const longest_tap = 200_000

// A tap's rows go back far enough for its first onset, and end before the next tap can begin.
const lead_rows = 8
const tap_rows = tap_gap / row_micros

pub type Heard { pub readonly sensor: Sensor, pub readonly detection: Detection }
  claim @detection.is_prompt()

// Each sensor's `energy` in one row.
pub type Energies = [Int?; sensor_count]

pub data Tap {
  start: Int,  // The time of its first onset,
  end: Int,    // and of its last.
  firsts: [Onset?; sensor_count] = [none; sensor_count],
  onsets: List<Heard> = [],  // In order of time. They're all here unless it drags on.
  first_row: Size,
  energies: List<Energies>,
}

pub fn Tap.drags_on(self) -> Bool { @end - @start > longest_tap }

// The sum of a row's squared departures from this level, unless one may have been clipped, either
// by the converter or as the level was taken off.
pub fn energy(row: Row, level: Int = 0) -> Int? {
  if row.samples.any(sample => max((sample + level).abs(), Int(sample).abs()) >= 32_767) {
    return none
  }

  row.samples.sum(sample => Int(sample) * Int(sample))
}

pub data Tapping {
  noise: Size,
  count: Size,      // How many taps there were.
  taps: List<Tap>,  // The first of them.
  until: Int,       // When the recording ended.
}

// Keeps up to `wanted` taps. The detectors' sensitivity depends on the noise that's measured.
pub fn listen<E>(
  next: fn() -> Batch? fails E,
  wanted: Size,
  sensitivity_for: fn(Size) -> Sensitivity,
) -> Tapping fails E {
  var still = List<Batch>()
  while still.size * row_micros < still_micros and next() is some(batch) { still.push(batch) }

  noise = noise_of(still)
  sensitivity = sensitivity_for(noise)
  var gauge = Gauge(sensitivity.noise_peak)
  var finder = Finder { detectors: [Detector(sensitivity); sensor_count], wanted }
  for batch in still {
    gauge.pass(batch, (heard, levels) => finder.hear(heard, levels))
  }

  while next() is some(batch) {
    gauge.pass(batch, (heard, levels) => finder.hear(heard, levels))
  }

  finder.settle(Int.max_value())
  Tapping { noise, count: finder.count, taps: finder.taps, until: finder.until }
}

// The root mean square of the noisiest sensor's first samples about their own mean, to the nearest
// whole number.
fn noise_of(still: [Batch]) -> Size {
  until = min((still.last() else return 0).until, still_micros)
  var noise = 0
  for sensor in 0..sensor_count {
    samples = samples_before(until, still, sensor)
    scatter = samples.size * samples.sum(sample => sample * sample) - samples.sum().pow(2)
    noise = max(noise, ((4 * scatter / samples.size.pow(2)).isqrt() + 1) / 2)
  }

  noise
}

type Finder {
  detectors: [Detector; sensor_count],
  wanted: Size,
  until: Int = 0,
  recent: Deque<Energies> = Deque(),  // Those of the latest rows.
  unsettled: List<Heard> = [],        // Another sensor may yet report an earlier onset than these.
  latest: Int? = none,                // The time of the latest settled onset.
  count: Size = 0,
  taps: List<Tap> = [],
}

fn Finder.hear(edit self, batch: Batch, levels: Levels) {
  var energies: Energies = [none; sensor_count]
  for sensor, row in batch.rows {
    energies[sensor] = energy(row, levels[sensor])
    detection = onset_in(row, edit @detectors[sensor]) else continue
    @unsettled.push(Heard { sensor, detection })
  }

  if edit @taps.last() is some(tap) and tap.energies.size < tap_rows { tap.energies.push(energies) }
  if @recent.size == lead_rows { _ = @recent.pop_front() }
  @recent.push_back(energies)
  @until = batch.until
  @settle(@until - max_latency)
}

simd fn onset_in(row: Row, edit detector: Detector) -> Detection? {
  claim if result is some(detection) { detection.is_prompt() }

  if row.number < detector.next_row { panic("a recording with no gaps has each row once") }
  detector.hear(row)
}

// Adds the onsets that came before this time to their taps.
fn Finder.settle(edit self, before: Int) {
  @unsettled.sort_by(heard => heard.detection.onset.time)
  while @unsettled.first() is some(heard) and heard.detection.onset.time < before {
    @add(@unsettled.remove(0))
  }
}

fn Finder.add(edit self, heard: Heard) {
  onset = heard.detection.onset
  if @latest.map(time => onset.time - time >= tap_gap) else true {
    @count += 1
    if @count <= @wanted {
      first_row = @until.ceil_div(row_micros) - @recent.size
      energies = @recent.map(row => row)
      @taps.push(Tap { start: onset.time, end: onset.time, first_row, energies })
    }
  }

  @latest = onset.time
  edit tap = @taps.get(@count - 1) else return
  tap.end = onset.time
  tap.firsts[heard.sensor] = tap.firsts[heard.sensor] else onset
  if not tap.drags_on() { tap.onsets.push(heard) }
}
