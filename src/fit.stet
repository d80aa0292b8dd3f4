// Fits a wall's settings to taps at known places.
import ./cabinet { Cabinet, Percent, Point, Threshold, row_micros, row_samples, sensor_count }
import ./detector { Onset }
import ./taps { Tap, energy }
import ./vibration { Acoustics, Strike, Wall, ring_micros }

// A tap that every sensor heard, with its place and each one's first onset.
pub data Placed { place: Point, direct: [Onset; sensor_count], tap: read Tap }

// An onset is timed where its wave passes half the threshold. That's about this many microseconds
// late for a wave that only just passes the threshold, and less for a louder one.
const faint_lateness = 12.0

// When the wave reached each sensor. Going by the onsets alone would make the wall seem slow, since
// the far sensors' are fainter.
fn Placed.arrivals(self, threshold: Threshold) -> List<F64> {
  @direct.map(onset => {
    F64(onset.time) - faint_lateness * (F64(threshold) / F64(onset.crest)).sqrt()
  })
}

fn Placed.distances(self, sensors: [Point; sensor_count]) -> List<F64> {
  sensors.map(sensor => sensor.distance(@place))
}

fn mean(numbers: [F64]) -> F64 { numbers.sum() / F64(numbers.size) }

pub data SpeedFit {
  speed: Size?,    // It's none if the far sensors heard the taps no later than the near ones.
  is_loose: Bool,  // Whether the distances explain less than half of how the times differ.
}

// The least-squares fit of the times to the distances, in which each tap has a moment of its own.
pub fn speed(sensors: [Point; sensor_count], threshold: Threshold, taps: [Placed]) -> SpeedFit {
  var products = 0.0, distance_squares = 0.0, time_squares = 0.0
  for tap in taps {
    (distances, arrivals) = (tap.distances(sensors), tap.arrivals(threshold))
    for sensor in 0..sensor_count {
      (farther, later) = (distances[sensor] - mean(distances), arrivals[sensor] - mean(arrivals))
      products += farther * later
      distance_squares += farther * farther
      time_squares += later * later
    }
  }

  if products <= 0.0 { return SpeedFit { speed: none, is_loose: true } }
  SpeedFit {
    speed: (1000.0 * distance_squares / products).round().to_int(0, 1 << 56),
    is_loose: 2.0 * products * products < distance_squares * time_squares,
  }
}

const trial_force = 10  // It's soft enough not to clip. How hard the real tap was doesn't matter.

// Loudness is compared over this many rows at a time. That's several swings of the ringing, so a
// real sensor's needn't be the model's, and a real echo needn't be exactly on time.
const span_rows = 4

// The rows up to this long after a sensor's first onset are compared as one span. If spans cut
// through the direct wave, an error of a microsecond in its time would outweigh a weak echo.
const direct_micros = 200

// The echo at which the simulated wall sounds most like the taps. This goes by the samples, since
// faint or merged echoes make no onsets of their own.
pub fn echo(cabinet: Cabinet, noise: Size, taps: [Placed]) -> Percent {
  var best = likest(cabinet, noise, taps, [0, 20, 40, 60, 80, 100])
  for step in [10, 5, 3, 2, 1] {
    best = likest(cabinet, noise, taps, [best, best - step, best + step])
  }

  best
}

fn likest(cabinet: Cabinet, noise: Size, taps: [Placed], numbers: [Int]) -> Percent {
  echoes = numbers.filter_map(number => Percent.of(number))
  scores = echoes.map(trial => {
    taps.sum(tap => tap.likeness(Cabinet { ..cabinet, echo: trial }, noise))
  })

  echoes[scores.find_max_by(score => score) else panic("one of them is an echo")]
}

// How alike the tap and a simulated one are in the way that their loudness rises and falls, for as
// long as a verdict waits. Each sensor adds up to 1, whatever its gain.
fn Placed.likeness(self, cabinet: Cabinet, noise: Size) -> F64 {
  flight = mean(@distances(cabinet.sensors)) * 1000.0 / F64(cabinet.speed)
  arrival = mean(@arrivals(cabinet.threshold))
  moment = (arrival - flight).round().to_int() else panic("it's finite")
  var wall = Wall(cabinet, Acoustics { noise: 0 }, [Strike(moment, :ball(@place), trial_force)])

  Tap { start, first_row, energies, .. } = @tap
  end = min(first_row + energies.size, (start + 2 * cabinet.crossing() + ring_micros) / row_micros)
  var total = 0.0
  for sensor, rows in wall.rows(first_row, max(end, first_row)) {
    var pairs = List<(Int, Int)>(), direct_rows = 0
    for at, row in rows {
      // A clipped row says nothing of how loud it was.
      if energies[at][sensor] is some(heard) and energy(row) is some(simulated) {
        pairs.push((heard, simulated))
        direct_rows += Int(row.number * row_micros < @direct[sensor].time + direct_micros)
      }
    }

    total += squared_correlation(pairs, direct_rows, hiss: row_samples * noise * noise)
  }

  total
}

// That's between the two loudnesses in each span, given the heard and the simulated energy in each
// row. The simulated ones are first made as loud, with the energy `hiss` that noise gives a row.
fn squared_correlation(pairs: [(Int, Int)], direct_rows: Size, hiss: Int) -> F64 {
  gain = F64(max(pairs.sum(pair => pair.0 - hiss), 1)) / F64(max(pairs.sum(pair => pair.1), 1))
  var spans: List<[(Int, Int)]> = [pairs[..direct_rows]]
  for end in direct_rows + span_rows..=pairs.size { spans.push(pairs[end - span_rows..end]) }

  var products = 0.0, heard_total = 0.0, simulated_total = 0.0
  for span in spans {
    heard = F64(span.sum(pair => pair.0))
    simulated = gain * F64(span.sum(pair => pair.1)) + F64(span.size * hiss)
    products += (heard * simulated).sqrt()
    heard_total += heard
    simulated_total += simulated
  }

  if products == 0.0 { 0.0 } else { products * products / (heard_total * simulated_total) }
}
