// Fits a wall's settings to taps at known places.
import ./cabinet { Cabinet, Point, sensor_count }
import ./detector { Onset }
import ./taps { Tap }

// A tap that every sensor heard, with its place and each one's first onset.
pub data Placed { place: Point, direct: [Onset; sensor_count], tap: read Tap }

// An onset is timed where its wave passes half the threshold. That's about this many microseconds
// late for a wave that only just passes the threshold, and less for a louder one.
const faint_lateness = 12.0

// When the wave reached each sensor. Going by the onsets alone would make the wall seem slow, since
// the far sensors' are fainter.
fn Placed.arrivals(self, cabinet: Cabinet) -> List<F64> {
  @direct.map(onset => {
    F64(onset.time) - faint_lateness * (F64(cabinet.threshold) / F64(onset.crest)).sqrt()
  })
}

fn Placed.distances(self, cabinet: Cabinet) -> List<F64> {
  cabinet.sensors.map(sensor => sensor.distance(@place))
}

fn mean(numbers: [F64]) -> F64 { numbers.sum() / F64(numbers.size) }

pub data SpeedFit {
  speed: Size?,    // It's none if the far sensors heard the taps no later than the near ones.
  is_loose: Bool,  // Whether the distances explain less than half of how the times differ.
}

// The least-squares fit of the times to the distances, in which each tap has a moment of its own.
pub fn speed(cabinet: Cabinet, taps: [Placed]) -> SpeedFit {
  var products = 0.0, distance_squares = 0.0, time_squares = 0.0
  for tap in taps {
    (distances, arrivals) = (tap.distances(cabinet), tap.arrivals(cabinet))
    for sensor in 0..sensor_count {
      (farther, later) = (distances[sensor] - mean(distances), arrivals[sensor] - mean(arrivals))
      products += farther * later
      distance_squares += farther * farther
      time_squares += later * later
    }
  }

  if products <= 0.0 { return SpeedFit { speed: none, is_loose: true } }
  SpeedFit {
    speed: (1000.0 * distance_squares / products).round().to_int(0, 1 << 56),
    is_loose: 2.0 * products * products < distance_squares * time_squares,
  }
}
