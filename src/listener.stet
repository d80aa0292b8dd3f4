// Wires the four detectors to the controller.
import ./cabinet { Row, Sensor, block_micros, sensor_count }
import ./controller { Controller, Verdict }
import ./detector { Detection, Detector }
import ./echoes { Edges }
import ./locate { Locator }

// The detectors may each run ahead, so what they find waits here for its turn.
pub type Listener {
  locator: read Locator,
  edges: read Edges,
  detectors: [Detector; sensor_count],
  detections: [List<Detection>; sensor_count] = [[], [], [], []],
  controller: Controller,
}

pub fn Listener.new(locator: Locator, edges: Edges) -> Listener {
  Listener {
    locator,
    edges,
    detectors: [Detector(locator.cabinet); sensor_count],
    controller: Controller(locator, edges),
  }
}

// Forgets all that it has heard.
pub fn Listener.restart(edit self) {
  @detectors = [Detector(@locator.cabinet); sensor_count]
  for edit waiting in @detections { waiting.clear() }
  @controller = Controller(@locator, @edges)
}

// Rows that the sensor's detector has already had are ignored.
pub simd fn Listener.hear(edit self, sensor: Sensor, rows: [Row]) {
  var detector = @detectors[sensor]
  for row in rows {
    if row.number < detector.next_row { continue }
    if detector.hear(row) is some(detection) { @detections[sensor].push(detection) }
  }

  @detectors[sensor] = detector
}

// Passes each verdict that's given by `until` to `announce`, with its time. Every sensor must have
// been heard that far.
pub fn Listener.decide(edit self, until: Int, announce: fn(Int, Verdict)) {
  var taken: [Size; sensor_count] = [0; sensor_count]
  loop {
    // The order is by block and then by sensor, so one number holds both.
    var next = Int.max_value()
    for sensor, waiting in @detections {
      if waiting.get(taken[sensor]) is some(detection) {
        next = min(next, detection.known_at * sensor_count + sensor)
      }
    }

    (known_at, sensor) = (next / sensor_count, next % sensor_count)
    if known_at > @controller.now {
      while @controller.next_verdict(min(known_at - block_micros, until)) is some(verdict) {
        announce(@controller.now, verdict)
      }
    }

    if known_at > until { break }
    @controller.hear(sensor, @detections[sensor][taken[sensor]])
    taken[sensor] += 1
  }

  for sensor, edit waiting in @detections { waiting.remove_range(0, taken[sensor]) }
}
