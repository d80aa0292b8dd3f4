// Wires the four detectors to the controller.
import ./cabinet { Row, Sensor, block_micros, sensor_count }
import ./controller { Controller, Verdict }
import ./echoes { Edges }
import ./feed { Feed }
import ./locate { Locator }

// The detectors may each run ahead, so what they find waits here for its turn.
pub type Listener {
  locator: read Locator,
  edges: read Edges,
  feeds: [Feed; sensor_count],
  controller: Controller,
  decided: Int = 0,  // The latest time that verdicts have been asked for.
}

pub fn Listener.new(locator: Locator, edges: Edges) -> Listener {
  Listener {
    locator,
    edges,
    feeds: [Feed(locator.cabinet); sensor_count],
    controller: Controller(locator, edges),
  }
}

// Forgets all that it has heard.
pub fn Listener.restart(edit self) {
  for edit feed in @feeds { feed.restart(@locator.cabinet) }
  @decided = 0
  @controller = Controller(@locator, @edges)
}

// Rows that the sensor's detector has already had are ignored.
pub fn Listener.hear(edit self, sensor: Sensor, rows: [Row]) {
  claim never allocates
  claim terminates

  @feeds[sensor].hear(rows, @decided)
}

// Passes each verdict that's given by `until` to `announce`, with its time. Every sensor must have
// been heard that far.
pub fn Listener.decide(edit self, until: Int, announce: fn(Int, Verdict)) {
  @decided = max(@decided, until)
  loop {
    // The order is by block and then by sensor, so one number holds both.
    var next = Int.max_value()
    for sensor, feed in @feeds {
      if feed.peek() is some(detection) {
        next = min(next, detection.known_at * sensor_count + sensor)
      }
    }

    (known_at, sensor) = (next / sensor_count, next % sensor_count)
    if known_at > @controller.now {
      while @controller.next_verdict(min(known_at - block_micros, until)) is some(verdict) {
        announce(@controller.now, verdict)
      }
    }

    if known_at > until { break }
    @controller.hear(sensor, @feeds[sensor].take_next())
  }
}
