// Wires the four detectors to the controller.
import ./cabinet { Row, Sensor, before_game, sensor_count }
import ./controller { Controller, Ruling }
import ./echoes { Edges }
import ./feed { Feed }
import ./locate { Locator }

// The detectors may each run ahead, so what they find waits here for its turn.
pub type Listener {
  locator: read Locator,
  edges: read Edges,
  feeds: [Feed; sensor_count],
  controller: Controller,
  decided: Int = before_game,  // The latest time that a verdict has been asked for.
}

pub fn Listener.new(locator: Locator, edges: Edges) -> Listener {
  Listener {
    locator,
    edges,
    feeds: [Feed(locator.cabinet, before_game); sensor_count],
    controller: Controller(locator, edges, before_game),
  }
}

// Forgets all that it has heard, and listens for the onsets that come after this time.
pub fn Listener.restart(edit self, after: Int) {
  for edit feed in @feeds { feed.restart(@locator.cabinet, after) }
  @controller = Controller(@locator, @edges, after)
  @decided = after
}

// Rows that the sensor's detector has already had are ignored.
pub fn Listener.hear(edit self, sensor: Sensor, rows: [Row]) {
  claim never allocates
  claim terminates

  @feeds[sensor].hear(rows, @decided)
}

// Returns the next verdict, if it's given by `until`. Every sensor must have been heard that far,
// which `hear` checks.
pub fn Listener.decide(edit self, until: Int) -> Ruling? {
  claim never allocates

  @decided = max(@decided, until)
  while next_in_line(@feeds) is some((sensor, known_at)) and known_at <= until {
    if known_at > @controller.now and @controller.next_verdict(known_at - 1) is some(ruling) {
      return ruling
    }

    @controller.hear(sensor, @feeds[sensor].take_next())
  }

  @controller.next_verdict(until)
}

// Whether a new listener could take over from the time that's been decided.
pub fn Listener.is_at_rest(self) -> Bool {
  next_in_line(@feeds) is none and @controller.is_at_rest(@decided)
}

// The sensor whose onset was known first, and when. Of those in one block, it's the first sensor.
inline fn next_in_line(feeds: [Feed; sensor_count]) -> (Sensor, Int)? {
  var next: (Sensor, Int)? = none
  for sensor, feed in feeds {
    detection = feed.peek() else continue
    if next is some((_, known_at)) and known_at <= detection.known_at { continue }
    next = (sensor, detection.known_at)
  }

  next
}
