// Wires the four detectors to the controller.
import ./cabinet { Row, Sensor, before_game, sensor_count }
import ./controller { Controller, Ruling }
import ./detector { Detector }
import ./echoes { Edges }
import ./feed { Feed, capacity }
import ./gaps { Gap }
import ./locate { Locator }

// The detectors may each run ahead, so what they find waits here for its turn.
pub type Listener {
  detectors: [Detector; sensor_count],
  feeds: [Feed; sensor_count],
  pub readonly controller: Controller,
  decided: Int = before_game,  // The latest time that a verdict has been asked for.
}
  // The controller has had exactly the onsets that have left the queues.
  claim every sensor in 0..sensor_count { @controller.heard[sensor] == @feeds[sensor].taken() }
  // The rest are all later.
  claim every sensor in 0..sensor_count {
    @feeds[sensor].is_after(@controller.latest[sensor])
      and @feeds[sensor].is_known_from(@controller.now)
  }
  claim @controller.now <= @decided
  claim every sensor in 0..sensor_count { is_ahead(@detectors[sensor], @feeds[sensor]) }

// Whether all that the detector has yet to report comes after all that the feed has had.
spec fn is_ahead(detector: Detector, feed: Feed) -> Bool {
  feed.latest_time < detector.earliest_time() and feed.latest_known <= detector.earliest_known()
}

pub fn Listener.new(locator: Locator, edges: Edges) -> Listener {
  Listener {
    detectors: [Detector(locator.cabinet.sensitivity(), before_game); sensor_count],
    feeds: [Feed(before_game); sensor_count],
    controller: Controller(locator, edges, before_game),
  }
}

// Forgets all that it has heard, and listens for the onsets that come after this time.
pub fn Listener.restart(edit self, after: Int) {
  claim @controller.is_done_up_to(after)
  claim @controller.locator.cabinet == old @controller.locator.cabinet

  @detectors = [Detector(@controller.locator.cabinet.sensitivity(), after); sensor_count]
  for edit feed in @feeds { feed.restart(after) }
  @controller = Controller(@controller.locator, @controller.edges, after)
  @decided = after
}

// Rows that the sensor's detector has already had are ignored.
pub simd fn Listener.hear(edit self, sensor: Sensor, rows: [Row]) {
  claim Detector.hear.calls.size <= rows.size
  claim never allocates
  claim terminates

  var detector = @detectors[sensor]
  for row in rows {
    invariant is_ahead(detector, @feeds[sensor])

    if row.number < detector.next_row { continue }
    if detector.hear(row) is some(detection) { @feeds[sensor].add(detection, @decided) }
  }

  @detectors[sensor] = detector
}

// Hears a sensor up to a time that's within a row. The whole row is still to be heard.
pub fn Listener.glimpse(edit self, sensor: Sensor, row: Row, until: Int) {
  claim never allocates
  claim terminates

  edit detector = @detectors[sensor]
  if row.number < detector.next_row { return }
  if detector.glimpse(row, until) is some(detection) { @feeds[sensor].add(detection, @decided) }
}

// Returns the next verdict, if it's given by `until`. Every sensor must have been heard that far,
// which `hear` checks. `gaps` has a recording's recent ones.
pub fn Listener.decide(edit self, until: Int, gaps: [Gap] = []) -> Ruling? {
  claim @controller.follows(old @controller)
  claim if result is some(ruling) {
    ruling.is_sound(@controller.locator.cabinet)
      and @controller.has_spent(ruling, old @controller)
      and @controller.now <= until
  }

  // It's none only once every onset that's known by then is handed over, and every verdict given.
  claim if result is none {
    @controller.owes_nothing_before(until + 1)
      and every sensor in 0..sensor_count { @feeds[sensor].is_known_from(until + 1) }
  }

  claim Controller.hear.calls.size <= sensor_count * capacity
  claim Locator.locate.calls.size <= 64
  claim never allocates
  claim terminates

  @decided = max(@decided, until)
  while next_in_line(@feeds) is some((sensor, known_at)) and known_at <= until {
    decreases backlog(@feeds)
    invariant Controller.hear.calls.size + backlog(@feeds) <= sensor_count * capacity
    invariant Locator.locate.calls.size == 0

    if known_at > @controller.now and @controller.next_verdict(known_at - 1, gaps) is some(ruling) {
      return ruling
    }

    @controller.hear(sensor, @feeds[sensor].take_next(), gaps)
  }

  @controller.next_verdict(until, gaps)
}

// Whether a new listener could take over from the time that's been decided.
pub fn Listener.is_at_rest(self) -> Bool {
  next_in_line(@feeds) is none and @controller.is_at_rest(@decided)
}

spec fn backlog(feeds: [Feed; sensor_count]) -> Int {
  feeds[0].size() + feeds[1].size() + feeds[2].size() + feeds[3].size()
}

// The sensor whose onset was known first, and when. Of those in one block, it's the first sensor.
inline fn next_in_line(feeds: [Feed; sensor_count]) -> (Sensor, Int)? {
  claim if result is some((sensor, known_at)) { feeds[sensor].peek()?.known_at == known_at }
  claim every sensor in 0..sensor_count {
    if feeds[sensor].peek() is some(detection) {
      result is some((_, known_at)) and known_at <= detection.known_at
    }
  }

  var next: (Sensor, Int)? = none
  for sensor, feed in feeds {
    detection = feed.peek() else continue
    if next is some((_, known_at)) and known_at <= detection.known_at { continue }
    next = (sensor, detection.known_at)
  }

  next
}
