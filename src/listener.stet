// Wires the four detectors to the controller.
import ./cabinet { Row, Sensor, sensor_count }
import ./controller { Controller, Ruling }
import ./detector { Detector }
import ./dispatcher { Dispatcher }
import ./echoes { Edges }
import ./feed { Feed, capacity }
import ./gaps { Gap }
import ./locate { Locator }

pub type Listener { detectors: [Detector; sensor_count], pub readonly dispatcher: Dispatcher }
  claim every sensor in 0..sensor_count { is_ahead(@detectors[sensor], @dispatcher.feeds[sensor]) }

// Whether all that the detector has yet to report comes after all that the feed has had.
spec fn is_ahead(detector: Detector, feed: Feed) -> Bool {
  feed.latest_time < detector.earliest_time() and feed.latest_known <= detector.earliest_known()
}

pub fn Listener.new(locator: Locator, edges: Edges) -> Listener {
  Listener {
    detectors: [Detector(locator.cabinet.sensitivity()); sensor_count],
    dispatcher: Dispatcher(locator, edges),
  }
}

// Forgets all that it has heard, and listens for the onsets that come after this time.
pub fn Listener.restart(edit self, after: Int) {
  claim @dispatcher.controller.is_done_up_to(after)
  claim @dispatcher.controller.locator.cabinet == old @dispatcher.controller.locator.cabinet

  sensitivity = @dispatcher.controller.locator.cabinet.sensitivity()
  @detectors = [Detector(sensitivity, after); sensor_count]
  @dispatcher.restart(after)
}

// Rows that the sensor's detector has already had are ignored.
pub simd fn Listener.hear(edit self, sensor: Sensor, rows: [Row]) {
  claim Detector.hear.calls.size <= rows.size
  claim never allocates
  claim terminates

  var detector = @detectors[sensor]
  for row in rows {
    invariant is_ahead(detector, @dispatcher.feeds[sensor])

    if row.number < detector.next_row { continue }
    if detector.hear(row) is some(detection) { @dispatcher.add(sensor, detection) }
  }

  @detectors[sensor] = detector
}

// Hears a sensor up to a time that's within a row. The whole row is still to be heard.
pub fn Listener.glimpse(edit self, sensor: Sensor, row: Row, until: Int) {
  claim never allocates
  claim terminates

  edit detector = @detectors[sensor]
  if row.number < detector.next_row { return }
  if detector.glimpse(row, until) is some(detection) { @dispatcher.add(sensor, detection) }
}

// Returns the next verdict, if it's given by `until`. Every sensor must have been heard that far,
// which `hear` checks. `gaps` has a recording's recent ones.
pub fn Listener.decide(edit self, until: Int, gaps: [Gap] = []) -> Ruling? {
  claim @dispatcher.has_answered(result, until, old @dispatcher)
  claim Controller.hear.calls.size <= sensor_count * capacity
  claim Locator.locate.calls.size <= 64
  claim never allocates
  claim terminates

  @dispatcher.decide(until, gaps)
}
