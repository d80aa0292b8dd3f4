// Measures a real wall's settings from taps at known places, or says why it can't.
import ./cabinet { Cabinet, Percent, Point, Sensor, sensor_count }
import ./controller { Verdict }
import ./detector { Onset }
import ./dispatcher { Dispatcher }
import ./echoes { Edges }
import ./fit { Placed }
import ./locate { Locator }
import ./recording { Batch }
import ./scene { Blueprint, Draft, Settings }
import ./taps { Heard, Tap, Tapping, listen }
import ./vibration { max_noise }

const max_error = 60  // A tap has to be located within this many millimeters of its place.

// If the taps don't fit with the echo that's measured, it may be off by one of these.
const echo_errors = [1, -1, 3, -3, 10, -10]

// These are in the order in which they're looked for.
pub type Refusal =
  | miscounted(taps: Size, throws: Size)
  | missed(sensor: Sensor, tap: Size)
  | too_central
  | too_noisy(Size)
  | impossible_speed(speed: Size, why: Text, is_loose: Bool)
  | misplaced

const misplaced_message =
  "the taps don't fit their places. Check the cables, and the order of the throws"

pub Refusal is Shown {
  fn text(self) -> Text {
    match self {
      :miscounted(taps, throws) => "heard {counted(taps, "tap")}, and the scene has "
        + "{counted(throws, "throw")}. Each tap needs a throw at its place"
      :missed(sensor, tap) => "sensor {sensor + 1} missed tap {tap + 1}"
      :too_central => "the taps are too near the center. Tap toward the corners"
      :too_noisy(noise) => "no scene could have noise {noise}, as the most is {max_noise}. "
        + "Record 5 ms of stillness first"
      :impossible_speed(speed, why, is_loose) => {
        doubt = if is_loose { ". Also, {misplaced_message}" } else { "" }
        "no scene could have speed {speed} on this wall: {why}{doubt}"
      }
      :misplaced => misplaced_message
    }
  }
}

// A scene writes its numbers with no commas, so this does too.
fn counted(count: Size, noun: Str) -> Text {
  "{count} {noun}" + if count == 1 { "" } else { "s" }
}

// A scene's cabinet, whose settings are yet to be measured, and where it's to be tapped.
pub type Plan { blueprint: Blueprint, places: List<Point> }

pub fn Plan.new(draft: Draft) -> Plan {
  Plan { blueprint: draft.blueprint(), places: draft.throw_places() }
}

// `next` gives the recording, a batch at a time.
pub fn Plan.calibrate<E>(self, next: fn() -> Batch? fails E) -> Settings fails E | Refusal {
  tapping = listen(next, @places.size, noise => @blueprint.sensitivity(noise))
  placed = @place(tapping)
  if not @places.any(place => is_off_center(@blueprint, place)) { fail Refusal.too_central }
  if tapping.noise > max_noise { fail Refusal.too_noisy(tapping.noise) }

  threshold = @blueprint.sensitivity(tapping.noise).threshold
  fitted = fit.speed(@blueprint.sensors, threshold, placed)
  speed = fitted.speed else fail Refusal.misplaced

  // The echo is measured by trying others on this cabinet.
  settings = Settings { speed, echo: 0, noise: tapping.noise }
  cabinet = @blueprint.cabinet(settings) catch mistake {
    fail Refusal.impossible_speed(speed, mistake.message, fitted.is_loose)
  }

  measured = fit.echo(cabinet, tapping.noise, placed)
  nearby = echo_errors.filter_map(error => Percent.of(measured + error))
  for echo in [measured] + nearby {
    if are_located(Cabinet { ..cabinet, echo }, tapping, @places) {
      return Settings { ..settings, echo }
    }
  }

  fail Refusal.misplaced
}

fn Plan.place(self, tapping: Tapping) -> List<Placed> {
  if @places.is_empty() or tapping.count != @places.size {
    fail Refusal.miscounted(tapping.count, @places.size)
  }

  var placed = List<Placed>()
  for index, tap in tapping.taps {
    var direct = [Onset { time: 0, peak: 0 }; sensor_count]
    for sensor, first in tap.firsts {
      direct[sensor] = first else fail Refusal.missed(sensor, index)
    }

    placed.push(Placed { place: @places[index], direct, tap })
  }

  placed
}

// Whether its distances to the sensors differ by a quarter of the wall's diagonal. That's
// 4 √far ≥ 4 √near + √diagonal, which is squared twice here, so that a tie is exact.
fn is_off_center(wall: Blueprint, place: Point) -> Bool {
  squares = wall.sensors.map(sensor => sensor.squared_distance(place)).sorted()
  (near, far) = (squares[0], squares[sensor_count - 1])
  diagonal = wall.width * wall.width + wall.height * wall.height
  lead = i128(16 * (far - near) - diagonal)
  lead >= 0 and lead * lead >= 64 * i128(near) * i128(diagonal)
}

// Whether playing the recording on this cabinet would make one hit of each tap, near its place,
// and no other call.
fn are_located(cabinet: Cabinet, tapping: Tapping, places: [Point]) -> Bool {
  if tapping.taps.any(tap => tap.drags_on()) { return false }
  verdicts = replay(cabinet, tapping)
  if verdicts.size != places.size { return false }
  for index, tap in tapping.taps {
    :hit(hit) = verdicts[index] else return false
    if not hit.arrivals.all(time => tap.start <= time <= tap.end) { return false }
    if hit.impact.place.squared_distance(places[index]) > max_error * max_error { return false }
  }

  true
}

// The detectors know neither the speed nor the echo, so `play` would find these same onsets.
fn replay(cabinet: Cabinet, tapping: Tapping) -> List<Verdict> {
  (locator, edges) = (Locator(cabinet), Edges(cabinet))
  var dispatcher = Dispatcher(locator, edges), verdicts = List<Verdict>()
  for Heard { sensor, detection } in tapping.taps.flat_map(tap => tap.onsets) {
    // The onsets are in order of time, so all that were known by this one's have been added.
    while dispatcher.decide(detection.onset.time) is some(ruling) { verdicts.push(ruling.verdict) }
    if not dispatcher.feeds[sensor].can_add(detection) { panic("a tap's onsets are in order") }
    dispatcher.add(sensor, detection)
  }

  while dispatcher.decide(tapping.until) is some(ruling) { verdicts.push(ruling.verdict) }
  verdicts
}
