// Hands the four sensors' onsets to the controller, in order of block and then of sensor, and asks
// for the verdicts that fall due between them.
import ./cabinet { Sensor, before_game, sensor_count }
import ./controller { Controller, Ruling }
import ./detector { Detection }
import ./echoes { Edges }
import ./feed { Feed, capacity }
import ./gaps { Gap }
import ./locate { Locator }

// The sensors may each run ahead, so their onsets wait here for their turn.
pub type Dispatcher {
  pub readonly feeds: [Feed; sensor_count],
  pub readonly controller: Controller,
  decided: Int = before_game,  // The latest time that a verdict has been asked for.
}
  // The controller has had exactly the onsets that have left the queues.
  claim every sensor in 0..sensor_count { @controller.heard[sensor] == @feeds[sensor].taken() }
  // The rest are all later.
  claim every sensor in 0..sensor_count {
    @feeds[sensor].is_after(@controller.latest[sensor])
      and @feeds[sensor].is_known_from(@controller.now)
  }
  claim @controller.now <= @decided

pub fn Dispatcher.new(locator: Locator, edges: Edges) -> Dispatcher {
  Dispatcher {
    feeds: [Feed(before_game); sensor_count],
    controller: Controller(locator, edges, before_game),
  }
}

// Forgets all that it has had, and takes the onsets that come after this time.
pub fn Dispatcher.restart(edit self, after: Int) {
  for edit feed in @feeds { feed.restart(after) }
  @controller = Controller(@controller.locator, @controller.edges, after)
  @decided = after
}

// Takes a sensor's next onset. It panics if that was known by a time that's been decided.
pub inline fn Dispatcher.add(edit self, sensor: Sensor, detection: Detection) {
  proved require detection.is_prompt() and @feeds[sensor].can_add(detection)

  @feeds[sensor].add(detection, @decided)
}

// Returns the next verdict, if it's given by `until`. Every onset that's known by then must have
// been added, which `add` checks. `gaps` has a recording's recent ones.
pub fn Dispatcher.decide(edit self, until: Int, gaps: [Gap] = []) -> Ruling? {
  claim @has_answered(result, until, old self)
  claim Controller.hear.calls.size <= sensor_count * capacity
  claim Locator.locate.calls.size <= 64
  claim never allocates
  claim terminates

  @decided = max(@decided, until)
  while next_in_line(@feeds) is some((sensor, known_at)) and known_at <= until {
    decreases backlog(@feeds)
    invariant Controller.hear.calls.size + backlog(@feeds) <= sensor_count * capacity
    invariant Locator.locate.calls.size == 0

    if known_at > @controller.now and @controller.next_verdict(known_at - 1, gaps) is some(ruling) {
      return ruling
    }

    @controller.hear(sensor, @feeds[sensor].take_next(), gaps)
  }

  @controller.next_verdict(until, gaps)
}

// Whether this is a sound answer from `decide`, which was asked in an earlier state. It's none only
// once every onset that's known by `until` is handed over, and every verdict given.
pub spec fn Dispatcher.has_answered(
  self,
  answer: Ruling?,
  until: Int,
  earlier: Dispatcher,
) -> Bool {
  @controller.follows(earlier.controller)
    and if answer is some(ruling) {
      ruling.is_sound(@controller.locator.cabinet)
        and @controller.has_spent(ruling, earlier.controller)
        and @controller.now <= until
    } else {
      @controller.owes_nothing_before(until + 1)
        and every sensor in 0..sensor_count { @feeds[sensor].is_known_from(until + 1) }
    }
}

// Whether a new dispatcher could take over from the time that's been decided.
pub fn Dispatcher.is_at_rest(self) -> Bool {
  next_in_line(@feeds) is none and @controller.is_at_rest(@decided)
}

spec fn backlog(feeds: [Feed; sensor_count]) -> Int {
  feeds[0].size() + feeds[1].size() + feeds[2].size() + feeds[3].size()
}

// The sensor whose onset was known first, and when. Of those in one block, it's the first sensor.
inline fn next_in_line(feeds: [Feed; sensor_count]) -> (Sensor, Int)? {
  claim if result is some((sensor, known_at)) { feeds[sensor].peek()?.known_at == known_at }
  claim every sensor in 0..sensor_count {
    if feeds[sensor].peek() is some(detection) {
      result is some((_, known_at)) and known_at <= detection.known_at
    }
  }

  var next: (Sensor, Int)? = none
  for sensor, feed in feeds {
    detection = feed.peek() else continue
    if next is some((_, known_at)) and known_at <= detection.known_at { continue }
    next = (sensor, detection.known_at)
  }

  next
}
