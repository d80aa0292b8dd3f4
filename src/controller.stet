// The cabinet's controller. It knows only what the detectors heard, and turns that into hits and
// free throws.
//
// Onsets wait until there's been time for the oldest one's wave to reach every sensor, and for its
// first echoes to follow. Then readings.stet says whether it was a ball's. If so, four onsets are
// spent on the hit, its echoes are thrown out, and whatever is left belongs to another ball. If
// not, it's a free throw, and the wall is ignored until it's still.
import ./cabinet {
  Cabinet, Sensor, block_end, block_micros, frame_micros, max_crossing, sensor_count,
}
import ./detector { Detection, Onset, max_latency, max_rise }
import ./echoes { Echoes, Edges, last_flight }
import ./gaps { Gap, may_be_ringing, may_hide_wave }
import ./locate { Arrivals, Impact, Locator, moment_is_near }
import ./onset_ring { OnsetRing, capacity }
import ./readings {
  Evidence, Reading, Recent, Rings, Serials, combinations, is_echo, oldest, remembered_hits,
  times_of,
}

// A disturbance that goes on for this long after its latest line earns another free throw.
const repeat_micros = 500_000

// A sensor's onsets all have different times, so `arrivals` says which four belong to the hit.
pub data Hit { impact: Impact, arrivals: Arrivals }
pub type Verdict = hit(Hit) | unlocated(heard_at: Int)
pub data Ruling { made_at: Int, verdict: Verdict }

// Whether it came within a frame of the impact, and any hit is true to its onsets. A ball that
// isn't located is taken to have struck as much as a crossing before it was heard.
pub spec fn Ruling.is_sound(self, cabinet: Cabinet) -> Bool {
  match @verdict {
    :hit(hit) =>
      hit.impact.fits(cabinet, hit.arrivals) and @made_at - hit.impact.moment <= frame_micros
    :unlocated(heard_at) => @made_at - (heard_at - max_crossing) <= frame_micros
  }
}

pub type Controller {
  pub readonly locator: read Locator,
  pub readonly edges: read Edges,
  rings: Rings = [OnsetRing(); sensor_count],
  recent: Recent = [none; remembered_hits],
  deaf_until: Int = Int.min_value(),
  last_free_throw: Int = Int.min_value(),  // The time on its line.
  repeat: Int? = none,  // The time of an ignored onset that's owed a free throw.
  pub readonly now: Int,  // The end of the latest block that had an onset or a verdict.
  pub readonly latest: Arrivals,  // The time of each sensor's latest onset.

  // All that each sensor has passed to `hear`.
  pub readonly heard: [ProofOnly<List<Detection>>; sensor_count] = [proof_only([]); sensor_count],
}
  claim every sensor in 0..sensor_count {
    @latest[sensor] <= @now and @rings[sensor].is_between(Int.min_value(), @latest[sensor])
  }
  // No verdict is overdue.
  claim @owes_nothing_before(@now)
  // All that it expects follows from the onsets that it has heard.
  claim @now <= due_time(@last_onset(), @edges.crossing)
    and @deaf_until <= @now + 2 * @edges.crossing
  claim if @repeat is some(time) { time <= @last_onset() }
  claim every hit in @recent {
    if hit is some(echoes) { echoes.end <= @last_onset() + last_flight(@edges.crossing) }
  }
  // An onset that has been spent never waits again, so no later hit can have it.
  claim every method {
    every sensor in 0..sensor_count { @rings[sensor].follows((old @rings)[sensor]) }
  }

// Whether no repeat, and no waiting onset's verdict, is due before this time.
pub spec fn Controller.owes_nothing_before(self, time: Int) -> Bool {
  (if @repeat is some(heard_at) { due_time(heard_at, @edges.crossing) >= time })
    and every sensor in 0..sensor_count {
      every serial: Size {
        if @rings[sensor].get(serial) is some(onset) {
          due_time(onset.time, @edges.crossing) >= time
        }
      }
    }
}

pub spec fn Controller.last_onset(self) -> Int {
  max(max(@latest[0], @latest[1]), max(@latest[2], @latest[3]))
}

spec fn due_time(heard_at: Int, crossing: Int) -> Int {
  block_end(heard_at + 2 * crossing + max_latency)
}

// Whether the sensor's onset at this time, if it had one, isn't waiting and can't be heard again.
pub spec fn Controller.is_done_with(self, sensor: Sensor, time: Int) -> Bool {
  time <= @latest[sensor] and @rings[sensor].lacks(time)
}

pub spec fn Controller.is_done_up_to(self, end: Int) -> Bool {
  every sensor in 0..sensor_count {
    every time: Int {
      if time <= end { @is_done_with(sensor, time) }
    }
  }
}

// Whether it's still done with all that it was in an earlier state.
pub spec fn Controller.follows(self, earlier: Controller) -> Bool {
  every sensor in 0..sensor_count {
    every time: Int {
      if earlier.is_done_with(sensor, time) { @is_done_with(sensor, time) }
    }
  }
}

// Whether the onsets of any hit have been spent since an earlier state, and not before.
pub spec fn Controller.has_spent(self, ruling: Ruling, earlier: Controller) -> Bool {
  if ruling.verdict is :hit(hit) {
    every sensor in 0..sensor_count {
      @is_done_with(sensor, hit.arrivals[sensor])
        and not earlier.is_done_with(sensor, hit.arrivals[sensor])
    }
  }
}

// It's for the onsets that come after the time `after`.
pub fn Controller.new(locator: Locator, edges: Edges, after: Int) -> Controller {
  claim result.deaf_until <= after

  Controller { locator, edges, now: after, latest: [after; sensor_count] }
}

// Takes the next onset, in order of block and then of sensor.
pub fn Controller.hear(edit self, sensor: Sensor, detection: Detection, gaps: [Gap] = []) {
  // No onset is passed twice, or out of order, or before the verdicts that are due ahead of it.
  proved require detection.is_prompt() and detection.onset.time > @latest[sensor]
  proved require detection.known_at >= @now and @owes_nothing_before(detection.known_at)

  // The onset waits for a verdict, unless the controller is deaf, expects an echo or has no room,
  // or a gap has only just ended.
  claim detection.onset.time < old @deaf_until
    or may_be_ringing(gaps, detection.onset.time)
    or is_echo(old @recent, sensor, detection.onset)
    or (old @rings)[sensor].is_full()
    or @rings[sensor].get((old @rings)[sensor].end) == detection.onset

  // The cabinet never goes quiet: an ignored onset is within half a second of the latest line, or
  // else a line is owed for the earliest such onset. Nothing else earns a repeat.
  claim @last_free_throw == old @last_free_throw
  claim if @last_free_throw + 500_000 <= detection.onset.time < old @deaf_until {
    @repeat == min(detection.onset.time, (old @repeat) else detection.onset.time)
  } else {
    @repeat == old @repeat
  }

  // It never makes the controller deaf, and nor does it push out an onset that was waiting.
  claim detection.onset.time < old @deaf_until or @deaf_until == old @deaf_until
  claim every other in 0..sensor_count {
    every serial in 0..(old @rings)[other].end {
      @rings[other].get(serial) == (old @rings)[other].get(serial)
    }
  }

  claim @now == detection.known_at and @follows(old self)
  claim every other in 0..sensor_count {
    if other == sensor {
      @heard[other] == (old @heard)[other] + [detection] and @latest[other] == detection.onset.time
    } else {
      @heard[other] == (old @heard)[other] and @latest[other] == (old @latest)[other]
    }
  }

  claim Echoes.include.calls.size <= remembered_hits
  claim never allocates
  claim terminates

  Detection { onset, known_at } = detection
  if onset.time < @deaf_until {
    @deaf_until = known_at + 2 * @edges.crossing

    // Another sensor's onset may be earlier, and still be heard after this one.
    if onset.time >= @last_free_throw + repeat_micros {
      @repeat = min(onset.time, @repeat else onset.time)
    }
  } else if not may_be_ringing(gaps, onset.time) and not is_echo(@recent, sensor, onset) {
    // A full ring means a crowd of sources, and its newest onsets matter least.
    _ = @rings[sensor].push(onset)
  }

  @now = known_at
  @latest[sensor] = onset.time
  @heard[sensor] = proof_only(@heard[sensor] + [detection])
}

// Lets time pass until the next verdict, if that's due by `until` with no more onsets. `gaps` has
// a recording's recent ones.
pub fn Controller.next_verdict(edit self, until: Int, gaps: [Gap] = []) -> Ruling? {
  spec earlier = Evidence {
    locator: old @locator,
    edges: old @edges,
    rings: old @rings,
    recent: old @recent,
    gaps,
  }

  // A hit is the location of four onsets that were waiting, and it spends them. It's no jolt.
  claim if result?.verdict is some(:hit(hit)) {
    any serials: Serials {
      earlier.locates(serials, hit.impact)
        and not earlier.is_jolt(earlier.reading(serials, hit.impact))
        and times_of(old @rings, serials) == hit.arrivals
        and every sensor in 0..sensor_count { @rings[sensor].is_spent(serials[sensor]) }
    }
  }

  claim @follows(old self) and if result is some(ruling) { @has_spent(ruling, old self) }

  // Only a free throw makes it ignore the wall, or drop an onset that it can't explain.
  claim result?.verdict is some(:unlocated(_)) or @deaf_until == old @deaf_until
  claim if result is none { @rings == old @rings }
  claim if result?.verdict is some(:hit(hit)) {
    @recent[0] is some(echoes) and every sensor in 0..sensor_count {
      keeps_others(@rings[sensor], (old @rings)[sensor], sensor, hit.arrivals[sensor], echoes)
    }
  }

  // A verdict is given whenever one is due, and so within a frame of the impact.
  claim (result is none) == (old self).owes_nothing_before(until + 1)
  claim if result is some(ruling) {
    ruling.is_sound(@locator.cabinet)
      and old @now <= ruling.made_at <= until
      and ruling.made_at == @now
  } else {
    @now == old @now and @owes_nothing_before(until + 1)
  }

  // A repeat is a free throw that only adds a line. Any other has the oldest waiting onset's time.
  spec is_repeat = (old self).next_repeat() is not none
  claim if result is some(ruling) and is_repeat {
    ruling.verdict is :unlocated(heard_at)
      and old @repeat == heard_at
      and @rings == old @rings
      and @deaf_until == old @deaf_until
      and identical(@recent, old @recent)
  }

  claim if result?.verdict is some(:unlocated(heard_at)) and not is_repeat {
    oldest(old @rings)?.1 == heard_at
  }

  // A repeat is owed until there's a line with its time, or one from just before.
  claim if result?.verdict is some(:unlocated(heard_at)) {
    @last_free_throw == heard_at and @repeat is none and heard_at <= ((old @repeat) else heard_at)
  } else {
    @last_free_throw == old @last_free_throw and @repeat == old @repeat
  }

  // A ball that's heard plainly is a hit, once any repeat ahead of it has been called.
  claim if result is some(ruling) and earlier.is_plain_hit() {
    ruling.verdict is :hit(_) or is_repeat
  }

  claim Locator.locate.calls.size <= if result is none { 0 } else { combinations }
  claim never allocates
  claim terminates

  if @next_repeat() is some(time) {
    @now = try @call_time(time, until)
    (@last_free_throw, @repeat) = (time, none)
    return Ruling { made_at: @now, verdict: :unlocated(time) }
  }

  (leader, heard_at) = try oldest(@rings)
  @now = try @call_time(heard_at, until)

  evidence = Evidence { locator: @locator, edges: @edges, rings: @rings, recent: @recent, gaps }
  if evidence.find_ball(leader) is some(Reading { serials, onsets, impact, .. }) {
    arrivals = times_of(@rings, serials)
    proof moment_is_near(impact, @locator.cabinet, arrivals)
    prove every sensor in 0..sensor_count { heard_at <= arrivals[sensor] <= @latest[sensor] }
    prove @now - impact.moment <= frame_micros
    echoes = Echoes(@edges, impact, at_their_loudest(gaps, onsets))
    for sensor, edit ring in @rings {
      invariant every done in 0..sensor {
        @rings[done].is_part_of((old @rings)[done]) and @rings[done].is_spent(serials[done])
      }

      invariant every done in 0..sensor {
        keeps_others(@rings[done], (old @rings)[done], done, arrivals[done], echoes)
      }

      invariant every rest in sensor..sensor_count { @rings[rest] == (old @rings)[rest] }

      ring.spend(serials[sensor])
      ring.spend_where(onset => echoes.include(sensor, onset))
    }

    for at in reverse 1..remembered_hits { @recent[at] = @recent[at - 1] }
    @recent[0] = echoes
    return Ruling { made_at: @now, verdict: :hit(Hit { impact, arrivals }) }
  }

  // With no location the echoes can't be predicted, and some four of them might fit one by chance.
  // So everything is ignored until the wall is still.
  for edit ring in @rings { ring.spend_where(_ => true) }
  @deaf_until = @now + 2 * @edges.crossing
  (@last_free_throw, @repeat) = (heard_at, none)
  Ruling { made_at: @now, verdict: :unlocated(heard_at) }
}

// The repeat that's owed, if its onset came before all that are waiting.
fn Controller.next_repeat(self) -> Int? {
  time = try @repeat
  if oldest(@rings) is some((_, heard_at)) and heard_at <= time { none } else { time }
}

// When the verdict on an onset is given, if that's by `until`.
fn Controller.call_time(self, heard_at: Int, until: Int) -> Int? {
  due = max(@now, (heard_at + 2 * @edges.crossing + max_latency).round_up(block_micros))
  if due <= until { due } else { none }
}

// How long a controller takes to come to rest, after its last onset.
pub fn recovery(edges: Edges) -> Int { last_flight(edges.crossing) + block_micros }

// Whether it would treat all onsets after this time just as a new controller would.
pub fn Controller.is_at_rest(self, time: Int) -> Bool {
  claim if time >= @last_onset() + recovery(@edges) and @owes_nothing_before(time + 1) { result }

  oldest(@rings) is none
    and @repeat is none
    and @deaf_until <= time
    and not @recent.any(hit => hit is some(echoes) and echoes.end > time)
}

// Whether a ring still has all that it had earlier, apart from a hit's own onset and its echoes.
spec fn keeps_others(
  ring: OnsetRing,
  earlier: OnsetRing,
  sensor: Sensor,
  own: Int,
  echoes: Echoes,
) -> Bool {
  every serial: Size {
    if earlier.get(serial) is some(onset) {
      ring.get(serial) == onset or onset.time == own or echoes.include(sensor, onset)
    }
  }
}

// A hit's onsets, at the loudest that they may have been. If gaps cut off all their crests, nothing
// says how hard the ball struck, or how loud its echoes can be.
fn at_their_loudest(gaps: [Gap], take direct: [Onset; sensor_count]) -> [Onset; sensor_count] {
  if direct.all(onset => may_hide_wave(gaps, onset.time, onset.time + max_rise)) {
    for edit onset in direct { onset.peak = 32_768 }
  }

  direct
}
