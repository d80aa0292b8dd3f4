// The cabinet's controller. It knows only what the detectors heard, and turns that into hits and
// free throws.
//
// The oldest waiting onset must be a direct wave. Once there's been time for that wave to reach
// every sensor, and for its first echoes to follow, the controller looks for three more onsets that
// fit a location with it. Those four are spent on the hit, its echoes are thrown out, and whatever
// is left belongs to another ball.
import ./cabinet {
  Cabinet, Sensor, block_end, block_micros, frame_micros, max_crossing, sensor_count,
}
import ./detector { Detection, Onset, max_latency, max_rise }
import ./echoes { Echoes, Edges, build_up, last_flight }
import ./gaps { Gap, may_be_ringing, may_hide_wave }
import ./jolts { lacks_sure_echo }
import ./locate { Arrivals, Impact, Locator, moment_is_near }
import ./onset_ring { OnsetRing, capacity }

const choices = 4          // How many of each sensor's oldest onsets are tried as the direct wave.
const remembered_hits = 4  // How many of the latest hits have their echoes predicted.
const min_witnesses = 5    // Out of 12. Fewer locates more crossing balls, but misplaces more too.

// A disturbance that goes on for this long after its latest line earns another free throw.
const repeat_micros = 500_000

const combinations = choices * choices * choices

type Rings = [OnsetRing; sensor_count]
type Recent = [Echoes?; remembered_hits]

// The serial of one onset from each sensor.
type Serials = [Size; sensor_count]

// A location that four waiting onsets fit.
data Proposal { impact: Impact, onsets: Serials }

// A sensor's onsets all have different times, so `arrivals` says which four belong to the hit.
pub data Hit { impact: Impact, arrivals: Arrivals }
pub type Verdict = hit(Hit) | unlocated(heard_at: Int)
pub data Ruling { made_at: Int, verdict: Verdict }

// Whether it came within a frame of the impact, and any hit is true to its onsets. A ball that
// isn't located is taken to have struck as much as a crossing before it was heard.
pub spec fn Ruling.is_sound(self, cabinet: Cabinet) -> Bool {
  match @verdict {
    :hit(hit) =>
      hit.impact.fits(cabinet, hit.arrivals) and @made_at - hit.impact.moment <= frame_micros
    :unlocated(heard_at) => @made_at - (heard_at - max_crossing) <= frame_micros
  }
}

pub type Controller {
  pub readonly locator: read Locator,
  pub readonly edges: read Edges,
  rings: Rings = [OnsetRing(); sensor_count],
  recent: Recent = [none; remembered_hits],
  deaf_until: Int = Int.min_value(),
  last_free_throw: Int = Int.min_value(),  // The time on its line.
  repeat: Int? = none,  // The time of an ignored onset that's owed a free throw.
  pub readonly now: Int,  // The end of the latest block that had an onset or a verdict.
  pub readonly latest: Arrivals,  // The time of each sensor's latest onset.

  // All that each sensor has passed to `hear`.
  pub readonly heard: [ProofOnly<List<Detection>>; sensor_count] = [proof_only([]); sensor_count],
}
  claim every sensor in 0..sensor_count {
    @latest[sensor] <= @now and @rings[sensor].is_between(Int.min_value(), @latest[sensor])
  }
  // No verdict is overdue.
  claim @owes_nothing_before(@now)
  // All that it expects follows from the onsets that it has heard.
  claim @now <= due_time(@last_onset(), @edges.crossing)
    and @deaf_until <= @now + 2 * @edges.crossing
  claim if @repeat is some(time) { time <= @last_onset() }
  claim every hit in @recent {
    if hit is some(echoes) { echoes.end <= @last_onset() + last_flight(@edges.crossing) }
  }
  // An onset that has been spent never waits again, so no later hit can have it.
  claim every method {
    every sensor in 0..sensor_count { @rings[sensor].follows((old @rings)[sensor]) }
  }

// Whether no repeat, and no waiting onset's verdict, is due before this time.
pub spec fn Controller.owes_nothing_before(self, time: Int) -> Bool {
  (if @repeat is some(heard_at) { due_time(heard_at, @edges.crossing) >= time })
    and every sensor in 0..sensor_count {
      every serial: Size {
        if @rings[sensor].get(serial) is some(onset) {
          due_time(onset.time, @edges.crossing) >= time
        }
      }
    }
}

pub spec fn Controller.last_onset(self) -> Int {
  max(max(@latest[0], @latest[1]), max(@latest[2], @latest[3]))
}

spec fn due_time(heard_at: Int, crossing: Int) -> Int {
  block_end(heard_at + 2 * crossing + max_latency)
}

// Whether the sensor's onset at this time, if it had one, isn't waiting and can't be heard again.
pub spec fn Controller.is_done_with(self, sensor: Sensor, time: Int) -> Bool {
  time <= @latest[sensor] and @rings[sensor].lacks(time)
}

pub spec fn Controller.is_done_up_to(self, end: Int) -> Bool {
  every sensor in 0..sensor_count {
    every time: Int {
      if time <= end { @is_done_with(sensor, time) }
    }
  }
}

// Whether it's still done with all that it was in an earlier state.
pub spec fn Controller.follows(self, earlier: Controller) -> Bool {
  every sensor in 0..sensor_count {
    every time: Int {
      if earlier.is_done_with(sensor, time) { @is_done_with(sensor, time) }
    }
  }
}

// Whether the onsets of any hit have been spent since an earlier state, and not before.
pub spec fn Controller.has_spent(self, ruling: Ruling, earlier: Controller) -> Bool {
  if ruling.verdict is :hit(hit) {
    every sensor in 0..sensor_count {
      @is_done_with(sensor, hit.arrivals[sensor])
        and not earlier.is_done_with(sensor, hit.arrivals[sensor])
    }
  }
}

// It's for the onsets that come after the time `after`.
pub fn Controller.new(locator: Locator, edges: Edges, after: Int) -> Controller {
  claim result.deaf_until <= after

  Controller { locator, edges, now: after, latest: [after; sensor_count] }
}

// Takes the next onset, in order of block and then of sensor.
pub fn Controller.hear(edit self, sensor: Sensor, detection: Detection, gaps: [Gap] = []) {
  // No onset is passed twice, or out of order, or before the verdicts that are due ahead of it.
  proved require detection.is_prompt() and detection.onset.time > @latest[sensor]
  proved require detection.known_at >= @now and @owes_nothing_before(detection.known_at)

  // The onset waits for a verdict, unless the controller is deaf, expects an echo or has no room,
  // or a gap has only just ended.
  claim detection.onset.time < old @deaf_until
    or may_be_ringing(gaps, detection.onset.time)
    or is_echo(old @recent, sensor, detection.onset)
    or (old @rings)[sensor].is_full()
    or @rings[sensor].get((old @rings)[sensor].end) == detection.onset

  // The cabinet never goes quiet: an ignored onset is within half a second of the latest line, or
  // else a line is owed for the earliest such onset. Nothing else earns a repeat.
  claim @last_free_throw == old @last_free_throw
  claim if @last_free_throw + 500_000 <= detection.onset.time < old @deaf_until {
    @repeat == min(detection.onset.time, (old @repeat) else detection.onset.time)
  } else {
    @repeat == old @repeat
  }

  // It never makes the controller deaf, and nor does it push out an onset that was waiting.
  claim detection.onset.time < old @deaf_until or @deaf_until == old @deaf_until
  claim every other in 0..sensor_count {
    every serial in 0..(old @rings)[other].end {
      @rings[other].get(serial) == (old @rings)[other].get(serial)
    }
  }

  claim @now == detection.known_at and @follows(old self)
  claim every other in 0..sensor_count {
    if other == sensor {
      @heard[other] == (old @heard)[other] + [detection] and @latest[other] == detection.onset.time
    } else {
      @heard[other] == (old @heard)[other] and @latest[other] == (old @latest)[other]
    }
  }

  claim Echoes.include.calls.size <= remembered_hits
  claim never allocates
  claim terminates

  Detection { onset, known_at } = detection
  if onset.time < @deaf_until {
    @deaf_until = known_at + 2 * @edges.crossing

    // Another sensor's onset may be earlier, and still be heard after this one.
    if onset.time >= @last_free_throw + repeat_micros {
      @repeat = min(onset.time, @repeat else onset.time)
    }
  } else if not may_be_ringing(gaps, onset.time) and not is_echo(@recent, sensor, onset) {
    // A full ring means a crowd of sources, and its newest onsets matter least.
    _ = @rings[sensor].push(onset)
  }

  @now = known_at
  @latest[sensor] = onset.time
  @heard[sensor] = proof_only(@heard[sensor] + [detection])
}

inline fn is_echo(recent: Recent, sensor: Sensor, onset: Onset) -> Bool {
  recent.any(hit => hit is some(echoes) and echoes.include(sensor, onset))
}

// Lets time pass until the next verdict, if that's due by `until` with no more onsets. `gaps` has
// a recording's recent ones.
pub fn Controller.next_verdict(edit self, until: Int, gaps: [Gap] = []) -> Ruling? {
  // A hit is the location of four onsets that were waiting, and it spends them. It's no jolt.
  claim if result?.verdict is some(:hit(hit)) {
    any serials: Serials {
      is_located_from(Proposal { impact: hit.impact, onsets: serials }, @locator, old @rings)
        and not is_jolt(@locator, @edges, gaps, old @recent, old @rings, Proposal {
          impact: hit.impact,
          onsets: serials,
        })
        and times_of(old @rings, serials) == hit.arrivals
        and every sensor in 0..sensor_count { @rings[sensor].is_spent(serials[sensor]) }
    }
  }

  claim @follows(old self) and if result is some(ruling) { @has_spent(ruling, old self) }

  // Only a free throw makes it ignore the wall, or drop an onset that it can't explain.
  claim result?.verdict is some(:unlocated(_)) or @deaf_until == old @deaf_until
  claim if result is none { @rings == old @rings }
  claim if result?.verdict is some(:hit(hit)) {
    @recent[0] is some(echoes) and every sensor in 0..sensor_count {
      keeps_others(@rings[sensor], (old @rings)[sensor], sensor, hit.arrivals[sensor], echoes)
    }
  }

  // A verdict is given whenever one is due, and so within a frame of the impact.
  claim (result is none) == (old self).owes_nothing_before(until + 1)
  claim if result is some(ruling) {
    ruling.is_sound(@locator.cabinet)
      and old @now <= ruling.made_at <= until
      and ruling.made_at == @now
  } else {
    @now == old @now and @owes_nothing_before(until + 1)
  }

  // A repeat is a free throw that only adds a line. Any other has the oldest waiting onset's time.
  spec is_repeat = (old self).next_repeat() is not none
  claim if result is some(ruling) and is_repeat {
    ruling.verdict is :unlocated(heard_at)
      and old @repeat == heard_at
      and @rings == old @rings
      and @deaf_until == old @deaf_until
      and identical(@recent, old @recent)
  }

  claim if result?.verdict is some(:unlocated(heard_at)) and not is_repeat {
    oldest(old @rings)?.1 == heard_at
  }

  // A repeat is owed until there's a line with its time, or one from just before.
  claim if result?.verdict is some(:unlocated(heard_at)) {
    @last_free_throw == heard_at and @repeat is none and heard_at <= ((old @repeat) else heard_at)
  } else {
    @last_free_throw == old @last_free_throw and @repeat == old @repeat
  }

  // A ball that's heard plainly is a hit, once any repeat ahead of it has been called.
  claim if result is some(ruling)
      and is_plain_hit(@locator, @edges, gaps, old @recent, old @rings) {
    ruling.verdict is :hit(_) or is_repeat
  }

  claim Locator.locate.calls.size <= if result is none { 0 } else { combinations }
  claim never allocates
  claim terminates

  if @next_repeat() is some(time) {
    @now = try @call_time(time, until)
    (@last_free_throw, @repeat) = (time, none)
    return Ruling { made_at: @now, verdict: :unlocated(time) }
  }

  (leader, heard_at) = try oldest(@rings)
  @now = try @call_time(heard_at, until)

  if best_hit(@locator, @edges, gaps, @recent, @rings, leader) is some(hit)
      and not is_jolt(@locator, @edges, gaps, @recent, @rings, hit) {
    arrivals = times_of(@rings, hit.onsets)
    proof moment_is_near(hit.impact, @locator.cabinet, arrivals)
    prove every sensor in 0..sensor_count { heard_at <= arrivals[sensor] <= @latest[sensor] }
    prove @now - hit.impact.moment <= frame_micros
    echoes = Echoes(@edges, hit.impact, at_their_loudest(gaps, onsets_of(@rings, hit.onsets)))
    for sensor, edit ring in @rings {
      invariant every done in 0..sensor {
        @rings[done].is_part_of((old @rings)[done]) and @rings[done].is_spent(hit.onsets[done])
      }

      invariant every done in 0..sensor {
        keeps_others(@rings[done], (old @rings)[done], done, arrivals[done], echoes)
      }

      invariant every rest in sensor..sensor_count { @rings[rest] == (old @rings)[rest] }

      ring.spend(hit.onsets[sensor])
      ring.spend_where(onset => echoes.include(sensor, onset))
    }

    for at in reverse 1..remembered_hits { @recent[at] = @recent[at - 1] }
    @recent[0] = echoes
    return Ruling { made_at: @now, verdict: :hit(Hit { impact: hit.impact, arrivals }) }
  }

  // With no location the echoes can't be predicted, and some four of them might fit one by chance.
  // So everything is ignored until the wall is still.
  for edit ring in @rings { ring.spend_where(_ => true) }
  @deaf_until = @now + 2 * @edges.crossing
  (@last_free_throw, @repeat) = (heard_at, none)
  Ruling { made_at: @now, verdict: :unlocated(heard_at) }
}

// The repeat that's owed, if its onset came before all that are waiting.
fn Controller.next_repeat(self) -> Int? {
  time = try @repeat
  if oldest(@rings) is some((_, heard_at)) and heard_at <= time { none } else { time }
}

// When the verdict on an onset is given, if that's by `until`.
fn Controller.call_time(self, heard_at: Int, until: Int) -> Int? {
  due = max(@now, (heard_at + 2 * @edges.crossing + max_latency).round_up(block_micros))
  if due <= until { due } else { none }
}

// How long a controller takes to come to rest, after its last onset.
pub fn recovery(edges: Edges) -> Int { last_flight(edges.crossing) + block_micros }

// Whether it would treat all onsets after this time just as a new controller would.
pub fn Controller.is_at_rest(self, time: Int) -> Bool {
  claim if time >= @last_onset() + recovery(@edges) and @owes_nothing_before(time + 1) { result }

  oldest(@rings) is none
    and @repeat is none
    and @deaf_until <= time
    and not @recent.any(hit => hit is some(echoes) and echoes.end > time)
}

// Whether a ring still has all that it had earlier, apart from a hit's own onset and its echoes.
spec fn keeps_others(
  ring: OnsetRing,
  earlier: OnsetRing,
  sensor: Sensor,
  own: Int,
  echoes: Echoes,
) -> Bool {
  every serial: Size {
    if earlier.get(serial) is some(onset) {
      ring.get(serial) == onset or onset.time == own or echoes.include(sensor, onset)
    }
  }
}

spec fn are_waiting(rings: Rings, serials: Serials) -> Bool {
  every sensor in 0..sensor_count { rings[sensor].get(serials[sensor]) is not none }
}

spec fn is_located_from(hit: Proposal, locator: Locator, rings: Rings) -> Bool {
  are_waiting(rings, hit.onsets) and locator.locate(times_of(rings, hit.onsets)) == hit.impact
}

spec fn firsts(rings: Rings) -> Serials {
  [rings[0].first, rings[1].first, rings[2].first, rings[3].first]
}

// Whether each sensor's oldest onset follows no stir and doesn't begin like a recent hit's echo,
// those four have a location, all the other onsets are its echoes, and it isn't a jolt.
spec fn is_plain_hit(
  locator: Locator,
  edges: Edges,
  gaps: [Gap],
  recent: Recent,
  rings: Rings,
) -> Bool {
  serials = firsts(rings)
  are_waiting(rings, serials)
    and locator.locate(times_of(rings, serials)) is some(impact)
    and (every sensor in 0..sensor_count { rings[sensor].oldest()?.follows_stir == false })
    and not may_be_early(recent, onsets_of(rings, serials))
    and not may_follow_lost_wave(edges, gaps, times_of(rings, serials))
    and are_echoes(Echoes(edges, impact, onsets_of(rings, serials)), rings, serials)
    and not is_jolt(locator, edges, gaps, recent, rings, Proposal { impact, onsets: serials })
}

// Whether all the waiting onsets but these four are among the echoes.
spec fn are_echoes(echoes: Echoes, rings: Rings, direct: Serials) -> Bool {
  every sensor in 0..sensor_count {
    every serial: Size {
      if serial != direct[sensor] and rings[sensor].get(serial) is some(onset) {
        echoes.include(sensor, onset)
      }
    }
  }
}

// The sensor and the time of the oldest waiting onset.
fn oldest(rings: Rings) -> (Sensor, Int)? {
  claim if result is some((leader, time)) { rings[leader].oldest()?.time == time }
  claim every sensor in 0..sensor_count {
    every serial: Size {
      if rings[sensor].get(serial) is some(onset) {
        result is some((_, time)) and time <= onset.time
      }
    }
  }

  var found: (Sensor, Int)? = none
  for sensor, ring in rings {
    onset = ring.oldest() else continue
    if found is some((_, time)) and time <= onset.time { continue }
    found = (sensor, onset.time)
  }

  found
}

fn onsets_of(rings: Rings, serials: Serials) -> [Onset; sensor_count] {
  claim every sensor in 0..sensor_count { rings[sensor].get(serials[sensor]) == result[sensor] }

  var onsets = [Onset { time: 0, peak: 0 }; sensor_count]
  for sensor, ring in rings {
    onsets[sensor] = ring.get(serials[sensor]) else panic("the onset is waiting")
  }

  onsets
}

fn times_of(rings: Rings, serials: Serials) -> [Int; sensor_count] {
  onsets = onsets_of(rings, serials)
  [onsets[0].time, onsets[1].time, onsets[2].time, onsets[3].time]
}

// Finds the hit that the leader's oldest onset belongs to.
fn best_hit(
  locator: Locator,
  edges: Edges,
  gaps: [Gap],
  recent: Recent,
  rings: Rings,
  leader: Sensor,
) -> Proposal? {
  claim if result is some(hit) { is_located_from(hit, locator, rings) }
  claim if is_plain_hit(locator, edges, gaps, recent, rings) { result?.onsets == firsts(rings) }
  claim Locator.locate.calls.size <= combinations

  var best: Proposal? = none, most_witnesses = min_witnesses - 1
  for combination in 0..combinations {
    invariant combination == 0 or not is_plain_hit(locator, edges, gaps, recent, rings)
    invariant Locator.locate.calls.size <= combination

    serials = choose(rings, leader, combination) else continue
    impact = locator.locate(times_of(rings, serials)) else continue
    hit = Proposal { impact, onsets: serials }

    // This is the usual case: each sensor's first onset, and nothing after it but its echoes.
    is_alone = combination == 0 and not is_contested(edges, rings, hit)
    follows_gap = may_follow_lost_wave(edges, gaps, times_of(rings, serials))
    if is_alone
        and not follows_gap
        and not may_be_late(edges, rings, hit)
        and not may_be_early(recent, onsets_of(rings, serials)) {
      return hit
    }

    // A lost ball's echoes can fit a place, and be borne out by later ones. But they seldom come
    // out of stillness and explain all that follows, and they're too crowded to stand apart.
    is_stirred = onsets_of(rings, serials).any(onset => onset.follows_stir)
    if follows_gap and (is_stirred or not is_alone) { continue }

    // Any other four onsets can fit a place that nothing struck, so the echoes must bear it out.
    witnesses = count_witnesses(edges, rings, hit, apart: if follows_gap { build_up } else { 0 })
    if witnesses > most_witnesses {
      best = hit
      most_witnesses = witnesses
    }
  }

  best
}

// Each digit of `combination` picks a waiting onset for one of the sensors that didn't lead.
fn choose(rings: Rings, leader: Sensor, combination: Size) -> Serials? {
  claim if result is some(chosen) { are_waiting(rings, chosen) }
  claim if combination == 0 and are_waiting(rings, firsts(rings)) { result == firsts(rings) }

  var serials: Serials = [0; sensor_count], digits = combination
  for sensor, ring in rings {
    serials[sensor] = try ring.nth_waiting(if sensor == leader { 0 } else { digits % choices })
    if sensor != leader { digits /= choices }
  }

  serials
}

// Whether another source's waves may be mixed in with a proposed hit's own.
fn is_contested(edges: Edges, rings: Rings, hit: Proposal) -> Bool {
  claim if are_echoes(Echoes(edges, hit.impact, onsets_of(rings, hit.onsets)), rings, hit.onsets) {
    not result
  }

  direct = onsets_of(rings, hit.onsets)
  echoes = Echoes(edges, hit.impact, direct)

  // If another ball supplied one of the four onsets, it has reached every sensor by this time.
  var until = 0
  for onset in direct { until = max(until, onset.time + edges.crossing) }

  strays = count_others(rings, hit, (sensor, onset) => {
    onset.time <= until and not echoes.include(sensor, onset)
  })

  strays > 0
}

// Whether a sensor may have missed a soft ball's direct wave, and been set off by the echoes from
// its own corner. Those are three, so with that wave they're at most four times as high as it.
fn may_be_late(edges: Edges, rings: Rings, hit: Proposal) -> Bool {
  onsets_of(rings, hit.onsets).any(onset => {
    onset.follows_stir and onset.peak <= 4 * edges.cabinet.threshold
  })
}

// Whether an earlier hit's echo may have set off a sensor just before the ball's own wave came. The
// onset then has the echo's time and first crest, but the ball's peak.
fn may_be_early(recent: Recent, onsets: [Onset; sensor_count]) -> Bool {
  // A ball that comes after the last echo is never doubted.
  claim if result {
    any hit in recent {
      any onset in onsets { hit is some(echoes) and onset.time <= echoes.end }
    }
  }

  for sensor, onset in onsets {
    if is_echo(recent, sensor, Onset { ..onset, peak: onset.crest }) { return true }
  }

  false
}

// Whether some of these onsets may be echoes, of a ball whose direct wave was lost in a gap. Those
// reach a sensor at least once a crossing, and the first after the gap may be taken for ringing.
fn may_follow_lost_wave(edges: Edges, gaps: [Gap], arrivals: Arrivals) -> Bool {
  claim if gaps.is_empty() { not result }

  edges.cabinet.echo > 0
    and arrivals.any(time => may_hide_wave(gaps, time - edges.crossing - build_up, time))
}

// A hit's onsets, at the loudest that they may have been. If gaps cut off all their crests, nothing
// says how hard the ball struck, or how loud its echoes can be.
fn at_their_loudest(gaps: [Gap], take direct: [Onset; sensor_count]) -> [Onset; sensor_count] {
  if direct.all(onset => may_hide_wave(gaps, onset.time, onset.time + max_rise)) {
    for edit onset in direct { onset.peak = 32_768 }
  }

  direct
}

// Whether no sensor heard an echo of a proposed hit, though a ball would surely have made one.
fn is_jolt(
  locator: Locator,
  edges: Edges,
  gaps: [Gap],
  recent: Recent,
  rings: Rings,
  hit: Proposal,
) -> Bool {
  claim if result { locator.cabinet.echo > 0 }
  claim if result {
    every sensor, ring in rings {
      has_no_echo(
        ring,
        ring.end,
        sensor,
        hit,
        Echoes(edges, hit.impact, onsets_of(rings, hit.onsets)),
      )
    }
  }

  direct = onsets_of(rings, hit.onsets)
  echoes = Echoes(edges, hit.impact, direct)

  // A sensor is known to have been quiet until its next onset, or for as long as a verdict waits.
  (_, heard_at) = oldest(rings) else panic("the hit's onsets are waiting")
  var quiet_until = [heard_at + 2 * edges.crossing; sensor_count]
  for sensor, ring in rings {
    invariant every done in 0..sensor {
      has_no_echo(rings[done], rings[done].end, done, hit, echoes)
    }

    for serial in ring.first..ring.end {
      invariant has_no_echo(ring, serial, sensor, hit, echoes)

      onset = ring.get(serial) else continue
      if serial == hit.onsets[sensor] { continue }
      if echoes.include(sensor, onset) { return false }
      quiet_until[sensor] = min(quiet_until[sensor], onset.time)
    }
  }

  // An earlier hit's echo can hide one that's several times as high, or be mistaken for it. So can
  // a gap that isn't brief, and any ringing that sets off the detector as that ends.
  lacks_sure_echo(locator, direct, hit.impact.misfit, (sensor, time, crest) => {
    time + max_rise < quiet_until[sensor]
      and not is_echo(recent, sensor, Onset { time, peak: crest / 4 })
      and not may_hide_wave(gaps, time - 2 * max_latency, time + max_latency)
  })
}

// Whether none of the other onsets that are waiting before the serial `end` is among the echoes.
spec fn has_no_echo(
  ring: OnsetRing,
  end: Size,
  sensor: Sensor,
  hit: Proposal,
  echoes: Echoes,
) -> Bool {
  every serial in ring.first..end {
    if serial != hit.onsets[sensor] and ring.get(serial) is some(onset) {
      not echoes.include(sensor, onset)
    }
  }
}

// How many onsets came exactly when a proposed hit's echoes should, and more than `apart` after
// their sensor's one before.
fn count_witnesses(edges: Edges, rings: Rings, hit: Proposal, apart: Int) -> Int {
  echoes = Echoes(edges, hit.impact, onsets_of(rings, hit.onsets))
  count_others(rings, hit, (sensor, onset) => {
    echoes.is_witness(sensor, onset)
      and echoes.include(sensor, onset)
      and not rings[sensor].has_within(onset.time - apart, onset.time)
  })
}

// Counts among the waiting onsets that aren't the hit's own.
fn count_others(rings: Rings, hit: Proposal, is_counted: fn(Sensor, Onset) -> Bool) -> Int {
  var count = 0
  for sensor, ring in rings {
    for serial in ring.first..ring.end {
      onset = ring.get(serial) else continue
      count += Int(serial != hit.onsets[sensor] and is_counted(sensor, onset))
    }
  }

  count
}
