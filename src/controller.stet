// The cabinet's controller. It knows only what the detectors heard, and turns that into hits and
// free throws.
//
// The oldest waiting onset must be a direct wave. Once there's been time for that wave to reach
// every sensor, and for its first echoes to follow, the controller looks for three more onsets that
// fit a location with it. Those four are spent on the hit, its echoes are thrown out, and whatever
// is left belongs to another ball.
import ./cabinet { Sensor, block_micros, sensor_count }
import ./detector { Detection, Onset, max_latency }
import ./echoes { Echoes, Edges }
import ./locate { Arrivals, Impact, Locator }
import ./onset_ring { OnsetRing }

const choices = 4          // How many of each sensor's oldest onsets are tried as the direct wave.
const remembered_hits = 4  // How many of the latest hits have their echoes predicted.
const min_witnesses = 5    // Out of 12. Fewer locates more crossing balls, but misplaces more too.

type Rings = [OnsetRing; sensor_count]

// The serial of one onset from each sensor.
type Serials = [Size; sensor_count]

// A location that four waiting onsets fit.
data Proposal { impact: Impact, onsets: Serials }

// A sensor's onsets all have different times, so `arrivals` says which four belong to the hit.
pub data Hit { impact: Impact, arrivals: Arrivals }
pub type Verdict = hit(Hit) | unlocated(heard_at: Int)
pub data Ruling { made_at: Int, verdict: Verdict }

pub type Controller {
  locator: read Locator,
  edges: read Edges,
  rings: Rings = [OnsetRing(); sensor_count],
  recent: [Echoes?; remembered_hits] = [none; remembered_hits],
  deaf_until: Int = Int.min_value(),
  pub readonly now: Int,  // The end of the latest block that had an onset or a verdict.
}
  // An onset that has been spent never waits again, so no later hit can have it.
  claim every method {
    every sensor in 0..sensor_count { @rings[sensor].follows((old @rings)[sensor]) }
  }

// It's for the onsets that come after the time `after`.
pub fn Controller.new(locator: Locator, edges: Edges, after: Int) -> Controller {
  Controller { locator, edges, now: after }
}

// Takes the next onset, in order of block and then of sensor. First take every verdict that's due
// before its block ends.
pub fn Controller.hear(edit self, sensor: Sensor, detection: Detection) {
  claim never allocates
  claim terminates

  Detection { onset, known_at } = detection
  @now = known_at
  if onset.time < @deaf_until {
    @deaf_until = @now + 2 * @edges.crossing
  } else if not @recent.any(hit => hit is some(echoes) and echoes.include(sensor, onset)) {
    // A full ring means a crowd of sources, and its newest onsets matter least.
    _ = @rings[sensor].push(onset)
  }
}

// Lets time pass until the next verdict, if that's due by `until` with no more onsets.
pub fn Controller.next_verdict(edit self, until: Int) -> Ruling? {
  // A hit is the location of four onsets that were waiting, and it spends them.
  claim if result?.verdict is some(:hit(hit)) {
    any serials: Serials {
      is_located_from(Proposal { impact: hit.impact, onsets: serials }, @locator, old @rings)
        and every sensor in 0..sensor_count { @rings[sensor].is_spent(serials[sensor]) }
    }
  }

  claim if result?.verdict is some(:hit(hit)) { hit.impact.fits(@locator.cabinet, hit.arrivals) }
  claim never allocates
  claim terminates

  (leader, heard_at) = try oldest(@rings)
  due = max(@now, (heard_at + 2 * @edges.crossing + max_latency).round_up(block_micros))
  if due > until { return none }
  @now = due

  if best_hit(@locator, @edges, @rings, leader) is some(hit) {
    arrivals = times_of(@rings, hit.onsets)
    echoes = Echoes(@edges, hit.impact, onsets_of(@rings, hit.onsets))
    for sensor, edit ring in @rings {
      ring.spend(hit.onsets[sensor])
      ring.spend_where(onset => echoes.include(sensor, onset))
    }

    for at in reverse 1..remembered_hits { @recent[at] = @recent[at - 1] }
    @recent[0] = echoes
    return Ruling { made_at: @now, verdict: :hit(Hit { impact: hit.impact, arrivals }) }
  }

  // With no location the echoes can't be predicted, and some four of them might fit one by chance.
  // So everything is ignored until the wall is still.
  for edit ring in @rings { ring.spend_where(_ => true) }
  @deaf_until = @now + 2 * @edges.crossing
  Ruling { made_at: @now, verdict: :unlocated(heard_at) }
}

// Whether it would treat all onsets after this time just as a new controller would.
pub fn Controller.is_at_rest(self, time: Int) -> Bool {
  oldest(@rings) is none
    and @deaf_until <= time
    and not @recent.any(hit => hit is some(echoes) and echoes.end() > time)
}

spec fn are_waiting(rings: Rings, serials: Serials) -> Bool {
  every sensor in 0..sensor_count { rings[sensor].get(serials[sensor]) is not none }
}

spec fn is_located_from(hit: Proposal, locator: Locator, rings: Rings) -> Bool {
  are_waiting(rings, hit.onsets) and locator.locate(times_of(rings, hit.onsets)) == hit.impact
}

// The sensor and the time of the oldest waiting onset.
fn oldest(rings: Rings) -> (Sensor, Int)? {
  var found: (Sensor, Int)? = none
  for sensor, ring in rings {
    onset = ring.oldest() else continue
    if found is some((_, time)) and time <= onset.time { continue }
    found = (sensor, onset.time)
  }

  found
}

fn onsets_of(rings: Rings, serials: Serials) -> [Onset; sensor_count] {
  var onsets = [Onset { time: 0, peak: 0 }; sensor_count]
  for sensor, ring in rings {
    onsets[sensor] = ring.get(serials[sensor]) else panic("the onset is waiting")
  }

  onsets
}

fn times_of(rings: Rings, serials: Serials) -> [Int; sensor_count] {
  onsets = onsets_of(rings, serials)
  [onsets[0].time, onsets[1].time, onsets[2].time, onsets[3].time]
}

// Finds the hit that the leader's oldest onset belongs to.
fn best_hit(locator: Locator, edges: Edges, rings: Rings, leader: Sensor) -> Proposal? {
  claim if result is some(hit) { is_located_from(hit, locator, rings) }

  var best: Proposal? = none, most_witnesses = min_witnesses - 1
  for combination in 0..choices * choices * choices {
    serials = choose(rings, leader, combination) else continue
    impact = locator.locate(times_of(rings, serials)) else continue
    hit = Proposal { impact, onsets: serials }

    // This is the usual case: each sensor's first onset, and nothing after it but its echoes.
    if combination == 0
        and not is_contested(edges, rings, hit)
        and not may_be_late(edges, rings, hit) {
      return hit
    }

    // Any other four onsets can fit a place that nothing struck, so the echoes must bear it out.
    witnesses = count_witnesses(edges, rings, hit)
    if witnesses > most_witnesses {
      best = hit
      most_witnesses = witnesses
    }
  }

  best
}

// Each digit of `combination` picks a waiting onset for one of the sensors that didn't lead.
fn choose(rings: Rings, leader: Sensor, combination: Size) -> Serials? {
  claim if result is some(chosen) { are_waiting(rings, chosen) }

  var serials: Serials = [0; sensor_count], digits = combination
  for sensor, ring in rings {
    serials[sensor] = try ring.nth_waiting(if sensor == leader { 0 } else { digits % choices })
    if sensor != leader { digits /= choices }
  }

  serials
}

// Whether another source's waves may be mixed in with a proposed hit's own.
fn is_contested(edges: Edges, rings: Rings, hit: Proposal) -> Bool {
  direct = onsets_of(rings, hit.onsets)
  echoes = Echoes(edges, hit.impact, direct)

  // If another ball supplied one of the four onsets, it has reached every sensor by this time.
  var until = 0
  for onset in direct { until = max(until, onset.time + edges.crossing) }

  strays = count_others(rings, hit, (sensor, onset) => {
    onset.time <= until and not echoes.include(sensor, onset)
  })

  strays > 0
}

// Whether a sensor may have missed a soft ball's direct wave, and been set off by the echoes from
// its own corner. Those are three, so with that wave they're at most four times as high as it.
fn may_be_late(edges: Edges, rings: Rings, hit: Proposal) -> Bool {
  onsets_of(rings, hit.onsets).any(onset => {
    onset.follows_stir and onset.peak <= 4 * edges.cabinet.threshold
  })
}

// How many onsets came exactly when a proposed hit's echoes should.
fn count_witnesses(edges: Edges, rings: Rings, hit: Proposal) -> Int {
  echoes = Echoes(edges, hit.impact, onsets_of(rings, hit.onsets))
  count_others(rings, hit, (sensor, onset) => {
    echoes.is_witness(sensor, onset) and echoes.include(sensor, onset)
  })
}

// Counts among the waiting onsets that aren't the hit's own.
fn count_others(rings: Rings, hit: Proposal, is_counted: fn(Sensor, Onset) -> Bool) -> Int {
  var count = 0
  for sensor, ring in rings {
    for serial in ring.first..ring.end {
      onset = ring.get(serial) else continue
      count += Int(serial != hit.onsets[sensor] and is_counted(sensor, onset))
    }
  }

  count
}
