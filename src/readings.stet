// Judges whether the oldest waiting onset was a ball's.
//
// A reading is a waiting onset from each sensor, and the location that those four fit. `doubt` says
// when one is doubted, and `witnesses` says what clears it. The best is a ball, unless it's a jolt.
import ./cabinet { Sensor, sensor_count }
import ./detector { Onset, max_latency, max_rise }
import ./echoes { Echoes, Edges, build_up }
import ./gaps { Gap, may_hide_wave }
import ./jolts { lacks_sure_echo }
import ./locate { Arrivals, Impact, Locator }
import ./onset_ring { OnsetRing }

pub const remembered_hits = 4  // How many of the latest hits have their echoes predicted.
const choices = 4  // How many of each sensor's oldest onsets are tried as the direct wave.
const min_witnesses = 5  // Out of 12. Fewer locates more crossing balls, but misplaces more too.

pub const combinations = choices * choices * choices

pub type Rings = [OnsetRing; sensor_count]
pub type Recent = [Echoes?; remembered_hits]

// The serial of one onset from each sensor.
pub type Serials = [Size; sensor_count]

// All that the controller knows when a verdict is due.
pub data Evidence {
  locator: read Locator,
  edges: read Edges,
  rings: read Rings,    // The onsets that are waiting.
  recent: read Recent,  // The echoes of the latest hits.
  gaps: [Gap],
}

pub data Reading {
  serials: Serials,
  onsets: [Onset; sensor_count],
  impact: Impact,
  echoes: Echoes,  // Those that it has, if it's a ball.
}

pub fn Evidence.reading(self, serials: Serials, impact: Impact) -> Reading {
  claim result.serials == serials and result.impact == impact
  claim result.onsets == onsets_of(@rings, serials)
  claim identical(result.echoes, Echoes(@edges, impact, onsets_of(@rings, serials)))

  onsets = onsets_of(@rings, serials)
  Reading { serials, onsets, impact, echoes: Echoes(@edges, impact, onsets) }
}

// The reading of the ball that made the leader's oldest onset, if a ball did.
pub fn Evidence.find_ball(self, leader: Sensor) -> Reading? {
  best = try @best_reading(leader)
  if @is_jolt(best) { none } else { best }
}

// The reading that's in no doubt, or else the one with the most witnesses, if those are enough.
fn Evidence.best_reading(self, leader: Sensor) -> Reading? {
  claim if result is some(best) {
    @locates(best.serials, best.impact) and identical(best, @reading(best.serials, best.impact))
  }

  claim if @is_plain_hit() { result?.serials == firsts(@rings) }
  claim Locator.locate.calls.size <= combinations

  var best: Reading? = none, most_witnesses = min_witnesses - 1
  for combination in 0..combinations {
    invariant combination == 0 or not @is_plain_hit()
    invariant Locator.locate.calls.size <= combination

    serials = choose(@rings, leader, combination) else continue
    impact = @locator.locate(times_of(@rings, serials)) else continue
    reading = @reading(serials, impact)
    doubt = @doubt(reading, is_oldest: combination == 0) else return reading
    witnesses = @witnesses(reading, doubt)
    if witnesses > most_witnesses {
      best = reading
      most_witnesses = witnesses
    }
  }

  best
}

// Why a reading may fit a place that nothing struck.
type Doubt =
  | mixed              // Its onsets may be from more than one source.
  | mistimed           // An echo may have set off a sensor, in place of the ball's own wave.
  | after_gap          // Its onsets may all be echoes, of a ball that struck in a gap.
  | crowded_after_gap  // The same, and there's other sound just before it or mixed in.

// It's none in the usual case: each sensor's oldest onset, and nothing after it but its echoes.
fn Evidence.doubt(self, reading: Reading, is_oldest: Bool) -> Doubt? {
  is_alone = is_oldest and not @is_contested(reading)
  if may_follow_lost_wave(@edges, @gaps, times_of(@rings, reading.serials)) {
    is_stirred = reading.onsets.any(onset => onset.follows_stir)
    return if is_alone and not is_stirred { :after_gap } else { :crowded_after_gap }
  }

  if not is_alone { return :mixed }
  if may_be_late(@edges, reading.onsets) or may_be_early(@recent, reading.onsets) {
    return :mistimed
  }

  none
}

// How many of a reading's echoes count against a doubt. It takes `min_witnesses` to clear one.
fn Evidence.witnesses(self, reading: Reading, doubt: Doubt) -> Int {
  match doubt {
    :mixed | :mistimed =>
      @count_others(reading, (sensor, onset) => reading.has_witness(sensor, onset))

    // A lost ball's echoes can fit a place, and be borne out by later ones. But those are too
    // crowded to stand apart,
    :after_gap => @count_others(reading, (sensor, onset) => {
      reading.has_witness(sensor, onset)
        and not @rings[sensor].has_within(onset.time - build_up, onset.time)
    })

    // and they seldom come out of stillness and explain all that follows.
    :crowded_after_gap => 0
  }
}

// Whether the onset came exactly when one of its far echoes should, and no louder.
fn Reading.has_witness(self, sensor: Sensor, onset: Onset) -> Bool {
  @echoes.is_witness(sensor, onset) and @echoes.include(sensor, onset)
}

// Whether another source's waves may be mixed in with a reading's own.
fn Evidence.is_contested(self, reading: Reading) -> Bool {
  claim if are_echoes(reading.echoes, @rings, reading.serials) { not result }

  // If another ball supplied one of the four onsets, it has reached every sensor by this time.
  var until = 0
  for onset in reading.onsets { until = max(until, onset.time + @edges.crossing) }

  strays = @count_others(reading, (sensor, onset) => {
    onset.time <= until and not reading.echoes.include(sensor, onset)
  })

  strays > 0
}

// Whether a sensor may have missed a soft ball's direct wave, and been set off by the echoes from
// its own corner. Those are three, so with that wave they're at most four times as high as it.
fn may_be_late(edges: Edges, onsets: [Onset; sensor_count]) -> Bool {
  onsets.any(onset => onset.follows_stir and onset.peak <= 4 * edges.cabinet.threshold)
}

// Whether an earlier hit's echo may have set off a sensor just before the ball's own wave came. The
// onset then has the echo's time and first crest, but the ball's peak.
fn may_be_early(recent: Recent, onsets: [Onset; sensor_count]) -> Bool {
  // A ball that comes after the last echo is never doubted.
  claim if result {
    any hit in recent {
      any onset in onsets { hit is some(echoes) and onset.time <= echoes.end }
    }
  }

  for sensor, onset in onsets {
    if is_echo(recent, sensor, Onset { ..onset, peak: onset.crest }) { return true }
  }

  false
}

// Whether some of these onsets may be echoes, of a ball whose direct wave was lost in a gap. Those
// reach a sensor at least once a crossing, and the first after the gap may be taken for ringing.
fn may_follow_lost_wave(edges: Edges, gaps: [Gap], arrivals: Arrivals) -> Bool {
  claim if gaps.is_empty() { not result }

  edges.cabinet.echo > 0
    and arrivals.any(time => may_hide_wave(gaps, time - edges.crossing - build_up, time))
}

// Whether no sensor heard an echo of a reading, though a ball would surely have made one.
pub fn Evidence.is_jolt(self, reading: Reading) -> Bool {
  claim if result { @locator.cabinet.echo > 0 }
  claim if result {
    every sensor, ring in @rings { has_no_echo(ring, ring.end, sensor, reading) }
  }

  // A sensor is known to have been quiet until its next onset, or for as long as a verdict waits.
  (_, heard_at) = oldest(@rings) else panic("the reading's onsets are waiting")
  var quiet_until = [heard_at + 2 * @edges.crossing; sensor_count]
  for sensor, ring in @rings {
    invariant every done in 0..sensor { has_no_echo(@rings[done], @rings[done].end, done, reading) }

    for serial in ring.first..ring.end {
      invariant has_no_echo(ring, serial, sensor, reading)

      onset = ring.get(serial) else continue
      if serial == reading.serials[sensor] { continue }
      if reading.echoes.include(sensor, onset) { return false }
      quiet_until[sensor] = min(quiet_until[sensor], onset.time)
    }
  }

  // An earlier hit's echo can hide one that's several times as high, or be mistaken for it. So can
  // a gap, and any ringing that sets off the detector as that ends.
  lacks_sure_echo(@locator, reading.onsets, reading.impact.misfit, (sensor, time, crest) => {
    time + max_rise < quiet_until[sensor]
      and not is_echo(@recent, sensor, Onset { time, peak: crest / 4 })
      and not may_hide_wave(@gaps, time - 2 * max_latency, time + max_latency)
  })
}

pub inline fn is_echo(recent: Recent, sensor: Sensor, onset: Onset) -> Bool {
  recent.any(hit => hit is some(echoes) and echoes.include(sensor, onset))
}

// Counts among the waiting onsets that aren't the reading's own.
fn Evidence.count_others(self, reading: Reading, is_counted: fn(Sensor, Onset) -> Bool) -> Int {
  var count = 0
  for sensor, ring in @rings {
    for serial in ring.first..ring.end {
      onset = ring.get(serial) else continue
      count += Int(serial != reading.serials[sensor] and is_counted(sensor, onset))
    }
  }

  count
}

// Each digit of `combination` picks a waiting onset for one of the sensors that didn't lead.
fn choose(rings: Rings, leader: Sensor, combination: Size) -> Serials? {
  claim if result is some(chosen) { are_waiting(rings, chosen) }
  claim if combination == 0 and are_waiting(rings, firsts(rings)) { result == firsts(rings) }

  var serials: Serials = [0; sensor_count], digits = combination
  for sensor, ring in rings {
    serials[sensor] = try ring.nth_waiting(if sensor == leader { 0 } else { digits % choices })
    if sensor != leader { digits /= choices }
  }

  serials
}

// The sensor and the time of the oldest waiting onset.
pub fn oldest(rings: Rings) -> (Sensor, Int)? {
  claim if result is some((leader, time)) { rings[leader].oldest()?.time == time }
  claim every sensor in 0..sensor_count {
    every serial: Size {
      if rings[sensor].get(serial) is some(onset) {
        result is some((_, time)) and time <= onset.time
      }
    }
  }

  var found: (Sensor, Int)? = none
  for sensor, ring in rings {
    onset = ring.oldest() else continue
    if found is some((_, time)) and time <= onset.time { continue }
    found = (sensor, onset.time)
  }

  found
}

fn onsets_of(rings: Rings, serials: Serials) -> [Onset; sensor_count] {
  claim every sensor in 0..sensor_count { rings[sensor].get(serials[sensor]) == result[sensor] }

  var onsets = [Onset { time: 0, peak: 0 }; sensor_count]
  for sensor, ring in rings {
    onsets[sensor] = ring.get(serials[sensor]) else panic("the onset is waiting")
  }

  onsets
}

pub fn times_of(rings: Rings, serials: Serials) -> [Int; sensor_count] {
  onsets = onsets_of(rings, serials)
  [onsets[0].time, onsets[1].time, onsets[2].time, onsets[3].time]
}

// Whether these onsets are waiting, and this is their location.
pub spec fn Evidence.locates(self, serials: Serials, impact: Impact) -> Bool {
  are_waiting(@rings, serials) and @locator.locate(times_of(@rings, serials)) == impact
}

// Whether each sensor's oldest onset follows no stir or gap and doesn't begin like a recent hit's
// echo, those four have a location, all the other onsets are its echoes, and it isn't a jolt.
pub spec fn Evidence.is_plain_hit(self) -> Bool {
  serials = firsts(@rings)
  are_waiting(@rings, serials)
    and @locator.locate(times_of(@rings, serials)) is some(impact)
    and (every sensor in 0..sensor_count { @rings[sensor].oldest()?.follows_stir == false })
    and not may_be_early(@recent, onsets_of(@rings, serials))
    and not may_follow_lost_wave(@edges, @gaps, times_of(@rings, serials))
    and are_echoes(Echoes(@edges, impact, onsets_of(@rings, serials)), @rings, serials)
    and not @is_jolt(@reading(serials, impact))
}

spec fn are_waiting(rings: Rings, serials: Serials) -> Bool {
  every sensor in 0..sensor_count { rings[sensor].get(serials[sensor]) is not none }
}

spec fn firsts(rings: Rings) -> Serials {
  [rings[0].first, rings[1].first, rings[2].first, rings[3].first]
}

// Whether all the waiting onsets but these four are among the echoes.
spec fn are_echoes(echoes: Echoes, rings: Rings, direct: Serials) -> Bool {
  every sensor in 0..sensor_count {
    every serial: Size {
      if serial != direct[sensor] and rings[sensor].get(serial) is some(onset) {
        echoes.include(sensor, onset)
      }
    }
  }
}

// Whether none of the other onsets that are waiting before the serial `end` is among the echoes.
spec fn has_no_echo(ring: OnsetRing, end: Size, sensor: Sensor, reading: Reading) -> Bool {
  every serial in ring.first..end {
    if serial != reading.serials[sensor] and ring.get(serial) is some(onset) {
      not reading.echoes.include(sensor, onset)
    }
  }
}
