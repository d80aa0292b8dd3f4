// One sensor's detector, and the onsets that it has found but the controller hasn't yet had.
import ./cabinet { Row, Sensitivity, block_micros, row_micros }
import ./detector { Detection, Detector, Onset, rows_to_measure }

// How far a sensor may be heard beyond the time that's been decided.
pub const max_rows_ahead = 512

// Onsets are at least `rows_to_measure` apart, and those in an unfinished block are left waiting.
pub const capacity = (max_rows_ahead + block_micros / row_micros) / rows_to_measure + 2

pub type Feed {
  detector: Detector,
  slots: [Detection; capacity] =
    [Detection { onset: Onset { time: 0, peak: 0 }, known_at: 0 }; capacity],
  first: Size = 0,  // How many have been taken.
  end: Size = 0,    // How many have been found.
  found: ProofOnly<List<Detection>> = proof_only([]),
} where first <= end <= first + capacity
  // The queue has all that's been found and not taken, and nothing else.
  claim @found.size == @end and every at in @first..@end { @slots[at % capacity] == @found[at] }
  claim every at in 1..@found.size { precedes(@found[at - 1], @found[at]) }
  claim every detection in @found { is_past(detection, @detector) }

spec fn precedes(earlier: Detection, later: Detection) -> Bool {
  earlier.onset.time < later.onset.time and earlier.known_at <= later.known_at
}

spec fn is_past(detection: Detection, detector: Detector) -> Bool {
  detection.is_prompt()
    and detection.onset.time < detector.earliest_time()
    and detection.known_at <= detector.earliest_known()
}

// All that `take_next` has returned, which is the start of all that the detector has found.
pub spec fn Feed.taken(self) -> [Detection] { @found[..@first] }

pub spec fn Feed.size(self) -> Int { @end - @first }

// Whether every onset that's yet to be taken comes after this time.
pub spec fn Feed.is_after(self, time: Int) -> Bool {
  time < (@peek()?.onset.time else @detector.earliest_time())
}

// Whether every onset in the queue is known at this time or later.
pub spec fn Feed.is_known_from(self, time: Int) -> Bool {
  if @peek() is some(next) { next.known_at >= time }
}

// It's for the onsets that come after the time `after`.
pub fn Feed.new(sensitivity: Sensitivity, after: Int) -> Feed {
  claim result.is_after(after) and result.peek() is none and result.taken().is_empty()

  Feed { detector: Detector(sensitivity, after) }
}

// Makes it as good as new, without clearing its slots.
pub fn Feed.restart(edit self, sensitivity: Sensitivity, after: Int) {
  claim @is_after(after) and @peek() is none and @taken().is_empty()

  @detector = Detector(sensitivity, after)
  (@first, @end) = (0, 0)
  @found = proof_only([])
}

// Rows that the detector has already had are ignored. This panics if the rows come so late that an
// onset was known by the time `decided`, or so early that the queue overflows.
pub simd fn Feed.hear(edit self, rows: [Row], decided: Int) {
  claim @taken() == (old self).taken()
  claim every time: Int {
    if (old self).is_after(time) { @is_after(time) }
  }

  claim every time: Int {
    if time <= decided and (old self).is_known_from(time) { @is_known_from(time) }
  }

  claim Detector.hear.calls.size <= rows.size
  claim never allocates

  var detector = @detector
  for row in rows {
    invariant @found.size == @end
      and every at in @first..@end { @slots[at % capacity] == @found[at] }
    invariant every at in 1..@found.size { precedes(@found[at - 1], @found[at]) }
    invariant every detection in @found { is_past(detection, detector) }
    invariant detector.earliest_time() >= @detector.earliest_time()
    invariant every at in old @end..@end {
      @found[at].known_at > decided and @found[at].onset.time >= @detector.earliest_time()
    }

    if row.number < detector.next_row { continue }
    detection = detector.hear(row) else continue
    if detection.known_at <= decided { panic("a sensor is heard before its time is decided") }
    if @end - @first == capacity { panic("a sensor is heard at most a window ahead") }
    @slots[@end % capacity] = detection
    @end += 1
    @found = proof_only(@found + [detection])
  }

  @detector = detector
}

// Like `hear`, for as much of the next row as has come by the time `until`.
pub fn Feed.glimpse(edit self, row: Row, until: Int, decided: Int) {
  claim @taken() == (old self).taken()
  claim every time: Int {
    if (old self).is_after(time) { @is_after(time) }
  }

  claim every time: Int {
    if time <= decided and (old self).is_known_from(time) { @is_known_from(time) }
  }

  claim never allocates
  claim terminates

  if row.number < @detector.next_row { return }
  detection = @detector.glimpse(row, until) else return
  if detection.known_at <= decided { panic("a sensor is heard before its time is decided") }
  if @end - @first == capacity { panic("a sensor is heard at most a window ahead") }
  @slots[@end % capacity] = detection
  @end += 1
  @found = proof_only(@found + [detection])
}

pub fn Feed.peek(self) -> Detection? {
  if @first < @end { @slots[@first % capacity] } else { none }
}

pub fn Feed.take_next(edit self) -> Detection {
  require @peek() is not none
  claim (old self).peek() == result and @taken() == (old self).taken() + [result]
  claim @size() == (old self).size() - 1
  claim result.is_prompt() and @is_after(result.onset.time) and @is_known_from(result.known_at)

  next = @slots[@first % capacity]
  @first += 1
  next
}
