// The queue of one sensor's onsets that have been found, but that the controller hasn't yet had.
import ./cabinet { block_micros, row_micros }
import ./detector { Detection, Onset, rows_to_measure }

// How far a sensor may be heard beyond the time that's been decided.
pub const max_rows_ahead = 512

// Onsets are at least `rows_to_measure` apart, and those in an unfinished block are left waiting.
pub const capacity = (max_rows_ahead + block_micros / row_micros) / rows_to_measure + 2

pub type Feed {
  slots: [Detection; capacity] =
    [Detection { onset: Onset { time: 0, peak: 0 }, known_at: 0 }; capacity],
  first: Size = 0,  // How many have been taken.
  end: Size = 0,    // How many have been found.
  found: ProofOnly<List<Detection>> = proof_only([]),

  // The latest onset's time, and when that was known. The next has to follow these.
  pub readonly latest_time: Int,
  pub readonly latest_known: Int = 0,
} where first <= end <= first + capacity
  // The queue has all that's been found and not taken, and nothing else.
  claim @found.size == @end and every at in @first..@end { @slots[at % capacity] == @found[at] }
  claim every at in 1..@found.size { precedes(@found[at - 1], @found[at]) }
  claim every detection in @found {
    detection.is_prompt()
      and detection.onset.time <= @latest_time
      and detection.known_at <= @latest_known
  }

spec fn precedes(earlier: Detection, later: Detection) -> Bool {
  earlier.onset.time < later.onset.time and earlier.known_at <= later.known_at
}

// All that `take_next` has returned, which is the start of all that's been found.
pub spec fn Feed.taken(self) -> [Detection] { @found[..@first] }

pub spec fn Feed.size(self) -> Int { @end - @first }

// Whether every onset that's yet to be taken comes after this time.
pub spec fn Feed.is_after(self, time: Int) -> Bool {
  if @peek() is some(next) { time < next.onset.time } else { time <= @latest_time }
}

// Whether every onset in the queue is known at this time or later.
pub spec fn Feed.is_known_from(self, time: Int) -> Bool {
  if @peek() is some(next) { next.known_at >= time }
}

// It's for the onsets that come after the time `after`.
pub fn Feed.new(after: Int) -> Feed {
  claim result.is_after(after) and result.peek() is none and result.taken().is_empty()

  Feed { latest_time: after }
}

// Makes it as good as new, without clearing its slots.
pub fn Feed.restart(edit self, after: Int) {
  claim @is_after(after) and @peek() is none and @taken().is_empty()

  (@first, @end) = (0, 0)
  (@latest_time, @latest_known) = (after, 0)
  @found = proof_only([])
}

// Whether an onset comes after all that have been added.
pub fn Feed.can_add(self, detection: Detection) -> Bool {
  detection.onset.time > @latest_time and detection.known_at >= @latest_known
}

// This panics if the onset comes so late that it was known by the time `decided`, or so early that
// the queue overflows.
pub inline fn Feed.add(edit self, detection: Detection, decided: Int) {
  proved require detection.is_prompt() and @can_add(detection)
  claim @latest_time == detection.onset.time and @latest_known == detection.known_at
  claim @taken() == (old self).taken()
  claim every time: Int {
    if (old self).is_after(time) { @is_after(time) }
  }

  claim every time: Int {
    if time <= decided and (old self).is_known_from(time) { @is_known_from(time) }
  }

  claim never allocates
  claim terminates

  if detection.known_at <= decided { panic("a sensor is heard before its time is decided") }
  if @end - @first == capacity { panic("a sensor is heard at most a window ahead") }
  @slots[@end % capacity] = detection
  @end += 1
  @found = proof_only(@found + [detection])
  (@latest_time, @latest_known) = (detection.onset.time, detection.known_at)
}

pub fn Feed.peek(self) -> Detection? {
  if @first < @end { @slots[@first % capacity] } else { none }
}

pub fn Feed.take_next(edit self) -> Detection {
  require @peek() is not none
  claim (old self).peek() == result and @taken() == (old self).taken() + [result]
  claim @size() == (old self).size() - 1
  claim result.is_prompt() and @is_after(result.onset.time) and @is_known_from(result.known_at)

  next = @slots[@first % capacity]
  @first += 1
  next
}
