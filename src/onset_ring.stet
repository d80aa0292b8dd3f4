// One sensor's onsets that are waiting to be explained.
//
// Each gets a serial number that's never given again, and they can be spent in any order.
import ./detector { Onset }

pub const capacity = 32

pub type OnsetRing {
  slots: [Onset?; capacity] = [none; capacity],
  pub readonly first: Size = 0,  // No earlier serial is waiting.
  pub readonly end: Size = 0,    // The next onset's serial.
} where first <= end <= first + capacity
  claim @first == @end or @oldest() is not none
  claim every later in @first..@end {
    every earlier in @first..later {
      if @get(earlier) is some(a) and @get(later) is some(b) { a.time < b.time }
    }
  }

pub fn OnsetRing.new() -> OnsetRing { OnsetRing {} }

// Returns the onset with this serial, if it's waiting.
pub fn OnsetRing.get(self, serial: Size) -> Onset? {
  if @first <= serial < @end { @slots[serial % capacity] } else { none }
}

pub spec fn OnsetRing.is_spent(self, serial: Size) -> Bool {
  serial < @end and @get(serial) is none
}

// Whether all that was spent in an earlier state of the ring still is.
pub spec fn OnsetRing.follows(self, earlier: OnsetRing) -> Bool {
  every serial: Size {
    if earlier.is_spent(serial) { @is_spent(serial) }
  }
}

// Whether it has gained nothing since an earlier state.
pub spec fn OnsetRing.is_part_of(self, earlier: OnsetRing) -> Bool {
  @end == earlier.end
    and every serial: Size { @get(serial) is none or @get(serial) == earlier.get(serial) }
}

// Whether every waiting onset's time is from `from` to `to`.
pub spec fn OnsetRing.is_between(self, from: Int, to: Int) -> Bool {
  every serial: Size {
    if @get(serial) is some(onset) { from <= onset.time <= to }
  }
}

pub spec fn OnsetRing.lacks(self, time: Int) -> Bool {
  every serial: Size {
    if @get(serial) is some(onset) { onset.time != time }
  }
}

pub fn OnsetRing.oldest(self) -> Onset? { @get(@first) }

// Whether an onset is waiting whose time is `from` or later, but before `until`.
pub fn OnsetRing.has_within(self, from: Int, until: Int) -> Bool {
  for serial in @first..@end {
    if @get(serial) is some(onset) and from <= onset.time < until { return true }
  }

  false
}

pub fn OnsetRing.is_full(self) -> Bool { @end - @first == capacity }

// Returns false if the ring is full. It's the newest onset that's lost, since direct waves come
// first.
pub fn OnsetRing.push(edit self, onset: Onset) -> Bool {
  proved require @is_between(Int.min_value(), onset.time - 1)
  claim every serial in 0..old @end { @get(serial) == (old self).get(serial) }
  claim result == not (old self).is_full()
  claim if result { @end == old @end + 1 and @get(old @end) == onset } else { self == old self }

  if @is_full() { return false }
  @slots[@end % capacity] = onset
  @end += 1
  true
}

pub fn OnsetRing.spend(edit self, serial: Size) {
  require @get(serial) is not none
  claim @is_spent(serial) and @end == old @end
  claim every other: Size {
    if other != serial { @get(other) == (old self).get(other) }
  }

  @slots[serial % capacity] = none
  while @first < @end and @slots[@first % capacity] is none { @first += 1 }
}

pub fn OnsetRing.spend_where(edit self, is_unwanted: fn(Onset) -> Bool) {
  claim @follows(old self) and @is_part_of(old self)
  claim every serial: Size {
    if (old self).get(serial) is some(onset) { @get(serial) == onset or is_unwanted(onset) }
  }

  for serial in @first..@end {
    if @get(serial) is some(onset) and is_unwanted(onset) { @spend(serial) }
  }
}

// The serial of the waiting onset that has `n` waiting before it.
pub fn OnsetRing.nth_waiting(self, n: Size) -> Size? {
  claim if n == 0 and @first < @end { result == @first }

  var before = 0
  for serial in @first..@end {
    if @get(serial) is none { continue }
    if before == n { return serial }
    before += 1
  }

  none
}
