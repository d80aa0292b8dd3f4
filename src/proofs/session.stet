// Why a game's verdicts are fair: each controller's are, and their spans of time don't overlap.
part of session

spec fn start_of(stretches: [Stretch], index: Int, end: Int) -> Int {
  if 0 <= index < stretches.size { stretches[index].after } else { end }
}

// Whether they fill the span from `after` to `until`, one after another.
spec fn are_in_turn(stretches: [Stretch], after: Int, until: Int) -> Bool {
  after <= until and start_of(stretches, 0, until) == after and every index, stretch in stretches {
    after <= stretch.after and stretch.until == start_of(stretches, index + 1, until)
  }
}

proof fn joining_is_fair(
  earlier: [Ruling],
  more: [Ruling],
  cabinet: Cabinet,
  after: Int,
  stretch: Stretch,
) {
  require after <= stretch.after, are_fair(earlier, cabinet, after, stretch.after)
  require are_fair(more, cabinet, stretch.after, stretch.until)
  claim are_fair(earlier + more, cabinet, after, stretch.until)
}
