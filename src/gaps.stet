// Tells the controller when a recording's rows were lost, since silence then is no evidence.
// It's told of no brief gap, as those are bridged.
import ./cabinet { frame_micros, sample_micros }

// The rows from the time `from` were lost, and the one at `until` wasn't.
pub data Gap { from: Int, until: Int }

pub fn Gap.lost_rows(self) -> Int { (@until - @from) / sample_micros }

// A wave takes longer than two rows to rise, so a brief gap can't hide one.
pub fn Gap.is_brief(self) -> Bool { @lost_rows() <= 2 }

// A sensor that's ringing has a crest this often.
const crest_micros = 44

// A verdict comes within a frame of its onsets, and looks back less than a frame before those.
const memory_micros = 2 * frame_micros

// Adds the latest gap, once the verdicts before it have been given. Those that no verdict can need
// are dropped in bulk, so that a recording with many is still heard quickly.
pub fn remember(edit gaps: List<Gap>, latest: Gap) {
  middle = gaps.size / 2
  if gaps.get(middle) is some(gap) and gap.until < latest.from - memory_micros {
    gaps.remove_range(0, middle + 1)
  }

  gaps.push(latest)
}

// Those of the gaps that have any of the time from `from` to `to`. They're in order.
fn gaps_within(gaps: [Gap], from: Int, to: Int) -> [Gap] {
  begun = gaps[..gaps.partition_point(gap => gap.from <= to)]
  begun[begun.partition_point(gap => gap.until <= from)..]
}

// Whether a wave that began between `from` and `to` may have begun in a gap.
pub fn may_hide_wave(gaps: [Gap], from: Int, to: Int) -> Bool {
  claim if gaps.is_empty() { not result }

  not gaps_within(gaps, from, to).is_empty()
}

// Whether an onset at this time may only be the rows coming back while its sensor was ringing.
pub fn may_be_ringing(gaps: [Gap], time: Int) -> Bool {
  claim if gaps.is_empty() { not result }

  may_hide_wave(gaps, time - crest_micros, time)
}
