// Joins a recording's batches into the whole rows that detectors take, and fills its gaps.
//
// A brief gap is bridged by a straight line. Silence there would lower a detector's trigger, and a
// sensor's ringing would then pass for new onsets. A longer gap is silence, and is remembered for
// the controller.
import ./cabinet { Row, row_micros, row_samples, sample_micros, sensor_count }
import ./detector { rows_to_measure }
import ./gaps { Gap, remember }
import ./recording { Batch }

type Rows = [Row; sensor_count]

pub type Splicer {
  pub readonly unfinished: Rows? = none,  // As much of the latest row as has come, if not all has.
  next_row: Size = 0,  // The one after the latest.
  last: [i16; sensor_count] = [0; sensor_count],  // The latest samples.
  pub readonly gaps: List<Gap> = [],  // The recent ones that weren't bridged.
}

pub fn Splicer.new() -> Splicer { Splicer {} }

// Passes on the rows that this batch finishes. It skips all but the start of a long gap, as a
// detector allows, so a gap takes no longer to hear than a few rows.
pub fn Splicer.pass(edit self, batch: Batch, hear: fn(Rows)) {
  if batch.gap is some(gap) {
    if gap.is_brief() {
      for time in gap.from..gap.until by sample_micros { @join(@bridge(time, gap, batch), hear) }
    } else {
      remember(edit @gaps, gap)
    }
  }

  @join(batch, hear)
  (_, end) = batch.lanes()
  for sensor, row in batch.rows { @last[sensor] = row.samples[end - 1] }
}

// Stands in for the samples that were lost at this time, in the gap before the next batch.
fn Splicer.bridge(self, time: Int, gap: Gap, next: Batch) -> Batch {
  var rows = [Row { number: time / row_micros, samples: [0; row_samples] }; sensor_count]
  (first, _) = next.lanes()
  start = gap.from - sample_micros
  for sensor, edit row in rows {
    (before, after) = (Int(@last[sensor]), Int(next.rows[sensor].samples[first]))
    row.samples[time % row_micros / sample_micros] =
      i16(before + (after - before) * (time - start) / (gap.until - start))
  }

  Batch { rows, from: time, until: time + sample_micros }
}

fn Splicer.join(edit self, batch: Batch, hear: fn(Rows)) {
  var rows = batch.rows
  number = rows[0].number
  if @unfinished.take() is some(earlier) {
    if earlier[0].number < number {
      hear(earlier)
    } else {
      (first, _) = batch.lanes()
      for sensor, edit row in rows {
        row.samples[..first].copy_from(earlier[sensor].samples[..first])
      }
    }
  }

  for lost in @next_row..min(number, @next_row + rows_to_measure) {
    hear([Row { number: lost, samples: [0; row_samples] }; sensor_count])
  }

  @next_row = number + 1
  if batch.until == @next_row * row_micros { hear(rows) } else { @unfinished = rows }
}
