// Joins a recording's batches into the whole rows that detectors take, with silence in its gaps.
import ./cabinet { Row, row_micros, row_samples, sensor_count }
import ./detector { rows_to_measure }
import ./recording { Batch }

type Rows = [Row; sensor_count]

pub type Splicer {
  pub readonly unfinished: Rows? = none,  // As much of the latest row as has come, if not all has.
  next_row: Size = 0,                     // The one after the latest.
}

pub fn Splicer.new() -> Splicer { Splicer {} }

// Passes on the rows that this batch finishes. It skips all but the start of a long gap, as a
// detector allows, so a gap takes no longer to hear than a few rows.
pub fn Splicer.pass(edit self, batch: Batch, hear: fn(Rows)) {
  var rows = batch.rows
  number = rows[0].number
  if @unfinished.take() is some(earlier) {
    if earlier[0].number < number {
      hear(earlier)
    } else {
      (first, _) = batch.lanes()
      for sensor, edit row in rows {
        row.samples[..first].copy_from(earlier[sensor].samples[..first])
      }
    }
  }

  for lost in @next_row..min(number, @next_row + rows_to_measure) {
    hear([Row { number: lost, samples: [0; row_samples] }; sensor_count])
  }

  @next_row = number + 1
  if batch.until == @next_row * row_micros { hear(rows) } else { @unfinished = rows }
}
