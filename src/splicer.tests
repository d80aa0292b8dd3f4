import random
import ./fixtures { any_gaps, batches_of, losing, rows_of }

test "each row is passed on once it's over, with zeros where it was lost, or else skipped" {
  var rng = random.new(each(0..100)), splicer = Splicer(), passed = List<Row>()
  var samples = List.filled_by(200 * row_samples, tick => i16(tick + 1))
  gaps = any_gaps(edit rng, before: 200 * row_micros)
  for batch in losing(gaps, batches_of([rows_of(samples); 4], until: 200 * row_micros)) {
    splicer.pass(batch, rows => passed.push(rows[3]))
    expect (splicer.unfinished is none) == (batch.until % row_micros == 0)
  }

  for (from, until) in gaps { samples[from / 4..until / 4].fill(0) }
  plain = rows_of(samples)
  expect passed == plain.filter(row => {
    near = plain[max(row.number - rows_to_measure, 0)..row.number + 1]
    near.any(heard => heard.samples.any(sample => sample != 0))
  })
}
