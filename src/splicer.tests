import random
import ./fixtures { any_gaps, batches_of, losing, rows_of }
import ./gaps { may_be_ringing }

test "each row is passed on once it's over, with zeros where many were lost, or else skipped" {
  var rng = random.new(each(0..100)), splicer = Splicer(), passed = List<Row>()
  var samples = List.filled_by(200 * row_samples, tick => i16(tick + 1))
  gaps = any_gaps(edit rng, before: 200 * row_micros)
  for batch in losing(gaps, batches_of([rows_of(samples); 4], until: 200 * row_micros)) {
    splicer.pass(batch, rows => passed.push(rows[3]))
    expect (splicer.unfinished is none) == (batch.until % row_micros == 0)
  }

  // The samples are on a straight line, so a brief gap makes no difference.
  for (from, until) in gaps {
    if until - from > 8 { samples[from / 4..until / 4].fill(0) }
  }

  plain = rows_of(samples)
  expect passed == plain.filter(row => {
    near = plain[max(row.number - rows_to_measure, 0)..row.number + 1]
    near.any(heard => heard.samples.any(sample => sample != 0))
  })
}

test "a gap of one or two rows is bridged by a straight line, even across a row's end" {
  at = each(5, 14, 15, 16)
  (lost, bridge) = each((1, [0, -32_767]), (2, [10_923, -10_922]))
  var samples = List.filled(2 * row_samples, i16(-32_767))
  samples[at - 1] = 32_767
  gap = (4 * at, 4 * (at + lost))
  var splicer = Splicer(), passed = List<i16>()
  for batch in losing([gap], batches_of([rows_of(samples); 4], until: 2 * row_micros)) {
    splicer.pass(batch, rows => passed.extend(rows[2].samples))
  }

  (samples[at], samples[at + 1]) = (i16(bridge[0]), i16(bridge[1]))
  expect passed == samples
}

test "only a gap of over two rows is remembered, and an onset may be ringing for 44 us after it" {
  still = batches_of([rows_of(List.filled(4 * row_samples, i16(0))); 4], until: 4 * row_micros)
  var splicer = Splicer()
  for batch in losing([(100, 108), (200, 212)], still) {
    splicer.pass(batch, _ => {})
  }

  gaps = splicer.gaps
  expect gaps == [Gap { from: 200, until: 212 }]
  expect not may_be_ringing(gaps, 108) and not may_be_ringing(gaps, 199)
  expect may_be_ringing(gaps, 209) and may_be_ringing(gaps, 255) and not may_be_ringing(gaps, 256)
}
