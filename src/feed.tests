import ./cabinet { before_game, row_samples }
import ./fixtures { rows_of, sheet }

// An onset starts in every other row, which is as often as one can.
fn densest_rows(count: Size) -> List<Row> {
  rows_of(List.filled_by(count * row_samples, tick => i16(if tick % 32 == 0 { 9000 } else { 0 })))
}

test "overlapping windows of the densest onsets fit, and each onset comes out once" {
  rows = densest_rows(4 * max_rows_ahead)
  var feed = Feed(sheet().sensitivity(), after: before_game), times = List<Int>()
  for first in 0..rows.size by max_rows_ahead {
    end = first + max_rows_ahead
    feed.hear(rows[max(first - 3, 0)..end], decided: first * row_micros)
    while feed.peek() is some(next) and next.known_at <= end * row_micros {
      times.push(feed.take_next().onset.time)
    }
  }

  while feed.peek() is not none { times.push(feed.take_next().onset.time) }
  expect times == List.filled_by(rows.size / 2, index => index * 128 - 3)
}
