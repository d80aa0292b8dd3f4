import ./cabinet { row_micros, row_samples }
import ./feed { max_rows_ahead }
import ./fixtures { rows_of, sheet }

// An onset starts in every other row, which is as often as one can.
fn densest_rows(count: Size) -> List<Row> {
  rows_of(List.filled_by(count * row_samples, tick => i16(if tick % 32 == 0 { 9000 } else { 0 })))
}

// The times of the onsets that are waiting in a feed, and are known by `until`.
fn times_known(take feed: Feed, until: Int) -> List<Int> {
  var times = List<Int>()
  while feed.peek() is some(next) and next.known_at <= until {
    times.push(feed.take_next().onset.time)
  }

  times
}

test "overlapping windows of the densest onsets fit, and each onset comes out once" {
  rows = densest_rows(4 * max_rows_ahead)
  (locator, edges) = (Locator(sheet()), Edges(sheet()))
  var listener = Listener(locator, edges), times = List<Int>()
  for first in 0..rows.size by max_rows_ahead {
    end = first + max_rows_ahead
    listener.hear(0, rows[max(first - 3, 0)..end])
    times.append(times_known(listener.dispatcher.feeds[0], until: end * row_micros))
    while listener.decide(end * row_micros) is not none {}
  }

  times.append(times_known(listener.dispatcher.feeds[0], until: Int.max_value()))
  expect times == List.filled_by(rows.size / 2, index => index * 128 - 3)
}
