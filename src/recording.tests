import random
import system { FakeDisk }

with Fs, Disk, FileInfo, FileControl = FakeDisk.new()

// Each batch of a file with this text.
fn batches_of(text: Str, stop: Int? = none, max_gap: Size = max_gap_rows) -> List<Batch> {
  Fs.files["wall.csv"] = copy text.bytes
  var recording = Recording(io.reader("wall.csv"), max_gap, stop), batches = List<Batch>()
  while recording.next() is some(batch) { batches.push(batch) }
  batches
}

fn still_lines(count: Int) -> Text {
  "{header}\n" + List.filled_by(count, tick => "{4 * tick},0,0,0,0\n").join("")
}

test "a recording gives back its samples, with either line end" {
  var rng = random.new(1), text = header + each("\n", "\r\n")
  samples = List.filled_by(1003, _ => List.filled_by(4, _ => rng.between(-32_768, 32_767)))
  for tick, four in samples {
    text.add("{4 * tick},{four.map(sample => "{sample}").join(",")}")
    text.add(if rng.chance(0.5) { "\n" } else { "\r\n" })
  }

  batches = batches_of(text)
  expect batches.map(batch => batch.until) == List.filled_by(63, at => min(64 * (at + 1), 4012))
  for tick, four in samples {
    rows = batches[tick / 16].rows
    expect rows.all(row => row.number == tick / 16)
    expect rows.map(row => Int(row.samples[tick % 16])) == four
  }
}

test "a last line with no line end is ignored, whatever it has" {
  last = each("", "8,1,2,3,4", "8,1,2,3,4\r", "8,1,", "nonsense")
  expect batches_of(still_lines(2) + last).map(batch => batch.until) == [8]
  expect batches_of(still_lines(0) + last).is_empty()
}

test "a wrong header is line 1" {
  text = each("", "\n", header, "{header}\r", "{header},\n", "\u{feff}{header}\n", "0,0,0,0,0\n")
  expect batches_of(text) fails WrongLine { line: 1, .. }
}

test "a wrong row is named by its line" {
  row = each(
    "",
    "\r",
    "8,0,0,0",
    "8,0,0,0,",
    "8,0,0,0,0,0",
    "4,0,0,0,0",
    "0,0,0,0,0",
    "10,0,0,0,0",
    "14,0,0,0,0",
    "1000012,0,0,0,0",
    "99999999999999999999996,0,0,0,0",
    "12,0,0,0",
    "8,32768,0,0,0",
    "8,0,0,0,-32769",
    "8,0,99999999999999999999999,0,0",
    "8,0,,0,0",
    "8,0,-,0,0",
    "8,0,--1,0,0",
    "8,0,1-1,0,0",
    "8,0,+1,0,0",
    "8,0, 1,0,0",
    "8,0,1.0,0,0",
    "8,0,0\r,0,0",
    "8,0,0,0,0\r\r",
  )

  expect batches_of("{still_lines(2)}{row}\n12,0,0,0,0\n") fails WrongLine { line: 4, .. }
}

test "the samples may be as loud as a converter's" {
  rows = batches_of("{header}\n0,-32768,32767,-0,007\n")[0].rows
  expect rows.map(row => row.samples[0]) == [-32_768, 32_767, 0, 7]
}

test "the rows before a wrong one are given first" {
  Fs.files["wall.csv"] = copy "{still_lines(3)}oops\n".bytes
  var recording = Recording(io.reader("wall.csv"), max_gap_rows)
  expect recording.next()?.until == 12
  expect recording.next() fails WrongLine { line: 5, .. }
}

test "no line is read from the stop on" {
  expect batches_of("{still_lines(20)}oops\n", stop: 80).map(batch => batch.until) == [64, 80]
  expect batches_of("{still_lines(20)}oops\n", stop: 84) fails WrongLine { line: 22, .. }
}

// A recording whose lines have these times. Each one's first sample is its place among them,
// from 1.
fn lines_at(times: [Int]) -> Text {
  "{header}\n" + List.filled_by(times.size, at => "{times[at]},{at + 1},0,0,0\n").join("")
}

test "a gap ends a batch, and the line after it is one of its own" {
  batches = batches_of(lines_at([0, 4, 12, 16, 20, 1_000_024, 1_000_060, 1_000_064]))
  expect batches.map(batch => (batch.from, batch.until - batch.from))
    == [(0, 8), (12, 4), (16, 8), (1_000_024, 4), (1_000_060, 4), (1_000_064, 4)]
}

test "each sample keeps its own time, and each gap is counted and given with its batch" (
  seed: Int,
) {
  var rng = random.new(seed), times: List<Int> = [0], losses = Losses {}
  for at in 0..100 {
    lost = [0, 0, 0, 0, 1, rng.below(40), rng.below(250_001), 250_000][rng.below(8)]
    times.push(times[at] + 4 * (lost + 1))
    losses = Losses { gaps: losses.gaps + Int(lost > 0), rows: losses.rows + lost }
  }

  Fs.files["wall.csv"] = copy "{lines_at(times)}oops\n".bytes
  var recording = Recording(io.reader("wall.csv"), max_gap_rows), given = 0
  while given < times.size and recording.next() is some(batch) {
    due = if given == 0 { 0 } else { times[given - 1] + 4 }
    expect batch.gap == if batch.from == due { none } else { Gap { from: due, until: batch.from } }
    for at, sample in batch.rows[0].samples {
      time = 64 * batch.rows[0].number + 4 * at
      expect (sample != 0) == (batch.from <= time < batch.until)
      if sample == 0 { continue }
      expect sample == given + 1 and time == times[given]
      given += 1
    }
  }

  expect given == times.size and recording.losses == losses
  expect recording.next() fails WrongLine { line: 103, .. }
}

test "no gap comes before the first row, or where none is allowed" {
  expect batches_of(lines_at([4, 8])) fails WrongLine { line: 2, time: 0, .. }
  expect batches_of(lines_at([0, 4, 12]), max_gap: 0) fails WrongLine { line: 4, time: 8, .. }
}

test "a stop that's in a gap takes the line that ends it, and no more" {
  expect batches_of("{lines_at([0, 400])}oops\n", stop: 80).map(batch => batch.until) == [4, 404]
}

// The plain version of a Line.
fn plain_row(text: Str) -> List<Int>? {
  words = (text.strip_suffix("\r") else text).split(',').list()
  numbers = words.filter_map(word => if word.starts_with("+") { none } else { word.to_int() })
  if words.size != 5 or numbers.size != 5 or words[0].starts_with("-") { return none }
  if numbers[1..].all(number => -32_768 <= number <= 32_767) { numbers } else { none }
}

test "a damaged row is read as the plain version reads it" {
  var rng = random.new(1)
  for _ in 0..5000 {
    var bytes = copy "8,-3276,32767,0,-15\r".bytes, line = Line {}
    for _ in 0..rng.below(4) {
      if rng.chance(0.5) { _ = bytes.remove(rng.below(bytes.size)) }
      if rng.chance(0.5) {
        bytes.insert(rng.below(bytes.size + 1), "0189,-+ \r"[rng.below(9)])
      }
    }

    for byte in bytes { line.add(byte) }
    expect line.row().map(((time, samples)) => [time] + samples.map(sample => Int(sample)))
      == plain_row(bytes.utf8_lossy())
  }
}
