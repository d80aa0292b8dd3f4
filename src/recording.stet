// Reads a recording of the four sensors, which is the CSV that `samples` writes.
//
// It never waits for more input than it needs, and keeps no line, so it can follow a pipe forever.
import io
import ./cabinet { Row, row_micros, row_samples, sample_micros, sensor_count }
import ./gaps { Gap }

pub const header = "microseconds,sensor1,sensor2,sensor3,sensor4"

// A sampler may lose this many rows in a run, which is a second's.
pub const max_gap_rows = 250_000

// Each sensor's samples from the time `from` up to `until`, in their places in one Row. The rest of
// that is zeros. A batch starts where the one before it ended, unless it has the gap between them.
pub data Batch { rows: [Row; sensor_count], from: Int, until: Int, gap: Gap? = none }

// The places in its rows that a batch's samples start and end at.
pub fn Batch.lanes(self) -> (Size, Size) {
  start = @rows[0].number * row_micros
  ((@from - start) / sample_micros, (@until - start) / sample_micros)
}

pub data Losses { gaps: Size = 0, rows: Size = 0 }

pub data WrongLine { recording: Text, line: Int, time: Int = 0 }

pub WrongLine is Shown {
  fn text(self) -> Text {
    expected = if @line == 1 {
      header
    } else {
      "the time {@time}, and four samples from -32768 to 32767"
    }

    "{@recording}: line {@line}: expected {expected}"
  }
}

type Samples = [i16; sensor_count]

pub type Recording {
  input: io.Reader,
  stop: Int?,
  max_gap: Size,
  time: Size = 0,  // That of the next line, unless there's a gap.
  state: State = :open,
  pub readonly losses: Losses = Losses {},
}

// A gap is only found by reading the line after it, whose samples then wait for their turn.
type State = open | after_gap(Gap, Samples) | ended | wrong

// Checks the header. A gap of over `max_gap` rows is wrong. No more is read once the lines have
// reached the time `stop`.
pub fn Recording.new(take input: io.Reader, max_gap: Size, stop: Int? = none) -> Recording {
  var recording = Recording { input, stop, max_gap }
  if not recording.skip(header) or not (recording.skip("\n") or recording.skip("\r\n")) {
    fail WrongLine { recording: recording.input.name, line: 1 }
  }

  recording
}

fn Recording.skip(edit self, text: Str) -> Bool {
  _ = @input.fill(text.size)
  if not @input.buffered().starts_with(text) { return false }
  @input.skip(text.size)
  true
}

// Returns none at the end. It fails at a wrong line only once it has given all that came before.
pub fn Recording.next(edit self) -> Batch? {
  var batch = batch_at(@time)
  for at in batch.lanes().0..row_samples {
    samples = @read_line() else break
    batch.add(at, samples)
  }

  if batch.until > batch.from { return batch }

  // The line after a gap is a batch of its own, so that what fell due meanwhile waits for no more.
  if @state is :after_gap(gap, samples) {
    @state = :open
    batch = Batch { ..batch_at(gap.until), gap }
    batch.add(batch.lanes().0, samples)
    return batch
  }

  if @state is :wrong {
    line = @time / sample_micros - @losses.rows + 2
    fail WrongLine { recording: @input.name, line, time: @time }
  }

  none
}

fn batch_at(time: Size) -> Batch {
  rows = [Row { number: time / row_micros, samples: [0; row_samples] }; sensor_count]
  Batch { rows, from: time, until: time }
}

fn Batch.add(edit self, at: Size, samples: Samples) {
  for sensor, sample in samples { @rows[sensor].samples[at] = sample }
  @until += sample_micros
}

// Returns the next line's samples, if they follow straight on from the last.
fn Recording.read_line(edit self) -> Samples? {
  if @state is not :open or (@stop is some(stop) and @time >= stop) { return none }
  var line = Line {}
  while @input.fill(1) > 0 {
    bytes = @input.buffered()
    end = bytes.find_or_end('\n')
    for byte in bytes[..end] { line.add(byte) }
    if end == bytes.size {
      @input.skip(end)
      continue
    }

    @input.skip(end + 1)
    (time, samples) = line.row() else {
      @state = :wrong
      return none
    }

    if time != @time {
      @skip_to(time, samples)
      return none
    }

    @time += sample_micros
    return samples
  }

  @state = :ended
  none
}

// Takes a row that isn't the one that was due. It either ends a gap, or is wrong.
fn Recording.skip_to(edit self, time: Int, samples: Samples) {
  gap = Gap { from: @time, until: time }
  if gap.from == 0 or gap.until % sample_micros != 0 or not (0 < gap.lost_rows() <= @max_gap) {
    @state = :wrong
    return
  }

  @losses = Losses { gaps: @losses.gaps + 1, rows: @losses.rows + gap.lost_rows() }
  (@time, @state) = (time + sample_micros, :after_gap(gap, samples))
}

// What the bytes of a line have said so far. Its first number is the time.
type Line {
  numbers: [Int; 1 + sensor_count] = [0; 1 + sensor_count],
  column: Size = 0,
  magnitude: Int = 0,  // That of the number in this column, so far.
  sign: Int = 1,
  last: Seen = :separator,
}

type Seen = separator | minus | digit | carriage_return | nonsense

fn Line.add(edit self, byte: u8) {
  @last = match (@last, byte) {
    (:separator | :minus | :digit, '0'..='9') if @magnitude < Int.max_value() / 10 => {
      @magnitude = 10 * @magnitude + Int(byte - '0')
      @numbers[@column] = @sign * @magnitude
      :digit
    }
    (:separator, '-') if @column > 0 => {
      @sign = -1
      :minus
    }
    (:digit, ',') if @column < sensor_count => {
      (@column, @magnitude, @sign) = (@column + 1, 0, 1)
      :separator
    }
    (:digit, '\r') => :carriage_return
    else => :nonsense
  }
}

// The time and the samples, if the line is a whole row.
fn Line.row(self) -> (Int, Samples)? {
  if @last is not :digit | :carriage_return { return none }
  if @column < sensor_count { return none }
  var samples = [i16(0); sensor_count]
  for sensor, edit sample in samples { sample = try i16.of(@numbers[1 + sensor]) }
  (@numbers[0], samples)
}
