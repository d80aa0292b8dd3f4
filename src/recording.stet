// Reads a recording of the four sensors, which is the CSV that `samples` writes.
//
// It never waits for more input than it needs, and keeps no line, so it can follow a pipe forever.
import io
import ./cabinet { Row, row_micros, row_samples, sample_micros, sensor_count }

pub const header = "microseconds,sensor1,sensor2,sensor3,sensor4"

// A row of samples from each sensor, which were heard up to the time `until`. A recording's last
// may be filled out with zeros. Any onset that those touch is known after `until`.
pub data Batch { rows: [Row; sensor_count], until: Int }

pub data WrongLine { recording: Text, line: Int }

pub WrongLine is Shown {
  fn text(self) -> Text {
    expected = if @line == 1 {
      header
    } else {
      "the time {(@line - 2) * sample_micros}, and four samples from -32768 to 32767"
    }

    "{@recording}: line {@line}: expected {expected}"
  }
}

pub type Recording {
  input: io.Reader,
  stop: Int?,
  time: Size = 0,  // That of the next line.
  state: State = :open,
}

type State = open | ended | wrong

// Checks the header. No line is read from the time `stop` on.
pub fn Recording.new(take input: io.Reader, stop: Int? = none) -> Recording {
  var recording = Recording { input, stop }
  if not recording.skip(header) or not (recording.skip("\n") or recording.skip("\r\n")) {
    fail WrongLine { recording: recording.input.name, line: 1 }
  }

  recording
}

fn Recording.skip(edit self, text: Str) -> Bool {
  _ = @input.fill(text.size)
  if not @input.buffered().starts_with(text) { return false }
  @input.skip(text.size)
  true
}

// Returns none at the end. It fails at a wrong line only once it has given all that came before.
pub fn Recording.next(edit self) -> Batch? {
  start = @time
  var rows = [Row { number: start / row_micros, samples: [0; row_samples] }; sensor_count]
  for at in 0..row_samples {
    samples = @read_line() else break
    for sensor, sample in samples { rows[sensor].samples[at] = sample }
  }

  if @time > start { return Batch { rows, until: @time } }
  if @state is :wrong {
    fail WrongLine { recording: @input.name, line: @time / sample_micros + 2 }
  }

  none
}

fn Recording.read_line(edit self) -> [i16; sensor_count]? {
  if @state is not :open or (@stop is some(stop) and @time >= stop) { return none }
  var line = Line {}
  while @input.fill(1) > 0 {
    bytes = @input.buffered()
    end = bytes.find_or_end('\n')
    for byte in bytes[..end] { line.add(byte) }
    if end == bytes.size {
      @input.skip(end)
      continue
    }

    @input.skip(end + 1)
    samples = line.samples_at(@time)
    if samples is none { @state = :wrong } else { @time += sample_micros }
    return samples
  }

  @state = :ended
  none
}

// What the bytes of a line have said so far. Its first number is the time.
type Line {
  numbers: [Int; 1 + sensor_count] = [0; 1 + sensor_count],
  column: Size = 0,
  sign: Int = 1,
  last: Seen = :separator,
}

type Seen = separator | minus | digit | carriage_return | nonsense

fn Line.add(edit self, byte: u8) {
  @last = match (@last, byte) {
    (:separator | :minus | :digit, '0'..='9') if @numbers[@column].abs() < Int.max_value() / 10 => {
      @numbers[@column] = 10 * @numbers[@column] + @sign * Int(byte - '0')
      :digit
    }
    (:separator, '-') if @column > 0 => {
      @sign = -1
      :minus
    }
    (:digit, ',') if @column < sensor_count => {
      (@column, @sign) = (@column + 1, 1)
      :separator
    }
    (:digit, '\r') => :carriage_return
    else => :nonsense
  }
}

// The samples, if the line is a whole row for this time.
fn Line.samples_at(self, time: Int) -> [i16; sensor_count]? {
  if @last is not :digit | :carriage_return { return none }
  if @column < sensor_count or @numbers[0] != time { return none }
  var samples = [i16(0); sensor_count]
  for sensor, edit sample in samples { sample = try i16.of(@numbers[1 + sensor]) }
  samples
}
