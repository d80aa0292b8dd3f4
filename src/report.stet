// What the commands print as text.
import io
import ./cabinet { block_micros, block_samples, sample_micros, silence }
import ./controller { Hit }
import ./game { Game }
import ./locate { Impact }
import ./recording { Losses }
import ./referee { Call }
import ./scene { Scene }
import ./survey { Survey, Tally }
import ./vibration { Strike, Wall }

pub fn samples(scene: Scene, from: Size, to: Size, write: fn([u8]) fails io.Error) {
  var wall = Wall(scene.cabinet, scene.acoustics, scene.strikes), block = silence
  write("{recording.header}\n")
  for millisecond in from..to {
    wall.sample(millisecond, edit block)
    for at in 0..block_samples {
      time = millisecond * block_micros + at * sample_micros
      write("{time},{block[0][at]},{block[1][at]},{block[2][at]},{block[3][at]}\n")
    }
  }
}

// A line for each call that `play` announces, and then the totals.
pub fn scores<E>(
  scene: Scene,
  write: fn([u8]) fails io.Error,
  play: fn(fn(Call) fails io.Error) fails E | io.Error,
) fails E | io.Error {
  write("   impact ms        place  off mm  misfit us  took ms   score  balls  call\n")
  prizes = scene.targets.map(target => "{target.name} +{target.points}\n")
  var game = Game(scene.balls), located = 0, free = 0
  play(call => {
    game = call.game
    located += Int(call.verdict is :hit(_))
    free += Int(call.outcome is :free_throw)
    var line = Line {}
    line.add_call(scene.strikes, call)
    write(line.bytes[..line.size])
    write(match call.outcome {
      :scored(target) => prizes[target][..]
      :missed => "miss\n"
      :free_throw => "free throw\n"
      :game_over => "game over\n"
    })
  })

  thrown = scene.strikes.count(strike => strike.source() is :ball(_))
  write("\nScore {game.score}. Thrown {thrown}, located {located}, free throws {free}, ")
  write("balls left {game.balls_left}.\n")
}

// The line that follows the totals, if the recording had gaps.
pub fn losses(lost: Losses, write: fn([u8]) fails io.Error) {
  if lost.gaps > 0 { write("Gaps {lost.gaps}, rows lost {lost.rows}.\n") }
}

// The columns of a call, up to its outcome. It has room for seven of the longest numbers.
type Line { bytes: [u8; 192] = [' '; 192], size: Size = 0 }

fn Line.add_call(edit self, strikes: [Strike], call: Call) {
  match call.verdict {
    :unlocated(heard_at) => {
      @add_milliseconds(12, heard_at)
      for width in [11, 6, 9] { @add_mark(width, '-') }
      @add_milliseconds(7, call.made_at - heard_at)
    }
    :hit(Hit { impact, .. }) => {
      @add_milliseconds(12, impact.moment)
      comma = @put_digits(@add_cell(11, 0), impact.place.y) - 1
      @bytes[comma] = ','
      _ = @put_digits(comma, impact.place.x)
      if distance_from_script(strikes, impact) is some(off) {
        @add_number(6, off)
      } else {
        @add_mark(6, '?')
      }

      @add_number(9, impact.misfit)
      @add_milliseconds(7, call.made_at - impact.moment)
    }
  }

  @add_number(6, call.game.score)
  @add_number(5, call.game.balls_left)
}

// Makes room for `size` characters in a column, and the gap after it. Returns where they end.
inline fn Line.add_cell(edit self, width: Size, size: Size) -> Size {
  @size += max(width, size) + 2
  @size - 2
}

// Writes backward from `end`, and returns where the number starts.
inline fn Line.put_digits(edit self, end: Size, number: Size) -> Size {
  var at = end, rest = number
  loop {
    at -= 1
    @bytes[at] = '0' + u8(rest % 10)
    rest /= 10
    if rest == 0 { return at }
  }
}

fn digit_count(number: Size) -> Size { max(number, 1).ilog10() + 1 }

fn Line.add_mark(edit self, width: Size, mark: u8) {
  end = @add_cell(width, 1)
  @bytes[end - 1] = mark
}

inline fn Line.add_number(edit self, width: Size, number: Size) {
  _ = @put_digits(@add_cell(width, digit_count(number)), number)
}

inline fn Line.add_milliseconds(edit self, width: Size, micros: Int) {
  (whole, fraction) = (micros.abs() / 1000, micros.abs() % 1000)

  // The point takes the place of the 1 that keeps the fraction's zeros.
  point = @put_digits(@add_cell(width, Int(micros < 0) + digit_count(whole) + 4), 1000 + fraction)
  @bytes[point] = '.'
  start = @put_digits(point, whole)
  if micros < 0 { @bytes[start - 1] = '-' }
}

// How far the impact is from the nearest ball that the script threw within a millisecond of it.
fn distance_from_script(strikes: [Strike], impact: Impact) -> Size? {
  var least: Int? = none
  for strike in strikes[strikes.partition_point(strike => strike.moment < impact.moment - 1000)..] {
    if strike.moment > impact.moment + 1000 { break }
    squared = (strike.place() else continue).squared_distance(impact.place)
    least = min(least else squared, squared)
  }

  ((4 * (try least)).isqrt() + 1) / 2  // This is the root to the nearest millimeter.
}

// The accuracy map, as a grid of numbers in the shape of the wall.
pub fn accuracy(survey: Survey) -> Text {
  var text = "Mean error in mm (* some throws weren't located, - none was)\n\n"
  longest = survey.squares.map(square => square_text(square).size).max() else 0
  for squares in survey.squares.chunks(survey.columns) {
    line = squares.map(square => square_text(square).pad_start(max(longest, 4))).join("")
    text.add("{line.trim_end()}\n")
  }

  "{text}\n{survey.summary()}\n"
}

fn square_text(square: Tally) -> Text {
  mean = square.mean_error() else return "- "
  mean.to_fixed(0) + if square.located < square.thrown { "*" } else { " " }
}
