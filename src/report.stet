// What the commands print as text.
import io
import ./cabinet { block_micros, block_samples, sample_micros, silence }
import ./controller { Hit }
import ./game { Outcome }
import ./locate { Impact }
import ./scene { Milliseconds, Scene }
import ./session { Call, Session }
import ./survey { Survey, Tally }
import ./vibration { Strike, Wall }

pub fn samples(scene: Scene, from: Size, to: Size, write: fn([u8]) fails io.Error) {
  var wall = Wall(scene.cabinet, scene.acoustics, scene.strikes), block = silence
  write("microseconds,sensor1,sensor2,sensor3,sensor4\n")
  for millisecond in from..to {
    wall.sample(millisecond, edit block)
    for at in 0..block_samples {
      time = millisecond * block_micros + at * sample_micros
      write("{time},{block[0][at]},{block[1][at]},{block[2][at]},{block[3][at]}\n")
    }
  }
}

// A line for each call, and then the totals.
pub fn scores(scene: Scene, write: fn([u8]) fails io.Error) {
  write(row(["impact ms", "place", "off mm", "misfit us", "took ms", "score", "balls"], "call"))
  var session = Session(scene), located = 0, free = 0
  while not session.is_over() {
    session.play_round(call => {
      located += Int(call.verdict is :hit(_))
      free += Int(call.outcome is :free_throw)
      cells = measurements(scene, call) + ["{call.game.score}", "{call.game.balls_left}"]
      write(row(cells, outcome_text(scene, call.outcome)))
    })
  }

  game = session.game
  thrown = scene.strikes.count(strike => strike.source is :ball(_))
  write("\nScore {game.score}. Thrown {thrown}, located {located}, free throws {free}, ")
  write("balls left {game.balls_left}.\n")
}

const column_widths = [12, 11, 6, 9, 7, 6, 5]

fn row(cells: [Text], last: Str) -> Text {
  var line = ""
  for column, cell in cells { line.add("{cell.pad_start(column_widths[column])}  ") }
  "{line}{last}\n"
}

fn measurements(scene: Scene, call: Call) -> List<Text> {
  match call.verdict {
    :unlocated(heard_at) => [
      milliseconds(heard_at),
      "-",
      "-",
      "-",
      milliseconds(call.made_at - heard_at),
    ]
    :hit(Hit { impact, .. }) => [
      milliseconds(impact.moment),
      "{impact.place}",
      distance_from_script(scene.strikes, impact).map(off => off.to_fixed(0)) else "?",
      "{impact.misfit}",
      milliseconds(call.made_at - impact.moment),
    ]
  }
}

// How far the impact is from the nearest ball that the script threw within a millisecond of it.
fn distance_from_script(strikes: [Strike], impact: Impact) -> F64? {
  first = strikes.partition_point(strike => strike.moment < impact.moment - 1000)
  end = strikes.partition_point(strike => strike.moment <= impact.moment + 1000)
  places = strikes[first..end].filter_map(strike => strike.place())
  (try places.min_by(place => place.squared_distance(impact.place))).distance(impact.place)
}

fn milliseconds(micros: Int) -> Text { Milliseconds.units(micros).text() }

fn outcome_text(scene: Scene, outcome: Outcome) -> Text {
  match outcome {
    :scored(target) => "{scene.targets[target].name} +{scene.targets[target].points}"
    :missed => "miss"
    :free_throw => "free throw"
    :game_over => "game over"
  }
}

// The accuracy map, as a grid of numbers in the shape of the wall.
pub fn accuracy(survey: Survey) -> Text {
  var text = "Mean error in mm (* some throws weren't located, - none was)\n\n"
  for squares in survey.squares.chunks(survey.columns) {
    line = squares.map(square => square_text(square).pad_start(4)).join("")
    text.add("{line.trim_end()}\n")
  }

  "{text}\n{survey.summary()}\n"
}

fn square_text(square: Tally) -> Text {
  mean = square.mean_error() else return "- "
  mean.to_fixed(0) + if square.located < square.thrown { "*" } else { " " }
}
