import random
import ./controller { Verdict }
import ./fixtures { any_strike, moved, point, sheet }
import ./game { Game }
import ./scene { Milliseconds }
import ./target { Target }

test "the accuracy map marks the squares that lose throws" {
  squares = [
    Tally { thrown: 2, located: 2, total_error: 4.0, worst_error: 3.0 },
    Tally { thrown: 2, located: 1, total_error: 31.0, worst_error: 31.0 },
    Tally { thrown: 2 },
    Tally { thrown: 2, located: 2, total_error: 10.0, worst_error: 5.0 },
  ]

  text = accuracy(Survey { columns: 2, rows: 2, force: 9, squares })
  expect text.lines()[2..].join("\n")
    == "  2  31*\n  -   5\n\nLocated 5 of 8 throws of force 9. Mean error 9.0 mm, worst 31.0 mm."
}

// The lines of a map, two squares wide, in which each square has this error and this many of its
// two throws located.
fn grid_of(squares: [(F64, Int)]) -> List<Text> {
  tallies = squares.map(((error, located)) => {
    Tally { thrown: 2, located, total_error: error * F64(located) }
  })

  rows = squares.size / 2
  text = accuracy(Survey { columns: 2, rows, force: 9, squares: tallies })
  text.lines()[2..2 + rows].map(line => "{line}")
}

test "an error of a meter doesn't push the map's other squares aside" {
  expect grid_of([(2.0, 2), (1200.0, 1), (1500.0, 2), (7.0, 2)]).join("\n")
    == "   2 1200*\n1500    7"
}

test "the map's rows line up, whatever the errors" (errors: [u16; 4]) {
  lines = grid_of(errors.map(error => (F64(error), 1)))
  expect lines[0].size == lines[1].size and lines[0].find('*') == lines[1].find('*')
}

// The plain version of a Line.
const column_widths = [12, 11, 6, 9, 7, 6, 5]

fn row(cells: [Text]) -> Text {
  var line = ""
  for column, cell in cells { line.add("{cell.pad_start(column_widths[column])}  ") }
  line
}

fn measurements(strikes: [Strike], call: Call) -> List<Text> {
  match call.verdict {
    :unlocated(heard_at) => [
      milliseconds(heard_at),
      "-",
      "-",
      "-",
      milliseconds(call.made_at - heard_at),
    ]
    :hit(Hit { impact, .. }) => [
      milliseconds(impact.moment),
      "{impact.place}",
      plain_distance(strikes, impact).map(off => off.to_fixed(0)) else "?",
      "{impact.misfit}",
      milliseconds(call.made_at - impact.moment),
    ]
  }
}

fn plain_distance(strikes: [Strike], impact: Impact) -> F64? {
  first = strikes.partition_point(strike => strike.moment < impact.moment - 1000)
  end = strikes.partition_point(strike => strike.moment <= impact.moment + 1000)
  places = strikes[first..end].filter_map(strike => strike.place())
  (try places.min_by(place => place.squared_distance(impact.place))).distance(impact.place)
}

fn milliseconds(micros: Int) -> Text { Milliseconds.units(micros).text() }

// A number of any length.
fn any_number(edit rng: random.Rng, most_digits: Int) -> Int {
  rng.below(Int(10).pow(rng.between(0, most_digits)))
}

test "a line is what the plain version prints" (seed: Int) {
  var rng = random.new(seed)
  moment = any_number(edit rng, 11) - rng.below(3000)
  strikes = List
    .filled_by(rng.below(4), _ => {
      moved(any_strike(edit rng, sheet(), before: 1), to: moment + rng.between(-3, 3) * 500)
    })
    .sorted_by(strike => strike.moment)

  place = point(any_number(edit rng, 5) % 20_001, any_number(edit rng, 5) % 20_001)
  hit = Hit { impact: Impact { place, moment, misfit: rng.below(1001) }, arrivals: [0; 4] }
  verdict: Verdict = if rng.chance(0.7) { :hit(hit) } else { :unlocated(moment) }
  barn = Target {
    name: "barn",
    points: 1 + any_number(edit rng, 6),
    radius: 9,
    lap: 1,
    path: [place],
  }

  var game = Game(any_number(edit rng, 8))
  for _ in 0..rng.below(20) { _ = game.judge([barn], verdict) }

  call = Call { made_at: moment + any_number(edit rng, 7), verdict, outcome: :missed, game }
  var line = Line {}
  line.add_call(strikes, call)
  plain = row(measurements(strikes, call) + ["{game.score}", "{game.balls_left}"])
  expect line.bytes[..line.size].utf8() == plain
}
