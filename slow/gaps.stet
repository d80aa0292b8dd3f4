// Measures what gaps do to lone, firm balls, for the table in docs/MEASUREMENTS.md.
import random
import /src/cabinet { Cabinet, Point, Row, row_micros, sample_micros }
import /src/echoes { Edges }
import /src/gaps { Gap }
import /src/live { Live }
import /src/locate { Locator }
import /src/recording { Batch }
import /src/referee { Call }
import /src/scene { Scene }
import /src/vibration { Acoustics, Strike, Wall }

const balls = 10_000
const moment = 8000

type Timing = before | on_waves | on_echoes | brief_and_often

// `first` and `last` are when the ball's direct waves reach the sensors.
fn gaps_for(
  edit rng: random.Rng,
  timing: Timing,
  first: Int,
  last: Int,
  crossing: Int,
) -> List<Gap> {
  length = sample_micros * rng.between(1, [10, 100, 1000][rng.below(3)])
  start = match timing {
    :before => first - rng.below(crossing) - length
    :on_waves => rng.between(first - length, last + 40)
    :on_echoes => last + 40 + rng.below(2 * crossing)
    :brief_and_often => return brief_gaps(edit rng, until: last + 12 * crossing)
  }

  from = start.round_up(sample_micros)
  [Gap { from, until: from + length }]
}

fn brief_gaps(edit rng: random.Rng, until: Int) -> List<Gap> {
  var gaps = List<Gap>(), time = 0
  while time < until {
    from = time + sample_micros * rng.between(1, 50)
    time = from + sample_micros * rng.between(1, 2)
    gaps.push(Gap { from, until: time })
  }

  gaps
}

fn calls_heard(take live: Live, rows: [List<Row>; 4], gaps: [Gap]) -> List<Call> {
  var calls = List<Call>(), time = 0, next = 0, gap: Gap? = none
  while time / row_micros < rows[0].size {
    number = time / row_micros
    until = min((number + 1) * row_micros, gaps.get(next)?.from else Int.max_value())
    heard = [rows[0][number], rows[1][number], rows[2][number], rows[3][number]]
    live.hear(Batch { rows: heard, from: time, until, gap }, call => calls.push(call))
    (time, gap) = (until, none)
    if gaps.get(next) is some(lost) and lost.from == time {
      (time, gap, next) = (lost.until, lost, next + 1)
    }
  }

  calls
}

// For each timing, how many balls were located, and how many hits were of no ball. Last,
// how many hits echoes made if all the direct waves were lost.
fn measure(cabinet: Cabinet) -> Text {
  (locator, edges, crossing) = (Locator(cabinet), Edges(cabinet), cabinet.crossing())
  scene = Scene { cabinet, acoustics: Acoustics {}, balls: 9, targets: [], strikes: [] }
  var rng = random.new(1), tallies = Timing.all.map(_ => (0, 0))
  for seed in 0..balls {
    place = Point { x: rng.below(cabinet.width), y: rng.below(cabinet.height) }
    (rows, times) = sound_of(edit rng, cabinet, place, seed)
    for index, timing in Timing.all {
      gaps = gaps_for(edit rng, timing, times[0], times[3], crossing)
      calls = calls_heard(Live(scene, locator, edges), rows, gaps)
      located = Int(calls.any(call => is_hit_at(place, call)))
      tallies[index].0 += located
      tallies[index].1 += calls.count(call => call.verdict is :hit(_)) - located
    }
  }

  // A ball's echoes are most like a new ball if it struck on a center line.
  var echo_hits = 0
  for seed in 0..balls {
    var place = Point { x: rng.below(cabinet.width), y: rng.below(cabinet.height) }
    if seed % 3 != 1 { place.x = cabinet.width / 2 + rng.between(-5, 5) }
    if seed % 3 != 2 { place.y = cabinet.height / 2 + rng.between(-5, 5) }
    (rows, times) = sound_of(edit rng, cabinet, place, seed)
    until = (times[3] + 40 + rng.below(2 * crossing)).round_up(sample_micros)
    calls = calls_heard(Live(scene, locator, edges), rows, [Gap { from: moment, until }])
    echo_hits += calls.count(call => call.verdict is :hit(_))
  }

  tallies.map(((located, misplaced)) => " {located}, {misplaced} |").join("") + " {echo_hits} |"
}

// A firm ball's rows, and the times when its direct waves reach the sensors, in order.
fn sound_of(
  edit rng: random.Rng,
  cabinet: Cabinet,
  place: Point,
  seed: Int,
) -> ([List<Row>; 4], List<Int>) {
  strike = Strike(moment, :ball(place), force: rng.between(30, 100))
  var wall = Wall(cabinet, Acoustics { seed }, [strike])
  times = cabinet.sensors.map(at => moment + cabinet.travel_time(at.x - place.x, at.y - place.y))
  (wall.rows(0, (moment + 12 * cabinet.crossing() + 6000) / row_micros), times.sorted())
}

// An echo can fit the ball's own place, but not its moment.
fn is_hit_at(place: Point, call: Call) -> Bool {
  :hit(hit) = call.verdict else return false
  hit.impact.place.distance(place) <= 60.0 and (hit.impact.moment - moment).abs() <= 100
}

fn wall_of(width: Int, height: Int, inset: Int) -> Cabinet {
  (x, y, right, bottom) = (inset, inset, width - inset, height - inset)
  Cabinet {
    width,
    height,
    sensors: [
      Point { x, y },
      Point { x: right, y },
      Point { x, y: bottom },
      Point { x: right, y: bottom },
    ],
    speed: 1000,
    echo: 50,
    noise_peak: Acoustics {}.noise_peak(),
    threshold: 200,
    tolerance: 24,
  }
}

fn main() {
  usual = wall_of(2400, 1200, inset: 50)
  var walls: List<(Text, Cabinet)> = [
    ("| 2400 × 1200, sensors 50 mm in |", usual),
    ("| The same, `echo 20` |", Cabinet { ..usual, echo: 20 }),
    ("| The same, `speed 3000` |", Cabinet { ..usual, speed: 3000, tolerance: 12 }),
    ("| 2400 × 1200, 300 mm in |", wall_of(2400, 1200, inset: 300)),
    ("| 600 × 600, 20 mm in, `echo 100` |", Cabinet { ..wall_of(600, 600, inset: 20), echo: 100 }),
    ("| 4000 × 500, 50 mm in |", wall_of(4000, 500, inset: 50)),
  ]

  walls.parallel_each((_, edit wall) => wall.0.add(measure(wall.1)))
  for (line, _) in walls { Console.print(line) }
}
