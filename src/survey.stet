// Measures how well a cabinet locates hits, by throwing balls at each square of its wall.
import parallel
import random
import ./cabinet { Cabinet, Point, block_micros, frame_micros }
import ./session { Rig, Setup }
import ./vibration { Acoustics, Force, Strike }

const squares_along = 20  // Along the wall's longer side.

// How long the cabinet has been on before each throw. Noise affects it differently at first.
const warm_up = 100_000

pub data Tally {
  thrown: Int = 0,
  located: Int = 0,
  total_error: F64 = 0.0,  // In millimeters, over the throws that were located.
  worst_error: F64 = 0.0,
}

pub fn Tally.mean_error(self) -> F64? {
  if @located == 0 { none } else { @total_error / F64(@located) }
}

fn Tally.add(edit self, other: Tally) {
  @thrown += other.thrown
  @located += other.located
  @total_error += other.total_error
  @worst_error = max(@worst_error, other.worst_error)
}

// The squares are in reading order.
pub data Survey { columns: Size, rows: Size, force: Force, squares: List<Tally> }

pub fn Survey.overall(self) -> Tally {
  var overall = Tally {}
  for square in @squares { overall.add(square) }
  overall
}

pub fn measure(cabinet: Cabinet, acoustics: Acoustics, force: Force, throws: Int) -> Survey {
  longer = max(cabinet.width, cabinet.height)
  columns = (squares_along * cabinet.width).ceil_div(longer)
  rows = (squares_along * cabinet.height).ceil_div(longer)
  setup = Setup(cabinet)
  squares = parallel.filled_by(columns * rows, square => {
    var rng = random.stream(acoustics.seed, square), tally = Tally {}, rig = Rig(setup)
    for _ in 0..throws {
      x = (square % columns * cabinet.width + rng.below(cabinet.width)) / columns
      y = (square / columns * cabinet.height + rng.below(cabinet.height)) / rows
      fresh_noise = Acoustics { ..acoustics, seed: rng.below(Int.max_value()) }
      moment = warm_up + rng.below(block_micros)
      tally.add(throw_at(edit rig, fresh_noise, Point { x, y }, force, moment))
    }

    tally
  })

  Survey { columns, rows, force, squares }
}

// The throw goes through the same samples, detectors and controller as one in a game.
fn throw_at(edit rig: Rig, acoustics: Acoustics, place: Point, force: Force, moment: Int) -> Tally {
  strike = Strike(moment, :ball(place), force)
  until = (moment + frame_micros).round_down(block_micros)
  var tally = Tally { thrown: 1 }
  for ruling in rig.run(acoustics, [strike], until) {
    if ruling.verdict is :hit(hit) and hit.arrivals.any(time => time >= moment) {
      // If a badly tuned cabinet makes several hits of one ball, the worst counts.
      error = max(hit.impact.place.distance(place), tally.worst_error)
      tally = Tally { thrown: 1, located: 1, total_error: error, worst_error: error }
    }
  }

  tally
}

pub fn Survey.summary(self) -> Text {
  overall = @overall()
  located = "Located {overall.located} of {overall.thrown} throws of force {@force}"
  mean = overall.mean_error() else return "{located}."
  "{located}. Mean error {mean.to_fixed(1)} mm, worst {overall.worst_error.to_fixed(1)} mm."
}
