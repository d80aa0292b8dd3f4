// Times the detectors and the controller alone, and fails if its work for any frame took longer
// than a frame. It isn't in test/, because a busy machine would fail it.
import random
import /src/cabinet { Cabinet, Point, frame_micros, row_micros }
import /src/echoes { Edges }
import /src/listener { Listener }
import /src/locate { Locator }
import /src/vibration { Acoustics, Strike, Wall }

const frames = 1000

fn slowest_frame(cabinet: Cabinet, balls_at_once: Int) -> Duration {
  var rng = random.new(1)
  strikes = List.filled_by(frames / 4 * balls_at_once, ball => {
    place = Point { x: rng.below(cabinet.width), y: rng.below(cabinet.height) }
    moment = ball / balls_at_once * 4 * frame_micros + rng.below(frame_micros)
    Strike(moment, :ball(place), force: rng.between(1, 100))
  })

  (locator, edges) = (Locator(cabinet), Edges(cabinet))
  var wall = Wall(cabinet, Acoustics {}, strikes), listener = Listener(locator, edges), slowest = 0s
  for frame in 0..frames {
    (from, until) = (frame * frame_micros, (frame + 1) * frame_micros)
    heard = wall.rows(from.ceil_div(row_micros), until.ceil_div(row_micros))
    start = Clock.monotonic()
    for sensor, rows in heard { listener.hear(sensor, rows) }
    while listener.decide(until) is not none {}
    slowest = max(slowest, Clock.monotonic() - start)
  }

  slowest
}

fn sensors_at(x: Int, y: Int) -> [Point; 4] {
  (right, bottom) = (2400 - x, 1200 - y)
  [Point { x, y }, Point { x: right, y }, Point { x, y: bottom }, Point { x: right, y: bottom }]
}

fn main() -> u8 {
  usual = Cabinet {
    width: 2400,
    height: 1200,
    sensors: sensors_at(50, 50),
    speed: 1000,
    echo: 50,
    noise_peak: Acoustics {}.noise_peak(),
    threshold: 200,
    tolerance: 24,
  }

  // Noise keeps the rings full, and nearly any four onsets fit.
  jumpy = Cabinet { ..usual, speed: 450, threshold: 1, tolerance: 1000 }

  // Most cells fit about equally well, so the coarse tables rule out little.
  huddled = Cabinet { ..jumpy, sensors: sensors_at(1199, 599) }

  var worst = 0s
  for (name, cabinet) in [("usual", usual), ("jumpy", jumpy), ("huddled", huddled)] {
    for balls in [1, 8] {
      slowest = slowest_frame(cabinet, balls)
      Console.print("{name} cabinet, {balls} at once: {slowest}")
      worst = max(worst, slowest)
    }
  }

  if worst.micros() <= frame_micros { 0 } else { 1 }
}
