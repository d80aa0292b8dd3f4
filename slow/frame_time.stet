// Times the detectors and the controller alone. It fails if any verdict, or any frame of throws,
// took longer than a frame. It isn't in test/, because a busy machine would fail it.
import random
import /src/cabinet { Cabinet, Point, block_micros, frame_micros, row_micros }
import /src/echoes { Edges }
import /src/listener { Listener }
import /src/locate { Locator }
import /src/vibration { Acoustics, Strike, Wall }

const frames = 1000

fn throws(cabinet: Cabinet, balls_at_once: Int) -> List<Strike> {
  var rng = random.new(1)
  List.filled_by(frames / 4 * balls_at_once, ball => {
    place = Point { x: rng.below(cabinet.width), y: rng.below(cabinet.height) }
    moment = ball / balls_at_once * 4 * frame_micros + rng.below(frame_micros)
    Strike(moment, :ball(place), force: rng.between(1, 100))
  })
}

// Bursts of four knocks on every sensor, which take all 64 searches. They come as often as they can
// without being ignored, so a frame has several such verdicts.
fn rattles(cabinet: Cabinet) -> List<Strike> {
  period = (4 * cabinet.crossing() + 160).round_up(block_micros)
  List.filled_by(16 * 100, knock => {
    moment = knock / 16 * period + 2 * cabinet.crossing() + knock % 16 / 4 * 150
    Strike(moment, :knock(knock % 4), force: 60)
  })
}

// A knock on every sensor at once, at each force. The slowest to judge is one that's barely firm
// enough for its echoes to be missed.
fn jolts() -> List<Strike> {
  List.filled_by(4 * 100, knock => {
    Strike(knock / 4 * 5 * frame_micros, :knock(knock % 4), force: knock / 4 + 1)
  })
}

data Slowest { frame: Duration = 0s, verdict: Duration = 0s }

fn measure(name: Str, cabinet: Cabinet, strikes: [Strike]) -> Slowest {
  (locator, edges) = (Locator(cabinet), Edges(cabinet))
  var wall = Wall(cabinet, Acoustics {}, strikes), listener = Listener(locator, edges)
  var slowest = Slowest {}
  for frame in 0..frames {
    (from, until) = (frame * frame_micros, (frame + 1) * frame_micros)
    heard = wall.rows(from.ceil_div(row_micros), until.ceil_div(row_micros))
    start = Clock.monotonic()
    for sensor, rows in heard { listener.hear(sensor, rows) }
    var asked = start
    while listener.decide(until) is not none {
      slowest.verdict = max(slowest.verdict, Clock.monotonic() - asked)
      asked = Clock.monotonic()
    }

    slowest.frame = max(slowest.frame, Clock.monotonic() - start)
  }

  Console.print("{name}: {slowest.frame} for a frame, {slowest.verdict} for a verdict")
  slowest
}

fn sensors_at(x: Int, y: Int) -> [Point; 4] {
  (right, bottom) = (2400 - x, 1200 - y)
  [Point { x, y }, Point { x: right, y }, Point { x, y: bottom }, Point { x: right, y: bottom }]
}

fn main() -> u8 {
  usual = Cabinet {
    width: 2400,
    height: 1200,
    sensors: sensors_at(50, 50),
    speed: 1000,
    echo: 50,
    noise_peak: Acoustics {}.noise_peak(),
    threshold: 200,
    tolerance: 24,
  }

  // Noise fills the rings, and nearly any four onsets fit. After one free throw, it's ignored.
  jumpy = Cabinet { ..usual, speed: 450, threshold: 1, tolerance: 1000 }

  // Most cells fit about equally well, so the coarse tables rule out little.
  huddled = Cabinet { ..jumpy, sensors: sensors_at(1199, 599) }

  var worst = 0s
  for (name, cabinet) in [("usual", usual), ("jumpy", jumpy), ("huddled", huddled)] {
    for balls in [1, 8] {
      slowest = measure("{name} cabinet, {balls} at once", cabinet, throws(cabinet, balls))
      worst = max(worst, slowest.frame)
    }
  }

  fast = Cabinet { ..huddled, speed: 4000, threshold: usual.threshold }
  worst = max(worst, measure("huddled cabinet, rattled", fast, rattles(fast)).verdict)

  steady = Cabinet { ..huddled, threshold: usual.threshold }
  worst = max(worst, measure("usual cabinet, jolted", usual, jolts()).frame)
  worst = max(worst, measure("huddled cabinet, jolted", steady, jolts()).frame)
  if worst.micros() <= frame_micros { 0 } else { 1 }
}
