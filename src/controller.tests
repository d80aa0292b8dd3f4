import random
import ./cabinet { Cabinet, before_game, frame_micros }
import ./fixtures {
  Margin, any_cabinet, any_layout, any_place, ball, cabinet_of, is_hit_of, knock, moved, point,
  sheet, waves_of, with_noise,
}
import ./plain_detector { plain_onsets }
import ./session { Rig, Setup }
import ./vibration { Acoustics, Strike }

// Plays 60 ms of a wall to a controller, and checks the rules that hold for any verdict.
fn verdicts(setup: Setup, strikes: [Strike], seed: Int = 1) -> List<Verdict> {
  var rig = Rig(setup), spent = List<(Int, Int)>()
  rulings = rig.run(Acoustics { seed }, strikes.sorted_by(strike => strike.moment), until: 60_000)
  for Ruling { made_at, verdict } in rulings {
    match verdict {
      :unlocated(heard_at) => expect made_at - heard_at <= frame_micros
      :hit(hit) => {
        expect made_at - hit.impact.moment <= frame_micros
        for sensor, time in hit.arrivals { spent.push((sensor, time)) }
      }
    }
  }

  expect Set.of(spent).size == spent.size
  rulings.map(ruling => ruling.verdict)
}

const closely = Margin { millimeters: 15.0, micros: 50 }
const roughly = Margin { millimeters: 60.0, micros: 50 }

fn any_ball(edit rng: random.Rng, cabinet: Cabinet) -> Strike {
  (x, y) = (rng.between(0, cabinet.width), rng.between(0, cabinet.height))
  ball(rng.below(2000), x, y, force: rng.between(30, 100))
}

test "one ball makes one hit where it struck, whatever its echoes" {
  set_time_limit(120s)
  shape = each(
    sheet(),
    cabinet_of(600, 600, speed: 1000, inset: 20),
    cabinet_of(900, 1800, speed: 500, inset: 0),
    cabinet_of(4800, 3600, speed: 1000, inset: 50),  // This has the longest crossing allowed.
  )

  setup = Setup(Cabinet { ..shape, echo: each(0, 50, 100) })
  var rng = random.new(1)
  for seed in 0..50 {
    thrown = any_ball(edit rng, shape)
    given = verdicts(setup, [thrown], seed)
    expect given.size == 1 and is_hit_of(thrown, given[0], closely)
  }
}

test "a lone ball of any force gets one call at most, with the sensors near the corners or far in" {
  set_time_limit(120s)
  shape = cabinet_of(2400, 1200, speed: 1000, inset: each(50, 150, 300))
  setup = Setup(Cabinet { ..shape, echo: each(50, 80) })
  var rng = random.new(1)
  for force in 1..=100 {
    thrown = Strike(rng.below(2000), :ball(any_place(edit rng, shape)), force)
    match verdicts(setup, [thrown], seed: force) {
      [] | [:unlocated(_)] => expect force < 12
      given => expect given is [hit] and is_hit_of(thrown, hit, roughly)
    }
  }
}

test "a firm, lone ball makes one hit and no other call, at any echo and on a quiet wall too" {
  set_time_limit(120s)
  shape = each(
    sheet(),
    cabinet_of(2400, 1200, speed: 1000, inset: 150),
    cabinet_of(2400, 1200, speed: 1000, inset: 300),
    cabinet_of(600, 600, speed: 1000, inset: 20),
  )

  (low, high) = each((1, 3), (4, 7), (8, 15), (16, 49), (50, 100))
  var rng = random.new(shape.sensors[0].x + low)
  for noise in [4, 40] {
    cabinet = Cabinet { ..with_noise(shape, noise), echo: rng.between(low, high) }
    setup = Setup(cabinet)
    var rig = Rig(setup)
    for seed in 0..40 {
      thrown = any_ball(edit rng, cabinet)
      expect rig.run(Acoustics { noise, seed }, [thrown], until: 40_000) is [only]
        and is_hit_of(thrown, only.verdict, roughly)
    }
  }
}

test "a faint echo that's swollen by noise isn't taken for another ball" {
  setup = Setup(cabinet_of(2400, 1200, speed: 1000, inset: 300))
  (thrown, seed) = each((ball(800, 1431, 453, force: 21), 110), (ball(931, 1069, 1071, 46), 488))
  expect verdicts(setup, [thrown], seed) is [hit] and is_hit_of(thrown, hit, closely)
}

test "an echo whose last samples catch the next one isn't taken for another ball" {
  setup = Setup(cabinet_of(900, 1800, speed: 500, inset: 100))
  thrown = ball(852, 529, 1346, force: 74)
  expect verdicts(setup, [thrown], seed: 14_886) is [hit] and is_hit_of(thrown, hit, closely)
}

test "a soft ball isn't located by the echoes that its far sensors heard" {
  setup = Setup(Cabinet { ..sheet(), echo: 80 })
  expect verdicts(setup, [ball(10_000, 1109, 1085, force: 5)], seed: 3) is [:unlocated(_)]

  harder = ball(10_000, 1109, 1085, force: 8)
  expect verdicts(setup, [harder], seed: 3) is [hit] and is_hit_of(harder, hit, closely)
}

test "two balls at once are two hits, and not one halfway between them" {
  // Every sensor hears its first wave at the same time, as it would from the center.
  balls = [ball(1000, 700, 600), ball(1000, 1700, 600)]
  given = verdicts(Setup(sheet()), balls)
  expect given.size == 2
  expect balls.all(thrown => given.any(verdict => is_hit_of(thrown, verdict, closely)))

  // With no echoes, nothing can show which it was.
  expect verdicts(Setup(Cabinet { ..sheet(), echo: 0 }), balls) is [:unlocated(_)]
}

test "a ball isn't located by an earlier ball's echo" {
  balls = [ball(635, 1092, 232, force: 57), ball(2346, 2297, 882, force: 92)]
  [first, second] = verdicts(Setup(sheet()), balls) else panic("each ball gets a call")
  expect is_hit_of(balls[0], first, closely)
  expect second is :unlocated(_) or is_hit_of(balls[1], second, closely)
}

test "a ball that reaches a sensor on the heels of any echo is free, or located where it struck" {
  set_time_limit(120s)
  cabinet = Cabinet { ..cabinet_of(2400, 1200, 1000, inset: each(50, 300)), echo: each(20, 50) }
  setup = Setup(cabinet)
  var rng = random.new(1), tried = 0, misplaced = 0
  for seed in 0..400 {
    (first, sensor) = (any_ball(edit rng, cabinet), rng.below(4))
    echoes = waves_of(first, cabinet, sensor).filter(wave => {
      wave.arrival > first.moment + cabinet.crossing() and wave.height > 400.0
    })

    echo = rng.choice(echoes) else continue
    untimed = moved(any_ball(edit rng, cabinet), to: 0)
    direct = untimed.wave(cabinet, sensor, 0, 0) else panic("a firm ball is heard")
    second = moved(untimed, to: echo.arrival + rng.between(20, 128) - direct.arrival)

    // Closer balls' direct waves can be mixed up, which is another matter.
    if second.moment < first.moment + cabinet.crossing() { continue }
    given = verdicts(setup, [first, second], seed)
    expect not given.is_empty()
    tried += 1
    misplaced += given.count(verdict => {
      verdict is :hit(_) and not [first, second].any(thrown => is_hit_of(thrown, verdict, roughly))
    })
  }

  expect tried >= 30 and misplaced == 0
}

test "balls whose waves cross are mostly located or free, and seldom misplaced" {
  set_time_limit(120s)
  setup = Setup(sheet())
  var rng = random.new(1), located = 0, misplaced = 0
  for seed in 0..300 {
    balls = [any_ball(edit rng, sheet()), any_ball(edit rng, sheet())]
    hits = verdicts(setup, balls, seed).filter(verdict => verdict is :hit(_))
    found = balls.count(thrown => hits.any(hit => is_hit_of(thrown, hit, roughly)))
    located += found
    misplaced += max(hits.size - found, 0)
  }

  expect located >= 270 and misplaced <= 2
}

test "readings that fit nowhere give one verdict, and the next ball is heard" {
  unfit: List<Strike> = each(
    [knock(500, sensor: 2)],
    [knock(500, sensor: 0), knock(500, sensor: 1), knock(500, sensor: 2), knock(900, sensor: 3)],
    [ball(500, 100, 100, force: 3)],                        // The far sensors don't hear this.
    List.filled_by(100, at => knock(at * 140, sensor: 0)),  // This overfills a ring.
  )

  next = ball(35_000, 800, 300)
  expect verdicts(Setup(sheet()), unfit + [next]) is [:unlocated(_), hit]
    and is_hit_of(next, hit, closely)
}

test "a firm jolt is a free throw, whatever place its knocks are timed for" {
  set_time_limit(120s)
  (cabinet, softest) = each(
    (sheet(), 30),
    (Cabinet { ..sheet(), echo: 80, tolerance: 1000 }, 30),
    (cabinet_of(2400, 1200, speed: 1000, inset: 300), 30),
    (cabinet_of(4800, 3600, speed: 1000, inset: 50), 50),
  )

  setup = Setup(cabinet)
  var rng = random.new(1)
  for seed in 0..300 {
    // Many of the places are on an edge or in a corner.
    x = rng.between(-300, cabinet.width + 300).clamp(0, cabinet.width)
    y = rng.between(-300, cabinet.height + 300).clamp(0, cabinet.height)
    hardest = [softest, 100][seed % 2]
    jolt = List.filled_by(4, sensor => {
      direct = ball(rng.below(12), x, y).wave(cabinet, sensor, 0, 0) else panic("it's firm")
      Strike(direct.arrival, :knock(sensor), force: rng.between(softest, hardest))
    })

    expect verdicts(setup, jolt, seed) is [:unlocated(_)]
  }
}

test "a jolt doesn't score by the sounds of a ball before it, or of knocks after it" {
  jolt = List.filled_by(4, sensor => knock(15_000, sensor))
  thrown = ball(0, 800, 300)
  setup = Setup(sheet())
  expect verdicts(setup, jolt + [thrown]) is [hit, :unlocated(_)]
    and is_hit_of(thrown, hit, closely)
  expect verdicts(setup, jolt + jolt.map(strike => moved(strike, to: 19_000))) is [:unlocated(_)]
}

test "the hardest ball whose echoes go unheard is still a hit, on any wall" {
  set_time_limit(120s)
  var rng = random.new(1), tried = 0
  for seed in 0..150 {
    acoustics = Acoustics { noise: [0, 40, rng.below(200)][rng.below(3)], seed }
    cabinet = any_layout(edit rng, acoustics)
    place = any_place(edit rng, cabinet)
    throws = List.filled_by(100, index => Strike(1000, :ball(place), force: index + 1))
    without_echoes = throws.partition_point(thrown => {
      plain_onsets(cabinet, acoustics, thrown).all(onsets => onsets.size <= 1)
    })

    thrown = throws[..without_echoes].last() else continue
    heard = plain_onsets(cabinet, acoustics, thrown)
    if not heard.all(onsets => onsets is [only] and not only.follows_stir) { continue }
    arrivals = [heard[0][0].time, heard[1][0].time, heard[2][0].time, heard[3][0].time]
    impact = Locator(cabinet).locate(arrivals) else continue

    setup = Setup(cabinet)
    var rig = Rig(setup)
    expect rig.run(acoustics, [thrown], until: 30_000)[0].verdict == :hit(Hit { impact, arrivals })
    tried += 1
  }

  expect tried >= 40
}

test "a still wall gives no verdict" { expect verdicts(Setup(sheet()), []).is_empty() }

test "in a hail of balls and knocks, no onset is used twice and no verdict is late" {
  set_time_limit(120s)

  // With the widest tolerance nearly any four onsets fit, so hits compete for them.
  setup = Setup(Cabinet { ..sheet(), tolerance: each(24, 1000), threshold: each(60, 200) })
  var rng = random.new(1)
  for seed in 0..30 {
    hail = List.filled_by(seed + 1, _ => {
      strike = if rng.chance(0.8) { any_ball(edit rng, sheet()) } else { knock(0, rng.below(4)) }
      moved(strike, to: rng.below(30_000))
    })

    expect not verdicts(setup, hail, seed).is_empty()
  }
}

data Heard { sensor: Sensor, time: Int, known_at: Int }

// Eight seconds of onsets, in the order that a controller gets them. The last sensor has none, so
// there's no hit. Many come just as the wall has been still for long enough, or on a half second.
fn any_rattle(edit rng: random.Rng, crossing: Int) -> List<Heard> {
  var rattle = List<Heard>(), time = 0, free_at = [0; 3]
  while time < 8_000_000 {
    sensor = rng.below(3)
    known_at = (time + rng.between(125, max_latency)).round_up(block_micros)
    if time >= free_at[sensor] {
      rattle.push(Heard { sensor, time, known_at })
      free_at[sensor] = time + max_latency
    }

    later = if rng.chance(0.5) {
      time + rng.below(40)
    } else if (time + 10_000) % 1_000_000 < 20_000 and rng.chance(0.5) {
      known_at + 2 * crossing - rng.below(20)
    } else {
      time + rng.below(crossing + 100)
    }

    time = min(later, (time + 1).round_up(500_000))
  }

  rattle.sorted_by(heard => (heard.known_at, heard.sensor))
}

// The plain version of the rules for onsets that fit nowhere. It finds the ordinary free throws as
// if there were no repeats, and then adds those.
fn plain_free_throws(rattle: [Heard], crossing: Int) -> List<Ruling> {
  var lines = List<Int>(), ignored = List<Int>(), waiting: Int? = none, deaf_until = 0
  for Heard { time, known_at, .. } in rattle {
    if waiting is some(first) and lone_call(first, crossing) < known_at {
      lines.push(first)
      (waiting, deaf_until) = (none, lone_call(first, crossing) + 2 * crossing)
    }

    if time < deaf_until {
      ignored.push(time)
      deaf_until = known_at + 2 * crossing
    } else {
      waiting = min(waiting else time, time)
    }
  }

  if waiting is some(first) { lines.push(first) }
  for time in ignored.sorted() {
    if not lines.any(line => line <= time < line + 500_000) { lines.push(time) }
  }

  lines.sorted()
    .map(time => Ruling { made_at: lone_call(time, crossing), verdict: :unlocated(time) })
}

// When a lone knock with this onset is called.
fn lone_call(time: Int, crossing: Int) -> Int {
  (time + 2 * crossing + max_latency).round_up(block_micros)
}

test "no onset goes half a second past the latest line without earning one, on any wall" {
  set_time_limit(120s)
  var rng = random.new(each(0..24))
  cabinet = any_cabinet(edit rng)
  (locator, edges) = (Locator(cabinet), Edges(cabinet))
  rattle = any_rattle(edit rng, edges.crossing)

  var controller = Controller(locator, edges, before_game), given = List<Ruling>()
  for Heard { sensor, time, known_at } in rattle {
    while controller.next_verdict(known_at - 1) is some(ruling) { given.push(ruling) }
    controller.hear(sensor, Detection { onset: Onset { time, peak: 900 }, known_at })
  }

  while controller.next_verdict(9_000_000) is some(ruling) { given.push(ruling) }
  expect given == plain_free_throws(rattle, edges.crossing)
}

test "a cabinet whose threshold is in the noise answers every half second" {
  setup = Setup(Cabinet { ..sheet(), threshold: each(1, 60) })
  var rig = Rig(setup)
  made = [0] + rig.run(Acoustics {}, [], until: 1_200_000).map(ruling => ruling.made_at)
  expect made.size >= 4
  for at in 1..made.size { expect made[at] - made[at - 1] < 500_000 + frame_micros }
}
