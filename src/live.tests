import random
import ./cabinet { Cabinet, block_micros, frame_micros, sample_micros }
import ./fixtures {
  Margin, any_acoustics, any_gaps, any_layout, any_levels, any_place, any_strike, ball, batches_of,
  cabinet_of, calls_heard, calls_heard_by, is_hit_of, knock, losing, map_four, moved, resting_at,
  rows_of, sheet, simulated_batches, with_noise, within_6_cm,
}
import ./session
import ./target { Target }
import ./vibration { Acoustics, Strike, Wall, max_noise }

// A hit has to have the ball's moment, since an echo can fit its place.
const on_time = Margin { millimeters: 60.0, micros: 100 }

// The calls that a cabinet with this noise makes for a recording.
fn calls_on(cabinet: Cabinet, acoustics: Acoustics, batches: [Batch]) -> List<Call> {
  knowing = Cabinet { ..cabinet, noise_peak: acoustics.noise_peak() }
  calls_heard(Scene { cabinet: knowing, acoustics, balls: 9, targets: [], strikes: [] }, batches)
}

fn board() -> Cabinet { cabinet_of(600, 600, speed: 1000, inset: 20) }

// The calls for some strikes, if the rows in each span of time are lost.
fn calls_losing(gaps: [(Int, Int)], cabinet: Cabinet, strikes: [Strike]) -> List<Call> {
  until = strikes[strikes.size - 1].moment + 10 * cabinet.crossing() + 5000
  sound = simulated_batches(Wall(cabinet, Acoustics {}, strikes), until.round_up(sample_micros))
  calls_on(cabinet, Acoustics {}, losing(gaps, sound))
}

// When a ball's direct wave reaches the nearest sensor, and the farthest.
fn arrivals_of(strike: Strike, cabinet: Cabinet) -> (Int, Int) {
  place = strike.place() else panic("it's a ball")
  times = cabinet.sensors
    .map(at => strike.moment + cabinet.travel_time(at.x - place.x, at.y - place.y))
    .sorted()
  (times[0].round_down(sample_micros), times[3].round_up(sample_micros))
}

// A simulated game's own samples

test "a game that's heard from its own samples has the calls that it has when simulated" {
  set_time_limit(120s)
  var rng = random.new(each(0..24))
  acoustics = any_acoustics(edit rng)
  cabinet = any_layout(edit rng, acoustics)
  strikes = List
    .filled_by(rng.below(30), _ => any_strike(edit rng, cabinet, before: 200_000))
    .sorted_by(strike => strike.moment)
  path = [any_place(edit rng, cabinet), any_place(edit rng, cabinet)]
  targets: List<Target> = [Target { name: "duck", points: 5, radius: 500, lap: 30_000, path }]
  scene = Scene { cabinet, acoustics, balls: 9, targets, strikes }

  // The recording may stop anywhere, even within a row.
  until = rng.between(100_000, 250_000).round_down(sample_micros)
  batches = simulated_batches(Wall(cabinet, acoustics, strikes), until)
  expect calls_heard(scene, batches) == session.play(scene).filter(call => call.made_at <= until)
}

test "a game that begins with sound, however faint, has the same calls from its own samples" {
  set_time_limit(120s)
  var rng = random.new(each(0..60))
  acoustics = any_acoustics(edit rng)

  // A small wall's echoes come thick and fast, and its calls are due early.
  small = Cabinet {
    ..cabinet_of(200, 150, speed: rng.between(100, 2000), inset: 10),
    echo: 100,
    noise_peak: acoustics.noise_peak(),
    threshold: rng.between(1, 6 * acoustics.noise + 50),
  }

  cabinet = if rng.chance(0.5) { small } else { any_layout(edit rng, acoustics) }
  early = List.filled_by(rng.between(1, 4), _ => {
    strike = any_strike(edit rng, cabinet, before: [1, 5000][rng.below(2)])
    Strike(strike.moment, strike.source(), force: [rng.between(1, 5), strike.force][rng.below(2)])
  })

  late = moved(any_strike(edit rng, cabinet, before: 1), to: 25_000)
  strikes = (early + [late]).sorted_by(strike => strike.moment)
  scene = Scene { cabinet, acoustics, balls: 9, targets: [], strikes }
  batches = simulated_batches(Wall(cabinet, acoustics, strikes), until: 45_000)
  expect calls_heard(scene, batches) == session.play(scene).filter(call => call.made_at <= 45_000)
}

// Resting levels

test "a still wall makes no call, whatever its noise and its sensors' levels" {
  set_time_limit(120s)
  var rng = random.new(each(0..40))
  acoustics = any_acoustics(edit rng)
  cabinet = Cabinet { ..any_layout(edit rng, acoustics), threshold: max(5 * acoustics.noise, 50) }

  // The wall may be quieter than its scene says, or noisier, short of passing the threshold.
  noise = min(acoustics.noise * [5, 10, 14][rng.below(3)] / 10, max_noise)
  real = Acoustics { ..acoustics, noise }
  still = simulated_batches(Wall(cabinet, real, []), until: 20_000)
  expect calls_on(cabinet, acoustics, resting_at(any_levels(edit rng, still), still)).is_empty()
}

test "a sensor that's stuck at any value is silent, whatever the threshold" {
  set_time_limit(120s)
  var rng = random.new(each(0..20))
  acoustics = any_acoustics(edit rng)
  cabinet = Cabinet { ..any_layout(edit rng, acoustics), threshold: rng.between(1, 20) }
  zeros = simulated_batches(Wall(cabinet, Acoustics { noise: 0 }, []), until: 20_000)
  expect calls_on(cabinet, acoustics, resting_at(any_levels(edit rng, zeros), zeros)).is_empty()
}

test "with no noise, levels change no call of a game that begins still" {
  set_time_limit(120s)
  var rng = random.new(each(0..20))
  acoustics = Acoustics { noise: 0 }
  cabinet = any_layout(edit rng, acoustics)
  strikes = List.filled_by(rng.between(1, 6), index => {
    moved(any_strike(edit rng, cabinet, before: 1), to: 5000 + index * rng.below(8000))
  })

  sound = simulated_batches(Wall(cabinet, acoustics, strikes), 4 * rng.between(5000, 15_000))
  expect calls_on(cabinet, acoustics, resting_at(any_levels(edit rng, sound), sound))
    == calls_on(cabinet, acoustics, sound)
}

test "after 5 ms of stillness, a firm ball is one hit within 6 cm, whatever the levels" {
  set_time_limit(120s)
  var rng = random.new(each(0..30))
  acoustics = Acoustics { seed: rng.below(1000) }
  cabinet = Cabinet { ..sheet(), speed: rng.between(500, 3000), echo: rng.between(0, 80) }
  place = any_place(edit rng, cabinet)
  strike = ball([5000, 9000][rng.below(2)], place.x, place.y, force: rng.between(30, 100))
  sound = simulated_batches(Wall(cabinet, acoustics, [strike]), until: 70_000)
  calls = calls_on(cabinet, acoustics, resting_at(any_levels(edit rng, sound), sound))
  expect calls.size == 1
  expect is_hit_of(strike, calls[0].verdict, within_6_cm)
}

test "a still wall makes no call, whatever its levels and its gaps" {
  set_time_limit(120s)
  var rng = random.new(each(0..30))
  acoustics = any_acoustics(edit rng)
  cabinet = Cabinet { ..board(), threshold: max(5 * acoustics.noise, 50) }
  still = simulated_batches(Wall(cabinet, acoustics, []), until: 14_000)
  for _ in 0..5 {
    gappy = losing(any_gaps(edit rng, before: 14_000), still)
    expect calls_on(cabinet, acoustics, resting_at(any_levels(edit rng, still), gappy)).is_empty()
  }
}

test "a firm ball is one hit whatever the levels, though a gap took most of the stillness" {
  set_time_limit(120s)
  var rng = random.new(each(0..30))
  acoustics = Acoustics { noise: [0, 4, 40][rng.below(3)], seed: rng.below(1000) }

  // Where there are echoes, a ball that's within a crossing of a gap may be doubted for that alone.
  (until, echo) = [(5000, 50), (5900, 0)][rng.below(2)]
  cabinet = Cabinet { ..board(), echo, threshold: max(5 * acoustics.noise, 50) }
  place = any_place(edit rng, cabinet)
  strike = ball(6000, place.x, place.y, force: rng.between(30, 100))
  sound = simulated_batches(Wall(cabinet, acoustics, [strike]), until: 16_000)
  gap = (sample_micros * rng.between(1, [3, 300][rng.below(2)]), until)
  calls =
    calls_on(cabinet, acoustics, resting_at(any_levels(edit rng, sound), losing([gap], sound)))
  expect calls.size == 1 and is_hit_of(strike, calls[0].verdict, on_time)
}

// Gaps and the clock

test "gaps in the stillness between throws change no call, even one that falls due in them" {
  set_time_limit(120s)
  var rng = random.new(each(0..20))
  acoustics = Acoustics { noise: 0 }
  cabinet = Cabinet { ..board(), echo: rng.below(3) * 5 }
  strikes = List.filled_by(4, index => {
    moved(any_strike(edit rng, cabinet, before: 1), to: 8000 + index * 15_000 + rng.below(1000))
  })

  gaps = strikes.map(strike => {
    from = strike.moment.round_up(sample_micros) + 2600
    (from, from + sample_micros * rng.between(1, [250, 2000][rng.below(2)]))
  })

  path = [any_place(edit rng, cabinet), any_place(edit rng, cabinet)]
  targets: List<Target> = [Target { name: "duck", points: 5, radius: 200, lap: 30_000, path }]
  scene = Scene { cabinet, acoustics, balls: 9, targets, strikes }
  sound = simulated_batches(Wall(cabinet, acoustics, strikes), until: 70_000)
  expect calls_heard(scene, losing(gaps, sound)) == session.play(scene)
}

test "a call that's due in a gap counts an onset that was known only just before" {
  // The last sensor's onset is measured until the block's end, which is in the middle of a row.
  var samples: [List<i16>; 4] = [List.filled(8000 / sample_micros, i16(0)); 4]
  for sensor, edit heard in samples {
    heard[if sensor == 3 { 1718 } else { 1280 }] = 1000
  }

  sound = batches_of(map_four(samples, heard => rows_of(heard)), until: 8000)
  calls = calls_on(board(), Acoustics {}, losing([(each(6900, 6996), 7000)], sound))
  expect calls.map(call => call.made_at) == [7000]
  expect calls == calls_on(board(), Acoustics {}, sound)
}

// Gaps and jolts

test "a ball whose echoes are lost in a gap is no jolt" {
  cabinet = each(sheet(), board())
  strike = ball(6000, cabinet.width / 2 + each(0, 30), cabinet.height / 2, force: each(30, 100))
  (_, last) = arrivals_of(strike, cabinet)
  calls = calls_losing([(last + each(40, 200), 16_000)], cabinet, [strike])
  expect calls.size == 1 and is_hit_of(strike, calls[0].verdict, on_time)
}

test "a jolt is still caught, if its gaps would have left an echo to be heard" {
  jolt = List.filled_by(4, sensor => knock(8000, sensor))
  gap = each((5000, 7900), (8200, 8300), (8800, 8804), (11_000, 14_000))
  expect calls_losing([gap], sheet(), jolt).map(call => call.outcome) == [:free_throw]
}

test "however often one or two rows are lost, a firm jolt is a free throw and a ball is a hit" {
  set_time_limit(120s)
  (noise, echo) = each((40, 50), (4, 50), (4, 4))
  most_kept = each(200, 50, 10, 2)
  cabinet = Cabinet { ..with_noise(sheet(), noise), echo }
  var rng = random.new(noise + echo + most_kept)
  for seed in 0..3 {
    var gaps = List<(Int, Int)>(), time = 0
    while time < 20_000 {
      from = time + sample_micros * rng.between(1, most_kept)
      time = from + sample_micros * rng.between(1, 2)
      gaps.push((from, time))
    }

    (place, force) = (any_place(edit rng, cabinet), rng.between(30, 100))
    strike = ball(6000, place.x, place.y, force)
    jolt = List.filled_by(4, sensor => {
      direct = strike.wave(cabinet, sensor, 0, 0) else panic("it's firm")
      Strike(direct.arrival, :knock(sensor), force)
    })

    acoustics = Acoustics { noise, seed }
    jolted = losing(gaps, simulated_batches(Wall(cabinet, acoustics, jolt), until: 24_000))
    struck = losing(gaps, simulated_batches(Wall(cabinet, acoustics, [strike]), until: 24_000))
    expect calls_on(cabinet, acoustics, jolted).map(call => call.outcome) == [:free_throw]
    expect calls_on(cabinet, acoustics, struck) is [only]
      and is_hit_of(strike, only.verdict, on_time)
  }
}

test "a ball is a hit though two rows in every five are lost" {
  gaps = List.filled_by(1000, at => (20 * at + 4, 20 * at + 12))
  strike = ball(6000 + each(0..5) * sample_micros, 200, 350)
  calls = calls_losing(gaps, board(), [strike])
  expect calls.size == 1 and is_hit_of(strike, calls[0].verdict, on_time)
}

// Gaps and echoes

test "a ball that's still ringing after a gap isn't heard anew" {
  cabinet = Cabinet { ..each(sheet(), board()), echo: each(0, 50) }
  strike = ball(6000, cabinet.width / 3, cabinet.height / 2, force: 100)
  (_, last) = arrivals_of(strike, cabinet)
  calls = calls_losing([(last + 40, last + each(44, 100, 160, 220))], cabinet, [strike])
  expect calls.size == 1 and is_hit_of(strike, calls[0].verdict, on_time)
}

test "a ball whose first crests were all lost doesn't score again" {
  (echo, until) = each((80, 10_640), (100, 8504))
  strike = ball(8000, 300, 300)
  calls = calls_losing([(8404, until)], Cabinet { ..board(), echo }, [strike])
  expect calls is [only] and is_hit_of(strike, only.verdict, on_time)
}

test "echoes don't score for a ball whose direct wave was lost, even where they fit a place" {
  (cabinet, strike, gap) = each(
    (board(), ball(8000, 294, 288, force: 42), (8384, 8424)),
    (Cabinet { ..board(), echo: 100 }, ball(8000, 198, 351, force: 98), (7664, 10_632)),
    (cabinet_of(2400, 1200, 1000, inset: 300), ball(8000, 598, 803, force: 96), (9364, 9664)),
  )

  expect calls_losing([gap], cabinet, [strike]).map(call => call.outcome) == [:free_throw]
}

test "echoes don't score for a ball lost at the center, where they look like a new ball's waves" {
  narrow = with_noise(cabinet_of(4000, 500, 1000, inset: 50), noise: 4)
  (cabinet, noise, gap) = each(
    (Cabinet { ..sheet(), speed: 3000, echo: 70, tolerance: 12 }, 40, (7000, 8800)),
    (narrow, 4, (7000, 13_920)),
    (narrow, 4, (7000, 12_980)),
  )

  (strike, acoustics) = (ball(8000, cabinet.width / 2, cabinet.height / 2), Acoustics { noise })
  sound = simulated_batches(Wall(cabinet, acoustics, [strike]), until: 40_000)
  expect calls_on(cabinet, acoustics, losing([gap], sound)).map(call => call.outcome)
    == [:free_throw]
}

test "wherever a gap falls, a lone ball makes one call at most, and no hit but its own" {
  set_time_limit(120s)
  var rng = random.new(each(0..12))
  cabinet = Cabinet { ..[sheet(), board()][rng.below(2)], echo: [0, 20, 50][rng.below(3)] }
  place = any_place(edit rng, cabinet)
  strike = ball(6000, place.x, place.y, force: rng.between(30, 100))
  (first, last) = arrivals_of(strike, cabinet)
  sound = simulated_batches(Wall(cabinet, Acoustics {}, [strike]), until: 24_000)
  for _ in 0..10 {
    length = sample_micros * rng.between(1, [10, 100, 1000][rng.below(3)])
    from = rng.between(first - length, last + 200).round_down(sample_micros)
    calls = calls_on(cabinet, Acoustics {}, losing([(from, from + length)], sound))
    expect calls.size <= 1
    expect calls.all(
      call => call.outcome is :free_throw or is_hit_of(strike, call.verdict, on_time)
    )
  }
}

test "a ball near a center line makes no hit but its own, if its first waves are lost" {
  set_time_limit(120s)
  shape = each(
    board(),
    Cabinet { ..sheet(), speed: 3000, tolerance: 12 },
    cabinet_of(2400, 1200, 1000, inset: 300),
    cabinet_of(4000, 500, 1000, inset: 50),
  )

  (noise, echo) = each((4, 50), (40, 70), (4, 100))
  cabinet = Cabinet { ..with_noise(shape, noise), echo }
  (locator, edges, crossing) = (Locator(cabinet), Edges(cabinet), cabinet.crossing())
  var rng = random.new(crossing + echo)
  for seed in 0..6 {
    var place = any_place(edit rng, cabinet)
    if seed % 3 != 1 { place.x = cabinet.width / 2 + rng.between(-3, 3) }
    if seed % 3 != 2 { place.y = cabinet.height / 2 + rng.between(-3, 3) }
    (strike, acoustics) =
      (ball(6000, place.x, place.y, rng.between(30, 100)), Acoustics { noise, seed })
    scene = Scene { cabinet, acoustics, balls: 9, targets: [], strikes: [] }
    (first, last) = arrivals_of(strike, cabinet)
    sound = simulated_batches(Wall(cabinet, acoustics, [strike]), last + 24 * (crossing / 4 + 100))
    for _ in 0..8 {
      from = first + sample_micros * rng.between(-20, 5)
      until = last + 24 + rng.below(2 * crossing).round_up(sample_micros)
      for call in calls_heard_by(Live(scene, locator, edges), losing([(from, until)], sound)) {
        expect call.outcome is :free_throw or is_hit_of(strike, call.verdict, on_time)
      }
    }
  }
}

// Balls that come after a gap

test "on the usual wall, nearly every firm ball that's heard just after a gap is a hit" {
  set_time_limit(120s)
  (locator, edges) = (Locator(sheet()), Edges(sheet()))
  scene = Scene { cabinet: sheet(), acoustics: Acoustics {}, balls: 9, targets: [], strikes: [] }
  var rng = random.new(1), hits = 0
  for seed in 0..100 {
    place = any_place(edit rng, sheet())
    strike = ball(9000, place.x, place.y, force: rng.between(30, 100))
    until = arrivals_of(strike, sheet()).0 - sample_micros * rng.between(12, 600)
    sound = simulated_batches(Wall(sheet(), Acoustics { seed }, [strike]), until: 18_000)
    gap = (until - sample_micros * rng.between(3, 300), until)
    calls = calls_heard_by(Live(scene, locator, edges), losing([gap], sound))
    hits += calls.count(call => is_hit_of(strike, call.verdict, on_time))
  }

  expect hits >= 97
}

test "a firm ball that strikes 20 ms after a gap is a hit, even on the slowest wall" {
  set_time_limit(120s)
  cabinet = Cabinet { ..cabinet_of(4800, 3600, 1000, inset: 50), echo: each(1, 50, 100) }
  strike = ball(30_000, each(60, 2400), 1800, force: 30)
  expect calls_losing([(6000, 10_000)], cabinet, [strike]) is [only]
    and is_hit_of(strike, only.verdict, on_time)
}

test "a firm ball is a hit as soon as a gap ends, and a soft one a crossing later" {
  cabinet = Cabinet { ..each(sheet(), board()), echo: each(0, 50) }
  (wait, force) = each((0, 40), (cabinet.crossing(), 8))
  strike = ball(20_000 + wait, cabinet.width / 3, cabinet.height / 2, force)
  calls = calls_losing([(6000, 20_000)], cabinet, [strike])
  expect calls.size == 1 and is_hit_of(strike, calls[0].verdict, on_time)
}

// Any samples at all

// Bursts that no wall would make: spikes, steps, static and full scale. The sensors' bursts are
// often timed like a ball's, so that they get past the search.
fn wild_samples(edit rng: random.Rng, cabinet: Cabinet, ticks: Int) -> [List<i16>; 4] {
  var samples: [List<i16>; 4] = [List.filled(ticks, i16(0)); 4]
  for _ in 0..[3, 10, 100][rng.below(3)] {
    (moment, place) = (rng.between(-500, ticks), any_place(edit rng, cabinet))
    for sensor, edit heard in samples {
      from = cabinet.sensors[sensor]
      flight = cabinet.travel_time(place.x - from.x, place.y - from.y) / sample_micros
      start = moment + if rng.chance(0.9) { flight } else { rng.below(2000) }
      height = [32_768, rng.between(1, 32_768), rng.between(1, 500)][rng.below(3)]
      shape = rng.below(3)
      for tick in max(start, 0)..min(start + [1, 20, 20, 600][rng.below(4)], ticks) {
        heard[tick] = i16([-height, rng.between(-height, height - 1), tick % height][shape])
      }
    }
  }

  samples
}

test "whatever the samples and gaps, each call is within a frame, and no onset is in two hits" {
  set_time_limit(120s)
  var rng = random.new(each(0..40))
  acoustics = any_acoustics(edit rng)
  cabinet = any_layout(edit rng, acoustics)
  scene = Scene { cabinet, acoustics, balls: 9, targets: [], strikes: [] }
  rows = map_four(wild_samples(edit rng, cabinet, ticks: 32_000), heard => rows_of(heard))
  var used = Set<(Int, Int)>()
  gaps = if each(false, true) { any_gaps(edit rng, before: 128_000) } else { [] }
  for call in calls_heard(scene, losing(gaps, batches_of(rows, until: 128_000))) {
    match call.verdict {
      :unlocated(heard_at) => expect call.made_at - heard_at <= frame_micros
      :hit(hit) => {
        expect call.made_at - hit.impact.moment <= frame_micros
        for sensor, time in hit.arrivals {
          expect not used.has((sensor, time))
          used.add((sensor, time))
        }
      }
    }
  }
}
