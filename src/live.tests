import random
import ./cabinet { Cabinet, block_micros, frame_micros, row_micros, sample_micros }
import ./fixtures {
  any_acoustics, any_layout, any_place, any_strike, batches_of, map_four, rows_of,
  simulated_batches,
}
import ./session
import ./target { Target }
import ./vibration { Acoustics, Wall }

// Checks that each call is announced as soon as it's due.
fn calls_heard(scene: Scene, batches: [Batch]) -> List<Call> {
  (locator, edges) = (Locator(scene.cabinet), Edges(scene.cabinet))
  var live = Live(scene, locator, edges), calls = List<Call>()
  for batch in batches {
    live.hear(batch, call => {
      expect batch.until - row_micros < call.made_at <= batch.until
      calls.push(call)
    })
  }

  calls
}

test "a game that's heard from its own samples has the calls that it has when simulated" {
  set_time_limit(120s)
  var rng = random.new(each(0..24))
  acoustics = any_acoustics(edit rng)
  cabinet = any_layout(edit rng, acoustics)
  strikes = List
    .filled_by(rng.below(30), _ => any_strike(edit rng, cabinet, before: 200_000))
    .sorted_by(strike => strike.moment)
  path = [any_place(edit rng, cabinet), any_place(edit rng, cabinet)]
  targets: List<Target> = [Target { name: "duck", points: 5, radius: 500, lap: 30_000, path }]
  scene = Scene { cabinet, acoustics, balls: 9, targets, strikes }

  // The recording may stop anywhere, even within a row.
  until = rng.between(100_000, 250_000).round_down(sample_micros)
  batches = simulated_batches(Wall(cabinet, acoustics, strikes), until)
  expect calls_heard(scene, batches) == session.play(scene).filter(call => call.made_at <= until)
}

// Bursts that no wall would make: spikes, steps, static and full scale. The sensors' bursts are
// often timed like a ball's, so that they get past the search.
fn wild_samples(edit rng: random.Rng, cabinet: Cabinet, ticks: Int) -> [List<i16>; 4] {
  var samples: [List<i16>; 4] = [List.filled(ticks, i16(0)); 4]
  for _ in 0..[3, 10, 100][rng.below(3)] {
    (moment, place) = (rng.between(-500, ticks), any_place(edit rng, cabinet))
    for sensor, edit heard in samples {
      from = cabinet.sensors[sensor]
      flight = cabinet.travel_time(place.x - from.x, place.y - from.y) / sample_micros
      start = moment + if rng.chance(0.9) { flight } else { rng.below(2000) }
      height = [32_768, rng.between(1, 32_768), rng.between(1, 500)][rng.below(3)]
      shape = rng.below(3)
      for tick in max(start, 0)..min(start + [1, 20, 20, 600][rng.below(4)], ticks) {
        heard[tick] = i16([-height, rng.between(-height, height - 1), tick % height][shape])
      }
    }
  }

  samples
}

test "whatever the samples, each call is within a frame, and no onset is in two hits" {
  set_time_limit(120s)
  var rng = random.new(each(0..40))
  acoustics = any_acoustics(edit rng)
  cabinet = any_layout(edit rng, acoustics)
  scene = Scene { cabinet, acoustics, balls: 9, targets: [], strikes: [] }
  rows = map_four(wild_samples(edit rng, cabinet, ticks: 32_000), heard => rows_of(heard))
  var used = Set<(Int, Int)>()
  for call in calls_heard(scene, batches_of(rows, until: 128_000)) {
    match call.verdict {
      :unlocated(heard_at) => expect call.made_at - heard_at <= frame_micros
      :hit(hit) => {
        expect call.made_at - hit.impact.moment <= frame_micros
        for sensor, time in hit.arrivals {
          expect not used.has((sensor, time))
          used.add((sensor, time))
        }
      }
    }
  }
}
