import random
import ./cabinet { Cabinet, row_micros }
import ./fixtures {
  any_gaps, any_strike, ball, batches_of, cabinet_of, losing, recording, resting_at, rows_of, sheet,
  simulated_batches,
}
import ./vibration { Acoustics, Strike, Wall }

fn passed(batches: [Batch], noise_peak: Magnitude) -> List<Batch> {
  var gauge = Gauge(noise_peak), heard = List<Batch>()
  for batch in batches {
    gauge.pass(batch, (departures, _) => heard.push(departures))

    // Nothing waits beyond the first block.
    expect batch.until < block_micros or heard.last()?.until == batch.until
  }

  heard
}

test "each batch is passed on once, less its levels, and a last row is still filled with zeros" {
  wall = Wall(sheet(), Acoustics { noise: 0 }, [ball(5056, 60, 60)])
  sound = simulated_batches(wall, until: each(1000, 1004, 4996, 5000, 5056, 8000))
  expect passed(resting_at([300, -1, 0, -9000], sound), noise_peak: 138) == sound
}

test "lost rows count toward no level, and stay silent" {
  var rng = random.new(each(0..100))
  still = simulated_batches(Wall(sheet(), Acoustics { noise: 0 }, []), until: 14_000)
  gappy = losing(any_gaps(edit rng, before: 14_000), still)
  expect passed(resting_at([300, -1, 0, -9000], gappy), noise_peak: 138) == gappy
}

fn final_levels(batches: [Batch], acoustics: Acoustics) -> Levels {
  var gauge = Gauge(acoustics.noise_peak())
  for batch in batches {
    gauge.pass(batch, (_, _) => {})
  }

  gauge.levels
}

test "if a gap takes nearly all of the first 5 ms, the levels come from the rows after it" {
  acoustics = Acoustics { seed: each(0..20) }
  still = simulated_batches(Wall(sheet(), acoustics, []), until: 10_000)
  gappy = losing([(each(4, 40, 996), 8000)], still)
  found = final_levels(resting_at([0, 100, -9000, 0], gappy), acoustics)
  expect found[0] == 0 and (found[1] - 100).abs() <= 10 and (found[2] + 9000).abs() <= 10
}

test "the stages of a recording's start follow its time and its count of samples" {
  expect stage_at(996, count: 249) is :holding
  expect stage_at(1000, count: 249) is :rough_and_short and stage_at(1000, count: 250) is :rough
  expect stage_at(4996, count: 249) is :rough_and_short and stage_at(4996, count: 250) is :rough
  expect stage_at(5000, count: 249) is :short and stage_at(5000, count: 250) is :settled
}

test "a departure that's beyond 16 bits is heard at full scale" {
  (level, sample, heard) = each((30_000, -32_768, -32_768), (-30_000, 32_767, 32_767))
  samples = List.filled(100 * row_samples, i16(level)) + List.filled(row_samples, i16(sample))
  batches = batches_of([rows_of(samples); 4], until: 101 * row_micros)
  expect passed(batches, noise_peak: 0)[100].rows[0].samples == [i16(heard); row_samples]
}

fn first_samples(take wall: Wall, milliseconds: Int, level: Int = 0) -> List<Int> {
  recording(wall, sensor: 0, milliseconds).map(sample => sample + level)
}

test "a still sensor's level is found within a tenth of its noise, unless it's too near 0 to tell" {
  var rng = random.new(each(0..200))
  acoustics = Acoustics { noise: [40, 400][rng.below(2)], seed: rng.below(1000) }
  level = rng.between(-4 * acoustics.noise, 4 * acoustics.noise)
  samples = first_samples(Wall(sheet(), acoustics, []), 5, level)
  found = Int(level_of(samples, acoustics.noise_peak()))
  expect (found - level).abs() <= acoustics.noise / 10
    or (found == 0 and level.abs() <= 2 * acoustics.noise / 3)
}

test "a level is found even if the scene understates the noise" {
  (stated, level) = each((0, 300), (30, 70))
  samples = first_samples(Wall(sheet(), Acoustics { noise: 60, seed: each(0..20) }, []), 5, level)
  expect (level_of(samples, Acoustics { noise: stated }.noise_peak()) - level).abs() <= 6
}

test "a loud ball in the first 5 ms hardly moves a level" {
  samples = first_samples(Wall(sheet(), Acoustics {}, [ball(0, 300, 200, force: 100)]), 5, 2000)
  expect (level_of(samples, Acoustics {}.noise_peak()) - 2000).abs() <= 20
}

test "a simulated sensor's level is 0, even among the faint, thick echoes of a tiny wall" {
  set_time_limit(120s)
  var rng = random.new(each(0..300))
  acoustics = Acoustics { noise: rng.below([10, 500][rng.below(2)]), seed: rng.below(1000) }
  (width, height) = (rng.between(100, 300), rng.between(100, 300))
  cabinet = Cabinet { ..cabinet_of(width, height, rng.between(100, 1500), inset: 10), echo: 100 }
  strikes = List.filled_by(rng.below(4), _ => {
    strike = any_strike(edit rng, cabinet, before: [1, 3000][rng.below(2)])
    Strike(strike.moment, strike.source(), force: rng.between(1, 5))
  })

  samples = first_samples(Wall(cabinet, acoustics, strikes), 5)
  expect level_of(samples[..250], acoustics.noise_peak()) == 0
  expect level_of(samples, acoustics.noise_peak()) == 0
}
