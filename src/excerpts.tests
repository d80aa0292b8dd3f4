import ./fixtures { any_acoustics, any_cabinet, any_strike, ball, cabinet_of, sheet, waves_of }

fn check_excerpts(cabinet: Cabinet, acoustics: Acoustics, window: Window) {
  first = max(window.first - 1, 0)
  var wall = Wall(cabinet, acoustics, window.strikes)
  plain = wall.rows(first, window.end + rows_to_measure)

  mirrors = Mirrors(cabinet)
  var sampler = Sampler(mirrors), given = Set<(Int, Int)>()
  sampler.excerpt(acoustics, window, (sensor, rows) => {
    expect rows.is_sorted_by(row => row.number)
    for row in rows {
      expect row == plain[sensor][row.number - first]
      given.add((sensor, row.number))
    }
  })

  for sensor, rows in plain {
    for row in rows[window.first - first..window.end - first] {
      if row.samples.all(sample => Int(sample).abs() <= cabinet.threshold) { continue }
      for needed in max(row.number - 1, 0)..=row.number + rows_to_measure {
        expect given.has((sensor, needed))
      }
    }
  }
}

test "an excerpt has the plain model's samples, around all that are loud" (seed: Int) {
  var rng = random.new(seed)
  cabinet = any_cabinet(edit rng)
  strikes = List.filled_by(rng.below(4), _ => any_strike(edit rng, cabinet, before: 40_000))
  first = if rng.chance(0.2) { 0 } else { rng.below(300) }
  window = Window { strikes, first, end: first + min(rng.between(1, 700), max_rows) }
  check_excerpts(cabinet, any_acoustics(edit rng), window)
}

test "more waves than the mixer can add are left to the plain model" {
  strikes = List.filled(300, Strike(2000, :knock(1), force: 100))
  check_excerpts(sheet(), Acoustics {}, Window { strikes, first: each(0, 33), end: 40 })
}

test "the usual noise never reaches the usual threshold" {
  expect headroom(sheet(), Acoustics {}) == 62
  expect headroom(sheet(), Acoustics { noise: 58 }) == 0
}

test "no wave outlasts audible_micros, even along a narrow wall from corner to corner" {
  (width, height) = (each(100, 2400, 20_000), each(100, 1201, 20_000))
  slowest = max((width * width + height * height).isqrt() / 6 + 1, 100)
  cabinet = Cabinet { ..cabinet_of(width, height, speed: each(slowest, 6000), inset: 0), echo: 100 }
  for sensor in 0..sensor_count {
    waves = waves_of(ball(0, 0, 0, force: 100), cabinet, sensor)
    expect waves.all(wave => wave.arrival + ring_micros <= audible_micros(cabinet))
  }
}
