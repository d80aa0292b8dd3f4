import random
import ./fixtures { ball, map_four, point, sheet, simulated_batches, tapping_of }
import ./vibration { Acoustics, Wall }

const no_tap = Tap { start: 0, end: 0, first_row: 0, energies: [] }

// A tap whose onsets are all as loud, and have these times.
fn timed(place: Point, times: [Int; 4]) -> Placed {
  direct = map_four(times, time => Onset { time, peak: 5000, crest: 5000 })
  Placed { place, direct, tap: no_tap }
}

// From any of these sensors, the distances to them all are 0, 300, 400 and 500.
fn fitted(taps: [Placed]) -> SpeedFit {
  speed([point(0, 0), point(300, 0), point(0, 400), point(300, 400)], threshold: 200, taps)
}

test "the speed is the one that best fits all the taps, whatever their moments" {
  fast = timed(point(0, 0), [7000, 7300, 7400, 7500])
  slow = timed(point(300, 400), [91_000, 90_800, 90_600, 90_000])
  expect fitted([fast]) == SpeedFit { speed: 1000, is_loose: false }
  expect fitted([slow]) == SpeedFit { speed: 500, is_loose: false }
  expect fitted([fast, slow]) == SpeedFit { speed: 667, is_loose: false }
}

test "times that don't follow the distances have no speed, or a loose one" {
  none_fits = SpeedFit { speed: none, is_loose: true }
  expect fitted([timed(point(0, 0), [500, 300, 400, 0])]) == none_fits
  expect fitted([timed(point(0, 0), [0, 0, 0, 0])]) == none_fits
  expect fitted([timed(point(0, 0), [300, 0, 400, 500])]).is_loose
}

// Runs a check on a simulated tap toward each corner of the cabinet's wall.
fn with_corner_taps(edit rng: random.Rng, cabinet: Cabinet, check: fn([Placed])) {
  places = List.filled_by(4, corner => {
    (x, y) = (rng.between(50, 700), rng.between(50, 400))
    point([x, cabinet.width - x][corner % 2], [y, cabinet.height - y][corner / 2])
  })

  force = [30, 100, rng.between(30, 100)][rng.below(3)]
  strikes = List.filled_by(4, at => {
    ball(6000 + at * 70_000 + rng.below(1000), places[at].x, places[at].y, force)
  })

  wall = Wall(cabinet, Acoustics { seed: rng.below(1000) }, strikes)
  taps = tapping_of(simulated_batches(wall, until: 240_000), cabinet, wanted: 4).taps
  check(List.filled_by(4, at => {
    direct = map_four(taps[at].firsts, first => first else panic("every sensor hears it"))
    Placed { place: places[at], direct, tap: taps[at] }
  }))
}

test "four firm taps give the speed within half a percent" {
  set_time_limit(120s)
  var rng = random.new(each(0..5))
  cabinet = Cabinet { ..sheet(), speed: each(500, 1187, 3000), echo: rng.between(0, 100) }
  with_corner_taps(edit rng, cabinet, taps => {
    expect speed(cabinet.sensors, cabinet.threshold, taps).speed is some(found)
      and 200 * (found - cabinet.speed).abs() <= cabinet.speed
  })
}

test "four firm taps give the echo within 2" {
  set_time_limit(120s)
  cabinet = Cabinet { ..sheet(), speed: each(500, 1187, 3000), echo: each(2, 8, 23, 67, 100) }
  var rng = random.new(cabinet.echo + cabinet.speed)
  with_corner_taps(edit rng, cabinet, taps => {
    expect (echo(Cabinet { ..cabinet, echo: 50 }, noise: 40, taps) - cabinet.echo).abs() <= 2
  })
}
