import random
import ./fixtures { any_cabinet, any_layout, any_place, cabinet_of, point, sheet }
import ./vibration { Acoustics }

// Works in floats, and shares nothing with the tables.
fn plain_delay(cabinet: Cabinet, from: Point, to: Point) -> Int {
  (from.distance(to) * 1000.0 / F64(cabinet.speed)).round().to_int() else panic("it's finite")
}

fn arrivals_from(cabinet: Cabinet, place: Point, moment: Int) -> [Int; 4] {
  var arrivals = [moment; 4]
  for index, sensor in cabinet.sensors { arrivals[index] += plain_delay(cabinet, place, sensor) }
  arrivals
}

fn plain_misfit(cabinet: Cabinet, place: Point, arrivals: [Int; 4]) -> Int {
  var earliest = Int.max_value(), latest = Int.min_value()
  for sensor, arrival in arrivals {
    moment = arrival - plain_delay(cabinet, place, cabinet.sensors[sensor])
    (earliest, latest) = (min(earliest, moment), max(latest, moment))
  }

  latest - earliest
}

// The plain version of the search, which tries every cell.
fn plain_least_misfit(cabinet: Cabinet, arrivals: [Int; 4]) -> Int {
  var least = Int.max_value()
  for across in 1..1024 by 2 {
    for down in 1..1024 by 2 {
      place = point((across * cabinet.width + 512) / 1024, (down * cabinet.height + 512) / 1024)
      least = min(least, plain_misfit(cabinet, place, arrivals))
    }
  }

  least
}

test "exact arrivals give the place and the moment, up to the wall's edges" {
  locator = Locator(sheet())
  for x in 0..=2400 by 100 {
    for y in 0..=1200 by 100 {
      impact = locator.locate(arrivals_from(sheet(), point(x, y), 70_000)) else panic("{x},{y}")
      expect impact.place.distance(point(x, y)) <= 8.0
      expect (impact.moment - 70_000).abs() <= 5
    }
  }
}

test "the search is as good as trying every cell" {
  set_time_limit(120s)
  crooked = [point(0, 310), point(2100, 20), point(400, 1200), point(2390, 900)]
  cabinet = each(
    sheet(),
    Cabinet { ..sheet(), sensors: crooked },
    Cabinet { ..cabinet_of(4800, 3600, speed: 1000, inset: 0), tolerance: 1000 },
  )
  locator = Locator(cabinet)
  var rng = random.new(1)
  for error in [0, 5, 20, 40, 60, 100, 500, 3000] {
    place = point(rng.below(cabinet.width), rng.below(cabinet.height))
    var arrivals = arrivals_from(cabinet, place, 0)
    for edit arrival in arrivals { arrival += rng.between(-error, error) }
    least = plain_least_misfit(cabinet, arrivals)
    found = locator.locate(arrivals)
    expect (found is none) == (least > cabinet.tolerance)
    if found is some(impact) {
      expect impact.misfit == least and plain_misfit(cabinet, impact.place, arrivals) == least
    }
  }
}

test "arrivals that no place explains have no location" {
  locator = Locator(sheet())
  for late in [400, 12_000, 12_001, 65_536, 1 << 40] {
    expect locator.locate([0, 0, 0, late]) is none
  }
}

test "a misfit of exactly the tolerance is good enough" {
  arrivals = [0, 0, 0, 100]
  least = plain_least_misfit(sheet(), arrivals)
  expect Locator(Cabinet { ..sheet(), tolerance: least }).locate(arrivals)?.misfit == least
  expect Locator(Cabinet { ..sheet(), tolerance: least - 1 }).locate(arrivals) is none
}

// The plain version of the whole answer. Of cells that fit equally well, the first counts.
fn plain_locate(cabinet: Cabinet, delays: [[Int; 4]], arrivals: [Int; 4]) -> Impact? {
  var best: Impact? = none
  for index, delay in delays {
    var earliest = Int.max_value(), latest = Int.min_value(), total = 0
    for sensor, arrival in arrivals {
      opinion = arrival - delay[sensor]
      (earliest, latest, total) = (min(earliest, opinion), max(latest, opinion), total + opinion)
    }

    misfit = latest - earliest
    if misfit >= (best?.misfit else (cabinet.tolerance + 1)) { continue }
    best = Impact { place: cell_at(index).center(cabinet), moment: total.floor_div(4), misfit }
  }

  best
}

fn cell_at(index: Size) -> Cell {
  Cell { region: index / parts / parts, patch: index / parts % parts, part: index % parts }
}

test "the tables hold each cell's travel times, and the search finds the first best cell" {
  set_time_limit(120s)
  var rng = random.new(each(0..6))
  cabinet = any_cabinet(edit rng)
  locator = Locator(cabinet)
  delays = List.filled_by(parts * parts * parts, index => {
    cell = cell_at(index)
    (from, region) = (cell.center(cabinet), locator.regions[cell.region])
    var delay = [0; 4]
    for sensor, to in cabinet.sensors {
      delay[sensor] = cabinet.travel_time(to.x - from.x, to.y - from.y)
      excess = region.cells[cell.patch][sensor][cell.part]
      expect Int(region.patches.least[sensor][cell.patch]) + Int(excess) == delay[sensor]
    }

    delay
  })

  for error in [0, 2, 10, 200] {
    var arrivals = copy delays[rng.below(delays.size)]
    for edit arrival in arrivals { arrival += rng.between(-error, error) }
    expect locator.locate(arrivals) == plain_locate(cabinet, delays, arrivals)
  }
}

test "the places that fit a ball's arrivals include its own, whatever the layout" {
  set_time_limit(120s)
  var rng = random.new(each(0..12))
  cabinet = any_layout(edit rng, Acoustics {})
  locator = Locator(cabinet)
  for _ in 0..100 {
    place = any_place(edit rng, cabinet)
    var arrivals = arrivals_from(cabinet, place, 0)
    for edit arrival in arrivals { arrival += rng.below(20) }
    expect not locator.all_that_fit(
      arrivals,
      40,
      (center, radius) => center.distance(place) > F64(radius),
    )
  }
}
