// Finds where and when a ball struck, from the time that its wave reached each sensor.
//
// A table gives the delay from each of 512 by 512 cells to each sensor. Subtracting a cell's delays
// from the arrivals gives four opinions on the moment of impact, which agree at the right cell. The
// gap between the earliest and the latest of them is the cell's misfit.
//
// The search goes from coarse to fine: the wall is 8 by 8 regions, a region is 8 by 8 patches, and
// a patch is 8 by 8 cells. The coarse tables hold the least and greatest delay inside each part,
// which limit how well any of its cells can fit. Only a part that can't beat the best cell so far
// is skipped, so the answer is as good as trying every cell.
part proofs/locate

import masks
import ./cabinet {
  Cabinet, Point, Sensor, Speed, delay_is_short, max_crossing, max_length, sensor_count, time_over,
}

const split = 8
const parts = split * split
const cells_per_side = split * split * split

type Part = Int where 0 <= it < parts
type Delay = i16 where 0 <= it <= max_crossing

// A delay for each sensor and each of 64 parts, laid out so that vectors try many parts at once.
type Tile = [[Delay; parts]; sensor_count]
const no_delays: Tile = [[0; parts]; sensor_count]
data Bounds { least: Tile = no_delays, greatest: Tile = no_delays }

// How much longer each cell's delay is than the least in its patch. A wave crosses a patch in under
// 100 microseconds.
type Excesses = [[u8; parts]; sensor_count]

data Region {
  patches: Bounds = Bounds {},
  cells: [Excesses; parts] = [[[0; parts]; sensor_count]; parts],
}

// An arrival, counted from the earliest of the four. No later one could fit any cell.
type Lag = i16 where 0 <= it <= 2 * max_crossing
type Lags = [Lag; sensor_count]

pub type Locator { pub readonly cabinet: Cabinet, bounds: Bounds, regions: List<Region> }
  where regions.size == parts
  claim @cabinet.is_workable()
  // The tables hold every cell's true delays, and the coarse ones enclose them.
  claim every index in 0..parts { @regions[index].is_right(@cabinet, index) }
  claim every index in 0..parts { @bounds.enclose(@regions[index], index) }

// When a wave reached each sensor.
pub type Arrivals = [Int; sensor_count]

pub data Impact { place: Point, moment: Int, misfit: Int }

data Cell { region: Part, patch: Part, part: Part }

pub fn Locator.new(cabinet: Cabinet) -> Locator {
  require cabinet.crossing() <= max_crossing, cabinet.sensors.all(sensor => cabinet.has(sensor))
  claim result.cabinet == cabinet

  var regions = List.filled(parts, Region {})
  regions.parallel_each((index, edit region) => region.fill(cabinet, index))

  var bounds = Bounds {}
  for part, region in regions {
    invariant every done in 0..part { bounds.enclose(regions[done], done) }

    for sensor in 0..sensor_count {
      bounds.least[sensor][part] = least_of(region.patches.least[sensor])
      bounds.greatest[sensor][part] = greatest_of(region.patches.greatest[sensor])
    }
  }

  Locator { cabinet, bounds, regions }
}

simd fn Region.fill(edit self, cabinet: Cabinet, region: Part) {
  proved require cabinet.is_workable()
  claim @is_right(cabinet, region)

  for patch in 0..parts {
    diagonal = diagonal_of(cabinet, region, patch)
    for sensor in 0..sensor_count {
      invariant every done in 0..patch {
        every other in 0..sensor_count { @is_right_for(cabinet, region, done, other) }
      }

      invariant every done in 0..sensor { @is_right_for(cabinet, region, patch, done) }

      delays = delays_to(cabinet.sensors[sensor], cabinet.speed, diagonal)
      prove every part in 0..parts {
        delays[part] == cabinet.delay(Cell { region, patch, part }.center(cabinet), sensor)
      } by {
        cells_line_up(cabinet, Cell { region, patch, part })
        delay_is_short(cabinet, Cell { region, patch, part }.center(cabinet), sensor)
      }

      @store(patch, sensor, delays)
    }
  }
}

inline fn Region.store(edit self, patch: Part, sensor: Sensor, delays: [Delay; parts]) {
  claim every part in 0..parts {
    @delay(patch, part, sensor) == delays[part] and delays[part] <= @patches.greatest[sensor][patch]
  }

  claim every at in 0..parts {
    every other in 0..sensor_count {
      if at != patch or other != sensor {
        @patches.least[other][at] == (old self).patches.least[other][at]
          and @patches.greatest[other][at] == (old self).patches.greatest[other][at]
          and @cells[at][other] == (old self).cells[at][other]
      }
    }
  }

  least = least_of(delays)
  var excesses = [u8(0); parts]
  for part in 0..parts { excesses[part] = u8(delays[part] - least) }
  @patches.least[sensor][patch] = least
  @patches.greatest[sensor][patch] = greatest_of(delays)
  @cells[patch][sensor] = excesses
}

// The cells on a patch's diagonal have the x of each of its columns, and the y of each row.
inline fn diagonal_of(cabinet: Cabinet, region: Part, patch: Part) -> [Point; split] {
  claim every k in 0..split {
    result[k] == Cell { region, patch, part: k * (split + 1) }.center(cabinet)
  }

  var diagonal = [Point { x: 0, y: 0 }; split]
  for k in 0..split {
    diagonal[k] = Cell { region, patch, part: k * (split + 1) }.center(cabinet)
  }

  diagonal
}

inline fn delays_to(sensor: Point, speed: Speed, diagonal: [Point; split]) -> [Delay; parts] {
  claim every part in 0..parts {
    result[part] == capped_delay(
      diagonal[part % split].x - sensor.x,
      diagonal[part / split].y - sensor.y,
      speed,
    )
  }

  var across: [Square; split] = [0; split]
  var squares = [i32(0); parts]
  var delays: [Delay; parts] = [0; parts]
  for k in 0..split { across[k] = square(diagonal[k].x - sensor.x) }
  for row in 0..split {
    invariant every part in 0..row * split {
      squares[part] == across[part % split] + square(diagonal[part / split].y - sensor.y)
    }

    down = square(diagonal[row].y - sensor.y)
    for k in 0..split {
      invariant every part in 0..row * split + k {
        squares[part] == across[part % split] + square(diagonal[part / split].y - sensor.y)
      }

      squares[row * split + k] = across[k] + down
    }
  }

  for part in 0..parts { delays[part] = delay_over(squares[part], speed) }
  delays
}

type Offset = Int where -max_length <= it <= max_length
type Square = i32 where 0 <= it <= max_length * max_length

inline fn square(offset: Offset) -> Square { i32(offset.abs() * offset.abs()) }

// This is `Cabinet.travel_time` in floats, which run on vectors. Each added half keeps a result
// clear of a whole number, so that it rounds down as it should.
inline fn delay_over(squared_distance: i32, speed: Speed) -> Delay {
  proved require 0 <= squared_distance <= 2 * max_length * max_length
  claim result == min(time_over(squared_distance, speed), max_crossing)

  quotient(micrometers_over(squared_distance) +% i32(speed / 2), speed)
}

inline fn micrometers_over(squared_distance: i32) -> i32 {
  proved require 0 <= squared_distance <= 2 * max_length * max_length
  claim result == (Int(squared_distance) * 1_000_000).isqrt() and 0 <= result <= 30_000_000

  squared = F64(squared_distance) * 1e6 + 0.5
  root = squared.sqrt()
  whole = root.to_int_clamped(0, 30_000_000)
  prove (root * root - squared).abs() <= 0.35
  prove F64(whole) <= root < F64(whole) + 1.0
  prove whole * whole <= Int(squared_distance) * 1_000_000
  prove (whole + 1) * (whole + 1) > Int(squared_distance) * 1_000_000
  i32(whole)
}

inline fn quotient(micrometers: i32, speed: Speed) -> Delay {
  proved require 0 <= micrometers <= 31_000_000
  claim result == min(micrometers / speed, max_crossing)

  time = (F64(micrometers) + 0.5) * (1.0 / F64(speed))
  whole = time.to_int_clamped(0, 1_000_000)
  prove (time * F64(speed) - F64(micrometers) - 0.5).abs() <= 0.01
  prove F64(whole) <= time < F64(whole) + 1.0
  prove whole * speed <= micrometers
  prove (whole + 1) * speed > micrometers
  i16(min(i32(whole), max_crossing))
}

inline fn least_of(delays: [Delay; parts]) -> Delay {
  claim every part in 0..parts { result <= delays[part] }

  var least = delays[0]
  for part in 0..parts { least = min(least, delays[part]) }
  least
}

inline fn greatest_of(delays: [Delay; parts]) -> Delay {
  claim every part in 0..parts { result >= delays[part] }

  var greatest = delays[0]
  for part in 0..parts { greatest = max(greatest, delays[part]) }
  greatest
}

fn Cell.center(self, cabinet: Cabinet) -> Point {
  claim cabinet.has(result)

  column = (@region % split * split + @patch % split) * split + @part % split
  row = (@region / split * split + @patch / split) * split + @part / split
  Point {
    x: ((2 * column + 1) * cabinet.width + cells_per_side) / (2 * cells_per_side),
    y: ((2 * row + 1) * cabinet.height + cells_per_side) / (2 * cells_per_side),
  }
}

// Every place on the wall is within half a cell of one's center, and half a millimeter for
// rounding.
pub proof fn cells_cover_the_wall(cabinet: Cabinet, place: Point) {
  require cabinet.has(place)

  spec center = cell_under(cabinet, place).center(cabinet)
  claim 2 * cells_per_side * (center.x - place.x).abs() <= cabinet.width + cells_per_side
  claim 2 * cells_per_side * (center.y - place.y).abs() <= cabinet.height + cells_per_side
}

// When a ball would have had to strike this place, for the sensor to hear it when it did.
spec fn opinion(cabinet: Cabinet, place: Point, arrivals: Arrivals, sensor: Sensor) -> Int {
  arrivals[sensor] - cabinet.delay(place, sensor)
}

pub spec fn moment_at(cabinet: Cabinet, place: Point, arrivals: Arrivals) -> Int {
  (a, b) = (opinion(cabinet, place, arrivals, 0), opinion(cabinet, place, arrivals, 1))
  (c, d) = (opinion(cabinet, place, arrivals, 2), opinion(cabinet, place, arrivals, 3))
  (a + b + c + d).floor_div(4)
}

pub spec fn misfit_at(cabinet: Cabinet, place: Point, arrivals: Arrivals) -> Int {
  (a, b) = (opinion(cabinet, place, arrivals, 0), opinion(cabinet, place, arrivals, 1))
  (c, d) = (opinion(cabinet, place, arrivals, 2), opinion(cabinet, place, arrivals, 3))
  spread(a, b, c, d)
}

spec fn spread(a: Int, b: Int, c: Int, d: Int) -> Int {
  max(max(a, b), max(c, d)) - min(min(a, b), min(c, d))
}

// Whether the impact is on the wall, has the true misfit and moment of its place, and is good
// enough.
pub spec fn Impact.fits(self, cabinet: Cabinet, arrivals: Arrivals) -> Bool {
  cabinet.has(@place)
    and @misfit == misfit_at(cabinet, @place, arrivals)
    and @misfit <= cabinet.tolerance
    and @moment == moment_at(cabinet, @place, arrivals)
}

// The moment is no later than the last arrival, and at most a crossing before the first.
pub proof fn moment_is_near(impact: Impact, cabinet: Cabinet, arrivals: Arrivals) {
  require cabinet.is_workable(), impact.fits(cabinet, arrivals)
  claim impact.moment
    >= min(min(arrivals[0], arrivals[1]), min(arrivals[2], arrivals[3])) - max_crossing
  claim impact.moment <= max(max(arrivals[0], arrivals[1]), max(arrivals[2], arrivals[3]))

  prove every sensor in 0..sensor_count { cabinet.delay(impact.place, sensor) <= max_crossing } by {
    delay_is_short(cabinet, impact.place, sensor)
  }
}

// Returns the impact that fits the arrivals best, or none if none is within the tolerance.
pub fn Locator.locate(self, arrivals: Arrivals) -> Impact? {
  claim if result is some(impact) { impact.fits(@cabinet, arrivals) }

  // No cell fits better, and the answer is none only if no cell is within the tolerance.
  claim every cell: Cell {
    misfit_at(@cabinet, cell.center(@cabinet), arrivals)
      >= (result?.misfit else (@cabinet.tolerance + 1))
  }

  // It tries no more patches than the wall has.
  claim Region.misfits.calls.size <= parts * parts

  first = min(min(arrivals[0], arrivals[1]), min(arrivals[2], arrivals[3]))
  var lags: Lags = [0; sensor_count]
  for sensor, arrival in arrivals { lags[sensor] = try Lag.of(try i16.of(arrival - first)) }

  prove every other: Cell {
    misfit_at(@cabinet, other.center(@cabinet), arrivals) == @misfit(lags, other)
  }

  (cell, misfit) = try @best_cell(lags)
  region = @regions[cell.region]
  var opinions = 0
  for sensor, lag in lags {
    opinions += Int(lag) - Int(region.patches.least[sensor][cell.patch])
    opinions -= Int(region.cells[cell.patch][sensor][cell.part])
  }

  Impact { place: cell.center(@cabinet), moment: first + opinions.floor_div(sensor_count), misfit }
}

simd fn Locator.best_cell(self, lags: Lags) -> (Cell, Int)? {
  claim if result is some((cell, misfit)) {
    misfit == @misfit(lags, cell) and misfit <= @cabinet.tolerance
  }

  claim every index in 0..parts {
    @regions[index].has_none_below(lags, (result?.1 else (@cabinet.tolerance + 1)))
  }

  claim Region.misfits.calls.size <= parts * parts

  var best = Cell { region: 0, patch: 0, part: 0 }, to_beat = i16(@cabinet.tolerance + 1)
  region_misfits = least_misfits(lags, @bounds)
  prove every index in 0..parts { @regions[index].has_none_below(lags, region_misfits[index]) } by {
    region_is_bounded(self, lags, index)
  }

  var regions_left = below(region_misfits, to_beat)
  while regions_left != 0 {
    decreases regions_left.count_ones()
    invariant Region.misfits.calls.size <= parts * (parts - regions_left.count_ones())
    invariant to_beat <= @cabinet.tolerance + 1
    invariant every done in 0..parts {
      has_bit(regions_left, done) or @regions[done].has_none_below(lags, to_beat)
    }

    invariant to_beat > @cabinet.tolerance or to_beat == @misfit(lags, best)

    region = masks.first_set_bit(regions_left)
    tables = @regions[region]
    patch_misfits = least_misfits(lags, tables.patches)
    prove every index in 0..parts {
      tables.patch_has_none_below(lags, index, patch_misfits[index])
    } by {
      patch_is_bounded(self, lags, region, index)
    }

    var patches_left = below(patch_misfits, to_beat)
    spec earlier_best = to_beat
    while patches_left != 0 {
      decreases patches_left.count_ones()
      invariant Region.misfits.calls.size
        <= parts * (parts - regions_left.count_ones()) + parts - patches_left.count_ones()
      invariant to_beat <= earlier_best
      invariant every done in 0..parts {
        has_bit(patches_left, done) or tables.patch_has_none_below(lags, done, to_beat)
      }

      patch = masks.first_set_bit(patches_left)
      (part, misfit) = smallest(tables.misfits(lags, patch))
      patches_left = masks.clear_first_set_bit(patches_left)
      if misfit < to_beat {
        (best, to_beat) = (Cell { region, patch, part }, misfit)
        patches_left &= below(patch_misfits, to_beat)
      }
    }

    regions_left = masks.clear_first_set_bit(regions_left) & below(region_misfits, to_beat)
  }

  if to_beat > @cabinet.tolerance { none } else { (best, Int(to_beat)) }
}

// Whether each cell that fits a hit's arrivals to within `misfit` is in a circle of which `holds`
// is true. That's given the center and the radius of a region, and failing that, of its patches.
pub fn Locator.all_that_fit(
  self,
  arrivals: Arrivals,
  misfit: Int,
  holds: fn(Point, Int) -> Bool,
) -> Bool {
  first = min(min(arrivals[0], arrivals[1]), min(arrivals[2], arrivals[3]))
  var lags: Lags = [0; sensor_count]
  for sensor, arrival in arrivals { lags[sensor] = i16(arrival - first) }

  // Each center is a cell's, and so is half a cell off. It's rounded too.
  middle = split / 2 * (split + 1)
  diagonal = Int(micrometers_over(square(@cabinet.width) + square(@cabinet.height))) / 1000
  region_radius = (parts + 1) * diagonal / (2 * cells_per_side) + 2
  patch_radius = (split + 1) * diagonal / (2 * cells_per_side) + 2

  for region, region_misfit in least_misfits(lags, @bounds) {
    if region_misfit > misfit { continue }
    if holds(Cell { region, patch: middle, part: 0 }.center(@cabinet), region_radius) { continue }
    for patch, patch_misfit in least_misfits(lags, @regions[region].patches) {
      if patch_misfit > misfit { continue }
      center = Cell { region, patch, part: middle }.center(@cabinet)
      if not holds(center, patch_radius) { return false }
    }
  }

  true
}

// For each part, a misfit that no cell in it can beat.
inline fn least_misfits(lags: Lags, bounds: Bounds) -> [i16; parts] {
  claim every part in 0..parts { result[part] == bounds.least_misfit(lags, part) }

  Bounds { least, greatest } = bounds
  var misfits = [i16(0); parts]
  for part in 0..parts {
    var latest = lags[0] - greatest[0][part], earliest = lags[0] - least[0][part]
    for sensor in 1..sensor_count {
      latest = max(latest, lags[sensor] - greatest[sensor][part])
      earliest = min(earliest, lags[sensor] - least[sensor][part])
    }

    misfits[part] = latest - earliest
  }

  misfits
}

inline fn Region.misfits(self, lags: Lags, patch: Part) -> [i16; parts] {
  claim every part in 0..parts { result[part] == @misfit(lags, patch, part) }

  var latest = [i16.min_value(); parts], earliest = [i16.max_value(); parts]
  for sensor in 0..sensor_count {
    lag = lags[sensor] - @patches.least[sensor][patch]
    for part in 0..parts {
      moment = lag - i16(@cells[patch][sensor][part])
      (latest[part], earliest[part]) = (max(latest[part], moment), min(earliest[part], moment))
    }
  }

  for part in 0..parts { latest[part] = latest[part] -% earliest[part] }
  latest
}

inline fn below(misfits: [i16; parts], limit: i16) -> u64 {
  claim every part in 0..parts { has_bit(result, part) == (misfits[part] < limit) }

  masks.bitmask_x64(part => misfits[part] < limit)
}

// Each misfit carries its part in its low bits, so that one vector minimum finds both.
inline fn smallest(misfits: [i16; parts]) -> (Part, i16) {
  claim result.1 == misfits[result.0] and every part in 0..parts { result.1 <= misfits[part] }

  var key = i32.max_value()
  for part in 0..parts { key = min(key, i32(misfits[part]) * parts + i32(part)) }

  (Int(key).floor_mod(parts), i16(Int(key).floor_div(parts)))
}
