// Finds where and when a ball struck, from the time that its wave reached each sensor.
//
// A table gives the delay from each of 512 by 512 cells to each sensor. Subtracting a cell's delays
// from the arrivals gives four opinions on the moment of impact, which agree at the right cell. The
// gap between the earliest and the latest of them is the cell's misfit.
//
// The search goes from coarse to fine: the wall is 8 by 8 regions, a region is 8 by 8 patches, and
// a patch is 8 by 8 cells. The coarse tables hold the least and greatest delay inside each part,
// which limit how well any of its cells can fit. Only a part that can't beat the best cell so far
// is skipped, so the answer is as good as trying every cell.
import masks
import ./cabinet { Cabinet, Point, max_crossing, sensor_count }

const split = 8
const parts = split * split
const cells_per_side = split * split * split

type Part = Int where 0 <= it < parts
type Delay = i16 where 0 <= it <= max_crossing

// A delay for each sensor and each of 64 parts, laid out so that vectors try many parts at once.
type Tile = [[Delay; parts]; sensor_count]
const no_delays: Tile = [[0; parts]; sensor_count]
data Bounds { least: Tile = no_delays, greatest: Tile = no_delays }

// How much longer each cell's delay is than the least in its patch. A wave crosses a patch in under
// 100 microseconds.
type Excesses = [[u8; parts]; sensor_count]

data Region {
  patches: Bounds = Bounds {},
  cells: [Excesses; parts] = [[[0; parts]; sensor_count]; parts],
}

// An arrival, counted from the earliest of the four. No later one could fit any cell.
type Lag = i16 where 0 <= it <= 2 * max_crossing
type Lags = [Lag; sensor_count]

pub type Locator { pub readonly cabinet: Cabinet, bounds: Bounds, regions: List<Region> }
  where regions.size == parts

pub data Impact { place: Point, moment: Int, misfit: Int }

data Cell { region: Part, patch: Part, part: Part }

pub fn Locator.new(cabinet: Cabinet) -> Locator {
  require cabinet.crossing() <= max_crossing, cabinet.sensors.all(sensor => cabinet.has(sensor))

  var regions = List.filled(parts, Region {})
  regions.parallel_each((index, edit region) => region.fill(cabinet, index))

  var bounds = Bounds {}
  for part, region in regions {
    for sensor in 0..sensor_count {
      bounds.least[sensor][part] = least_of(region.patches.least[sensor])
      bounds.greatest[sensor][part] = greatest_of(region.patches.greatest[sensor])
    }
  }

  Locator { cabinet, bounds, regions }
}

simd fn Region.fill(edit self, cabinet: Cabinet, region: Part) {
  for patch in 0..parts {
    var xs = [0.0; split], ys = [0.0; split]
    for k in 0..split {
      diagonal = Cell { region, patch, part: k * (split + 1) }.center(cabinet)
      (xs[k], ys[k]) = (F64(diagonal.x), F64(diagonal.y))
    }

    for sensor, place in cabinet.sensors {
      delays = delays_to(place, cabinet.speed, xs, ys)
      least = least_of(delays)
      @patches.least[sensor][patch] = least
      @patches.greatest[sensor][patch] = greatest_of(delays)
      for part in 0..parts { @cells[patch][sensor][part] = u8(delays[part] - least) }
    }
  }
}

// This is `Cabinet.travel_time` for a grid of places. The squares are whole numbers under 2^52, so
// their roots round down exactly, and the added half keeps each quotient clear of a whole number.
inline fn delays_to(
  sensor: Point,
  speed: Int,
  xs: [F64; split],
  ys: [F64; split],
) -> [Delay; parts] {
  (rounding, pace) = (F64(speed / 2) + 0.5, 1.0 / F64(speed))
  var delays: [Delay; parts] = [0; parts]
  for row in 0..split {
    for k in 0..split {
      (dx, dy) = (xs[k] - F64(sensor.x), ys[row] - F64(sensor.y))
      micrometers = ((dx * dx + dy * dy) * 1e6).sqrt().floor()
      delays[row * split + k] =
        i16(((micrometers + rounding) * pace).to_int_clamped(0, max_crossing))
    }
  }

  delays
}

inline fn least_of(delays: [Delay; parts]) -> Delay {
  var least = delays[0]
  for part in 0..parts { least = min(least, delays[part]) }
  least
}

inline fn greatest_of(delays: [Delay; parts]) -> Delay {
  var greatest = delays[0]
  for part in 0..parts { greatest = max(greatest, delays[part]) }
  greatest
}

fn Cell.center(self, cabinet: Cabinet) -> Point {
  claim cabinet.has(result)

  column = (@region % split * split + @patch % split) * split + @part % split
  row = (@region / split * split + @patch / split) * split + @part / split
  Point {
    x: ((2 * column + 1) * cabinet.width + cells_per_side) / (2 * cells_per_side),
    y: ((2 * row + 1) * cabinet.height + cells_per_side) / (2 * cells_per_side),
  }
}

// Returns the impact that fits the arrivals best, or none if none is within the tolerance.
pub fn Locator.locate(self, arrivals: [Int; sensor_count]) -> Impact? {
  claim if result is some(impact) {
    @cabinet.has(impact.place) and impact.misfit <= @cabinet.tolerance
  }

  first = min(min(arrivals[0], arrivals[1]), min(arrivals[2], arrivals[3]))
  var lags: Lags = [0; sensor_count]
  for sensor, arrival in arrivals { lags[sensor] = try Lag.of(try i16.of(arrival - first)) }

  (cell, misfit) = try @best_cell(lags)
  region = @regions[cell.region]
  var opinions = 0
  for sensor, lag in lags {
    opinions += Int(lag) - Int(region.patches.least[sensor][cell.patch])
    opinions -= Int(region.cells[cell.patch][sensor][cell.part])
  }

  Impact { place: cell.center(@cabinet), moment: first + opinions.floor_div(sensor_count), misfit }
}

simd fn Locator.best_cell(self, lags: Lags) -> (Cell, Int)? {
  claim if result is some((_, misfit)) { misfit <= @cabinet.tolerance }

  var best = Cell { region: 0, patch: 0, part: 0 }, to_beat = i16(@cabinet.tolerance + 1)
  region_misfits = least_misfits(lags, @bounds)
  var regions_left = below(region_misfits, to_beat)
  while regions_left != 0 {
    decreases regions_left

    region = masks.first_set_bit(regions_left)
    tables = @regions[region]
    patch_misfits = least_misfits(lags, tables.patches)
    var patches_left = below(patch_misfits, to_beat)
    while patches_left != 0 {
      decreases patches_left

      patch = masks.first_set_bit(patches_left)
      (part, misfit) = smallest(tables.misfits(lags, patch))
      patches_left = masks.clear_first_set_bit(patches_left)
      if misfit < to_beat {
        (best, to_beat) = (Cell { region, patch, part }, misfit)
        patches_left &= below(patch_misfits, to_beat)
      }
    }

    regions_left = masks.clear_first_set_bit(regions_left) & below(region_misfits, to_beat)
  }

  if to_beat > @cabinet.tolerance { none } else { (best, Int(to_beat)) }
}

// For each part, a misfit that no cell in it can beat.
inline fn least_misfits(lags: Lags, bounds: Bounds) -> [i16; parts] {
  Bounds { least, greatest } = bounds
  var misfits = [i16(0); parts]
  for part in 0..parts {
    var latest = lags[0] - greatest[0][part], earliest = lags[0] - least[0][part]
    for sensor in 1..sensor_count {
      latest = max(latest, lags[sensor] - greatest[sensor][part])
      earliest = min(earliest, lags[sensor] - least[sensor][part])
    }

    misfits[part] = latest - earliest
  }

  misfits
}

inline fn Region.misfits(self, lags: Lags, patch: Part) -> [i16; parts] {
  var latest = [i16.min_value(); parts], earliest = [i16.max_value(); parts]
  for sensor in 0..sensor_count {
    lag = lags[sensor] - @patches.least[sensor][patch]
    for part in 0..parts {
      opinion = lag - i16(@cells[patch][sensor][part])
      (latest[part], earliest[part]) = (max(latest[part], opinion), min(earliest[part], opinion))
    }
  }

  for part in 0..parts { latest[part] = latest[part] -% earliest[part] }  // It's under 2^15.
  latest
}

inline fn below(misfits: [i16; parts], limit: i16) -> u64 {
  masks.bitmask_x64(part => misfits[part] < limit)
}

// Each misfit carries its part in its low bits, so that one vector minimum finds both.
inline fn smallest(misfits: [i16; parts]) -> (Part, i16) {
  var key = i32.max_value()
  for part in 0..parts { key = min(key, i32(misfits[part]) * parts + i32(part)) }
  (Int(key).floor_mod(parts), i16(Int(key).floor_div(parts)))
}
