// Finds where and when a ball struck, from the time that its wave reached each sensor.
//
// A table gives the delay from each of 512 by 512 cells to each sensor. Subtracting a cell's delays
// from the arrivals gives four opinions on the moment of impact, which agree at the right cell. The
// gap between the earliest and the latest of them is the cell's misfit.
//
// The search goes from coarse to fine: the wall is 8 by 8 regions, a region is 8 by 8 patches, and
// a patch is 8 by 8 cells. The coarse tables hold the least and greatest delay inside each part,
// which limit how well any of its cells can fit. Only a part that can't beat the best cell so far
// is skipped, so the answer is as good as trying every cell.
import ./cabinet { Cabinet, Point, max_crossing, sensor_count }

const split = 8
const parts = split * split
const cells_per_side = split * split * split

type Part = Int where 0 <= it < parts
type Delay = i16 where 0 <= it <= max_crossing

// A delay for each sensor and each of 64 parts, laid out so that vectors try many parts at once.
type Tile = [[Delay; parts]; sensor_count]
data Bounds { least: Tile, greatest: Tile }

// An arrival, counted from the earliest of the four. No later one could fit any cell.
type Lag = i16 where 0 <= it <= 2 * max_crossing
type Lags = [Lag; sensor_count]

pub type Locator {
  pub readonly cabinet: Cabinet,
  regions: Bounds,
  patches: List<Bounds>,  // By region.
  cells: List<Tile>,      // By region, and then by patch.
} where patches.size == parts and cells.size == parts * parts

pub data Impact { place: Point, moment: Int, misfit: Int }

data Cell { region: Part, patch: Part, part: Part }

pub fn Locator.new(cabinet: Cabinet) -> Locator {
  require cabinet.crossing() <= max_crossing, cabinet.sensors.all(sensor => cabinet.has(sensor))

  cells = List.filled_by(parts * parts, at => delays_in_patch(cabinet, at / parts, at % parts))
  patches = List.filled_by(parts, region => {
    tiles = cells[region * parts..(region + 1) * parts]
    enclose(tiles, tiles)
  })

  regions = enclose(patches.map(bounds => bounds.least), patches.map(bounds => bounds.greatest))
  Locator { cabinet, regions, patches, cells }
}

fn tile_of(delay: fn(Int, Int) -> Delay) -> Tile {
  var tile: Tile = [[0; parts]; sensor_count]
  for sensor in 0..sensor_count {
    for part in 0..parts { tile[sensor][part] = delay(sensor, part) }
  }

  tile
}

fn delays_in_patch(cabinet: Cabinet, region: Part, patch: Part) -> Tile {
  tile_of((sensor, part) => {
    from = Cell { region, patch, part }.center(cabinet)
    to = cabinet.sensors[sensor]
    i16(cabinet.travel_time(to.x - from.x, to.y - from.y))
  })
}

// Makes the next coarser table, in which each of 64 tiles becomes one part.
fn enclose(least: [Tile], greatest: [Tile]) -> Bounds {
  Bounds {
    least: tile_of((sensor, part) => least[part][sensor].min() else panic("a tile has parts")),
    greatest: tile_of(
      (sensor, part) => greatest[part][sensor].max() else panic("a tile has parts")
    ),
  }
}

fn Cell.center(self, cabinet: Cabinet) -> Point {
  claim cabinet.has(result)

  column = (@region % split * split + @patch % split) * split + @part % split
  row = (@region / split * split + @patch / split) * split + @part / split
  Point {
    x: ((2 * column + 1) * cabinet.width + cells_per_side) / (2 * cells_per_side),
    y: ((2 * row + 1) * cabinet.height + cells_per_side) / (2 * cells_per_side),
  }
}

// Returns the impact that fits the arrivals best, or none if none is within the tolerance.
pub fn Locator.locate(self, arrivals: [Int; sensor_count]) -> Impact? {
  claim if result is some(impact) {
    @cabinet.has(impact.place) and impact.misfit <= @cabinet.tolerance
  }

  first = min(min(arrivals[0], arrivals[1]), min(arrivals[2], arrivals[3]))
  var lags: Lags = [0; sensor_count]
  for sensor, arrival in arrivals { lags[sensor] = try Lag.of(try i16.of(arrival - first)) }

  (cell, misfit) = try @best_cell(lags)
  tile = @cells[cell.region * parts + cell.patch]
  var opinions = 0
  for sensor, lag in lags { opinions += Int(lag) - Int(tile[sensor][cell.part]) }

  Impact { place: cell.center(@cabinet), moment: first + opinions.floor_div(sensor_count), misfit }
}

simd fn Locator.best_cell(self, lags: Lags) -> (Cell, Int)? {
  claim if result is some((_, misfit)) { misfit <= @cabinet.tolerance }

  var best = Cell { region: 0, patch: 0, part: 0 }, to_beat = i16(@cabinet.tolerance + 1)
  for region, region_misfit in least_misfits(lags, @regions.least, @regions.greatest) {
    if region_misfit >= to_beat { continue }
    bounds = @patches[region]
    for patch, patch_misfit in least_misfits(lags, bounds.least, bounds.greatest) {
      if patch_misfit >= to_beat { continue }
      tile = @cells[region * parts + patch]
      (part, misfit) = smallest(least_misfits(lags, tile, tile))
      if misfit < to_beat { (best, to_beat) = (Cell { region, patch, part }, misfit) }
    }
  }

  if to_beat > @cabinet.tolerance { none } else { (best, Int(to_beat)) }
}

// For each part, a misfit that no cell in it can beat. For a single cell, that's its own misfit.
inline fn least_misfits(lags: Lags, least: Tile, greatest: Tile) -> [i16; parts] {
  var misfits = [i16(0); parts]
  for part in 0..parts {
    var latest = lags[0] - greatest[0][part], earliest = lags[0] - least[0][part]
    for sensor in 1..sensor_count {
      latest = max(latest, lags[sensor] - greatest[sensor][part])
      earliest = min(earliest, lags[sensor] - least[sensor][part])
    }

    misfits[part] = latest - earliest
  }

  misfits
}

// Each misfit carries its part in its low bits, so that one vector minimum finds both.
inline fn smallest(misfits: [i16; parts]) -> (Part, i16) {
  var key = i32.max_value()
  for part in 0..parts { key = min(key, i32(misfits[part]) * parts + i32(part)) }
  (Int(key).floor_mod(parts), i16(Int(key).floor_div(parts)))
}
