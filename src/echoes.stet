// Predicts a hit's echoes, so that they can be told apart from another ball's waves.
//
// An echo travels as if it came from the hit's mirror image in one or more of the wall's edges.
import ./cabinet { Cabinet, Coordinate, Sensor, max_crossing, sensor_count }
import ./detector { Onset }
import ./locate { Impact }

pub const max_bounces = 8
const max_witness_slack = 12
pub const full_height = 1 << 16  // The share of its height that a wave has before any bounce.

// Echoes that overlap can set off the detector this long after the first.
pub const build_up = 200

// An echo that comes this soon after an onset adds to its peak. That's measured for 128
// microseconds, and the rest is for errors in the onset's time and in the hit's place.
const peak_span = 136

// A sensor still rings with a wave that came too early to set it off, and that adds to an echo's
// peak. After this many microseconds it no longer matters.
const ring_out = 500

// From this echo up, the margin on a peak covers that ringing.
const strong_echo = 50

// The mirror images are tried in tiles of 8 by 8, and the nearest tile nearly always settles it.
// These are the reflections across and down of each tile's first image.
const tile_side = 8
const tile_corners = [(-3, -3), (-3, -11), (-3, 5), (-11, -3), (5, -3), (-11, -11)]

// Mirror images along one side of the wall. Each is at `origins + flips * position`, in
// micrometers.
type Axis { origins: [Origin; tile_side], flips: [Flip; tile_side] }
type Origin = i32 where -(1 << 28) <= it <= 1 << 28
type Flip = i32 where -1 <= it <= 1

// `heights` has each image's share of the full height, or 0 if it takes too many bounces, and
// `ringing` has the share that its ringing counts for.
type Tile { across: Axis, down: Axis, heights: Heights, ringing: Heights }
type Heights = [[Height; tile_side]; tile_side]
type Height = u64 where it <= full_height

type Crossing = Int where 0 <= it <= max_crossing

// How a cabinet's edges reflect any hit.
pub type Edges { pub readonly cabinet: Cabinet, pub readonly crossing: Crossing, tiles: List<Tile> }
  where tiles.size == tile_corners.size

pub fn Edges.new(cabinet: Cabinet) -> Edges {
  // The setting is measured to about 1, which is a large part of a weak echo.
  loudest = Cabinet { ..cabinet, echo: cabinet.echo + Int(is_weak(cabinet.echo)) }
  tiles = tile_corners.map(((across, down)) => {
    var heights: Heights = [[0; tile_side]; tile_side], ringing = heights
    for i, edit row in heights {
      for k, edit height in row {
        height = height_after(loudest, (across + i).abs() + (down + k).abs())
        ringing[i][k] = ringing_of(cabinet, height)
      }
    }

    Tile { across: Axis(cabinet.width, across), down: Axis(cabinet.height, down), heights, ringing }
  })

  Edges { cabinet, crossing: cabinet.crossing(), tiles }
}

pub fn height_after(cabinet: Cabinet, bounces: Int) -> u64 {
  var height = full_height
  for _ in 0..bounces { height = height * cabinet.echo / 100 }
  if bounces <= max_bounces { u64(height) } else { 0 }
}

// After `build_up`, a twelfth of a wave's height is left. The stronger the echoes, the less of that
// needs allowing for, and any more than is needed would hide other balls.
fn ringing_of(cabinet: Cabinet, height: u64) -> u64 {
  if is_weak(cabinet.echo) {
    height * u64(strong_echo - cabinet.echo) / (12 * strong_echo)
  } else {
    0
  }
}

fn is_weak(echo: Int) -> Bool { 0 < echo < strong_echo }

fn Axis.new(side: Int, first: Int) -> Axis {
  var axis = Axis { origins: [0; tile_side], flips: [0; tile_side] }
  for k in 0..tile_side {
    axis.origins[k] = i32(1000 * mirrored(0, side, first + k))
    axis.flips[k] = i32(mirrored(1, 0, first + k))
  }

  axis
}

spec fn Axis.offset(self, k: Size, position: Coordinate, sensor: Coordinate) -> Int {
  require k < tile_side

  @origins[k] + 1000 * (@flips[k] * position - sensor)
}

inline fn Axis.squared_distances(
  self,
  position: Coordinate,
  sensor: Coordinate,
) -> [u64; tile_side] {
  // Nothing here wraps.
  claim every k in 0..tile_side {
    result[k] == @offset(k, position, sensor) * @offset(k, position, sensor)
      and result[k] <= 1 << 58
  }

  var squares = [u64(0); tile_side]
  for k in 0..tile_side {
    distance = Int(@origins[k] +% @flips[k] *% i32(1000 * position) -% i32(1000 * sensor))
    squares[k] = u64.wrap(distance * distance)
  }

  squares
}

pub type Echoes {
  edges: read Edges,
  impact: Impact,
  strength: Int,          // The peak that the direct waves had, before they spread out.
  pub readonly end: Int,  // None comes after this time.
}

pub fn Echoes.new(edges: Edges, impact: Impact, direct: [Onset; sensor_count]) -> Echoes {
  var strength = 0
  for onset in direct {
    strength = max(strength, onset.peak * spreading(edges.cabinet, onset.time - impact.moment))
  }

  Echoes { edges, impact, strength, end: impact.moment + last_flight(edges.crossing) }
}

// A wave's height falls with the square root of how far it's gone, beyond the ball's own size.
fn spreading(cabinet: Cabinet, flight: Int) -> Int {
  square_root(u32(100 + max(flight, 0) * cabinet.speed / 1000))
}

// The prover knows no limit on the steps of `isqrt`.
pub inline fn square_root(number: u32) -> Int {
  claim result == Int(number).isqrt()

  square = F64(number) + 0.5
  root = square.sqrt()
  whole = root.to_int_clamped(0, 1 << 17)
  prove F64(whole) <= root < F64(whole) + 1.0
  prove whole * whole <= Int(number)
  prove (whole + 1) * (whole + 1) > Int(number)
  whole
}

// No echo comes later than this after the impact.
pub fn last_flight(crossing: Crossing) -> Int { (max_bounces + 1) * crossing + build_up }

// Whether the echoes that are due at the onset's time, on top of the ringing of earlier waves,
// could be as loud as it is.
pub inline fn Echoes.include(self, sensor: Sensor, onset: Onset) -> Bool {
  onset.time <= @end and @account_for(sensor, onset.time - @impact.moment, onset.peak)
}

simd fn Echoes.account_for(self, sensor: Sensor, flight: Int, peak: Int) -> Bool {
  cabinet = @edges.cabinet
  due = paths_taking(flight - build_up, flight + peak_span, cabinet)
  still_ringing = paths_taking(flight - ring_out, flight - build_up, cabinet)

  // A peak may be above the prediction by a quarter, or if it's faint, by as much as noise adds.
  heard =
    min(4 * peak, 5 * max(peak - cabinet.noise_peak, 1)) * spreading(cabinet, flight) * full_height
  var heights = [u64(0); tile_side]
  for done, tile in @edges.tiles {
    across = tile.across.squared_distances(@impact.place.x, cabinet.sensors[sensor].x)
    down = tile.down.squared_distances(@impact.place.y, cabinet.sensors[sensor].y)
    for i in 0..tile_side {
      invariant every lane in 0..tile_side { heights[lane] <= (done * tile_side + i) * full_height }

      for k in 0..tile_side {
        is_due = due.has(down[k], across[i])
        ringing = if still_ringing.has(down[k], across[i]) { tile.ringing[i][k] } else { 0 }
        heights[k] = plus(heights[k], if is_due { tile.heights[i][k] } else { ringing })
      }
    }

    var total = u64(0)
    for k in 0..tile_side {
      invariant total <= k * (1 << 22)

      total = plus(total, heights[k])
    }

    if heard <= Int(total) * @strength * 5 { return true }
  }

  false
}

// The paths whose squared lengths, in micrometers, are from `least` up to `least + span`.
data Paths { least: u64, span: u64 }

// Those that a wave takes at least `from` microseconds over, and less than `until`.
inline fn paths_taking(from: Int, until: Int, cabinet: Cabinet) -> Paths {
  (shortest, longest) = (u64(max(from, 0) * cabinet.speed), u64(max(until, 0) * cabinet.speed))
  Paths { least: shortest * shortest, span: longest * longest - shortest * shortest }
}

// It's given the squares of a path's two sides. A sum that's too small wraps round to be too large,
// so this takes only one comparison.
inline fn Paths.has(self, down: u64, across: u64) -> Bool {
  proved require down + across <= u64.max_value(), @least + @span <= u64.max_value()
  claim result == (@least <= down + across < @least + @span)

  down -% @least +% across < @span
}

// This has no guard, which would keep its loop from running on vectors.
inline fn plus(a: u64, b: u64) -> u64 {
  proved require a + b <= u64.max_value()
  claim result == a + b

  a +% b
}

// Whether the onset comes just when an echo from one or both of the sensor's far edges should.
// A chance onset seldom does, so this is evidence that the hit was real.
pub fn Echoes.is_witness(self, sensor: Sensor, onset: Onset) -> Bool {
  flight = onset.time - @impact.moment
  slack = min(@edges.cabinet.tolerance / 2, max_witness_slack)
  across = if 2 * @edges.cabinet.sensors[sensor].x < @edges.cabinet.width { 1 } else { -1 }
  down = if 2 * @edges.cabinet.sensors[sensor].y < @edges.cabinet.height { 1 } else { -1 }
  [(across, 0), (0, down), (across, down)].any(image => {
    @arrives_between(sensor, image.0, image.1, flight - slack, flight + slack)
  })
}

// Compares squared distances in micrometers, which takes no square root.
fn Echoes.arrives_between(
  self,
  sensor: Sensor,
  across: Int,
  down: Int,
  from: Int,
  to: Int,
) -> Bool {
  dx = mirrored(@impact.place.x, @edges.cabinet.width, across) - @edges.cabinet.sensors[sensor].x
  dy = mirrored(@impact.place.y, @edges.cabinet.height, down) - @edges.cabinet.sensors[sensor].y
  (near, far) = (max(from, 0) * @edges.cabinet.speed, max(to, 0) * @edges.cabinet.speed)
  near * near <= (dx * dx + dy * dy) * 1_000_000 < far * far
}

// A negative count of reflections starts at the edge that's at 0.
pub fn mirrored(position: Int, side: Int, reflections: Int) -> Int {
  if reflections % 2 == 0 {
    reflections * side + position
  } else {
    (reflections + 1) * side - position
  }
}
