// Draws round bands of light, a strip at a time. Edges are soft, so that motion is smooth.
import ./cabinet { Point, max_length }
import ./frame { Film, Ink, Opacities, Opacity, mixed, strip_lights }

type Pitch = Int where 1 <= it <= max_length
type Length = Int where -4 * max_length <= it <= 4 * max_length

// Evenly spaced lights. The pitch is the millimeters between them.
pub type Grid { pub readonly pitch: Pitch, reciprocal: u64, per_pitch: F32 }
  claim @reciprocal == (1 << 32) / @pitch + 1

pub fn Grid.new(pitch: Pitch) -> Grid {
  Grid { pitch, reciprocal: u64((1 << 32) / pitch + 1), per_pitch: 1.0 / F32(pitch) }
}

// Divides by the pitch, and gives 0 for a negative place.
pub inline fn Grid.light_at(self, place: Length) -> Size {
  claim result == max(place, 0) / @pitch

  spec (length, whole) = (max(place, 0), max(place, 0) / @pitch)
  prove whole * (1 << 32) <= length * @reciprocal < (whole + 1) * (1 << 32)
  Int((u64(max(place, 0)) *% @reciprocal) >> 32)
}

// All that's between two distances from a center.
pub data Band { inner: Length, outer: Length, color: read Ink, opacity: Opacity }

// Below this, the root of a whole number rounds down to the same in an F32 as it does exactly.
const near = 4096

// Draws one band, and then over it another that reaches no farther.
pub simd fn Grid.draw_bands(self, edit film: Film, center: Point, wide: Band, narrow: Band) {
  require narrow.outer <= wide.outer

  half = @pitch / 2
  reach = wide.outer + half
  (top, bottom) = @lights_within(reach, center.y, film.rows)
  (narrow_top, narrow_bottom) = @lights_within(narrow.outer + half, center.y, film.rows)
  (left, right) = @lights_within(reach, center.x, film.columns)
  (wide_fade, narrow_fade) = (@fade_of(wide), @fade_of(narrow))
  (wide_ink, narrow_ink) = (copy wide.color, copy narrow.color)
  (pitch, first_dy) = (F32(@pitch), F32(half - center.y))

  for column in left..right by strip_lights {
    // A light that's past the end is put out of reach.
    var dxs = [F32(0); strip_lights]
    (first_dx, count) = (F32(column * @pitch + half - center.x), F32(right - column))
    for k in 0..strip_lights {
      dxs[k] = if F32(k) < count { F32(k).mul_add(pitch, first_dx) } else { 1e6 }
    }

    film.paint_strips(column, narrow_top, narrow_bottom, (row, strip) => {
      distances = distances_to(dxs, F32(row).mul_add(pitch, first_dy), reach)
      under = mixed(strip, wide_ink, wide_fade.opacities(distances))
      mixed(under, narrow_ink, narrow_fade.opacities(distances))
    })

    for (from, to) in [(top, narrow_top), (narrow_bottom, bottom)] {
      film.paint_strips(column, from, to, (row, strip) => {
        distances = distances_to(dxs, F32(row).mul_add(pitch, first_dy), reach)
        mixed(strip, wide_ink, wide_fade.opacities(distances))
      })
    }
  }
}

// Each is rounded down, and is exact if it's within reach.
inline fn distances_to(dxs: [F32; strip_lights], dy: F32, reach: Int) -> [F32; strip_lights] {
  var distances = [F32(0); strip_lights]
  if reach < near {
    for k in 0..strip_lights {
      distances[k] = dxs[k].mul_add(dxs[k], dy * dy).sqrt().floor()
    }
  } else {
    for k in 0..strip_lights {
      distances[k] = F32((F64(dxs[k]) * F64(dxs[k]) + F64(dy) * F64(dy)).sqrt().floor())
    }
  }

  distances
}

// The first light and the end of those, out of `count`, whose middles are nearer than `reach`.
inline fn Grid.lights_within(self, reach: Length, center: Length, count: Size) -> (Size, Size) {
  from_middle = center + @pitch - @pitch / 2
  (min(@light_at(from_middle - reach), count), min(@light_at(from_middle + reach - 1), count))
}

// A band fades in from `from` and out up to `to`, over one pitch.
type Fade { from: F32, to: F32, slope: F32, nudge: F32, most: F32 }

inline fn Grid.fade_of(self, band: Band) -> Fade {
  Fade {
    from: F32(band.inner - @pitch / 2),
    to: F32(band.outer + @pitch / 2),
    slope: F32(band.opacity) * @per_pitch,
    // This keeps a whole opacity from being rounded down to the one below.
    nudge: 0.5 * @per_pitch,
    most: F32(band.opacity),
  }
}

inline fn Fade.opacities(self, distances: [F32; strip_lights]) -> Opacities {
  var opacities: Opacities = [0; strip_lights]
  for k in 0..strip_lights {
    (inside, outside) = (distances[k] - @from, @to - distances[k])
    opacity = (if inside < outside { inside } else { outside }).mul_add(@slope, @nudge)
    opacities[k] = u16((if opacity < @most { opacity } else { @most }).to_int_clamped(0, 256))
  }

  opacities
}
