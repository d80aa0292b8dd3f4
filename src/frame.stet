// Frames of the grid of lights that covers the wall, and how to draw on them and write them out.

pub data Color { red: u8, green: u8, blue: u8 }

pub fn rgb(hex: u32) -> Color {
  Color { red: u8.wrap(hex >> 16), green: u8.wrap(hex >> 8), blue: u8.wrap(hex) }
}

pub const opaque = 256
pub type Opacity = Int where 0 <= it <= opaque

// Lights are painted in strips of this many, whose bytes fit in a vector with some to spare.
pub const strip_lights = 16
const strip_bytes = 64

pub type Strip = [u8; strip_bytes]
pub type Opacities = [u16; strip_lights]

// A color, laid out for every light of a strip.
pub type Ink = [u16; strip_bytes]

pub fn ink(color: Color) -> Ink {
  var bytes: Ink = [0; strip_bytes]
  for at in 0..strip_bytes { bytes[at] = [color.red, color.green, color.blue][at % 3] }
  bytes
}

// Each byte moves toward the ink's by its share of the difference, which is rounded toward 0. The
// arithmetic wraps, and the high byte of a negative difference is the 255 that rounds it up.
pub inline fn mixed(strip: Strip, over: Ink, opacities: Opacities) -> Strip {
  var shares = [u16(0); strip_bytes], bytes = strip
  for at in 0..strip_bytes {
    shares[at] = if at < 3 * strip_lights { opacities[at / 3] } else { 0 }
  }

  for at in 0..strip_bytes {
    difference = over[at] -% u16(strip[at])
    bytes[at] = strip[at] +% u8((difference *% shares[at] +% (difference >> 8)) >> 8)
  }

  bytes
}

// Binary PPM pictures in a row, which video tools can read. It's the last that is drawn on.
pub type Film {
  pub readonly columns: Size,
  pub readonly rows: Size,
  bytes: List<u8>,  // There's room for a strip past the end.
  start: Size,      // Where the last frame's lights are.
  end: Size,
}

// Makes a film of one frame.
pub fn Film.new(columns: Size, rows: Size, color: Color) -> Film {
  var bytes = "P6\n{columns} {rows}\n255\n".into_bytes()
  start = bytes.size
  for _ in 0..columns * rows { bytes.extend([color.red, color.green, color.blue]) }
  end = bytes.size
  bytes.grow_by(strip_bytes, 0)
  Film { columns, rows, bytes, start, end }
}

pub fn Film.ppm(self) -> [u8] { @bytes[..@end] }

// Takes out every frame, and makes room for some of the size of `like`.
pub fn Film.rewind(edit self, frames: Size, like: Film) {
  @bytes.grow_to(frames * like.end + strip_bytes, 0)
  @end = 0
}

// Adds a copy of a film of one frame.
pub fn Film.add(edit self, frame: Film) {
  @bytes[@end..@end + frame.end].copy_from(frame.ppm())
  (@start, @end) = (@end + frame.start, @end + frame.end)
}

pub fn Film.light(self, column: Int, row: Int) -> Color {
  at = @start + 3 * (row * @columns + column)
  Color { red: @bytes[at], green: @bytes[at + 1], blue: @bytes[at + 2] }
}

// Changes the strip that starts at `column` in each of some rows. `change` has to leave alone any
// light that's past the end of the row.
pub inline fn Film.paint_strips(
  edit self,
  column: Size,
  top: Size,
  bottom: Size,
  change: fn(Size, Strip) -> Strip,
) {
  stride = 3 * @columns
  edit bytes = @bytes[@start + 3 * column..]
  for row in top..bottom {
    edit place = bytes[row * stride..][..strip_bytes]
    var strip: Strip = [0; strip_bytes]
    strip.copy_from(place)
    place.copy_from(change(row, strip))
  }
}

// Whatever falls outside the frame is cut off.
pub simd fn Film.paint_box(
  edit self,
  left: Int,
  top: Int,
  width: Size,
  height: Size,
  color: Ink,
  opacity: Opacity = opaque,
) {
  right = min(left + width, @columns)
  for column in max(left, 0)..right by strip_lights {
    var opacities: Opacities = [0; strip_lights]
    for k in 0..strip_lights {
      opacities[k] = if u16(k) < u16(right - column) { u16(opacity) } else { 0 }
    }

    @paint_strips(
      column,
      max(top, 0),
      (top + height).clamp(0, @rows),
      (_, strip) => mixed(strip, color, opacities),
    )
  }
}

pub const glyph_height = 5
pub const glyph_width = 3

// The rows of a character, from the top.
pub table glyph(char: u8) -> u16 {
  '0'  => 0b111_101_101_101_111
  '1'  => 0b010_110_010_010_111
  '2'  => 0b111_001_111_100_111
  '3'  => 0b111_001_011_001_111
  '4'  => 0b101_101_111_001_001
  '5'  => 0b111_100_111_001_111
  '6'  => 0b111_100_111_101_111
  '7'  => 0b111_001_001_010_010
  '8'  => 0b111_101_111_101_111
  '9'  => 0b111_101_111_001_111
  '+'  => 0b000_010_111_010_000
  'x'  => 0b000_101_010_101_000
  'E'  => 0b111_100_110_100_111
  'F'  => 0b111_100_110_100_100
  'R'  => 0b110_101_110_101_101
  else => 0
}

pub fn text_width(text: Str) -> Int { text.size * (glyph_width + 1) - 1 }

const glyphs: List<u16> = List.filled_by(256, char => glyph(u8(char)))

// Whatever falls outside the frame is cut off.
pub simd fn Film.write(
  edit self,
  left: Int,
  top: Size,
  text: Str,
  color: Ink,
  opacity: Opacity = opaque,
) {
  for column in max(left, 0)..min(left + text_width(text), @columns) by strip_lights {
    // Each light gets its column of its character, with the top row in bit 12.
    var chars = [u32(0); strip_lights], dots = [u32(0); strip_lights]
    (first, skipped) = ((column - left) / 4, u32((column - left) % 4))
    for index, char in text.bytes[first..].first_items(5) {
      shape = u32(glyphs[char])
      for k in 0..strip_lights {
        chars[k] = if (u32(k) + skipped) / 4 == u32(index) { shape } else { chars[k] }
      }
    }

    count = u32(@columns - column)
    for k in 0..strip_lights {
      across = (u32(k) + skipped) % 4
      shifted = (chars[k] <<% Int(across)) >> 2
      dots[k] = if (across < glyph_width) & (u32(k) < count) { shifted } else { 0 }
    }

    @paint_strips(column, top, min(top + glyph_height, @rows), (row, strip) => {
      bit = u32(1) << (glyph_width * (glyph_height - 1 - (row - top)))
      var opacities: Opacities = [0; strip_lights]
      for k in 0..strip_lights {
        opacities[k] = if dots[k] & bit != 0 { u16(opacity) } else { 0 }
      }

      mixed(strip, color, opacities)
    })
  }
}

// The last frame, for a terminal with 24-bit color. Each character is two lights, one above the
// other.
pub fn Film.ansi(self) -> Text {
  var text = ""
  for row in 0..@rows by 2 {
    var previous: (Color, Color)? = none
    for column in 0..@columns {
      upper = @light(column, row)
      lower = if row + 1 < @rows { @light(column, row + 1) } else { rgb(0) }
      if previous != (upper, lower) { text.add("\u{1b}[38;{upper.ansi()};48;{lower.ansi()}m") }
      previous = (upper, lower)
      text.add("▀")
    }

    text.add("\u{1b}[0m\n")
  }

  text
}

// Moves the cursor back up, so that the next frame is drawn over this one.
pub fn Film.ansi_rewind(self) -> Text { "\u{1b}[{@rows.ceil_div(2)}A" }

fn Color.ansi(self) -> Text { "2;{@red};{@green};{@blue}" }
