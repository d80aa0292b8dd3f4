// One frame of the grid of lights that covers the wall, and how to draw on it and write it out.

pub data Color { red: u8, green: u8, blue: u8 }

pub fn rgb(hex: u32) -> Color {
  Color { red: u8.wrap(hex >> 16), green: u8.wrap(hex >> 8), blue: u8.wrap(hex) }
}

pub const opaque = 256
pub type Opacity = Int where 0 <= it <= opaque

pub fn Color.mixed(self, over: Color, opacity: Opacity) -> Color {
  Color {
    red: mix(@red, over.red, opacity),
    green: mix(@green, over.green, opacity),
    blue: mix(@blue, over.blue, opacity),
  }
}

fn mix(under: Int, over: Int, opacity: Opacity) -> u8 {
  u8(under + (over - under) * opacity / opaque)
}

pub type Frame { pub readonly columns: Size, pub readonly rows: Size, lights: List<Color> }

pub fn Frame.new(columns: Size, rows: Size, color: Color) -> Frame {
  Frame { columns, rows, lights: List.filled(columns * rows, color) }
}

pub fn Frame.light(self, column: Int, row: Int) -> Color { @lights[row * @columns + column] }

// Whatever falls outside the frame is cut off.
pub fn Frame.paint(edit self, column: Int, row: Int, color: Color, opacity: Opacity = opaque) {
  if 0 <= column < @columns and 0 <= row < @rows {
    edit light = @lights[row * @columns + column]
    light = light.mixed(color, opacity)
  }
}

pub const glyph_height = 5
const glyph_width = 3

// The rows of a character, from the top.
table glyph(char: u8) -> u16 {
  '0'  => 0b111_101_101_101_111
  '1'  => 0b010_110_010_010_111
  '2'  => 0b111_001_111_100_111
  '3'  => 0b111_001_011_001_111
  '4'  => 0b101_101_111_001_001
  '5'  => 0b111_100_111_001_111
  '6'  => 0b111_100_111_101_111
  '7'  => 0b111_001_001_010_010
  '8'  => 0b111_101_111_101_111
  '9'  => 0b111_101_111_001_111
  '+'  => 0b000_010_111_010_000
  'x'  => 0b000_101_010_101_000
  'E'  => 0b111_100_110_100_111
  'F'  => 0b111_100_110_100_100
  'R'  => 0b110_101_110_101_101
  else => 0
}

pub fn text_width(text: Str) -> Int { text.size * (glyph_width + 1) - 1 }

pub fn Frame.write(
  edit self,
  left: Int,
  top: Int,
  text: Str,
  color: Color,
  opacity: Opacity = opaque,
) {
  for index, char in text.bytes {
    for bit in 0..glyph_width * glyph_height {
      if (glyph(char) >> (glyph_width * glyph_height - 1 - bit)) & 1 == 0 { continue }
      column = left + index * (glyph_width + 1) + bit % glyph_width
      @paint(column, top + bit / glyph_width, color, opacity)
    }
  }
}

// A binary PPM picture. Several in a row make a film that video tools can read.
pub fn Frame.ppm(self) -> List<u8> {
  var bytes = "P6\n{@columns} {@rows}\n255\n".into_bytes()
  for light in @lights { bytes.extend([light.red, light.green, light.blue]) }
  bytes
}

// The frame for a terminal with 24-bit color. Each character is two lights, one above the other.
pub fn Frame.ansi(self) -> Text {
  var text = ""
  for row in 0..@rows by 2 {
    var previous: (Color, Color)? = none
    for column in 0..@columns {
      upper = @light(column, row)
      lower = if row + 1 < @rows { @light(column, row + 1) } else { rgb(0) }
      if previous != (upper, lower) { text.add("\u{1b}[38;{upper.ansi()};48;{lower.ansi()}m") }
      previous = (upper, lower)
      text.add("▀")
    }

    text.add("\u{1b}[0m\n")
  }

  text
}

// Moves the cursor back up, so that the next frame is drawn over this one.
pub fn Frame.ansi_rewind(self) -> Text { "\u{1b}[{@rows.ceil_div(2)}A" }

fn Color.ansi(self) -> Text { "2;{@red};{@green};{@blue}" }
