// The plain version of the lights, which paints one at a time on a new frame.
import ./cabinet { Cabinet, Point }
import ./frame { Color, Opacity, glyph, glyph_height, glyph_width, opaque, rgb, text_width }
import ./game { Game }
import ./referee { Call }
import ./scene { Scene }

const max_columns = 80
const max_rows = 44

const flourish_micros = 700_000
const max_ball_pips = 9

const night = rgb(0x070b1e)
const white = rgb(0xffffff)
const amber = rgb(0xffa510)
const slate = rgb(0x8090b0)
const target_colors = [rgb(0x4d7dff), rgb(0xffd21f), rgb(0xff3d7f), rgb(0x2cf0c0), rgb(0xb45cff)]

type Display { frame: Frame, pitch: Int }

pub fn plain_ppm(scene: Scene, calls: [Call], now: Int) -> List<u8> {
  var display = Display(scene.cabinet)

  indexes = List.filled_by(scene.targets.size, index => index)
  for index in indexes.sorted_by(index => (scene.targets[index].points, -index)) {
    target = scene.targets[index]
    display.draw_target(target.center_at(now), target.radius, color_of(index))
  }

  made = calls[..calls.partition_point(call => call.made_at <= now)]
  for call in made[made.partition_point(call => call.made_at + flourish_micros <= now)..] {
    display.draw_call(scene, call, age: now - call.made_at)
  }

  display.draw_totals(made.last()?.game else Game(scene.balls))
  display.frame.ppm()
}

fn color_of(target: Size) -> Color { target_colors[target % target_colors.size] }

fn Display.new(cabinet: Cabinet) -> Display {
  pitch = max(cabinet.width.ceil_div(max_columns), cabinet.height.ceil_div(max_rows))
  Display {
    frame: Frame(cabinet.width.ceil_div(pitch), cabinet.height.ceil_div(pitch), night),
    pitch,
  }
}

fn Display.draw_target(edit self, center: Point, radius: Int, color: Color) {
  @draw_band(center, -@pitch, radius, color)
  @draw_band(center, radius * 2 / 5, radius * 7 / 10, night, opacity: opaque / 2)
}

fn Display.draw_call(edit self, scene: Scene, call: Call, age: Int) {
  fading = opaque - opaque * age / flourish_micros
  lingering = min(3 * fading, opaque)
  match (call.outcome, call.verdict) {
    (:scored(target), :hit(hit)) => {
      place = hit.impact.place
      ripple = 24 * @pitch * age / flourish_micros
      @draw_band(place, ripple, ripple + 2 * @pitch, color_of(target), fading)
      @draw_band(place, -@pitch, 3 * @pitch / 2, white, fading)
      row = place.y / @pitch - 4 - 5 * age / flourish_micros
      @draw_label(place.x / @pitch, row, "+{scene.targets[target].points}", white, lingering)
    }
    (:missed, :hit(hit)) =>
      @draw_label(hit.impact.place.x / @pitch, hit.impact.place.y / @pitch, "x", slate, lingering)
    (:free_throw, _) => {
      @draw_border(amber, fading)
      @draw_label(@frame.columns / 2, @frame.rows / 2, "FREE", amber, lingering)
    }
    else => {}
  }
}

fn Display.draw_totals(edit self, game: Game) {
  @frame.write(2, 2, "{game.score}", white)
  (count, has_pips) = ("x{game.balls_left}", game.balls_left <= max_ball_pips)
  width = if has_pips { 2 * game.balls_left - 1 } else { text_width(count) }
  var top = 2
  if 2 + text_width("{game.score}") + 1 + width + 2 > @frame.columns {
    top += glyph_height + 1
    bottom = top + if has_pips { 1 } else { glyph_height }
    if width > @frame.columns or bottom > @frame.rows { return }
  }

  right = max(@frame.columns - 2, width)
  if has_pips {
    for ball in 0..game.balls_left { @frame.paint(right - 1 - 2 * ball, top, amber) }
  } else {
    @frame.write(right - width, top, count, amber)
  }
}

fn Display.draw_band(
  edit self,
  center: Point,
  inner: Int,
  outer: Int,
  color: Color,
  opacity: Int = opaque,
) {
  reach = outer + @pitch
  for row in max(center.y - reach, 0) / @pitch..min((center.y + reach) / @pitch + 1, @frame.rows) {
    dy = row * @pitch + @pitch / 2 - center.y
    end = min((center.x + reach) / @pitch + 1, @frame.columns)
    for column in max(center.x - reach, 0) / @pitch..end {
      dx = column * @pitch + @pitch / 2 - center.x
      distance = (dx * dx + dy * dy).isqrt()
      covered = (min(distance - inner, outer - distance) + @pitch / 2).clamp(0, @pitch)
      @frame.paint(column, row, color, opacity * covered / @pitch)
    }
  }
}

fn Display.draw_label(edit self, column: Int, row: Int, text: Str, color: Color, opacity: Int) {
  left = min(column - text_width(text) / 2, @frame.columns - text_width(text))
  @frame.write(max(left, 0), max(row - glyph_height / 2, 0), text, color, opacity)
}

fn Display.draw_border(edit self, color: Color, opacity: Int) {
  for column in 0..@frame.columns {
    for row in [0, @frame.rows - 1] { @frame.paint(column, row, color, opacity) }
  }

  for row in 1..@frame.rows - 1 {
    for column in [0, @frame.columns - 1] { @frame.paint(column, row, color, opacity) }
  }
}

fn mixed(under: Color, over: Color, opacity: Opacity) -> Color {
  Color {
    red: mix(under.red, over.red, opacity),
    green: mix(under.green, over.green, opacity),
    blue: mix(under.blue, over.blue, opacity),
  }
}

fn mix(under: Int, over: Int, opacity: Opacity) -> u8 {
  u8(under + (over - under) * opacity / opaque)
}

type Frame { columns: Size, rows: Size, lights: List<Color> }

fn Frame.new(columns: Size, rows: Size, color: Color) -> Frame {
  Frame { columns, rows, lights: List.filled(columns * rows, color) }
}

fn Frame.paint(edit self, column: Int, row: Int, color: Color, opacity: Opacity = opaque) {
  if 0 <= column < @columns and 0 <= row < @rows {
    edit light = @lights[row * @columns + column]
    light = mixed(light, color, opacity)
  }
}

fn Frame.write(edit self, left: Int, top: Int, text: Str, color: Color, opacity: Opacity = opaque) {
  for index, char in text.bytes {
    for bit in 0..glyph_width * glyph_height {
      if (glyph(char) >> (glyph_width * glyph_height - 1 - bit)) & 1 == 0 { continue }
      column = left + index * (glyph_width + 1) + bit % glyph_width
      @paint(column, top + bit / glyph_width, color, opacity)
    }
  }
}

fn Frame.ppm(self) -> List<u8> {
  var bytes = "P6\n{@columns} {@rows}\n255\n".into_bytes()
  for light in @lights { bytes.extend([light.red, light.green, light.blue]) }
  bytes
}
