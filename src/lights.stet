// The light show: what the wall displays at each moment of a game.
import ./bands { Band, Grid }
import ./cabinet { frame_micros }
import ./frame { Film, Ink, Opacity, glyph_height, ink, opaque, rgb, text_width }
import ./game { Game }
import ./referee { Call }
import ./scene { Scene }

// The lights are evenly spaced, and as close as this many allow.
const max_columns = 80
const max_rows = 44

const flourish_micros = 700_000  // How long a call stays on the wall.
const max_ball_pips = 9
const pip_pitch = 2  // A ball's pip is one light, with a dark one before the next.

// The totals are this many lights in from the wall's edges.
const margin = 2
const score_bottom = margin + glyph_height  // The row after the score.

const night = rgb(0x070b1e)
const white = rgb(0xffffff)
const amber = rgb(0xffa510)
const slate = rgb(0x8090b0)
const target_colors = [rgb(0x4d7dff), rgb(0xffd21f), rgb(0xff3d7f), rgb(0x2cf0c0), rgb(0xb45cff)]

const night_ink = ink(night)
const white_ink = ink(white)
const amber_ink = ink(amber)
const slate_ink = ink(slate)
const target_inks: List<Ink> = target_colors.map(ink)

// What's worked out once for a scene.
pub type Show {
  scene: read Scene,
  grid: Grid,
  pub readonly backdrop: Film,  // The night, and the lowest targets if they stand still.
  layers: List<Size>,           // The other targets, from the lowest up.
  prizes: List<Text>,           // By target.
}

pub fn Show.new(scene: Scene) -> Show {
  cabinet = scene.cabinet
  pitch = max(cabinet.width.ceil_div(max_columns), cabinet.height.ceil_div(max_rows))
  grid = Grid(pitch)
  var backdrop = Film(cabinet.width.ceil_div(pitch), cabinet.height.ceil_div(pitch), night)

  // The most valuable target is on top, since that's the one that a ball there would score.
  var order: List<Size> = List.filled_by(scene.targets.size, index => index)
  order.sort_by(index => (scene.targets[index].points, -index))
  layers =
    order.split_off(order.find_where(index => scene.targets[index].path.size > 1) else order.size)
  for index in order { draw_target(edit backdrop, grid, scene, index, now: 0) }

  Show { scene, grid, backdrop, layers, prizes: scene.targets.map(target => "+{target.points}") }
}

// Returns the calls that the frames from `first` to `last` need: those that are on the wall, and
// the one before them, for its totals.
pub fn calls_between(calls: [Call], first: Int, last: Int) -> [Call] {
  made = calls[..calls.partition_point(call => call.made_at <= last)]
  made[max(made.partition_point(call => call.made_at + flourish_micros <= first) - 1, 0)..]
}

// Replaces the film's frames with those from `first` on. Each shows only the calls that have been
// made by then.
pub fn Show.draw(self, edit film: Film, all_calls: [Call], first: Int, frames: Size) {
  film.rewind(frames, like: @backdrop)
  calls = calls_between(all_calls, first, first + (frames - 1) * frame_micros)
  var faded: Size = 0, made: Size = 0, totals = Totals {}
  for frame in 0..frames {
    now = first + frame * frame_micros
    while made < calls.size and calls[made].made_at <= now { made += 1 }
    while faded < made and calls[faded].made_at + flourish_micros <= now { faded += 1 }

    film.add(@backdrop)
    for index in @layers { draw_target(edit film, @grid, @scene, index, now) }
    for call in calls[faded..made] { @draw_call(edit film, call, age: now - call.made_at) }
    totals.draw(edit film, calls[..made].last()?.game else Game(@scene.balls))
  }
}

fn ink_of(target: Size) -> read Ink { target_inks[target % target_inks.size] }

fn draw_target(edit film: Film, grid: Grid, scene: Scene, index: Size, now: Int) {
  target = scene.targets[index]
  disc = Band { inner: -grid.pitch, outer: target.radius, color: ink_of(index), opacity: opaque }
  ring = Band {
    inner: target.radius * 2 / 5,
    outer: target.radius * 7 / 10,
    color: night_ink,
    opacity: opaque / 2,
  }

  grid.draw_bands(edit film, target.center_at(now), disc, ring)
}

fn Show.draw_call(self, edit film: Film, call: Call, age: Int) {
  fading = opaque - opaque * age / flourish_micros
  lingering = min(3 * fading, opaque)
  pitch = @grid.pitch
  match (call.outcome, call.verdict) {
    (:scored(target), :hit(hit)) => {
      place = hit.impact.place
      spread = 24 * pitch * age / flourish_micros
      ripple = Band {
        inner: spread,
        outer: spread + 2 * pitch,
        color: ink_of(target),
        opacity: fading,
      }

      flash = Band { inner: -pitch, outer: 3 * pitch / 2, color: white_ink, opacity: fading }
      @grid.draw_bands(edit film, place, ripple, flash)
      row = @grid.light_at(place.y) - 4 - 5 * age / flourish_micros
      draw_label(edit film, @grid.light_at(place.x), row, @prizes[target], white_ink, lingering)
    }
    (:missed, :hit(hit)) => {
      (column, row) = (@grid.light_at(hit.impact.place.x), @grid.light_at(hit.impact.place.y))
      draw_label(edit film, column, row, "x", slate_ink, lingering)
    }
    (:free_throw, _) => {
      draw_border(edit film, amber_ink, fading)
      draw_label(edit film, film.columns / 2, film.rows / 2, "FREE", amber_ink, lingering)
    }
    else => {}
  }
}

// The totals seldom change, so their texts are kept.
type Totals { game: Game? = none, score: Text = "", balls: Text = "" }

fn Totals.draw(edit self, edit film: Film, game: Game) {
  if @game != game {
    self = Totals { game, score: "{game.score}", balls: "x{game.balls_left}" }
  }

  film.write(margin, margin, @score, white_ink)
  is_count = game.balls_left > max_ball_pips
  (width, height) = if is_count {
    (text_width(@balls), glyph_height)
  } else {
    (pip_pitch * game.balls_left - 1, 1)
  }

  (left, top) = balls_corner(film, margin + text_width(@score), width, height) else return
  if is_count {
    film.write(left, top, @balls, amber_ink)
  } else {
    for ball in 0..game.balls_left {
      film.paint_box(left + pip_pitch * ball, top, 1, 1, amber_ink)
    }
  }
}

// Where the balls go, if there's room for them. `score_end` is the column after the score.
fn balls_corner(film: Film, score_end: Int, width: Int, height: Int) -> (Int, Size)? {
  // There's a dark column or a dark row between the two.
  claim if result is some((left, top)) { left > score_end or top > score_bottom }

  (left, below) = (film.columns - margin - width, score_bottom + 1)
  if left > score_end { return (left, margin) }

  // Part of the balls would be read as another number.
  if width <= film.columns and below + height <= film.rows { (max(left, 0), below) } else { none }
}

// Centers the text on a light, but moves it inward if it would run off the wall.
fn draw_label(edit film: Film, column: Int, row: Int, text: Str, color: Ink, opacity: Opacity) {
  left = min(column - text_width(text) / 2, film.columns - text_width(text))
  film.write(max(left, 0), max(row - glyph_height / 2, 0), text, color, opacity)
}

fn draw_border(edit film: Film, color: Ink, opacity: Opacity) {
  (columns, rows) = (film.columns, film.rows)
  for row in [0, rows - 1] { film.paint_box(0, row, columns, 1, color, opacity) }
  for column in [0, columns - 1] {
    film.paint_box(column, 1, 1, max(rows - 2, 0), color, opacity)
  }
}
