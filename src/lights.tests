import random
import ./cabinet { Cabinet }
import ./controller { Hit, Verdict }
import ./fixtures { any_cabinet, any_place, point }
import ./frame { Color }
import ./locate { Impact }
import ./plain_lights { plain_ppm }
import ./target { Target }
import ./scene as scenes
import ./session

// The lights are 30 mm apart.
fn duck_shoot() -> Scene {
  scenes.parse("""
    wall 2400 1200
    sensors 50,50 2350,50 50,1150 2350,1150
    target duck worth 50 radius 150 lap 4000 path 315,915 2115,915
    target pond worth 1 radius 200 at 315,915
    balls 2
    throw 100 at 405,915 force 50
    knock 200 on 1 force 50
    """)
}

fn frame_at(scene: Scene, calls: [Call], now: Int) -> Film {
  show = Show(scene)
  var film = copy show.backdrop
  show.draw(edit film, calls, now, frames: 1)
  film
}

test "targets move, and the most valuable is on top" {
  (start, later) = (frame_at(duck_shoot(), [], 0), frame_at(duck_shoot(), [], 1_000_000))
  expect (start.columns, start.rows) == (80, 40)
  expect start.light(10, 30) == target_colors[0] and start.light(40, 30) == night
  expect later.light(10, 30) == target_colors[1] and later.light(40, 30) == target_colors[0]
}

test "a call shows in the next frame, never sooner, and then fades" {
  shoot = duck_shoot()
  calls = session.play(shoot)
  expect frame_at(shoot, calls, 100_000).ppm() == frame_at(shoot, [], 100_000).ppm()
  expect frame_at(shoot, calls, 120_000).light(13, 30).red > 240  // The hit flashes white.
  expect frame_at(shoot, calls, 200_000).light(0, 20) == night
  expect frame_at(shoot, calls, 220_000).light(0, 20).red > 240  // The border is amber.
  expect frame_at(shoot, calls, 920_000).light(0, 20) == night

  // One ball's pip goes out, and the score gains a digit.
  (before, after) = (frame_at(shoot, calls, 0), frame_at(shoot, calls, 920_000))
  expect before.light(75, 2) == amber
    and after.light(75, 2) == night
    and after.light(77, 2) == amber
  expect before.light(6, 2) == night and after.light(6, 2) == white
}

test "a wall of any shape has lights" (cabinet: Cabinet, balls: u8) {
  drawn = frame_at(Scene { ..duck_shoot(), cabinet, balls }, [], 0)
  expect drawn.columns is 1..=80 and drawn.rows is 1..=44
}

test "a film has the frames that painting each light gives" (seed: Int) {
  var rng = random.new(seed)
  cabinet = any_cabinet(edit rng)
  targets = List.filled_by(rng.below(6), _ => Target {
    name: "any",
    points: rng.between(1, [3, 1_000_000][rng.below(2)]),
    radius: rng.between(1, [cabinet.width / 4, 20_000][rng.below(4) / 3]),
    lap: rng.between(1, 3_000_000),
    path: List.filled_by(rng.between(1, 3), _ => any_place(edit rng, cabinet)),
  })

  scene = Scene {
    ..duck_shoot(),
    cabinet,
    targets,
    balls: rng.below([14, 86_400_000][rng.below(2)]),
  }

  var game = Game(scene.balls), made_at = 0
  calls = List.filled_by(rng.below(10), _ => {
    made_at += rng.below(300) * 1000
    impact = Impact { place: any_place(edit rng, cabinet), moment: made_at, misfit: 0 }
    verdict: Verdict = if rng.chance(0.8) {
      :hit(Hit { impact, arrivals: [0; 4] })
    } else {
      :unlocated(0)
    }

    outcome = game.judge(targets, verdict)
    Call { made_at, verdict, outcome, game }
  })

  (show, first) = (Show(scene), rng.below(made_at / 1000 + 800) * 1000)
  var film = copy show.backdrop
  show.draw(edit film, calls, first, frames: 3)
  plain = List.filled_by(3, frame => plain_ppm(scene, calls, first + frame * frame_micros))
  expect film.ppm() == plain.flatten()
}

// Some rows of lights, with # for white and o for amber.
fn sketch(film: Film, top: Int, bottom: Int) -> Text {
  var text = ""
  for row in top..bottom {
    for column in 0..film.columns {
      light = film.light(column, row)
      text.add(if light == white { "#" } else if light == amber { "o" } else { "." })
    }

    text.add("\n")
  }

  text
}

test "on an upright sheet, the balls are shown below a score that they don't fit beside" {
  (balls, below) = each(
    (
      12,
      """
        ..............o...o...
        .........o.o.oo..oo...
        ..........o...o...o...
        .........o.o..o...o...
        .............ooo.ooo..
        """,
    ),
    (4, "...............o.o.o..\n" + "......................\n".repeat(4).trim_end()),
  )

  upright = scenes.parse("""
    wall 1200 2400
    sensors 50,50 1150,50 50,2350 1150,2350
    balls {balls}
    target bull worth 1000 radius 100 at 600,1200
    throw 8 at 600,1200 force 60
    """)
  expect sketch(frame_at(upright, session.play(upright), 900_000), top: 2, bottom: 13) == """
    ...#..###.###.###.....
    ..##..#.#.#.#.#.#.....
    ...#..#.#.#.#.#.#.....
    ...#..#.#.#.#.#.#.....
    ..###.###.###.###.....
    ......................
    {below}

    """
}

// The column and the row of each light of this color, if only the totals are drawn.
fn totals_in(color: Color, columns: Int, rows: Int, score: Int, balls: Int) -> List<(Int, Int)> {
  place = point(0, 0)
  barn = Target { name: "barn", points: score, radius: 1, lap: 1, path: [place] }
  hit = Hit { impact: Impact { place, moment: 0, misfit: 0 }, arrivals: [0; 4] }
  var game = Game(balls + 1), film = Film(columns, rows, night), totals = Totals {}
  _ = game.judge([barn], :hit(hit))
  totals.draw(edit film, game)
  List
    .filled_by(columns * rows, at => (at % columns, at / columns))
    .filter(((column, row)) => film.light(column, row) == color)
}

test "on any wall, the balls keep clear of the score, and are shown whole if there's room" {
  var rng = random.new(each(0..300))
  (columns, rows) = (rng.between(1, [30, 80][rng.below(2)]), rng.between(1, 44))
  score = rng.between(1, Int(10).pow(rng.below(7)))
  balls = rng.below([10, 100, 86_400_000][rng.below(3)])

  digits = totals_in(white, columns, rows, score, balls)
  shown = totals_in(amber, columns, rows, score, balls)
  expect digits == totals_in(white, columns, rows, score, balls: 0)
  for (column, row) in shown {
    expect digits.all(((x, y)) => (x - column).abs() > 1 or (y - row).abs() > 1)
  }

  // Thirteen rows have room for two lines of text, and this wall has room for any balls.
  whole = totals_in(amber, max_columns, max_rows, score: 1, balls)
  width = max_columns - 2 - (whole.map(light => light.0).min() else max_columns)
  if rows >= 13 {
    expect shown.size == if width <= columns { whole.size } else { 0 }
  }
}
