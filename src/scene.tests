import ./fixtures { ball, knock, point, sheet, sheet_scene }

fn complaint(text: Str) -> Text {
  _ = parse(text) catch mistake { return "{mistake}" }
  "accepted"
}

test "a scene needs only a wall and its sensors" {
  expect parse(sheet_scene)
    == Scene { cabinet: sheet(), acoustics: Acoustics {}, balls: 0, targets: [], strikes: [] }
}

test "a scene can have every kind of line, in any order" {
  scene = parse("""
    # A comment.
    throw 20.5 at 10,20 force 7  # And another.
    knock 3 on 4 force 60
    target duck worth 50 radius 120 lap 4000 path 1,2 3,4
    target moon worth 5 radius 9 at 2400,1200

    speed 900
    noise 10
    echo 20
    seed 30
    threshold 77
    tolerance 44
    balls 9
    sensors 50,50 2350,50 50,1150 2350,1150
    wall 2400 1200
    """)
  expect scene == Scene {
    cabinet: Cabinet {
      ..sheet(),
      speed: 900,
      echo: 20,
      noise_peak: 34,
      threshold: 77,
      tolerance: 44,
    },
    acoustics: Acoustics { noise: 10, seed: 30 },
    balls: 9,
    targets: [
      Target {
        name: "duck",
        points: 50,
        radius: 120,
        lap: 4_000_000,
        path: [point(1, 2), point(3, 4)],
      },
      Target { name: "moon", points: 5, radius: 9, lap: 1, path: [point(2400, 1200)] },
    ],
    strikes: [knock(3000, sensor: 3), ball(20_500, 10, 20, force: 7)],
  }
}

test "the threshold follows the noise, and there's a ball for each throw" {
  scene = parse("{sheet_scene}noise 100\nthrow 1 at 1,1 force 1\nknock 2 on 1 force 1")
  expect scene.cabinet.threshold == 500 and scene.balls == 1
}

fn complaint_on_sheet(line: Str) -> Text { complaint(sheet_scene + line) }

test complaint_on_sheet {
  "wall 100 100"                                 => "line 3: there's already a wall line"
  "throw 5 at 1,1"                               => "line 3: expected throw MS at X,Y force FORCE"
  "throw 5 at 1 force 1"                         => "line 3: a place is written X,Y"
  "throw 5 at 1,1201 force 1"                    => "line 3: 1,1201 is off the wall"
  "throw 5 at -1,1 force 1"                      => "line 3: X must be a whole number from 0 to 20000"
  "throw 5 at 1,1 force 101"                     => "line 3: the force must be a whole number from 1 to 100"
  "throw -1 at 1,1 force 1"                      => "line 3: a time must be from 0 to 86400000 ms, with up to three decimals"
  "knock 5 on 5 force 1"                         => "line 3: the sensor must be a whole number from 1 to 4"
  "target a worth 1 radius 1 lap 0 path 1,1 2,2" => "line 3: a lap has to take some time"
  "target \u{1b} worth 1 radius 1 at 1,1"        => "line 3: a target's name can't have control characters"
  "speed 448"                                    => "accepted"
}

test "a cabinet that couldn't work is refused" {
  expect complaint("") == "there's no wall line"
  expect complaint("wall 100 100") == "there's no sensors line"
  expect complaint("door").starts_with("line 1: a line starts with one of wall, sensors, ")
  expect complaint("wall 100 100\nsensors 0,0 99,0 0,99 9,9")
    == "each quarter of the wall needs a sensor"
  expect complaint("{sheet_scene}speed 447").starts_with("a wave takes 6003 us to cross this wall")
}

test "the quick reader of throws agrees with the general one" {
  time = each(
    "0",
    "7.5",
    "7.05",
    "7.125",
    "7.1250",
    "7.",
    ".5",
    "1e3",
    "-1",
    "86400000",
    "86400000.001",
    "000000001",
  )
  rest = each(
    " at 1,2 force 3",
    " at 20000,00000 force 100",
    " at 20001,2 force 3",
    " at 1,200000 force 3",
    " at 1,2 force 0",
    " at 1,2 force 1000",
    " at 1,2 force 3 4",
    " at 1,2 force",
    " at 1.5,2 force 3",
    " at ,2 force 3",
  )

  line = "throw {time}{rest}"
  var quick = Draft(), general = Draft()
  quick.add_line(line)
  general.add_line(" {line}")
  expect quick == general
}

test "the first place that's off the wall is the mistake, wherever the wall's line is" {
  throws =
    ["900,10", "10,400", "800,300", "20,501", "1001,0"].map(at => "throw 1 at {at} force 1\n")
  expect parse(throws.join("") + "wall 1000 500\nsensors 0,0 1000,0 0,500 1000,500") fails Mistake {
    line: some(4),
    ..,
  }
}
