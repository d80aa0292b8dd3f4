// These tests run the real main on a simulated machine.
import server/scenarios { CommandResult, becomes_true, run_command, start_command }
import ./fixtures { sheet_scene }

// Runs a test's commands beside the file "scene", which has this text.
fn with_scene(scene: Str, commands: fn()) {
  scenarios.run(main, autostart: false, files: [("scene", scene)], commands)
}

test "samples prints a row for each tick of the cabinet's clock" with scenarios {
  with_scene(sheet_scene + "noise 0\nknock 7 on 2 force 10", () => {
    output = run_command("samples scene --from 7 --to 9").stdout
    rows = output.lines()
    expect rows.size == 501
    expect rows[..3].join(" ")
      == "microseconds,sensor1,sensor2,sensor3,sensor4 7000,0,0,0,0 7004,0,331,0,0"
  })
}

test "a mistake in the scene exits with 1, and one in the command with 2" with scenarios {
  with_scene(sheet_scene + "throw 1 at 9999,0 force 5", () => {
    expect run_command("samples scene --from 0 --to 1")
      == CommandResult { exit_code: 1, stderr: "tosswall: line 3: 9999,0 is off the wall\n" }
    expect run_command("samples lost --from 0 --to 1")
      == CommandResult { exit_code: 2, stderr: "tosswall: \"lost\": no such file or folder\n" }
    expect run_command("samples scene --from 2 --to 1").exit_code == 2
  })
}

test "a hit is judged at its impact, and not when it's heard or resolved" with scenarios {
  // The dart goes 100 mm a millisecond, and passes the center 10 ms into each lap. The second ball
  // strikes so as to be heard just then, and the third so as to be resolved just then.
  lines = """
    target dart worth 7 radius 30 lap 40 path 200,600 2200,600
    throw 10 at 1200,600 force 60
    throw 408.7 at 1200,600 force 60
    throw 803 at 1200,600 force 60
    """
  with_scene(sheet_scene + lines, () => {
    expect played() == [
      "10.002 1198,599 2 4 6.998 7 2 dart +7",
      "408.702 1198,599 2 4 7.298 7 1 miss",
      "803.002 1198,599 2 4 6.998 7 0 miss",
      "Score 7. Thrown 3, located 3, free throws 0, balls left 0.",
    ]
  })
}

test "a free throw scores nothing and saves the ball, until the game is over" with scenarios {
  lines = """
    balls 1
    target barn worth 5 radius 9000 at 0,0
    throw 100 at 100,100 force 3
    knock 200 on 1 force 50
    throw 300 at 100,100 force 50
    throw 400 at 100,100 force 50
    knock 500 on 1 force 50
    """
  with_scene(sheet_scene + lines, () => {
    expect played() == [
      "100.077 - - - 5.923 0 1 free throw",
      "200.001 - - - 5.999 0 1 free throw",
      "300.003 101,100 1 2 5.997 5 0 barn +5",
      "400.002 101,100 1 2 5.998 5 0 game over",
      "500.001 - - - 5.999 5 0 game over",
      "Score 5. Thrown 3, located 2, free throws 2, balls left 0.",
    ]
  })
}

const bull_scene = sheet_scene + "target bull worth 100 radius 100 at 1200,600\n"

// A loose sensor, which is knocked every 6 ms from 100 ms on.
fn rattle(until: Int) -> Text {
  var lines = ""
  for time in 100..=until by 6 { lines.add("knock {time} on 2 force 10\n") }
  lines
}

// All that `play` prints below its heading, with single spaces. It hears the recording, if there's
// one.
fn played(heard: Str? = none) -> List<Text> {
  ran = if heard is some(input) {
    run_command("play scene --recording -", input)
  } else {
    run_command("play scene")
  }

  expect ran.exit_code == 0
  lines = ran.stdout.lines()
  lines[1..].filter(line => not line.is_empty()).map(line => line.words().list().join(" "))
}

test "a long rattle earns a free throw every half second" with scenarios {
  throws = "balls 3\nthrow 900 at 1200,600 force 60\nthrow 1500 at 1200,600 force 60\n"
  with_scene(bull_scene + throws + rattle(until: 1300), () => {
    expect played() == [
      "100.002 - - - 5.998 0 3 free throw",
      "604.002 - - - 5.998 0 3 free throw",
      "1108.002 - - - 5.998 0 3 free throw",
      "1500.002 1198,599 2 4 6.998 100 2 bull +100",
      "Score 100. Thrown 2, located 1, free throws 3, balls left 2.",
    ]
  })
}

test "a rattle of just under half a second earns one free throw" with scenarios {
  scene = bull_scene + "balls 3\nthrow 700 at 1200,600 force 60\n" + rattle(until: 598)
  with_scene(scene, () => {
    expect played() == [
      "100.002 - - - 5.998 0 3 free throw",
      "700.002 1198,599 2 4 6.998 100 2 bull +100",
      "Score 100. Thrown 1, located 1, free throws 1, balls left 2.",
    ]
  })
}

test "a repeated free throw doesn't keep the cabinet from listening again" with scenarios {
  scene = bull_scene + "balls 3\nthrow 611 at 1200,600 force 60\n" + rattle(until: 604)
  with_scene(scene, () => {
    expect played() == [
      "100.002 - - - 5.998 0 3 free throw",
      "604.002 - - - 5.998 0 3 free throw",
      "611.002 1198,599 2 4 6.998 100 2 bull +100",
      "Score 100. Thrown 1, located 1, free throws 2, balls left 2.",
    ]
  })
}

test "with no balls left, a long rattle repeats that the game is over" with scenarios {
  with_scene(bull_scene + "balls 1\nthrow 20 at 1200,600 force 60\n" + rattle(until: 700), () => {
    expect played() == [
      "20.002 1198,599 2 4 6.998 100 0 bull +100",
      "100.002 - - - 5.998 100 0 game over",
      "604.002 - - - 5.998 100 0 game over",
      "Score 100. Thrown 1, located 1, free throws 0, balls left 0.",
    ]
  })
}

// A firm knock on each sensor, at these times.
fn jolt(times: [Str; 4]) -> Text {
  var lines = ""
  for sensor, time in times { lines.add("knock {time} on {sensor + 1} force 60\n") }
  lines
}

test "a jolt is a free throw, and a ball at the same place scores" with scenarios {
  knocks = jolt(["100", "100", "100", "100"])
  with_scene(bull_scene + "balls 3\nthrow 1000 at 1200,600 force 100\n" + knocks, () => {
    expect played() == [
      "100.001 - - - 5.999 0 3 free throw",
      "1000.002 1198,599 2 4 6.998 100 2 bull +100",
      "Score 100. Thrown 1, located 1, free throws 1, balls left 2.",
    ]
  })
}

test "a jolt that's timed like a ball off the center uses no ball" with scenarios {
  scene = bull_scene + "balls 3\n" + jolt(["101.597", "101.441", "101.275", "101.042"])
  with_scene(scene, () => {
    expect played() == [
      "101.041 - - - 5.959 0 3 free throw",
      "Score 0. Thrown 0, located 0, free throws 1, balls left 3.",
    ]
  })
}

test "a ball on a dead wall, or a soft one, scores without echoes" with scenarios {
  (lines, call) = each(
    ("echo 0\nthrow 100 at 1200,600 force 100", "100.002 1198,599 2 4 6.998 100 2 bull +100"),
    ("throw 100 at 1200,600 force 6", "100.009 1202,601 2 6 6.991 100 2 bull +100"),
  )

  with_scene(bull_scene + "balls 3\n" + lines, () => {
    expect played() == [call, "Score 100. Thrown 1, located 1, free throws 0, balls left 2."]
  })
}

const inset_scene = "wall 2400 1200\nsensors 300,300 2100,300 300,900 2100,900\n"

test "with weak echoes, a firm ball is one hit and no free throw" with scenarios {
  (noise, place, force, line) = each(
    (40, "2250,730", 60, "8.003 2248,730 2 2 5.997 100 2 bull +100"),
    (4, "1074,706", 99, "7.999 1076,704 3 5 7.001 100 2 bull +100"),
  )

  scene = inset_scene + """
    echo 10
    noise {noise}
    balls 3
    target bull worth 100 radius 100 at {place}
    throw 8 at {place} force {force}
    """
  with_scene(scene, () => {
    expect played() == [line, "Score 100. Thrown 1, located 1, free throws 0, balls left 2."]
  })
}

test "a scene with no throws scores nothing" with scenarios {
  with_scene(sheet_scene + "balls 3", () => {
    totals = "\nScore 0. Thrown 0, located 0, free throws 0, balls left 3.\n"
    expect run_command("play scene").stdout.ends_with(totals)
  })
}

test "watch draws each frame over the last, in real time" with scenarios {
  with_scene(sheet_scene, () => {
    start = Clock.monotonic()
    shown = run_command("watch scene --from 10 --to 210").stdout
    expect shown.count("▀") == 10 * 80 * 20 and shown.count("\u{1b}[20A") == 9
    expect 180ms <= Clock.monotonic() - start < 200ms
  })
}

test "a scene that isn't UTF-8 can't be read, even after a mistake in it" with scenarios {
  with_scene(sheet_scene, () => {
    scenarios.write_file("scene", concat(["nonsense\n# ", [0xff]]))
    expect run_command("play scene").exit_code == 2
  })
}

test "lights writes a picture for each frame that's in the span" with scenarios {
  with_scene(sheet_scene, () => {
    expect run_command("lights scene --from 10 --to 1410").stdout.count("P6\n80 40\n255\n") == 70
    expect run_command("lights scene --from 10 --to 20").stdout == ""
  })
}

// Saves what a simulated wall's sensors hear as the file "heard.csv", and returns that.
fn record(wall: Str, milliseconds: Int) -> Text {
  scenarios.write_file("recorded", wall)
  heard = run_command("samples recorded --to {milliseconds}").stdout
  scenarios.write_file("heard.csv", heard)
  heard
}

// A small wall, which is quick to record, and a duck that goes to and fro on it.
fn board(noise: Int = 4, lap: Int = 40) -> Text {
  """
    wall 600 600
    sensors 20,20 580,20 20,580 580,580
    noise {noise}
    target duck worth 50 radius 40 lap {lap} path 100,300 500,300

    """
}

// Records a ball on the board that's called at 8 ms, and a knock that's called at 15 ms.
fn record_ball_and_knock() -> Text {
  record(board() + "throw 5 at 200,300 force 40\nknock 13 on 2 force 30", 17)
}

// The header, and the rows that come before this time.
fn rows_before(heard: Str, micros: Int) -> Str { heard.cut_text("\n{micros},").0 }

const heading = "   impact ms        place  off mm  misfit us  took ms   score  balls  call\n"
const duck_call = "       5.000      199,299       ?          2    3.000      50      2  duck +50\n"

const free_call =
  "      13.001            -       -          -    1.999      50      2  free throw\n"

test "play hears a recording" with scenarios {
  with_scene(board() + "balls 3", () => {
    _ = record_ball_and_knock()
    totals = "\nScore 50. Thrown 0, located 1, free throws 1, balls left 2.\n"
    expect run_command("play scene --recording heard.csv")
      == CommandResult { stdout: heading + duck_call + free_call + totals }
  })
}

test "with a recording, the script makes no sound, but is still compared with" with scenarios {
  script = "throw 1 at 400,100 force 90\nthrow 5 at 200,300 force 40\nthrow 900 at 300,300 force 90"
  with_scene(board() + script, () => {
    _ = record_ball_and_knock()
    totals = "\nScore 50. Thrown 3, located 1, free throws 1, balls left 2.\n"
    expect run_command("play scene --recording heard.csv")
      == CommandResult { stdout: heading + duck_call.replace("?", "1") + free_call + totals }
  })
}

test "a recorded game needs throws or a number of balls" with scenarios {
  with_scene(board() + each("", "knock 1 on 1 force 1"), () => {
    _ = record_ball_and_knock()
    stderr = "tosswall: a recorded game with no throws needs a balls line\n"
    expect run_command("play scene --recording heard.csv") == CommandResult { exit_code: 1, stderr }
  })
}

test "a call is listed only if it's due by 4 us after the last whole row" with scenarios {
  with_scene(board() + "balls 3", () => {
    heard = record_ball_and_knock()
    input = rows_before(heard, 15_000).replace("\n", "\r\n")
    totals = "\nScore 50. Thrown 0, located 1, free throws 0, balls left 2.\n"
    expect run_command("play scene --recording -", input)
      == CommandResult { stdout: heading + duck_call + totals }
    expect run_command("play scene --recording -", input + "\r\n").stdout.contains(free_call)
  })
}

test "a wrong row leaves the calls that were due by its time, and no totals" with scenarios {
  (time, stdout) = each((8000, heading + duck_call), (7996, heading + ""))
  with_scene(board() + "balls 3", () => {
    heard = record_ball_and_knock()
    scenarios.write_file("bad.csv", "{rows_before(heard, time)}\n{time},0,32768,0,0\n")
    stderr = "tosswall: bad.csv: line {time / 4 + 2}: "
      + "expected the time {time}, and four samples from -32768 to 32767\n"
    expect run_command("play scene --recording bad.csv")
      == CommandResult { exit_code: 1, stdout, stderr }
  })
}

test "a wrong header exits with 1, and a recording that can't be read with 2" with scenarios {
  with_scene(sheet_scene + "balls 3", () => {
    stderr = "tosswall: standard input: line 1: "
      + "expected microseconds,sensor1,sensor2,sensor3,sensor4\n"
    expect run_command("play scene --recording -", "time,a,b,c,d\n")
      == CommandResult { exit_code: 1, stderr }
    expect run_command("play scene --recording lost")
      == CommandResult { exit_code: 2, stderr: "tosswall: \"lost\": no such file or folder\n" }
  })
}

test "play writes each call while the recording is still coming" with scenarios {
  with_scene(board() + "balls 3", () => {
    heard = record_ball_and_knock()
    player = start_command("play scene --recording -")
    early = rows_before(heard, 9000)
    player.type_text(early)
    expect becomes_true(1s, () => player.stdout() == heading + duck_call)
    player.type_text(heard[early.size..rows_before(heard, 16_000).size])
    expect becomes_true(1s, () => player.stdout() == heading + duck_call + free_call)
    player.close_input()
    expect player.wait_for_exit(1s) == 0
  })
}

fn lights_of(arguments: Str) -> List<u8> {
  projector = start_command("lights {arguments}")
  expect projector.wait_for_exit(1s) == 0
  projector.stdout_bytes()
}

fn pictures_in(film: [u8]) -> Int { film.utf8_lossy().count("P6\n") }

test "a game's own samples give its lights, in any span" with scenarios {
  set_time_limit(120s)
  script = "throw 5 at 200,300 force 40\nknock 38 on 2 force 30\nthrow 70 at 500,500 force 90"
  with_scene(board() + script, () => {
    _ = record(board() + script, 100)
    expect lights_of("scene --recording heard.csv") == lights_of("scene --to 100")
    for span in ["--from 30 --to 61", "--from 80 --to 900", "--from 41 --to 60", "--to 0"] {
      expect lights_of("scene --recording heard.csv {span}") == lights_of("scene {span}")
    }

    expect run_command("watch scene --recording heard.csv") == run_command("watch scene --to 100")
  })
}

test "the lights end 4 us after the last row, or at a wrong one" with scenarios {
  (end, frames) = each((0, 0), (4, 1), (20_000, 1), (20_004, 2))
  with_scene(sheet_scene + "balls 3", () => {
    rows = rows_before(record(sheet_scene, 21), end)
    scenarios.write_file("heard.csv", "{rows}\n")
    expect pictures_in(lights_of("scene --recording heard.csv")) == frames

    scenarios.write_file("heard.csv", "{rows}\noops\n")
    failed = run_command("lights scene --recording heard.csv --to 100")
    expect failed.exit_code == 1 and failed.stdout.count("P6\n") == frames
    expect failed.stderr.contains("heard.csv: line {end / 4 + 2}:")
  })
}

test "each frame is written while the recording is still coming, until --to" with scenarios {
  (command, mark, marks) = each(("lights", "P6\n", 1), ("watch", "▀", 80 * 20))
  with_scene(sheet_scene + "balls 3", () => {
    heard = record(sheet_scene, 42)
    shower = start_command("{command} scene --recording - --to 41")
    var sent = 0
    for frame in 0..3 {
      end = rows_before(heard, frame * 20_000 + 1000).size
      shower.type_text(heard[sent..end])
      sent = end
      expect becomes_true(1s, () => {
        shower.stdout_bytes().utf8_lossy().count(mark) == (frame + 1) * marks
      })
    }

    shower.type_text("\n")
    expect shower.wait_for_exit(1s) == 0
  })
}

test "watch doesn't run ahead of real time through a recording" with scenarios {
  with_scene(sheet_scene + "balls 3", () => {
    _ = record(sheet_scene, 101)
    start = Clock.monotonic()
    shown = run_command("watch scene --recording heard.csv --from 30").stdout
    expect shown.count("▀") == 4 * 80 * 20
    expect 60ms <= Clock.monotonic() - start < 80ms
  })
}

const plank = "wall 450 300\nsensors 20,20 430,20 20,280 430,280\n"
const plank_settings = "speed 160\necho 30\nnoise 4\n"
const two_taps = "throw 6 at 90,70 force 40\nthrow 35 at 370,220 force 55\n"
const two_places = "throw 1 at 90,70 force 50\nthrow 2 at 370,220 force 50\n"

fn record_two_taps() -> Text { record(plank + plank_settings + two_taps, 52) }

test "calibrate prints lines with which the taps are located" with scenarios {
  with_scene(plank + two_places, () => {
    heard = record_two_taps()
    expect run_command("calibrate scene --recording heard.csv")
      == CommandResult { stdout: plank_settings }
    expect run_command("calibrate scene --recording -", heard).stdout == plank_settings

    scenarios.write_file("scene", plank + two_places + plank_settings)
    lines = played(heard)
    expect lines[..2].map(line => "{line.words().list()[1]}") == ["90,70", "370,220"]
    expect lines[2..] == ["Score 0. Thrown 2, located 2, free throws 0, balls left 0."]
  })
}

test "calibrate gives an echo of 14, with which a ball scores once" with scenarios {
  real = inset_scene + "echo 14\nnoise 4\n"
  taps = "throw 6 at 300,200 force 50\nthrow 31 at 2100,1000 force 50\n"
  with_scene(inset_scene + taps, () => {
    lines = run_command("calibrate scene --recording -", record(real + taps, 50)).stdout
    scenarios.write_file("scene", inset_scene + lines + "balls 3")
    heard = record(real + "throw 8 at 883,599 force 70", 25)
    expect run_command("play scene --recording -", heard).stdout
      .ends_with("located 1, free throws 0, balls left 2.\n")
    expect lines == "speed 1000\necho 14\nnoise 4\n"
  })
}

test "calibrate refuses taps that weren't where the scene says" with scenarios {
  with_scene(plank + two_places.replace("370,220", "370,80"), () => {
    _ = record_two_taps()
    stderr = "tosswall: the taps don't fit their places. "
      + "Check the cables, and the order of the throws\n"
    expect run_command("calibrate scene --recording heard.csv")
      == CommandResult { exit_code: 1, stderr }
  })
}

test "calibrate names a sensor that missed a tap" with scenarios {
  with_scene(plank + "throw 1 at 90,70 force 50", () => {
    heard = record_two_taps()
    var dead = ""
    for index, line in rows_before(heard, 15_000).lines() {
      var cells = line.split(',').list()
      if index > 0 { cells[3] = "0" }
      dead.add("{cells.join(",")}\n")
    }

    expect run_command("calibrate scene --recording -", dead)
      == CommandResult { exit_code: 1, stderr: "tosswall: sensor 3 missed tap 1\n" }
  })
}

test "calibrate needs a sound scene and a whole recording" with scenarios {
  with_scene(plank + two_places, () => {
    heard = record_two_taps()
    wrong = run_command("calibrate scene --recording -", "{heard}oops\n")
    expect wrong.exit_code == 1 and wrong.stdout == "" and wrong.stderr.contains("line 13002:")
    expect run_command("calibrate scene --recording lost").exit_code == 2
    expect run_command("calibrate scene").exit_code == 2

    scenarios.write_file("scene", plank + "throw 1 at 451,0 force 1")
    expect run_command("calibrate scene --recording heard.csv")
      == CommandResult { exit_code: 1, stderr: "tosswall: line 3: 451,0 is off the wall\n" }
  })
}

// The recording, with each sample changed. `change` is given its sensor and its value.
fn with_samples_changed(heard: Str, change: fn(Int, Int) -> Int) -> Text {
  lines = heard.lines()
  var changed = "{lines[0]}\n"
  for line in lines[1..] {
    numbers = line.split(',').filter_map(cell => cell.to_int())
    changed.add_int(numbers[0])
    for sensor, sample in numbers[1..] { changed.add(",{change(sensor, sample)}") }
    changed.add("\n")
  }

  changed
}

fn resting_at(levels: [Int; 4], heard: Str) -> Text {
  with_samples_changed(heard, (sensor, sample) => sample + levels[sensor])
}

test "a still wall makes no call, wherever its sensors rest" with scenarios {
  (wall, levels, milliseconds) =
    each((bull_scene, [300, 300, 300, 300], 7), (board(), [32_767, -32_768, 0, -900], 6))

  with_scene(wall + "balls 9", () => {
    input = resting_at(levels, record(sheet_scene + "noise 0", milliseconds))
    totals = "\nScore 0. Thrown 0, located 0, free throws 0, balls left 9.\n"
    expect run_command("play scene --recording -", input)
      == CommandResult { stdout: heading + totals }
  })
}

// All that `play` prints for 10 ms of a wall, if its sensors rest at these levels.
fn output_at_levels(wall: Str, levels: [Int; 4]) -> Text {
  ran = run_command("play scene --recording -", resting_at(levels, record(wall, 10)))
  expect ran.exit_code == 0
  ran.stdout
}

test "a ball scores, even a soft one, wherever the sensors rest" with scenarios {
  (noise, script, levels) = each(
    (0, "throw 6 at 220,300 force 40", [310, -120, 0, 2048]),
    (4, "throw 6 at 220,300 force 8\nseed 2", [-1500, 900, 4000, -650]),
  )

  with_scene(board(noise) + "balls 3", () => {
    expect output_at_levels(board(noise) + script, levels)
      == heading
        + "       6.001      219,299       ?          2    2.999      50      2  duck +50\n"
        + "\nScore 50. Thrown 0, located 1, free throws 0, balls left 2.\n"
  })
}

test "a soft knock is heard on a sensor that rests far above it" with scenarios {
  with_scene(board(noise: 0) + "balls 3", () => {
    expect output_at_levels(board(noise: 0) + "knock 6 on 2 force 5", [0, 8000, 0, 0])
      == heading
        + "       6.001            -       -          -    1.999       0      3  free throw\n"
        + "\nScore 0. Thrown 0, located 0, free throws 1, balls left 3.\n"
  })
}

test "a ball at time 0 isn't taken for a level" with scenarios {
  with_scene(board(noise: 4) + "balls 3", () => {
    expect output_at_levels(board(noise: 4) + "throw 0 at 20,20 force 100", [0, 0, 0, 0])
      == heading
        + "       0.000        19,19       ?          0    2.000       0      2  miss\n"
        + "\nScore 0. Thrown 0, located 1, free throws 0, balls left 2.\n"
  })
}

test "a call in the first 5 ms is written without waiting for the rest of them" with scenarios {
  script = "throw 0 at 20,20 force 100"
  with_scene(board() + script, () => {
    due = run_command("play scene").stdout.cut_text("\n\n").0 + "\n"
    player = start_command("play scene --recording -")
    player.type_text("{rows_before(record(board() + script, 3), 2064)}\n")
    expect becomes_true(1s, () => player.stdout() == due)
    player.close_input()
    expect player.wait_for_exit(1s) == 0
  })
}

test "the lights are the same, wherever the sensors rest" with scenarios {
  script = "throw 6 at 220,300 force 8"
  with_scene(board() + script, () => {
    heard = resting_at([300, 300, 300, 300], record(board() + script, 21))
    scenarios.write_file("heard.csv", heard)
    expect lights_of("scene --recording heard.csv") == lights_of("scene --to 21")
    expect run_command("watch scene --recording heard.csv") == run_command("watch scene --to 21")
  })
}

test "calibrate takes no level for noise, and a stuck sensor misses its tap" with scenarios {
  tap = "throw 6 at 90,70 force 50\n"
  with_scene(plank + tap, () => {
    heard = record(plank + plank_settings + tap, 18)
    expect run_command("calibrate scene --recording -", resting_at([700, -450, 300, 1200], heard))
      == CommandResult { stdout: plank_settings }

    stuck = with_samples_changed(heard, (sensor, sample) => if sensor == 2 { 9000 } else { sample })
    expect run_command("calibrate scene --recording -", stuck)
      == CommandResult { exit_code: 1, stderr: "tosswall: sensor 3 missed tap 1\n" }
  })
}

// The recording, less the rows in each span of time.
fn losing(spans: [(Int, Int)], heard: Str) -> Text {
  var kept = copy heard
  for (from, until) in spans {
    (_, some(rest)) = kept.cut_text("\n{until},") else panic("a row ends the gap")
    kept = "{rows_before(kept, from)}\n{until},{rest}"
  }

  kept
}

// The rows of a wall with no noise that's still from one time until another.
fn still_rows(from: Int, until: Int) -> Text {
  List.filled_by((until - from) / 4, tick => "{from + 4 * tick},0,0,0,0\n").join("")
}

const csv_header = "microseconds,sensor1,sensor2,sensor3,sensor4\n"

fn slow_duck(noise: Int) -> Text { board(noise, lap: 2000) + "balls 3\n" }

test "play carries on after a lost row, and says so, but calibrate refuses it" with scenarios {
  with_scene(slow_duck(noise: 0), () => {
    scenarios.write_file("wall.csv", csv_header + still_rows(0, 6000) + still_rows(6004, 7000))
    totals = "\nScore 0. Thrown 0, located 0, free throws 0, balls left 3.\nGaps 1, rows lost 1.\n"
    expect run_command("play scene --recording wall.csv")
      == CommandResult { stdout: heading + totals }

    scenarios.write_file("scene", plank + "throw 1 at 100,100 force 50")
    stderr = "tosswall: wall.csv: line 1502: "
      + "expected the time 6000, and four samples from -32768 to 32767\n"
    expect run_command("calibrate scene --recording wall.csv")
      == CommandResult { exit_code: 1, stderr }
  })
}

test "the targets move on in a gap, and a later hit has its own time" with scenarios {
  wall = slow_duck(noise: 4)
  with_scene(wall, () => {
    start = record(wall + "throw 531 at 312,300 force 40", 6)
    rest = run_command("samples recorded --from 506 --to 535").stdout
    expect run_command("play scene --recording -", start + rest[csv_header.size..]).stdout
      == heading
        + "     531.000      311,299       ?          2    3.000      50      2  duck +50\n"
        + "\nScore 50. Thrown 0, located 1, free throws 0, balls left 2.\n"
        + "Gaps 1, rows lost 125000.\n"
  })
}

const slow_duck_call =
  "       6.000      104,299       ?          2    3.000      50      2  duck +50\n"

test "a gap may be a second long, and each is counted" with scenarios {
  wall = slow_duck(noise: 0)
  with_scene(wall, () => {
    input = record(wall + "throw 6 at 102,300 force 40", 31)
      + still_rows(31_100, 31_200)
      + still_rows(1_031_200, 1_031_300)
    totals = "\nScore 50. Thrown 0, located 1, free throws 0, balls left 2.\n"
    expect run_command("play scene --recording -", input)
      == CommandResult { stdout: heading + slow_duck_call + totals + "Gaps 2, rows lost 250025.\n" }
  })
}

test "a longer gap, a time off the ticks or a late first row is wrong" with scenarios {
  (end, next, line) = each((6000, 1_006_004, 1502), (6000, 6010, 1502), (0, 4, 2))
  with_scene(slow_duck(noise: 0), () => {
    input = csv_header + still_rows(0, end) + still_rows(next, next + 40)
    stderr = "tosswall: standard input: line {line}: "
      + "expected the time {end}, and four samples from -32768 to 32767\n"
    expect run_command("play scene --recording -", input)
      == CommandResult { exit_code: 1, stdout: heading, stderr }
  })
}

test "a time that repeats or goes back after a gap is named by its true line" with scenarios {
  wall = slow_duck(noise: 0)
  with_scene(wall, () => {
    input = record(wall + "throw 6 at 102,300 force 40", 31)
      + still_rows(32_000, 32_100)
      + still_rows(each(32_096, 31_000), 32_120)
    stderr = "tosswall: standard input: line 7777: "
      + "expected the time 32100, and four samples from -32768 to 32767\n"
    expect run_command("play scene --recording -", input)
      == CommandResult { exit_code: 1, stdout: heading + slow_duck_call, stderr }
  })
}

test "a call that fell due in a gap is written once the next row has come" with scenarios {
  wall = slow_duck(noise: 0)
  with_scene(wall, () => {
    (from, until) = each((8000, 500_000), (8996, 9000), (9000, 9004))
    player = start_command("play scene --recording -")
    player.type_text("{rows_before(record(wall + "throw 6 at 102,300 force 40", 10), from)}\n")
    player.type_text(still_rows(until, until + 4))
    expect becomes_true(1s, () => player.stdout() == heading + slow_duck_call)
    player.close_input()
    expect player.wait_for_exit(1s) == 0
  })
}

test "so are its frames" with scenarios {
  (command, mark, marks) = each(("lights", "P6\n", 1), ("watch", "▀", 80 * 20))
  with_scene(sheet_scene + "balls 3", () => {
    shower = start_command("{command} scene --recording -")
    shower.type_text(csv_header + still_rows(0, 4) + still_rows(60_000, 60_004))
    expect becomes_true(1s, () => shower.stdout_bytes().utf8_lossy().count(mark) == 4 * marks)
    shower.close_input()
    expect shower.wait_for_exit(1s) == 0
  })
}

test "the lights have all their frames through a gap, in any span" with scenarios {
  set_time_limit(120s)
  script = "throw 5 at 200,300 force 40\nthrow 75 at 500,500 force 90"
  with_scene(board() + script, () => {
    scenarios.write_file("heard.csv", losing([(7500, 70_000)], record(board() + script, 81)))
    expect lights_of("scene --recording heard.csv") == lights_of("scene --to 81")
    for span in ["--to 41", "--from 30 --to 200"] {
      expect lights_of("scene --recording heard.csv {span}") == lights_of("scene {span}")
    }

    expect run_command("watch scene --recording heard.csv") == run_command("watch scene --to 81")
  })
}

test "two lost rows neither let a jolt score nor stop a ball" with scenarios {
  (script, line) = each(
    (jolt(["10", "10", "10", "10"]), "10.001 - - - 5.999 0 3 free throw"),
    ("throw 8.726 at 1200,600 force 60", "8.727 1198,599 ? 4 7.273 100 2 bull +100"),
  )

  with_scene(bull_scene + "balls 3", () => {
    heard = losing([(10_700, 10_704), (12_100, 12_104)], record(sheet_scene + script, 20))
    expect played(heard) is [call, _totals, "Gaps 2, rows lost 2."] and call == line
  })
}

test "a ball that struck in a gap is a free throw, and one 20 ms later scores" with scenarios {
  (script, line) = each(
    ("throw 8 at 305,300 force 90", "9.505 - - - 2.495 0 3 free throw"),
    ("throw 29.44 at 300,450 force 60", "29.440 301,449 ? 2 2.560 50 2 low +50"),
  )

  wall = """
    wall 600 600
    sensors 20,20 580,20 20,580 580,580
    echo 80
    balls 3
    target bull worth 100 radius 50 at 300,300
    target low worth 50 radius 50 at 300,450

    """
  with_scene(wall, () => {
    heard = losing([(7000, 9440)], record(wall + script, 36))
    expect played(heard) is [call, _totals, "Gaps 1, rows lost 610."] and call == line
  })
}
