// What the commands' tests share. They run the real main on a simulated machine, so a recording
// here is the text of its CSV.
import server/scenarios { run_command }
import ../fixtures { sheet_scene }
import ../main

// Runs a test's commands beside the file "scene", which has this text.
pub fn with_scene(scene: Str, commands: fn()) {
  scenarios.run(main.main, autostart: false, files: [("scene", scene)], commands)
}

// All that `play` prints below its heading, with single spaces. It hears the recording, if there's
// one.
pub fn played(heard: Str? = none) -> List<Text> {
  ran = if heard is some(input) {
    run_command("play scene --recording -", input)
  } else {
    run_command("play scene")
  }

  expect ran.exit_code == 0
  lines = ran.stdout.lines()
  lines[1..].filter(line => not line.is_empty()).map(line => line.words().list().join(" "))
}

pub const heading = "   impact ms        place  off mm  misfit us  took ms   score  balls  call\n"

// The usual sheet, with a target at its center.
pub const bull_scene = sheet_scene + "target bull worth 100 radius 100 at 1200,600\n"

// The usual sheet, with its sensors far in.
pub const inset_scene = "wall 2400 1200\nsensors 300,300 2100,300 300,900 2100,900\n"

// A small wall, which is quick to record, and a duck that goes to and fro on it.
pub fn board(noise: Int = 4, lap: Int = 40) -> Text {
  """
    wall 600 600
    sensors 20,20 580,20 20,580 580,580
    noise {noise}
    target duck worth 50 radius 40 lap {lap} path 100,300 500,300

    """
}

// A wall that's small enough to be tapped all over in a short recording.
pub const plank = "wall 450 300\nsensors 20,20 430,20 20,280 430,280\n"

// A firm knock on each sensor, at these times.
pub fn jolt(times: [Str; 4]) -> Text {
  var lines = ""
  for sensor, time in times { lines.add("knock {time} on {sensor + 1} force 60\n") }
  lines
}

// Saves what a simulated wall's sensors hear as the file "heard.csv", and returns that.
pub fn record(wall: Str, milliseconds: Int) -> Text {
  scenarios.write_file("recorded", wall)
  heard = run_command("samples recorded --to {milliseconds}").stdout
  scenarios.write_file("heard.csv", heard)
  heard
}

// The header, and the rows that come before this time.
pub fn rows_before(heard: Str, micros: Int) -> Str { heard.cut_text("\n{micros},").0 }

pub const csv_header = "microseconds,sensor1,sensor2,sensor3,sensor4\n"

// The rows of a wall with no noise that's still from one time until another.
pub fn still_rows(from: Int, until: Int) -> Text {
  List.filled_by((until - from) / 4, tick => "{from + 4 * tick},0,0,0,0\n").join("")
}

// The recording, with each sample changed. `change` is given its sensor and its value.
pub fn with_samples_changed(heard: Str, change: fn(Int, Int) -> Int) -> Text {
  lines = heard.lines()
  var changed = "{lines[0]}\n"
  for line in lines[1..] {
    numbers = line.split(',').filter_map(cell => cell.to_int())
    changed.add_int(numbers[0])
    for sensor, sample in numbers[1..] { changed.add(",{change(sensor, sample)}") }
    changed.add("\n")
  }

  changed
}

pub fn resting_at(levels: [Int; 4], heard: Str) -> Text {
  with_samples_changed(heard, (sensor, sample) => sample + levels[sensor])
}

// The recording, less the rows in each span of time.
pub fn losing(spans: [(Int, Int)], heard: Str) -> Text {
  var kept = copy heard
  for (from, until) in spans {
    (_, some(rest)) = kept.cut_text("\n{until},") else panic("a row ends the gap")
    kept = "{rows_before(kept, from)}\n{until},{rest}"
  }

  kept
}
