// `calibrate`.
import server/scenarios { CommandResult, run_command }
import ./helpers {
  inset_scene, plank, played, record, resting_at, rows_before, with_samples_changed, with_scene,
}

const plank_settings = "speed 160\necho 30\nnoise 4\n"
const two_taps = "throw 6 at 90,70 force 40\nthrow 35 at 370,220 force 55\n"
const two_places = "throw 1 at 90,70 force 50\nthrow 2 at 370,220 force 50\n"

fn record_two_taps() -> Text { record(plank + plank_settings + two_taps, 52) }

test "calibrate prints lines with which the taps are located" with scenarios {
  with_scene(plank + two_places, () => {
    heard = record_two_taps()
    expect run_command("calibrate scene --recording heard.csv")
      == CommandResult { stdout: plank_settings }
    expect run_command("calibrate scene --recording -", heard).stdout == plank_settings

    scenarios.write_file("scene", plank + two_places + plank_settings)
    lines = played(heard)
    expect lines[..2].map(line => "{line.words().list()[1]}") == ["90,70", "370,220"]
    expect lines[2..] == ["Score 0. Thrown 2, located 2, free throws 0, balls left 0."]
  })
}

test "calibrate gives an echo of 14, with which a ball scores once" with scenarios {
  real = inset_scene + "echo 14\nnoise 4\n"
  taps = "throw 6 at 300,200 force 50\nthrow 31 at 2100,1000 force 50\n"
  with_scene(inset_scene + taps, () => {
    lines = run_command("calibrate scene --recording -", record(real + taps, 50)).stdout
    scenarios.write_file("scene", inset_scene + lines + "balls 3")
    heard = record(real + "throw 8 at 883,599 force 70", 25)
    expect run_command("play scene --recording -", heard).stdout
      .ends_with("located 1, free throws 0, balls left 2.\n")
    expect lines == "speed 1000\necho 14\nnoise 4\n"
  })
}

test "calibrate refuses taps that weren't where the scene says" with scenarios {
  with_scene(plank + two_places.replace("370,220", "370,80"), () => {
    _ = record_two_taps()
    stderr = "tosswall: the taps don't fit their places. "
      + "Check the cables, and the order of the throws\n"
    expect run_command("calibrate scene --recording heard.csv")
      == CommandResult { exit_code: 1, stderr }
  })
}

test "calibrate names a sensor that missed a tap" with scenarios {
  with_scene(plank + "throw 1 at 90,70 force 50", () => {
    heard = record_two_taps()
    var dead = ""
    for index, line in rows_before(heard, 15_000).lines() {
      var cells = line.split(',').list()
      if index > 0 { cells[3] = "0" }
      dead.add("{cells.join(",")}\n")
    }

    expect run_command("calibrate scene --recording -", dead)
      == CommandResult { exit_code: 1, stderr: "tosswall: sensor 3 missed tap 1\n" }
  })
}

test "calibrate takes no level for noise, and a stuck sensor misses its tap" with scenarios {
  tap = "throw 6 at 90,70 force 50\n"
  with_scene(plank + tap, () => {
    heard = record(plank + plank_settings + tap, 18)
    expect run_command("calibrate scene --recording -", resting_at([700, -450, 300, 1200], heard))
      == CommandResult { stdout: plank_settings }

    stuck = with_samples_changed(heard, (sensor, sample) => if sensor == 2 { 9000 } else { sample })
    expect run_command("calibrate scene --recording -", stuck)
      == CommandResult { exit_code: 1, stderr: "tosswall: sensor 3 missed tap 1\n" }
  })
}

test "calibrate needs a sound scene and a whole recording" with scenarios {
  with_scene(plank + two_places, () => {
    heard = record_two_taps()
    wrong = run_command("calibrate scene --recording -", "{heard}oops\n")
    expect wrong.exit_code == 1 and wrong.stdout == "" and wrong.stderr.contains("line 13002:")
    expect run_command("calibrate scene --recording lost").exit_code == 2
    expect run_command("calibrate scene").exit_code == 2

    scenarios.write_file("scene", plank + "throw 1 at 451,0 force 1")
    expect run_command("calibrate scene --recording heard.csv")
      == CommandResult { exit_code: 1, stderr: "tosswall: line 3: 451,0 is off the wall\n" }
  })
}
