// These tests run the real main on a simulated machine.
import server/scenarios { CommandResult, run_command }

const sheet = "wall 2400 1200\nsensors 50,50 2350,50 50,1150 2350,1150\n"

// Runs a test's commands beside the file "scene", which has these lines after a plain cabinet's.
fn with_scene(lines: Str, commands: fn()) {
  scenarios.run(main, autostart: false, files: [("scene", sheet + lines)], commands)
}

test "samples prints a row for each tick of the cabinet's clock" with scenarios {
  with_scene("noise 0\nknock 7 on 2 force 10", () => {
    output = run_command("samples scene --from 7 --to 9").stdout
    rows = output.lines()
    expect rows.size == 501
    expect rows[..3].join(" ")
      == "microseconds,sensor1,sensor2,sensor3,sensor4 7000,0,0,0,0 7004,0,331,0,0"
  })
}

test "a mistake in the scene exits with 1, and one in the command with 2" with scenarios {
  with_scene("throw 1 at 9999,0 force 5", () => {
    expect run_command("samples scene --from 0 --to 1")
      == CommandResult { exit_code: 1, stderr: "tosswall: line 3: 9999,0 is off the wall\n" }
    expect run_command("samples lost --from 0 --to 1")
      == CommandResult { exit_code: 2, stderr: "tosswall: \"lost\": no such file or folder\n" }
    expect run_command("samples scene --from 2 --to 1").exit_code == 2
  })
}
