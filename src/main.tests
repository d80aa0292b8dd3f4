// These tests run the real main on a simulated machine. Those of each command are in commands/.
import server/scenarios { CommandResult, run_command }
import ./fixtures { sheet_scene }
import ./commands/helpers { with_scene }

test "a mistake in the scene exits with 1, and one in the command with 2" with scenarios {
  with_scene(sheet_scene + "throw 1 at 9999,0 force 5", () => {
    expect run_command("samples scene --from 0 --to 1")
      == CommandResult { exit_code: 1, stderr: "tosswall: line 3: 9999,0 is off the wall\n" }
    expect run_command("samples lost --from 0 --to 1")
      == CommandResult { exit_code: 2, stderr: "tosswall: \"lost\": no such file or folder\n" }
    expect run_command("samples scene --from 2 --to 1").exit_code == 2
  })
}

test "a place that's off the wall is named by its line, even before the wall's" with scenarios {
  with_scene("throw 5 at 2401,600 force 50\n" + sheet_scene, () => {
    expect run_command("play scene")
      == CommandResult { exit_code: 1, stderr: "tosswall: line 1: 2401,600 is off the wall\n" }
  })
}

test "a wall that's too slow for the deadline is refused, even for a map" with scenarios {
  with_scene(sheet_scene + "speed 447", () => {
    stderr = "tosswall: a wave takes 6003 us to cross this wall, "
      + "and above 6000 us a throw can't be resolved within a frame\n"
    expect run_command("map scene") == CommandResult { exit_code: 1, stderr }
  })
}

test "a scene that isn't UTF-8 can't be read, even after a mistake in it" with scenarios {
  with_scene(sheet_scene, () => {
    scenarios.write_file("scene", concat(["nonsense\n# ", [0xff]]))
    expect run_command("play scene").exit_code == 2
  })
}
