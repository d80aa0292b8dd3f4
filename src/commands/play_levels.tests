// `play --recording`, with sensors that rest at levels of their own.
import server/scenarios { CommandResult, becomes_true, run_command, start_command }
import ../fixtures { sheet_scene }
import ./helpers { board, bull_scene, heading, record, resting_at, rows_before, with_scene }

test "a still wall makes no call, wherever its sensors rest" with scenarios {
  (wall, levels, milliseconds) =
    each((bull_scene, [300, 300, 300, 300], 7), (board(), [32_767, -32_768, 0, -900], 6))

  with_scene(wall + "balls 9", () => {
    input = resting_at(levels, record(sheet_scene + "noise 0", milliseconds))
    totals = "\nScore 0. Thrown 0, located 0, free throws 0, balls left 9.\n"
    expect run_command("play scene --recording -", input)
      == CommandResult { stdout: heading + totals }
  })
}

// All that `play` prints for 10 ms of a wall, if its sensors rest at these levels.
fn output_at_levels(wall: Str, levels: [Int; 4]) -> Text {
  ran = run_command("play scene --recording -", resting_at(levels, record(wall, 10)))
  expect ran.exit_code == 0
  ran.stdout
}

test "a ball scores, even a soft one, wherever the sensors rest" with scenarios {
  (noise, script, levels) = each(
    (0, "throw 6 at 220,300 force 40", [310, -120, 0, 2048]),
    (4, "throw 6 at 220,300 force 8\nseed 2", [-1500, 900, 4000, -650]),
  )

  with_scene(board(noise) + "balls 3", () => {
    expect output_at_levels(board(noise) + script, levels)
      == heading
        + "       6.001      219,299       ?          2    2.999      50      2  duck +50\n"
        + "\nScore 50. Thrown 0, located 1, free throws 0, balls left 2.\n"
  })
}

test "a soft knock is heard on a sensor that rests far above it" with scenarios {
  with_scene(board(noise: 0) + "balls 3", () => {
    expect output_at_levels(board(noise: 0) + "knock 6 on 2 force 5", [0, 8000, 0, 0])
      == heading
        + "       6.001            -       -          -    1.999       0      3  free throw\n"
        + "\nScore 0. Thrown 0, located 0, free throws 1, balls left 3.\n"
  })
}

test "a ball at time 0 isn't taken for a level" with scenarios {
  with_scene(board(noise: 4) + "balls 3", () => {
    expect output_at_levels(board(noise: 4) + "throw 0 at 20,20 force 100", [0, 0, 0, 0])
      == heading
        + "       0.000        19,19       ?          0    2.000       0      2  miss\n"
        + "\nScore 0. Thrown 0, located 1, free throws 0, balls left 2.\n"
  })
}

test "a call in the first 5 ms is written without waiting for the rest of them" with scenarios {
  script = "throw 0 at 20,20 force 100"
  with_scene(board() + script, () => {
    due = run_command("play scene").stdout.cut_text("\n\n").0 + "\n"
    player = start_command("play scene --recording -")
    player.type_text("{rows_before(record(board() + script, 3), 2064)}\n")
    expect becomes_true(1s, () => player.stdout() == due)
    player.close_input()
    expect player.wait_for_exit(1s) == 0
  })
}
