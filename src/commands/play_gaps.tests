// `play --recording`, with rows lost.
import server/scenarios { CommandResult, becomes_true, run_command, start_command }
import ../fixtures { sheet_scene }
import ./helpers {
  board, bull_scene, csv_header, heading, jolt, losing, plank, played, record, rows_before,
  still_rows, with_scene,
}

fn slow_duck(noise: Int) -> Text { board(noise, lap: 2000) + "balls 3\n" }

const slow_duck_call =
  "       6.000      104,299       ?          2    3.000      50      2  duck +50\n"

test "play carries on after a lost row, and says so, but calibrate refuses it" with scenarios {
  with_scene(slow_duck(noise: 0), () => {
    scenarios.write_file("wall.csv", csv_header + still_rows(0, 6000) + still_rows(6004, 7000))
    totals = "\nScore 0. Thrown 0, located 0, free throws 0, balls left 3.\nGaps 1, rows lost 1.\n"
    expect run_command("play scene --recording wall.csv")
      == CommandResult { stdout: heading + totals }

    scenarios.write_file("scene", plank + "throw 1 at 100,100 force 50")
    stderr = "tosswall: wall.csv: line 1502: "
      + "expected the time 6000, and four samples from -32768 to 32767\n"
    expect run_command("calibrate scene --recording wall.csv")
      == CommandResult { exit_code: 1, stderr }
  })
}

test "the targets move on in a gap, and a later hit has its own time" with scenarios {
  wall = slow_duck(noise: 4)
  with_scene(wall, () => {
    start = record(wall + "throw 531 at 312,300 force 40", 6)
    rest = run_command("samples recorded --from 506 --to 535").stdout
    expect run_command("play scene --recording -", start + rest[csv_header.size..]).stdout
      == heading
        + "     531.000      311,299       ?          2    3.000      50      2  duck +50\n"
        + "\nScore 50. Thrown 0, located 1, free throws 0, balls left 2.\n"
        + "Gaps 1, rows lost 125000.\n"
  })
}

test "a gap may be a second long, and each is counted" with scenarios {
  wall = slow_duck(noise: 0)
  with_scene(wall, () => {
    input = record(wall + "throw 6 at 102,300 force 40", 31)
      + still_rows(31_100, 31_200)
      + still_rows(1_031_200, 1_031_300)
    totals = "\nScore 50. Thrown 0, located 1, free throws 0, balls left 2.\n"
    expect run_command("play scene --recording -", input)
      == CommandResult { stdout: heading + slow_duck_call + totals + "Gaps 2, rows lost 250025.\n" }
  })
}

test "a call that fell due in a gap is written once the next row has come" with scenarios {
  wall = slow_duck(noise: 0)
  with_scene(wall, () => {
    (from, until) = each((8000, 500_000), (8996, 9000), (9000, 9004))
    player = start_command("play scene --recording -")
    player.type_text("{rows_before(record(wall + "throw 6 at 102,300 force 40", 10), from)}\n")
    player.type_text(still_rows(until, until + 4))
    expect becomes_true(1s, () => player.stdout() == heading + slow_duck_call)
    player.close_input()
    expect player.wait_for_exit(1s) == 0
  })
}

test "two lost rows neither let a jolt score nor stop a ball" with scenarios {
  (script, line) = each(
    (jolt(["10", "10", "10", "10"]), "10.001 - - - 5.999 0 3 free throw"),
    ("throw 8.726 at 1200,600 force 60", "8.727 1198,599 ? 4 7.273 100 2 bull +100"),
  )

  with_scene(bull_scene + "balls 3", () => {
    heard = losing([(10_700, 10_704), (12_100, 12_104)], record(sheet_scene + script, 20))
    expect played(heard) is [call, _totals, "Gaps 2, rows lost 2."] and call == line
  })
}

test "a ball that struck in a gap is a free throw, and one 20 ms later scores" with scenarios {
  (script, line) = each(
    ("throw 8 at 305,300 force 90", "9.505 - - - 2.495 0 3 free throw"),
    ("throw 29.44 at 300,450 force 60", "29.440 301,449 ? 2 2.560 50 2 low +50"),
  )

  wall = """
    wall 600 600
    sensors 20,20 580,20 20,580 580,580
    echo 80
    balls 3
    target bull worth 100 radius 50 at 300,300
    target low worth 50 radius 50 at 300,450

    """
  with_scene(wall, () => {
    heard = losing([(7000, 9440)], record(wall + script, 36))
    expect played(heard) is [call, _totals, "Gaps 1, rows lost 610."] and call == line
  })
}

test "a longer gap, a time off the ticks or a late first row is wrong" with scenarios {
  (end, next, line) = each((6000, 1_006_004, 1502), (6000, 6010, 1502), (0, 4, 2))
  with_scene(slow_duck(noise: 0), () => {
    input = csv_header + still_rows(0, end) + still_rows(next, next + 40)
    stderr = "tosswall: standard input: line {line}: "
      + "expected the time {end}, and four samples from -32768 to 32767\n"
    expect run_command("play scene --recording -", input)
      == CommandResult { exit_code: 1, stdout: heading, stderr }
  })
}

test "a time that repeats or goes back after a gap is named by its true line" with scenarios {
  wall = slow_duck(noise: 0)
  with_scene(wall, () => {
    input = record(wall + "throw 6 at 102,300 force 40", 31)
      + still_rows(32_000, 32_100)
      + still_rows(each(32_096, 31_000), 32_120)
    stderr = "tosswall: standard input: line 7777: "
      + "expected the time 32100, and four samples from -32768 to 32767\n"
    expect run_command("play scene --recording -", input)
      == CommandResult { exit_code: 1, stdout: heading + slow_duck_call, stderr }
  })
}
