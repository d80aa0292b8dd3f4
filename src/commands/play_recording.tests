// `play --recording`, with no gaps and with the sensors resting at 0.
import server/scenarios { CommandResult, becomes_true, run_command, start_command }
import ../fixtures { sheet_scene }
import ./helpers { board, heading, record, rows_before, with_scene }

// Records a ball on the board that's called at 8 ms, and a knock that's called at 15 ms.
fn record_ball_and_knock() -> Text {
  record(board() + "throw 5 at 200,300 force 40\nknock 13 on 2 force 30", 17)
}

const duck_call = "       5.000      199,299       ?          2    3.000      50      2  duck +50\n"

const free_call =
  "      13.001            -       -          -    1.999      50      2  free throw\n"

test "play hears a recording" with scenarios {
  with_scene(board() + "balls 3", () => {
    _ = record_ball_and_knock()
    totals = "\nScore 50. Thrown 0, located 1, free throws 1, balls left 2.\n"
    expect run_command("play scene --recording heard.csv")
      == CommandResult { stdout: heading + duck_call + free_call + totals }
  })
}

test "with a recording, the script makes no sound, but hits are still compared with it"
    with scenarios {
  script = "throw 1 at 400,100 force 90\nthrow 5 at 200,300 force 40\nthrow 900 at 300,300 force 90"
  with_scene(board() + script, () => {
    _ = record_ball_and_knock()
    totals = "\nScore 50. Thrown 3, located 1, free throws 1, balls left 2.\n"
    expect run_command("play scene --recording heard.csv")
      == CommandResult { stdout: heading + duck_call.replace("?", "1") + free_call + totals }
  })
}

test "a recorded game needs throws or a number of balls" with scenarios {
  with_scene(board() + each("", "knock 1 on 1 force 1"), () => {
    _ = record_ball_and_knock()
    stderr = "tosswall: a recorded game with no throws needs a balls line\n"
    expect run_command("play scene --recording heard.csv") == CommandResult { exit_code: 1, stderr }
  })
}

test "a call is listed only if it's due by 4 us after the last whole row" with scenarios {
  with_scene(board() + "balls 3", () => {
    heard = record_ball_and_knock()
    input = rows_before(heard, 15_000).replace("\n", "\r\n")
    totals = "\nScore 50. Thrown 0, located 1, free throws 0, balls left 2.\n"
    expect run_command("play scene --recording -", input)
      == CommandResult { stdout: heading + duck_call + totals }
    expect run_command("play scene --recording -", input + "\r\n").stdout.contains(free_call)
  })
}

test "play writes each call while the recording is still coming" with scenarios {
  with_scene(board() + "balls 3", () => {
    heard = record_ball_and_knock()
    player = start_command("play scene --recording -")
    early = rows_before(heard, 9000)
    player.type_text(early)
    expect becomes_true(1s, () => player.stdout() == heading + duck_call)
    player.type_text(heard[early.size..rows_before(heard, 16_000).size])
    expect becomes_true(1s, () => player.stdout() == heading + duck_call + free_call)
    player.close_input()
    expect player.wait_for_exit(1s) == 0
  })
}

test "a wrong row leaves the calls that were due by its time, and no totals" with scenarios {
  (time, stdout) = each((8000, heading + duck_call), (7996, heading + ""))
  with_scene(board() + "balls 3", () => {
    heard = record_ball_and_knock()
    scenarios.write_file("bad.csv", "{rows_before(heard, time)}\n{time},0,32768,0,0\n")
    stderr = "tosswall: bad.csv: line {time / 4 + 2}: "
      + "expected the time {time}, and four samples from -32768 to 32767\n"
    expect run_command("play scene --recording bad.csv")
      == CommandResult { exit_code: 1, stdout, stderr }
  })
}

test "a wrong header exits with 1, and a recording that can't be read with 2" with scenarios {
  with_scene(sheet_scene + "balls 3", () => {
    stderr = "tosswall: standard input: line 1: "
      + "expected microseconds,sensor1,sensor2,sensor3,sensor4\n"
    expect run_command("play scene --recording -", "time,a,b,c,d\n")
      == CommandResult { exit_code: 1, stderr }
    expect run_command("play scene --recording lost")
      == CommandResult { exit_code: 2, stderr: "tosswall: \"lost\": no such file or folder\n" }
  })
}
