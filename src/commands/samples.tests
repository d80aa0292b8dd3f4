// `samples`, which prints what the simulated wall's sensors hear.
import server/scenarios { CommandResult, run_command }
import ../fixtures { sheet_scene }
import ./helpers { csv_header, still_rows, with_scene }

test "samples prints a row for each tick of the cabinet's clock" with scenarios {
  with_scene(sheet_scene + "noise 0\nknock 7 on 2 force 10", () => {
    output = run_command("samples scene --from 7 --to 9").stdout
    rows = output.lines()
    expect rows.size == 501
    expect rows[..3].join(" ")
      == "microseconds,sensor1,sensor2,sensor3,sensor4 7000,0,0,0,0 7004,0,331,0,0"
  })
}

test "a knock rings on its own sensor, and dies away" with scenarios {
  ringing: List<Int> = [
    331, 960, 1544, 1928, 2065, 1966, 1672, 1242, 735, 211, -279, -693, -1001, -1188, -1250, -1194,
    -1039, -809, -532, -238, 45, 294, 490, 621, 684, 679, 615, 503, 359, 199, 38, -108, -229, -317,
    -367, -380, -357, -306, -233, -147, -58, 27, 101, 157, 194, 209, 204, 182, 146, 101, 52, 4, -40,
    -75, -100, -113, -115, -107, -90, -67, -40, -13, 12, 34, 50, 60, 64, 61, 54, 42, 28, 13, -1,
    -14, -24, -31, -35, -35, -32, -26, -19, -11, -3, 5, 11, 16, 19, 19, 18, 16, 12, 8, 3, -1, -5,
    -8, -10, -11, -10, -9, -8, -5, -3, 0, 2, 4, 5, 6, 6, 5, 5, 4, 2, 1, -1, -2, -2, -3, -3, -3, -3,
    -2, -2, -1, 0, 1, 1, 2, 2, 2, 2, 1, 1, 1, 0, 0, -1, -1, -1, -1, -1, -1, -1, 0, 0, 0, 0, 0, 0, 1,
    1,
  ]

  var stdout = csv_header + still_rows(7000, 7104)
  for tick, sample in ringing { stdout.add("{7104 + 4 * tick},0,{sample},0,0\n") }
  stdout.add(still_rows(7708, 8000))
  with_scene(sheet_scene + "noise 0\nknock 7.1 on 2 force 10", () => {
    expect run_command("samples scene --from 7 --to 8") == CommandResult { stdout }
  })
}
