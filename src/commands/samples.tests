// `samples`, which prints what the simulated wall's sensors hear.
import server/scenarios { run_command }
import ../fixtures { sheet_scene }
import ./helpers { with_scene }

test "samples prints a row for each tick of the cabinet's clock" with scenarios {
  with_scene(sheet_scene + "noise 0\nknock 7 on 2 force 10", () => {
    output = run_command("samples scene --from 7 --to 9").stdout
    rows = output.lines()
    expect rows.size == 501
    expect rows[..3].join(" ")
      == "microseconds,sensor1,sensor2,sensor3,sensor4 7000,0,0,0,0 7004,0,331,0,0"
  })
}
