// `map`, which prints how accurately the cabinet locates hits.
import server/scenarios { CommandResult, run_command }
import ../fixtures { sheet_scene }
import ./helpers { with_scene }

test "map prints each square's mean error, and marks those that lost soft throws" with scenarios {
  stdout = """
    Mean error in mm (* some throws weren't located, - none was)

     13*  5*  3*  4   3   2   4   4   4   3   6   4   4   5   4   4   4*  2*  4* 13
      4*  4*  3   3   2*  2   2   2   3   3   5   3   3   4*  3   3   4   2*  3*  5*
      8*  6   3   4   2   3   3   2   3   3   3   4   3   2   3   2*  3*  3*  5*  3*
      7*  5*  2   4   2   3   1   3*  2   1   1   3   3   2   4   2   4   2   4*  4*
      5*  2*  5*  3*  3   2   2   2   2   3   2   2   2   2   3   2   3   4   4*  5*
      9*  5*  5*  3*  2   3   2   2   1   3   3   2   3   1   2   1   3   3*  5*  7*
      7*  3   4*  2   2   2   3   2   2   1   2   2   2   2   3   2   4   3   6*  -
      8*  3*  3*  4   2*  2   3   4   2   3   2   3   3   2   1   3*  5*  5*  6   9*
      5*  4*  3   3*  3   3   2   2   3*  2   3   2   2   2*  3   5   3*  3*  1*  4*
      8*  3   2*  2   4   3   2   3   2   2   3   3   3   3   2   4   2*  4   2*  4*

    Located 705 of 800 throws of force 9. Mean error 3.2 mm, worst 22.6 mm.

    """
  with_scene(sheet_scene, () => {
    expect run_command("map scene --force 9 --throws 4") == CommandResult { stdout }
  })
}
