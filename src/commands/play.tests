// `play`, on a simulated wall.
import server/scenarios { run_command }
import ../fixtures { sheet_scene }
import ./helpers { bull_scene, inset_scene, jolt, played, with_scene }

test "a scene with no throws scores nothing" with scenarios {
  with_scene(sheet_scene + "balls 3", () => {
    totals = "\nScore 0. Thrown 0, located 0, free throws 0, balls left 3.\n"
    expect run_command("play scene").stdout.ends_with(totals)
  })
}

test "a hit is judged at its impact, and not when it's heard or resolved" with scenarios {
  // The dart goes 100 mm a millisecond, and passes the center 10 ms into each lap. The second ball
  // strikes so as to be heard just then, and the third so as to be resolved just then.
  lines = """
    target dart worth 7 radius 30 lap 40 path 200,600 2200,600
    throw 10 at 1200,600 force 60
    throw 408.7 at 1200,600 force 60
    throw 803 at 1200,600 force 60
    """
  with_scene(sheet_scene + lines, () => {
    expect played() == [
      "10.002 1198,599 2 4 6.998 7 2 dart +7",
      "408.702 1198,599 2 4 7.298 7 1 miss",
      "803.002 1198,599 2 4 6.998 7 0 miss",
      "Score 7. Thrown 3, located 3, free throws 0, balls left 0.",
    ]
  })
}

test "of overlapping targets, a hit earns the most valuable, and of equals the first"
    with scenarios {
  lines = """
    target barn worth 5 radius 500 at 1200,600
    target left worth 50 radius 100 at 1150,600
    target right worth 50 radius 100 at 1250,600
    target dart worth 200 radius 30 lap 40 path 200,600 2200,600
    throw 120 at 1200,600 force 60
    throw 210 at 1200,600 force 60
    throw 320 at 1320,600 force 60
    throw 400 at 1200,900 force 60
    throw 520 at 2200,200 force 60
    """
  with_scene(sheet_scene + lines, () => {
    expect played() == [
      "120.002 1198,599 2 4 6.998 50 4 left +50",
      "210.002 1198,599 2 4 6.998 250 3 dart +200",
      "320.001 1320,599 1 1 6.999 300 2 right +50",
      "400.002 1202,899 2 4 6.998 305 1 barn +5",
      "520.001 2201,198 2 2 5.999 305 0 miss",
      "Score 305. Thrown 5, located 5, free throws 0, balls left 0.",
    ]
  })
}

test "a faint throw is a free throw if some sensors hear it, and no call if none does"
    with scenarios {
  lines = """
    target barn worth 5 radius 9000 at 0,0
    throw 100 at 100,100 force 3
    throw 200 at 1200,600 force 1
    throw 300 at 100,100 force 50
    """
  with_scene(sheet_scene + lines, () => {
    expect played() == [
      "100.077 - - - 5.923 0 3 free throw",
      "300.003 101,100 1 2 5.997 5 2 barn +5",
      "Score 5. Thrown 3, located 1, free throws 1, balls left 2.",
    ]
  })
}

test "a free throw scores nothing and saves the ball, until the game is over" with scenarios {
  lines = """
    balls 1
    target barn worth 5 radius 9000 at 0,0
    throw 100 at 100,100 force 3
    knock 200 on 1 force 50
    throw 300 at 100,100 force 50
    throw 400 at 100,100 force 50
    knock 500 on 1 force 50
    """
  with_scene(sheet_scene + lines, () => {
    expect played() == [
      "100.077 - - - 5.923 0 1 free throw",
      "200.001 - - - 5.999 0 1 free throw",
      "300.003 101,100 1 2 5.997 5 0 barn +5",
      "400.002 101,100 1 2 5.998 5 0 game over",
      "500.001 - - - 5.999 5 0 game over",
      "Score 5. Thrown 3, located 2, free throws 2, balls left 0.",
    ]
  })
}

test "a ball on a dead wall, or a soft one, scores without echoes" with scenarios {
  (lines, call) = each(
    ("echo 0\nthrow 100 at 1200,600 force 100", "100.002 1198,599 2 4 6.998 100 2 bull +100"),
    ("throw 100 at 1200,600 force 6", "100.009 1202,601 2 6 6.991 100 2 bull +100"),
  )

  with_scene(bull_scene + "balls 3\n" + lines, () => {
    expect played() == [call, "Score 100. Thrown 1, located 1, free throws 0, balls left 2."]
  })
}

test "with weak echoes, a firm ball is one hit and no free throw" with scenarios {
  (noise, place, force, line) = each(
    (40, "2250,730", 60, "8.003 2248,730 2 2 5.997 100 2 bull +100"),
    (4, "1074,706", 99, "7.999 1076,704 3 5 7.001 100 2 bull +100"),
  )

  scene = inset_scene + """
    echo 10
    noise {noise}
    balls 3
    target bull worth 100 radius 100 at {place}
    throw 8 at {place} force {force}
    """
  with_scene(scene, () => {
    expect played() == [line, "Score 100. Thrown 1, located 1, free throws 0, balls left 2."]
  })
}

test "a jolt is a free throw, and a ball at the same place scores" with scenarios {
  knocks = jolt(["100", "100", "100", "100"])
  with_scene(bull_scene + "balls 3\nthrow 1000 at 1200,600 force 100\n" + knocks, () => {
    expect played() == [
      "100.001 - - - 5.999 0 3 free throw",
      "1000.002 1198,599 2 4 6.998 100 2 bull +100",
      "Score 100. Thrown 1, located 1, free throws 1, balls left 2.",
    ]
  })
}

test "a jolt that's timed like a ball off the center uses no ball" with scenarios {
  scene = bull_scene + "balls 3\n" + jolt(["101.597", "101.441", "101.275", "101.042"])
  with_scene(scene, () => {
    expect played() == [
      "101.041 - - - 5.959 0 3 free throw",
      "Score 0. Thrown 0, located 0, free throws 1, balls left 3.",
    ]
  })
}

// A loose sensor, which is knocked every 6 ms from 100 ms on.
fn rattle(until: Int) -> Text {
  var lines = ""
  for time in 100..=until by 6 { lines.add("knock {time} on 2 force 10\n") }
  lines
}

test "a long rattle earns a free throw every half second" with scenarios {
  throws = "balls 3\nthrow 900 at 1200,600 force 60\nthrow 1500 at 1200,600 force 60\n"
  with_scene(bull_scene + throws + rattle(until: 1300), () => {
    expect played() == [
      "100.002 - - - 5.998 0 3 free throw",
      "604.002 - - - 5.998 0 3 free throw",
      "1108.002 - - - 5.998 0 3 free throw",
      "1500.002 1198,599 2 4 6.998 100 2 bull +100",
      "Score 100. Thrown 2, located 1, free throws 3, balls left 2.",
    ]
  })
}

test "a rattle of just under half a second earns one free throw" with scenarios {
  scene = bull_scene + "balls 3\nthrow 700 at 1200,600 force 60\n" + rattle(until: 598)
  with_scene(scene, () => {
    expect played() == [
      "100.002 - - - 5.998 0 3 free throw",
      "700.002 1198,599 2 4 6.998 100 2 bull +100",
      "Score 100. Thrown 1, located 1, free throws 1, balls left 2.",
    ]
  })
}

test "a repeated free throw doesn't keep the cabinet from listening again" with scenarios {
  scene = bull_scene + "balls 3\nthrow 611 at 1200,600 force 60\n" + rattle(until: 604)
  with_scene(scene, () => {
    expect played() == [
      "100.002 - - - 5.998 0 3 free throw",
      "604.002 - - - 5.998 0 3 free throw",
      "611.002 1198,599 2 4 6.998 100 2 bull +100",
      "Score 100. Thrown 1, located 1, free throws 2, balls left 2.",
    ]
  })
}

test "with no balls left, a long rattle repeats that the game is over" with scenarios {
  with_scene(bull_scene + "balls 1\nthrow 20 at 1200,600 force 60\n" + rattle(until: 700), () => {
    expect played() == [
      "20.002 1198,599 2 4 6.998 100 0 bull +100",
      "100.002 - - - 5.998 100 0 game over",
      "604.002 - - - 5.998 100 0 game over",
      "Score 100. Thrown 1, located 1, free throws 0, balls left 0.",
    ]
  })
}
