// `lights` and `watch`, on a simulated wall and then from recordings.
import server/scenarios { becomes_true, run_command, start_command }
import ../fixtures { sheet_scene }
import ./helpers {
  board, csv_header, losing, record, resting_at, rows_before, still_rows, with_scene,
}

fn lights_of(arguments: Str) -> List<u8> {
  projector = start_command("lights {arguments}")
  expect projector.wait_for_exit(1s) == 0
  projector.stdout_bytes()
}

fn pictures_in(film: [u8]) -> Int { film.utf8_lossy().count("P6\n") }

test "lights writes a picture for each frame that's in the span" with scenarios {
  with_scene(sheet_scene, () => {
    expect run_command("lights scene --from 10 --to 1410").stdout.count("P6\n80 40\n255\n") == 70
    expect run_command("lights scene --from 10 --to 20").stdout == ""
  })
}

test "watch draws each frame over the last, in real time" with scenarios {
  with_scene(sheet_scene, () => {
    start = Clock.monotonic()
    shown = run_command("watch scene --from 10 --to 210").stdout
    expect shown.count("▀") == 10 * 80 * 20 and shown.count("\u{1b}[20A") == 9
    expect 180ms <= Clock.monotonic() - start < 200ms
  })
}

// The lights in a frame that `watch` printed, with # for white, o for amber and . for the night.
fn sketch(shown: Str) -> Text {
  marks = Map.of_pairs([("255;255;255", "#"), ("255;165;16", "o"), ("7;11;30", ".")])
  var text = ""
  for line in shown.lines() {
    var upper = "", lower = ""
    for run in line.trim_suffix("\u{1b}[0m").split_text("\u{1b}[38;2;").list()[1..] {
      (colors, some(blocks)) = run.cut('m') else panic("a run has its colors first")
      (above, some(below)) = colors.cut_text(";48;2;") else panic("a block has two colors")
      upper.add((marks.get(above) else "?").repeat(blocks.char_count()))
      lower.add((marks.get(below) else "?").repeat(blocks.char_count()))
    }

    text.add("{upper}\n{lower}\n")
  }

  text
}

test "on a narrow wall, watch shows the balls below the score, if they fit there" with scenarios {
  (width, top) = each(
    (
      600,
      """
        ...........
        ...........
        ..###......
        ..#.#......
        ..#.#......
        ..#.#......
        ..###......
        ...........
        .....o..ooo
        o.o.oo....o
        .o...o..ooo
        o.o..o..o..
        ....ooo.ooo
        """,
    ),
    (
      500,
      """
        ..........
        ..........
        ..###.....
        ..#.#.....
        ..#.#.....
        ..#.#.....
        ..###.....
        ..........
        ..........
        ..........
        ..........
        ..........
        ..........
        """,
    ),
  )

  right = width - 20
  with_scene("wall {width} 2400\nsensors 20,20 {right},20 20,2380 {right},2380\nballs 12", () => {
    dark_row = "{top.lines()[0]}\n"
    expect sketch(run_command("watch scene --to 20").stdout) == "{top}\n" + dark_row.repeat(31)
  })
}

test "a game's own samples give its lights, in any span" with scenarios {
  set_time_limit(120s)
  script = "throw 5 at 200,300 force 40\nknock 38 on 2 force 30\nthrow 70 at 500,500 force 90"
  with_scene(board() + script, () => {
    _ = record(board() + script, 100)
    expect lights_of("scene --recording heard.csv") == lights_of("scene --to 100")
    for span in ["--from 30 --to 61", "--from 80 --to 900", "--from 41 --to 60", "--to 0"] {
      expect lights_of("scene --recording heard.csv {span}") == lights_of("scene {span}")
    }

    expect run_command("watch scene --recording heard.csv") == run_command("watch scene --to 100")
  })
}

test "the lights end 4 us after the last row, or at a wrong one" with scenarios {
  (end, frames) = each((0, 0), (4, 1), (20_000, 1), (20_004, 2))
  with_scene(sheet_scene + "balls 3", () => {
    rows = rows_before(record(sheet_scene, 21), end)
    scenarios.write_file("heard.csv", "{rows}\n")
    expect pictures_in(lights_of("scene --recording heard.csv")) == frames

    scenarios.write_file("heard.csv", "{rows}\noops\n")
    failed = run_command("lights scene --recording heard.csv --to 100")
    expect failed.exit_code == 1 and failed.stdout.count("P6\n") == frames
    expect failed.stderr.contains("heard.csv: line {end / 4 + 2}:")
  })
}

test "each frame is written while the recording is still coming, until --to" with scenarios {
  (command, mark, marks) = each(("lights", "P6\n", 1), ("watch", "▀", 80 * 20))
  with_scene(sheet_scene + "balls 3", () => {
    heard = record(sheet_scene, 42)
    shower = start_command("{command} scene --recording - --to 41")
    var sent = 0
    for frame in 0..3 {
      end = rows_before(heard, frame * 20_000 + 1000).size
      shower.type_text(heard[sent..end])
      sent = end
      expect becomes_true(1s, () => {
        shower.stdout_bytes().utf8_lossy().count(mark) == (frame + 1) * marks
      })
    }

    shower.type_text("\n")
    expect shower.wait_for_exit(1s) == 0
  })
}

test "watch doesn't run ahead of real time through a recording" with scenarios {
  with_scene(sheet_scene + "balls 3", () => {
    _ = record(sheet_scene, 101)
    start = Clock.monotonic()
    shown = run_command("watch scene --recording heard.csv --from 30").stdout
    expect shown.count("▀") == 4 * 80 * 20
    expect 60ms <= Clock.monotonic() - start < 80ms
  })
}

test "the lights are the same, wherever the sensors rest" with scenarios {
  script = "throw 6 at 220,300 force 8"
  with_scene(board() + script, () => {
    heard = resting_at([300, 300, 300, 300], record(board() + script, 21))
    scenarios.write_file("heard.csv", heard)
    expect lights_of("scene --recording heard.csv") == lights_of("scene --to 21")
    expect run_command("watch scene --recording heard.csv") == run_command("watch scene --to 21")
  })
}

test "the lights have all their frames through a gap, in any span" with scenarios {
  set_time_limit(120s)
  script = "throw 5 at 200,300 force 40\nthrow 75 at 500,500 force 90"
  with_scene(board() + script, () => {
    scenarios.write_file("heard.csv", losing([(7500, 70_000)], record(board() + script, 81)))
    expect lights_of("scene --recording heard.csv") == lights_of("scene --to 81")
    for span in ["--to 41", "--from 30 --to 200"] {
      expect lights_of("scene --recording heard.csv {span}") == lights_of("scene {span}")
    }

    expect run_command("watch scene --recording heard.csv") == run_command("watch scene --to 81")
  })
}

test "the frames that fell due in a gap are written once the next row has come" with scenarios {
  (command, mark, marks) = each(("lights", "P6\n", 1), ("watch", "▀", 80 * 20))
  with_scene(sheet_scene + "balls 3", () => {
    shower = start_command("{command} scene --recording -")
    shower.type_text(csv_header + still_rows(0, 4) + still_rows(60_000, 60_004))
    expect becomes_true(1s, () => shower.stdout_bytes().utf8_lossy().count(mark) == 4 * marks)
    shower.close_input()
    expect shower.wait_for_exit(1s) == 0
  })
}
