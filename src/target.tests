import ./fixtures { point }

fn disc(points: Int, take path: List<Point>) -> Target {
  Target { name: "disc", points, radius: 50, lap: 1200, path }
}

fn impact(x: Int, y: Int, moment: Int) -> Impact {
  Impact { place: point(x, y), moment, misfit: 0 }
}

test "a target goes round its path, before the clock starts too" {
  triangle = disc(1, [point(0, 0), point(400, 0), point(400, 800)])
  lap_start = each(-1200, 0, 1200, 86_400_000_000)
  places = [0, 100, 400, 600, 800, 1100].map(time => "{triangle.center_at(lap_start + time)}")
  expect places.join(" ") == "0,0 100,0 400,0 400,400 400,800 100,200"
}

test "a target with one waypoint stands still" (place: Point, moment: Int) {
  expect disc(1, [place]).center_at(moment) == place
}

test "a hit counts up to the rim, where the target was at that moment" {
  targets = [disc(1, [point(0, 0), point(600, 0)])]
  expect best_struck(targets, impact(330, 40, moment: 300)) == 0
  expect best_struck(targets, impact(330, 41, moment: 300)) is none
  expect best_struck(targets, impact(330, 40, moment: 299)) is none
  expect best_struck([], impact(330, 40, moment: 300)) is none
}

test "of overlapping targets the most valuable counts, and of equals the first" {
  (here, there) = (point(100, 100), point(900, 900))
  targets = [disc(5, [here]), disc(99, [there]), disc(20, [here]), disc(20, [here])]
  expect best_struck(targets, impact(100, 100, moment: 0)) == 2
}
