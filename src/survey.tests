import ./fixtures { any_place, cabinet_of, point, sheet }

test "a sheet of plywood locates every firm throw to a few millimeters" {
  survey = measure(sheet(), Acoustics {}, force: 50, throws: 2)
  overall = survey.overall()
  expect (survey.columns, survey.rows) == (20, 10)
  expect overall.thrown == 400 and overall.located == 400
  expect overall.mean_error() is some(mean) and 0.5 < mean < 3.0
  expect overall.worst_error < 10.0
}

test "the survey shows where badly placed sensors are blind" {
  sensors = [point(900, 400), point(1500, 400), point(900, 800), point(1500, 800)]
  survey = measure(Cabinet { ..sheet(), sensors, echo: 0 }, Acoustics {}, force: 50, throws: 4)
  (corner, center) = (survey.squares[0], survey.squares[5 * 20 + 10])
  expect corner.worst_error > 5.0 * center.worst_error
}

test "throws that nobody hears have no error to report" {
  deaf = Cabinet { ..cabinet_of(100, 3000, speed: 1000, inset: 0), threshold: 9000 }
  survey = measure(deaf, Acoustics {}, force: 1, throws: 1)
  expect survey.summary() == "Located 0 of 20 throws of force 1."
}

test "a threshold that the noise hardly ever passes loses no throws" {
  survey = measure(Cabinet { ..sheet(), threshold: 110 }, Acoustics {}, force: 50, throws: 1)
  expect survey.overall().located == 200
}

test "a survey locates as many throws as a game does, whatever the threshold" {
  set_time_limit(120s)
  cabinet = Cabinet { ..sheet(), threshold: each(70, 80, 90, 100, 200, 900) }
  surveyed = measure(cabinet, Acoustics {}, force: 30, throws: 1).overall()

  setup = Setup(cabinet)
  var rng = random.new(1), rig = Rig(setup)
  strikes = List.filled_by(surveyed.thrown, index => {
    Strike((index + 1) * 150_000, :ball(any_place(edit rng, cabinet)), force: 30)
  })

  rulings = rig.run(Acoustics {}, strikes, until: (strikes.size + 1) * 150_000)
  played = rulings.count(ruling => ruling.verdict is :hit(_))

  // These are two samples, so they may differ by three standard deviations.
  both = surveyed.located + played
  variance = both * (2 * strikes.size - both) / (2 * strikes.size)
  expect (surveyed.located - played).pow(2) <= 9 * max(variance, 1)
}
