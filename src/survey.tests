import ./fixtures { cabinet_of, point, sheet }

test "a sheet of plywood locates every firm throw to a few millimeters" {
  survey = measure(sheet(), Acoustics {}, force: 50, throws: 2)
  overall = survey.overall()
  expect (survey.columns, survey.rows) == (20, 10)
  expect overall.thrown == 400 and overall.located == 400
  expect overall.mean_error() is some(mean) and 0.5 < mean < 3.0
  expect overall.worst_error < 10.0
}

test "the survey shows where badly placed sensors are blind" {
  sensors = [point(900, 400), point(1500, 400), point(900, 800), point(1500, 800)]
  survey = measure(Cabinet { ..sheet(), sensors, echo: 0 }, Acoustics {}, force: 50, throws: 4)
  (corner, center) = (survey.squares[0], survey.squares[5 * 20 + 10])
  expect corner.worst_error > 5.0 * center.worst_error
}

test "throws that nobody hears have no error to report" {
  deaf = Cabinet { ..cabinet_of(100, 3000, speed: 1000, inset: 0), threshold: 9000 }
  survey = measure(deaf, Acoustics {}, force: 1, throws: 1)
  expect survey.summary() == "Located 0 of 20 throws of force 1."
}

test "a threshold that the noise hardly ever passes loses no throws" {
  survey = measure(Cabinet { ..sheet(), threshold: 110 }, Acoustics {}, force: 50, throws: 1)
  expect survey.overall().located == 200
}
