import ./fixtures { cabinet_of, point, sheet }

test "travel times are rounded to the nearest microsecond" {
  expect sheet().travel_time(300, -400) == 500
  expect sheet().travel_time(1, 1) == 1
  expect sheet().travel_time(2, 2) == 3
  expect cabinet_of(4000, 3000, speed: 2000, inset: 0).crossing() == 2500
}

test "the wall includes its edges" {
  expect sheet().has(point(2400, 1200))
  expect not sheet().has(point(2401, 0)) and not sheet().has(point(0, 1201))
}
