import ./fixtures { point, sheet }

// From here to the first sensor it's 400 mm, or 1900 by the bottom edge, or 4717 by the right one.
fn near_left_edge() -> Echoes {
  direct = [
    Onset { time: 400, peak: 6000 },
    Onset { time: 2335, peak: 2000 },
    Onset { time: 700, peak: 4000 },
    Onset { time: 2404, peak: 2000 },
  ]
  Echoes(sheet(), Impact { place: point(50, 450), moment: 0, misfit: 0 }, direct)
}

fn is_echo_at(time: Int, peak: Int) -> Bool { near_left_edge().include(0, Onset { time, peak }) }
fn is_witness_at(time: Int) -> Bool { near_left_edge().is_witness(0, Onset { time, peak: 500 }) }

test "an echo is due, and no louder than an edge could make it" {
  expect is_echo_at(1900, peak: 1000) and is_echo_at(2050, peak: 1000)
  expect not is_echo_at(1900, peak: 9000)
  expect not is_echo_at(1300, peak: 1000) and not is_echo_at(-400, peak: 1000)
}

test "each bounce makes an echo fainter, until there are none" {
  // This one has been to the right edge twice.
  expect is_echo_at(9510, peak: 300)
  expect not is_echo_at(9510, peak: 2000)
  expect not is_echo_at(86_400_000_000, peak: 1)
}

test "a witness has to be on time" {
  expect is_witness_at(1900) and is_witness_at(4717)
  expect not is_witness_at(1950) and not is_witness_at(400)
}
