import ./cabinet { row_samples }
import ./fixtures {
  ball, batches_of, map_four, resting_at, rows_of, sheet, simulated_batches, tapping_of,
}
import ./plain_detector { plain_onsets }
import ./vibration { Acoustics, Wall }

// Silence, but for these samples, which are each a sensor, a time and a height.
fn clicks(until: Int, samples: [(Int, Int, Int)]) -> List<Batch> {
  var heard: [List<i16>; 4] = [List.filled((until / 4).round_up(row_samples), i16(0)); 4]
  for (sensor, time, height) in samples { heard[sensor][time / 4] = i16(height) }
  batches_of(map_four(heard, one => rows_of(one)), until)
}

test "the noise is the root mean square of the noisiest sensor's first 5 ms, about its mean" {
  // One sample in 1250 has a root mean square of 10.5 if it's 371.4.
  (height, noise) = each((371, 10), (-372, 11))
  batches = clicks(6000, [(0, 0, 300), (2, 4996, height), (1, 5000, 9000)])
  levels = each([0, 0, 0, 0], [-32_768, 300, 32_000, 32_767])
  expect tapping_of(resting_at(levels, batches), sheet(), wanted: 0).noise == noise
}

test "a recording of under 5 ms has the noise of what there is" {
  expect tapping_of(clicks(16, [(3, 4, 100)]), sheet(), wanted: 0).noise == 43
  expect tapping_of([], sheet(), wanted: 1) == Tapping { noise: 0, count: 0, taps: [], until: 0 }
}

test "an onset begins a tap if it follows 15 ms with none on any sensor" {
  (gap, count) = each((14_996, 1), (15_000, 2))
  batches = clicks(50_000, [(0, 6000, 900), (1, 20_000, 900), (0, 20_000 + gap, 900)])
  expect tapping_of(batches, sheet(), wanted: 2).count == count
}

test "onsets are taken in order of time, whichever sensor reports first" {
  time = each(0..16) * 4 + 6000
  batches = clicks(22_000, [(0, time, 900), (3, time + 14_996, 900), (1, time + 15_000, 900)])
  expect tapping_of(batches, sheet(), wanted: 2).count == 1
}

test "a tap has each sensor's onsets, and the rows from just before the first" {
  strike = ball(8000, 300, 200)
  batches = simulated_batches(Wall(sheet(), Acoustics {}, [strike]), until: 40_000)
  [tap] = tapping_of(batches, sheet(), wanted: 1).taps else panic("there's one tap")
  for sensor, onsets in plain_onsets(sheet(), Acoustics {}, strike) {
    own = tap.onsets.filter(heard => heard.sensor == sensor).map(heard => heard.detection.onset)
    expect tap.firsts[sensor] == onsets[0] and own[..onsets.size] == onsets
  }

  expect tap.start - 512 < tap.first_row * row_micros < tap.start
  expect tap.energies
    == batches[tap.first_row..][..tap_rows].map(batch => map_four(batch.rows, row => energy(row)))
}

test "a row's energy is about its sensor's level, and is unknown if a sample may have been clipped" {
  (level, height, expected) = each(
    (30_000, 2766, some(2766 * 2766)),
    (30_000, 2767, none),
    (-30_000, -2768, none),
    (-30_000, 32_767, none),
  )

  batches = resting_at([level, 0, 0, 0], clicks(8000, [(0, 6400, height)]))
  [tap] = tapping_of(batches, sheet(), wanted: 1).taps else panic("there's one tap")
  expect tap.energies[100 - tap.first_row][0] == expected
}

test "taps beyond those that are wanted are only counted, and an endless one is cut short" {
  rattle = List.filled_by(60, at => (0, 6000 + at * 5000, 900))
  batches = clicks(400_000, rattle + [(1, 302_000, 900), (2, 350_000, 900), (2, 380_000, 900)])
  tapping = tapping_of(batches, sheet(), wanted: 1)
  [tap] = tapping.taps else panic("one tap is wanted")
  expect tapping.count == 3 and tap.drags_on() and tap.onsets.size == 41
  expect tap.firsts.map(first => first is not none) == [true, true, false, false]
}
