import sim
import ./cabinet { silence }
import ./fixtures { any_cabinet, any_strike, ball, knock, moved, recording, sheet }

fn heard(strikes: [Strike], sensor: Int, echo: Int) -> List<i16> {
  recording(
    Wall(Cabinet { ..sheet(), echo }, Acoustics { noise: 0 }, strikes),
    sensor,
    milliseconds: 8,
  )
}

fn peak(samples: [i16]) -> Int { samples.map(sample => Int(sample).abs()).max() else 0 }

test "a wave arrives after its travel time, and is weaker farther off" {
  // The ball is 500 mm from the first sensor, and 2040 mm from the second.
  strikes = [ball(1000, 350, 450)]
  (near, far) = (heard(strikes, sensor: 0, echo: 0), heard(strikes, sensor: 1, echo: 0))
  expect near.find_where(sample => sample != 0) == 1500 / 4 + 1
  expect far.find_where(sample => sample != 0) == 3040 / 4 + 1
  expect peak(near) > 2 * peak(far)
}

test "the bottom edge sends an echo back" {
  // The path is 750 mm down and 1150 mm up again.
  strikes = [ball(0, 50, 450)]
  expect heard(strikes, sensor: 0, echo: 50)[400..].find_where(sample => sample != 0) == 76
  expect peak(heard(strikes, sensor: 0, echo: 0)[400..]) == 0
}

test "only one sensor hears a knock, and many at once clip" {
  knocks = List.filled(9, knock(990, sensor: 2))
  expect peak(heard(knocks, sensor: 0, echo: 50)) == 0
  loud = heard(knocks, sensor: 2, echo: 50)
  expect loud.max() == 32_767 and loud.min() == -32_768
}

test "the order of a script doesn't matter" {
  strikes = [ball(3000, 100, 200), knock(10, sensor: 0), ball(1000, 900, 900)]
  expect heard(strikes, sensor: 0, echo: 50) == heard(strikes.reversed(), sensor: 0, echo: 50)
}

test "noise has the deviation that was asked for, and differs by seed and sensor" {
  wall = Wall(sheet(), Acoustics { noise: 100 }, [])
  samples = recording(wall, sensor: 0, milliseconds: 100)
  expect (samples.sum(sample => Int(sample)) / samples.size).abs() <= 1
  expect (samples.sum(sample => Int(sample).pow(2)) / samples.size).isqrt() is 98..=101
  expect samples != recording(wall, sensor: 1, milliseconds: 100)
  expect samples != recording(Wall(sheet(), Acoustics { noise: 100, seed: 2 }, []), 0, 100)
}

test "skipping ahead gives the same samples" {
  var wall = Wall(sheet(), Acoustics {}, [ball(500, 2000, 900)]), block = silence
  whole = recording(wall, sensor: 0, milliseconds: 4)
  wall.sample(3, edit block)
  expect block[0][..] == whole[750..]
}

fn bytes_to_sample(take wall: Wall, millisecond: Size) -> Int {
  var block = silence
  sim.bytes_allocated(() => wall.sample(millisecond, edit block))
}

test "skipping a thousand throws takes under a megabyte" {
  strikes = List.filled_by(1000, second => ball(second * 1_000_000, 700, 400))
  expect bytes_to_sample(Wall(sheet(), Acoustics {}, strikes), 999_001) < 1_000_000
}

test "strikes that have died away take no memory, however many there were" (seed: Int, count: u8) {
  var rng = random.new(seed)
  cabinet = any_cabinet(edit rng)
  past = List.filled_by(count, _ => any_strike(edit rng, cabinet, before: 900_000))
  latest = moved(any_strike(edit rng, cabinet, before: 1), to: 999_000)
  expect bytes_to_sample(Wall(cabinet, Acoustics {}, past + [latest]), 1000)
    == bytes_to_sample(Wall(cabinet, Acoustics {}, [latest]), 1000)
}
