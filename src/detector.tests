import random
import ./cabinet { Cabinet }
import ./fixtures { ball, recording, rows_of, sheet }
import ./plain_detector { PlainDetector }
import ./vibration { Acoustics, Force, Strike, Wall }

fn record(acoustics: Acoustics, strikes: [Strike], echo: Int = 50) -> List<i16> {
  recording(Wall(Cabinet { ..sheet(), echo }, acoustics, strikes), sensor: 0, milliseconds: 16)
}

fn onsets_in(samples: [i16], cabinet: Cabinet = sheet()) -> List<Onset> {
  var detector = Detector(cabinet.sensitivity()), onsets = List<Onset>()
  for row in rows_of(samples) {
    Detection { onset, known_at } = detector.hear(row) else continue
    expect known_at - block_micros < onset.time + max_latency
    onsets.push(onset)
  }

  onsets
}

test "one wave makes one onset, at nearly the same time however loud it is" (delay: u8) {
  // At a force of 4 this wave's crest is level with the trigger, and noise decides if it's heard.
  for force in [6, 10, 30, 100] {
    // The wave arrives near the end of a block, or just after it.
    onsets = onsets_in(record(Acoustics {}, [ball(1300 + Int(delay), 350, 450, force)], echo: 0))
    expect onsets.size == 1
    expect onsets[0].time - (1800 + Int(delay)) is -4..=12
  }
}

test "an echo is an onset of its own, and a fainter one" {
  // The direct path is 400 mm, and the one by the bottom edge is 1900 mm.
  onsets = onsets_in(record(Acoustics {}, [ball(0, 50, 450)]))
  expect onsets[0].time is 400..=404 and onsets[1].time is 1900..=1908
  expect onsets[0].peak > 3 * onsets[1].peak
}

test "noise alone makes no onset" (seed: Int) {
  expect onsets_in(record(Acoustics { seed }, [])).is_empty()
}

test "a row at a time is the same as a sample at a time" (spikes: List<(u16, i16)>, noise: u8) {
  var samples = record(Acoustics { noise: noise / 3 }, [])
  for (at, height) in spikes { samples[Int(at) % samples.size] = height }

  var plain = PlainDetector(sheet())
  expect onsets_in(samples) == samples.filter_map(sample => plain.step(Int(sample).abs()))
}

test "an onset that's known within a row is given by a glimpse of it, and only once" {
  // The block ends half way through row 62, and this onset's last sample is the block's.
  var samples = List.filled(64 * row_samples, i16(0))
  (samples[968], samples[999]) = (1000, 2000)
  rows = rows_of(samples)
  var detector = Detector(sheet().sensitivity())
  for row in rows[..62] { expect detector.hear(row) is none }
  expect detector.glimpse(rows[62], until: 3996) is none
  expect detector.glimpse(rows[62], until: 4000)?.onset == onsets_in(samples)[0]
  expect detector.glimpse(rows[62], until: 4004) is none
  expect rows[62..].all(row => detector.hear(row) is none)
}

// A sample of `height` comes some samples before an onset, over a hum that raises the trigger.
fn follows_stir(height: i16, before: Size, noise_peak: Magnitude = 138) -> Bool {
  var samples = List.filled(640, i16(30))
  (samples[500 - before], samples[500]) = (height, 1000)
  [onset] = onsets_in(samples, Cabinet { ..sheet(), noise_peak }) else panic("there's one onset")
  onset.follows_stir
}

test "an onset says whether a fainter wave came just before it" {
  expect follows_stir(201, before: 20) and not follows_stir(200, before: 20)
  expect follows_stir(201, before: 8) and not follows_stir(201, before: 6)
  expect follows_stir(201, before: 256) and not follows_stir(201, before: 257)
  expect not follows_stir(220, before: 20, noise_peak: 220)
}

test "rows and samples agree near the threshold, and at full scale" (seed: Int) {
  var rng = random.new(seed)
  threshold = [1, 200, 20_000][rng.below(3)]
  cabinet = Cabinet { ..sheet(), threshold, noise_peak: rng.below(400) }
  (density, highest) = ([0.005, 0.05, 1.0][rng.below(3)], [2 * threshold, 65_536][rng.below(2)])
  samples = List.filled_by(2048, _ => {
    most = if rng.chance(density) { highest } else { threshold / 3 }
    i16(rng.between(-most, most).clamp(-32_768, 32_767))
  })

  var plain = PlainDetector(cabinet)
  expect onsets_in(samples, cabinet) == samples.filter_map(sample => plain.step(Int(sample).abs()))
}
