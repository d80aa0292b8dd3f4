import ./cabinet { Cabinet }
import ./fixtures { ball, recording, rows_of, sheet }
import ./plain_detector { PlainDetector }
import ./vibration { Acoustics, Force, Strike, Wall }

fn record(acoustics: Acoustics, strikes: [Strike], echo: Int = 50) -> List<i16> {
  recording(Wall(Cabinet { ..sheet(), echo }, acoustics, strikes), sensor: 0, milliseconds: 16)
}

fn onsets_in(samples: [i16]) -> List<Onset> {
  var detector = Detector(threshold: 200), onsets = List<Onset>()
  for row in rows_of(samples) {
    Detection { onset, known_at } = detector.hear(row) else continue
    expect known_at - block_micros < onset.time + max_latency
    onsets.push(onset)
  }

  onsets
}

test "one wave makes one onset, at nearly the same time however loud it is" (delay: u8) {
  // At a force of 4 this wave's crest is level with the trigger, and noise decides if it's heard.
  for force in [6, 10, 30, 100] {
    // The wave arrives near the end of a block, or just after it.
    onsets = onsets_in(record(Acoustics {}, [ball(1300 + Int(delay), 350, 450, force)], echo: 0))
    expect onsets.size == 1
    expect onsets[0].time - (1800 + Int(delay)) is -4..=12
  }
}

test "an echo is an onset of its own, and a fainter one" {
  // The direct path is 400 mm, and the one by the bottom edge is 1900 mm.
  onsets = onsets_in(record(Acoustics {}, [ball(0, 50, 450)]))
  expect onsets[0].time is 400..=404 and onsets[1].time is 1900..=1908
  expect onsets[0].peak > 3 * onsets[1].peak
}

test "noise alone makes no onset" (seed: Int) {
  expect onsets_in(record(Acoustics { seed }, [])).is_empty()
}

test "a row at a time is the same as a sample at a time" (spikes: List<(u16, i16)>, noise: u8) {
  var samples = record(Acoustics { noise: noise / 3 }, [])
  for (at, height) in spikes { samples[Int(at) % samples.size] = height }

  var plain = PlainDetector(threshold: 200)
  expect onsets_in(samples) == samples.filter_map(sample => plain.step(Int(sample).abs()))
}
