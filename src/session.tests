import random
import ./cabinet { sensor_count, silence }
import ./controller { Controller }
import ./detector { Detection }
import ./fixtures { any_acoustics, any_cabinet, any_strike, cabinet_of, moved, sheet }
import ./plain_detector { PlainDetector }
import ./vibration { Wall }

// The plain version of a run, in which every sample is made and heard in turn.
fn plain_verdicts(
  setup: Setup,
  acoustics: Acoustics,
  strikes: [Strike],
  until: Int,
) -> List<Ruling> {
  var wall = Wall(setup.locator.cabinet, acoustics, strikes), block = silence
  var detectors = [PlainDetector(setup.locator.cabinet); sensor_count]
  var controller = Controller(setup.locator, setup.edges, before_game), given = List<Ruling>()
  for millisecond in 0..until / block_micros {
    now = (millisecond + 1) * block_micros
    wall.sample(millisecond, edit block)
    for sensor, edit detector in detectors {
      for sample in block[sensor] {
        onset = detector.step(Int(sample).abs()) else continue
        controller.hear(sensor, Detection { onset, known_at: now })
      }
    }

    while controller.next_verdict(now) is some(ruling) {
      given.push(Ruling { ..ruling, made_at: now })
    }
  }

  given
}

test "skipping what can't be heard changes no verdict" {
  set_time_limit(120s)
  var rng = random.new(each(0..16))
  setup = Setup(any_cabinet(edit rng))
  var rig = Rig(setup)
  for count in [0, 1, 2, 5, 20] {
    acoustics = any_acoustics(edit rng)
    strikes = List
      .filled_by(count, _ => any_strike(edit rng, setup.locator.cabinet, before: 150_000))
      .sorted_by(strike => strike.moment)
    until = rng.between(100, 200) * block_micros

    expect rig.run(acoustics, strikes, until) == plain_verdicts(setup, acoustics, strikes, until)
  }
}

test "a game that's heard in stretches has the verdicts of one controller" {
  set_time_limit(120s)
  var rng = random.new(each(0..12))
  cabinet = any_cabinet(edit rng)
  setup = Setup(cabinet)

  // Some gaps are just long enough to end a stretch.
  var moment = 0
  strikes = List.filled_by(each(0, 70), _ => {
    moment += [rng.below(6000), rng.below(setup.settling()), setup.settling()][rng.below(3)]
    moved(any_strike(edit rng, cabinet, before: 1), to: moment)
  })

  acoustics = Acoustics { noise: rng.below(60) }
  scene = Scene { cabinet, acoustics, balls: 50, targets: [], strikes }
  var rig = Rig(setup)
  whole = rig.run(acoustics, strikes, length(scene))
  expect play(scene).map(call => Ruling { made_at: call.made_at, verdict: call.verdict }) == whole
}

test "the liveliest walls settle between stretches, and between rounds" {
  set_time_limit(120s)
  shape = each(cabinet_of(100, 100, speed: 6000, inset: 0), cabinet_of(590, 100, 100, inset: 0))

  // The faintest echo is an onset, and each gap is just long enough to end a stretch.
  cabinet = Cabinet { ..shape, echo: 100, noise_peak: 0, threshold: 1, tolerance: each(0, 24) }
  (setup, acoustics) = (Setup(cabinet), Acoustics { noise: 0 })
  var rng = random.new(1), rig = Rig(setup)
  strikes = List.filled_by(round_stretches * stretch_strikes + 1, index => {
    moved(any_strike(edit rng, cabinet, before: 1), to: index * setup.settling())
  })

  scene = Scene { cabinet, acoustics, balls: 50, targets: [], strikes }
  whole = rig.run(acoustics, strikes, length(scene))
  expect whole.size >= strikes.size
  expect play(scene).map(call => Ruling { made_at: call.made_at, verdict: call.verdict }) == whole
}

test "noise that keeps every detector busy changes no verdict, wherever a window ends" {
  set_time_limit(120s)
  (setup, acoustics) =
    (Setup(Cabinet { ..sheet(), threshold: 1, tolerance: 1000 }), Acoustics { noise: 5000 })
  var rig = Rig(setup)
  expect rig.run(acoustics, [], 500_000) == plain_verdicts(setup, acoustics, [], 500_000)
}
