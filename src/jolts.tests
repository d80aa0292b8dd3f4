import random
import ./fixtures { any_layout, any_place, point }
import ./plain_detector { plain_onsets }
import ./vibration { Acoustics, Strike }

test "each echo that's called sure has an onset of its own, on any wall" {
  set_time_limit(120s)
  var rng = random.new(1), sure = 0
  for seed in 0..800 {
    acoustics = Acoustics { noise: [0, 40, rng.below(200)][rng.below(3)], seed }
    layout = any_layout(edit rng, acoustics)
    cabinet = Cabinet { ..layout, threshold: layout.noise_peak + rng.between(1, 600) }
    place = any_place(edit rng, cabinet)
    heard = plain_onsets(cabinet, acoustics, Strike(1000, :ball(place), rng.between(1, 100)))
    if heard.any(onsets => onsets.first()?.follows_stir != false) { continue }

    center = point(max(place.x - rng.below(20), 0), max(place.y - rng.below(20), 0))
    spot = Spot { cabinet, center, radius: center.squared_distance(place).isqrt() + 2 }
    direct = [heard[0][0], heard[1][0], heard[2][0], heard[3][0]]
    slack = spot.micros(4 * spot.radius) + max_rise
    _ = spot.lacks_sure_echo(direct, (sensor, soonest, _) => {
      sure += 1

      // A fainter echo may have started the onset just before.
      expect heard[sensor][1..].any(onset => soonest - max_latency <= onset.time <= soonest + slack)
      false
    })
  }

  expect sure >= 1000
}
