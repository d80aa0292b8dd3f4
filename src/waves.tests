import random
import ./fixtures { any_cabinet, any_strike, sheet }

test "the estimate of fading is well within its doubt" {
  var distance = F32(0)
  while distance < 65_000.0 {
    ratio = F64(fading(distance)) / faded(1.0, F64(distance))

    // The rest of the doubt is for the distance's own error, and the products after this.
    expect (ratio - 1.0).abs() < 0.4 * F64(height_doubt)
    distance += 0.37
  }
}

test "a bin's share covers every swing that can fall in it" {
  for micros, ring in ringing {
    for age in micros >> bin_shift..=(micros + (1 << bin_shift) - 1) >> bin_shift {
      expect ring.abs() * (if age < 2 { 1.0 } else { 2.0 }) < F64(bin_shares[age])
    }
  }

  expect bin_shares[1] * rounding_weight > 0.5
}

test "the sums are the plain model's, and the rest are quiet" (seed: Int) {
  var rng = random.new(seed), mixer = Mixer()
  mirrors = Mirrors(any_cabinet(edit rng))
  for sensor in 0..4 {
    strikes = List.filled_by(rng.below(4), _ => any_strike(edit rng, mirrors.cabinet, 40_000))
    job = Job { mirrors, strikes, sensor, start: rng.between(-20, 300) * row_micros }
    quiet = rng.between(-5, 100)
    end = mixer.mix(job, quiet, more_rows: 2) else continue
    for at, sum in plain_sums(job) {
      (row, k) = (at / lanes, at % lanes)
      if row < first_whole_row { continue }
      if row < end + 2 { expect mixer.sums[row][k] - rounder == F32(sum) }
      if row >= end { expect sum.abs() <= quiet }
    }
  }
}

fn plain_sums(job: Job) -> List<Int> {
  var sums = List.filled(end_whole_row * lanes, 0)
  for strike in job.strikes {
    bounces = if strike.source() is :ball(_) { max_bounces } else { 0 }
    for across in -bounces..=bounces {
      for down in across.abs() - bounces..=bounces - across.abs() {
        wave = strike.wave(job.mirrors.cabinet, job.sensor, across, down) else continue
        first = max((wave.arrival - job.start) / sample_micros, 0)
        for at in first..min(first + ring_micros / sample_micros + 1, sums.size) {
          sums[at] += wave.swing(job.start + at * sample_micros - wave.arrival)
        }
      }
    }
  }

  sums
}

test "too many waves at once are refused" {
  var mixer = Mixer()
  mirrors = Mirrors(sheet())
  strikes = List.filled(300, Strike(2000, :knock(0), force: 100))
  expect mixer.mix(Job { mirrors, strikes, sensor: 0, start: 0 }, 0, 0) is none
  expect mixer.mix(Job { mirrors, strikes, sensor: 1, start: 0 }, 0, 0) == 0
}
