import random
import ./fixtures { any_cabinet, any_place, any_strike, sheet, waves_of }

test "the estimate of fading is well within its doubt" {
  var distance = F32(0)
  while distance < 65_000.0 {
    ratio = F64(fading(distance)) / faded(1.0, F64(distance))

    // The rest of the doubt is for the distance's own error, and the products after this.
    expect (ratio - 1.0).abs() < 0.4 * F64(height_doubt)
    distance += 0.37
  }
}

test "a bin's share covers every swing that can fall in it" {
  for micros, ring in ringing {
    for age in micros >> bin_shift..=(micros + (1 << bin_shift) - 1) >> bin_shift {
      expect ring.abs() * (if age < 2 { 1.0 } else { 2.0 }) < F64(bin_shares[age])
    }
  }

  expect bin_shares[1] * rounding_weight > 0.5
}

test "a faint wave is silent in the rows that it isn't added to" {
  (rows, height) = each((3, silent_after_3), (5, silent_after_5), (7, silent_after_7))
  wave = Wave { sensor: 0, arrival: 0, height: F64(height) * (1.0 + F64(height_doubt)) }

  // It may arrive in the last microsecond of its first row.
  for micros in (rows - 1) * row_micros + 1..ring_micros { expect wave.swing(micros) == 0 }
}

test "each wave has the plain model's arrival, and its height is well within the doubt" {
  set_time_limit(120s)
  var rng = random.new(1), mixer = Mixer()
  for _ in 0..2000 {
    mirrors = Mirrors(any_cabinet(edit rng))
    place = any_place(edit rng, mirrors.cabinet)
    strike = Strike(rng.below(40_000), :ball(place), force: rng.between(1, 100))
    job = Job { mirrors, strikes: [strike], sensor: rng.below(4), start: 0 }
    mixer.launch(job)

    var audible = 0
    for index in 0..mixer.origins.size * lanes {
      if mixer.heights[index] == 0.0 { continue }
      audible += 1
      wave = job.wave(mixer.origins[index / lanes], index % lanes) else panic("it's audible")
      expect mixer.arrivals[index] == wave.arrival
      expect (F64(mixer.heights[index]) / wave.height - 1.0).abs() < 0.5 * F64(height_doubt)
    }

    expect audible == waves_of(strike, mirrors.cabinet, job.sensor).size
  }
}

test "the mixed rows have the plain model's sums, and those after them are quiet" (seed: Int) {
  var rng = random.new(seed), mixer = Mixer()
  mirrors = Mirrors(any_cabinet(edit rng))
  for sensor in 0..4 {
    strikes = List.filled_by(rng.below(4), _ => any_strike(edit rng, mirrors.cabinet, 40_000))
    job = Job { mirrors, strikes, sensor, start: rng.between(-20, 300) * row_micros }
    quiet = rng.between(-5, 100)
    end = mixer.mix(job, quiet, more_rows: 2) else continue
    for at, sum in plain_sums(job) {
      (row, k) = (at / lanes, at % lanes)
      if row < first_whole_row { continue }
      if row < end + 2 { expect mixer.sums[row][k] - rounder == F32(sum) }
      if row >= end { expect sum.abs() <= quiet }
    }
  }
}

fn plain_sums(job: Job) -> List<Int> {
  var sums = List.filled(end_whole_row * lanes, 0)
  for strike in job.strikes {
    for wave in waves_of(strike, job.mirrors.cabinet, job.sensor) {
      first = max((wave.arrival - job.start) / sample_micros, 0)
      for at in first..min(first + ring_micros / sample_micros + 1, sums.size) {
        sums[at] += wave.swing(job.start + at * sample_micros - wave.arrival)
      }
    }
  }

  sums
}

test "too many waves at once are refused" {
  var mixer = Mixer()
  mirrors = Mirrors(sheet())
  strikes = List.filled(300, Strike(2000, :knock(0), force: 100))
  expect mixer.mix(Job { mirrors, strikes, sensor: 0, start: 0 }, 0, 0) is none
  expect mixer.mix(Job { mirrors, strikes, sensor: 1, start: 0 }, 0, 0) == 0
}

test "the sums are still exact for the most waves that aren't refused" {
  var mixer = Mixer()
  mirrors = Mirrors(sheet())
  strikes = List.filled(100, Strike(2000, :knock(0), force: 100))
  expect mixer.mix(Job { mirrors, strikes, sensor: 0, start: 0 }, 0, 0) is none

  job = Job { mirrors, strikes: strikes[1..], sensor: 0, start: 0 }
  end = mixer.mix(job, 0, 0) else panic("one fewer fits")
  for at, sum in plain_sums(job)[..end * lanes] {
    expect mixer.sums[at / lanes][at % lanes] - rounder == F32(sum)
  }
}
