import random
import ./fixtures { any_cabinet, point, sheet }

// From here to the first sensor it's 400 mm, or 1900 by the bottom edge, or 4717 by the right one.
fn near_left_edge(edges: Edges) -> Echoes {
  direct = [
    Onset { time: 400, peak: 6000 },
    Onset { time: 2335, peak: 2000 },
    Onset { time: 700, peak: 4000 },
    Onset { time: 2404, peak: 2000 },
  ]
  Echoes(edges, Impact { place: point(50, 450), moment: 0, misfit: 0 }, direct)
}

fn is_echo_at(time: Int, peak: Int) -> Bool {
  edges = Edges(sheet())
  near_left_edge(edges).include(0, Onset { time, peak })
}

fn is_witness_at(time: Int) -> Bool {
  edges = Edges(sheet())
  near_left_edge(edges).is_witness(0, Onset { time, peak: 500 })
}

test "an echo is due, and no louder than an edge could make it" {
  expect is_echo_at(1900, peak: 1000) and is_echo_at(2050, peak: 1000)
  expect not is_echo_at(1900, peak: 9000)
  expect not is_echo_at(1300, peak: 1000) and not is_echo_at(-400, peak: 1000)
}

test "each bounce makes an echo fainter, until there are none" {
  // This one has been to the right edge twice.
  expect is_echo_at(9510, peak: 300)
  expect not is_echo_at(9510, peak: 2000)
  expect not is_echo_at(86_400_000_000, peak: 1)
}

test "a witness has to be on time" {
  expect is_witness_at(1900) and is_witness_at(4717)
  expect not is_witness_at(1950) and not is_witness_at(400)
}

// The plain version, which tries one image at a time.
fn Echoes.plain_include(self, sensor: Sensor, onset: Onset) -> Bool {
  cabinet = @edges.cabinet
  flight = onset.time - @impact.moment
  if flight > (max_bounces + 1) * cabinet.crossing() + build_up { return false }

  (from, to) = (flight - build_up, flight + peak_span)
  var due = 0, height = full_height
  for bounces in 0..=max_bounces {
    for across in -bounces..=bounces {
      down = bounces - across.abs()
      for image in [down, -down][..if down > 0 { 2 } else { 1 }] {
        if @arrives_between(sensor, across, image, from, to) { due += height }
        if cabinet.echo is 1..=49
            and @arrives_between(sensor, across, image, flight - ring_out, from) {
          due += height * (50 - cabinet.echo) / 600
        }
      }
    }

    height = height * (cabinet.echo + Int(cabinet.echo is 1..=49)) / 100
  }

  unit = spreading(cabinet, flight) * full_height
  onset.peak * unit * 4 <= due * @strength * 5
    or max(onset.peak - cabinet.noise_peak, 1) * unit <= due * @strength
}

test "tiles of images explain the same onsets as one image at a time" (seed: Int) {
  var rng = random.new(seed)
  edges = Edges(any_cabinet(edit rng))
  place = point(rng.between(0, edges.cabinet.width), rng.between(0, edges.cabinet.height))
  silent = Echoes(edges, Impact { place, moment: 0, misfit: 0 }, [Onset { time: 0, peak: 0 }; 4])
  echoes = Echoes { ..silent, strength: rng.below(400_000) }

  for _ in 0..100 {
    time = rng.between(-400, 9 * edges.crossing + 400)
    (sensor, onset) = (rng.below(4), Onset { time, peak: rng.between(0, 1 << rng.below(16)) })
    expect echoes.include(sensor, onset) == echoes.plain_include(sensor, onset)
  }
}
