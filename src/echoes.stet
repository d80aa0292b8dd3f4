// Predicts a hit's echoes, so that they can be told apart from another ball's waves.
//
// An echo travels as if it came from the hit's mirror image in one or more of the wall's edges.
import ./cabinet { Cabinet, Sensor, sensor_count }
import ./detector { Onset }
import ./locate { Impact }

const max_bounces = 8
const build_up = 200   // Echoes that overlap can set off the detector this long after the first.
const peak_span = 128  // An echo that comes this soon after an onset adds to its peak.
const max_witness_slack = 12
const full_height = 1 << 16  // The share of its height that a wave has before any bounce.

pub type Echoes {
  cabinet: Cabinet,
  impact: Impact,
  strength: Int,     // The peak that the direct waves had, before they spread out.
  last_flight: Int,  // No echo comes later than this after the impact.
}

pub fn Echoes.new(cabinet: Cabinet, impact: Impact, direct: [Onset; sensor_count]) -> Echoes {
  var strength = 0
  for onset in direct {
    strength = max(strength, onset.peak * spreading(cabinet, onset.time - impact.moment))
  }

  Echoes {
    cabinet,
    impact,
    strength,
    last_flight: (max_bounces + 1) * cabinet.crossing() + build_up,
  }
}

// A wave's height falls with the square root of how far it's gone, beyond the ball's own size.
fn spreading(cabinet: Cabinet, flight: Int) -> Int {
  (100 + max(flight, 0) * cabinet.speed / 1000).isqrt()
}

// Whether echoes are due at the onset's time, and together could be as loud as it is.
pub fn Echoes.include(self, sensor: Sensor, onset: Onset) -> Bool {
  flight = onset.time - @impact.moment
  if flight > @last_flight { return false }

  (from, to) = (flight - build_up, flight + peak_span)
  var due = 0, height = full_height
  for bounces in 0..=max_bounces {
    for across in -bounces..=bounces {
      down = bounces - across.abs()
      if @arrives_between(sensor, across, down, from, to) { due += height }
      if down > 0 and @arrives_between(sensor, across, -down, from, to) { due += height }
    }

    height = height * @cabinet.echo / 100
  }

  // The prediction is raised by a quarter, for noise.
  onset.peak * spreading(@cabinet, flight) * full_height * 4 <= due * @strength * 5
}

// Whether the onset comes just when an echo from one or both of the sensor's far edges should.
// A chance onset seldom does, so this is evidence that the hit was real.
pub fn Echoes.is_witness(self, sensor: Sensor, onset: Onset) -> Bool {
  flight = onset.time - @impact.moment
  slack = min(@cabinet.tolerance / 2, max_witness_slack)
  across = if 2 * @cabinet.sensors[sensor].x < @cabinet.width { 1 } else { -1 }
  down = if 2 * @cabinet.sensors[sensor].y < @cabinet.height { 1 } else { -1 }
  [(across, 0), (0, down), (across, down)].any(image => {
    @arrives_between(sensor, image.0, image.1, flight - slack, flight + slack)
  })
}

// Compares squared distances in micrometers, which takes no square root.
fn Echoes.arrives_between(
  self,
  sensor: Sensor,
  across: Int,
  down: Int,
  from: Int,
  to: Int,
) -> Bool {
  dx = mirrored(@impact.place.x, @cabinet.width, across) - @cabinet.sensors[sensor].x
  dy = mirrored(@impact.place.y, @cabinet.height, down) - @cabinet.sensors[sensor].y
  (near, far) = (max(from, 0) * @cabinet.speed, max(to, 0) * @cabinet.speed)
  near * near <= (dx * dx + dy * dy) * 1_000_000 < far * far
}

// A negative count of reflections starts at the edge that's at 0.
fn mirrored(position: Int, side: Int, reflections: Int) -> Int {
  if reflections % 2 == 0 {
    reflections * side + position
  } else {
    (reflections + 1) * side - position
  }
}
