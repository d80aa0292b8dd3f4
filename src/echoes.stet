// Predicts a hit's echoes, so that they can be told apart from another ball's waves.
//
// An echo travels as if it came from the hit's mirror image in one or more of the wall's edges.
import ./cabinet { Cabinet, Sensor, sensor_count }
import ./detector { Onset }
import ./locate { Impact }

const max_reflections = 3  // Across, and also down.
const slack = 20  // How many microseconds a prediction may be off by.
const build_up = 200  // Echoes that overlap can set off the detector this long after the first.

pub type Echoes {
  cabinet: Cabinet,
  impact: Impact,
  loudness: Int,  // A wave's peak times its time of flight, which is roughly level with distance.
}

pub fn Echoes.new(cabinet: Cabinet, impact: Impact, direct: [Onset; sensor_count]) -> Echoes {
  var loudness = 0
  for onset in direct {
    loudness = max(loudness, onset.peak * (onset.time - impact.moment))
  }

  Echoes { cabinet, impact, loudness }
}

// Whether the onset is faint enough to be one of these echoes, and comes when one is due.
pub fn Echoes.include(self, sensor: Sensor, onset: Onset) -> Bool {
  flight = onset.time - @impact.moment
  if onset.peak * flight > 2 * @loudness { return false }

  // Later on, so many echoes overlap that their times say nothing.
  if flight > 2 * @cabinet.crossing() { return true }

  for across in -max_reflections..=max_reflections {
    for down in -max_reflections..=max_reflections {
      if @arrives_between(sensor, across, down, flight - build_up, flight + slack) { return true }
    }
  }

  false
}

// Whether the onset comes just when an echo from one or both of the sensor's far edges should.
// A chance onset seldom does, so this is evidence that the hit was real.
pub fn Echoes.is_witness(self, sensor: Sensor, onset: Onset) -> Bool {
  flight = onset.time - @impact.moment
  across = if 2 * @cabinet.sensors[sensor].x < @cabinet.width { 1 } else { -1 }
  down = if 2 * @cabinet.sensors[sensor].y < @cabinet.height { 1 } else { -1 }
  [(across, 0), (0, down), (across, down)].any(image => {
    @arrives_between(sensor, image.0, image.1, flight - slack, flight + slack)
  })
}

// Compares squared distances in micrometers, which takes no square root.
fn Echoes.arrives_between(
  self,
  sensor: Sensor,
  across: Int,
  down: Int,
  from: Int,
  to: Int,
) -> Bool {
  dx = mirrored(@impact.place.x, @cabinet.width, across) - @cabinet.sensors[sensor].x
  dy = mirrored(@impact.place.y, @cabinet.height, down) - @cabinet.sensors[sensor].y
  (near, far) = (max(from, 0) * @cabinet.speed, max(to, 0) * @cabinet.speed)
  near * near <= (dx * dx + dy * dy) * 1_000_000 < far * far
}

// A negative count of reflections starts at the edge that's at 0.
fn mirrored(position: Int, side: Int, reflections: Int) -> Int {
  if reflections % 2 == 0 {
    reflections * side + position
  } else {
    (reflections + 1) * side - position
  }
}
