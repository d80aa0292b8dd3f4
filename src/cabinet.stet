// The cabinet as its builder set it up, and the units that every part shares.
//
// Lengths are in millimeters from the wall's top left corner. Times are in microseconds on the
// cabinet's clock, which starts at 0 with the game.

pub const sensor_count = 4

pub const sample_micros = 4
pub const block_samples = 250
pub const block_micros = block_samples * sample_micros
pub const frame_micros = 20_000

// An onset in the first samples can be timed a little before 0, but never as early as this.
pub const before_game = -block_micros

// The first time, from this one on, at which a block ends.
pub spec fn block_end(time: Int) -> Int {
  (time + block_micros - 1).floor_div(block_micros) * block_micros
}

// A verdict takes up to three crossings of the wall (one for the wave to reach a sensor, and two
// to hear the rest and the first echoes) and two blocks, and is due within a frame.
pub const max_crossing = (frame_micros - 2 * block_micros) / 3

pub const max_length = 20_000

// Speeds are in meters a second, or millimeters a millisecond.
pub const min_speed = 100
pub const max_speed = 6000

pub type Sensor = Int where 0 <= it < sensor_count
pub type Coordinate = Int where 0 <= it <= max_length
pub type Side = Int where 100 <= it <= max_length
pub type Speed = Int where min_speed <= it <= max_speed
pub type Percent = Int where 0 <= it <= 100
pub type Threshold = Int where 1 <= it <= 32_767
pub type Magnitude = Int where 0 <= it <= 32_768
pub type Tolerance = Int where 0 <= it <= 1000

// One millisecond of samples, from one sensor and from all of them.
pub type Channel = [i16; block_samples]
pub type Block = [Channel; sensor_count]

pub const silence: Block = [[0; block_samples]; sensor_count]

pub const row_samples = 16
pub const row_micros = row_samples * sample_micros

// As many of one sensor's samples as a vector takes. Rows are numbered from the start of the game.
pub data Row { number: Size, samples: [i16; row_samples] }

pub data Point { x: Coordinate, y: Coordinate }

pub Point is Shown {
  fn text(self) -> Text { "{@x},{@y}" }
}

pub fn Point.squared_distance(self, other: Point) -> Int {
  (@x - other.x) * (@x - other.x) + (@y - other.y) * (@y - other.y)
}

pub fn Point.distance(self, other: Point) -> F64 { F64(@squared_distance(other)).sqrt() }

pub data Cabinet {
  width: Side,
  height: Side,
  sensors: [Point; sensor_count],
  speed: Speed,           // How fast a vibration travels in the wall.
  echo: Percent,          // How much of a wave's height an edge reflects.
  noise_peak: Magnitude,  // The most that noise adds to a sample, as measured on the still wall.
  threshold: Threshold,   // How far a sample must rise above the recent level to be an onset.
  tolerance: Tolerance,   // How far the sensors may disagree about the moment of an impact.
}

// All that a detector knows of its cabinet.
pub data Sensitivity { threshold: Threshold, noise_peak: Magnitude }

pub fn Cabinet.sensitivity(self) -> Sensitivity {
  Sensitivity { threshold: @threshold, noise_peak: @noise_peak }
}

pub fn Cabinet.has(self, point: Point) -> Bool { point.x <= @width and point.y <= @height }

// The time that a wave takes to go `dx` across and `dy` down, to the nearest microsecond.
pub fn Cabinet.travel_time(self, dx: Int, dy: Int) -> Int {
  claim result == time_over(dx * dx + dy * dy, @speed)

  micrometers = ((dx * dx + dy * dy) * 1_000_000).isqrt()
  (micrometers + @speed / 2) / @speed
}

pub spec fn time_over(squared_distance: Int, speed: Speed) -> Int {
  opaque

  require 0 <= squared_distance <= Int.max_value() / 1_000_000

  claim result >= 0

  ((squared_distance * 1_000_000).isqrt() + speed / 2) / speed
}

// The time that a wave takes from one corner to the opposite one.
pub fn Cabinet.crossing(self) -> Int { @travel_time(@width, @height) }

// The time that a wave takes from a place to a sensor.
pub spec fn Cabinet.delay(self, place: Point, sensor: Sensor) -> Int {
  (dx, dy) = (place.x - @sensors[sensor].x, place.y - @sensors[sensor].y)
  time_over(dx * dx + dy * dy, @speed)
}

// Whether its sensors are on the wall, and a wave crosses that in time for the deadline.
pub spec fn Cabinet.is_workable(self) -> Bool {
  time_over(@width * @width + @height * @height, @speed) <= max_crossing
    and every sensor in @sensors { @has(sensor) }
}

pub proof fn delay_is_short(cabinet: Cabinet, place: Point, sensor: Sensor) {
  require cabinet.is_workable(), cabinet.has(place)
  claim cabinet.delay(place, sensor) <= max_crossing

  Cabinet { width, height, sensors, speed, .. } = cabinet
  (dx, dy) = (place.x - sensors[sensor].x, place.y - sensors[sensor].y)
  farther_takes_longer(dx * dx + dy * dy, width * width + height * height, speed)
}

proof fn farther_takes_longer(near: Int, far: Int, speed: Speed) {
  require 0 <= near <= far <= 2 * max_length * max_length
  claim time_over(near, speed) <= time_over(far, speed)
}
