// The simulated wall, which turns scripted strikes into what its sensors would sample.
//
// This stands in for physics, so it works in floats and shares no delay table with the controller.
// It's the plain definition of every sample. excerpts.stet makes the ones that matter much faster.
import math { tau }
import random
import ./cabinet {
  Block, Cabinet, Magnitude, Point, Sensor, block_micros, block_samples, sample_micros, Row,
  row_micros, row_samples, sensor_count, silence,
}

pub const max_noise = 5000

pub type Force = Int where 1 <= it <= 100
pub type Noise = Int where 0 <= it <= max_noise

// A knock is on one sensor's housing. No other sensor hears it, and it has no echo.
pub type Source = ball(Point) | knock(Sensor)

// A script can be long, so this is packed into 16 bytes.
pub type Strike { pub readonly moment: Int, x: u16, y: u16, jolted: u8?, pub readonly force: u8 }

pub Strike is Equal

pub fn Strike.new(moment: Int, source: Source, force: Force) -> Strike {
  match source {
    :ball(Point { x, y }) => Strike { moment, x: u16(x), y: u16(y), jolted: none, force: u8(force) }
    :knock(sensor) => Strike { moment, x: 0, y: 0, jolted: u8(sensor), force: u8(force) }
  }
}

pub fn Strike.source(self) -> Source {
  if @jolted is some(sensor) { :knock(sensor) } else { :ball(Point { x: @x, y: @y }) }
}

pub fn Strike.place(self) -> Point? {
  if @source() is :ball(place) { place } else { none }
}

pub data Acoustics {
  noise: Noise = 40,  // The standard deviation of each sample's noise.
  seed: Int = 1,
}

// The most that the noise adds to a sample, or takes from it.
pub fn Acoustics.noise_peak(self) -> Magnitude { (510 * (@noise * 4096 / 148) + 2048) >> 12 }

const height_per_force = 300.0

// A wave's height falls with the square root of distances beyond this.
pub const ball_radius = 100.0
pub const fading_distance = 8000.0  // Over this many millimeters, the wood divides its height by e.
pub const max_bounces = 8

// How a sensor rings when a wave reaches it, for each microsecond: a 12 kHz tone that dies quickly.
pub const ring_micros = 640

pub const ringing: List<F64> = List.filled_by(ring_micros, micros => {
  time = F64(micros)
  (tau * 0.012 * time).sin() * (1.0 - (-time / 8.0).exp()) * (-time / 70.0).exp()
})

// One sensor's block before it's clipped, padded to a whole number of vectors.
const padded_samples = 256
type Signal = [i32; padded_samples]

// A wave on its way to a sensor, either directly or as an echo.
pub data Wave { sensor: Sensor, arrival: Int, height: F64 }

pub type Wall {
  cabinet: Cabinet,
  acoustics: Acoustics,
  upcoming: List<Strike>,  // The next is last.
  waves: List<Wave> = [],
}

pub fn Wall.new(cabinet: Cabinet, acoustics: Acoustics, strikes: [Strike]) -> Wall {
  Wall { cabinet, acoustics, upcoming: strikes.sorted_by(strike => -strike.moment) }
}

// Makes the samples of one millisecond. Calls may skip ahead, but can't go back.
pub simd fn Wall.sample(edit self, millisecond: Size, edit block: Block) {
  start = millisecond * block_micros
  while @upcoming.last() is some(strike) and strike.moment < start + block_micros {
    @launch(strike, start)
    _ = @upcoming.pop()
  }

  @waves.retain(wave => wave.outlasts(start))
  var rng = random.stream(@acoustics.seed, millisecond)
  for sensor, edit channel in block {
    var signal = hiss(rng.next(), @acoustics.noise)
    for wave in @waves {
      if wave.sensor == sensor { add_wave(edit signal, wave, start) }
    }

    // A real converter clips too.
    for at in 0..block_samples { channel[at] = i16(signal[at].clamp(-32_768, 32_767)) }
  }
}

// Makes each sensor's rows from `first` up to `end`.
pub fn Wall.rows(edit self, first: Size, end: Size) -> [List<Row>; sensor_count] {
  var samples: [List<i16>; sensor_count] = [[], [], [], []], block = silence
  for millisecond in first * row_micros / block_micros..(end * row_micros).ceil_div(block_micros) {
    @sample(millisecond, edit block)
    for sensor, channel in block { samples[sensor].extend(channel) }
  }

  skipped = first * row_samples % block_samples
  var rows: [List<Row>; sensor_count] = [[], [], [], []]
  for sensor, heard in samples {
    rows[sensor] = List.filled_by(end - first, index => {
      var row = Row { number: first + index, samples: [0; row_samples] }
      row.samples.copy_from(heard[skipped..].chunk(index, row_samples))
      row
    })
  }

  rows
}

// Adds those of the strike's waves that haven't died away by `now`.
fn Wall.launch(edit self, strike: Strike, now: Int) {
  bounces = if strike.source() is :ball(_) { max_bounces } else { 0 }
  for across in -bounces..=bounces {
    spare = bounces - across.abs()
    for down in -spare..=spare {
      for sensor in 0..sensor_count {
        wave = strike.wave(@cabinet, sensor, across, down) else continue
        if wave.outlasts(now) { @waves.push(wave) }
      }
    }
  }
}

pub fn Strike.height(self) -> F64 { height_per_force * F64(@force) }

// The wave that reaches a sensor after so many bounces each way, unless it's too faint to matter.
pub fn Strike.wave(self, cabinet: Cabinet, sensor: Sensor, across: Int, down: Int) -> Wave? {
  match @source() {
    :knock(jolted) => if jolted == sensor {
      Wave { sensor, arrival: @moment, height: @height() }
    } else {
      none
    }
    :ball(place) => {
      dx = cabinet.sensors[sensor].x - reflected(place.x, cabinet.width, across)
      dy = cabinet.sensors[sensor].y - reflected(place.y, cabinet.height, down)
      distance = F64(dx).hypot(F64(dy))
      height = faded(@height() * kept(cabinet, across.abs() + down.abs()), distance)
      arrival = @moment + nearest(distance * 1000.0 / F64(cabinet.speed))
      if height >= 1.0 { Wave { sensor, arrival, height } } else { none }
    }
  }
}

// The share of its height that a wave has after some bounces.
pub fn kept(cabinet: Cabinet, bounces: Int) -> F64 { (F64(cabinet.echo) / 100.0).powi(bounces) }

pub fn faded(height: F64, distance: F64) -> F64 {
  spreading = (ball_radius / (ball_radius + distance)).sqrt()
  height * spreading * (-distance / fading_distance).exp()
}

fn Wave.outlasts(self, time: Int) -> Bool { @arrival + ring_micros > time }

// What the wave adds to a sample that's taken so many microseconds after it arrives.
pub fn Wave.swing(self, micros: Int) -> Int {
  if 0 <= micros < ring_micros { nearest(@height * ringing[micros]) } else { 0 }
}

// An echo seems to come from the ball's mirror image, in a copy of the wall that's `copies` away.
fn reflected(position: Int, side: Int, copies: Int) -> Int {
  copies * side + if copies % 2 == 0 { position } else { side - position }
}

fn nearest(number: F64) -> Int {
  number.round().to_int() else panic("the wall's numbers are finite")
}

fn add_wave(edit signal: Signal, wave: Wave, start: Int) {
  arrival = wave.arrival - start
  first = max(arrival.ceil_div(sample_micros), 0)
  end = min((arrival + ring_micros).ceil_div(sample_micros), block_samples)
  for at in first..end {
    swing = i32(wave.swing(at * sample_micros - arrival))
    signal[at] = signal[at].saturating_add(swing)  // This far out, the converter clips anyway.
  }
}

// Bell-shaped noise: the sum of a hash's four bytes, whose mean is 510 and whose deviation is 148.
// Each sample has a hash of its own, so that the loop runs on vectors.
inline fn hiss(key: u64, deviation: Noise) -> Signal {
  claim every at in 0..padded_samples {
    Int(result[at]).abs() <= Acoustics { noise: deviation }.noise_peak()
  }

  scale = i32(deviation * 4096 / 148)
  var signal: Signal = [0; padded_samples]
  for at in 0..padded_samples {
    var hash = (u32.wrap(key) +% u32(at)) *% 0x9e37_79b1
    hash = (hash ^ (hash >> 16) ^ u32(key >> 32)) *% 0x7feb_352d
    hash = (hash ^ (hash >> 15)) *% 0x846c_a68b
    hash ^= hash >> 16
    sum = (hash & 255) + ((hash >> 8) & 255) + ((hash >> 16) & 255) + (hash >> 24)
    signal[at] = ((i32(sum) - 510) * scale + 2048) >> 12
  }

  signal
}
