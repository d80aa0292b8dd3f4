// What the commands print as text.
import io
import ./cabinet { block_micros, block_samples, sample_micros, silence }
import ./scene { Scene }
import ./vibration { Wall }

pub fn samples(scene: Scene, from: Size, to: Size, write: fn([u8]) fails io.Error) {
  var wall = Wall(scene.cabinet, scene.acoustics, scene.strikes), block = silence
  write("microseconds,sensor1,sensor2,sensor3,sensor4\n")
  for millisecond in from..to {
    wall.sample(millisecond, edit block)
    for at in 0..block_samples {
      time = millisecond * block_micros + at * sample_micros
      write("{time},{block[0][at]},{block[1][at]},{block[2][at]},{block[3][at]}\n")
    }
  }
}
