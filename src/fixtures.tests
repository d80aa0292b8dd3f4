// Values that the tests of several modules share.
import ./cabinet { Cabinet, Point }

pub fn point(x: Int, y: Int) -> Point { Point { x, y } }

// A wall with a sensor `inset` from each corner.
pub fn cabinet_of(width: Int, height: Int, speed: Int, inset: Int) -> Cabinet {
  (right, bottom) = (width - inset, height - inset)
  sensors = [point(inset, inset), point(right, inset), point(inset, bottom), point(right, bottom)]
  Cabinet { width, height, sensors, speed, threshold: 200, tolerance: 30 }
}

// A whole sheet of plywood, in which a wave goes a millimeter each microsecond.
pub fn sheet() -> Cabinet { cabinet_of(2400, 1200, speed: 1000, inset: 50) }
