// Plain shapes for the tests to build teeth from. They're measured in centimeters.
import vectors { vec2 }
import ./geometry { Point }
import ./tooth { Outline }

pub fn at(x: F64, y: F64) -> Point { Point.nearest(vec2(x, y)) }

pub fn block(left: F64, top: F64, right: F64, bottom: F64) -> Outline {
  [at(left, top), at(right, top), at(right, bottom), at(left, bottom)]
}
