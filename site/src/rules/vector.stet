// Positions that aren't whole centimetres, for moving things smoothly and for drawing them.
import ./court { Point }

pub data Vector { x: F64 = 0.0, y: F64 = 0.0 }
pub Vector is vector

pub fn Vector.at(point: Point) -> Vector { Vector { x: F64(point.x), y: F64(point.y) } }

// The vector of length 1 that has this heading.
pub fn Vector.facing(degrees: F64) -> Vector {
  Vector { x: degrees.to_radians().cos(), y: degrees.to_radians().sin() }
}

pub fn Vector.length(self) -> F64 { (@x * @x + @y * @y).sqrt() }
pub fn Vector.degrees(self) -> F64 { @y.atan2(@x).to_degrees() }
pub fn Vector.along(self, other: Vector) -> F64 { @x * other.x + @y * other.y }
pub fn Vector.turned_right(self) -> Vector { Vector { x: -@y, y: @x } }
pub fn Vector.mixed(self, other: Vector, share: F64) -> Vector { self + (other - self) * share }

// A vector of zero has no direction, so it stays zero.
pub fn Vector.resized(self, length: F64) -> Vector {
  if @length() == 0.0 { self } else { self * (length / @length()) }
}

pub fn Vector.at_most(self, length: F64) -> Vector { @resized(min(@length(), length)) }

pub fn Vector.rounded(self) -> Point { Point { x: whole(@x), y: whole(@y) } }

fn whole(length: F64) -> Int {
  length.round().to_int() else panic("a position isn't a number")
}
