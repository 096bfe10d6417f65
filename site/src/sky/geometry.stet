// Places on the sky. Lengths are in arcseconds, and y points down, as it does on a canvas.

pub data Point { x: F64 = 0.0, y: F64 = 0.0 }
pub Point is vector

// The point at length 1 from the origin, in the direction of an angle in radians.
pub fn Point.heading(angle: F64) -> Point { Point { x: angle.cos(), y: angle.sin() } }

pub fn Point.dot(self, other: Point) -> F64 { @x * other.x + @y * other.y }
pub fn Point.length_squared(self) -> F64 { @x * @x + @y * @y }
pub fn Point.length(self) -> F64 { @length_squared().sqrt() }
pub fn Point.distance_to(self, other: Point) -> F64 { (self - other).length() }

// Unlike `==`, this tells 0 from -0, so that whatever is true of one point is true of the other.
pub fn Point.is_exactly(self, other: Point) -> Bool {
  claim result == identical(self, other)

  @x.bits() == other.x.bits() and @y.bits() == other.y.bits()
}

// This point's coordinates in a frame whose x axis is `axis`, which has length 1.
pub fn Point.into_frame(self, axis: Point) -> Point {
  Point { x: @x * axis.x + @y * axis.y, y: @y * axis.x - @x * axis.y }
}

// Undoes `into_frame`.
pub fn Point.out_of_frame(self, axis: Point) -> Point {
  Point { x: @x * axis.x - @y * axis.y, y: @y * axis.x + @x * axis.y }
}

test "a point comes back from a turned frame" {
  up = Point { y: -1.0 }
  point = Point { x: 3.0, y: -4.0 }
  expect point.into_frame(up) == Point { x: 4.0, y: 3.0 }
  expect point.into_frame(up).out_of_frame(up) == point
}
