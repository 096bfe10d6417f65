// Randomness that depends only on a place, so that it's the same whichever ray gets there.
import ./geometry { Point }

// A number from 0 to 1 for each seed and each corner of a grid.
pub fn speckle(seed: u32, column: Int, row: Int) -> F64 {
  var bits = seed ^ (u32.wrap(column) *% 0x9E3779B1) ^ (u32.wrap(row) *% 0x85EBCA77)
  bits = (bits ^ (bits >> 16)) *% 0x7FEB352D
  bits = (bits ^ (bits >> 15)) *% 0x846CA68B
  F64(bits >> 8) / 16777216.0
}

// Smooth blotches from 0 to 1, each about one unit across.
pub fn clouds(seed: u32, at: Point) -> F64 {
  (left, top) = (at.x.floor(), at.y.floor())
  (column, row) = (left.to_int_clamped(-9999, 9999), top.to_int_clamped(-9999, 9999))
  across = ease(at.x - left)
  upper = mix(speckle(seed, column, row), speckle(seed, column + 1, row), across)
  lower = mix(speckle(seed, column, row + 1), speckle(seed, column + 1, row + 1), across)
  mix(upper, lower, ease(at.y - top))
}

// Goes from 0 to 1 as `share` does, but starts and stops gently.
pub fn ease(share: F64) -> F64 { share * share * (3.0 - 2.0 * share) }

pub fn mix(from: F64, to: F64, share: F64) -> F64 { from + (to - from) * share }

test "clouds stay in range, and have no seams" (seed: u32, column: i8, row: i8) {
  corner = Point { x: F64(column), y: F64(row) }
  expect 0.0 <= clouds(seed, corner + Point { x: 0.3, y: 0.8 }) <= 1.0
  expect clouds(seed, corner).is_near(clouds(seed, corner - Point { x: 1e-4, y: 1e-4 }), 1e-3)
}
