// Lines of equal density around a clump, traced by marching squares.
import ./geometry { Point }
import ./lens { Clump, Lens }

// Each is about 1.4 times as dense as the one before.
pub const levels: List<F64> = [0.09, 0.18, 0.28, 0.4, 0.56, 0.8, 1.1, 1.5, 2.0]

const squares = 120

pub data Segment { from: Point, to: Point }

type Sample { at: Point, density: F64 }

// Every contour lies within this distance of the clump's center.
pub fn extent(clump: Clump) -> F64 { clump.reach * 0.6 }

pub fn around(lens: Lens, clump: Clump) -> List<Segment> {
  grid = List.filled_by(squares + 1, row => sample_row(lens, clump, row))
  var segments = List<Segment>()
  for row in 0..squares {
    (upper, lower) = (grid[row], grid[row + 1])
    for column in 0..squares {
      corners = [upper[column], upper[column + 1], lower[column + 1], lower[column]]
      for level in levels { cross_square(lens, corners, level, edit segments) }
    }
  }

  segments
}

fn sample_row(lens: Lens, clump: Clump, row: Int) -> List<Sample> {
  step = 2.0 * extent(clump) / F64(squares)
  List.filled_by(squares + 1, column => {
    at = clump.center + Point { x: F64(column - squares / 2), y: F64(row - squares / 2) } * step
    Sample { at, density: lens.density(at) }
  })
}

// A contour crosses an even number of a square's sides, and the crossings are joined in pairs.
fn cross_square(lens: Lens, corners: [Sample; 4], level: F64, edit segments: List<Segment>) {
  var entry: Point? = none
  for side in 0..4 {
    (start, end) = (corners[side], corners[(side + 1) % 4])
    if (start.density < level) == (end.density < level) { continue }

    to = crossing(lens, start, end, level)
    if entry.take() is some(from) { segments.push(Segment { from, to }) } else { entry = to }
  }
}

// The density curves too sharply near a small mass for a straight guess, so this halves the gap.
fn crossing(lens: Lens, start: Sample, end: Sample, level: F64) -> Point {
  var (below, above) = if start.density < level { (start.at, end.at) } else { (end.at, start.at) }
  for _ in 0..7 {
    middle = (below + above) / 2.0
    if lens.density(middle) < level { below = middle } else { above = middle }
  }

  (below + above) / 2.0
}
