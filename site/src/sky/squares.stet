// Each sheet is divided into squares, so that a ray only has to try the galaxies near its landing.
import ./galaxy { Depth, Galaxy }
import ./geometry { Point }
import ./sky { GalaxyId }

const side = 8.0
const columns = 120
const rows = 80

pub type Squares = List<List<GalaxyId>>

// Each square lists just the galaxies whose bounds overlap it, in order.
pub spec fn is_index(squares: Squares, galaxies: [Galaxy]) -> Bool {
  squares.size == 3 * rows * columns
    and every index, listed in squares { listed == overlapping(galaxies, index) }
}

pub spec fn overlapping(galaxies: [Galaxy], index: Int) -> [Int] {
  claim every id in result { 0 <= id < galaxies.size and overlaps(galaxies[id], index) }
  claim every later in 0..result.size {
    every earlier in 0..later { result[earlier] < result[later] }
  }

  claim every id, galaxy in galaxies {
    if overlaps(galaxy, index) { result.has(id) }
  }

  last = galaxies.last() else return []
  earlier = overlapping(galaxies[..galaxies.size - 1], index)
  if overlaps(last, index) { earlier + [galaxies.size - 1] } else { earlier }
}

pub spec fn overlaps(galaxy: Galaxy, index: Int) -> Bool {
  (first, last) = galaxy.bounds()
  Int(galaxy.depth) == index / (rows * columns)
    and row_of(first.y) <= index / columns % rows <= row_of(last.y)
    and column_of(first.x) <= index % columns <= column_of(last.x)
}

pub fn sort_into(galaxies: [Galaxy]) -> Squares {
  claim is_index(result, galaxies)

  var squares = List.filled(Depth.all.size * rows * columns, List<GalaxyId>())
  for id, galaxy in galaxies { enter(edit squares, id, galaxy) }

  squares
}

fn enter(edit squares: Squares, id: GalaxyId, galaxy: Galaxy) {
  require squares.size == Depth.all.size * rows * columns
  claim is_entered_up_to(squares.size, squares, old squares, id, galaxy)

  (first, last) = galaxy.bounds()
  for row in row_of(first.y)..row_of(last.y) + 1 {
    invariant is_entered_up_to(index_of(galaxy.depth, 0, row), squares, old squares, id, galaxy)

    for column in column_of(first.x)..column_of(last.x) + 1 {
      squares[index_of(galaxy.depth, column, row)].push(id)
    }
  }
}

spec fn is_entered_up_to(end: Int, now: Squares, before: Squares, id: Int, galaxy: Galaxy) -> Bool {
  now.size == before.size and every index, listed in now {
    listed
      == if index < end and overlaps(galaxy, index) { before[index] + [id] } else { before[index] }
  }
}

// The square that holds a point of a sheet.
pub fn index_at(depth: Depth, at: Point) -> Int {
  claim 0 <= result < 3 * rows * columns

  index_of(depth, column_of(at.x), row_of(at.y))
}

// The squares along the edges also stand for everything beyond them.
fn column_of(x: F64) -> Int { (x / side).to_int_clamped(0, columns - 1) }
fn row_of(y: F64) -> Int { (y / side).to_int_clamped(0, rows - 1) }

fn index_of(depth: Depth, column: Int, row: Int) -> Int {
  (Int(depth) * rows + row) * columns + column
}

// A point's square has every galaxy of its sheet that it's near, and none of another sheet.
pub spec fn is_filed_for(galaxy: Galaxy, depth: Depth, at: Point) -> Bool {
  is_listed = overlaps(galaxy, index_at(depth, at))
  if galaxy.depth == depth { is_listed or not galaxy.is_near(at) } else { not is_listed }
}

pub proof fn misses_nothing(galaxy: Galaxy, depth: Depth, at: Point) {
  claim is_filed_for(galaxy, depth, at)

  (first, last) = galaxy.bounds()
  keeps_order(first.x, at.x)
  keeps_order(at.x, last.x)
  keeps_order(first.y, at.y)
  keeps_order(at.y, last.y)
}

proof fn keeps_order(low: F64, high: F64) {
  claim if low <= high {
    column_of(low) <= column_of(high) and row_of(low) <= row_of(high)
  }
}
