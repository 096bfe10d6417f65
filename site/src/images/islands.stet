// Finds where dark sky parts two views of the same part of a galaxy.
//
// An island is a piece of sky where the galaxy, taken alone, could be clicked. Each is merged with
// its neighbor, as outlying young stars have to be, unless the two show some part of the galaxy
// twice.
import ../sky/galaxy { Galaxy }
import ../sky/geometry { Point }
import ../sky/sky { Sky }
import ./knots { Stretch }
import ./rays

// Islands are charted with this many rays across each square of the search's grid.
const fineness = 3

// In square arcseconds. Anything smaller may be just the tip of a thin arc, and is always merged.
const speck_area = 0.15

// In arcseconds. A narrower gap doesn't part a galaxy's outskirts from the island beside them.
const hairline = 0.5

// A ray of the chart stands for the small square around it. `spot` is where it lands on the face.
pub data Square { ray: Point, spot: Point, stretch: Size }

pub type Island = List<Square>

// The way from one island to the nearest larger one.
data Crossing { from: Size, to: Size, width: F64 }

// Each island in the result has been merged with those that go with it.
pub fn separate(sky: Sky, galaxy: Galaxy, stretches: [Stretch]) -> List<Island> {
  var islands = gather(chart(sky, galaxy, stretches)).sorted_by(island => -island.size)
  var owners = List.filled_by(islands.size, i => i)
  for crossing in crossings(islands).sorted_by(it => it.width) {
    (from, to) = (owners[crossing.from], owners[crossing.to])
    if stands_apart(sky, galaxy, islands[from], islands[to]) { continue }

    moved = replace(edit islands[from], [])
    islands[to].append(moved)
    owners = owners.map(owner => if owner == from { to } else { owner })
  }

  islands.retain(island => not island.is_empty())
  islands
}

fn step_of(galaxy: Galaxy) -> F64 { rays.spacing(galaxy) / F64(fineness) }

// The squares that are lit, by column and row.
fn chart(sky: Sky, galaxy: Galaxy, stretches: [Stretch]) -> Map<(Int, Int), Square> {
  var lit = Map<(Int, Int), Square>()
  for number, stretch in stretches {
    for hit in stretch.hits {
      for i in 0..fineness * fineness {
        (across, down) = (i % fineness - fineness / 2, i / fineness - fineness / 2)
        ray = hit.ray + Point { x: F64(across), y: F64(down) } * step_of(galaxy)
        landing = sky.landing(ray, galaxy.depth)
        if not galaxy.covers(landing) { continue }
        lit[(hit.column * fineness + across, hit.row * fineness + down)] = Square {
          ray,
          spot: galaxy.on_face(landing),
          stretch: number,
        }
      }
    }
  }

  lit
}

// A gap of one square doesn't part an island, or a thin arc would fall to pieces.
fn gather(take left: Map<(Int, Int), Square>) -> List<Island> {
  var islands = List<Island>()
  for start in left.keys() {
    var island: Island = [left.swap_remove(start) else continue], waiting = List.filled(1, start)
    while waiting.pop() is some((column, row)) {
      for i in 0..25 {
        place = (column + i % 5 - 2, row + i / 5 - 2)
        island.push(left.swap_remove(place) else continue)
        waiting.push(place)
      }
    }

    islands.push(island)
  }

  islands
}

// The largest island comes first. A crossing keeps to one stretch, so young stars go with their
// own image even if another is nearer.
fn crossings(islands: [Island]) -> List<Crossing> {
  var found = List<Crossing>()
  for from, island in islands {
    start = island.min_by(square => square.spot.length()) else panic("an island has a square")
    var shortest: Crossing? = none
    for to, larger in islands[..from] {
      for end in larger {
        width = start.ray.distance_to(end.ray)
        if end.stretch == start.stretch and width < (shortest?.width else F64.infinity()) {
          shortest = Crossing { from, to, width }
        }
      }
    }

    if shortest is some(crossing) { found.push(crossing) }
  }

  found
}

fn stands_apart(sky: Sky, galaxy: Galaxy, island: [Square], neighbor: [Square]) -> Bool {
  if island.size > neighbor.size { return stands_apart(sky, galaxy, neighbor, island) }

  F64(island.size) * step_of(galaxy).powi(2) >= speck_area
    and repeats(sky, galaxy, island, neighbor)
    and not hugs(island, neighbor)
}

// Whether any of an island's rays lands where one of its neighbor's does. They have to be in the
// same stretch, since a ring of several shows the same young stars once in each.
fn repeats(sky: Sky, galaxy: Galaxy, island: [Square], neighbor: [Square]) -> Bool {
  middle = island[0].spot
  extent = island.map(it => it.spot.distance_to(middle)).max() else panic("an island has a square")
  reach = extent + rays.square_reach / F64(fineness)
  neighbor.filter(square => square.spot.distance_to(middle) < reach).any(square => {
    corners = [(-0.5, -0.5), (0.5, -0.5), (0.5, 0.5), (-0.5, 0.5)].map(
      ((x, y)) => rays.spot(sky, galaxy, square.ray + Point { x, y } * step_of(galaxy))
    )
    island.any(it => it.stretch == square.stretch and surrounds(corners, it.spot))
  })
}

// A fold that runs through an arc shows its young stars twice, and those right beside it are still
// its own.
fn hugs(island: [Square], neighbor: [Square]) -> Bool {
  island.all(square => square.spot.length() >= 1.0)
    and island.any(one => neighbor.any(other => one.ray.distance_to(other.ray) < hairline))
}

fn surrounds(corners: [Point], spot: Point) -> Bool {
  var left_turns = 0
  for i, corner in corners {
    (from, to) = (corner - spot, corners[(i + 1) % corners.size] - spot)
    if from.x * to.y > from.y * to.x { left_turns += 1 }
  }

  left_turns == 0 or left_turns == corners.size
}
