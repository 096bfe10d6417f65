// Finds every ray that leads to one galaxy, wherever on the sky the masses have put it.
import ../sky/galaxy { Galaxy }
import ../sky/geometry { Point }
import ../sky/sky { GalaxyId, Sky }

// The grid of rays is scaled to the galaxy, so that this many fit in its shorter radius.
const rays_per_radius = 6.0

// The search starts from a square of this many rays a side, with the galaxy in its middle.
const grid_side = 8192

// Two rays never land more than this many times as far apart as they set out. In the core of a
// mass it's about the mass's strength over its core, and where cores overlap those add up. The
// layout doesn't prevent that, so rays.tests checks this limit for every field.
const greatest_spread = 7.0

// A galaxy's outskirts can show out to 1.35 of its radius. Rays that just miss those are kept too,
// since they join up the thin ends of an arc.
const margin = 1.5

// No ray of a square lands farther than this from where its middle one does, where 1 is the radius.
pub const square_reach = (0.5).sqrt() / rays_per_radius * greatest_spread

pub data Hit {
  column: Int,
  row: Int,
  ray: Point,
  out: F64,  // How far from the galaxy's center it lands, where 1 is the edge.
}

pub fn spacing(galaxy: Galaxy) -> F64 { galaxy.radius * galaxy.roundness / rays_per_radius }

// Where a ray lands on the galaxy's face.
pub fn spot(sky: Sky, galaxy: Galaxy, ray: Point) -> Point {
  galaxy.on_face(sky.landing(ray, galaxy.depth))
}

// How far a ray is from the nearest of some others.
pub fn gap(others: [Point], ray: Point) -> F64 {
  others.map(other => other.distance_to(ray)).min() else F64.infinity()
}

pub fn hits_on(sky: Sky, id: GalaxyId) -> List<Hit> {
  var hits = List<Hit>()
  search(sky, sky.galaxies[id], -grid_side / 2, -grid_side / 2, grid_side, edit hits)
  hits
}

// Tries the middle of a square of rays, and looks in its quarters unless that misses by too much.
fn search(sky: Sky, galaxy: Galaxy, column: Int, row: Int, side: Int, edit hits: List<Hit>) {
  half = F64(side - 1) / 2.0
  ray = galaxy.center + Point { x: F64(column) + half, y: F64(row) + half } * spacing(galaxy)
  out = spot(sky, galaxy, ray).length()
  to_corner = half * (2.0).sqrt() / rays_per_radius
  if out > margin + to_corner * greatest_spread { return }

  if side == 1 {
    hits.push(Hit { column, row, ray, out })
    return
  }

  for down in [0, side / 2] {
    for across in [0, side / 2] {
      search(sky, galaxy, column + across, row + down, side / 2, edit hits)
    }
  }
}

// A galaxy's center can slip between the rays of the grid. So if a hit's square may have a ray that
// lands `within` that far of the center, this moves it to the square's best ray.
pub fn sharpened(sky: Sky, galaxy: Galaxy, hit: Hit, within: F64) -> Hit {
  if hit.out > within + square_reach { return hit }

  var best = hit
  for _ in 0..4 {
    aim = (best.ray - hit.ray) / spacing(galaxy) + newton_step(sky, galaxy, best.ray)
    if aim.length() > 1.25 { break }  // The center is in some other square.

    ray = hit.ray + Point { x: aim.x.clamp(-0.5, 0.5), y: aim.y.clamp(-0.5, 0.5) } * spacing(galaxy)
    out = spot(sky, galaxy, ray).length()
    if not (out < best.out) { break }
    best = Hit { ..hit, ray, out }
  }

  best
}

// How many squares to move a ray by, for it to land on the center if the lens were the same all
// around. The damping keeps the step short along an arc, where moving makes little difference.
fn newton_step(sky: Sky, galaxy: Galaxy, ray: Point) -> Point {
  (nudge, damping) = (0.001, 0.001)
  miss = spot(sky, galaxy, ray)
  across = (spot(sky, galaxy, ray + Point { x: nudge * spacing(galaxy) }) - miss) / nudge
  down = (spot(sky, galaxy, ray + Point { y: nudge * spacing(galaxy) }) - miss) / nudge
  (xx, xy, yy) = (across.dot(across) + damping, across.dot(down), down.dot(down) + damping)
  (x, y) = (across.dot(miss), down.dot(miss))
  Point { x: xy * y - yy * x, y: xy * x - xx * y } / (xx * yy - xy * xy)
}
