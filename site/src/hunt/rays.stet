// Finds every ray that leads to one galaxy, wherever on the sky the masses have put it.
import ../sky/galaxy { Galaxy }
import ../sky/geometry { Point }
import ../sky/sky { GalaxyId, Sky }

// The grid of rays is scaled to the galaxy, so that this many fit in its shorter radius.
const rays_per_radius = 6.0

// The search starts from a square of this many rays a side, with the galaxy in its middle.
const grid_side = 8192

// Two rays never land more than this many times as far apart as they set out. The limit is reached
// in the core of a mass, where it's about the mass's strength over its core.
const greatest_spread = 7.0

// Rays that just miss the galaxy are kept too, since they join up the thin ends of an arc.
const margin = 1.25

pub data Hit {
  column: Int,
  row: Int,
  ray: Point,
  out: F64,  // How far from the galaxy's center it lands, where 1 is the edge.
}

pub fn spacing(galaxy: Galaxy) -> F64 { galaxy.radius * galaxy.roundness / rays_per_radius }

pub fn hits_on(sky: Sky, id: GalaxyId) -> List<Hit> {
  var hits = List<Hit>()
  search(sky, sky.galaxies[id], -grid_side / 2, -grid_side / 2, grid_side, edit hits)
  hits
}

// Tries the middle of a square of rays, and looks in its quarters unless that misses by too much.
fn search(sky: Sky, galaxy: Galaxy, column: Int, row: Int, side: Int, edit hits: List<Hit>) {
  half = F64(side - 1) / 2.0
  ray = galaxy.center + Point { x: F64(column) + half, y: F64(row) + half } * spacing(galaxy)
  out = galaxy.on_face(sky.landing(ray, galaxy.depth)).length()
  to_corner = half * (2.0).sqrt() / rays_per_radius
  if out > margin + to_corner * greatest_spread { return }

  if side == 1 {
    hits.push(Hit { column, row, ray, out })
    return
  }

  for down in [0, side / 2] {
    for across in [0, side / 2] {
      search(sky, galaxy, column + across, row + down, side / 2, edit hits)
    }
  }
}
