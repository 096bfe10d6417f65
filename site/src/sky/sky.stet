// A field of galaxies behind a lens. Each galaxy is listed once, at its true place, and the only
// way to see one is to follow a ray to it. So every arc and twin is the lens's doing.
import ./galaxy { Depth, Galaxy, Light, halo }
import ./geometry { Point }
import ./lens { Lens }

pub const width = 960.0
pub const height = 640.0

// Each sheet is divided into squares, so that a ray only has to try the galaxies near its landing.
const square = 8.0
const columns = 120
const rows = 80

// A galaxy's position in `Sky.galaxies`.
pub type GalaxyId = Size

pub type Sky {
  pub readonly lens: Lens,
  pub readonly galaxies: List<Galaxy>,
  squares: List<List<GalaxyId>>,
}

pub fn Sky.new(take lens: Lens, take galaxies: List<Galaxy>) -> Sky {
  var squares = List.filled(Depth.all.size * rows * columns, List<GalaxyId>())
  for id, galaxy in galaxies {
    (center, reach) = (galaxy.center, galaxy.radius * halo)
    for row in row_of(center.y - reach)..=row_of(center.y + reach) {
      for column in column_of(center.x - reach)..=column_of(center.x + reach) {
        squares[square_index(galaxy.depth, column, row)].push(id)
      }
    }
  }

  Sky { lens, galaxies, squares }
}

// The squares along the edges also stand for everything beyond them.
fn column_of(x: F64) -> Int { (x / square).to_int_clamped(0, columns - 1) }
fn row_of(y: F64) -> Int { (y / square).to_int_clamped(0, rows - 1) }

fn square_index(depth: Depth, column: Int, row: Int) -> Int {
  (Int(depth) * rows + row) * columns + column
}

fn Sky.galaxies_near(self, depth: Depth, at: Point) -> [GalaxyId] {
  @squares[square_index(depth, column_of(at.x), row_of(at.y))]
}

// Where a ray meets a sheet of galaxies.
pub fn Sky.landing(self, ray: Point, depth: Depth) -> Point { ray - @lens.bend(ray) * depth.lever }

// All the light that comes back along a ray. `lens` is the sky's own, unless a patch is being
// unbent.
pub fn Sky.light_along(self, ray: Point, lens: Lens) -> Light {
  bend = lens.bend(ray)
  var light = Light {}
  for depth in Depth.all {
    landing = ray - bend * depth.lever
    for id in @galaxies_near(depth, landing) {
      galaxy = @galaxies[id]
      light += galaxy.light(landing)
        * (if galaxy.host is some(host) { lens.clumps[host].weight } else { 1.0 })
    }
  }

  light
}

// Whether a ray, once the masses have bent it, lands on this galaxy.
pub fn Sky.leads_to(self, ray: Point, id: GalaxyId) -> Bool {
  id < @galaxies.size and @galaxies[id].covers(@landing(ray, @galaxies[id].depth))
}

// The galaxy that someone sees along a ray. Where several overlap, that's the brightest.
pub fn Sky.galaxy_along(self, ray: Point) -> GalaxyId? {
  claim if result is some(id) { @leads_to(ray, id) }

  bend = @lens.bend(ray)
  var seen: GalaxyId? = none, brightest = 0.0
  for depth in Depth.all {
    landing = ray - bend * depth.lever
    for id in @galaxies_near(depth, landing) {
      brightness = @galaxies[id].light(landing).total()
      if brightness > brightest and @leads_to(ray, id) {
        seen = id
        brightest = brightness
      }
    }
  }

  seen
}
