// Divides a basin among its knots, which are the places where the galaxy's center is seen.
//
// The galaxy's light only decides which knots run together. So its arms and young stars never make
// a knot, however bright they are.
import ../sky/galaxy { Galaxy, Glare }
import ../sky/geometry { Point }
import ../sky/sky { GalaxyId, Sky }
import ./basins
import ./rays { Hit, gap }

// Knots are separate if the light between them falls below this share of the center's. The rule is
// a half, and the rest is there so that no such dip is missed between two samples.
const least_light = 0.55

// The center reaches this share of the galaxy's radius. It makes a knot even where the rays turn
// back just short of its very middle.
const center_size = 0.05

// An arc is followed on a scale that's this many times as fine as the grid of rays.
const fineness = 6.0

// The rays that show the center, in one knot or in several that run together.
type Knot = List<Point>

// One image's share of a basin. `knot` is empty if the center isn't seen there.
pub data Stretch { hits: List<Hit>, knot: List<Point> }

// How far a ray is from the nearest of its own.
pub fn Stretch.gap_to(self, ray: Point) -> F64 {
  min(gap(@hits.map(hit => hit.ray), ray), gap(@knot, ray))
}

// All of a galaxy's light on the sky. Only a knot that's seen with this glare counts.
pub fn stretches_of(sky: Sky, id: GalaxyId, glare: Glare) -> List<Stretch> {
  claim every stretch in result {
    every ray in stretch.knot { sky.galaxy_along(ray, glare) == id }
  }

  var stretches = List<Stretch>()
  for basin in take basins.separate(rays.hits_on(sky, id)) {
    stretches.append(divide(sky, id, basin, glare))
  }

  stretches
}

// The hits of each stretch stay in the order that they were given.
fn divide(sky: Sky, id: GalaxyId, take basin: List<Hit>, glare: Glare) -> List<Stretch> {
  claim every stretch in result {
    every ray in stretch.knot { sky.galaxy_along(ray, glare) == id }
  }

  galaxy = sky.galaxies[id]
  sharp = basin.map(hit => rays.sharpened(sky, galaxy, hit, center_size))
  centers = sharp.filter(
    hit => hit.out < center_size
      and is_bright(sky, galaxy, hit.ray)
      and sky.galaxy_along(hit.ray, glare) == id
  )
  knots = gather(sky, galaxy, centers.sorted_by(hit => hit.out).map(hit => hit.ray))
  if knots.size < 2 {
    return [Stretch { hits: basin, knot: knots.first() else [] }]
  }

  var stretches = knots.map(knot => Stretch { hits: [], knot })
  for i, bottom in basins.bottoms(sharp) {
    stretches[nearest_knot(knots, bottom)].hits.push(basin[i])
  }

  stretches
}

fn nearest_ray(knot: Knot, ray: Point) -> Point {
  knot.min_by(it => it.distance_to(ray)) else panic("a knot has a ray")
}

fn nearest_knot(knots: [Knot], ray: Point) -> Size {
  List.filled_by(knots.size, i => i).min_by(i => nearest_ray(knots[i], ray).distance_to(ray))
    else panic("there are knots")
}

// Each ray joins up all the knots that it has a bright arc to, or else starts one.
fn gather(sky: Sky, galaxy: Galaxy, centers: [Point]) -> List<Knot> {
  claim every knot in result {
    every ray in knot {
      any center in centers { identical(ray, center) }
    }
  }

  var knots = List<Knot>()
  for center in centers {
    var joined = List<Point>(), apart = List<Knot>()
    for knot in take knots {
      if stays_bright(sky, galaxy, nearest_ray(knot, center), center) {
        joined.extend(knot)
      } else {
        apart.push(knot)
      }
    }

    knots = apart + [joined + [center]]
  }

  knots
}

// Follows the middle of the arc between two rays, by finding where it passes halfway between them.
fn stays_bright(sky: Sky, galaxy: Galaxy, from: Point, to: Point) -> Bool {
  steps = from.distance_to(to) / rays.spacing(galaxy) * fineness
  if steps < 2.0 { return true }

  sideways = Point { x: to.y - from.y, y: from.x - to.x } / steps
  reach = (steps / 2.0).to_int() else panic("both rays are on the grid")
  rough = middle_of_cut(sky, galaxy, (from + to) / 2.0, sideways, reach)

  // Across a thin arc, the light changes a good deal within one of those steps.
  middle = middle_of_cut(sky, galaxy, rough, sideways / 8.0, 4)
  is_bright(sky, galaxy, middle)
    and stays_bright(sky, galaxy, from, middle)
    and stays_bright(sky, galaxy, middle, to)
}

// Of the rays up to `reach` steps from a place, the one that lands nearest to the galaxy's center.
fn middle_of_cut(sky: Sky, galaxy: Galaxy, place: Point, step: Point, reach: Int) -> Point {
  cut = List.filled_by(2 * reach + 1, i => place + step * F64(i - reach))
  cut.min_by(ray => rays.spot(sky, galaxy, ray).length()) else panic("a cut has rays")
}

fn is_bright(sky: Sky, galaxy: Galaxy, ray: Point) -> Bool {
  light = galaxy.light(sky.landing(ray, galaxy.depth))
  light.total() >= least_light * galaxy.light(galaxy.center).total()
}
