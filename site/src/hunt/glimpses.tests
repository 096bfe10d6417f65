// Clicks anywhere on a patch, against a slow model that knows nothing of the grid of rays.
import ../sky/galaxy { Galaxy, Glare }
import ../sky/geometry { Point }
import ../sky/layout { Layout }
import ../sky/sky { GalaxyId, Sky }
import ./first_field { horseshoe, tangle, whirlpool }
import ./image { image_along }
import ./logbook { Link }

test "a glimpse of a galaxy from behind a brighter one is a twin of its clear image" {
  (field, glimpse, clear) = each(
    (34, Point { x: 291.25, y: 318.18 }, Point { x: 303.4, y: 341.1 }),
    (44, Point { x: 518.05, y: 81.01 }, Point { x: 513.7, y: 81.6 }),
    (90, Point { x: 877.2, y: 287.15 }, Point { x: 878.9, y: 280.8 }),
  )

  sky = Layout.of(field).sky
  first = image_along(sky, glimpse) else panic("the galaxy shines through there")
  second = image_along(sky, clear) else panic("there's a clear image")
  expect Link { first, second }.verdict() == :twins
  expect not first.is_recognizable() and image_along(sky, first.heart) == first
}

test "a glimpse of an image's hidden end isn't taken for a neighbor that's in plain view" {
  sky = Layout.of(1).sky
  first = image_along(sky, Point { x: 121.3702, y: 234.3484 }) else panic("an arc's end shows")
  second = image_along(sky, Point { x: 124.2117, y: 236.6825 }) else panic("so does its twin")
  expect Link { first, second }.verdict() == :twins
}

test "a galaxy that's only ever glimpsed isn't taken for dark sky" {
  expect image_along(Layout.of(24).sky, Point { x: 836.37, y: 117.92 })?.id.galaxy == 4637
}

test "hiding the glare changes a click only where it would have picked a golden galaxy" {
  set_time_limit(120s)
  sky = Layout.of(1).sky
  center = sky.lens.clumps[each(horseshoe, tangle, whirlpool)].center
  var uncovered = 0
  for index in 0..400 {
    ray = center + Point.heading(F64(index)) * (F64(index) * 0.03)
    (shown, hidden) = (image_along(sky, ray), image_along(sky, ray, :hidden))
    if shown is none or (shown is some(image) and sky.galaxies[image.id.galaxy].host is none) {
      expect hidden == shown
    } else if hidden is some(image) {
      expect sky.galaxies[image.id.galaxy].host is none
      expect image_along(sky, image.heart, image.glare) == image
      uncovered += 1
    }
  }

  expect uncovered > 0
}

// The model tries a square of this many rays a side, a tenth of an arcsecond apart.
const side = 601

fn ray_at(center: Point, index: Int) -> Point {
  center + Point { x: F64(index % side - side / 2), y: F64(index / side - side / 2) } * 0.1
}

// Groups the rays that land on or near a galaxy into islands, with plain dark sky between them.
fn islands(galaxy: Galaxy, center: Point, bends: [Point]) -> List<List<Point>> {
  var is_left = List.filled_by(bends.size, index => {
    galaxy.on_face(ray_at(center, index) - bends[index] * galaxy.depth.lever).length() < 1.6
  })

  var found = List<List<Point>>()
  for start in 0..bends.size {
    if not is_left[start] { continue }
    var island = List<Point>(), waiting: List<Int> = [start]
    while waiting.pop() is some(index) {
      if is_left.get(index) != true { continue }
      is_left[index] = false
      island.push(ray_at(center, index))
      waiting.extend([index - 1, index + 1, index - side, index + side])
    }

    found.push(island)
  }

  found
}

// Whether an island runs off the square, beyond which it might join another.
fn is_cut_off(island: [Point], center: Point) -> Bool {
  island.any(ray => max((ray - center).x.abs(), (ray - center).y.abs()) > 29.95)
}

// A ray on each island where the galaxy can be seen at all.
fn clicks_on(sky: Sky, id: GalaxyId, center: Point, bends: [Point], glare: Glare) -> List<Point> {
  islands(sky.galaxies[id], center, bends)
    .filter(island => not is_cut_off(island, center))
    .filter_map(island => island.first_where(ray => sky.galaxy_along(ray, glare) == id))
}

test "two views of a galaxy with dark sky between them are twins, however little shows" {
  set_time_limit(120s)
  (field, clump) = each((1, 4), (1, 5), (34, 11), (44, 5), (11, 14), (90, 12))
  glare = each(Glare.shown, :hidden)
  sky = Layout.of(field).sky
  center = sky.lens.clumps[clump].center
  bends = List.filled_by(side * side, index => sky.lens.bend(ray_at(center, index)))
  var pairs = 0
  for id, galaxy in sky.galaxies {
    if galaxy.depth == :foreground or galaxy.center.distance_to(center) > 14.0 { continue }
    images = clicks_on(sky, id, center, bends, glare)
      .map(ray => image_along(sky, ray, glare) else panic("the galaxy is seen there"))
    for later, second in images {
      for first in images[..later] { expect Link { first, second }.verdict() == :twins }
      pairs += later
    }
  }

  expect pairs > 0
}
