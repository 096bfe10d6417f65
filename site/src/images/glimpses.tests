// Clicks anywhere on a patch, against a slow model that knows nothing of the grid of rays.
import ../hunt/first_field { horseshoe, tangle, whirlpool }
import ../hunt/logbook { Link }
import ../sky/galaxy { Galaxy, Glare }
import ../sky/geometry { Point }
import ../sky/layout { Layout }
import ../sky/sky { GalaxyId, Sky }
import ./picking { image_along }
import ./sweep { Sweep, is_cut_off, side }

test "a glimpse of a galaxy from behind a brighter one is a twin of its clear image" {
  (field, glimpse, clear) = each(
    (34, Point { x: 291.25, y: 318.18 }, Point { x: 303.4, y: 341.1 }),
    (44, Point { x: 518.05, y: 81.01 }, Point { x: 513.7, y: 81.6 }),
    (90, Point { x: 877.2, y: 287.15 }, Point { x: 878.9, y: 280.8 }),
  )

  sky = Layout.of(field).sky
  first = image_along(sky, glimpse) else panic("the galaxy shines through there")
  second = image_along(sky, clear) else panic("there's a clear image")
  expect Link { first, second }.verdict() == :twins
  expect not first.is_recognizable() and image_along(sky, first.heart) == first
}

test "a glimpse of an image's hidden end isn't taken for a neighbor that's in plain view" {
  sky = Layout.of(1).sky
  first = image_along(sky, Point { x: 121.3702, y: 234.3484 }) else panic("an arc's end shows")
  second = image_along(sky, Point { x: 124.2117, y: 236.6825 }) else panic("so does its twin")
  expect Link { first, second }.verdict() == :twins
}

test "a galaxy that's only ever glimpsed isn't taken for dark sky" {
  expect image_along(Layout.of(24).sky, Point { x: 836.37, y: 117.92 })?.id.galaxy == 4637
}

test "hiding the glare changes a click only where it would have picked a lantern" {
  set_time_limit(120s)
  sky = Layout.of(1).sky
  center = sky.lens.clumps[each(horseshoe, tangle, whirlpool)].center
  var uncovered = 0
  for index in 0..400 {
    ray = center + Point.heading(F64(index)) * (F64(index) * 0.03)
    (shown, hidden) = (image_along(sky, ray), image_along(sky, ray, :hidden))
    if shown is none
        or (shown is some(image) and sky.galaxies[image.id.galaxy].lantern_of is none) {
      expect hidden == shown
    } else if hidden is some(image) {
      expect sky.galaxies[image.id.galaxy].lantern_of is none
      expect image_along(sky, image.heart, image.glare) == image
      uncovered += 1
    }
  }

  expect uncovered > 0
}

// Groups the rays that land on or near a galaxy, with plain dark sky between the groups.
fn glows(sweep: Sweep, galaxy: Galaxy) -> List<List<Int>> {
  var is_left = List.filled_by(
    side * side,
    index => galaxy.on_face(sweep.landing(galaxy, index)).length() < 1.6,
  )

  var found = List<List<Int>>()
  for start in 0..side * side {
    if not is_left[start] { continue }
    var glow = List<Int>(), waiting: List<Int> = [start]
    while waiting.pop() is some(index) {
      if is_left.get(index) != true { continue }
      is_left[index] = false
      glow.push(index)
      waiting.extend([index - 1, index + 1, index - side, index + side])
    }

    found.push(glow)
  }

  found
}

// A ray in each glow where the galaxy can be seen at all.
fn clicks_on(sky: Sky, id: GalaxyId, sweep: Sweep, glare: Glare) -> List<Point> {
  glows(sweep, sky.galaxies[id])
    .filter(glow => not is_cut_off(glow))
    .filter_map(glow => glow.first_where(i => sky.galaxy_along(sweep.ray(i), glare) == id))
    .map(index => sweep.ray(index))
}

test "two views of a galaxy with dark sky between them are twins, however little shows" {
  set_time_limit(120s)
  (field, clump) = each((1, 4), (1, 5), (34, 11), (44, 5), (11, 14), (90, 12))
  glare = each(Glare.shown, :hidden)
  sky = Layout.of(field).sky
  center = sky.lens.clumps[clump].center
  sweep = Sweep.of(sky, center)
  var pairs = 0
  for id, galaxy in sky.galaxies {
    if galaxy.depth == :foreground or galaxy.center.distance_to(center) > 14.0 { continue }
    images = clicks_on(sky, id, sweep, glare)
      .map(ray => image_along(sky, ray, glare) else panic("the galaxy is seen there"))
    for later, second in images {
      for first in images[..later] { expect Link { first, second }.verdict() == :twins }
      pairs += later
    }
  }

  expect pairs > 0
}
