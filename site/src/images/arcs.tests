// Where one image ends and the next begins, against a slow model of the rule in README.md.
import ../hunt/logbook { Link, Verdict }
import ../sky/galaxy { Galaxy }
import ../sky/geometry { Point }
import ../sky/layout { Layout }
import ../sky/lens { Clump, Lens, Mass }
import ../sky/samples { Looks, cross, far_galaxy, from_middle, middle, round_mass, sky_of, spread }
import ../sky/sky { GalaxyId, Sky }
import ./picking { image_along, images_of }

// How far a ray lands from the galaxy's center, and in which direction.
fn miss(sky: Sky, galaxy: Galaxy, ray: Point) -> Point {
  galaxy.on_face(sky.landing(ray, galaxy.depth))
}

// The center is seen inside each small triangle of rays whose landings surround it. This sweeps the
// whole patch on a grid of its own, so it doesn't rest on the search that it checks. It counts
// the knots that are only seen without the glare.
fn centers_seen(sky: Sky, id: GalaxyId) -> List<Point> {
  galaxy = sky.galaxies[id]
  (count, step) = (280, 0.23)
  start = galaxy.center - Point { x: 1.0, y: 1.0 } * (F64(count) * step / 2.0 + 0.07)
  grid = List.filled_by(
    count * count,
    i => start + Point { x: F64(i % count), y: F64(i / count) } * step,
  )
  misses = grid.map(ray => miss(sky, galaxy, ray))
  var centers = List<Point>()
  for i in count..grid.size - count {
    if i % count == 0 or i % count == count - 1 { continue }
    for side in [1, -1] {
      corner = misses[i]
      (a, b) = (misses[i + side] - corner, misses[i + side * count] - corner)
      (u, v) = (cross(b, corner) / cross(a, b), cross(corner, a) / cross(a, b))
      if u >= 0.0 and v >= 0.0 and u + v <= 1.0 {
        centers.push(grid[i] + Point { x: u, y: v } * (F64(side) * step))
      }
    }
  }

  centers.filter(
    ray => miss(sky, galaxy, ray).length() < 0.03 and sky.galaxy_along(ray, :hidden) == id
  )
}

// The middle of an arc is where its rays land nearer to the center than those on either side.
fn middles_of_arcs(sky: Sky, galaxy: Galaxy, cut: [Point]) -> List<Point> {
  outs = cut.map(ray => miss(sky, galaxy, ray).length())
  var middles = List<Point>()
  for i, out in outs {
    if outs[max(i - 1, 0)..min(i + 2, outs.size)].min() == out { middles.push(cut[i]) }
  }

  middles
}

// Cuts across the way between two knots at 24 places, to find one where no arc has half their
// light.
fn dims_below_half(sky: Sky, galaxy: Galaxy, from: Point, to: Point) -> Bool {
  half = galaxy.light(galaxy.center).total() / 2.0
  sideways = Point { x: to.y - from.y, y: from.x - to.x } / 600.0
  for step in 1..25 {
    start = from + (to - from) * (F64(step) / 25.0)
    middles =
      middles_of_arcs(sky, galaxy, List.filled_by(601, i => start + sideways * F64(i - 300)))
    if middles.all(ray => galaxy.light(sky.landing(ray, galaxy.depth)).total() < half) {
      return true
    }
  }

  false
}

// Knots get the same label if there's a way between them, perhaps by others, that never dims so
// far.
fn labels(sky: Sky, galaxy: Galaxy, centers: [Point]) -> List<Int> {
  var found = List.filled_by(centers.size, i => i)
  for later in 0..centers.size {
    for earlier in 0..later {
      if dims_below_half(sky, galaxy, centers[earlier], centers[later]) { continue }
      found = found.map(label => if label == found[later] { found[earlier] } else { label })
    }
  }

  found
}

fn expect_dimming_to_separate(sky: Sky, id: GalaxyId) {
  centers = centers_seen(sky, id)
  images = centers.map(ray => image_along(sky, ray, :hidden) else panic("the center is seen there"))
  label = labels(sky, sky.galaxies[id], centers)
  for later, second in images {
    for earlier, first in images[..later] {
      if label[earlier] != label[later] { expect Link { first, second }.verdict() == :twins }
    }

    // A hint or a saved link points at an image by its heart.
    expect image_along(sky, second.heart, second.glare) == second
  }
}

test "in whole fields, knots are twins wherever the light between them falls below half" {
  set_time_limit(120s)
  layout = Layout.of(each(1, 4, 13, 78, 135, 1059, 8350))
  expect layout.sources.flat_map(behind => behind).sum(id => centers_seen(layout.sky, id).size) > 50
  for id in layout.sources.flat_map(behind => behind) { expect_dimming_to_separate(layout.sky, id) }
}

fn behind_two_masses(looks: Looks, x: u8, y: u8, flattening: u8, bearing: u8) -> Sky {
  oval = Mass { ..round_mass, core: 2.0, flattening: 0.12 + 0.12 * spread(flattening) }
  satellite = Mass { center: middle + Point.heading(F64(bearing)) * 10.0, strength: 2.5, core: 1.2 }
  galaxy = looks.galaxy(3.0 * spread(x), 3.0 * spread(y))
  Sky(Lens { clumps: [Clump(middle, [oval, satellite])] }, [galaxy])
}

test "behind any pair of masses, knots are twins if the light between them falls below half" (
  looks: Looks,
  x: u8,
  y: u8,
  flattening: u8,
  bearing: u8,
) {
  set_time_limit(120s)

  // A star is sharp enough to dim between two knots in one square of the grid, but none is bent.
  if looks.shape == :star { return }
  expect_dimming_to_separate(behind_two_masses(looks, x, y, flattening, bearing), 0)
}

// A bright galaxy in front of the masses, right over one of the knots.
fn with_knot_covered(sky: Sky, choice: u8, lantern_of: Size?, radius: F64 = 1.0) -> Sky {
  knots = centers_seen(sky, 0)
  center = knots[Int(choice) % knots.size]
  cover = Galaxy { center, depth: :foreground, radius, brightness: 1000.0, lantern_of }
  Sky(sky.lens, sky.galaxies + [cover])
}

test "whichever knot the glare drowns out, knots are twins if the light falls below half" (
  looks: Looks,
  x: u8,
  y: u8,
  flattening: u8,
  bearing: u8,
  choice: u8,
) {
  set_time_limit(120s)
  if looks.shape == :star { return }
  sky = behind_two_masses(looks, x, y, flattening, bearing)
  expect_dimming_to_separate(with_knot_covered(sky, choice, lantern_of: 0), 0)
}

test "a covered knot divides a ring that dims, but only if it's the glare that covers it" {
  (offset, lantern_of, verdict) =
    each<(F64, Size?, Verdict)>((0.3, 0, :twins), (0.05, 0, :same_image), (0.3, none, :same_image))

  sky = with_knot_covered(sky_of([far_galaxy(offset, 0.0)]), 0, lantern_of, radius: 4.0)
  first = image_along(sky, from_middle(6.5, 6.5)) else panic("the ring passes there")
  second = image_along(sky, from_middle(-6.5, 6.5)) else panic("the ring passes there")
  expect Link { first, second }.verdict() == verdict
}

test "every star is in front of the masses" {
  stars = Layout.of(each(1, 9999)).sky.galaxies.filter(it => it.shape == :star)
  expect stars.size > 50 and stars.all(star => star.depth == :foreground)
}

test "knots are twins where a thin arc only just dims below half" {
  looks = Looks { shape: :spiral, seed: 602, turn: 56, width: 69 }
  expect_dimming_to_separate(behind_two_masses(looks, 150, 245, 119, 59), 0)
}

test "a ring is two images if it dims below half between its knots, and one if it keeps 60%" {
  // Halfway around a round mass's ring, the rays pass the galaxy's center by as much as the galaxy
  // is out of line. So the light there is what the galaxy has in line with the mass.
  galaxy = far_galaxy(F64(each(0..25)) * 0.02, 0.0)
  share = galaxy.light(middle).total() / galaxy.light(galaxy.center).total()
  count = images_of(sky_of([galaxy]), 0).size
  if share < 0.5 { expect count == 2 }
  if share > 0.6 { expect count == 1 }
}

test "a galaxy that's stretched but seen once is one image, whatever its arms and young stars" (
  looks: Looks,
  x: u8,
  y: u8,
) {
  set_time_limit(120s)

  // A mass can only show a galaxy twice if its strength is about as great as its core.
  gentle = Mass { center: middle, strength: 8.0, core: 12.0, flattening: 0.15 }
  sky = sky_of([looks.galaxy(6.0 * spread(x), 6.0 * spread(y))], mass: gentle)
  expect images_of(sky, 0).size == 1
}

test "a galaxy that's seen twice is two images, whatever its arms and young stars" (looks: Looks) {
  set_time_limit(120s)
  expect images_of(sky_of([looks.galaxy(4.0, 0.0)]), 0).size == 2
}

// The rays straight across the arc from a knot, on both sides, as far as the galaxy's edge. It
// stops short where the rays turn back toward the center, since another knot lies that way.
fn flanks(sky: Sky, galaxy: Galaxy, knot: Point) -> List<Point> {
  across = List
      .filled_by(32, turn => Point.heading(F64(turn) * 0.098) * 0.05)
      .max_by(step => miss(sky, galaxy, knot + step).length())
    else panic("there are directions")
  var found = List<Point>()
  for step in [across, across * -1.0] {
    var ray = knot
    for level in [0.6, 0.95] {
      while miss(sky, galaxy, ray).length() + 0.01
          < miss(sky, galaxy, ray + step).length()
          < level {
        ray += step
      }

      found.push(ray)
    }
  }

  found
}

// A ray that's less than twice as far from some other knot could fairly go with either.
fn expect_flanks_to_go_with_knots(sky: Sky, id: GalaxyId) {
  knots = centers_seen(sky, id)
  for knot in knots {
    image = image_along(sky, knot, :hidden) else panic("the center is seen there")
    if not image.is_recognizable() { continue }
    for ray in flanks(sky, sky.galaxies[id], knot) {
      if knots.any(it => it != knot and it.distance_to(ray) < 2.0 * knot.distance_to(ray)) {
        continue
      }

      if sky.galaxy_along(ray) == id { expect image_along(sky, ray) == image }
    }
  }
}

test "in whole fields, the whole width of an arc at a knot is that knot's image" {
  set_time_limit(120s)
  layout = Layout.of(each(1, 3, 11, 15))
  for id in layout.sources.flat_map(behind => behind) {
    expect_flanks_to_go_with_knots(layout.sky, id)
  }
}

test "behind any oval mass, the whole width of an arc at a knot is that knot's image" (
  looks: Looks,
  x: u8,
  y: u8,
  flattening: u8,
) {
  set_time_limit(120s)
  oval = Mass { ..round_mass, core: 2.0, flattening: 0.12 + 0.12 * spread(flattening) }
  galaxy = looks.galaxy(3.0 * spread(x), 3.0 * spread(y))
  expect_flanks_to_go_with_knots(sky_of([galaxy], mass: oval), 0)
}
