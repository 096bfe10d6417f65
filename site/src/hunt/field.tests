// These try whole fields, and compare the clever searches with slow and obvious ones.
import ../images/picking { image_along }
import ../images/rays
import ../sky/galaxy { Light }
import ../sky/geometry { Point }
import ../sky/sky { GalaxyId }
import ./logbook { Link, Logbook }

test "a field has thousands of galaxies, and is the same each time" {
  field = Field.of(1)
  expect field.sky.galaxies.size > 10000
  expect field == Field.of(1) and field != Field.of(2)
}

test "the first twenty fields have a dozen challenges each, and no wisp is among them" {
  set_time_limit(120s)
  field = Field.of(each(1..=20))
  expect field.challenges.map(challenge => challenge.clump) == List.filled_by(12, i => i)
}

// Saved links and trials rest on these. The sums are from before any view was set apart.
test "fields ask for the images that they always have" {
  set_time_limit(120s)
  (number, count, places, area) = each(
    (1, 51, 54239.0205, 765.0284),
    (18, 49, 49191.1371, 672.9865),
    (349, 52, 52545.4481, 650.4104),
    (447, 46, 56302.1589, 658.1377),
    (1650, 46, 46457.5994, 761.3845),
  )

  images = Field.of(number).challenges.flat_map(challenge => challenge.images())
  expect images.size == count and images.filter_map(it => it.area).sum().is_near(area, 1e-4)
  expect images.sum(it => it.heart.x + 2.0 * it.heart.y).is_near(places, 1e-4)
}

test "every challenge can be solved by pointing at its images" {
  set_time_limit(120s)
  field = Field.of(each(1..=5))
  var book = Logbook()
  for challenge in field.challenges {
    expect not book.has_solved(challenge)
    for family in challenge.families {
      marked = family.images.filter_map(image => image_along(field.sky, image.heart))
      for second in marked[1..] {
        expect book.enter(Link { first: marked[0], second }) == :twins
      }
    }

    expect book.has_solved(challenge)
  }
}

// Tries every galaxy in the sky, and returns their light and the brightest that's seen there.
fn look_slowly(sky: Sky, ray: Point) -> (Light, GalaxyId?) {
  bend = sky.lens.bend(ray)
  var total = Light {}, seen: GalaxyId? = none, brightest = 0.0
  for id, galaxy in sky.galaxies {
    landing = ray - bend * galaxy.depth.lever
    light = galaxy.light(landing)
    total += light
    counts = galaxy.on_face(landing).length() < 1.0 or light.total() >= 0.04
    if counts and light.total() > brightest { (seen, brightest) = (id, light.total()) }
  }

  (total, seen)
}

test "a ray shows what it would if it tried every galaxy" {
  set_time_limit(120s)
  sky = Layout.of(1).sky
  var lit = 0
  for clump in sky.lens.clumps {
    for step in 0..60 {
      ray = clump.center + Point.heading(F64(step)) * (F64(step) * 0.5)
      (light, seen) = look_slowly(sky, ray)
      expect sky.light_along(ray, sky.lens).total().is_near(light.total(), 1e-9)
      expect sky.galaxy_along(ray) == seen
      if seen is not none { lit += 1 }
    }
  }

  expect lit > 100
}

test "the search for a galaxy's rays finds all that a sweep of its patch does" {
  set_time_limit(120s)
  layout = Layout.of(each(1, 2))
  for id in layout.sources.flat_map(behind => behind) {
    galaxy = layout.sky.galaxies[id]
    var swept = 0
    for row in -160..160 {
      for column in -160..160 {
        ray = galaxy.center + Point { x: F64(column), y: F64(row) } * rays.spacing(galaxy)
        if layout.sky.leads_to(ray, id) { swept += 1 }
      }
    }

    expect rays.hits_on(layout.sky, id).count(hit => layout.sky.leads_to(hit.ray, id)) == swept
  }
}
