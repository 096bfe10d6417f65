import ./galaxy { Galaxy, Light }
import ./geometry { Point }
import ./layout { Layout }
import ./samples { far_galaxy, from_middle, middle, sky_of }

test "a galaxy right behind a round mass is seen as a ring" {
  sky = sky_of([far_galaxy(0.0, 0.0)])
  outward = Point.heading(F64(each(0..12) * 30).to_radians())
  expect sky.galaxy_along(middle + outward * 9.185) == 0
  expect sky.galaxy_along(middle + outward * 5.0) is none
  expect sky.galaxy_along(middle + outward * 13.0) is none
}

test "a galaxy to one side is seen twice, and not where it really is" {
  // 12.513 - 8.513 and -5.683 + 9.683 are both 4.
  sky = sky_of([far_galaxy(4.0, 0.0)])
  expect sky.galaxy_along(from_middle(12.513, 0.0)) == 0
    and sky.galaxy_along(from_middle(-5.683, 0.0)) == 0
  expect sky.light_along(from_middle(4.0, 0.0), sky.lens) == Light {}

  outer = sky.light_along(from_middle(12.513, 0.0), sky.lens)
  inner = sky.light_along(from_middle(-5.683, 0.0), sky.lens)
  expect outer.red > 1.0 and outer.red.is_near(inner.red, 0.02)
}

test "a nearer galaxy makes a smaller ring, and one in front makes none" {
  nearer = sky_of([Galaxy { ..far_galaxy(0.0, 0.0), depth: :middle }])
  expect nearer.galaxy_along(from_middle(6.69, 0.0)) == 0
    and nearer.galaxy_along(from_middle(9.185, 0.0)) is none

  in_front = sky_of([Galaxy { ..far_galaxy(0.0, 0.0), depth: :foreground }])
  expect in_front.galaxy_along(from_middle(0.5, 0.0)) == 0
    and in_front.galaxy_along(from_middle(6.69, 0.0)) is none
}

test "without the mass, a galaxy is seen once, where it really is" {
  galaxy = far_galaxy(4.0, 0.0)
  sky = sky_of([galaxy])
  unbent = sky.lens.lightened(0, 1.0)
  expect sky.light_along(from_middle(4.5, 0.5), unbent) == galaxy.light(from_middle(4.5, 0.5))
  expect sky.light_along(from_middle(12.513, 0.0), unbent) == Light {}
}

test "of two galaxies in line, the brighter is the one that's seen" {
  veil = Galaxy { center: from_middle(12.513, 0.0), depth: :foreground, radius: 1.5 }
  for (brightness, seen) in [(0.5, 0), (2.0, 1)] {
    sky = sky_of([far_galaxy(4.0, 0.0), Galaxy { ..veil, brightness }])
    expect sky.galaxy_along(veil.center) == seen
  }
}

test "hiding the glare takes away a lantern, and leaves the arcs and other golden galaxies" {
  lantern = Galaxy { center: middle, depth: :foreground, radius: 3.0, lantern_of: 0 }
  bystander = Galaxy { ..lantern, center: from_middle(0.0, 20.0), lantern_of: none }
  sky = sky_of([far_galaxy(4.0, 0.0), lantern, bystander])
  expect sky.light_along(from_middle(0.0, 1.0), sky.lens).red > 0.1
  expect sky.light_along(from_middle(0.0, 1.0), sky.lens, :hidden) == Light {}
  for ray in [from_middle(12.513, 0.0), from_middle(-5.683, 0.0), bystander.center] {
    light = sky.light_along(ray, sky.lens, :hidden)
    expect light.red > 1.0 and light == sky.light_along(ray, sky.lens)
  }
}

// The proofs take a galaxy to end at its bounds, and say nothing of one that gives no light.
test "a galaxy gives light all over its face, and none beyond its bounds" {
  set_time_limit(120s)
  for galaxy in Layout.of(each(1, 9999)).sky.galaxies {
    (first, last) = galaxy.bounds()
    for step in 0..8 {
      spot = Point.heading(F64(step) * 0.8) * (0.99 - F64(step % 4) * 0.33)
      offset = Point { x: spot.x, y: spot.y * galaxy.roundness }.out_of_frame(galaxy.axis)
      place = galaxy.center + offset * galaxy.radius
      expect galaxy.covers(place) and galaxy.light(place).total() > 0.0

      along = first + (last - first) * (F64(step) / 8.0)
      for edge in [first, last] {
        expect galaxy.light(Point { ..edge, x: along.x }).total() < 1e-12
        expect galaxy.light(Point { ..edge, y: along.y }).total() < 1e-12
      }
    }
  }
}

test "a galaxy over the edge of the field is seen on both sides of it" {
  (center, outward) = each(
    (Point {}, Point { x: -0.5, y: -0.5 }),
    (Point { x: width, y: height }, Point { x: 0.5, y: 0.5 }),
  )

  galaxy = Galaxy { center, depth: :far, radius: 2.0 }
  sky = sky_of([galaxy])
  for ray in [center + outward, center - outward] {
    expect sky.galaxy_along(ray) == 0 and sky.light_along(ray, sky.lens) == galaxy.light(ray)
  }
}
