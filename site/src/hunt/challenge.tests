import ../images/picking { images_of }
import ../sky/galaxy { Galaxy }
import ../sky/samples { far_galaxy, from_middle, sky_of }

fn family_sizes(galaxies: [Galaxy]) -> List<Size>? {
  challenge = try Challenge.of(sky_of(galaxies), 0, List.filled_by(galaxies.size, id => id))
  challenge.families.map(family => family.images.size)
}

test "a patch with two clear images is a challenge" {
  expect family_sizes([far_galaxy(4.0, 0.0)]) == some([2])
}

test "a patch isn't a challenge if the second image is a speck" {
  galaxy = far_galaxy(7.0, 0.0)
  expect images_of(sky_of([galaxy]), 0).size == 2
  expect family_sizes([galaxy]) is none
}

test "a patch isn't a challenge if the second image is hidden" {
  veil = Galaxy {
    center: from_middle(-5.683, 0.0),
    depth: :foreground,
    radius: 12.0,
    brightness: 50.0,
  }

  expect family_sizes([far_galaxy(4.0, 0.0), veil]) is none
}

test "large images of two different galaxies don't make a challenge" {
  expect family_sizes([far_galaxy(15.0, 0.0), far_galaxy(-15.0, 0.0)]) is none
  expect family_sizes([]) is none
}

test "a challenge asks only for the galaxies that can be recognized twice" {
  galaxies = [far_galaxy(4.0, 0.0), far_galaxy(0.0, 7.0), far_galaxy(0.0, -3.0)]
  expect family_sizes(galaxies) == some([2, 2])
}

test "a family's magnification is that of its images together" {
  // The lens equation gives 1.28 and 2.55.
  galaxy = far_galaxy(4.0, 0.0)
  family = Family.of(sky_of([galaxy]), 0) else panic("it has two clear images")
  expect family.magnification(galaxy).is_near(3.83, 0.15)
}

// The area of a galaxy's bright part on one side of the round mass, counted ray by ray.
fn swept_area(galaxy: Galaxy, side: F64) -> F64 {
  sky = sky_of([galaxy])
  var count = 0
  for row in -200..200 {
    for column in 0..400 {
      ray = from_middle(side * (F64(column) + 0.5) * 0.05, (F64(row) + 0.5) * 0.05)
      if (ray - sky.lens.bend(ray)).distance_to(galaxy.center) < 0.7 * galaxy.radius { count += 1 }
    }
  }

  F64(count) * 0.05 * 0.05
}

test "as a galaxy moves out of line, its patch is a challenge until a sweep finds too little" {
  set_time_limit(120s)
  var kept = 0, dropped = 0
  for step in 0..12 {
    galaxy = far_galaxy(4.0 + F64(step) * 0.2, 0.0)
    smaller = min(swept_area(galaxy, -1.0), swept_area(galaxy, 1.0))
    if smaller.is_near(3.0, 0.1) { continue }

    expect family_sizes([galaxy]) == if smaller > 3.0 { some([2]) } else { none }
    if smaller > 3.0 { kept += 1 } else { dropped += 1 }
  }

  expect kept >= 4 and dropped >= 4
}
