import ../sky/galaxy { Galaxy }
import ../sky/geometry { Point }
import ../sky/lens { Mass }
import ../sky/samples { far_galaxy, from_middle, round_mass, sky_of }

fn is_at(image: Image, x: F64, y: F64) -> Bool { image.heart.distance_to(from_middle(x, y)) < 0.4 }

fn area_of(image: Image) -> F64 { image.area else panic("a clear image is measured") }

test "a galaxy to one side of a round mass has two images, and the outer is the larger" {
  [inner, outer] = images_of(sky_of([far_galaxy(4.0, 0.0)]), 0)
      .sorted_by(image => area_of(image)) else {
    panic("there should be two images")
  }

  expect is_at(inner, -5.683, 0.0) and is_at(outer, 12.513, 0.0)

  // The bright part is 3.46 square arcseconds, and the two magnifications are 1.28 and 2.55.
  expect area_of(inner).is_near(4.43, 0.3) and area_of(outer).is_near(8.8, 0.4)
}

test "an oval mass makes a cross of four images, and a speck in its core" {
  oval = Mass { ..round_mass, core: 2.0, flattening: 0.2 }
  images = images_of(sky_of([far_galaxy(0.0, 0.0)], mass: oval), 0)
  expect images.size == 5
  expect images.filter(image => not image.is_recognizable()).map(image => is_at(image, 0.0, 0.0))
    == [true]
}

test "an even ring is one image, and a ring that dims on both sides is two" {
  expect images_of(sky_of([far_galaxy(0.0, 0.0)]), 0).size == 1
  expect images_of(sky_of([far_galaxy(0.9, 0.0)]), 0).size == 2
}

test "a galaxy that's far from any mass has one image, whatever its outline" (
  turn: u8,
  size: u8,
  width: u8,
) {
  galaxy = Galaxy {
    ..far_galaxy(80.0, 0.0, radius: 0.5 + F64(size) / 40.0),
    roundness: 0.3 + F64(width) / 400.0,
    axis: Point.heading(F64(turn)),
  }

  expect images_of(sky_of([galaxy]), 0).size == 1
}

test "an image that's hidden by a brighter galaxy isn't counted" {
  veil = Galaxy {
    center: from_middle(-5.683, 0.0),
    depth: :foreground,
    radius: 12.0,
    brightness: 50.0,
  }

  images = images_of(sky_of([far_galaxy(4.0, 0.0), veil]), 0)
  expect images.map(image => is_at(image, 12.513, 0.0)) == [true]
}

test "both ends of an arc are the same image, and its twin is another" {
  sky = sky_of([far_galaxy(4.0, 0.0)])
  top = image_along(sky, from_middle(12.0, -3.0))
  expect top is not none and top == image_along(sky, from_middle(12.0, 3.0))
  expect image_along(sky, from_middle(-5.683, 0.0))?.id.galaxy == 0
  expect image_along(sky, from_middle(-5.683, 0.0)) != top
}

test "a near miss finds the image, and a wide one finds nothing" {
  sky = sky_of([far_galaxy(4.0, 0.0)])
  expect image_near(sky, from_middle(14.5, 0.0), 0.0) is none
  expect image_near(sky, from_middle(14.5, 0.0), 1.0) == image_along(sky, from_middle(12.5, 0.0))
  expect image_near(sky, from_middle(17.0, 0.0), 1.0) is none
}
