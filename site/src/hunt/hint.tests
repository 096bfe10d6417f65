import random
import ../images/picking { image_along, images_of }
import ../optics/telescope { Aim }
import ../sky/geometry { Point }
import ./logbook { Link }

// Clicks on each image that's circled, and holds and lets go of them as the page does.
fn follow_hints(field: Field, edit book: Logbook, size: Point, at_first: Image? = none) {
  var telescope = Telescope { aim: Aim(at_first?.heart else Point {}, 6.0), size }
  var held = at_first
  for _ in 0..200 {
    match next(field, book, telescope, held) else break {
      :visit(challenge) => {
        held = none
        telescope.aim = telescope.framing_clump(field.sky.lens.clumps[challenge.clump])
      }
      :look_at(second) => {
        if held is some(first) and first.id.galaxy == second.id.galaxy {
          count = book.links.size
          expect book.enter(Link { first, second }) == :twins and book.links.size == count + 1
          if field.challenges.all(it => book.apart_from(second, it).is_empty()) {
            held = none
            continue
          }
        }

        held = second
      }
    }
  }
}

test "following the hints solves a whole field, on a large screen or a small one" {
  set_time_limit(120s)
  field = Field.of(each(1..=4))
  var book = Logbook()
  follow_hints(field, edit book, each(Point { x: 1200.0, y: 800.0 }, Point { x: 320.0, y: 200.0 }))
  expect field.challenges.all(challenge => book.has_solved(challenge))
}

test "following the hints solves a field, whatever was linked or held before" (seed: u32) {
  set_time_limit(120s)
  field = Field.of(1)
  families = field.challenges.flat_map(it => it.families)

  // These have the images that are too small to be asked for too.
  galaxies = families.map(family => images_of(field.sky, family.galaxy))
  var rng = random.new(seed)
  var book = Logbook()
  for images in galaxies {
    for _ in 0..rng.below(images.size + 1) {
      pair = rng.sample(images, 2)
      book.enter(Link { first: pair[0], second: pair[1] })
    }
  }

  held = rng.sample(galaxies.flat_map(it => it), 1).first()
  follow_hints(field, edit book, Point { x: 1200.0, y: 800.0 }, at_first: held)
  expect field.challenges.all(challenge => book.has_solved(challenge))
}

test "the pixel in the middle of a hint's circle shows the image that's meant" {
  set_time_limit(120s)
  field = Field.of(each(271, 309, 9932))
  var telescope = Telescope { aim: Aim(Point {}, 1.0), size: Point { x: 1200.0, y: 800.0 } }
  for challenge in field.challenges {
    telescope.aim = telescope.framing_clump(field.sky.lens.clumps[challenge.clump])
    for image in challenge.images() {
      middle = telescope.to_screen(image.heart)
      pixel = Point { x: middle.x.round(), y: middle.y.round() }
      expect image_along(field.sky, telescope.to_sky(pixel)) == image
    }
  }
}

// That's half a pixel on a small phone, with the widest patch in view.
test "a click that's within 0.2 of what a hint circles picks that image" {
  set_time_limit(120s)
  field = Field.of(each(1, 11, 84, 91, 336, 395))
  for image in field.challenges.flat_map(challenge => challenge.images()) {
    for step in 1..=40 {
      ray = image.heart + Point.heading(F64(step) * 2.4) * (F64(step) * 0.005)
      expect field.sky.galaxy_along(ray) == image.id.galaxy
      if step == 40 { expect image_along(field.sky, ray) == image }
    }
  }
}
