import ../optics/telescope { Aim }
import ../sky/geometry { Point }
import ./image { image_along }
import ./logbook { Link }

test "following the hints solves a whole field, on a large screen or a small one" {
  set_time_limit(120s)
  field = Field.of(each(1..=4))
  size = each(Point { x: 1200.0, y: 800.0 }, Point { x: 320.0, y: 200.0 })
  var telescope = Telescope { aim: Aim(Point {}, 1.0), size }
  var book = Logbook(), held: Image? = none
  for _ in 0..200 {
    match next(field, book, telescope, held) else break {
      :visit(challenge) =>
        telescope.aim = telescope.framing_clump(field.sky.lens.clumps[challenge.clump])
      :look_at(second) => if held.take() is some(first) {
        expect book.enter(Link { first, second }) == :twins
      } else {
        held = second
      }
    }
  }

  expect field.challenges.all(challenge => book.has_solved(challenge))
}

test "the pixel in the middle of a hint's circle shows the image that's meant" {
  set_time_limit(120s)
  field = Field.of(each(271, 309, 9932))
  var telescope = Telescope { aim: Aim(Point {}, 1.0), size: Point { x: 1200.0, y: 800.0 } }
  for challenge in field.challenges {
    telescope.aim = telescope.framing_clump(field.sky.lens.clumps[challenge.clump])
    for image in challenge.images() {
      middle = telescope.to_screen(image.heart)
      pixel = Point { x: middle.x.round(), y: middle.y.round() }
      expect image_along(field.sky, telescope.to_sky(pixel)) == image
    }
  }
}

// That's half a pixel on a small phone, with the widest patch in view.
test "a click that's within 0.2 of what a hint circles picks that image" {
  set_time_limit(120s)
  field = Field.of(each(1, 11, 84, 91, 336, 395))
  for image in field.challenges.flat_map(challenge => challenge.images()) {
    for step in 1..=40 {
      ray = image.heart + Point.heading(F64(step) * 2.4) * (F64(step) * 0.005)
      expect field.sky.galaxy_along(ray) == image.id.galaxy
      if step == 40 { expect image_along(field.sky, ray) == image }
    }
  }
}
