const telescope = Telescope {
  aim: Aim(Point { x: 300.0, y: 200.0 }, 4.0),
  size: Point { x: 800.0, y: 600.0 },
}

test "the middle of the screen is where it's aimed" {
  expect telescope.to_screen(Point { x: 310.0, y: 195.0 }) == Point { x: 440.0, y: 280.0 }
  expect telescope.to_sky(Point { x: 440.0, y: 280.0 }) == Point { x: 310.0, y: 195.0 }
}

test "what's under a gesture stays under it, even at the limits of the zoom" {
  (from, to) = (Point { x: 420.0, y: 250.0 }, Point { x: 390.0, y: 310.0 })
  (zoom, scale) = each((1.0, 4.0), (2.5, 10.0), (100.0, 60.0), (0.0, 0.7917))
  moved = Telescope { ..telescope, aim: telescope.dragged(from, to, zoom) }
  expect moved.aim.scale.is_near(scale, 1e-4)
  expect moved.to_screen(telescope.to_sky(from)).distance_to(to) < 1e-9
}

test "a long drag stops at the edge of the field" {
  expect telescope.dragged(Point {}, Point { x: 9000.0, y: -9000.0 }, 1.0).center
    == Point { y: 640.0 }
}

test "a circle is framed between two rows, and within the screen's width" {
  center = Point { x: 100.0, y: 100.0 }
  aim = telescope.framing_between(center, 10.0, 50.0, 250.0)
  expect aim.scale == 10.0
  expect Telescope { ..telescope, aim }.to_screen(center) == Point { x: 400.0, y: 150.0 }

  narrow = Telescope { ..telescope, size: Point { x: 100.0, y: 600.0 } }
  expect narrow.framing_between(center, 10.0, 50.0, 250.0).scale == 5.0
}

test "a flight draws back on the way, and ends where it was going" {
  to = Aim(Point { x: 800.0, y: 200.0 }, 4.0)
  expect telescope.on_the_way(to, 0.0) == telescope.aim and telescope.on_the_way(to, 1.0) == to
  expect telescope.on_the_way(to, 0.5) == Aim(Point { x: 550.0, y: 200.0 }, 1.0 / 0.75)
}
