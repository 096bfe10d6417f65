// Places in real fields where it's hard to tell where an image ends.
import ../hunt/logbook { Link, Verdict }
import ../sky/geometry { Point }
import ../sky/layout { Layout }
import ../sky/sky { Sky }
import ./picking { image_along }

fn verdict_between(sky: Sky, one: Point, other: Point) -> Verdict? {
  Link { first: try image_along(sky, one), second: try image_along(sky, other) }.verdict()
}

test "a tiny knot is an image of its own, even where it barely shines through a lantern" {
  sky = Layout.of(1).sky
  first = image_along(sky, Point { x: 83.7, y: 567.1 }) else panic("it's in The Scythe's middle")
  second = image_along(sky, Point { x: 78.6, y: 571.6 }) else panic("it's the nearest twin")
  expect Link { first, second }.verdict() == :twins
}

test "a knot that all but shows the center is an image, and young stars in an arm aren't" {
  // The first's rays turn back 0.03 of a radius short of the center. The second's stay 0.2 away,
  // though it has three quarters of the center's light, and the arc dims to a fifth on the way.
  (field, one, other, verdict) = each(
    (16, Point { x: 490.3, y: 325.5 }, Point { x: 488.9, y: 313.2 }, Verdict.twins),
    (1, Point { x: 778.5, y: 375.9 }, Point { x: 780.4, y: 366.4 }, Verdict.same_image),
  )

  sky = Layout.of(field).sky
  first = image_along(sky, one) else panic("there's a knot")
  second = image_along(sky, other) else panic("there's a bright spot on the same arc")
  expect Link { first, second }.verdict() == verdict
}

test "the light just beside a knot is that knot's image, and not its twin's along the arc" {
  (field, beside, knot, twin) = each(
    (8, Point { x: 340.09, y: 562.08 }, Point { x: 340.0, y: 563.3 }, Point { x: 334.7, y: 553.2 }),
    (
      62,
      Point { x: 839.17, y: 556.16 },
      Point { x: 839.9, y: 556.6 },
      Point { x: 839.1, y: 550.3 },
    ),
    (86, Point { x: 697.4, y: 460.05 }, Point { x: 698.3, y: 459.5 }, Point { x: 695.6, y: 468.9 }),
  )

  sky = Layout.of(field).sky
  expect verdict_between(sky, beside, twin) == :twins
  expect verdict_between(sky, beside, knot) == :same_image
}

test "an arc's outer arm is part of the arc, and not dark sky or a fainter galaxy" {
  (arm, twin) = each(
    (Point { x: 488.1, y: 315.14 }, Point { x: 474.0, y: 310.0 }),
    (Point { x: 470.55, y: 323.24 }, Point { x: 474.0, y: 310.0 }),
    (Point { x: 746.88, y: 463.0 }, Point { x: 729.3, y: 477.4 }),
  )

  expect verdict_between(Layout.of(3).sky, arm, twin) == :twins
}
