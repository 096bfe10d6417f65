import math { tau }
import ./layout { Layout }
import ./samples { middle, round_mass, sky_of }

test "a round mass has a whole circle at the radius where its density is 0.4" {
  // 10 / 2r * (1 - u) * (1 - 5u), with u = (r / 45)^2, is 0.4 at r = 9.37.
  lens = sky_of([]).lens
  circle =
    around(lens, lens.clumps[0]).filter(it => it.from.distance_to(middle).is_near(9.37, 0.05))
  expect circle.sum(it => it.from.distance_to(it.to)).is_near(tau * 9.37, 0.2)
}

test "every contour of a field's clumps is on a level, and none is cut off" {
  lens = Layout.of(1).sky.lens
  clump = lens.clumps[each(0..12)]
  segments = around(lens, clump)
  expect segments.size > 500
  for segment in segments {
    expect segment.from.distance_to(clump.center) < extent(clump)
    expect levels.any(level => lens.density(segment.from).is_near(level, level * 0.05))
  }
}
