import ../hunt/records { last_field }
import ./geometry { Point }
import ./samples { lens_of_field }

const round_mass = Mass { center: Point {}, strength: 10.0, core: 0.0 }

const oval_mass = Mass {
  center: Point { x: 3.0, y: -2.0 },
  strength: 6.0,
  core: 1.5,
  flattening: 0.25,
  axis: Point { x: 0.6, y: 0.8 },
}

fn lens_of(masses: [Mass]) -> Lens { Lens { clumps: [Clump(Point {}, masses)] } }

// A point of a grid that covers both masses' reach.
fn spot(across: i8, down: i8) -> Point { Point { x: F64(across) / 2.0, y: F64(down) / 2.0 } }

test "a round mass pulls a ray toward itself, by its strength less the fade" {
  // At 9 of a reach of 45, the fade is (1 - 0.04)^2.
  bend = lens_of([round_mass]).bend(Point { y: -9.0 })
  expect bend.x == 0.0 and bend.y.is_near(-9.216, 1e-9)
}

test "a round mass has the density of an isothermal sphere" {
  // With u = (r / 45)^2, the density is 10 / 2r * (1 - u) * (1 - 5u).
  expect lens_of([round_mass]).density(Point { x: 9.0 }).is_near(0.42667, 1e-4)
}

test "an oval mass is densest along its axis" {
  lens = lens_of([oval_mass])
  along = lens.density(oval_mass.center + Point { x: 3.0, y: 4.0 })
  across = lens.density(oval_mass.center + Point { x: -4.0, y: 3.0 })
  expect along > 2.0 * across
}

test "a clump bends a ray by the sum of its masses, at any distance" (across: i8, down: i8) {
  ray = spot(across, down) + Point { x: 0.1 }
  sum = round_mass.bend(ray) + oval_mass.bend(ray)
  expect lens_of([round_mass, oval_mass]).bend(ray) == sum
}

test "gravity never swirls the rays" (across: i8, down: i8) {
  lens = lens_of([oval_mass])
  ray = spot(across, down)
  right = lens.bend(ray + Point { x: 1e-4 }) - lens.bend(ray - Point { x: 1e-4 })
  below = lens.bend(ray + Point { y: 1e-4 }) - lens.bend(ray - Point { y: 1e-4 })
  expect right.y.is_near(below.x, 1e-8)
}

test "lightening a clump straightens its rays, and leaves the other clumps alone" {
  far = Point { x: 200.0 }
  lens = Lens {
    clumps: [Clump(Point {}, [round_mass]), Clump(far, [Mass { ..round_mass, center: far }])],
  }

  near_ray = Point { x: 9.0 }
  expect lens.lightened(0, 0.25).bend(near_ray).x.is_near(6.912, 1e-9)
  expect lens.lightened(0, 1.0).bend(near_ray) == Point {}
  expect lens.lightened(0, 1.0).bend(far + near_ray) == lens.bend(far + near_ray)
}

// Unbending takes away one clump alone, so a neighbor that reached this far would still distort
// what's shown "as it really is". A patch's galaxies end within its strength of its center.
test "in every field, no clump bends the rays to the galaxies behind another" {
  set_time_limit(120s)
  for number in 1..=last_field {
    clumps = lens_of_field(number).clumps
    for i, clump in clumps {
      for j, other in clumps {
        expect i == j or clump.center.distance_to(other.center) - other.reach > clump.strength()
      }
    }
  }
}
