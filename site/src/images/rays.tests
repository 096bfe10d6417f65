// The search skips a square of rays on the strength of `greatest_spread`, so that has to be true.
import ../hunt/records { last_field }
import ../sky/geometry { Point }
import ../sky/layout { Layout }
import ../sky/lens { Lens, Mass }
import ../sky/samples { lens_of_field }

// The most that a mass can squeeze the rays that pass at least this far from its center. It's the
// mass's pull over the distance, taken across its width.
fn squeeze(mass: Mass, distance: F64) -> F64 {
  squared = (1.0 - mass.flattening) * distance * distance
  fade = max(1.0 - squared / (4.5 * max(mass.strength, 2.0 * mass.core)).powi(2), 0.0)
  mass.strength * fade * fade * (1.0 + mass.flattening) / (mass.core * mass.core + squared).sqrt()
}

// A ceiling on the spread of all the rays within `radius` of a place. Masses that squeeze rays past
// a focus spread them. So does a mass whose pull is fading, but by less than 0.35.
fn ceiling(lens: Lens, place: Point, radius: F64) -> F64 {
  var focusing = -1.0, fading = 1.0
  for clump in lens.clumps {
    if clump.center.distance_to(place) - radius > clump.reach { continue }
    for mass in clump.masses {
      focusing += squeeze(mass, max(mass.center.distance_to(place) - radius, 0.0))
      fading += 0.35 * (1.0 + mass.flattening)
    }
  }

  max(focusing, fading)
}

// How far apart two close rays land, over how far apart they set out, in the worst direction.
fn measured_spread(lens: Lens, ray: Point) -> F64 {
  var worst = 0.0
  for turn in 0..16 {
    nudge = Point.heading(F64(turn) * 0.196) * 1e-4
    worst = max(worst, (nudge - (lens.bend(ray + nudge) - lens.bend(ray))).length() / 1e-4)
  }

  worst
}

// Quarters a square until the ceiling is low enough in every part, so no peak can slip through.
// Where cores overlap it's too high, so squares that are a small part of a core are measured.
fn stays_under_limit(lens: Lens, center: Point, half_side: F64) -> Bool {
  if ceiling(lens, center, half_side * 1.42) <= greatest_spread { return true }
  if half_side < 0.02 {
    return measured_spread(lens, center) * 1.05 <= greatest_spread
  }

  [(-0.5, -0.5), (-0.5, 0.5), (0.5, -0.5), (0.5, 0.5)].all(
    ((x, y)) => stays_under_limit(lens, center + Point { x, y } * half_side, half_side / 2.0)
  )
}

test "nowhere in any field do the masses spread rays more than the search allows for" {
  set_time_limit(120s)
  whole_sky = Point { x: 480.0, y: 320.0 }
  failing = List
    .filled_by(last_field, i => i + 1)
    .filter(number => not stays_under_limit(lens_of_field(number), whole_sky, 640.0))
  expect failing == []
}

test "that ceiling holds for the real bending, even in the cores" {
  set_time_limit(120s)
  lens = lens_of_field(each(1, 1059, 8350))
  var highest = 0.0
  for mass in lens.clumps.flat_map(clump => clump.masses) {
    for step in 0..200 {
      ray = mass.center + Point.heading(F64(step) * 2.4) * (F64(step * step) * 0.002)
      spread = measured_spread(lens, ray)
      expect spread <= ceiling(lens, ray, 1e-4)
      highest = max(highest, spread)
    }
  }

  expect highest > 5.0
}

// Field 1059 has the greatest spread of all, where three masses of The Whirlpool fall together.
test "the search finds just the rays that a sweep does, for small galaxies and large" {
  set_time_limit(120s)
  (field, clump) = each((1059, 5), (8350, 5), (5607, 7))
  sky = Layout.of(field).sky
  var tried = 0
  for id, galaxy in sky.galaxies {
    if galaxy.center.distance_to(sky.lens.clumps[clump].center) > 9.0 { continue }

    reach = (45.0 / spacing(galaxy)).to_int() else panic("a galaxy has a size")
    var swept = List<(Int, Int)>()
    for row in -reach..=reach {
      for column in -reach..=reach {
        ray = galaxy.center + Point { x: F64(column), y: F64(row) } * spacing(galaxy)
        if spot(sky, galaxy, ray).length() <= margin { swept.push((row, column)) }
      }
    }

    expect hits_on(sky, id).map(hit => (hit.row, hit.column)).sorted() == swept
    tried += 1
  }

  expect tried >= 4
}

// The spread on a galaxy's face, and the search's reach, are worked out from its shorter radius.
test "no galaxy is wider than it's long, or too small for the search to cross its patch" {
  set_time_limit(120s)
  sky = Layout.of(each(1, 1059, 9999)).sky
  farthest = sky.lens.clumps.map(clump => clump.masses.sum(mass => mass.strength)).max() else 0.0
  for galaxy in sky.galaxies {
    expect galaxy.roundness <= 1.0 and galaxy.axis.length().is_near(1.0, 1e-9)
    expect spacing(galaxy) * F64(grid_side / 2) > 2.0 * (farthest + galaxy.radius)
  }
}

test "no galaxy can be clicked on near the edge of the search's margin" {
  set_time_limit(120s)
  for galaxy in Layout.of(each(1, 9999)).sky.galaxies {
    for step in 0..40 {
      spot = Point.heading(F64(step) * 0.157) * (margin - 0.15)
      offset = Point { x: spot.x, y: spot.y * galaxy.roundness }.out_of_frame(galaxy.axis)
      expect not galaxy.covers(galaxy.center + offset * galaxy.radius)
    }
  }
}
