// Lays out a field from its number: where the masses are, and what lies behind each clump of them.
// It only puts things in their true places. What they then look like is up to the rays.
import math { tau }
import random { Rng }
import ./galaxy { Galaxy, Tint }
import ./geometry { Point }
import ./lens { Clump, Lens, Mass }
import ./population { between, direction }
import ./sky { GalaxyId, Sky }

// `offset` is how far out of line the galaxies behind are, as a share of the strength.
table Recipe | strength: F64 | flattening: F64 | offset: F64 | satellites: Size | sources: Size {
  horseshoe  | 11.0          | 0.01            | 0.14        | 0                | 1
  twins      | 10.0          | 0.04            | 0.33        | 0                | 1
  cross      | 10.0          | 0.24            | 0.05        | 0                | 1
  giant_arc  | 13.0          | 0.14            | 0.27        | 0                | 1
  group      | 12.0          | 0.1             | 0.2         | 1                | 2
  cluster    | 16.0          | 0.14            | 0.22        | 3                | 3
  wisp       | 3.0           | 0.1             | 1.2         | 0                | 1
}

// There's a plan for each patch of a field. The first is where the telescope starts. The wisps are
// too light to make a challenge.
table Plan   | title: Str       | recipe: Recipe {
  horseshoe  | "The Horseshoe"  | :horseshoe
  cloverleaf | "The Cloverleaf" | :cross
  scythe     | "The Scythe"     | :giant_arc
  twins      | "The Twins"      | :twins
  tangle     | "The Tangle"     | :group
  whirlpool  | "The Whirlpool"  | :cluster
  halo       | "The Halo"       | :horseshoe
  compass    | "The Compass"    | :cross
  eyelash    | "The Eyelash"    | :giant_arc
  echo       | "The Echo"       | :twins
  knot       | "The Knot"       | :group
  crown      | "The Crown"      | :cluster
  wisp       | "The Wisp"       | :wisp
  breath     | "The Breath"     | :wisp
  ripple     | "The Ripple"     | :wisp
}

pub fn patch_name(clump: Size) -> Str { Plan.all[clump].title }

// This many clumps have lanterns to give them away. The rest are wholly dark.
const lit_clumps = 6

const source_tints: List<Tint> = [:blue, :teal, :violet, :rose, :red]

// `sources` has, for each clump, the large galaxies that were put behind it.
pub data Layout { sky: Sky, sources: List<List<GalaxyId>> }
  where sources.size == sky.lens.clumps.size

pub fn Layout.of(field_number: Int) -> Layout {
  var rng = random.new(field_number)
  recipes = Plan.all.map(plan => plan.recipe)
  clumps = scatter_clumps(edit rng)
  var galaxies = population.scatter(edit rng).filter(galaxy => not crowds(galaxy, clumps))
  var sources = List<List<GalaxyId>>()
  for i, recipe in recipes {
    behind = galaxies_behind(edit rng, recipe, clumps[i])
    sources.push(List.filled_by(behind.size, n => galaxies.size + n))
    galaxies.extend(behind)
    if i < lit_clumps { galaxies.extend(lanterns(clumps[i], i)) }
    if i > 0 { galaxies.push(lookalike(edit rng, behind[0], clumps[i])) }
  }

  Layout { sky: Sky(Lens { clumps }, galaxies), sources }
}

// These are drawn first, so a test can have a field's masses without waiting for its galaxies.
pub fn scatter_clumps(edit rng: Rng) -> List<Clump> {
  var clumps = List<Clump>()
  for plan in Plan.all {
    clumps.push(clump(edit rng, plan.recipe, open_place(edit rng, clumps)))
  }

  clumps
}

// The emptiest of some random places. The first clump goes in the middle of the field.
fn open_place(edit rng: Rng, clumps: [Clump]) -> Point {
  if clumps.is_empty() { return Point { x: sky.width / 2.0, y: sky.height / 2.0 } }

  places = List.filled_by(30, _ => population.somewhere(edit rng, margin: 70.0))
  places.max_by(place => clumps.map(clump => clump.center.distance_to(place)).min() else 0.0)
    else panic("there are places to choose from")
}

fn clump(edit rng: Rng, recipe: Recipe, center: Point) -> Clump {
  strength = recipe.strength * between(edit rng, 0.9, 1.1)
  axis = direction(edit rng)
  var masses: List<Mass> = [
    Mass { center, strength, core: strength * 0.2, flattening: recipe.flattening, axis },
  ]
  for _ in 0..recipe.satellites {
    masses.push(Mass {
      center: center + direction(edit rng) * (strength * between(edit rng, 0.55, 1.3)),
      strength: between(edit rng, 2.0, 3.5),
      core: 1.2,
    })
  }

  // A few crumbs on the outskirts give each clump's contours a shape of their own.
  for _ in 0..3 {
    place = center + direction(edit rng) * (strength * between(edit rng, 1.35, 1.8))
    masses.push(Mass {
      center: place,
      strength: strength * between(edit rng, 0.06, 0.1),
      core: 2.2,
    })
  }

  Clump(center, masses)
}

// A large galaxy in the middle of a patch would hide its images, or be mistaken for one.
fn crowds(galaxy: Galaxy, clumps: [Clump]) -> Bool {
  galaxy.radius > 1.2
    and clumps.any(
      clump => clump.center.distance_to(galaxy.center) < clump.strength() * 1.4 + galaxy.radius
    )
}

// They're spread evenly around the line of sight, and each has a tint of its own.
fn galaxies_behind(edit rng: Rng, recipe: Recipe, clump: Clump) -> List<Galaxy> {
  main = clump.masses[0]
  var galaxies = List<Galaxy>()
  for i, tint in rng.sample(source_tints, recipe.sources) {
    angle = tau * F64(i) / F64(recipe.sources) + between(edit rng, -0.3, 0.3)
    galaxies.push(Galaxy {
      center: main.center
        + Point.heading(angle).out_of_frame(main.axis) * (main.strength * recipe.offset),
      depth: if i == 1 { :middle } else { :far },
      radius: between(edit rng, 1.6, 2.0),
      roundness: between(edit rng, 0.7, 1.0),
      axis: direction(edit rng),
      shape: if rng.chance(0.75) or recipe == :horseshoe { :spiral } else { :irregular },
      tint,
      brightness: 0.7,
      seed: u32.wrap(rng.next()),
    })
  }

  galaxies
}

// One sits in the middle of each of a clump's denser masses.
fn lanterns(clump: Clump, number: Size) -> List<Galaxy> {
  clump.masses.filter(mass => mass.strength > mass.core * 1.5).map(mass => Galaxy {
    center: mass.center,
    depth: :foreground,
    radius: 1.5 + mass.strength * 0.3,
    roundness: 1.0 - mass.flattening * 1.5,
    axis: mass.axis,
    brightness: 1.3,
    lantern_of: number,
  })
}

// A stranger of the same color, so that color alone doesn't settle which images are twins.
fn lookalike(edit rng: Rng, source: Galaxy, clump: Clump) -> Galaxy {
  Galaxy {
    ..source,
    center: clump.center + direction(edit rng) * (clump.strength() * between(edit rng, 1.5, 2.1)),
    roundness: between(edit rng, 0.4, 0.8),
    axis: direction(edit rng),
    seed: u32.wrap(rng.next()),
  }
}
