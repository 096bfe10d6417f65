// The galaxies and stars that fill a field, drawn at random.
import math { tau }
import random { Rng }
import ./galaxy { Depth, Galaxy, Shape, Tint }
import ./geometry { Point }
import ./sky

const galaxy_count = 18000
const star_count = 70

// A tint is listed more than once to make it more common.
const young_tints: List<Tint> = [
  :blue, :blue, :blue, :white, :white, :teal, :violet, :rose, :amber, :amber, :red,
]

const old_tints: List<Tint> = [:golden, :golden, :amber, :amber, :white, :red]

pub fn between(edit rng: Rng, low: F64, high: F64) -> F64 { low + (high - low) * rng.float() }

pub fn direction(edit rng: Rng) -> Point { Point.heading(tau * rng.float()) }

// A point that's at least `margin` inside the field's edges.
pub fn somewhere(edit rng: Rng, margin: F64 = 0.0) -> Point {
  Point {
    x: between(edit rng, margin, sky.width - margin),
    y: between(edit rng, margin, sky.height - margin),
  }
}

fn one_of<T: Copy>(edit rng: Rng, choices: [T]) -> T { choices[rng.below(choices.size)] }

pub fn scatter(edit rng: Rng) -> List<Galaxy> {
  var all = List<Galaxy>()
  for _ in 0..galaxy_count { all.push(any_galaxy(edit rng)) }
  for _ in 0..star_count { all.push(any_star(edit rng)) }
  all
}

// As in a real deep field, most are small and faint, and the few large ones are near.
fn any_galaxy(edit rng: Rng) -> Galaxy {
  radius = min(0.7 / (1.0 - rng.float()).pow(0.42), 11.0)
  depth = if radius > 3.0 { Depth.foreground } else { one_of(edit rng, Depth.all) }
  shape =
    one_of(edit rng, [Shape.elliptical, :spiral, if radius > 2.0 { :spiral } else { :irregular }])
  Galaxy {
    center: somewhere(edit rng),
    depth,
    radius,
    roundness: between(edit rng, if shape == :elliptical { 0.55 } else { 0.3 }, 1.0),
    axis: direction(edit rng),
    shape,
    tint: one_of(edit rng, if shape == :elliptical { old_tints } else { young_tints }),
    brightness: between(edit rng, 0.35, 1.0) * min(radius * 0.5, 1.0),
    seed: u32.wrap(rng.next()),
  }
}

fn any_star(edit rng: Rng) -> Galaxy {
  radius = 2.0 + 9.0 * rng.float().powi(3)
  Galaxy {
    center: somewhere(edit rng),
    depth: :foreground,
    radius,
    axis: Point.heading(0.3),
    shape: :star,
    tint: one_of(edit rng, [Tint.white, :white, :golden]),
    brightness: 1.5,
  }
}
