// Places and small skies for tests. Their images can be worked out by hand.
import random
import ./galaxy { Galaxy, Shape }
import ./geometry { Point }
import ./layout { Layout }
import ./lens { Clump, Lens, Mass }
import ./sky { Sky }

pub fn at(x: F64, y: F64) -> Point { Point { x, y } }

pub fn cross(a: Point, b: Point) -> F64 { a.x * b.y - a.y * b.x }

// Where the mass of each small sky is.
pub const middle = Point { x: 100.0, y: 100.0 }

// This bends a ray at radius r by 10 (1 - (r / 45)^2)^2, so its ring is at r = 9.185.
pub const round_mass = Mass { center: middle, strength: 10.0, core: 0.001 }

pub fn from_middle(x: F64, y: F64) -> Point { middle + Point { x, y } }

pub fn far_galaxy(x: F64, y: F64, radius: F64 = 1.5) -> Galaxy {
  Galaxy { center: from_middle(x, y), depth: :far, radius }
}

// From -1 to 1. It's scrambled, since generated numbers lean toward the ends of their range.
pub fn spread(byte: u8) -> F64 { F64(byte *% 157 +% 90) / 127.5 - 1.0 }

pub data Looks { shape: Shape, seed: u32, turn: u8, width: u8 }

pub fn Looks.galaxy(self, x: F64, y: F64) -> Galaxy {
  Galaxy {
    ..far_galaxy(x, y, radius: 1.8),
    roundness: 0.8 + 0.2 * spread(@width),
    axis: Point.heading(F64(@turn)),
    shape: @shape,
    seed: @seed,
  }
}

pub fn sky_of(galaxies: [Galaxy], mass: Mass = round_mass) -> Sky {
  Sky(Lens { clumps: [Clump(middle, [mass])] }, galaxies)
}

// A real field's masses, which are quick enough to try for every field.
pub fn lens_of_field(number: Int) -> Lens {
  var rng = random.new(number)
  Lens { clumps: layout.scatter_clumps(edit rng) }
}

expect [1, 1059, 9999].all(number => lens_of_field(number) == Layout.of(number).sky.lens)
