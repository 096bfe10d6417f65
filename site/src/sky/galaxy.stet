// What a galaxy really looks like. Nothing here knows about gravity.
import json { Json }
import ./geometry { Point }
import ./noise { clouds }

pub data Light { red: F64 = 0.0, green: F64 = 0.0, blue: F64 = 0.0 }
pub Light is vector

pub fn Light.total(self) -> F64 { @red + @green + @blue }

// The galaxies lie on three sheets. `lever` is how much of a ray's bend has told by the time that
// it gets to one, so the sheet in front of the masses isn't distorted at all.
pub table Depth | lever: F64 {
  foreground    | 0.0
  middle        | 0.7
  far           | 1.0
}

// A star of our own galaxy shines like any other source, so it's counted as one more shape.
pub table Shape | noun: Str {
  elliptical    | "elliptical"
  spiral        | "spiral"
  irregular     | "starburst"
  star          | "star"
}

pub table Tint | light: Light {
  blue         | Light { red: 0.3, green: 0.54, blue: 1.0 }
  teal         | Light { red: 0.3, green: 0.8, blue: 0.78 }
  violet       | Light { red: 0.66, green: 0.46, blue: 1.0 }
  rose         | Light { red: 1.0, green: 0.44, blue: 0.62 }
  red          | Light { red: 1.0, green: 0.33, blue: 0.2 }
  amber        | Light { red: 1.0, green: 0.58, blue: 0.28 }
  golden       | Light { red: 1.0, green: 0.76, blue: 0.48 }
  white        | Light { red: 0.8, green: 0.84, blue: 1.0 }
}

// A galaxy's faint outskirts end at this many times its radius.
pub const halo = 1.6

// Less light than this, in all three colors together, is hard to tell from the night.
const faintest_seen = 0.04

const old_stars = Light { red: 1.0, green: 0.82, blue: 0.6 }

pub data Galaxy {
  center: Point,
  depth: Depth,
  radius: F64,
  roundness: F64 = 1.0,  // Its width over its length.
  axis: Point = Point { x: 1.0 },
  shape: Shape = :elliptical,
  tint: Tint = :golden,
  brightness: F64 = 1.0,
  seed: u32 = 0,  // This decides its arms and where its young stars are.
  // A lantern is a golden galaxy that sits on one of a clump's masses, and fades as that's unbent.
  // This is its clump, or none for any other galaxy, even a golden one.
  lantern_of: Size? = none,
}

// The lanterns' light, which drowns out what's behind them.
pub type Glare = shown | hidden
pub Glare is Json

pub fn Glare.opposite(self) -> Glare {
  if self == :shown { :hidden } else { :shown }
}

pub fn Galaxy.shines(self, glare: Glare) -> Bool { glare == :shown or @lantern_of is none }

// Where a point of its sheet is on its face, which is a disk of radius 1.
pub fn Galaxy.on_face(self, at: Point) -> Point {
  offset = (at - @center).into_frame(@axis)
  Point { x: offset.x / @radius, y: offset.y / (@radius * @roundness) }
}

// The first and last corners of an upright square that holds all of its light.
pub fn Galaxy.bounds(self) -> (Point, Point) {
  reach = Point { x: @radius * halo, y: @radius * halo }
  (@center - reach, @center + reach)
}

// Whether a point is within its bounds. It doesn't build them, since it's asked for every ray.
pub fn Galaxy.is_near(self, at: Point) -> Bool {
  reach = @radius * halo
  @center.x - reach <= at.x <= @center.x + reach and @center.y - reach <= at.y <= @center.y + reach
}

// Whether a point counts as part of it. Its whole face does, and so do any outskirts that show.
pub fn Galaxy.covers(self, at: Point) -> Bool {
  @is_near(at) and (@on_face(at).length_squared() < 1.0 or @light(at).total() >= faintest_seen)
}

// The light that leaves a point of its sheet.
pub fn Galaxy.light(self, at: Point) -> Light {
  spot = @on_face(at)
  if spot.length_squared() >= halo * halo { return Light {} }

  out = spot.length()
  (body, core) = match @shape {
    :elliptical => (0.05 / (0.012 + out * out) / (1.0 + 3.0 * out), bulge(out, 0.07))
    :spiral => (spiral_arms(spot, out, @seed), 2.2 * bulge(out, 0.15))
    :irregular => (young_stars(spot, out, @seed), 1.2 * bulge(out, 0.15))
    :star => (0.004 / (0.0003 + out * out) / (1.0 + 9.0 * out) + spikes(spot, out), 0.0)
  }

  fade = 1.0 - out * out / (halo * halo)
  (@tint.light * body + old_stars * core) * (@brightness * fade * fade)
}

fn bulge(out: F64, width: F64) -> F64 {
  falloff = 1.0 / (1.0 + out * out / (width * width))
  falloff * falloff
}

fn spiral_arms(spot: Point, out: F64, seed: u32) -> F64 {
  arms = if seed % 5 == 0 { 3.0 } else { 2.0 }
  winding = (2.2 + F64(seed % 7) * 0.25) * (if seed % 2 == 0 { 1.0 } else { -1.0 })
  crest = 0.5 + 0.5 * (arms * (spot.y.atan2(spot.x) + winding * (out + 0.12).ln())).cos()
  cloud = clouds(seed, spot * 11.0)
  arm = crest * crest * min(out * 4.0, 1.0) * (0.55 + 1.9 * cloud * cloud * cloud)
  (0.2 + 1.3 * arm) * bulge(out, 0.72)
}

fn young_stars(spot: Point, out: F64, seed: u32) -> F64 {
  cloud = 0.7 * clouds(seed, spot * 3.0) + 0.3 * clouds(seed, spot * 8.0)
  (0.3 + 3.4 * cloud * cloud * cloud * cloud) * bulge(out, 0.72)
}

// The struts that hold the telescope's mirror give a star four rays.
fn spikes(spot: Point, out: F64) -> F64 {
  0.09 * bulge(min(spot.x.abs(), spot.y.abs()), 0.022) / (0.04 + out)
}
