// Where the telescope points, and how the sky maps to the screen.
import ../sky/geometry { Point }
import ../sky/lens { Clump }
import ../sky/noise { ease, mix }
import ../sky/sky

// Scales are in screen pixels to an arcsecond.
pub const least_scale = 0.35
pub const most_scale = 60.0

// The stargazer can't get lost, since the middle of her view is always in the field.
pub type Aim { pub readonly center: Point, pub readonly scale: F64 }
  claim 0.0 <= @center.x <= sky.width and 0.0 <= @center.y <= sky.height
  claim least_scale <= @scale <= most_scale

// The nearest Aim to these numbers, whatever they are.
pub fn Aim.new(center: Point, scale: F64) -> Aim {
  Aim {
    center: Point { x: within(center.x, 0.0, sky.width), y: within(center.y, 0.0, sky.height) },
    scale: within(scale, least_scale, most_scale),
  }
}

fn within(value: F64, low: F64, high: F64) -> F64 {
  if value > high { high } else if value >= low { value } else { low }
}

// `size` is the screen's width and height.
pub data Telescope { aim: Aim, size: Point }

pub fn Telescope.to_screen(self, point: Point) -> Point {
  (point - @aim.center) * @aim.scale + @size / 2.0
}

pub fn Telescope.to_sky(self, pixel: Point) -> Point {
  (pixel - @size / 2.0) / @aim.scale + @aim.center
}

// Whether a square that reaches this far from a point is at least partly on the screen.
pub fn Telescope.can_see(self, point: Point, reach: F64 = 0.0) -> Bool {
  (offset, half) = (point - @aim.center, @size / (2.0 * @aim.scale))
  offset.x.abs() < half.x + reach and offset.y.abs() < half.y + reach
}

// The aim that brings what's at one pixel to another, and magnifies it there.
pub fn Telescope.dragged(self, from: Point, to: Point, zoom: F64) -> Aim {
  scale = within(@aim.scale * zoom, @widest().scale, most_scale)
  Aim(@to_sky(from) - (to - @size / 2.0) / scale, scale)
}

// The aim that shows the whole field.
pub fn Telescope.widest(self) -> Aim {
  middle = Point { x: sky.width, y: sky.height } / 2.0
  Aim(middle, 0.95 * min(@size.x / sky.width, @size.y / sky.height))
}

// The aim that fits a circle on the screen.
pub fn Telescope.framing(self, center: Point, radius: F64) -> Aim {
  Aim(center, min(@size.x, @size.y) / (2.0 * radius))
}

// The aim that fits a circle between two rows of the screen.
pub fn Telescope.framing_between(self, center: Point, radius: F64, top: F64, bottom: F64) -> Aim {
  scale = within(min(@size.x, bottom - top) / (2.0 * radius), least_scale, most_scale)
  Aim(center + Point { y: (@size.y - top - bottom) / (2.0 * scale) }, scale)
}

// The aim that shows all of a patch's images, with some sky around them.
pub fn Telescope.framing_clump(self, clump: Clump) -> Aim {
  @framing(clump.center, 2.7 * clump.strength())
}

// The aim at a share of the way to another. A long flight draws back in the middle, so that the
// stargazer can see where she's being taken.
pub fn Telescope.on_the_way(self, to: Aim, share: F64) -> Aim {
  eased = ease(share)
  detour = 4.0 * eased * (1.0 - eased) * @aim.center.distance_to(to.center) / @size.length()
  pixel = mix(1.0 / @aim.scale, 1.0 / to.scale, eased) + detour
  Aim(@aim.center + (to.center - @aim.center) * eased, 1.0 / pixel)
}
