// The ellipse that a mass is drawn as, and how dragging it shapes a trial. A `scale` is in pixels
// to an arcsecond.
import ../hunt/challenge { Challenge }
import ../sky/geometry { Point }
import ../sky/lens { Mass }
import ../sky/sky { Sky }
import ./fit
import ./trial { Trial, direction_of }

// With this, an outline has about the shape of the mass's own contours.
const stretch_per_flattening = 1.5

// The knobs stand this many pixels off the outline, so that a finger can tell them apart however
// small that is.
const stalk = 26.0

// A stalk at either end also grows with the flattening, which makes that less touchy to drag.
const stalk_per_flattening = 80.0

pub fn half_length(mass: Mass) -> F64 {
  mass.strength * (1.0 + stretch_per_flattening * mass.flattening)
}

pub fn half_width(mass: Mass) -> F64 {
  mass.strength * (1.0 - stretch_per_flattening * mass.flattening)
}

// The radius around a patch's center that has to be in sight while it's weighed. That holds its
// arcs, which reach a little beyond their hearts, and the knobs of a trial that's about right.
pub fn room_for(sky: Sky, challenge: Challenge) -> F64 {
  center = sky.lens.clumps[challenge.clump].center
  farthest = challenge.images().map(image => image.heart.distance_to(center)).max()
    else panic("a challenge has images")
  max(farthest + 3.0, half_length(fit.true_mass(sky, challenge)) + 5.0)
}

// The strength at which the outline would pass through a place.
fn strength_to_reach(mass: Mass, place: Point) -> F64 {
  offset = (place - mass.center).into_frame(mass.axis)
  mass.strength * Point { x: offset.x / half_length(mass), y: offset.y / half_width(mass) }.length()
}

// What a drag changes. The shape is the flattening and the direction.
pub type Part = center | strength | shape

// `foot` is where its stalk meets the outline.
pub data Knob { part: Part, place: Point, foot: Point }

// There's one on each side, so that the edge of the screen doesn't hide them all.
pub fn knobs(mass: Mass, scale: F64) -> List<Knob> {
  across = Point { y: 1.0 }.out_of_frame(mass.axis)
  long_stalk = stalk + stalk_per_flattening * mass.flattening
  var all: List<Knob> = [Knob { part: :center, place: mass.center, foot: mass.center }]
  for side in [1.0, -1.0] {
    end = mass.center + mass.axis * (side * half_length(mass))
    flank = mass.center + across * (side * half_width(mass))
    all.push(Knob { part: :shape, place: end + mass.axis * (side * long_stalk / scale), foot: end })
    all.push(Knob { part: :strength, place: flank + across * (side * stalk / scale), foot: flank })
  }

  all
}

// `tolerance` is how many pixels she may miss by.
pub fn part_at(mass: Mass, place: Point, scale: F64, tolerance: F64) -> Part? {
  reach = tolerance / scale
  near = knobs(mass, scale).filter(knob => knob.place.distance_to(place) <= reach)
  if near.min_by(knob => knob.place.distance_to(place)) is some(knob) { return knob.part }

  beyond = strength_to_reach(mass, place) - mass.strength
  if beyond.abs() <= reach { :strength } else if beyond < 0.0 { :center } else { none }
}

// A drag of one part, which began at `from` when the trial was `start`.
pub data Grip { part: Part, from: Point, start: Trial }

// It goes by how far the pointer has come, so taking hold a little off a knob moves nothing.
pub fn Grip.drag(self, edit trial: Trial, to: Point, scale: F64) {
  mass = @start.mass()
  match @part {
    :center => {
      center = mass.center + (to - @from)
      trial.set(:x, center.x)
      trial.set(:y, center.y)
    }
    :strength => trial.set(
      :strength,
      mass.strength + strength_to_reach(mass, to) - strength_to_reach(mass, @from),
    )
    :shape => {
      (before, after) = (@from - mass.center, to - mass.center)
      per_flattening = mass.strength * stretch_per_flattening + stalk_per_flattening / scale
      trial.set(:flattening, mass.flattening + (after.length() - before.length()) / per_flattening)
      trial.set(:direction, direction_of(after.into_frame(before).out_of_frame(mass.axis)))
    }
  }
}
