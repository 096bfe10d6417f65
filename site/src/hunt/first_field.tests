// The landmarks of field 1, where most tests take place.
import ../sky/geometry { Point }
import ../sky/samples { at }
import ./field { Field }

// A patch's number is its position among the field's clumps, and among its challenges too.
pub const horseshoe = 0
pub const cloverleaf = 1
pub const twins = 3
pub const tangle = 4
pub const whirlpool = 5
pub const the_knot = 10
pub const crown = 11

// The Horseshoe is the ring in the first view. These are the brightest parts of its two arcs.
pub const ring = [at(488.7, 319.8), at(469.2, 324.2)]

// A lantern sits here, in front of the ring.
pub const ring_center = at(480.0, 320.0)

// A link that solves The Horseshoe, as an entry of the saved logbook.
pub const ring_link = `{"field":1,"first":{"x":488.7,"y":319.8},"second":{"x":469.2,"y":324.2}}`

// The Cloverleaf's four images, in order around it.
pub const leaves = [at(870.2, 67.1), at(868.3, 80.0), at(881.2, 83.6), at(881.8, 71.3)]
pub const cloverleaf_center = at(875.5, 75.5)

// The exact places that the page marks, for the images of one family of a patch.
pub fn hearts_of(patch: Size, family: Size) -> List<Point> {
  Field.of(1).challenges[patch].families[family].images.map(image => image.heart)
}

pub fn ring_hearts() -> (Point, Point) {
  [first, second] = hearts_of(horseshoe, 0) else panic("the ring has two images")
  (first, second)
}
