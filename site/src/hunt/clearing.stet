// Where the hidden mass has come to light.
import ../sky/contours
import ../sky/geometry { Point }
import ./field { Field }
import ./image { Image }
import ./logbook { Logbook }

// A circle within which a clump's contours show.
pub data Clearing { clump: Size, center: Point, radius: F64 }

// There's a small one around each linked image, until its patch is solved and shows whole.
pub fn clearings(field: Field, book: Logbook) -> List<Clearing> {
  // Nothing is given away before the first link.
  claim if book.links.is_empty() { result.is_empty() }

  solved = field.challenges.filter(it => book.has_solved(it)).map(it => it.clump)
  partial = book.images().map(image => around(field, image)).filter(it => not solved.has(it.clump))
  solved.map(clump => whole(field, clump)) + partial
}

fn around(field: Field, image: Image) -> Clearing {
  clump = field.clump_nearest(image.heart)
  Clearing { clump, center: image.heart, radius: field.sky.lens.clumps[clump].strength() }
}

fn whole(field: Field, clump: Size) -> Clearing {
  masses = field.sky.lens.clumps[clump]
  Clearing { clump, center: masses.center, radius: 1.15 * contours.extent(masses) }
}
