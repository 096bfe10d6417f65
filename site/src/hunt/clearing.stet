// Where the hidden mass has come to light.
import ../images/image { Image }
import ../sky/contours
import ../sky/geometry { Point }
import ./field { Field }
import ./logbook { Logbook }

// A circle within which a clump's contours show.
pub data Clearing { clump: Size, center: Point, radius: F64 }

// There's a small one around each linked image, until its patch is solved and shows whole.
pub fn clearings(field: Field, book: Logbook) -> List<Clearing> {
  // Nothing is given away before the first link.
  claim if book.links.is_empty() { result.is_empty() }

  // After that, each is earned by solving its own patch, or by an image that's linked right there.
  claim every clearing in result {
    (is_solved(field, book, clearing.clump) and shows_patch(field, clearing))
      or any image in book.images() { surrounds(field, clearing, image) }
  }

  // And none that's earned is held back.
  claim every challenge in field.challenges {
    if book.has_solved(challenge) {
      any clearing in result {
        clearing.clump == challenge.clump and shows_patch(field, clearing)
      }
    }
  }

  claim every image in book.images() {
    is_solved(field, book, field.clump_nearest(image.heart))
      or any clearing in result { surrounds(field, clearing, image) }
  }

  solved = field.challenges.filter(it => book.has_solved(it)).map(it => it.clump)
  partial = book.images().map(image => around(field, image)).filter(it => not solved.has(it.clump))
  solved.map(clump => whole(field, clump)) + partial
}

spec fn is_solved(field: Field, book: Logbook, clump: Size) -> Bool {
  any challenge in field.challenges { challenge.clump == clump and book.has_solved(challenge) }
}

spec fn shows_patch(field: Field, clearing: Clearing) -> Bool {
  field.sky.lens.clumps.get(clearing.clump) is some(clump)
    and identical((clearing.center, clearing.radius), (clump.center, 1.15 * contours.extent(clump)))
}

spec fn surrounds(field: Field, clearing: Clearing, image: Image) -> Bool {
  field.is_nearest(clearing.clump, image.heart)
    and identical(clearing.center, image.heart)
    and identical(clearing.radius, field.sky.lens.clumps[clearing.clump].strength())
}

fn around(field: Field, image: Image) -> Clearing {
  clump = field.clump_nearest(image.heart)
  Clearing { clump, center: image.heart, radius: field.sky.lens.clumps[clump].strength() }
}

fn whole(field: Field, clump: Size) -> Clearing {
  masses = field.sky.lens.clumps[clump]
  Clearing { clump, center: masses.center, radius: 1.15 * contours.extent(masses) }
}
