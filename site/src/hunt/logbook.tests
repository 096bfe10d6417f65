import ../sky/geometry { Point }
import ../sky/samples { at, far_galaxy, sky_of }
import ../sky/sky { Sky }
import ./challenge { Challenge }
import ./image { image_along }

// These two galaxies look exactly alike, and each has two images.
fn two_pairs() -> Sky { sky_of([far_galaxy(4.0, 0.0), far_galaxy(0.0, 4.0)]) }

const right = at(12.513, 0.0)
const left = at(-5.683, 0.0)
const below = at(0.0, 12.513)
const above = at(0.0, -5.683)

fn link_between(first: Point, second: Point) -> Link {
  Link {
    first: image_along(two_pairs(), first) else panic("there's an image at the first point"),
    second: image_along(two_pairs(), second) else panic("there's an image at the second point"),
  }
}

test "twins are accepted, and lookalikes and two ends of one arc aren't" {
  var book = Logbook()
  expect book.enter(link_between(right, below)) == :different_galaxies
  expect book.enter(link_between(at(12.0, -3.0), at(12.0, 3.0))) == :same_image
  expect book.links.is_empty()
  expect book.enter(link_between(right, left)) == :twins
  expect book.links.size == 1
}

test "a link that's made again is accepted, and isn't entered twice" {
  var book = Logbook()
  book.enter(link_between(right, left))
  expect book.enter(link_between(left, right)) == :twins
  expect book.links.size == 1
}

test "a patch is solved, and can be unbent, once every family is linked" {
  field = two_pairs()
  challenge = Challenge.of(field, 0, [0, 1]) else panic("it's a challenge")
  var book = Logbook()
  expect book.missing(challenge).size == 4

  book.enter(link_between(right, left))
  expect book.missing(challenge).map(image => image.id.galaxy) == [1, 1]
  expect not book.has_solved(challenge) and book.unbend(challenge, 1.0) is none

  book.enter(link_between(above, below))
  expect book.has_solved(challenge)
  expect field.lens.after(book.unbend(challenge, 1.0)).bend(right) == Point {}
}
