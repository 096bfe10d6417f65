import random
import ../images/picking { image_along, images_of }
import ../sky/geometry { Point }
import ../sky/samples { far_galaxy, from_middle, sky_of }
import ../sky/sky { Sky }
import ./challenge { Challenge }
import ./field { Field }
import ./first_field { crown }

// These two galaxies look exactly alike, and each has two images.
fn two_pairs() -> Sky { sky_of([far_galaxy(4.0, 0.0), far_galaxy(0.0, 4.0)]) }

const right = from_middle(12.513, 0.0)
const left = from_middle(-5.683, 0.0)
const below = from_middle(0.0, 12.513)
const above = from_middle(0.0, -5.683)

fn link_between(first: Point, second: Point) -> Link {
  Link {
    first: image_along(two_pairs(), first) else panic("there's an image at the first point"),
    second: image_along(two_pairs(), second) else panic("there's an image at the second point"),
  }
}

test "twins are accepted, and lookalikes and two ends of one arc aren't" {
  var book = Logbook()
  expect book.enter(link_between(right, below)) == :different_galaxies
  expect book.enter(link_between(from_middle(12.0, -3.0), from_middle(12.0, 3.0))) == :same_image
  expect book.links.is_empty()
  expect book.enter(link_between(right, left)) == :twins
  expect book.links.size == 1
}

test "a link that's made again is accepted, and isn't entered twice" {
  var book = Logbook()
  book.enter(link_between(right, left))
  expect book.enter(link_between(left, right)) == :twins
  expect book.links.size == 1
}

test "a patch is solved, and can be unbent, once every family is linked" {
  field = two_pairs()
  challenge = Challenge.of(field, 0, [0, 1]) else panic("it's a challenge")
  var book = Logbook()
  expect book.missing(challenge).size == 4

  book.enter(link_between(right, left))
  expect book.missing(challenge).map(image => image.id.galaxy) == [1, 1]
  expect not book.has_solved(challenge) and book.unbend(challenge, 1.0) is none

  book.enter(link_between(above, below))
  expect book.has_solved(challenge)
  expect field.lens.after(book.unbend(challenge, 1.0)).bend(right) == Point {}
}

// A slow model of being joined: all that links lead to from one image.
fn reached_from(links: [Link], start: ImageId) -> Set<ImageId> {
  var reached = Set.of([start])
  for _ in links {
    for link in links {
      if reached.has(link.first.id) or reached.has(link.second.id) {
        reached.add(link.first.id)
        reached.add(link.second.id)
      }
    }
  }

  reached
}

// How many links it takes to join each galaxy's first image to its others.
fn links_needed(accepted: [Link], challenge: Challenge) -> Int {
  var links = accepted.map(link => link)
  for family in challenge.families {
    first = family.images[0]
    for second in family.images {
      if not reached_from(links, first.id).has(second.id) { links.push(Link { first, second }) }
    }
  }

  links.size - accepted.size
}

test "whatever is offered in The Crown, the logbook agrees with all the accepted links" (
  seed: u32,
) {
  set_time_limit(120s)
  field = Field.of(1)
  challenge = field.challenges[crown]
  images = challenge.families.flat_map(family => images_of(field.sky, family.galaxy))
  var rng = random.new(seed), book = Logbook(), accepted = List<Link>()
  for _ in 0..80 {
    link = Link { first: images[rng.below(images.size)], second: images[rng.below(images.size)] }
    is_new = not reached_from(accepted, link.first.id).has(link.second.id)
    count = book.links.size
    is_accepted = book.enter(link) == :twins
    if is_accepted { accepted.push(link) }
    expect book.links.size == count + Int(is_accepted and is_new)

    needed = links_needed(accepted, challenge)
    expect book.links_to_go(challenge) == needed and book.has_solved(challenge) == (needed == 0)
  }
}
