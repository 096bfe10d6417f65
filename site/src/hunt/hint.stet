// Help for a stargazer who's stuck.
import ../images/image { Image }
import ../images/picking { is_picked_at_heart }
import ../optics/telescope { Telescope }
import ./challenge { Challenge }
import ./field { Field }
import ./logbook { Link, Logbook }

// A hint first shows her a patch, and only points out an image if she asks again.
pub type Hint = visit(Challenge) | look_at(Image)

// Returns none once the field is solved.
pub fn next(field: Field, book: Logbook, telescope: Telescope, held: Image?) -> Hint? {
  claim (result is none) == every challenge in field.challenges { book.has_solved(challenge) }
  claim if result is some(:visit(challenge)) { not book.has_solved(challenge) }

  // It never circles an image that can't be picked.
  claim if result is some(:look_at(image)) { is_picked_at_heart(field.sky, image) }

  // A twin that's circled is never joined to the held image already.
  claim if result is some(:look_at(image)) and held is some(first) {
    not book.joins(first.id, image.id)
  }

  // It's never wasted. The image is a twin of the held one, or has a twin that's still to be
  // joined.
  claim if result is some(:look_at(image)) {
    (held is some(first) and Link { first, second: image }.verdict() == :twins)
      or any challenge in field.challenges { not book.apart_from(image, challenge).is_empty() }
  }

  clumps = field.sky.lens.clumps
  unsolved = field.challenges.filter(it => not book.has_solved(it))
  challenge = try unsolved.min_by(it => clumps[it.clump].center.distance_to(telescope.aim.center))
  is_in_view = challenge.images().all(image => telescope.can_see(image.heart))
  is_close = telescope.aim.scale > 0.4 * telescope.framing_clump(clumps[challenge.clump]).scale
  if not (is_in_view and is_close) { return :visit(challenge) }

  image = twin_for(held, challenge, book) else loose_end(challenge, book)
  proof is_picked_if_asked(field, challenge, image)
  :look_at(image)
}

proof fn is_picked_if_asked(field: Field, challenge: Challenge, image: Image) {
  require any it in field.challenges { identical(it, challenge) }
  require challenge.has(image)
  claim is_picked_at_heart(field.sky, image)
}

// A twin of the held image that isn't joined to it. One with no link comes first.
fn twin_for(held: Image?, challenge: Challenge, book: Logbook) -> Image? {
  twins = book.apart_from(try held, challenge)
  if twins.first_where(twin => not book.is_linked(twin.id)) is some(twin) { return twin }
  twins.first()
}

// An image with no link, or else one of a galaxy whose images are in separate groups.
fn loose_end(challenge: Challenge, book: Logbook) -> Image {
  claim challenge.has(result) and not book.apart_from(result, challenge).is_empty()

  if book.missing(challenge).first() is some(image) { return image }
  family = challenge.families.first_where(it => not book.has_joined(it))
    else panic("the challenge is unsolved")
  family.images[0]
}
