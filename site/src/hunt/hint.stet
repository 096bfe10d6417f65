// Help for a stargazer who's stuck.
import ../optics/telescope { Telescope }
import ./challenge { Challenge }
import ./field { Field }
import ./image { Image, is_picked_at_heart }
import ./logbook { Link, Logbook }

// A hint first shows her a patch, and only points out an image if she asks again.
pub type Hint = visit(Challenge) | look_at(Image)

// Returns none once the field is solved.
pub fn next(field: Field, book: Logbook, telescope: Telescope, held: Image?) -> Hint? {
  claim (result is none) == every challenge in field.challenges { book.has_solved(challenge) }
  claim if result is some(:visit(patch)) { not book.has_solved(patch) }

  // It never circles an image that can't be picked.
  claim if result is some(:look_at(image)) { is_picked_at_heart(field.sky, image) }

  // It's never wasted. The image is unlinked, or else it's a twin of a held one that is.
  claim if result is some(:look_at(image)) {
    not book.is_linked(image.id)
      or (held is some(first)
        and not book.is_linked(first.id)
        and Link { first, second: image }.verdict() == :twins)
  }

  clumps = field.sky.lens.clumps
  unsolved = field.challenges.filter(it => not book.has_solved(it))
  challenge = try unsolved.min_by(it => clumps[it.clump].center.distance_to(telescope.aim.center))
  is_in_view = challenge.images().all(image => telescope.can_see(image.heart))
  is_close = telescope.aim.scale > 0.4 * telescope.framing_clump(clumps[challenge.clump]).scale
  if not (is_in_view and is_close) { return :visit(challenge) }

  :look_at(twin_for(held, challenge, book) else book.missing(challenge)[0])
}

// A twin of the held image, if linking the two would get her further.
fn twin_for(held: Image?, challenge: Challenge, book: Logbook) -> Image? {
  image = try held
  twins = (try challenge.family_of(image)).images.filter(other => other.id != image.id)
  if twins.first_where(twin => not book.is_linked(twin.id)) is some(twin) { return twin }
  if book.is_linked(image.id) { none } else { twins.first() }
}
