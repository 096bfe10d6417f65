// Picking out images on the sky, and offering them in pairs as links.
import ../hunt/challenge { Challenge }
import ../hunt/hint
import ../hunt/logbook { Link }
import ../images/image { Image }
import ../images/picking { image_near }
import ../sky/galaxy { Glare }
import ../sky/geometry { Point }
import ./night
import ./pointing
import ./unbending
import ./weighing

// What came of the stargazer's last move.
pub type Outcome =
  | nothing_yet
  | dark_sky
  | star
  | picked
  | same_image
  | strangers(Link)
  | twins(Link)
  | led_to_patch
  | pointed_out(Image)

// The image that's waiting for a twin.
pub var held: Image? = none
pub var outcome = Outcome.nothing_yet

// She can hide the marks to enjoy the sky. They come back at her next move.
pub var shows_marks = true

pub fn toggle_marks() { @shows_marks = not @shows_marks }

// Unlike the marks, this stays as she leaves it.
pub var glare = Glare.shown

pub fn toggle_glare() { @glare = @glare.opposite() }

// The challenge that the latest link belongs to, if that's now solved.
pub live just_solved = solved_by(@outcome)

fn solved_by(latest: Outcome) -> Challenge? {
  :twins(link) = latest else return none
  challenge = try night.field.challenge_with(link.second)
  if night.logbook.has_solved(challenge) { challenge } else { none }
}

// `tolerance` is how many pixels she may miss by.
pub fn mark(pixel: Point, tolerance: F64) {
  if weighing.session is not none { return }

  (sky, telescope) = (night.field.sky, pointing.telescope)
  place = telescope.to_sky(pixel)

  // The images there aren't where she sees them, so they have to come back first.
  if unbending.alters(place) { return unbending.bend_back() }
  unbending.cancel()
  @shows_marks = true

  image = image_near(sky, place, tolerance / telescope.aim.scale, @glare) else {
    @outcome = :dark_sky
    return
  }

  if sky.galaxies[image.id.galaxy].shape == :star {
    @outcome = :star
  } else if @held is some(first) {
    offer(Link { first, second: image })
  } else {
    @held = image
    @outcome = :picked
  }
}

fn offer(link: Link) {
  @outcome = match night.enter(link) {
    :twins => :twins(link)
    :different_galaxies => :strangers(link)
    :same_image => :same_image
  }

  // While the galaxy has more images to join, one click on each is enough.
  has_more = @outcome is :twins(_) and not night.twins_left(link.second).is_empty()
  @held = if has_more { some(link.second) } else { none }
}

pub fn let_go() {
  @held = none
  @outcome = :nothing_yet
}

pub fn unbend(challenge: Challenge) {
  let_go()
  weighing.end()
  unbending.begin(challenge)
}

pub fn weigh(challenge: Challenge) {
  let_go()
  unbending.cancel()
  @shows_marks = true
  weighing.begin(challenge)
}

pub fn ask_for_hint() {
  if weighing.session is not none {
    @shows_marks = true
    return weighing.ask_for_hint()
  }

  advice = hint.next(night.field, night.logbook, pointing.telescope, @held) else return
  unbending.cancel()
  @shows_marks = true
  match advice {
    :visit(challenge) => {
      (@held, @outcome) = (none, :led_to_patch)
      pointing.visit(night.clump_of(challenge))
    }
    :look_at(image) => {
      if @held?.id.galaxy != image.id.galaxy { @held = none }
      @outcome = :pointed_out(image)
      pointing.bring_clear(image.heart)
    }
  }
}

// Another tab can make the link that a hint was leading to.
task drop_spent_hint {
  run while @outcome is :pointed_out(twin)
    and @held is some(image)
    and night.logbook.joins(image.id, twin.id)

  let_go()
}
