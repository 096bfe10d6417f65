// Picking out images on the sky, and offering them in pairs as links.
import ../hunt/challenge { Challenge }
import ../hunt/hint { Hint }
import ../hunt/logbook { Link }
import ../images/image { Image }
import ../images/picking { image_near }
import ../sky/geometry { Point }
import ./night
import ./pointing
import ./switches

// What came of the stargazer's last move.
pub type Outcome =
  | nothing_yet
  | dark_sky
  | star
  | picked
  | same_image
  | strangers(Link)
  | twins(Link)
  | led_to_patch
  | pointed_out(Image)

// The image that's waiting for a twin.
pub var held: Image? = none
pub var outcome = Outcome.nothing_yet

// The challenge that the latest link belongs to, if that's now solved.
pub live just_solved = solved_by(@outcome)

fn solved_by(latest: Outcome) -> Challenge? {
  :twins(link) = latest else return none
  challenge = try night.field.challenge_with(link.second)
  if night.logbook.has_solved(challenge) { challenge } else { none }
}

// `tolerance` is how many pixels she may miss by.
pub fn pick(place: Point, tolerance: F64) {
  (sky, scale) = (night.field.sky, pointing.telescope.aim.scale)
  image = image_near(sky, place, tolerance / scale, switches.glare) else {
    @outcome = :dark_sky
    return
  }

  if sky.galaxies[image.id.galaxy].shape == :star {
    @outcome = :star
  } else if @held is some(first) {
    offer(Link { first, second: image })
  } else {
    @held = image
    @outcome = :picked
  }
}

fn offer(link: Link) {
  @outcome = match night.enter(link) {
    :twins => :twins(link)
    :different_galaxies => :strangers(link)
    :same_image => :same_image
  }

  // While the galaxy has more images to join, one click on each is enough.
  has_more = @outcome is :twins(_) and not night.twins_left(link.second).is_empty()
  @held = if has_more { some(link.second) } else { none }
}

pub fn let_go() {
  @held = none
  @outcome = :nothing_yet
}

pub fn follow(hint: Hint) {
  match hint {
    :visit(challenge) => {
      (@held, @outcome) = (none, :led_to_patch)
      pointing.visit(night.clump_of(challenge))
    }
    :look_at(image) => {
      if @held?.id.galaxy != image.id.galaxy { @held = none }
      @outcome = :pointed_out(image)
      pointing.bring_clear(image.heart)
    }
  }
}

// Another tab can make the link that a hint was leading to.
task drop_spent_hint {
  run while @outcome is :pointed_out(twin)
    and @held is some(image)
    and night.logbook.joins(image.id, twin.id)

  let_go()
}
