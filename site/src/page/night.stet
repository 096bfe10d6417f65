// Tonight's field, and the stargazer's logbook for it.
import router
import ../hunt/challenge { Challenge }
import ../hunt/field { Field }
import ../hunt/logbook { Link, Verdict }
import ../hunt/records { FieldNumber }
import ../images/image { Image }
import ../sky/layout
import ../sky/lens { Clump }
import ../weigh/trial { Trial }
import ../weigh/weighings { Weighed }
import ./saves

pub var field_number: FieldNumber = field_in_address() else saves.links.latest_field
pub live field = Field.of(@field_number)

pub live logbook = saves.links.logbook(@field_number, @field)

pub live found = @field.challenges.filter(challenge => @logbook.has_found(challenge))
pub live solved_count = @found.count(challenge => @logbook.has_solved(challenge))
pub live weighed_count = @found.count(challenge => weighed(challenge) is not none)
pub live is_complete = @solved_count == @field.challenges.size

pub fn clump_of(challenge: Challenge) -> Clump { @field.sky.lens.clumps[challenge.clump] }

pub fn name_of(challenge: Challenge) -> Str { layout.patch_name(challenge.clump) }

// The asked images of this one's galaxy that are still to be joined to it. A solved patch has none.
pub fn twins_left(image: Image) -> List<Image> {
  challenge = @field.challenge_with(image) else return []
  if @logbook.has_solved(challenge) { return [] }
  @logbook.apart_from(image, challenge)
}

pub fn enter(link: Link) -> Verdict {
  var book = copy @logbook
  verdict = book.enter(link)
  number = @field_number
  if book != @logbook { saves.change_links(it => it.add(number, link)) }
  verdict
}

pub fn saved_trial(challenge: Challenge) -> Trial? {
  saves.trials.trial_for(@field_number, challenge.clump)
}

pub fn weighed(challenge: Challenge) -> Weighed? {
  saves.trials.weighed(@field_number, @field.sky, @logbook, challenge)
}

pub fn record(challenge: Challenge, trial: Trial) {
  (number, sky) = (@field_number, @field.sky)
  saves.change_trials(it => it.record(number, sky, challenge, trial))
}

pub fn open(number: FieldNumber) {
  @field_number = number
  saves.change_links(it => it.latest_field = number)
  router.replace("?field={number}")
}

fn field_in_address() -> FieldNumber? { FieldNumber.of(try router.query("field")?.to_int()) }
