// Tonight's field, and the stargazer's logbook for it.
import router
import storage
import ../hunt/challenge { Challenge }
import ../hunt/field { Field }
import ../hunt/logbook { Link, Verdict }
import ../hunt/records { FieldNumber, Records }
import ../images/image { Image }
import ../sky/layout
import ../sky/lens { Clump }
import ../weigh/trial { Trial }
import ../weigh/weighings { Weighed, Weighings }

// Earlier versions of the page saved here, where a crash can take the last minute. It's only read.
live older = storage.slot("records", Records {}, from_text: Records.from_text)

// This area outlasts a crash.
live records = storage.slot(
  "logbook",
  Records { latest_field: @older.value.latest_field },
  from_text: Records.from_text,
  area: :unsent,
)

// Trials are kept apart, so that neither saving one nor a damaged one can cost any links.
live weighings =
  storage.slot("weighings", Weighings {}, from_text: Weighings.from_text, area: :unsent)

// This lasts for the visit, though the next save leaves out what couldn't be read.
pub var has_found_damage = false

task watch_for_damage {
  await until @older.is_unreadable
    or @older.value.is_damaged
    or @records.is_unreadable
    or @records.value.is_damaged
    or @weighings.is_unreadable
    or @weighings.value.is_damaged
  @has_found_damage = true
}

pub var field_number: FieldNumber = field_in_address() else @records.value.latest_field
pub live field = Field.of(@field_number)

pub live logbook =
  Records { entries: @older.value.entries + @records.value.entries }.logbook(@field_number, @field)

pub live found = @field.challenges.filter(challenge => @logbook.has_found(challenge))
pub live solved_count = @found.count(challenge => @logbook.has_solved(challenge))
pub live weighed_count = @found.count(challenge => weighed(challenge) is not none)
pub live is_complete = @solved_count == @field.challenges.size

pub fn clump_of(challenge: Challenge) -> Clump { @field.sky.lens.clumps[challenge.clump] }

pub fn name_of(challenge: Challenge) -> Str { layout.patch_name(challenge.clump) }

// The asked images of this one's galaxy that are still to be joined to it. A solved patch has none.
pub fn twins_left(image: Image) -> List<Image> {
  challenge = @field.challenge_with(image) else return []
  if @logbook.has_solved(challenge) { return [] }
  @logbook.apart_from(image, challenge)
}

pub fn enter(link: Link) -> Verdict {
  var book = copy @logbook
  verdict = book.enter(link)
  number = @field_number
  if book != @logbook { @records.change(it => it.add(number, link)) }
  verdict
}

pub fn saved_trial(challenge: Challenge) -> Trial? {
  @weighings.value.trial_for(@field_number, challenge.clump)
}

pub fn weighed(challenge: Challenge) -> Weighed? {
  @weighings.value.weighed(@field_number, @field.sky, @logbook, challenge)
}

pub fn record(challenge: Challenge, trial: Trial) {
  (number, sky) = (@field_number, @field.sky)
  @weighings.change(it => it.record(number, sky, challenge, trial))
}

pub fn open(number: FieldNumber) {
  @field_number = number
  @records.change(it => it.latest_field = number)
  router.replace("?field={number}")
}

fn field_in_address() -> FieldNumber? { FieldNumber.of(try router.query("field")?.to_int()) }
