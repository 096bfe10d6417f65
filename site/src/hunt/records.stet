// The links, as they're kept between visits. Each is saved as two places on the sky, and is judged
// again as it's read back, so nothing in storage can put a false link in the logbook.
import json { Json }
import ../images/image { Image, ImageId }
import ../images/picking {
  can_be_picked_again, image_along, is_picked_at_heart, surveyed_image_along,
}
import ../sky/galaxy { Glare }
import ../sky/geometry { Point }
import ../sky/sky { Sky }
import ./chain { are_joined }
import ./field { Field }
import ./logbook { Link, Logbook, after_offer }

pub const last_field = 9999
pub type FieldNumber = Int where 1 <= it <= last_field

// A place that the glare drowns out says so, or reading it back would pick the lantern. So does one
// that's set apart from the image that the survey would take it for.
pub data Place { x: F64, y: F64, glare: Glare = :shown, is_set_apart: Bool = false }
Place is Json { omits_defaults = true }

pub data Entry { field: FieldNumber, first: Place, second: Place }
Entry is Json

pub data Records { latest_field: FieldNumber = 1, entries: List<Entry> = [] }
pub Records is Json { is_saved = true }

pub fn Records.add(edit self, field: FieldNumber, link: Link) {
  claim identical(@entries, old @entries + [entry_for(field, link)])

  @entries.push(entry_for(field, link))
  @latest_field = field
}

fn entry_for(field: FieldNumber, link: Link) -> Entry {
  Entry { field, first: place_of(link.first), second: place_of(link.second) }
}

fn place_of(image: Image) -> Place {
  Place { x: image.heart.x, y: image.heart.y, glare: image.glare, is_set_apart: image.needs_views }
}

fn Place.point(self) -> Point { Point { x: @x, y: @y } }

// A place that was saved before any view was set apart has to go on meaning the image that it did.
fn Place.image(self, sky: Sky) -> Image? {
  if @is_set_apart { return image_along(sky, @point(), @glare) }
  surveyed_image_along(sky, @point(), @glare)
}

pub fn Records.logbook(self, number: FieldNumber, field: Field) -> Logbook {
  claim identical(result.links, replayed(@entries, number, field.sky))

  asked_for = field.challenges.flat_map(challenge => challenge.images())
  var book = Logbook()
  for i, entry in @entries {
    invariant identical(book.links, replayed(@entries[..i], number, field.sky))

    if entry.field != number { continue }
    first = image_at(field.sky, asked_for, entry.first) else continue
    second = image_at(field.sky, asked_for, entry.second) else continue
    book.enter(Link { first, second })
  }

  book
}

// The links that she'd have if she clicked on the places of one field's entries again, in order.
pub spec fn replayed(entries: [Entry], number: FieldNumber, sky: Sky) -> [Link] {
  entry = entries.last() else return []
  earlier = replayed(entries[..entries.size - 1], number, sky)
  if entry.field != number { return earlier }
  first = entry.first.image(sky) else return earlier
  second = entry.second.image(sky) else return earlier
  after_offer(earlier, Link { first, second })
}

// Most links are between images that are already known, which saves tracing them again.
fn image_at(sky: Sky, known: [Image], place: Place) -> Image? {
  proved require every image in known { is_picked_at_heart(sky, image) }
  claim identical(result, place.image(sky))

  match known.first_where(
    image => image.heart.is_exactly(place.point()) and place_of(image) == place
  ) {
    some(image) => image
    none => place.image(sky)
  }
}

// The page's logbook is always read from its records. Saving a link between two picked images does
// to that just what entering it would, and leaves the other fields' logbooks alone.
pub proof fn saving_enters(
  records: Records,
  field: FieldNumber,
  link: Link,
  number: FieldNumber,
  sky: Sky,
) {
  spec before = replayed(records.entries, number, sky)
  spec after = replayed(records.entries + [entry_for(field, link)], number, sky)
  claim if number != field { identical(after, before) }
  claim if number == field
      and can_be_picked_again(sky, link.first)
      and can_be_picked_again(sky, link.second) {
    identical(after, after_offer(before, link))
  }
}

// Whatever is saved later, by this tab or another, the earlier links are still there, and still
// join what they did.
pub proof fn keeps_earlier_links(entries: [Entry], later: [Entry], number: FieldNumber, sky: Sky) {
  spec before = replayed(entries, number, sky)
  spec after = replayed(entries + later, number, sky)
  claim before.size <= after.size and identical(after[..before.size], before)
  claim every one: ImageId, other: ImageId {
    if are_joined(before, one, other) { are_joined(after, one, other) }
  }

  if later.size > 0 {
    keeps_earlier_links(entries, later[..later.size - 1], number, sky)
  }
}

// Two images whose link was accepted and saved are joined at every later visit.
pub proof fn stays_joined(
  entries: [Entry],
  link: Link,
  later: [Entry],
  number: FieldNumber,
  sky: Sky,
) {
  require can_be_picked_again(sky, link.first) and can_be_picked_again(sky, link.second)
  require link.verdict() == :twins

  spec links = replayed(entries + [entry_for(number, link)] + later, number, sky)
  claim are_joined(links, link.first.id, link.second.id)

  if later.size > 0 {
    stays_joined(entries, link, later[..later.size - 1], number, sky)
  } else {
    chain.is_equivalence(replayed(entries, number, sky))
  }
}
