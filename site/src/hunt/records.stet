// What's kept between visits. A link is saved as two places on the sky, and is judged again as it's
// read back, so nothing in storage can put a false link in the logbook.
import json { Json }
import ../sky/geometry { Point }
import ./field { Field }
import ./image { Image, image_along }
import ./logbook { Link, Logbook }

pub const last_field = 9999
pub type FieldNumber = Int where 1 <= it <= last_field

pub data Place { x: F64, y: F64 }
Place is Json

pub data Entry { field: FieldNumber, first: Place, second: Place }
Entry is Json

pub data Records { latest_field: FieldNumber = 1, entries: List<Entry> = [] }
pub Records is Json

pub fn Records.add(edit self, field: FieldNumber, link: Link) {
  @entries.push(Entry { field, first: place_of(link.first), second: place_of(link.second) })
  @latest_field = field
}

fn place_of(image: Image) -> Place { Place { x: image.heart.x, y: image.heart.y } }

pub fn Records.logbook(self, number: FieldNumber, field: Field) -> Logbook {
  asked_for = field.challenges.flat_map(challenge => challenge.images())
  var book = Logbook()
  for entry in @entries {
    if entry.field != number { continue }
    first = image_at(field, asked_for, entry.first) else continue
    second = image_at(field, asked_for, entry.second) else continue
    book.enter(Link { first, second })
  }

  book
}

// Most links are between images that are already known, which saves tracing them again.
fn image_at(field: Field, known: [Image], place: Place) -> Image? {
  point = Point { x: place.x, y: place.y }
  if known.first_where(image => image.heart == point) is some(image) { return image }
  image_along(field.sky, point)
}
