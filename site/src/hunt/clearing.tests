import ../sky/samples { lens_of_field }
import ./first_field { cloverleaf }
import ./logbook { Link }
import ./records { last_field }

test "the contours show around each linked image, and then over the solved patch" {
  field = Field.of(1)
  cross = field.challenges[cloverleaf]
  [a, b, c, d] = cross.images() else panic("the cross has four images")
  var book = Logbook()
  book.enter(Link { first: a, second: b })
  book.enter(Link { first: b, second: c })
  expect clearings(field, book).map(it => (it.clump, it.center))
    == [(cloverleaf, a.heart), (cloverleaf, b.heart), (cloverleaf, c.heart)]

  book.enter(Link { first: d, second: a })
  expect clearings(field, book).map(it => (it.clump, it.center))
    == [(cloverleaf, field.sky.lens.clumps[cloverleaf].center)]
}

test "one link uncovers only its own patch, and only part of one that it doesn't solve" {
  set_time_limit(120s)
  field = Field.of(each(1, 2))
  for challenge in field.challenges {
    extent = contours.extent(field.sky.lens.clumps[challenge.clump])
    for family in challenge.families {
      var book = Logbook()
      book.enter(Link { first: family.images[0], second: family.images[1] })
      shown = clearings(field, book)
      expect not shown.is_empty() and shown.all(it => it.clump == challenge.clump)
      expect shown.all(it => if challenge.images().size == 2 {
        it.radius > extent
      } else {
        it.radius < extent / 2.0
      })
    }
  }
}

// A clearing only shows the contours that were traced around its own clump, in a square. But those
// are of all the mass there, so they'd give away a neighbor that came too close. A solved patch's
// clearing reaches 15% beyond its contours.
test "in every field, the contours around one clump stay clear of those around another" {
  set_time_limit(120s)
  for number in 1..=last_field {
    clumps = lens_of_field(number).clumps
    for later, one in clumps {
      for other in clumps[..later] {
        room = one.center.distance_to(other.center) - contours.extent(one) - contours.extent(other)
        expect room > 0.15 * max(contours.extent(one), contours.extent(other))
      }
    }
  }
}
