import ./logbook { Link }

test "the contours show around each linked image, and then over the solved patch" {
  field = Field.of(1)
  cross = field.challenges[1]
  [a, b, c, d] = cross.images() else panic("the cross has four images")
  var book = Logbook()
  book.enter(Link { first: a, second: b })
  book.enter(Link { first: b, second: c })
  expect clearings(field, book).map(it => (it.clump, it.center))
    == [(1, a.heart), (1, b.heart), (1, c.heart)]

  book.enter(Link { first: d, second: a })
  expect clearings(field, book).map(it => (it.clump, it.center))
    == [(1, field.sky.lens.clumps[1].center)]
}
