import ../sky/layout { Layout }
import ../sky/samples { far_galaxy, from_middle, sky_of }
import ./first_field { ring }

// It has no challenges, so each place has to be traced.
fn two_pairs() -> Field {
  Field(Layout { sky: sky_of([far_galaxy(4.0, 0.0), far_galaxy(0.0, 4.0)]), sources: [[]] })
}

test "a link is read back in its own field, and in no other" {
  field = two_pairs()
  first = image_along(field.sky, from_middle(12.0, 3.0)) else panic("there's an arc")
  second = image_along(field.sky, from_middle(-5.7, 0.0)) else panic("there's a twin")
  var records = Records {}
  records.add(7, Link { first, second })

  read_back = json.decode<Records>(json.encode(records))
  expect read_back.logbook(7, field).links == [Link { first, second }]
  expect read_back.logbook(8, field).links.is_empty()
}

test "a forged entry is ignored" {
  (x, y) = each((100.0, 112.5), (112.5, 100.5), (130.0, 130.0), (-1e308, 1e308))
  entry = Entry { field: 1, first: Place { x: 112.5, y: 100.0 }, second: Place { x, y } }
  expect Records { entries: [entry] }.logbook(1, two_pairs()).links.is_empty()
}

test "every link of a whole field comes back from JSON just as it was made" {
  set_time_limit(120s)
  field = Field.of(1)
  var records = Records {}, made = List<Link>()
  for family in field.challenges.flat_map(challenge => challenge.families) {
    for second in family.images[1..] { made.push(Link { first: family.images[0], second }) }
  }

  for link in made { records.add(1, link) }
  expect made.size > 30
  expect json.decode<Records>(json.encode(records)).logbook(1, field).links == made
}

test "a link to a glimpse is read back" {
  field = Field.of(34)
  first = image_along(field.sky, Point { x: 291.25, y: 318.18 }) else panic("there's a glimpse")
  second = image_along(field.sky, Point { x: 303.4, y: 341.1 }) else panic("there's a clear image")
  var records = Records {}
  records.add(34, Link { first, second })
  expect json.decode<Records>(json.encode(records)).logbook(34, field).links
    == [Link { first, second }]
}

test "a link to an image that the glare drowns out is read back, and only that place says so" {
  field = Field.of(1)
  first = image_along(field.sky, Point { x: 480.4, y: 320.0 }, :hidden) else panic("there's a spot")
  second = image_along(field.sky, ring[0], :hidden) else panic("there's a ring")
  var records = Records {}
  records.add(1, Link { first, second })

  text = json.encode(records)
  expect text.contains(`"first":{"x":480.4,"y":320,"glare":"hidden"}`)
  expect not json.encode(records.entries[0].second).contains("glare")
  expect json.decode<Records>(text).logbook(1, field).links == [Link { first, second }]
}

// Field 1283 has a glimpse behind its glare, and the second place was counted as part of that. It's
// really the tip of an arc, which dark sky parts from the glimpse.
test "links that were saved before a view was set apart join what they did" {
  field = Field.of(1283)
  text = `{"entries":[`
    + `{"field":1283,"first":{"x":230.9,"y":75.7},"second":{"x":212.4,"y":90.5,"glare":"hidden"}},`
    + `{"field":1283,"first":{"x":213.7,"y":90.1,"glare":"hidden"},"second":{"x":218.9,"y":91.1}}]}`
  [one, other] = json.decode<Records>(text).logbook(1283, field).links else {
    panic("both links are true")
  }

  expect one.second.id == other.first.id
}

test "a link to a view that's set apart is read back, and only that place says so" {
  field = Field.of(447)
  first = image_along(field.sky, Point { x: 541.6, y: 563.5 }) else panic("there's a faint arc")
  second = image_along(field.sky, Point { x: 561.9, y: 547.2 }) else panic("there's a spiral")
  var records = Records {}
  records.add(447, Link { first, second })

  text = json.encode(records)
  expect text.contains(`"first":{"x":541.6,"y":563.5,"is_set_apart":true}`)
  expect not json.encode(records.entries[0].second).contains("apart")
  expect json.decode<Records>(text).logbook(447, field).links == [Link { first, second }]
}
