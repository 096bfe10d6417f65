// Arcs that show a galaxy's center more than once, and things that only look like them.
import test_tabs { BrowserTab, css }
import ../hunt/first_field { ring }
import ../sky/geometry { Point }
import ../sky/samples { at }
import ./stargazer {
  click_on, entries, headline, is_gold, link, open_at, open_page, progress, settle, telescope_of,
}

with test_tabs

// The Tangle, in the first field.
const red_knots = [at(759.6, 366.7), at(760.7, 371.5), at(763.4, 376.4)]
const red_twin = at(772.7, 367.5)
const violet_twins = [at(761.9, 369.9), at(778.4, 376.1)]

// The rings have a radius of 10.2 pixels, and are centered on a ray that's close to the knot.
fn has_gold_ring(tab: BrowserTab, knot: Point) -> Bool {
  center = telescope_of(tab).to_screen(knot)
  [-1.0, 1.0].all(side => [9.2, 11.2].any(far => is_gold(tab, center + Point { y: side * far })))
}

test "each pair of The Tangle's three red knots is accepted, and both get a gold ring" {
  set_time_limit(120s)
  (first, second) = each((0, 2), (0, 1), (1, 2))
  tab = open_at(1, red_knots[1])
  expect not has_gold_ring(tab, red_knots[first])
  link(tab, red_knots[first], red_knots[second])
  expect headline(tab) == "The same galaxy"
  tab.click("Let go")
  expect has_gold_ring(tab, red_knots[first]) and has_gold_ring(tab, red_knots[second])
}

test "The Tangle asks for all three knots, and its red spiral is seen four times" {
  set_time_limit(120s)
  tab = open_at(1, red_twin)
  link(tab, violet_twins[0], violet_twins[1])
  for knot in red_knots { click_on(tab, knot) }
  expect entries(tab) == ["The Tangle 5 of 6 images linked"]
  click_on(tab, red_twin)
  expect headline(tab) == "The Tangle is solved"

  tab.click("Unbend the light")
  settle(tab)
  expect tab.texts(css(".true-face li p > :not(:last-child)"))
    == ["A violet spiral", "Seen 2 times", "A red spiral", "Seen 4 times"]
}

test "the blue knots of The Scythe and The Whirlpool are accepted" {
  set_time_limit(120s)
  (field, first, second) = each(
    (4, at(852.1, 87.0), at(852.9, 95.4)),
    (13, at(203.0, 305.8), at(208.5, 310.3)),
    (13, at(203.0, 305.8), at(213.5, 319.1)),
    (13, at(208.5, 310.3), at(213.5, 319.1)),
  )

  tab = open_at(field, first)
  link(tab, first, second)
  expect headline(tab) == "The same galaxy"
}

test "a knot and its tail are one image, so The Horseshoe has just two" {
  set_time_limit(120s)
  tab = open_page()
  link(tab, ring[1], at(472.0, 328.0))
  expect headline(tab) == "That’s the same image"
  link(tab, ring[1], ring[0])
  expect headline(tab) == "The Horseshoe is solved"
  expect entries(tab) == ["The Horseshoe 2 of 2 images linked"]
}

test "two clicks on an arc that has no knot are one image, and no knot is spoken of" {
  set_time_limit(120s)
  tab = open_at(1, at(540.7, 70.1))
  link(tab, at(540.7, 70.1), at(540.9, 70.5))
  expect headline(tab) == "That’s the same image"
  expect tab.texts(css(".notice p"))
    == ["You’ve let it go. Both clicks were on one view of the galaxy."]
}

test "a spiral's center and its arm are one image" {
  set_time_limit(120s)
  tab = open_page()
  link(tab, at(428.0, 317.5), at(426.0, 316.0))
  expect headline(tab) == "That’s the same image"
}

test "a knot isn't linked to another galaxy's image" {
  set_time_limit(120s)
  tab = open_at(1, red_twin)
  link(tab, red_knots[1], violet_twins[1])
  expect headline(tab) == "Two different galaxies"
}

// As the page saved it when the whole red arc was one image, and these two links solved The Tangle.
const older_records = `{"latest_field":1,"entries":[`
  + `{"field":1,"first":{"x":763.3050906204821,"y":376.32034640411024},`
  + `"second":{"x":772.7995820347944,"y":367.4588210840854}},`
  + `{"field":1,"first":{"x":761.9077480116692,"y":369.8843378273195},`
  + `"second":{"x":778.4104663050213,"y":376.0728571873265}}]}`

test "an older logbook keeps its links, and its patch waits for the other knots" {
  set_time_limit(120s)
  (next, last) = each((0, 1), (1, 0))
  tab = open_at(1, red_twin)
  tab.store(:local, "records", older_records)
  settle(tab)
  expect [red_knots[2], red_twin, violet_twins[0], violet_twins[1]].all(
    it => has_gold_ring(tab, it)
  )
  expect entries(tab) == ["The Tangle 4 of 6 images linked"]
  expect progress(tab) == "0 of 12 patches solved" and not tab.is_visible("Unbend The Tangle")

  link(tab, red_twin, red_knots[next])
  expect entries(tab) == ["The Tangle 5 of 6 images linked"]
  expect not tab.is_visible("Unbend The Tangle")

  click_on(tab, red_knots[last])
  expect progress(tab) == "1 of 12 patches solved" and tab.is_visible("Unbend The Tangle")
}
