// Views of a galaxy that no patch asks for, and that have to be told from the ones that it does.
import test_tabs { BrowserTab }
import ../sky/geometry { Point }
import ../sky/samples { at }
import ./stargazer {
  brightness_at, click_on, entries, headline, link, open_at, reload_with, saved, saved_links,
  settle, telescope_of, travel_to, warns,
}

with test_tabs

// Whether the four white ticks of the held image's mark are around a place.
fn is_marked(tab: BrowserTab, place: Point) -> Bool {
  telescope = telescope_of(tab)
  far = min(telescope.aim.scale * 1.7, 22.0) + 9.0
  [at(far, 0.0), at(0.0, far), at(-far, 0.0), at(0.0, -far)].all(
    offset => brightness_at(tab, telescope.to_screen(place) + offset) > 500
  )
}

// The Whirlpool, in field 447.
const faint_arc = at(541.6, 563.5)
const end_of_faint_arc = at(546.0, 564.3)
const spiral = at(561.9, 547.2)

test "a faint arc is marked where it is, and links to the spiral across dark sky from it" {
  set_time_limit(120s)
  tab = open_at(447, faint_arc)
  click_on(tab, faint_arc)
  expect is_marked(tab, faint_arc)
  click_on(tab, spiral)
  expect headline(tab) == "The same galaxy"
  for _ in 0..2 {
    expect entries(tab) == ["The Whirlpool 1 of 6 images linked"]
    tab.reload()
  }
}

test "a view of nothing but a galaxy's outskirts links to its twin" {
  set_time_limit(120s)
  tab = open_at(18, at(112.2, 407.1))
  link(tab, at(112.2, 407.1), at(103.3, 402.6))
  expect headline(tab) == "The same galaxy"
}

test "the faint arc is one image, and so is the spiral with its tail" {
  set_time_limit(120s)
  tab = open_at(447, faint_arc)
  for (first, second) in [(faint_arc, end_of_faint_arc), (spiral, at(561.9, 550.5))] {
    link(tab, first, second)
    expect headline(tab) == "That’s the same image"
  }
}

test "a chain can lead by way of a view that's set apart, clicked in two places" {
  set_time_limit(120s)
  twin = at(534.7, 540.9)
  tab = open_at(447, faint_arc)
  link(tab, spiral, faint_arc)
  tab.click("Let go")
  link(tab, end_of_faint_arc, twin)
  for _ in 0..2 {
    expect entries(tab) == ["The Whirlpool 2 of 6 images linked"]
    tab.reload()
  }

  travel_to(tab, faint_arc)
  link(tab, spiral, twin)
  expect headline(tab) == "The same galaxy" and saved_links(tab) == 2
}

// The Whirlpool, in field 18. A lantern drowns out the first.
const rose_knots = [at(383.0, 93.5), at(384.6, 94.5)]

fn open_without_glare(field: Int, place: Point) -> BrowserTab {
  tab = open_at(field, place)
  for button in ["Hide glare", "Zoom in", "Zoom in"] { tab.click(button) }
  settle(tab)
  tab
}

test "an uncovered knot is marked where it is, and its link counts with the glare either way" {
  set_time_limit(120s)
  tab = open_without_glare(18, rose_knots[0])
  link(tab, rose_knots[1], at(385.0, 94.1))
  expect headline(tab) == "That’s the same image"

  click_on(tab, rose_knots[0])
  expect is_marked(tab, rose_knots[0])
  click_on(tab, rose_knots[1])
  expect headline(tab) == "The same galaxy"
  expect entries(tab) == ["The Whirlpool 1 of 10 images linked"]
  tab.click("Show glare")
  for _ in 0..2 {
    expect entries(tab) == ["The Whirlpool 1 of 10 images linked"]
    tab.reload()
  }
}

test "an uncovered knot is saved with two marks, and its link needs them both" {
  set_time_limit(120s)
  (hidden, set_apart) = (`,"glare":"hidden"`, `,"is_set_apart":true`)
  tab = open_without_glare(18, rose_knots[0])
  link(tab, rose_knots[0], rose_knots[1])
  text = saved(tab, "logbook")
  (first, some(second)) = text.cut_text(`"second"`) else panic("a link has a second place")
  for mark in [hidden, set_apart] { expect first.contains(mark) and not second.contains(mark) }

  tab.reload()
  expect entries(tab) == ["The Whirlpool 1 of 10 images linked"]
  for marks in [hidden, set_apart, hidden + set_apart] {
    reload_with(tab, "logbook", text.replace(marks, ""))
    expect entries(tab).is_empty() and not warns(tab)
  }
}

test "an uncovered knot between two others links to its neighbor" {
  set_time_limit(120s)
  tab = open_without_glare(349, at(777.6, 89.1))
  link(tab, at(777.6, 89.1), at(778.6, 91.1))
  expect headline(tab) == "The same galaxy"
}
