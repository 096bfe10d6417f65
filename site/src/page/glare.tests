// Hiding the lanterns' glare.
import test_tabs { BrowserTab, TestColor, css, wait }
import ../hunt/field { Field }
import ../hunt/first_field { horseshoe, ring, ring_center }
import ../sky/geometry { Point }
import ../sky/samples { at }
import ./stargazer {
  ask, brightness_at, click_on, entries, headline, is_circled, link, open_page, progress, settle,
  sky_canvas, solve, solve_ring, telescope_of, travel_to,
}
import ./weigher { miss_of, open_weighing, set_trial, trial_of }

with test_tabs

const blue_spot = at(480.4, 320.0)

// These are in the lantern's glow, with nothing behind them.
const glow = [at(478.5, 320.0), at(480.0, 322.0)]

fn color_of(tab: BrowserTab, place: Point) -> TestColor {
  pixel = telescope_of(tab).to_screen(place)
  tab.color_at(sky_canvas(), pixel.x, pixel.y)
}

fn is_golden(color: TestColor) -> Bool { color.r > 120 and color.r > color.b }
fn is_blue(color: TestColor) -> Bool { color.b > 120 and color.b > color.r }
fn is_dark(color: TestColor) -> Bool { color.r + color.g + color.b < 70 }

fn has_glow(tab: BrowserTab) -> Bool { glow.all(place => is_golden(color_of(tab, place))) }
fn has_no_glow(tab: BrowserTab) -> Bool { glow.all(place => is_dark(color_of(tab, place))) }

fn switch(tab: BrowserTab, button: Str) {
  tab.click(button)
  settle(tab)
}

fn zoom_in_on(tab: BrowserTab, place: Point) {
  travel_to(tab, place)
  for _ in 0..2 { switch(tab, "Zoom in") }
}

// A grid of pixels from around a place.
fn picture_of(tab: BrowserTab, place: Point) -> List<TestColor> {
  middle = telescope_of(tab).to_screen(place)
  List.filled_by(121, i => {
    tab.color_at(sky_canvas(), middle.x + F64(i % 11 - 5) * 47.0, middle.y + F64(i / 11 - 5) * 47.0)
  })
}

test "hiding the glare uncovers a blue spot and leaves the ring, and G gives back the picture" {
  set_time_limit(120s)
  tab = open_page()
  zoom_in_on(tab, ring_center)
  (before, arcs) = (picture_of(tab, ring_center), ring.map(place => color_of(tab, place)))
  expect has_glow(tab) and arcs.all(color => not is_dark(color))

  switch(tab, "Hide glare")
  expect has_no_glow(tab) and tab.is_visible("Show glare")
  expect not is_dark(color_of(tab, blue_spot)) and is_blue(color_of(tab, blue_spot + at(0.1, 0.1)))
  expect ring.map(place => color_of(tab, place)) == arcs

  tab.press("g")
  settle(tab)
  expect picture_of(tab, ring_center) == before and tab.is_visible("Hide glare")
}

test "all of The Whirlpool's lanterns go, but no others do, and a dark mass looks the same" {
  set_time_limit(120s)
  tab = open_page()
  switch(tab, "Hide glare")
  travel_to(tab, at(520.0, 70.0))
  on_masses = [at(530.9, 77.0), at(514.9, 74.5), at(521.7, 78.2), at(529.2, 86.2)]
  others = [at(505.8, 43.6), at(501.5, 68.3)]
  without = others.map(place => color_of(tab, place))
  expect without.all(is_golden)
    and not on_masses.any(it => is_golden(color_of(tab, it + at(-0.5, 0.0))))

  switch(tab, "Show glare")
  expect on_masses.all(it => is_golden(color_of(tab, it + at(-0.5, 0.0))))
  expect others.map(place => color_of(tab, place)) == without

  halo = at(468.7, 533.8)
  zoom_in_on(tab, halo)
  before = picture_of(tab, halo)
  switch(tab, "Hide glare")
  expect picture_of(tab, halo) == before
}

test "the sky has no holes in it while the glare is being switched" {
  set_time_limit(120s)
  tab = open_page()
  pixel = telescope_of(tab).to_screen(ring[0])
  always(() => brightness_at(tab, pixel) > 100, () => switch(tab, "Hide glare"))
}

fn logbook_photo(tab: BrowserTab) -> TestColor { tab.color_at(css(".findings .photo"), 20.5, 22.0) }

test "a held image can be linked after the glare is hidden, and the logbook's photo follows" {
  set_time_limit(120s)
  tab = open_page()
  click_on(tab, ring[0])
  aim = telescope_of(tab).aim
  switch(tab, "Hide glare")
  expect headline(tab) == "Now find its twin" and telescope_of(tab).aim == aim

  click_on(tab, ring[1])
  expect headline(tab) == "The Horseshoe is solved"
  expect entries(tab) == ["The Horseshoe 2 of 2 images linked"] and is_dark(logbook_photo(tab))
  switch(tab, "Show glare")
  expect is_golden(logbook_photo(tab))
}

test "a lantern stays held as it's hidden, and goes from the notice's photo" {
  set_time_limit(120s)
  tab = open_page()
  click_on(tab, ring_center)
  expect is_golden(tab.color_at(css(".notice .photo"), 24.0, 30.0))
  switch(tab, "Hide glare")
  expect is_dark(tab.color_at(css(".notice .photo"), 24.0, 30.0)) and tab.is_visible("Let go")
}

test "a click where a hidden lantern would be finds only dark sky" {
  set_time_limit(120s)
  tab = open_page()
  zoom_in_on(tab, ring_center)
  switch(tab, "Hide glare")
  click_on(tab, glow[1])
  expect headline(tab) == "Only dark sky there"

  switch(tab, "Show glare")
  link(tab, blue_spot, ring[0])
  expect headline(tab) == "Two different galaxies"
}

test "the blue spot joins the ring's images, and its links outlast the switch and a reload" {
  set_time_limit(120s)
  tab = open_page()
  switch(tab, "Hide glare")
  link(tab, ring[0], blue_spot)
  expect headline(tab) == "The same galaxy"
    and entries(tab) == ["The Horseshoe 1 of 2 images linked"]

  // The spot is still held.
  switch(tab, "Show glare")
  click_on(tab, ring[1])
  expect headline(tab) == "The Horseshoe is solved"
  tab.reload()
  expect entries(tab) == ["The Horseshoe 2 of 2 images linked"]
  expect progress(tab) == "1 of 12 patches solved"
}

test "a hint outlasts a switch, and the next leaves the glare hidden" {
  set_time_limit(120s)
  tab = open_page()
  click_on(tab, ring[0])
  ask(tab)
  twin = Field.of(1).challenges[horseshoe].images()[1].heart
  switch(tab, "Hide glare")
  expect headline(tab) == "Here’s its twin" and is_circled(tab, twin)
  ask(tab)
  expect is_circled(tab, twin) and has_no_glow(tab)
}

test "bending a patch back brings its ring, and not its lantern" {
  set_time_limit(120s)
  tab = open_page()
  solve_ring(tab)
  switch(tab, "Hide marks")
  switch(tab, "Hide glare")
  switch(tab, "Unbend the light")
  expect ring.all(place => is_dark(color_of(tab, place)))

  // At first there's only the draft.
  tab.type("Unbending", "0")
  wait(120ms)
  expect not glow.any(place => is_golden(color_of(tab, place)))
  settle(tab)
  expect has_no_glow(tab) and not ring.any(place => is_dark(color_of(tab, place)))

  switch(tab, "Show glare")
  expect has_glow(tab) and tab.value("Unbending") == "0"
  switch(tab, "Hide glare")
  switch(tab, "Bend it back")
  expect has_no_glow(tab) and not ring.any(place => is_dark(color_of(tab, place)))
}

test "an unbending goes on through a switch" {
  set_time_limit(120s)
  tab = open_page()
  solve(tab, [Field.of(1).challenges[horseshoe]])
  tab.click("Unbend The Horseshoe")

  // The telescope is on its way, or the light is moving.
  wait(each(300ms, 2s))
  switch(tab, "Hide glare")
  expect headline(tab) == "Behind The Horseshoe" and tab.value("Unbending") == "100"
}

test "a trial outlasts a switch, and can be recorded" {
  set_time_limit(120s)
  tab = open_weighing(horseshoe)
  tab.resize(1280, 800)
  set_trial(tab, "480 320 11.2")
  settle(tab)
  (trial, aim) = (trial_of(tab), telescope_of(tab).aim)
  expect miss_of(tab) == "0.5"

  switch(tab, "Hide glare")
  expect trial_of(tab) == trial and miss_of(tab) == "0.5" and telescope_of(tab).aim == aim
  tab.click("Record")
  expect entries(tab)[0].ends_with("Weighed 31.4 trillion suns (truly 32.8)")
}

test "the glare stays hidden when the marks are shown, and in another field, until a reload" {
  set_time_limit(120s)
  tab = open_page()
  for button in ["Hide marks", "Hide glare", "Show marks"] { switch(tab, button) }
  expect has_no_glow(tab) and tab.is_visible("Show glare")

  // All that's left there is the edge of a teal image.
  switch(tab, "Next field")
  expect color_of(tab, ring_center).r < 20 and tab.is_visible("Show glare")
  tab.reload()
  settle(tab)
  expect brightness_at(tab, telescope_of(tab).to_screen(ring_center)) > 700
  expect tab.is_visible("Hide glare") and tab.is_visible("Field 2")
}
