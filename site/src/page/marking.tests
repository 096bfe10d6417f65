import test_tabs { css, role }
import ../hunt/field { Field }
import ../hunt/first_field { ring_center, ring_hearts }
import ./stargazer {
  click_on, headline, is_gold, link, open_page, sky_canvas, telescope_of, travel_to,
}

with test_tabs

fn spectra(tab: test_tabs.BrowserTab) -> (Text?, Text?) {
  (
    tab.attribute(css(".specimen:first-child rect:first-child"), "x"),
    tab.attribute(css(".specimen:last-child rect:first-child"), "x"),
  )
}

test "two images of one galaxy are accepted, and each gets a gold ring" {
  set_time_limit(120s)
  tab = open_page()
  (first, second) = ring_hearts()
  click_on(tab, first)
  expect headline(tab) == "Now find its twin"
  click_on(tab, second)
  expect headline(tab) == "The Horseshoe is solved"
  expect spectra(tab).0 == spectra(tab).1

  // At this zoom the rings have a radius of 10.2 pixels.
  for heart in [first, second] {
    expect is_gold(tab, telescope_of(tab).to_screen(heart) + Point { y: 10.2 })
  }
}

test "images of two galaxies are refused, and leave no gold" {
  set_time_limit(120s)
  tab = open_page()
  (first, _) = ring_hearts()
  link(tab, first, ring_center)
  expect headline(tab) == "Two different galaxies"
  expect spectra(tab).0 != spectra(tab).1

  // The photos show the blue arc and then the lantern.
  arc = tab.color_at(css(".specimen:first-child .photo"), 30.0, 42.0)
  golden = tab.color_at(css(".specimen:last-child .photo"), 30.0, 35.0)
  expect arc.b > max(arc.r, 120) and golden.r > max(golden.b, 120)
  expect not is_gold(tab, telescope_of(tab).to_screen(first) + Point { y: 10.2 })

  click_on(tab, first)
  expect headline(tab) == "Now find its twin"
}

test "an image can't be linked to itself" {
  set_time_limit(120s)
  tab = open_page()
  (first, _) = ring_hearts()
  link(tab, first, first + Point { y: 1.0 })
  expect headline(tab) == "That’s the same image" and not tab.is_visible("Let go")
}

test "a held image outlasts a miss and a drag, until it's let go" {
  set_time_limit(120s)
  tab = open_page()
  (first, second) = ring_hearts()
  click_on(tab, first)
  click_on(tab, Point { x: 450.0, y: 330.0 })
  expect headline(tab) == "Only dark sky there"

  start = telescope_of(tab).to_screen(second)
  tab.point_at(sky_canvas(), start.x, start.y)
  tab.pointer_down()
  tab.point_at(sky_canvas(), start.x - 60.0, start.y)
  tab.pointer_up()
  expect headline(tab) == "Only dark sky there"

  tab.click(role(:button, "Let go"))
  click_on(tab, second)
  expect headline(tab) == "Now find its twin"
}

test "a star can't be picked" {
  set_time_limit(120s)
  star = Field.of(1).sky.galaxies.filter(it => it.shape == :star).max_by(it => it.radius)
    else panic("there are stars")
  tab = open_page()
  travel_to(tab, star.center)
  click_on(tab, star.center)
  expect headline(tab) == "That’s a star" and not tab.is_visible("Let go")
}

test "Enter marks what's in the middle of the view" {
  set_time_limit(120s)
  tab = open_page()
  (first, second) = ring_hearts()
  for heart in [first, second] {
    travel_to(tab, heart)
    tab.press_in(sky_canvas(), "enter")
  }

  expect headline(tab) == "The Horseshoe is solved"
}
