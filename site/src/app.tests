// Looking around the sky.
import test_tabs { BrowserTab, css, open_blank_tab, wait }
import ./hunt/first_field { ring_center, ring_hearts }
import ./page/stargazer {
  brightness_at, headline, middle_of_view, open_page, settle, sky_canvas, telescope_of, travel_to,
}
import ./sky/geometry { Point }

with test_tabs

// The first ring has a bright galaxy in its middle, and the first view is 14 to its left and 6
// below it, at 6 pixels to an arcsecond.
fn first_lantern(tab: BrowserTab) -> Point { middle_of_view(tab) + Point { x: 84.0, y: -36.0 } }

fn is_lantern(tab: BrowserTab, pixel: Point) -> Bool { brightness_at(tab, pixel) > 700 }

test "the sky follows a drag, and stays put once it's let go" {
  set_time_limit(120s)
  tab = open_page()
  start = first_lantern(tab)
  expect is_lantern(tab, start)

  tab.point_at(sky_canvas(), 300.0, 300.0)
  tab.pointer_down()
  tab.point_at(sky_canvas(), 200.0, 340.0)
  tab.pointer_up()
  tab.point_at(sky_canvas(), 100.0, 100.0)
  settle(tab)
  expect is_lantern(tab, start + Point { x: -100.0, y: 40.0 }) and not is_lantern(tab, start)
}

test "the buttons zoom about the middle, as far out as the whole field" {
  set_time_limit(120s)
  tab = open_page()
  tab.click("Zoom in")
  settle(tab)
  expect is_lantern(tab, middle_of_view(tab) + Point { x: 168.0, y: -72.0 })

  tab.click("Show all")
  settle(tab)
  expect tab.is_disabled("Zoom out")
}

test "a pinch zooms, and an interrupted touch leaves no finger behind" {
  set_time_limit(120s)
  tab = open_page()
  middle = middle_of_view(tab)
  tab.finger_down(sky_canvas(), middle.x - 50.0, middle.y)
  tab.finger_down(sky_canvas(), middle.x + 50.0, middle.y, finger: 2)
  tab.finger_move(sky_canvas(), middle.x - 100.0, middle.y)
  tab.finger_move(sky_canvas(), middle.x + 100.0, middle.y, finger: 2)
  tab.cancel_touch()

  tab.finger_down(sky_canvas(), 300.0, 300.0, finger: 3)
  tab.finger_move(sky_canvas(), 260.0, 300.0, finger: 3)
  tab.finger_up(finger: 3)
  settle(tab)
  expect is_lantern(tab, middle + Point { x: 128.0, y: -72.0 })
}

test "the chart shows where the telescope is, and a click on it goes there" {
  set_time_limit(120s)
  tab = open_page()
  expect telescope_of(tab).aim.center.distance_to(Point { x: 466.0, y: 326.0 }) < 0.01

  travel_to(tab, Point { x: 450.0, y: 340.0 })
  telescope = telescope_of(tab)
  expect telescope.aim.center.distance_to(Point { x: 450.0, y: 340.0 }) < 4.0
  expect is_lantern(tab, telescope.to_screen(ring_center))
}

test "the wheel stops a flight, and zooms about the pointer" {
  set_time_limit(120s)
  tab = open_page()
  tab.point_at(css(".chart"), 100.0, 100.0)
  tab.pointer_down()
  tab.pointer_up()
  wait(400ms)
  before = telescope_of(tab).aim
  tab.scroll_by(sky_canvas(), 0.0, -100.0)
  settle(tab)
  after = telescope_of(tab).aim
  expect after.scale > before.scale and after.center.distance_to(before.center) < 1.0
}

test "the arrow keys move the telescope, by less while Shift is held" {
  set_time_limit(120s)
  tab = open_page()
  tab.press_in(sky_canvas(), "right")
  tab.press("shift+up")
  settle(tab)
  expect is_lantern(tab, first_lantern(tab) + Point { x: -40.0, y: 10.0 })
  tab.press("0")
  settle(tab)
  expect tab.is_disabled("Zoom out")
}

test "the first ring can be solved by touch on a phone, where nothing spills over" {
  set_time_limit(120s)
  tab = open_blank_tab()
  tab.add_touch_screen()
  tab.resize(360, 740, pixel_ratio: 2.0)
  tab.set_frame_rate(10)
  tab.visit("/")
  settle(tab)
  (first, second) = ring_hearts()
  for heart in [first, second] {
    pixel = telescope_of(tab).to_screen(heart)
    tab.finger_down(sky_canvas(), pixel.x, pixel.y)
    tab.finger_up()
  }

  expect headline(tab) == "The Horseshoe is solved"
  expect not tab.overflows_horizontally(css("html, aside, .notice"))
  expect not tab.bounding_box(css(".tools")).overlaps(tab.bounding_box(css(".zoom")))
}

test "nothing that a person does at random breaks the page" {
  set_time_limit(180s)
  tab = open_page()
  tab.run_random_steps(40)
}

test "holding + down zooms in" {
  set_time_limit(120s)
  tab = open_page()
  tab.focus(sky_canvas())
  tab.set_frame_rate(60)
  tab.key_down("+")
  for _ in 0..10 {
    wait(30ms)
    tab.key_repeat("+")
  }

  expect telescope_of(tab).aim.scale > 24.0
}

test "each press of a zoom key or button counts in full, however soon it follows the last" {
  set_time_limit(120s)
  tab = open_page()
  for gap in [0ms, 100ms, 250ms, 600ms] {
    for _ in 0..2 {
      tab.press_in(sky_canvas(), "+")
      wait(gap)
    }

    settle(tab)
    expect telescope_of(tab).aim.scale.is_near(24.0, 1e-3)

    for _ in 0..2 {
      tab.click("Zoom out")
      wait(gap)
    }

    settle(tab)
    expect telescope_of(tab).aim.scale.is_near(6.0, 1e-3)
  }
}
