// Looking around the sky.
import test_tabs { BrowserTab }
import ./page/stargazer { brightness_at, middle_of_view, open_page, settle, sky_canvas }
import ./sky/geometry { Point }

with test_tabs

// The first ring has a bright galaxy in its middle, and the first view is 14 to its left and 6
// below it, at 6 pixels to an arcsecond.
fn first_lantern(tab: BrowserTab) -> Point { middle_of_view(tab) + Point { x: 84.0, y: -36.0 } }

fn is_lantern(tab: BrowserTab, pixel: Point) -> Bool { brightness_at(tab, pixel) > 700 }

test "the sky follows a drag, and stays put once it's let go" {
  tab = open_page()
  start = first_lantern(tab)
  expect is_lantern(tab, start)

  tab.point_at(sky_canvas(), 300.0, 300.0)
  tab.pointer_down()
  tab.point_at(sky_canvas(), 200.0, 340.0)
  tab.pointer_up()
  tab.point_at(sky_canvas(), 100.0, 100.0)
  settle(tab)
  expect is_lantern(tab, start + Point { x: -100.0, y: 40.0 }) and not is_lantern(tab, start)
}

test "the buttons zoom about the middle, as far out as the whole field" {
  tab = open_page()
  tab.click("Zoom in")
  settle(tab)
  expect is_lantern(tab, middle_of_view(tab) + Point { x: 168.0, y: -72.0 })

  tab.click("Show all")
  settle(tab)
  expect tab.is_disabled("Zoom out")
}

test "a pinch zooms, and an interrupted touch leaves no finger behind" {
  tab = open_page()
  middle = middle_of_view(tab)
  tab.finger_down(sky_canvas(), middle.x - 50.0, middle.y)
  tab.finger_down(sky_canvas(), middle.x + 50.0, middle.y, finger: 2)
  tab.finger_move(sky_canvas(), middle.x - 100.0, middle.y)
  tab.finger_move(sky_canvas(), middle.x + 100.0, middle.y, finger: 2)
  tab.cancel_touch()

  tab.finger_down(sky_canvas(), 300.0, 300.0, finger: 3)
  tab.finger_move(sky_canvas(), 260.0, 300.0, finger: 3)
  tab.finger_up(finger: 3)
  settle(tab)
  expect is_lantern(tab, middle + Point { x: 128.0, y: -72.0 })
}
