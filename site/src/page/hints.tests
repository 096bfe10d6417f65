import json
import test_tabs { BoundingBox, BrowserTab, css, role }
import ../hunt/field { Field }
import ../hunt/first_field { ring_center, ring_hearts }
import ../hunt/logbook { Link }
import ../hunt/records { Records }
import ../sky/geometry { Point }
import ./stargazer {
  ask, click_on, headline, is_circled, link, open_on_phone, open_page, progress, sky_canvas,
  solve_ring, telescope_of,
}

with test_tabs

test "hints circle one image, then its twin, and then lead to the next patch" {
  set_time_limit(120s)
  tab = open_page()
  (first, second) = ring_hearts()
  expect not is_circled(tab, first)
  ask(tab)
  expect is_circled(tab, first) and not is_circled(tab, second)

  click_on(tab, first)
  ask(tab)
  expect is_circled(tab, second) and headline(tab) == "Here’s its twin"

  click_on(tab, second)
  ask(tab)
  expect headline(tab) == "Something here is bending light"
  expect Field.of(1).challenges[1..]
    .any(it => it.images().all(image => telescope_of(tab).can_see(image.heart)))
}

test "a hint lets go of an image that has no twin there" {
  set_time_limit(120s)
  tab = open_page()
  click_on(tab, ring_center)
  expect tab.is_visible("Let go")
  ask(tab)
  expect not tab.is_visible("Let go") and headline(tab) == "This image isn’t linked yet"
}

// Every link of the first field but the first ring's.
fn nearly_done() -> Records {
  var records = Records {}
  for family in Field.of(1).challenges[1..].flat_map(it => it.families) {
    for second in family.images[1..] { records.add(1, Link { first: family.images[0], second }) }
  }

  records
}

test "the last link ends the hints, and offers the next field" {
  set_time_limit(120s)
  tab = open_page()
  tab.store(:local, "records", json.encode(nearly_done()))
  expect progress(tab) == "11 of 12 patches solved" and tab.count(css(".chart .solved")) == 11

  solve_ring(tab)
  expect progress(tab) == "12 of 12 patches solved" and tab.is_disabled("Hint")
  tab.click(role(:button, "Go on to field 2"))
  expect progress(tab) == "0 of 12 patches solved" and tab.is_enabled("Hint")
}

// Drags the sky until a place is this far down it.
fn drag_to_height(tab: BrowserTab, place: Point, height: F64) {
  start = Point { x: 5.0, y: telescope_of(tab).size.y / 2.0 }
  tab.point_at(sky_canvas(), start.x, start.y)
  tab.pointer_down()
  tab.point_at(sky_canvas(), start.x + 30.0, start.y)
  tab.point_at(sky_canvas(), start.x, start.y + height - telescope_of(tab).to_screen(place).y)
  tab.pointer_up()
}

test "on a small phone, a hint can be followed to a twin that was under the notice" {
  set_time_limit(120s)
  tab = open_on_phone(320, 568)
  (first, second) = ring_hearts()
  click_on(tab, first)
  drag_to_height(tab, second, 300.0)
  ask(tab)
  expect headline(tab) == "Here’s its twin"
  click_on(tab, second)
  expect headline(tab) == "The Horseshoe is solved"
}

test "wherever an image was, on any screen, nothing covers the middle of its hint's circle" {
  set_time_limit(120s)
  (width, height) = each((320, 568), (568, 320), (640, 320), (1000, 700))
  tab = open_on_phone(width, height)
  (first, second) = ring_hearts()
  ask(tab)
  ask(tab)
  click_on(tab, first)
  for step in 1..8 {
    drag_to_height(tab, second, telescope_of(tab).size.y * F64(step) / 8.0)
    ask(tab)
    expect headline(tab) == "Here’s its twin"

    middle = telescope_of(tab).to_screen(second)
    fingertip = BoundingBox { x: middle.x - 12.0, y: middle.y - 12.0, width: 24.0, height: 24.0 }
    expect not tab.bounding_boxes(css("main :is(.notice, button)"))
      .any(it => it.overlaps(fingertip))
  }
}
