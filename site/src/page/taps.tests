// A finger on the sky, where the notice is about to grow.
import test_tabs { BrowserTab, css, wait }
import ../hunt/field { Field }
import ../sky/geometry { Point }
import ./stargazer { headline, open_on_phone, settle, sky_canvas, solve, telescope_of }
import ./weigher { at, horseshoe, is_weighing }

with test_tabs

const ring = [at(488.7, 319.8), at(469.2, 324.2)]

fn tap_at(tab: BrowserTab, pixel: Point) {
  tab.finger_down(sky_canvas(), pixel.x, pixel.y)
  tab.finger_up()
  wait(500ms)
}

// Drags the sky until a place is at a pixel.
fn bring(tab: BrowserTab, place: Point, pixel: Point) {
  (from, shift) = (at(100.0, 150.0), pixel - telescope_of(tab).to_screen(place))
  tab.finger_down(sky_canvas(), from.x, from.y)
  tab.finger_move(sky_canvas(), from.x + shift.x, from.y + shift.y)
  tab.finger_up()
  settle(tab)
}

test "a tap beside the notice holds a galaxy, and it takes a second one to let it go" {
  set_time_limit(120s)
  tab = open_on_phone(1024, 768)
  solve(tab, [Field.of(1).challenges[horseshoe]])
  tab.reload()
  settle(tab)
  bring(tab, ring[0], at(596.0, 701.0))
  tap_at(tab, at(596.0, 701.0))
  expect headline(tab) == "Now find its twin"

  tab.tap("Let go")
  expect headline(tab) == "Find a galaxy that appears twice"
}

test "a tap that solves a patch doesn't open the weighing" {
  set_time_limit(120s)
  tab = open_on_phone(1024, 768)
  tap_at(tab, telescope_of(tab).to_screen(ring[0]))
  bring(tab, ring[1], at(663.0, 701.0))
  tap_at(tab, at(663.0, 701.0))
  expect headline(tab) == "The Horseshoe is solved" and not is_weighing(tab)
}
