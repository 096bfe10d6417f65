// A finger on the sky, where the notice is about to grow.
import test_tabs { BoundingBox, BrowserTab, css, wait }
import ../hunt/field { Field }
import ../hunt/first_field { horseshoe, ring }
import ../sky/geometry { Point }
import ../sky/samples { at }
import ./stargazer {
  clear_storage, click_on, headline, open_on_phone, settle, sky_canvas, solve, telescope_of,
}
import ./weigher { is_weighing, readings, weigh }

with test_tabs

fn tap_at(tab: BrowserTab, pixel: Point) {
  tab.finger_down(sky_canvas(), pixel.x, pixel.y)
  tab.finger_up()
  wait(500ms)
}

// Drags the sky until a place is at a pixel.
fn bring(tab: BrowserTab, place: Point, pixel: Point) {
  (from, shift) = (at(100.0, 150.0), pixel - telescope_of(tab).to_screen(place))
  tab.finger_down(sky_canvas(), from.x, from.y)
  tab.finger_move(sky_canvas(), from.x + shift.x, from.y + shift.y)
  tab.finger_up()
  settle(tab)
}

test "a tap beside the notice holds a galaxy, and it takes a second one to let it go" {
  set_time_limit(120s)
  tab = open_on_phone(1024, 768)
  solve(tab, [Field.of(1).challenges[horseshoe]])
  tab.reload()
  settle(tab)
  bring(tab, ring[0], at(596.0, 701.0))
  tap_at(tab, at(596.0, 701.0))
  expect headline(tab) == "Now find its twin"

  tab.tap("Let go")
  expect headline(tab) == "Find a galaxy that appears twice"
}

test "a tap that solves a patch doesn't open the weighing" {
  set_time_limit(120s)
  tab = open_on_phone(1024, 768)
  tap_at(tab, telescope_of(tab).to_screen(ring[0]))
  bring(tab, ring[1], at(663.0, 701.0))
  tap_at(tab, at(663.0, 701.0))
  expect headline(tab) == "The Horseshoe is solved" and not is_weighing(tab)
}

// Starts over, so that the next pick holds the ring's first image or else links its second.
fn prepare(tab: BrowserTab, is_linking: Bool) -> Point {
  clear_storage(tab)
  if not is_linking { solve(tab, [Field.of(1).challenges[horseshoe]]) }
  tab.reload()
  settle(tab)
  if not is_linking { return ring[0] }
  click_on(tab, ring[0])
  ring[1]
}

fn state_of(tab: BrowserTab) -> (Text, Bool, Bool) {
  (tab.screen(), tab.is_focused(sky_canvas()), tab.is_visible(css(".crosshair")))
}

test "under every button that a pick brings up, a tap does just what a click does" {
  set_time_limit(180s)
  (width, height) = each((1180, 820), (820, 1180), (932, 430))
  tab = open_on_phone(width, height)
  var tried = 0
  for is_linking in [false, true] {
    place = prepare(tab, is_linking)
    notice = tab.bounding_box(css(".notice"))
    click_on(tab, place)
    clicked = state_of(tab)
    for button in tab.bounding_boxes(css(".notice button")) {
      pixel = at(button.x + button.width - 8.0, button.y + button.height / 2.0)
      fingertip = BoundingBox { x: pixel.x - 12.0, y: pixel.y - 12.0, width: 24.0, height: 24.0 }
      if fingertip.overlaps(notice) { continue }

      bring(tab, prepare(tab, is_linking), pixel)
      tap_at(tab, pixel)
      expect state_of(tab) == clicked
      tried += 1
    }
  }

  expect tried > 0
}

test "a tap on the sky takes the focus from a setting, as a click does" {
  set_time_limit(120s)
  tab = open_on_phone(1024, 768)
  solve(tab, [Field.of(1).challenges[horseshoe]])
  weigh(tab, horseshoe)
  tab.type("Strength", "10")
  tap_at(tab, at(30.0, 200.0))
  expect tab.is_focused(sky_canvas()) and readings(tab).ends_with("Weight 25.0 trillion suns")
}
