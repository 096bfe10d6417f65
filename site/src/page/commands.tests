import test_tabs { css, role, wait }
import ../hunt/first_field { ring_hearts }
import ../sky/geometry { Point }
import ./stargazer {
  click_on, headline, is_gold, is_inside, link, open_on_phone, open_page, settle, sky_canvas,
  telescope_of,
}

with test_tabs

test "the marks can be hidden, and come back when she marks something" {
  set_time_limit(120s)
  tab = open_page()
  (first, second) = ring_hearts()
  on_ring = telescope_of(tab).to_screen(first) + Point { y: 10.2 }
  link(tab, first, second)
  expect is_gold(tab, on_ring)

  tab.press("m")
  wait(200ms)
  expect not is_gold(tab, on_ring) and tab.is_visible("Show marks")
  click_on(tab, second)
  expect is_gold(tab, on_ring) and tab.is_visible("Hide marks")
}

test "Escape lets go of an image, and bends a patch back" {
  set_time_limit(120s)
  tab = open_page()
  (first, second) = ring_hearts()
  click_on(tab, first)
  tab.press("escape")
  expect headline(tab) == "Find a galaxy that appears twice"

  link(tab, first, second)
  tab.click("Unbend the light")
  wait(2s)
  expect tab.is_visible("Bend it back")
  tab.press("escape")
  settle(tab)
  expect not tab.is_visible("Bend it back")

  // This time the telescope is still on its way there.
  tab.click("Unbend The Horseshoe")
  tab.press("escape")
  settle(tab)
  expect not tab.is_visible("Bend it back")
}

test "the help opens by its key, keeps the keys to itself, and closes" {
  set_time_limit(120s)
  tab = open_page()
  click_on(tab, ring_hearts().0)
  tab.press("?")
  expect tab.is_visible(role(:dialog, "How to look"))
  tab.press("h")
  tab.press("escape")
  expect not tab.is_visible(role(:dialog, "How to look"))
  expect headline(tab) == "Now find its twin"

  tab.press("h")
  expect headline(tab) == "Here’s its twin"
}

test "the help says what it takes to solve a patch" {
  set_time_limit(120s)
  tab = open_page()
  tab.click("Help")
  expect tab.has_text(css(".help ol"), "A patch asks for the larger images of certain galaxies.")
  expect tab.has_text(css(".help ol"), "Join each galaxy’s into one chain")
}

test "the help opens at its top, and explains weighing" {
  set_time_limit(120s)
  tab = open_page()
  tab.click("Help")
  expect tab.bounding_box(css(".help h2")).y > tab.bounding_box(css(".help")).y
  expect tab.has_text(css(".help ol"), "a trial mass traces each image back to a dot")
  expect tab.has_text(css(".help ol"), "Two images leave the weight less certain than four")
}

test "the help explains hiding the glare, and lists its key" {
  set_time_limit(120s)
  tab = open_page()
  tab.click("Help")
  expect tab.has_text(css(".help .glare"), "Hide glare takes away the light of the golden galaxies")
  expect tab.texts(css(".help dt"))[2] == "Hide or show the golden galaxies’ glare"
  expect tab.texts(css(".help dd"))[2] == "G"
}

test "the help can be opened on a small phone that's turned on its side" {
  set_time_limit(120s)
  tab = open_on_phone(640, 320)
  tab.finger_down("Help", 22.0, 22.0)
  tab.finger_up()
  expect tab.is_visible(role(:dialog, "How to look"))
}

test "on a phone, the buttons keep to one row, and a tap switches the glare" {
  set_time_limit(120s)
  (width, height) = each((390, 844), (320, 568), (640, 320))
  tab = open_on_phone(width, height)
  for (label, next) in [("Hide glare", "Show glare"), ("Show glare", "Hide glare")] {
    button = tab.bounding_box(label)
    expect is_inside(button, tab.bounding_box(sky_canvas()))
    expect button.width == tab.bounding_box("Hide marks").width
    expect tab.bounding_box(css(".bar")).height == button.height
    tab.tap(label)
    wait(1s)  // A button shrinks for a moment as it's pressed.
    expect tab.is_visible(next)
  }
}

test "the buttons lose their words before they'd need a second row" {
  set_time_limit(120s)
  tab = open_on_phone(360, 900)
  tab.tap("Hide marks")
  tab.tap("Hide glare")
  wait(1s)
  for width in 320..=600 by 4 {
    tab.resize(width, 900)
    expect tab.bounding_box(css(".bar")).height == tab.bounding_box("Show glare").height
  }

  expect tab.bounding_box("Show glare").width > 100.0
}

test "at any size of window, each button over the sky is inside it, and clear of the others" {
  set_time_limit(120s)
  tab = if each(true, false) { open_on_phone(360, 640) } else { open_page() }
  for width in 320..=800 by 40 {
    for height in [320, 500, 900].filter(it => width >= 560 or it > width) {
      tab.resize(width, height)
      sky = tab.bounding_box(sky_canvas())
      buttons = tab.bounding_boxes(css(".tools button, .zoom button"))
      expect buttons.size == 7
      for later, button in buttons {
        expect sky.x <= button.x and button.x + button.width <= sky.x + sky.width
        expect not buttons[..later].any(other => other.overlaps(button))
      }
    }
  }
}
