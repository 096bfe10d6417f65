import json
import test_tabs { wait }
import ../hunt/field { Field }
import ../hunt/first_field { cloverleaf, hearts_of, ring, ring_hearts }
import ../hunt/logbook { Link }
import ../hunt/records { Records }
import ./stargazer {
  brightness_at, click_on, entries, field_name, headline, link, open_page, progress, settle,
  solve_ring, telescope_of, travel_to,
}

with test_tabs

test "links outlast a reload, and a link that's made again is saved once" {
  set_time_limit(120s)
  tab = open_page()
  solve_ring(tab)
  saved = tab.stored(:unsent, "logbook")
  solve_ring(tab)
  expect saved is not none and tab.stored(:unsent, "logbook") == saved

  tab.reload()
  settle(tab)
  expect progress(tab) == "1 of 12 patches solved" and tab.is_visible("Unbend The Horseshoe")
}

// A test can't kill the browser, so this takes away what a crash can. That's the area `:local`,
// which goes to disk up to a minute late.
test "links outlast a crash" {
  set_time_limit(120s)
  tab = open_page()
  solve_ring(tab)
  for key in tab.stored_keys(:local) { tab.store(:local, key, none, is_heard: false) }

  tab.reload()
  settle(tab)
  expect progress(tab) == "1 of 12 patches solved"
}

test "what an earlier version saved is carried on, along with the new links" {
  set_time_limit(120s)
  cross = Field.of(1).challenges[cloverleaf].images()
  var older = Records {}
  older.add(1, Link { first: cross[0], second: cross[1] })
  older.latest_field = 2
  tab = open_page()
  tab.store(:local, "records", json.encode(older))
  tab.reload()
  expect field_name(tab) == "Field 2"

  tab.click("Previous field")
  settle(tab)
  solve_ring(tab)
  tab.visit("/")
  expect entries(tab)
    == ["The Horseshoe 2 of 2 images linked", "The Cloverleaf 2 of 4 images linked"]
}

test "each field has its own sky and logbook, and the latest is remembered" {
  set_time_limit(120s)
  tab = open_page()
  expect tab.is_disabled("Previous field")
  solve_ring(tab)
  tab.click("Unbend the light")
  wait(2s)
  tab.click("Next field")
  settle(tab)
  expect tab.address() == "/?field=2" and progress(tab) == "0 of 12 patches solved"
  expect not tab.is_visible("Bend it back")
  for image in Field.of(2).challenges[0].images() {
    expect brightness_at(tab, telescope_of(tab).to_screen(image.heart)) > 500
  }

  tab.visit("/")
  expect field_name(tab) == "Field 2"
  tab.click("Previous field")
  expect progress(tab) == "1 of 12 patches solved"
}

test "a held image is dropped with its field" {
  set_time_limit(120s)
  tab = open_page()
  click_on(tab, ring_hearts().0)
  expect tab.is_visible("Let go")
  tab.click("Next field")
  expect not tab.is_visible("Let go")
}

test "an address can name a field, and a wrong one gets the first" {
  set_time_limit(120s)
  tab = open_page("/?field=9999")
  expect field_name(tab) == "Field 9999" and tab.is_disabled("Next field")
  for address in ["/?field=0", "/?field=moon"] {
    tab.visit(address)
    expect field_name(tab) == "Field 1"
  }
}

test "two tabs share a logbook, and each stays on its own field" {
  set_time_limit(120s)
  (one, other) = (open_page(), open_page())
  solve_ring(one)
  expect progress(other) == "1 of 12 patches solved"
  other.click("Next field")
  expect field_name(one) == "Field 1" and progress(one) == "1 of 12 patches solved"
}

test "two tabs that are linking at the same time keep each other's links" {
  set_time_limit(120s)
  (one, other) = (open_page(), open_page())
  cross = hearts_of(cloverleaf, 0)
  travel_to(other, cross[0])
  click_on(one, ring[0])
  link(other, cross[0], cross[1])
  click_on(one, ring[1])
  click_on(other, cross[2])

  one.reload()
  settle(one)
  for tab in [one, other] {
    expect entries(tab)
      == ["The Horseshoe 2 of 2 images linked", "The Cloverleaf 3 of 4 images linked"]
  }
}

test "the hunt goes on if storage is unreadable or full" {
  set_time_limit(120s)
  tab = open_page()
  tab.store(:local, "records", "not JSON")
  tab.store(:unsent, "logbook", "not JSON")
  tab.set_storage_full(true)
  solve_ring(tab)
  expect headline(tab) == "The Horseshoe is solved"
}
