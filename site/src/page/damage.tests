// Saved work that can't all be read.
import test_tabs { BrowserTab, css }
import ../hunt/field { Field }
import ./stargazer { entries, headline, link, open_page, progress, settle, solve, travel_to }
import ./weigher { at, horseshoe, set_trial, twins, weigh }

with test_tabs

fn warns(tab: BrowserTab) -> Bool { tab.is_visible("Some saved work couldn’t be read") }

fn solve_ring(tab: BrowserTab) { link(tab, at(488.7, 319.8), at(469.2, 324.2)) }

fn saved(tab: BrowserTab, key: Str) -> Text {
  tab.stored(:unsent, key) else panic("nothing is saved as {key}")
}

fn reload_with(tab: BrowserTab, key: Str, text: Str) {
  tab.store(:unsent, key, text, is_heard: false)
  tab.reload()
  settle(tab)
}

test "an unreadable link costs only itself, and the rest outlast a save" {
  set_time_limit(120s)
  damage = each(`"x":"a","was":870.`, `"glare":"dim","x":870.`)
  tab = open_page()
  expect not warns(tab)
  solve_ring(tab)
  travel_to(tab, at(870.2, 67.1))
  link(tab, at(870.2, 67.1), at(868.3, 80.0))
  tab.reload()
  expect entries(tab).size == 2 and not warns(tab)

  reload_with(tab, "logbook", saved(tab, "logbook").replace(`"x":870.`, damage))
  expect progress(tab) == "1 of 12 patches solved" and warns(tab)
  for button in ["Next field", "Previous field"] { tab.click(button) }
  expect warns(tab)
  tab.reload()
  expect entries(tab) == ["The Horseshoe 2 of 2 images linked"]
}

test "a logbook that's cut off is warned of, and a new link is saved" {
  set_time_limit(120s)
  tab = open_page()
  solve_ring(tab)
  text = saved(tab, "logbook")
  reload_with(tab, "logbook", text.first_bytes(text.size / 2))
  expect progress(tab) == "0 of 12 patches solved" and warns(tab)

  solve_ring(tab)
  expect headline(tab) == "The Horseshoe is solved" and warns(tab)
  tab.reload()
  expect progress(tab) == "1 of 12 patches solved" and not warns(tab)
}

test "an unreadable trial costs only itself, and the rest outlast the next one" {
  set_time_limit(120s)
  tab = open_page()
  patches = Field.of(1).challenges
  solve(tab, [patches[horseshoe]])
  weigh(tab, horseshoe)
  set_trial(tab, "480 320 11.2")
  tab.click("Record")
  damaged = `,{"field":2,"clump":0,"trial":{"x":null}}]}`
  reload_with(tab, "weighings", saved(tab, "weighings").replace("]}", damaged))
  expect progress(tab) == "1 of 12 patches solved, 1 weighed" and warns(tab)

  solve(tab, [patches[horseshoe], patches[twins]])
  weigh(tab, twins)
  set_trial(tab, "119.6 233.1 10.2")
  tab.click("Record")
  tab.reload()
  expect progress(tab) == "2 of 12 patches solved, 2 weighed"
}
