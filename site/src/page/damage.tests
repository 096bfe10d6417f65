// Saved work that can't all be read.
import json
import test_tabs { BoundingBox, BrowserTab, TabStorageArea, css }
import ../hunt/field { Field }
import ../hunt/first_field { horseshoe, leaves, ring_link, twins }
import ../hunt/logbook { Link }
import ../hunt/records { Records }
import ../weigh/fit
import ../weigh/trial { Trial }
import ../weigh/weighings { Weighings }
import ./stargazer {
  entries, field_name, headline, is_inside, link, open_page, progress, reload_with, saved, settle,
  solve, solve_ring, travel_to, warns, windows,
}
import ./weigher { set_trial, weigh }

with test_tabs

fn step_there_and_back(tab: BrowserTab) {
  for button in ["Next field", "Previous field"] { tab.click(button) }
}

test "an unreadable link costs only itself, and the rest outlast a save" {
  set_time_limit(120s)
  damage = each(`"x":"a","was":870.`, `"glare":"dim","x":870.`)
  tab = open_page()
  expect not warns(tab)
  solve_ring(tab)
  travel_to(tab, leaves[0])
  link(tab, leaves[0], leaves[1])
  tab.reload()
  expect entries(tab).size == 2 and not warns(tab)

  reload_with(tab, "logbook", saved(tab, "logbook").replace(`"x":870.`, damage))
  expect progress(tab) == "1 of 12 patches solved" and warns(tab)
  step_there_and_back(tab)
  expect warns(tab)
  tab.reload()
  expect entries(tab) == ["The Horseshoe 2 of 2 images linked"]
}

test "a logbook that's cut off is warned of, and a new link is saved" {
  set_time_limit(120s)
  tab = open_page()
  solve_ring(tab)
  text = saved(tab, "logbook")
  reload_with(tab, "logbook", text.first_bytes(text.size / 2))
  expect progress(tab) == "0 of 12 patches solved" and warns(tab)

  solve_ring(tab)
  expect headline(tab) == "The Horseshoe is solved" and warns(tab)
  tab.reload()
  expect progress(tab) == "1 of 12 patches solved" and not warns(tab)
}

test "an unreadable trial costs only itself, and the rest outlast the next one" {
  set_time_limit(120s)
  tab = open_page()
  challenges = Field.of(1).challenges
  solve(tab, [challenges[horseshoe]])
  weigh(tab, horseshoe)
  set_trial(tab, "480 320 11.2")
  tab.click("Record")
  damaged = `,{"field":2,"clump":0,"trial":{"x":null}}]}`
  reload_with(tab, "weighings", saved(tab, "weighings").replace("]}", damaged))
  expect progress(tab) == "1 of 12 patches solved, 1 weighed" and warns(tab)

  solve(tab, [challenges[horseshoe], challenges[twins]])
  weigh(tab, twins)
  set_trial(tab, "119.6 233.1 10.2")
  tab.click("Record")
  tab.reload()
  expect progress(tab) == "2 of 12 patches solved, 2 weighed"
}

test "a damaged number for the latest field is warned of, and costs no link" {
  set_time_limit(120s)
  tab = open_page()
  reload_with(tab, "logbook", `{"latest_field":0,"entries":[` + ring_link + "]}")
  expect field_name(tab) == "Field 1" and progress(tab) == "1 of 12 patches solved" and warns(tab)

  step_there_and_back(tab)
  tab.reload()
  expect progress(tab) == "1 of 12 patches solved" and not warns(tab)
}

test "a damaged entry doesn't cost the number of the latest field" {
  set_time_limit(120s)
  tab = open_page()
  reload_with(tab, "logbook", `{"latest_field":2,"entries":[7,` + ring_link + "]}")
  expect field_name(tab) == "Field 2" and warns(tab)
  tab.click("Previous field")
  expect progress(tab) == "1 of 12 patches solved"
}

test "damage to what the first versions saved is warned of at each visit, and is left as it is" {
  set_time_limit(120s)
  text = `{"entries":[7,` + ring_link + "]}"
  tab = open_page()
  tab.store(:local, "records", text, is_heard: false)
  tab.reload()
  expect progress(tab) == "1 of 12 patches solved" and warns(tab)

  step_there_and_back(tab)
  tab.reload()
  expect progress(tab) == "1 of 12 patches solved" and warns(tab)
  expect tab.stored(:local, "records") == text
}

// Every way that we can think of to spoil an entry, while the text stays JSON.
fn spoiled(entry: Str) -> List<Text> {
  var found: List<Text> = ["7", "null", `"a"`, "[]", `{}`, "[".repeat(200) + "]".repeat(200)]
  for name in ["field", "first", "second", "clump", "trial", "x", "y", "strength", "direction"] {
    label = "\"{name}\":"
    if not entry.contains(label) { continue }
    found.push(entry.replace(label, `"lost":`))
    found.push(entry.replace(label, "{label}1,{label}"))
    for value in ["null", "true", `"a"`, `"\ud800"`, "[1]", "1e999"] {
      found.push(entry.replace(label, "{label}{value},\"was\":"))
    }
  }

  found
}

// The same text, with spoiled copies of an entry before and after each one.
fn riddled(text: Str) -> Text {
  sound = json.parse(text).at("entries").list(f: it => it.json())
  damage = spoiled(sound[0]).join(",")
  `{"latest_field":"a","entries":[` + "{damage},{sound.join(",{damage},")},{damage}" + `]}`
}

test "wherever it's saved, no damage to other entries costs a link or a trial" {
  set_time_limit(120s)
  (area, key) =
    each((TabStorageArea.local, "records"), (:unsent, "logbook"), (:unsent, "weighings"))
  field = Field.of(1)
  var records = Records {}, weighings = Weighings {}
  for challenge in field.challenges[1..4] {
    weighings.record(1, field.sky, challenge, Trial.nearest_to(fit.true_mass(field.sky, challenge)))
    images = challenge.images()
    for second in images[1..] { records.add(1, Link { first: images[0], second }) }
  }

  tab = open_page()
  tab.store(area, if key == "records" { key } else { "logbook" }, json.encode(records))
  tab.store(:unsent, "weighings", json.encode(weighings))
  tab.store(area, key, riddled(tab.stored(area, key) else panic("it was just stored")))
  tab.reload()
  settle(tab)
  expect progress(tab) == "3 of 12 patches solved, 3 weighed" and warns(tab)

  // These are all the ways that the page saves.
  solve_ring(tab)
  weigh(tab, horseshoe)
  set_trial(tab, "480 320 11.2")
  for button in ["Record", "Next field", "Previous field"] { tab.click(button) }
  tab.reload()
  expect progress(tab) == "4 of 12 patches solved, 4 weighed"
}

test "a false link and a trial that isn't allowed get no warning" {
  set_time_limit(120s)
  tab = open_page()
  tab.store(
    :unsent,
    "weighings",
    `{"entries":[{"field":1,"clump":0,`
      + `"trial":{"x":480,"y":320,"strength":99,"flattening":0,"direction":0}}]}`,
  )
  reload_with(
    tab,
    "logbook",
    `{"entries":[`
      + `{"field":1,"first":{"x":488.7,"y":319.8},"second":{"x":480,"y":320}},`
      + ring_link
      + "]}",
  )
  expect progress(tab) == "1 of 12 patches solved" and not warns(tab)
}

test "damage that another tab saves is warned of at once, in view in any window" {
  set_time_limit(120s)
  tab = open_page()
  tab.store(:unsent, "weighings", "not JSON")
  for (width, height) in windows {
    tab.resize(width, height)
    whole = BoundingBox { x: 0.0, y: 0.0, width: F64(width), height: F64(height) }
    expect warns(tab) and is_inside(tab.bounding_box(css(".damage")), whole)
  }
}
