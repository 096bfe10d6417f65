// Recording a trial, and what's then saved and shown.
import test_tabs { BrowserTab, css, wait }
import ../hunt/field { Field }
import ../hunt/first_field {
  cloverleaf, cloverleaf_center, hearts_of, horseshoe, leaves, ring, ring_center, ring_link, twins,
}
import ../sky/geometry { Point }
import ../sky/samples { at }
import ./stargazer {
  brightness_at, clear_storage, click_on, entries, headline, link, open_page, progress, settle,
  solve, solve_ring, telescope_of, travel_to, windows,
}
import ./weigher {
  is_weighing, miss_of, open_weighing, readings, set, set_trial, status, trial_of, weigh,
}

with test_tabs

const unweighed_ring = "The Horseshoe 2 of 2 images linked"
const weighed_ring = "The Horseshoe 2 of 2 images linked Weighed 31.4 trillion suns (truly 32.8)"

fn record_ring(tab: BrowserTab) {
  set_trial(tab, "480 320 11.2")
  tab.click("Record")
}

fn shows_true_weight(tab: BrowserTab) -> Bool { tab.screen().contains("32.8") }

// Whether a dashed white line runs round the ring's true mass, which is flattened by 0.01.
fn shows_true_outline(tab: BrowserTab) -> Bool {
  wait(200ms)
  (telescope, truth) = (telescope_of(tab), samples.lens_of_field(1).clumps[horseshoe].masses[0])
  spots = List.filled_by(24, i => at(1.015 * F64(i).cos(), 0.985 * F64(i).sin()) * truth.strength)
  pixels = spots.map(spot => telescope.to_screen(truth.center + spot.out_of_frame(truth.axis)))
  pixels.count(pixel => brightness_at(tab, pixel) > 700) >= 6
}

// Presses Record from the keyboard, as can be done even when it's marked as disabled.
fn expect_refused(tab: BrowserTab) {
  saved = tab.stored(:unsent, "weighings")
  expect tab.attribute("Record", "aria-disabled") == "true"
  tab.press_in("Record", "enter")
  expect tab.stored(:unsent, "weighings") == saved
}

test "only a trial that fits is recorded, and that reveals the truth" {
  set_time_limit(120s)
  tab = open_weighing(horseshoe)
  set_trial(tab, "480 320 10.9")
  expect miss_of(tab) == "1.1"
  expect_refused(tab)
  set(tab, "Strength", "11.0")
  expect miss_of(tab) == "0.9" and tab.attribute("Record", "aria-disabled") == "false"
  set(tab, "Strength", "11.2")
  expect not shows_true_weight(tab) and not shows_true_outline(tab)
  expect entries(tab) == [unweighed_ring] and progress(tab) == "1 of 12 patches solved"

  tab.click("Record")
  expect readings(tab) == "Miss 0.5, Weight 31.4 trillion suns (truly 32.8)"
  expect status(tab).starts_with("Recorded.") and shows_true_weight(tab) and shows_true_outline(tab)
  for _ in 0..2 {
    expect entries(tab) == [weighed_ring] and progress(tab) == "1 of 12 patches solved, 1 weighed"
    tab.reload()
  }

  tab.click("Next field")
  expect progress(tab) == "0 of 12 patches solved"
}

test "README.md's first patch goes as it's shown" {
  set_time_limit(120s)
  tab = open_page("/?field=1")
  click_on(tab, ring[0])
  expect headline(tab) == "Now find its twin"
  click_on(tab, ring[1])
  expect headline(tab) == "The Horseshoe is solved"

  tab.click("Unbend the light")
  settle(tab)
  expect headline(tab) == "Behind The Horseshoe"
  tab.click("Bend it back")
  settle(tab)

  weigh(tab, horseshoe)
  record_ring(tab)
  expect entries(tab) == [weighed_ring] and progress(tab) == "1 of 12 patches solved, 1 weighed"
}

test "a patch that's just been solved is weighed and recorded from the notice" {
  set_time_limit(120s)
  tab = open_page("/?field=1")
  solve_ring(tab)
  tab.click(css(".notice button", text: "Weigh"))
  record_ring(tab)
  expect entries(tab) == [weighed_ring] and progress(tab) == "1 of 12 patches solved, 1 weighed"
}

test "an entry keeps the true weight on one line, however wide the logbook is" {
  set_time_limit(120s)
  tab = open_weighing(horseshoe)
  record_ring(tab)
  tab.click("Close")
  expect tab.texts(css(".findings .truth")) == ["(truly 32.8)"]
  for (width, height) in windows[..] + [(1280, 800)] {
    tab.resize(width, height)
    one_line = tab.bounding_boxes(css(".findings small"))[0].height
    expect tab.bounding_box(css(".findings .truth")).height < 1.5 * one_line
  }
}

test "weighing again starts from the saved trial, and only recording replaces it" {
  set_time_limit(120s)
  tab = open_weighing(horseshoe)
  record_ring(tab)
  tab.click("Close")
  tab.click("Weigh The Horseshoe")
  expect trial_of(tab) == "480.0 320.0 11.2 0.00 0"
  set(tab, "Strength", "99")
  expect_refused(tab)
  tab.press("escape")
  expect entries(tab) == [weighed_ring]

  // A click on Record enters what's just been typed.
  tab.click("Weigh The Horseshoe")
  tab.type("Strength", "11.8")
  tab.click("Record")
  expect miss_of(tab) == "0.8" and progress(tab) == "1 of 12 patches solved, 1 weighed"
  expect entries(tab) == ["{unweighed_ring} Weighed 34.8 trillion suns (truly 32.8)"]
}

test "a cross is weighed once its pairs are joined, and its mass has the right direction" {
  set_time_limit(120s)
  tab = open_page()
  travel_to(tab, cloverleaf_center)
  link(tab, leaves[0], leaves[1])
  tab.press("escape")
  link(tab, leaves[2], leaves[3])
  expect not tab.screen().contains("Weigh")

  click_on(tab, leaves[1])
  weigh(tab, cloverleaf)
  set_trial(tab, "875.4 75.5 10.3 0.24 31")
  expect miss_of(tab) == "4.7"
  set(tab, "Direction", "149")
  tab.click("Record")
  expect readings(tab) == "Miss 0.2, Weight 26.5 trillion suns (truly 26.3)"
}

test "dots that meet aren't enough if the mass is in the wrong place" {
  set_time_limit(120s)
  tab = open_weighing(twins)
  set(tab, "Strength", "10.2")
  expect trial_of(tab) == "117.1 230.9 10.2 0.00 0" and miss_of(tab) == "0.2"
  expect status(tab) == "The dots meet, but the contours put the mass elsewhere."
  expect_refused(tab)

  set_trial(tab, "119.6 233.1")
  tab.click("Record")
  expect readings(tab) == "Miss 0.6, Weight 26.0 trillion suns (truly 28.3)"
}

test "a trial that's changed in storage is judged again, and costs no links" {
  set_time_limit(120s)
  tab = open_weighing(horseshoe)
  record_ring(tab)
  saved = tab.stored(:unsent, "weighings") else panic("the trial is saved")
  for forged in ["99", `"heavy"`, "20"] {
    tab.store(:unsent, "weighings", saved.replace("11.2", forged), is_heard: false)
    tab.reload()
    expect entries(tab) == [unweighed_ring] and progress(tab) == "1 of 12 patches solved"
    tab.click("Weigh The Horseshoe")
    expect not shows_true_weight(tab)
  }

  settle(tab)
  expect trial_of(tab) == "480.0 320.0 20.0 0.00 0" and not shows_true_outline(tab)
  record_ring(tab)
  expect entries(tab) == [weighed_ring]
  clear_storage(tab)
  expect not is_weighing(tab) and progress(tab) == "0 of 12 patches solved"
  expect not shows_true_weight(tab)
}

test "a saved trial doesn't count while its patch is unsolved" {
  set_time_limit(120s)
  tab = open_weighing(horseshoe)
  record_ring(tab)
  tab.store(:unsent, "logbook", none)
  expect not shows_true_weight(tab) and progress(tab) == "0 of 12 patches solved"
  solve(tab, Field.of(1).challenges[..1])
  expect entries(tab) == [weighed_ring] and not is_weighing(tab)
}

// As the page saved it before there was any weighing.
const older_logbook = `{"latest_field":1,"entries":[`
  + "{ring_link},"
  + `{"field":1,"first":{"x":870.2181795571362,"y":67.11808417000388},`
  + `"second":{"x":868.2814154047082,"y":80.02984518619047}}]}`

test "an older logbook can be weighed, which changes neither it nor the sky" {
  set_time_limit(120s)
  tab = open_page()
  tab.store(:unsent, "logbook", older_logbook)
  tab.reload()
  expect entries(tab) == [unweighed_ring, "The Cloverleaf 2 of 4 images linked"]
  expect not tab.is_visible("Weigh The Cloverleaf")

  weigh(tab, horseshoe)
  before = bare_sky(tab)
  record_ring(tab)
  expect bare_sky(tab) == before
  set_trial(tab, "470 315 25 0.3 90")
  expect bare_sky(tab) == before
  tab.click("Close")
  expect bare_sky(tab) == before and tab.stored(:unsent, "logbook") == older_logbook
}

// The brightness at some places all round the ring, with the marks hidden.
fn bare_sky(tab: BrowserTab) -> List<Int> {
  tab.click("Hide marks")
  settle(tab)
  telescope = telescope_of(tab)
  places = List.filled_by(30, i => ring_center + Point.heading(F64(i)) * (7.0 + F64(i % 6)))
  levels = places.map(place => brightness_at(tab, telescope.to_screen(place)))
  tab.click("Show marks")
  levels
}

test "tabs that weigh and link at the same time keep each other's work" {
  set_time_limit(120s)
  (one, other, third) = (open_page(), open_page(), open_page())
  field = Field.of(1)
  solve(one, [field.challenges[horseshoe], field.challenges[twins]])
  for tab in [one, other, third] { tab.reload() }
  weigh(one, horseshoe)
  weigh(other, twins)
  travel_to(third, cloverleaf_center)
  set_trial(other, "119.6 233.1 10.2")
  click_on(third, hearts_of(cloverleaf, 0)[0])
  record_ring(one)
  click_on(third, hearts_of(cloverleaf, 0)[1])
  other.click("Record")

  third.reload()
  for tab in [one, other, third] {
    expect progress(tab) == "2 of 12 patches solved, 2 weighed"
    expect entries(tab)[..2] == [weighed_ring, "The Cloverleaf 2 of 4 images linked"]
  }
}
