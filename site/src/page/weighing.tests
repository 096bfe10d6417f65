// Opening the panel, typing in it, and the ways that weighing ends.
import test_tabs { BrowserTab, css, wait }
import ../hunt/field { Field }
import ../hunt/first_field { cloverleaf, hearts_of, horseshoe, whirlpool }
import ./stargazer {
  brightness_at, clear_storage, click_on, headline, open_page, settle, sky_canvas, solve,
  solve_ring, telescope_of,
}
import ./weigher {
  is_weighing, miss_of, open_weighing, readings, set, set_trial, status, trial_of, weigh,
}

with test_tabs

const first_trial = "478.9 322.0 4.0 0.00 0"

test "a solved patch is weighed from the notice, and its settings can be typed" {
  set_time_limit(120s)
  tab = open_page()
  expect not tab.is_visible("Weigh")
  solve_ring(tab)
  tab.click(css(".notice button", text: "Weigh"))
  expect headline(tab) == "Weighing The Horseshoe" and trial_of(tab) == first_trial
  expect readings(tab) == "Miss 16.4, Weight 4.0 trillion suns"

  set_trial(tab, "480 320 11.2")
  expect readings(tab) == "Miss 0.5, Weight 31.4 trillion suns" and status(tab) == "The trial fits."
  for typed in ["99", "abc", "", "26"] {
    set(tab, "Strength", typed)
    expect trial_of(tab) == "480.0 320.0 25.0 0.00 0"
  }
}

test "each way of ending drops the trial" {
  set_time_limit(120s)
  field = Field.of(1)
  tab = open_page()
  for way in ["close", "escape", "field", "unbend", "another patch", "unsolved"] {
    solve(tab, field.challenges[..2])
    tab.click("Weigh The Horseshoe")
    expect trial_of(tab) == first_trial
    set(tab, "Strength", "9")
    tab.type("Direction", "45")
    match way {
      "close" => tab.click("Close")
      "escape" => tab.press("escape")
      "field" => tab.click("Next field")
      "unbend" => tab.click("Unbend The Cloverleaf")
      "another patch" => tab.click("Weigh The Cloverleaf")
      else => clear_storage(tab)
    }

    expect is_weighing(tab) == (way == "another patch")
      and headline(tab) != "Weighing The Horseshoe"
    if way == "field" { tab.click("Previous field") }
  }
}

test "choosing Weigh again keeps the trial, and so do other links that solve the patch" {
  set_time_limit(120s)
  tab = open_weighing(cloverleaf)
  set_trial(tab, "875.4 75.5 10.3")
  solve(tab, Field.of(1).challenges)
  weigh(tab, cloverleaf)
  expect trial_of(tab) == "875.4 75.5 10.3 0.00 0"
}

test "weighing an unbent patch brings its arcs back, and a click on one picks nothing" {
  set_time_limit(120s)
  arc = hearts_of(whirlpool, 0)[0]
  tab = open_page()
  solve(tab, [Field.of(1).challenges[whirlpool]])
  tab.click("Unbend The Whirlpool")
  settle(tab)
  expect brightness_at(tab, telescope_of(tab).to_screen(arc)) < 200

  weigh(tab, whirlpool)
  expect headline(tab) == "Weighing The Whirlpool" and not tab.is_visible("Bend it back")

  // A dot's line starts on the arc.
  tab.click("Hide marks")
  settle(tab)
  expect brightness_at(tab, telescope_of(tab).to_screen(arc)) > 400

  click_on(tab, arc)
  tab.press_in(sky_canvas(), "enter")
  tab.click("Close")
  expect headline(tab) == "Find a galaxy that appears twice"
}

test "weighing lets go of a held image, and stops an unbending that's on its way" {
  set_time_limit(120s)
  tab = open_page()
  solve(tab, [Field.of(1).challenges[horseshoe]])
  click_on(tab, hearts_of(horseshoe, 0)[0])
  expect tab.is_visible("Let go")
  tab.click("Weigh The Horseshoe")
  tab.click("Close")
  expect not tab.is_visible("Let go")

  tab.click("Unbend The Horseshoe")
  tab.click("Weigh The Horseshoe")
  wait(3s)
  expect is_weighing(tab) and not tab.is_visible("Bend it back")
}

test "hints lead to a weight, even in a finished field" {
  set_time_limit(120s)
  tab = open_page()
  solve(tab, Field.of(1).challenges)
  expect tab.is_disabled("Hint")
  tab.click("Weigh The Whirlpool")
  expect trial_of(tab) == "529.2 75.9 4.0 0.00 0" and miss_of(tab) == "26.9"

  steps = [
    ("530.9 77.0 4.0 0.00 0", "The hint has moved the center."),
    ("530.9 77.0 4.0 0.14 0", "The hint has set the flattening."),
    ("530.9 77.0 4.0 0.14 28", "The hint has set the direction."),
    ("530.9 77.0 4.0 0.14 28", "Make it heavier."),
  ]
  for (trial, words) in steps {
    tab.click("Hint")
    expect trial_of(tab) == trial and status(tab) == words
  }

  for (strength, words) in [("16.0", "Make it lighter."), ("15.3", "It fits, so record it.")] {
    set(tab, "Strength", strength)
    expect not status(tab).starts_with("Make it")
    tab.click("Hint")
    expect trial_of(tab) == "530.9 77.0 {strength} 0.14 28" and status(tab) == words
  }

  expect not tab.screen().contains("58.8")
  tab.click("Record")
  expect readings(tab) == "Miss 0.2, Weight 58.5 trillion suns (truly 58.8)"
  expect status(tab).starts_with("Recorded.")
  tab.click("Close")
  expect tab.is_disabled("Hint")
}

fn tab_to(tab: BrowserTab, target: Str) {
  for _ in 0..20 {
    if not tab.is_focused(target) { tab.press("tab") }
  }

  expect tab.is_focused(target)
}

test "the keyboard alone can weigh a patch" {
  set_time_limit(120s)
  tab = open_page()
  solve(tab, [Field.of(1).challenges[whirlpool]])
  tab_to(tab, "Weigh The Whirlpool")
  tab.press("enter")
  expect tab.is_focused("Close")
  for _ in 0..3 { tab.press("h") }

  tab_to(tab, "Strength")
  for key in ["1", "5", ".", "3"] { tab.press(key) }
  tab_to(tab, "Record")
  tab.press("enter")
  expect readings(tab) == "Miss 0.2, Weight 58.5 trillion suns (truly 58.8)"
  tab.press("escape")
  expect not is_weighing(tab)
}
