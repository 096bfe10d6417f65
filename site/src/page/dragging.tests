// Shaping the trial with a mouse or a finger.
import test_tabs { BrowserTab, wait }
import ../hunt/field { Field }
import ../hunt/first_field { horseshoe, twins, whirlpool }
import ../sky/geometry { Point }
import ../sky/samples { at }
import ../weigh/fit
import ../weigh/trial { Trial }
import ./stargazer { is_gold, open_on_phone, sky_canvas, solve, telescope_of }
import ./weigher { has_dot, open_weighing, readings, set, trial_of, weigh }

with test_tabs

fn point_at(tab: BrowserTab, pixel: Point) { tab.point_at(sky_canvas(), pixel.x, pixel.y) }

fn drag(tab: BrowserTab, from: Point, to: Point) {
  point_at(tab, from)
  tab.pointer_down()
  point_at(tab, to)
  tab.pointer_up()
  wait(200ms)
}

test "the dots move while the center is dragged, and the sky stays still" {
  set_time_limit(120s)
  field = Field.of(1)
  tab = open_weighing(twins)
  telescope = telescope_of(tab)
  set(tab, "Strength", "10.2")
  point_at(tab, telescope.to_screen(at(117.1, 230.9)))
  tab.pointer_down()
  for center in [at(121.0, 229.0), at(119.6, 233.1)] {
    dot = fit.dots(field.sky, field.challenges[twins], Trial(center, 10.2, 0.0, 0.0).mass())[0]
    tint = field.sky.galaxies[dot.galaxy].tint
    expect not has_dot(tab, dot.place, tint)
    point_at(tab, telescope.to_screen(center))
    wait(200ms)
    expect has_dot(tab, dot.place, tint)
  }

  tab.pointer_up()
  point_at(tab, Point { x: 300.0, y: 100.0 })
  expect trial_of(tab) == "119.6 233.1 10.2 0.00 0" and telescope_of(tab) == telescope
  tab.click("Record")
  expect readings(tab) == "Miss 0.6, Weight 26.0 trillion suns (truly 28.3)"
}

test "the knobs set the strength, the flattening and the direction" {
  set_time_limit(120s)
  tab = open_weighing(horseshoe)
  (center, scale) = (telescope_of(tab).to_screen(at(478.9, 322.0)), telescope_of(tab).aim.scale)
  upper = center - at(0.0, 4.0 * scale + 26.0)
  expect is_gold(tab, upper)
  drag(tab, upper, upper - at(0.0, 2.0 * scale))
  expect trial_of(tab) == "478.9 322.0 6.0 0.00 0"

  // At a flattening of 0.2 the outline is 7.8 long, and the stalk has grown by 16 pixels.
  goal = center + at(0.866, 0.5) * (7.8 * scale + 42.0)
  drag(tab, center + at(6.0 * scale + 26.0, 0.0), goal)
  expect trial_of(tab) == "478.9 322.0 6.0 0.20 30" and is_gold(tab, goal)
}

test "a drag pans if it's elsewhere, or if the marks are hidden" {
  set_time_limit(120s)
  tab = open_weighing(horseshoe)
  start = telescope_of(tab).to_screen(at(478.9, 322.0))
  drag(tab, at(60.0, 100.0), at(100.0, 100.0))
  tab.click("Hide marks")
  drag(tab, start + at(40.0, 0.0), start + at(40.0, 30.0))
  expect telescope_of(tab).to_screen(at(478.9, 322.0)).distance_to(start + at(40.0, 30.0)) < 0.1
  expect trial_of(tab) == "478.9 322.0 4.0 0.00 0"
}

test "a finger drags the trial, and a pinch that starts on it only zooms" {
  set_time_limit(120s)
  (width, height) = each((390, 844), (320, 568), (640, 320))
  tab = open_on_phone(width, height)
  solve(tab, [Field.of(1).challenges[whirlpool]])
  weigh(tab, whirlpool)
  telescope = telescope_of(tab)
  (from, to) = (telescope.to_screen(at(529.2, 75.9)), telescope.to_screen(at(530.9, 77.0)))
  tab.finger_down(sky_canvas(), from.x, from.y)
  tab.finger_move(sky_canvas(), to.x, to.y)
  tab.finger_up()
  expect trial_of(tab) == "530.9 77.0 4.0 0.00 0" and telescope_of(tab) == telescope

  tab.finger_down(sky_canvas(), to.x, to.y)
  tab.finger_move(sky_canvas(), to.x - 5.0, to.y)
  tab.finger_down(sky_canvas(), to.x + 45.0, to.y, finger: 2)
  tab.finger_move(sky_canvas(), to.x - 55.0, to.y)
  tab.cancel_touch()
  expect trial_of(tab) == "530.9 77.0 4.0 0.00 0"
  expect telescope_of(tab).aim.scale > 1.5 * telescope.aim.scale
}
