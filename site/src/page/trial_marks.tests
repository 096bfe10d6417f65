import test_tabs { BrowserTab, wait }
import ../hunt/field { Field }
import ../hunt/first_field { crown, horseshoe, ring_hearts, whirlpool }
import ../sky/geometry { Point }
import ../sky/samples { at }
import ../weigh/fit
import ./stargazer { brightness_at, is_gold, telescope_of }
import ./weigher { has_dot, miss_of, open_weighing, set_trial }

with test_tabs

fn is_outlined(tab: BrowserTab, place: Point) -> Bool {
  is_gold(tab, telescope_of(tab).to_screen(place))
}

test "the dots and their lines replace the threads, and follow the trial" {
  set_time_limit(120s)
  tab = open_weighing(horseshoe)
  expect has_dot(tab, at(487.0, 320.3), :blue) and has_dot(tab, at(470.9, 323.4), :blue)

  // A link's ring is 22 pixels from its image.
  on_ring = ring_hearts().1 + at(0.0, 22.0 / telescope_of(tab).aim.scale)
  expect not is_outlined(tab, on_ring)

  galaxy = Field.of(1).sky.galaxies[Field.of(1).challenges[horseshoe].families[0].galaxy]
  on_line = telescope_of(tab).to_screen(ring_hearts().1 * 0.6 + galaxy.center * 0.4)
  before = brightness_at(tab, on_line)
  set_trial(tab, "480 320 11.4")
  wait(200ms)
  expect not has_dot(tab, at(487.0, 320.3), :blue) and has_dot(tab, galaxy.center, :blue)
  expect brightness_at(tab, on_line) != before

  on_ring_again = ring_hearts().1 + at(0.0, 22.0 / telescope_of(tab).aim.scale)
  tab.click("Close")
  wait(200ms)
  expect is_outlined(tab, on_ring_again) and not has_dot(tab, galaxy.center, :blue)
}

test "the outline has the trial's center, size, shape and direction" {
  set_time_limit(120s)
  tab = open_weighing(horseshoe)
  set_trial(tab, "482 321 5 0.2 60")
  wait(200ms)

  // It's 6.5 by 3.5, so these are on it, and their mirror images aren't.
  (center, axis) = (at(482.0, 321.0), at(0.5, 0.866))
  for spot in [at(5.629, 1.75), at(-5.629, -1.75), at(3.25, 3.031)] {
    offset = spot.out_of_frame(axis)
    expect is_outlined(tab, center + offset)
    expect not is_outlined(tab, center + at(offset.x, -offset.y))
  }
}

test "a cluster has a dot for each asked image, in its galaxy's color" {
  set_time_limit(120s)
  (patch, count, miss) = each((whirlpool, 8, "26.9"), (crown, 10, "25.2"))
  tab = open_weighing(patch)
  field = Field.of(1)
  challenge = field.challenges[patch]
  dots = fit.dots(field.sky, challenge, fit.first_trial(challenge).mass())
  expect dots.count(dot => has_dot(tab, dot.place, field.sky.galaxies[dot.galaxy].tint)) == count
  expect miss_of(tab) == miss
}
