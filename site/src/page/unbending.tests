import json
import test_tabs { BrowserTab, css, wait }
import ../hunt/field { Field }
import ../hunt/first_field { cloverleaf, hearts_of, horseshoe, ring, ring_center, ring_hearts }
import ../hunt/logbook { Link }
import ../hunt/records { Records }
import ../images/picking { images_of }
import ../sky/geometry { Point }
import ../sky/samples { at }
import ../sky/sky { Sky }
import ./stargazer {
  brightness_at, clear_storage, click_on, field_name, headline, link, open_page, progress, settle,
  sky_canvas, solve_ring, telescope_of, travel_to,
}

with test_tabs

fn is_lit(tab: BrowserTab, place: Point) -> Bool {
  brightness_at(tab, telescope_of(tab).to_screen(place)) > 400
}

// Where the first ring's galaxy really is.
fn true_place() -> Point {
  field = Field.of(1)
  field.sky.galaxies[field.challenges[horseshoe].families[0].galaxy].center
}

fn images_at_half_mass() -> List<Point> {
  field = Field.of(1)
  lighter = Sky(field.sky.lens.lightened(0, 0.5), field.sky.galaxies)
  images = images_of(lighter, field.challenges[horseshoe].families[0].galaxy)
    .filter(it => it.is_recognizable())
  expect images.size == 2
  images.map(image => image.heart)
}

fn zoom_out(tab: BrowserTab, times: Int) {
  for _ in 0..times {
    tab.click("Zoom out")
    settle(tab)
  }
}

test "unbending turns the ring into one galaxy, and bending back restores it" {
  set_time_limit(120s)
  (first, second) = ring_hearts()
  tab = open_page()
  solve_ring(tab)
  tab.click("Unbend the light")
  settle(tab)
  expect not is_lit(tab, first) and not is_lit(tab, second)

  // The lantern in front has gone with its mass, so what's left is blue.
  pixel = telescope_of(tab).to_screen(true_place() + Point { x: 0.4 })
  color = tab.color_at(sky_canvas(), pixel.x, pixel.y)
  expect color.b > 120 and color.b > color.r
  expect tab.value("Unbending") == "100"

  // The portrait has the same galaxy in its middle, where the lantern would be if it were bent.
  beside_core = tab.color_at(css(".true-face .photo"), 40.0, 30.0)
  expect beside_core.b > 100 and beside_core.b > beside_core.r

  // The two images cover 69 square arcseconds, and the galaxy itself would cover 4.92.
  expect tab.texts(css(".true-face li")) == ["A blue spiral Seen 2 times Magnified 14×"]

  tab.click("Bend it back")
  settle(tab)
  expect is_lit(tab, first)
    and is_lit(tab, second)
    and headline(tab) == "Find a galaxy that appears twice"
}

test "the slider takes over from the animation, and stops the light part way" {
  set_time_limit(120s)
  (first, _) = ring_hearts()
  tab = open_page()
  solve_ring(tab)
  tab.click("Unbend The Horseshoe")
  wait(2s)
  tab.type("Unbending", "0")
  settle(tab)
  expect tab.value("Unbending") == "0" and is_lit(tab, first)

  tab.type("Unbending", "50")
  settle(tab)
  expect not is_lit(tab, first)
  expect images_at_half_mass().all(heart => is_lit(tab, heart))
}

test "the light is already moving while the animation plays" {
  set_time_limit(120s)
  tab = open_page()
  solve_ring(tab)
  tab.click("Unbend the light")
  wait(3s)
  expect 30 < (tab.value("Unbending").to_int() else 0) < 90
  expect not is_lit(tab, ring_hearts().0) and not is_lit(tab, ring_hearts().1)
}

test "a patch that's only partly linked can't be unbent" {
  set_time_limit(120s)
  tab = open_page()
  solve_ring(tab)
  travel_to(tab, Field.of(1).sky.lens.clumps[cloverleaf].center)
  link(tab, hearts_of(cloverleaf, 0)[0], hearts_of(cloverleaf, 0)[1])
  expect tab.is_visible("Unbend The Horseshoe")
  expect not tab.is_visible("Unbend The Cloverleaf") and not tab.is_visible("Unbend the light")
}

test "a click on an unbent patch bends it back, and marks nothing that wasn't showing" {
  set_time_limit(120s)
  tab = open_page()
  solve_ring(tab)
  tab.click("Unbend the light")
  settle(tab)
  click_on(tab, ring_hearts().0)
  settle(tab)
  expect not tab.is_visible("Bend it back") and headline(tab) == "Find a galaxy that appears twice"
}

test "a click beyond an unbent patch's reach ends the unbending, and picks what's there" {
  set_time_limit(120s)
  tab = open_page()
  solve_ring(tab)
  tab.click("Unbend the light")
  settle(tab)
  zoom_out(tab, 2)
  expect headline(tab) == "Behind The Horseshoe" and not is_lit(tab, ring[0])

  click_on(tab, at(541.9, 344.4))
  expect headline(tab) == "Now find its twin" and not tab.is_visible("Bend it back")
  settle(tab)
  expect is_lit(tab, ring[0]) and is_lit(tab, ring[1])
}

test "a hint ends the unbending and brings back the marks, but not the glare" {
  set_time_limit(120s)
  tab = open_page()
  solve_ring(tab)
  for button in ["Hide glare", "Hide marks", "Unbend the light"] { tab.click(button) }
  settle(tab)
  expect headline(tab) == "Behind The Horseshoe" and tab.is_visible("Show marks")

  tab.click("Hint")
  expect headline(tab) == "Something here is bending light" and not tab.is_visible("Bend it back")
  expect tab.is_visible("Hide marks") and tab.is_visible("Show glare")
}

test "changing field stops an unbending that's on its way" {
  set_time_limit(120s)
  tab = open_page()
  solve_ring(tab)
  travel_to(tab, at(100.0, 100.0))
  tab.click("Unbend The Horseshoe")
  wait(300ms)
  tab.click("Next field")
  wait(4s)
  expect field_name(tab) == "Field 2" and not tab.is_visible("Bend it back")
  expect telescope_of(tab).aim.center.distance_to(at(466.0, 326.0)) < 0.01
}

test "a patch bends back when the telescope leaves it" {
  set_time_limit(120s)
  tab = open_page()
  solve_ring(tab)
  tab.click("Unbend the light")
  wait(2s)
  expect tab.is_visible("Bend it back")
  travel_to(tab, Point { x: 100.0, y: 100.0 })
  expect not tab.is_visible("Bend it back")
}

test "the panel closes, and the ring is back, when another tab clears the site's storage" {
  set_time_limit(120s)
  (first, second) = (ring[0], ring[1])
  tab = open_page()
  solve_ring(tab)
  tab.click("Unbend the light")
  settle(tab)
  expect headline(tab) == "Behind The Horseshoe" and not is_lit(tab, first)

  clear_storage(tab)
  settle(tab)
  expect headline(tab) == "Find a galaxy that appears twice" and not tab.is_visible("Bend it back")
  expect is_lit(tab, first) and is_lit(tab, second) and progress(tab) == "0 of 12 patches solved"
}

// A logbook with links between some of The Cloverleaf's four images.
fn cloverleaf_links(pairs: [(Int, Int)]) -> Text {
  images = Field.of(1).challenges[cloverleaf].images()
  var records = Records {}
  for (first, second) in pairs {
    records.add(1, Link { first: images[first], second: images[second] })
  }

  json.encode(records)
}

test "however and whenever the logbook changes, the panel is only open for a solved patch" {
  set_time_limit(120s)

  // The telescope is on its way, the light is moving, or it has come to rest.
  delay = each(300ms, 2s, 5s)
  chain = cloverleaf_links([(0, 1), (1, 2), (2, 3)])
  tab = open_page()
  for unsolved in [cloverleaf_links([(0, 1), (2, 3)]), "not JSON"] {
    tab.store(:unsent, "logbook", chain)
    expect not tab.is_visible("Bend it back")
    tab.click("Unbend The Cloverleaf")
    wait(delay)
    always(
      () => tab.is_visible("Unbend The Cloverleaf") or not tab.is_visible("Bend it back"),
      () => {
        tab.store(:unsent, "logbook", unsolved)
        wait(2s)
      },
    )
  }

  // Other links that solve it leave the panel open.
  tab.store(:unsent, "logbook", chain)
  tab.click("Unbend The Cloverleaf")
  wait(delay)
  tab.store(:unsent, "logbook", cloverleaf_links([(0, 1), (0, 2), (0, 3)]))
  wait(2s)
  expect tab.is_visible("Bend it back")
}

test "a star that's far from an unbent patch keeps its spikes" {
  set_time_limit(120s)
  tab = open_page()
  solve_ring(tab)
  tab.click("Unbend the light")
  settle(tab)
  zoom_out(tab, 2)
  star = Field.of(1).sky.galaxies
      .filter(it => it.shape == :star)
      .min_by(it => it.center.distance_to(Point { x: 552.0, y: 407.0 }))
    else panic("there are stars")
  spike = telescope_of(tab).to_screen(star.center + star.axis * (star.radius / 2.0))
  while_unbent = brightness_at(tab, spike)

  tab.click("Bend it back")
  settle(tab)
  expect while_unbent == brightness_at(tab, spike) and while_unbent > 150
}

// Pixels all over the view, of those that are too far from the first ring for it to bend.
fn beyond_reach(tab: BrowserTab) -> List<Point> {
  (telescope, masses) = (telescope_of(tab), Field.of(1).sky.lens.clumps[horseshoe])
  List
    .filled_by(100, i => Point { x: F64(i % 10) * 66.0 + 30.0, y: F64(i / 10) * 68.0 + 30.0 })
    .filter(pixel => telescope.to_sky(pixel).distance_to(masses.center) > masses.reach + 2.0)
}

test "however far a patch is unbent, and from wherever it's seen, the rest of the sky is as it was" {
  set_time_limit(120s)
  (times, place, percent) = each(
    (1, Point { x: 525.0, y: 370.0 }, "100"),
    (2, Point { x: 430.0, y: 270.0 }, "50"),
    (3, ring_center, "0"),
  )

  tab = open_page()
  solve_ring(tab)
  tab.click("Unbend the light")
  settle(tab)
  tab.type("Unbending", percent)
  zoom_out(tab, times)
  travel_to(tab, place)
  pixels = beyond_reach(tab)
  while_unbent = pixels.map(pixel => brightness_at(tab, pixel))

  tab.click("Bend it back")
  settle(tab)
  expect pixels.size > 30 and while_unbent == pixels.map(pixel => brightness_at(tab, pixel))
}
