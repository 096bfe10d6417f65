import test_tabs { css }
import ../hunt/field { Field }
import ../hunt/first_field { cloverleaf, hearts_of, ring_center, the_knot }
import ../images/picking { images_of }
import ../sky/geometry { Point }
import ./stargazer {
  click_on, entries, headline, link, number_at, open_page, progress, settle, solve_ring,
  telescope_of, travel_to,
}

with test_tabs

test "a cross is solved by clicking its four images in turn" {
  set_time_limit(120s)
  tab = open_page()
  expect entries(tab).is_empty() and progress(tab) == "0 of 12 patches solved"

  hearts = hearts_of(cloverleaf, 0)
  center = Field.of(1).sky.lens.clumps[cloverleaf].center
  travel_to(tab, center)
  link(tab, hearts[0], hearts[1])
  expect entries(tab) == ["The Cloverleaf 2 of 4 images linked"]
  expect tab.has_text(css(".notice"), "Click another of its images: 2 are left.")
  expect number_at(tab, ".chart .found", "cx") == center.x

  click_on(tab, hearts[0])
  expect entries(tab) == ["The Cloverleaf 2 of 4 images linked"]
  click_on(tab, hearts[2])
  expect tab.has_text(css(".notice"), "1 is left") and progress(tab) == "0 of 12 patches solved"

  click_on(tab, hearts[3])
  expect headline(tab) == "The Cloverleaf is solved" and not tab.is_visible("Let go")
  expect entries(tab) == ["The Cloverleaf 4 of 4 images linked"]
  expect progress(tab) == "1 of 12 patches solved"
  expect number_at(tab, "progress", "value") == 1.0 and number_at(tab, "progress", "max") == 12.0
  expect number_at(tab, ".chart .solved", "cy") == center.y
}

test "a patch with two galaxies behind it needs the images of both" {
  set_time_limit(120s)
  tab = open_page()
  travel_to(tab, Field.of(1).sky.lens.clumps[the_knot].center)
  for heart in hearts_of(the_knot, 0) { click_on(tab, heart) }
  expect tab.has_text(css(".notice"), "The Knot shows another galaxy more than once.")
  expect progress(tab) == "0 of 12 patches solved"

  for heart in hearts_of(the_knot, 1) { click_on(tab, heart) }
  expect headline(tab) == "The Knot is solved"
}

test "an entry in the logbook leads back to its patch" {
  set_time_limit(120s)
  tab = open_page()
  solve_ring(tab)
  travel_to(tab, Point { x: 100.0, y: 100.0 })
  tab.click(css(".findings li .plain"))
  settle(tab)
  expect telescope_of(tab).aim.center.distance_to(ring_center) < 5.0
}

// Two images of one of the small galaxies that just happen to lie behind a clump.
fn stray_pair(field: Field) -> (Point, Point) {
  for id, galaxy in field.sky.galaxies {
    if not field.sky.lens.clumps.any(it => it.center.distance_to(galaxy.center) < 4.0) { continue }
    images = images_of(field.sky, id).filter(image => image.area is some(area) and 1.0 < area < 3.0)
    if images is [first, second, ..] and field.challenge_with(first) is none {
      return (first.heart, second.heart)
    }
  }

  panic("the field has no stray pair")
}

test "a true pair is accepted even if it's too small for a challenge" {
  set_time_limit(120s)
  (first, second) = stray_pair(Field.of(1))
  tab = open_page()
  travel_to(tab, first)
  link(tab, first, second)
  expect headline(tab) == "The same galaxy" and tab.has_text(css(".notice"), "No patch asked")
  expect entries(tab).is_empty()
}
