import test_tabs { BrowserTab, wait }
import ../hunt/first_field { cloverleaf, hearts_of, ring_center }
import ../sky/geometry { Point }
import ../sky/layout { Layout }
import ./stargazer { is_violet, link, open_page, settle, solve_ring, telescope_of, travel_to }

with test_tabs

// The pixel straight above a place at which the density has fallen to a level.
fn where_density_is(
  tab: BrowserTab,
  level: F64,
  above: Point = ring_center,
  field: Int = 1,
) -> Point {
  lens = Layout.of(field).sky.lens
  var place = above
  while lens.density(place) > level { place.y -= 0.02 }
  telescope_of(tab).to_screen(place)
}

test "contours appear on the true levels of density, and only after a link" {
  set_time_limit(120s)
  tab = open_page()
  (contour, gap) = (where_density_is(tab, 0.18), where_density_is(tab, 0.13))
  expect not is_violet(tab, contour)

  solve_ring(tab)
  expect not is_violet(tab, contour)
  wait(2s)
  expect is_violet(tab, contour) and not is_violet(tab, gap)
}

test "a link between two knots of one arc brings out contours too" {
  set_time_limit(120s)
  (first, last) = (Point { x: 759.6, y: 366.7 }, Point { x: 763.4, y: 376.4 })
  tab = open_page()
  travel_to(tab, first)
  contour = where_density_is(tab, 0.4, above: first + Point { x: 4.0 })
  expect not is_violet(tab, contour)

  link(tab, first, last)
  wait(2s)
  expect is_violet(tab, contour)
}

test "a solved patch uncovers no other, and a half-linked one keeps its outskirts hidden" {
  set_time_limit(120s)
  tab = open_page()
  solve_ring(tab)
  (center, hearts) = (Layout.of(1).sky.lens.clumps[cloverleaf].center, hearts_of(cloverleaf, 0))
  travel_to(tab, center)
  wait(2s)
  (inner, outer) =
    (where_density_is(tab, 0.28, above: center), where_density_is(tab, 0.09, above: center))
  expect not is_violet(tab, inner) and not is_violet(tab, outer)

  // These two are on the lower side, and the contours are looked for on the upper.
  [a, b, c, d] = hearts.sorted_by(heart => -heart.y) else panic("the cross has four images")
  link(tab, a, b)
  wait(2s)
  expect not is_violet(tab, outer)

  link(tab, c, d)
  wait(2s)
  expect is_violet(tab, inner) and is_violet(tab, outer)
}

test "one field's contours don't show on the next, and come back with it" {
  set_time_limit(120s)
  tab = open_page()
  solve_ring(tab)
  wait(2s)
  (here, there) = (where_density_is(tab, 0.18), where_density_is(tab, 0.18, field: 2))
  tab.click("Next field")
  wait(200ms)
  expect not is_violet(tab, here) and not is_violet(tab, there)

  tab.click("Previous field")
  settle(tab)
  wait(2s)
  expect is_violet(tab, here)
}
