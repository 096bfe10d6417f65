import test_tabs { BrowserTab, wait }
import ../sky/layout { Layout }
import ./stargazer { link, open_page, ring_images, sky_canvas, telescope_of }

with test_tabs

fn is_violet(tab: BrowserTab, pixel: Point) -> Bool {
  [-1.0, 0.0, 1.0].any(down => {
    color = tab.color_at(sky_canvas(), pixel.x, pixel.y + down)
    color.b > 70 and color.b > color.r + 20 and color.r > color.g
  })
}

// The pixel straight above the first ring's center at which the density has fallen to a level.
fn where_density_is(tab: BrowserTab, level: F64) -> Point {
  lens = Layout.of(1).sky.lens
  var place = copy lens.clumps[0].center
  while lens.density(place) > level { place.y -= 0.02 }
  telescope_of(tab).to_screen(place)
}

test "contours appear on the true levels of density, and only after a link" {
  set_time_limit(120s)
  tab = open_page()
  (contour, gap) = (where_density_is(tab, 0.18), where_density_is(tab, 0.13))
  expect not is_violet(tab, contour)

  (first, second) = ring_images()
  link(tab, first, second)
  expect not is_violet(tab, contour)
  wait(2s)
  expect is_violet(tab, contour) and not is_violet(tab, gap)
}
