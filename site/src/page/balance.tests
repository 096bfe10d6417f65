// How the weighing panel fits the window.
import test_tabs { BoundingBox, BrowserTab, css, wait }
import ../hunt/field { Field }
import ../hunt/first_field { cloverleaf, crown, twins, whirlpool }
import ../images/rays
import ../sky/geometry { Point }
import ./stargazer { is_inside, open_on_phone, open_page, solve, telescope_of, windows }
import ./weigher { set, set_trial, status, weigh }

with test_tabs

// Solves a patch and weighs it. Returns the rays that land on the faces of its galaxies.
fn weigh_solved(tab: BrowserTab, patch: Size) -> List<Point> {
  field = Field.of(1)
  solve(tab, [field.challenges[patch]])
  weigh(tab, patch)
  hits = field.challenges[patch].families.flat_map(family => rays.hits_on(field.sky, family.galaxy))
  hits.filter(hit => hit.out < 1.0).map(hit => hit.ray)
}

fn expect_panel_fits(tab: BrowserTab, arcs: [Point]) {
  panel = tab.bounding_box(css(".notice"))
  expect is_inside(panel, tab.bounding_box(css(".observatory")))
  expect not tab.overflows_horizontally(css(".notice"))

  // There's a title, two buttons, five settings, two readings and a message.
  parts = tab.bounding_boxes(css(".balance :is(h2, button, label, span, [role=status])"))
  expect parts.size == 11
  for later, part in parts {
    expect is_inside(part, panel) and not parts[..later].any(other => other.overlaps(part))
  }

  for nth in 1..=5 {
    setting = ".balance label:nth-child({nth})"
    expect not tab.overflows_horizontally(css(setting))
    expect not tab.overflows_horizontally(css("{setting} input"))
  }

  (telescope, sky) = (telescope_of(tab), tab.bounding_box(css("#sky")))
  covers = tab.bounding_boxes(css(".notice, .bar button"))
  for ray in arcs {
    pixel = telescope.to_screen(ray)
    spot = BoundingBox { x: pixel.x, y: pixel.y, width: 0.1, height: 0.1 }
    expect is_inside(spot, sky) and not covers.any(cover => cover.overlaps(spot))
  }
}

test "The Whirlpool's panel fits a phone, and leaves room for the images and the logbook" {
  set_time_limit(120s)
  (width, height) = each((390, 844), (320, 568), (667, 375), (640, 320))
  tab = open_on_phone(width, height)
  arcs = weigh_solved(tab, whirlpool)
  expect_panel_fits(tab, arcs)
  panel = tab.bounding_box(css(".notice"))
  expect telescope_of(tab).aim.scale > 3.5 and not panel.overlaps(tab.bounding_box(css("aside")))

  // It stays the same size, whatever it says.
  set_trial(tab, "530.9 77 15.3 0.14 28")
  tab.click("Record")
  expect status(tab).starts_with("Recorded.") and tab.bounding_box(css(".notice")) == panel
  set(tab, "Strength", "25")
  expect tab.bounding_box(css(".notice")) == panel
  expect_panel_fits(tab, arcs)
}

test "in any window, the panel holds all its parts and leaves the images in sight" {
  set_time_limit(120s)

  // The Cloverleaf is near a corner of the field, and The Twins have the longest message.
  patch = each(cloverleaf, twins, crown)
  tab = if patch == twins { open_page() } else { open_on_phone(960, 480) }
  arcs = weigh_solved(tab, patch)
  set(tab, "Strength", "10.2")
  for (width, height) in windows {
    tab.resize(width, height)
    wait(1500ms)
    expect_panel_fits(tab, arcs)
  }
}
