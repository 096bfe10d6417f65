import test_tabs { BoundingBox, BrowserTab, css, wait }
import ../hunt/field { Field }
import ../hunt/first_field { cloverleaf, crown, tangle, whirlpool }
import ../sky/galaxy { Galaxy }
import ../sky/layout
import ./stargazer { is_inside, open_on_phone, open_page, settle, solve, telescope_of, windows }

with test_tabs

// Solves a patch of the first field and unbends it. Returns the galaxies that are behind it.
fn unbend(tab: BrowserTab, patch: Size) -> List<Galaxy> {
  field = Field.of(1)
  solve(tab, [field.challenges[patch]])
  tab.click("Unbend {layout.patch_name(patch)}")
  settle(tab)
  field.challenges[patch].families.map(family => field.sky.galaxies[family.galaxy])
}

// Returns how many portraits are shown.
fn expect_panel_fits(tab: BrowserTab, galaxies: [Galaxy]) -> Int {
  panel = tab.bounding_box(css(".notice"))
  expect is_inside(panel, tab.bounding_box(css(".observatory")))

  // A portrait has a photo and three lines of words, and there are five other parts.
  portraits = if tab.is_visible(css(".true-face ul")) { tab.count(css(".true-face li")) } else { 0 }
  parts = tab.bounding_boxes(css(".true-face :is(h2, button, .photo, strong, small, span, input)"))
  expect parts.size == 5 + 4 * portraits and (portraits == 0 or portraits == galaxies.size)
  for later, part in parts {
    expect is_inside(part, panel) and not parts[..later].any(other => other.overlaps(part))
  }

  for nth in 1..=portraits {
    expect not tab.overflows_horizontally(css(".true-face li:nth-child({nth})"))
  }

  expect portraits == 0 or not tab.overflows_horizontally(css(".true-face ul"))
  expect not tab.overflows_horizontally(css(".notice"))
  expect tab.bounding_box("Unbending").width >= 60.0

  telescope = telescope_of(tab)
  for galaxy in galaxies {
    (center, radius) = (telescope.to_screen(galaxy.center), galaxy.radius * telescope.aim.scale)
    face = BoundingBox {
      x: center.x - radius,
      y: center.y - radius,
      width: 2.0 * radius,
      height: 2.0 * radius,
    }

    expect is_inside(face, tab.bounding_box(css("#sky"))) and not face.overlaps(panel)
  }

  portraits
}

test "The Whirlpool's panel fits a phone, upright or on its side" {
  set_time_limit(120s)
  (width, height) = each((390, 844), (320, 568), (667, 375), (640, 320))
  tab = open_on_phone(width, height)
  portraits = expect_panel_fits(tab, unbend(tab, whirlpool))
  expect portraits == 3 or height < 844
  expect not tab.bounding_box(css(".notice")).overlaps(tab.bounding_box(css("aside")))
}

test "in any window, the panel holds all its parts and leaves the unbent galaxies in sight" {
  set_time_limit(120s)

  // These have one, two and three galaxies behind them.
  patch = each(cloverleaf, tangle, crown)
  tab = if patch == tangle { open_page() } else { open_on_phone(960, 480) }
  galaxies = unbend(tab, patch)
  for (width, height) in windows {
    tab.resize(width, height)
    wait(1s)
    portraits = expect_panel_fits(tab, galaxies)
    expect portraits == galaxies.size or height < 600
  }
}
