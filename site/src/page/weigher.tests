// What the page tests of weighing share.
import test_tabs { BrowserTab, css }
import ../hunt/field { Field }
import ../sky/galaxy { Tint }
import ../sky/geometry { Point }
import ../sky/layout
import ./stargazer { open_page, settle, sky_canvas, solve, telescope_of }

const labels = ["Center x", "Center y", "Strength", "Flattening", "Direction"]

pub fn weigh(tab: BrowserTab, patch: Size) {
  tab.click("Weigh {layout.patch_name(patch)}")
  settle(tab)
}

// Solves one patch, and starts to weigh it.
pub fn open_weighing(patch: Size) -> BrowserTab {
  tab = open_page()
  solve(tab, [Field.of(1).challenges[patch]])
  weigh(tab, patch)
  tab
}

pub fn is_weighing(tab: BrowserTab) -> Bool { tab.is_visible(css(".balance")) }

pub fn set(tab: BrowserTab, label: Str, typed: Str) {
  tab.type(label, typed)
  tab.press("enter")
}

// Types the first few settings, which have spaces between them.
pub fn set_trial(tab: BrowserTab, settings: Str) {
  for i, typed in settings.split(' ') { set(tab, labels[i], typed) }
}

pub fn trial_of(tab: BrowserTab) -> Text { labels.map(label => tab.value(label)).join(" ") }

pub fn readings(tab: BrowserTab) -> Text { tab.texts(css(".balance .readings span")).join(", ") }

pub fn miss_of(tab: BrowserTab) -> Text { tab.texts(css(".balance .readings b"))[0] }

pub fn status(tab: BrowserTab) -> Text { tab.texts(css(".balance [role=status]")).join(" ") }

pub fn has_dot(tab: BrowserTab, place: Point, tint: Tint) -> Bool {
  (pixel, light) = (telescope_of(tab).to_screen(place), tint.light * 255.0)
  color = tab.color_at(sky_canvas(), pixel.x, pixel.y)
  F64(color.r).is_near(light.red, 2.0)
    and F64(color.g).is_near(light.green, 2.0)
    and F64(color.b).is_near(light.blue, 2.0)
}
