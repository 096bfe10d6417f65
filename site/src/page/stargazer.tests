// What the page tests share.
import test_tabs { BrowserTab, becomes_true, css, open_blank_tab }
import ../sky/geometry { Point }

pub fn sky_canvas() -> Text { css("#sky") }

pub fn open_page(address: Str = "/") -> BrowserTab {
  tab = open_blank_tab()
  tab.resize(1000, 700)
  tab.visit(address)
  settle(tab)
  tab
}

// Waits until the telescope has stopped, and the picture is sharp.
pub fn settle(tab: BrowserTab) {
  expect becomes_true(10s, () => tab.attribute(sky_canvas(), "aria-busy") == "false")
  test_tabs.wait(50ms)
}

// The canvas's red, green and blue at a pixel, added up.
pub fn brightness_at(tab: BrowserTab, pixel: Point) -> Int {
  color = tab.color_at(sky_canvas(), pixel.x, pixel.y)
  color.r + color.g + color.b
}

pub fn middle_of_view(tab: BrowserTab) -> Point {
  box = tab.bounding_box(sky_canvas())
  Point { x: box.width, y: box.height } / 2.0
}
