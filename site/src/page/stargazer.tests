// What the page tests share.
import json
import test_tabs { BoundingBox, BrowserTab, becomes_true, css, open_blank_tab }
import ../hunt/challenge { Challenge }
import ../hunt/first_field { ring }
import ../hunt/logbook { Link }
import ../hunt/records { Records }
import ../optics/telescope { Aim, Telescope }
import ../sky/geometry { Point }

pub fn sky_canvas() -> Text { css("#sky") }

pub fn open_page(address: Str = "/") -> BrowserTab {
  tab = open_blank_tab()
  tab.resize(1000, 700)
  tab.set_frame_rate(10)
  tab.visit(address)
  settle(tab)
  tab
}

pub fn open_at(field: Int, place: Point) -> BrowserTab {
  tab = open_page("/?field={field}")
  travel_to(tab, place)
  tab
}

pub fn open_on_phone(width: Int, height: Int) -> BrowserTab {
  tab = open_blank_tab()
  tab.add_touch_screen()
  tab.resize(width, height)
  tab.set_frame_rate(10)
  tab.visit("/")
  settle(tab)
  tab
}

// Waits until the telescope has stopped, and the picture is sharp.
pub fn settle(tab: BrowserTab) {
  expect becomes_true(10s, () => tab.attribute(sky_canvas(), "aria-busy") == "false")
  test_tabs.wait(200ms)
}

// The canvas's red, green and blue at a pixel, added up.
pub fn brightness_at(tab: BrowserTab, pixel: Point) -> Int {
  color = tab.color_at(sky_canvas(), pixel.x, pixel.y)
  color.r + color.g + color.b
}

pub fn middle_of_view(tab: BrowserTab) -> Point {
  box = tab.bounding_box(sky_canvas())
  Point { x: box.width, y: box.height } / 2.0
}

// Where the telescope points, as the chart shows it.
pub fn telescope_of(tab: BrowserTab) -> Telescope {
  size = middle_of_view(tab) * 2.0
  corner = Point { x: number_at(tab, ".chart .view", "x"), y: number_at(tab, ".chart .view", "y") }
  scale = size.x / number_at(tab, ".chart .view", "width")
  Telescope { aim: Aim(corner + size / (2.0 * scale), scale), size }
}

pub fn number_at(tab: BrowserTab, selector: Str, attribute: Str) -> F64 {
  tab.attribute(css(selector), attribute)?.to_float() else panic("{selector} has no {attribute}")
}

pub fn travel_to(tab: BrowserTab, place: Point) {
  tab.point_at(css(".chart"), place.x, place.y)
  tab.pointer_down()
  tab.pointer_up()
  settle(tab)
}

pub fn click_on(tab: BrowserTab, place: Point) {
  pixel = telescope_of(tab).to_screen(place)
  tab.point_at(sky_canvas(), pixel.x, pixel.y)
  tab.pointer_down()
  tab.pointer_up()
  test_tabs.wait(200ms)
}

pub fn link(tab: BrowserTab, first: Point, second: Point) {
  click_on(tab, first)
  click_on(tab, second)
}

pub fn solve_ring(tab: BrowserTab) { link(tab, ring[0], ring[1]) }

pub fn headline(tab: BrowserTab) -> Text { tab.texts(css(".notice h2")).join(" ") }

// Whether a thin line of gold passes within a pixel of a point.
pub fn is_gold(tab: BrowserTab, pixel: Point) -> Bool {
  [-1.0, 0.0, 1.0].any(down => {
    color = tab.color_at(sky_canvas(), pixel.x, pixel.y + down)
    color.r > 200 and 160 < color.g < 220 and 90 < color.b < 135
  })
}

pub fn is_violet(tab: BrowserTab, pixel: Point) -> Bool {
  [-1.0, 0.0, 1.0].any(down => {
    color = tab.color_at(sky_canvas(), pixel.x, pixel.y + down)
    color.b > 70 and color.b > color.r + 20 and color.r > color.g
  })
}

// Whether a dashed white circle of the hint's size is drawn around a place.
pub fn is_circled(tab: BrowserTab, place: Point) -> Bool {
  center = telescope_of(tab).to_screen(place)
  around = List.filled_by(8, step => center + Point.heading(F64(step) * 0.8) * 30.0)
  around.count(pixel => brightness_at(tab, pixel) > 450) >= 3
}

pub fn ask(tab: BrowserTab) {
  tab.click("Hint")
  settle(tab)
}

pub fn progress(tab: BrowserTab) -> Text { tab.texts(css(".progress p")).join(" ") }

pub fn entries(tab: BrowserTab) -> List<Text> { tab.texts(css(".findings li .plain")) }

pub fn field_name(tab: BrowserTab) -> Text { tab.texts(css(".field-picker span")).join(" ") }

pub fn warns(tab: BrowserTab) -> Bool { tab.is_visible("Some saved work couldn’t be read") }

pub fn saved(tab: BrowserTab, key: Str) -> Text {
  tab.stored(:unsent, key) else panic("nothing is saved as {key}")
}

pub fn reload_with(tab: BrowserTab, key: Str, text: Str) {
  tab.store(:unsent, key, text, is_heard: false)
  tab.reload()
  settle(tab)
}

pub fn saved_links(tab: BrowserTab) -> Size {
  json.decode<Records>(tab.stored(:unsent, "logbook") else return 0).entries.size
}

// Saves a logbook that solves just these patches of the first field.
pub fn solve(tab: BrowserTab, challenges: [Challenge]) {
  var records = Records {}
  for family in challenges.flat_map(it => it.families) {
    for second in family.images[1..] { records.add(1, Link { first: family.images[0], second }) }
  }

  tab.store(:unsent, "logbook", json.encode(records))
}

// As another tab does when it clears the site's storage.
pub fn clear_storage(tab: BrowserTab) {
  for area in [test_tabs.TabStorageArea.local, :unsent] {
    for key in tab.stored_keys(area) { tab.store(area, key, none) }
  }
}

pub fn is_inside(inner: BoundingBox, outer: BoundingBox) -> Bool {
  outer.x <= inner.x
    and outer.y <= inner.y
    and inner.x + inner.width <= outer.x + outer.width
    and inner.y + inner.height <= outer.y + outer.height
}

// Phones and tablets both ways up, and windows on either side of each change of layout.
pub const windows = [
  (960, 480), (1000, 700), (320, 480), (320, 568), (568, 320), (360, 640), (640, 360), (375, 667),
  (390, 664), (844, 390), (430, 932), (480, 320), (400, 300), (500, 490), (610, 480), (610, 600),
  (703, 900), (704, 900), (959, 500), (1024, 768), (320, 900),
]
