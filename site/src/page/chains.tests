// Images that are linked in separate groups, which have to be joined into one chain.
import test_tabs { BrowserTab, css, wait }
import ../hunt/first_field { cloverleaf_center, leaves }
import ../images/picking { image_along }
import ../sky/geometry { Point }
import ../sky/layout { Layout }
import ../sky/samples { at }
import ../sky/sky { Sky }
import ./stargazer {
  ask, click_on, entries, headline, is_circled, is_gold, is_violet, link, open_at, open_page,
  progress, saved_links, settle, telescope_of, travel_to,
}

with test_tabs

// The Cloverleaf, in the first field.
const a = leaves[0]
const b = leaves[1]
const c = leaves[2]
const d = leaves[3]

fn link_two_pairs(tab: BrowserTab) {
  link(tab, a, b)
  tab.press("escape")
  link(tab, c, d)
}

// A thread bows to one side, so that its middle is an eighth of its length off the straight line,
// and a little more for the rings at its ends.
fn has_thread(tab: BrowserTab, sky: Sky, first: Point, second: Point) -> Bool {
  [from, to] = [first, second].filter_map(it => image_along(sky, it)).map(it => it.heart)
    else panic("there are images at both ends")
  bow = Point { x: to.y - from.y, y: from.x - to.x }
  middle = telescope_of(tab).to_screen((from + to) / 2.0 + bow / 8.0)
  [1.5, 2.25, 3.0].any(more => is_gold(tab, middle + bow * (more / bow.length())))
}

// Which of the threads that the tests below could draw on The Cloverleaf are there.
fn threads(tab: BrowserTab) -> List<Str> {
  sky = Layout.of(1).sky
  [("AB", a, b), ("CD", c, d), ("DB", d, b), ("AC", a, c)]
    .filter(((_, first, second)) => has_thread(tab, sky, first, second))
    .map(it => it.0)
}

test "a link between two pairs is drawn and saved, and one within a chain adds nothing" {
  set_time_limit(120s)
  tab = open_at(1, cloverleaf_center)
  link_two_pairs(tab)
  expect threads(tab) == ["AB", "CD"] and saved_links(tab) == 2

  tab.press("escape")
  link(tab, d, b)
  expect threads(tab) == ["AB", "CD", "DB"] and saved_links(tab) == 3

  tab.reload()
  settle(tab)
  travel_to(tab, cloverleaf_center)
  expect threads(tab) == ["AB", "CD", "DB"]

  link(tab, a, c)
  expect headline(tab) == "The Cloverleaf is solved"
  expect threads(tab) == ["AB", "CD", "DB"] and saved_links(tab) == 3
}

test "two separate pairs don't solve a cross, and one more click does" {
  set_time_limit(120s)
  tab = open_at(1, cloverleaf_center)
  link_two_pairs(tab)
  expect progress(tab) == "0 of 12 patches solved" and headline(tab) == "The same galaxy"
  expect entries(tab) == ["The Cloverleaf 4 of 4 images linked, 1 link to go"]
  expect not tab.is_visible("Unbend The Cloverleaf") and not tab.is_visible("Unbend the light")
  expect tab.is_visible("Let go") and tab.has_text(css(".notice"), "groups still have to be joined")

  click_on(tab, b)
  expect progress(tab) == "1 of 12 patches solved" and headline(tab) == "The Cloverleaf is solved"
  expect entries(tab) == ["The Cloverleaf 4 of 4 images linked"]
  expect tab.is_visible("Unbend The Cloverleaf") and tab.is_visible("Unbend the light")
  expect not tab.is_visible("Let go") and threads(tab) == ["AB", "CD", "DB"]
}

// As the page saved it when these two links solved The Cloverleaf.
const older_pairs = `{"latest_field":1,"entries":[`
  + `{"field":1,"first":{"x":870.2181795571362,"y":67.11808417000388},`
  + `"second":{"x":868.2814154047082,"y":80.02984518619047}},`
  + `{"field":1,"first":{"x":881.1931764208948,"y":83.58057946564179},`
  + `"second":{"x":881.838764471704,"y":71.31440650026452}}]}`

fn circled(tab: BrowserTab) -> Point {
  [place] = [a, b, c, d].filter(it => is_circled(tab, it)) else panic("just one image is circled")
  place
}

test "an older logbook keeps its separate pairs, and hints lead on until they're joined" {
  set_time_limit(120s)
  tab = open_page()
  tab.store(:unsent, "logbook", older_pairs)
  tab.reload()
  settle(tab)
  travel_to(tab, cloverleaf_center)
  expect threads(tab) == ["AB", "CD"] and progress(tab) == "0 of 12 patches solved"
  expect entries(tab) == ["The Cloverleaf 4 of 4 images linked, 1 link to go"]

  ask(tab)
  first = circled(tab)
  expect headline(tab) == "This group stands apart"
  click_on(tab, first)
  ask(tab)
  second = circled(tab)
  expect headline(tab) == "Here’s its twin" and [a, b].has(first) != [a, b].has(second)
  click_on(tab, second)
  expect headline(tab) == "The Cloverleaf is solved"
}

// The Crown, in the first field. Two of its violet images are too small to be asked for.
const rose = [at(672.3, 203.3), at(679.8, 188.0), at(655.1, 186.9)]

const red = [
  at(671.7, 196.0), at(651.3, 194.9), at(648.4, 191.2), at(651.3, 191.4), at(664.5, 171.7),
]

const violet = [at(669.3, 187.9), at(653.8, 197.4)]
const small_violet = [at(665.4, 188.4), at(652.9, 185.4)]

// Clicks on some images in turn, and lets go.
fn chain(tab: BrowserTab, places: [Point]) {
  for place in places { click_on(tab, place) }
  tab.press("escape")
}

test "a chain can lead by way of images that are too small to be asked for" {
  set_time_limit(120s)
  tab = open_at(1, violet[0])
  chain(tab, rose)
  chain(tab, red)
  chain(tab, [violet[0], small_violet[0]])
  expect entries(tab) == ["The Crown 9 of 10 images linked"]
  chain(tab, [violet[1], small_violet[1]])
  expect entries(tab) == ["The Crown 10 of 10 images linked, 1 link to go"]
  expect progress(tab) == "0 of 12 patches solved"

  link(tab, small_violet[0], small_violet[1])
  expect headline(tab) == "The Crown is solved" and progress(tab) == "1 of 12 patches solved"
}

test "the links to go are added up over a patch's galaxies" {
  set_time_limit(120s)
  tab = open_at(1, violet[0])
  chain(tab, rose)
  for i, small in small_violet { chain(tab, [violet[i], small]) }
  chain(tab, red[..2])
  link(tab, red[2], red[3])
  expect tab.has_text(css(".notice"), "Click another of its images: 1 is left.")
  click_on(tab, red[4])
  expect tab.has_text(css(".notice"), "groups still have to be joined")
  expect entries(tab) == ["The Crown 10 of 10 images linked, 2 links to go"]
}

test "a small image stays held while it's apart from the asked ones, in an unsolved patch" {
  set_time_limit(120s)
  tab = open_at(1, violet[0])
  chain(tab, rose)
  chain(tab, violet)
  link(tab, small_violet[0], small_violet[1])
  expect tab.is_visible("Let go") and tab.has_text(css(".notice"), "groups still have to be joined")

  click_on(tab, violet[0])
  expect headline(tab) == "The same galaxy" and not tab.is_visible("Let go")
}

test "a link in a solved patch is saved, leaves nothing held, and says nothing of groups" {
  set_time_limit(120s)
  tab = open_at(1, violet[0])
  chain(tab, rose)
  chain(tab, red)
  chain(tab, violet)
  expect progress(tab) == "1 of 12 patches solved" and saved_links(tab) == 7

  link(tab, small_violet[0], small_violet[1])
  expect headline(tab) == "The Crown is solved" and saved_links(tab) == 8
  expect not tab.is_visible("Let go") and not tab.has_text(css(".notice"), "group")
  expect entries(tab) == ["The Crown 10 of 10 images linked"] and tab.is_visible("Unbend The Crown")
}

test "twins that no patch asks for get a thread and contours, and don't count" {
  set_time_limit(120s)
  (first, second, sky) = (at(846.1, 99.7), at(830.5, 97.5), Layout.of(4).sky)
  tab = open_page("/?field=4")
  travel_to(tab, first)
  start = telescope_of(tab).to_screen(second)
  nearby = List.filled_by(30, step => start + at(-12.0 - F64(step), 0.0))
  before = nearby.count(pixel => is_violet(tab, pixel))

  link(tab, first, second)
  wait(2s)
  expect headline(tab) == "The same galaxy" and not tab.is_visible("Let go")
  expect has_thread(tab, sky, first, second) and saved_links(tab) == 1
  expect nearby.count(pixel => is_violet(tab, pixel)) > before
  expect entries(tab).is_empty() and progress(tab) == "0 of 12 patches solved"
}

test "a twin is no longer circled once another tab has joined it to the held image" {
  set_time_limit(120s)
  (tab, other) = (open_at(1, cloverleaf_center), open_at(1, cloverleaf_center))
  link_two_pairs(tab)
  ask(tab)
  twin = circled(tab)

  link(other, a, c)
  wait(200ms)
  expect not is_circled(tab, twin) and not tab.is_visible("Let go")
}
