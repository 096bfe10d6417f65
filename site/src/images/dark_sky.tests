// Views that dark sky parts, against a slow model that sweeps a whole patch.
import ../hunt/logbook { Link }
import ../sky/galaxy { Galaxy }
import ../sky/geometry { Point }
import ../sky/layout { Layout }
import ../sky/lens { Mass }
import ../sky/samples { Looks, cross, middle, round_mass, sky_of, spread }
import ../sky/sky { GalaxyId, Sky }
import ./image { Image }
import ./picking { image_along }
import ./sweep { Sweep, is_cut_off, side }

// README.md's limits, in rays of the sweep.
const speck = 25
const hairline = 5

// The rays that land within `edge` of the galaxy's center or have that much light, in groups that
// are more than `reach` rays apart.
fn groups(sweep: Sweep, galaxy: Galaxy, edge: F64, light: F64, reach: Int) -> List<List<Int>> {
  var is_left = List.filled_by(side * side, index => {
    landing = sweep.landing(galaxy, index)
    galaxy.is_near(landing)
      and (galaxy.on_face(landing).length() < edge or galaxy.light(landing).total() >= light)
  })

  var found = List<List<Int>>()
  for start in 0..side * side {
    if not replace(edit is_left[start], false) { continue }
    var group: List<Int> = [start], done = 0
    while group.get(done) is some(index) {
      done += 1
      for down in -reach..=reach {
        for next in index + down * side - reach..=index + down * side + reach {
          if is_left.get(next) != true { continue }
          is_left[next] = false
          group.push(next)
        }
      }
    }

    found.push(group)
  }

  found.filter(group => not is_cut_off(group))
}

fn islands_of(sweep: Sweep, galaxy: Galaxy) -> List<List<Int>> {
  groups(sweep, galaxy, 1.0, 0.04, 1)
}

// Whether some ray between this one and its neighbors lands at a place.
fn shows(sweep: Sweep, galaxy: Galaxy, index: Int, place: Point) -> Bool {
  corner = sweep.landing(galaxy, index)
  [1, -1].any(way => {
    (a, b) = (
      sweep.landing(galaxy, index + way) - corner,
      sweep.landing(galaxy, index + way * side) - corner,
    )
    (u, v) = (cross(place - corner, b) / cross(a, b), cross(a, place - corner) / cross(a, b))
    u >= 0.0 and v >= 0.0 and u + v <= 1.0
  })
}

// Two clicks on the same spot of the galaxy, for each two islands with plain dark sky between them.
fn parted_views(sweep: Sweep, sky: Sky, id: GalaxyId) -> List<(Point, Point)> {
  galaxy = sky.galaxies[id]
  islands =
    islands_of(sweep, galaxy).filter(island => island.size >= speck).sorted_by(it => it.size)

  // These are a little wider than what can be clicked, so that no thread of light is missed.
  glows = groups(sweep, galaxy, 1.03, 0.035, hairline)
  glow_of = islands.map(island => glows.find_where(glow => glow.has(island[0])))
  seen = islands.map(island => island.filter(i => sky.galaxy_along(sweep.ray(i), :hidden) == id))
  var found = List<(Point, Point)>()
  for later, large in seen {
    for earlier, small in seen[..later] {
      if glow_of[earlier] == glow_of[later] { continue }
      for tried in small.chunks(small.size / 8 + 1).map(chunk => chunk[chunk.size / 2]) {
        twin = large.first_where(i => shows(sweep, galaxy, i, sweep.landing(galaxy, tried)))
          else continue
        found.push((sweep.ray(tried), sweep.ray(twin)))
        break
      }
    }
  }

  found
}

fn picked(sky: Sky, ray: Point) -> Image {
  image_along(sky, ray, :hidden) else panic("the galaxy is seen there")
}

fn expect_parted_views_to_link(sky: Sky, sweep: Sweep, id: GalaxyId) -> ignorable Size {
  pairs = parted_views(sweep, sky, id)
  for (one, other) in pairs {
    expect Link { first: picked(sky, one), second: picked(sky, other) }.verdict() == :twins
  }

  pairs.size
}

test "in whole fields, two views of the same spot are twins if dark sky parts them" {
  set_time_limit(120s)
  Layout { sky, sources } = take Layout.of(each(1, 4, 44, 73, 146))
  var pairs = 0
  for clump, behind in sources {
    sweep = Sweep.of(sky, sky.lens.clumps[clump].center)
    for id in behind { pairs += expect_parted_views_to_link(sky, sweep, id) }
  }

  expect pairs > 30
}

// Where the rays fold over, on a line in toward the mass. The sky beside their landing is seen
// twice more, so that's where a galaxy's edge makes faint arcs.
fn caustic(mass: Mass, bearing: F64) -> Point {
  sky = sky_of([], mass: mass)
  ray = List
      .filled_by(400, i => middle + Point.heading(bearing) * (20.0 - 0.05 * F64(i)))
      .first_where(it => {
        [here, right, below] = [Point {}, Point { x: 0.01 }, Point { y: 0.01 }].map(
          nudge => sky.landing(it + nudge, :far)
        ) else return false
        cross(right - here, below - here) < 0.0
      })
    else panic("the mass is strong enough to fold rays")
  sky.landing(ray, :far)
}

test "wherever a galaxy's edge is repeated, its views are twins if dark sky parts them" (
  looks: Looks,
  flattening: u8,
  bearing: u8,
  distance: u8,
) {
  set_time_limit(120s)
  oval = Mass { ..round_mass, core: 2.0, flattening: 0.18 + 0.06 * spread(flattening) }
  fold = caustic(oval, F64(bearing)) - middle
  place = fold * (1.0 + (1.7 + 0.4 * spread(distance)) / fold.length())
  sky = sky_of([looks.galaxy(place.x, place.y)], mass: oval)
  expect_parted_views_to_link(sky, Sweep.of(sky, middle), 0)
}

test "a galaxy that's seen once is one image, outlying young stars and all" (
  looks: Looks,
  x: u8,
  y: u8,
) {
  set_time_limit(120s)
  gentle = Mass { center: middle, strength: 8.0, core: 12.0, flattening: 0.15 }
  sky = sky_of([looks.galaxy(6.0 * spread(x), 6.0 * spread(y))], mass: gentle)
  sweep = Sweep.of(sky, middle)
  islands = islands_of(sweep, sky.galaxies[0]).sorted_by(it => -it.size)
  for island in islands[..min(islands.size, 6)] {
    expect picked(sky, sweep.ray(island[0])).id.which == :clear(0)
  }
}

test "young stars that hug an arc are its own, however often a ring or a fold repeats them" {
  (field, young_stars, arc) = each(
    (176, Point { x: 292.0, y: 485.7 }, Point { x: 289.3, y: 480.5 }),
    (84, Point { x: 475.4, y: 310.5 }, Point { x: 486.6, y: 310.6 }),
    (52, Point { x: 835.8, y: 74.6 }, Point { x: 838.1, y: 77.7 }),
  )

  sky = Layout.of(field).sky
  expect picked(sky, young_stars) == picked(sky, arc)
}
