// A field of galaxies behind a lens. Each galaxy is listed once, at its true place, and the only
// way to see one is to follow a ray to it. So every arc and twin is the lens's doing.
import ./galaxy { Depth, Galaxy, Glare, Light }
import ./geometry { Point }
import ./lens { Lens }
import ./squares { Squares }

part proofs/sky

pub const width = 960.0
pub const height = 640.0

// A galaxy's position in `Sky.galaxies`.
pub type GalaxyId = Size

pub type Sky { pub readonly lens: Lens, pub readonly galaxies: List<Galaxy>, squares: Squares }
  claim squares.is_index(@squares, @galaxies)

pub fn Sky.new(take lens: Lens, take galaxies: List<Galaxy>) -> Sky {
  claim identical(result.lens, lens) and identical(result.galaxies, galaxies)

  Sky { lens, squares: squares.sort_into(galaxies), galaxies }
}

fn Sky.galaxies_near(self, depth: Depth, at: Point) -> [GalaxyId] {
  claim result == squares.overlapping(@galaxies, squares.index_at(depth, at))
  claim every later in 0..result.size {
    every earlier in 0..later { result[earlier] < result[later] }
  }

  claim every id in result { id < @galaxies.size and @galaxies[id].depth == depth }
  claim every id, galaxy in @galaxies {
    if galaxy.depth == depth and galaxy.is_near(at) { result.has(id) }
  }

  prove every galaxy in @galaxies { squares.is_filed_for(galaxy, depth, at) } by {
    squares.misses_nothing(galaxy, depth, at)
  }

  @squares[squares.index_at(depth, at)]
}

// Where a ray meets a sheet, for the picture and for picking alike. It takes the ray's bend, since
// that's slow to work out and is the same for every sheet.
fn landing_after(ray: Point, bend: Point, depth: Depth) -> Point { ray - bend * depth.lever }

// Where a ray meets a sheet of galaxies.
pub fn Sky.landing(self, ray: Point, depth: Depth) -> Point {
  claim identical(result, ray - @lens.bend(ray) * depth.lever)

  landing_after(ray, @lens.bend(ray), depth)
}

// All the light that comes back along a ray. `lens` is the sky's own, unless a patch is being
// unbent.
pub fn Sky.light_along(self, ray: Point, lens: Lens, glare: Glare = :shown) -> Light {
  claim identical(result, light_of_sheets(@galaxies, ray, lens, glare, Depth.all.size))

  bend = lens.bend(ray)
  var light = Light {}
  for sheet, depth in Depth.all {
    invariant identical(light, light_of_sheets(@galaxies, ray, lens, glare, sheet))

    landing = landing_after(ray, bend, depth)
    near = @galaxies_near(depth, landing)
    spec start = light
    for i, id in near {
      invariant identical(light, plus_listed(start, @galaxies, near[..i], landing, lens, glare))

      galaxy = @galaxies[id]
      if not (galaxy.is_near(landing) and galaxy.shines(glare)) { continue }
      light += galaxy.light(landing)
        * (if galaxy.lantern_of is some(clump) { lens.clumps[clump].weight } else { 1.0 })
    }

    proof square_is_enough(start, @galaxies, @galaxies.size, depth, landing, lens, glare)
  }

  light
}

// What a ray gathers from the nearest `count` sheets, if it tries every galaxy in the sky.
pub spec fn light_of_sheets(
  galaxies: [Galaxy],
  ray: Point,
  lens: Lens,
  glare: Glare,
  count: Int,
) -> Light {
  if not (1 <= count <= Depth.all.size) { return Light {} }
  depth = Depth.all[count - 1]
  landing = ray - lens.bend(ray) * depth.lever
  nearer = light_of_sheets(galaxies, ray, lens, glare, count - 1)
  plus_sheet(nearer, galaxies, depth, landing, lens, glare)
}

spec fn plus_sheet(
  start: Light,
  galaxies: [Galaxy],
  depth: Depth,
  at: Point,
  lens: Lens,
  glare: Glare,
) -> Light {
  last = galaxies.last() else return start
  earlier = plus_sheet(start, galaxies[..galaxies.size - 1], depth, at, lens, glare)
  if last.depth == depth { plus_galaxy(earlier, last, at, lens, glare) } else { earlier }
}

// A lantern fades with its clump, and gives nothing while the glare is hidden.
spec fn plus_galaxy(start: Light, galaxy: Galaxy, at: Point, lens: Lens, glare: Glare) -> Light {
  if not galaxy.is_near(at) or (glare == :hidden and galaxy.lantern_of is not none) { return start }
  weight = if galaxy.lantern_of is some(clump) { lens.clumps.get(clump)?.weight } else { none }
  start + galaxy.light(at) * (weight else 1.0)
}

// Hiding the glare takes away only light. The same masses bend each ray, which gathers just what it
// would if there had never been any lanterns.
pub proof fn hides_only_light(galaxies: [Galaxy], ray: Point, lens: Lens, count: Int) {
  claim identical(
    light_of_sheets(galaxies, ray, lens, :hidden, count),
    light_of_sheets(galaxies.filter(it => it.lantern_of is none), ray, lens, :shown, count),
  )

  if 1 <= count <= Depth.all.size {
    hides_only_light(galaxies, ray, lens, count - 1)
    depth = Depth.all[count - 1]
    nearer = light_of_sheets(galaxies, ray, lens, :hidden, count - 1)
    sheet_is_bare(nearer, galaxies, depth, ray - lens.bend(ray) * depth.lever, lens)
  }
}

// Whether a ray, once the masses have bent it, lands on this galaxy.
pub fn Sky.leads_to(self, ray: Point, id: GalaxyId) -> Bool {
  id < @galaxies.size and @galaxies[id].covers(@landing(ray, @galaxies[id].depth))
}

// How much of the picture's light along a ray comes from one galaxy.
spec fn Sky.brightness(self, ray: Point, id: GalaxyId) -> F64 {
  galaxy = @galaxies.get(id) else return 0.0
  landing = @landing(ray, galaxy.depth)
  if galaxy.is_near(landing) { galaxy.light(landing).total() } else { 0.0 }
}

// Hiding the glare takes away just the lanterns.
pub spec fn Sky.is_in_picture(self, id: GalaxyId, glare: Glare) -> Bool {
  id < @galaxies.size and not (glare == :hidden and @galaxies[id].lantern_of is not none)
}

// A galaxy counts if the ray lands on it, and also wherever the picture shows enough of its light
// to see. That limit is from README.md.
spec fn Sky.outshines(self, ray: Point, id: GalaxyId, level: F64, glare: Glare) -> Bool {
  @is_in_picture(id, glare)
    and (@leads_to(ray, id) or @brightness(ray, id) >= 0.04)
    and @brightness(ray, id) > level
}

// Any other that's just as bright is on a farther sheet, or later in the list.
spec fn Sky.wins_ties(self, ray: Point, id: GalaxyId, glare: Glare) -> Bool {
  id < @galaxies.size and every other, galaxy in @galaxies {
    if @is_in_picture(other, glare)
        and @leads_to(ray, other)
        and @brightness(ray, other) == @brightness(ray, id) {
      Int(@galaxies[id].depth) < Int(galaxy.depth)
        or (@galaxies[id].depth == galaxy.depth and id <= other)
    }
  }
}

// The galaxy that someone sees along a ray. Where several overlap, that's the brightest.
pub fn Sky.galaxy_along(self, ray: Point, glare: Glare = :shown) -> GalaxyId? {
  claim if result is some(id) { @leads_to(ray, id) and @brightness(ray, id) > 0.0 }
  claim if result is some(id) { @is_in_picture(id, glare) }

  // No galaxy in the whole sky is passed over, for a fainter one or for none.
  claim every other in 0..@galaxies.size {
    not @outshines(ray, other, if result is some(id) { @brightness(ray, id) } else { 0.0 }, glare)
  }

  // A tie is settled the same way whatever the glare.
  claim if result is some(id) { @wins_ties(ray, id, glare) }

  bend = @lens.bend(ray)
  var seen: GalaxyId? = none, brightest = 0.0
  for sheet, depth in Depth.all {
    invariant every other, galaxy in @galaxies {
      if Int(galaxy.depth) < sheet { not @outshines(ray, other, brightest, glare) }
    }

    landing = landing_after(ray, bend, depth)
    near = @galaxies_near(depth, landing)
    for i, id in near {
      invariant @is_lit_by(ray, seen, brightest, glare)
      invariant if seen is some(best) { @wins_ties(ray, best, glare) }
      invariant every other, galaxy in @galaxies {
        if Int(galaxy.depth) < sheet or near[..i].has(other) {
          not @outshines(ray, other, brightest, glare)
        }
      }

      if not (@galaxies[id].covers(landing) and @galaxies[id].shines(glare)) { continue }
      brightness = @galaxies[id].light(landing).total()
      if brightness > brightest { (seen, brightest) = (id, brightness) }
    }
  }

  seen
}
