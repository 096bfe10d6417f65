part of sky

spec fn plus_listed(
  start: Light,
  galaxies: [Galaxy],
  ids: [Int],
  at: Point,
  lens: Lens,
  glare: Glare,
) -> Light {
  id = ids.last() else return start
  earlier = plus_listed(start, galaxies, ids[..ids.size - 1], at, lens, glare)
  if galaxies.get(id) is some(galaxy) {
    plus_galaxy(earlier, galaxy, at, lens, glare)
  } else {
    earlier
  }
}

// Adding up the galaxies of one square gives the same light as adding up the whole sheet.
proof fn square_is_enough(
  start: Light,
  galaxies: [Galaxy],
  count: Int,
  depth: Depth,
  at: Point,
  lens: Lens,
  glare: Glare,
) {
  require 0 <= count <= galaxies.size

  spec listed = squares.overlapping(galaxies[..count], squares.index_at(depth, at))
  claim identical(
    plus_listed(start, galaxies, listed, at, lens, glare),
    plus_sheet(start, galaxies[..count], depth, at, lens, glare),
  )

  if count > 0 {
    square_is_enough(start, galaxies, count - 1, depth, at, lens, glare)
    squares.misses_nothing(galaxies[count - 1], depth, at)
  }
}

proof fn sheet_is_bare(start: Light, galaxies: [Galaxy], depth: Depth, at: Point, lens: Lens) {
  claim identical(
    plus_sheet(start, galaxies, depth, at, lens, :hidden),
    plus_sheet(start, galaxies.filter(it => it.lantern_of is none), depth, at, lens, :shown),
  )

  if galaxies.size > 0 {
    sheet_is_bare(start, galaxies[..galaxies.size - 1], depth, at, lens)
  }
}

// `brightest` is the light of the galaxy that's been seen so far, if any.
spec fn Sky.is_lit_by(self, ray: Point, seen: GalaxyId?, brightest: F64, glare: Glare) -> Bool {
  id = seen else return brightest == 0.0
  @is_in_picture(id, glare)
    and brightest > 0.0
    and @leads_to(ray, id)
    and @brightness(ray, id) == brightest
}
