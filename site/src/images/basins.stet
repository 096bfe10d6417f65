// Sorts the rays that lead to a galaxy into basins, each of which is one image or more.
//
// Touching isn't enough to make two stretches of light one image, since the arcs of a ring run into
// each other. So this works as a flood does. It takes the rays from the galaxy's center outward,
// and each new bright spot starts a basin. Two basins that meet stay apart if the way between them
// leads well out from the center. knots.stet then divides any basin that has several knots.
import ../sky/geometry { Point }
import ./rays { Hit }

// How much farther out on the galaxy the meeting has to be than the fainter basin's best ray.
const visible_dip = 0.3

type Basin { best: F64, drains_to: Size? = none }

// Each group begins with its ray that lands nearest to the galaxy's center.
pub fn separate(take hits: List<Hit>) -> List<List<Hit>> {
  hits.sort_by(hit => hit.out)

  var basins = List<Basin>(), owners = List<Size>(), flooded = Map<(Int, Int), Size>()
  for i, hit in hits {
    touched = neighbors(flooded, hit).sorted().map(neighbor => owners[neighbor])
    owners.push(flood(edit basins, touched, hit.out))
    flooded[(hit.column, hit.row)] = i
  }

  var groups = Map<Size, List<Hit>>()
  for i, hit in hits {
    groups.get_or_insert(outlet(basins, owners[i]), []).push(hit)
  }

  groups.values()
}

// The positions in the list of hits of those around this one that have been flooded.
fn neighbors(flooded: Map<(Int, Int), Size>, hit: Hit) -> List<Size> {
  var found = List<Size>()
  for row in hit.row - 1..=hit.row + 1 {
    for column in hit.column - 1..=hit.column + 1 {
      if flooded.get((column, row)) is some(neighbor) { found.push(neighbor) }
    }
  }

  found
}

// Returns the basin for a ray at this level. `touched` has its neighbors' basins, beginning with
// the best neighbor's, which it joins. Shallow ones drain to the deepest, which is the oldest.
fn flood(edit basins: List<Basin>, touched: [Size], level: F64) -> Size {
  outlets = touched.map(basin => outlet(basins, basin))
  deepest = outlets.min() else {
    basins.push(Basin { best: level })
    return basins.size - 1
  }

  for basin in outlets {
    if basin != deepest and level - basins[basin].best < visible_dip {
      basins[basin].drains_to = deepest
    }
  }

  outlets[0]
}

fn outlet(basins: [Basin], basin: Size) -> Size {
  var at = basin
  while basins[at].drains_to is some(next) { at = next }
  at
}

// For each hit, the ray that it comes to by stepping to its best neighbor until none is better.
pub fn bottoms(hits: [Hit]) -> List<Point> {
  var found = hits.map(hit => hit.ray), flooded = Map<(Int, Int), Size>()
  for i in List.filled_by(hits.size, it => it).sorted_by(it => hits[it].out) {
    if neighbors(flooded, hits[i]).min_by(it => hits[it].out) is some(best) {
      found[i] = found[best]
    }

    flooded[(hits[i].column, hits[i].row)] = i
  }

  found
}
