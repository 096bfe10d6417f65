// Tells apart every view of a galaxy that can be linked. That's finer than the survey of the images
// that can be asked for, since it goes by dark sky too, and by the knots that the glare drowns out.
import ../sky/geometry { Point }
import ../sky/sky { GalaxyId, Sky }
import ./basins
import ./islands { Island }
import ./knots { Stretch }
import ./rays { gap }

// There's a footprint for each stretch, and a home, which is the island that has its best ray.
pub type Views { footprints: List<List<Point>>, homes: List<Size?>, islands: List<Island> }

pub fn Views.of(sky: Sky, galaxy: GalaxyId) -> Views {
  var stretches = List<Stretch>()
  for basin in take basins.separate(rays.hits_on(sky, galaxy)) {
    stretches.append(knots.divide(sky, galaxy, basin, :hidden))
  }

  footprints = stretches.map(it => it.knot + it.hits.map(hit => hit.ray))
  found = islands.separate(sky, sky.galaxies[galaxy], stretches)
  homes = List.filled_by(stretches.size, i => island_at(found, i, footprints[i][0]))
  Views { footprints, homes, islands: found }
}

// A ray goes with the nearest stretch that's at home on its island. If there's none, the island is
// a view by itself.
pub fn Views.number_at(self, ray: Point) -> Size {
  nearest_first =
    List.filled_by(@footprints.size, i => Size(i)).sorted_by(i => gap(@footprints[i], ray))
  stretch = nearest_first.first() else return 0
  island = island_at(@islands, stretch, ray) else return stretch
  nearest_first.first_where(it => @homes[it] == island) else @footprints.size + island
}

// The island that has a stretch's nearest light, or none if the chart found no light in it.
fn island_at(found: [Island], stretch: Size, ray: Point) -> Size? {
  gaps = found.map(island => gap(island.filter(it => it.stretch == stretch).map(it => it.ray), ray))
  if gaps.all(it => it == F64.infinity()) { none } else { gaps.find_min_by(it => it) }
}
