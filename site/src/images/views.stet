// Tells apart every view of a galaxy that can be linked. That's finer than the survey of the images
// that can be asked for, since it goes by dark sky too, and by the knots that the glare drowns out.
import ../sky/geometry { Point }
import ../sky/sky { GalaxyId, Sky }
import ./islands { Island }
import ./knots { Stretch }
import ./rays { gap }

// A view is one of the stretches, or else an island that none of them is at home on.
pub type View = stretch(Size) | island(Size)

// Each stretch has a home, which is the island that has its best ray.
pub type Views { stretches: List<Stretch>, homes: List<Size?>, islands: List<Island> }

pub fn Views.of(sky: Sky, galaxy: GalaxyId) -> Views {
  stretches = knots.stretches_of(sky, galaxy, :hidden)
  found = islands.separate(sky, sky.galaxies[galaxy], stretches)
  homes = List.filled_by(stretches.size, i => island_at(found, i, best_ray(stretches[i])))
  Views { stretches, homes, islands: found }
}

fn best_ray(stretch: Stretch) -> Point { stretch.knot.first() else stretch.hits[0].ray }

// A ray goes with the nearest stretch that's at home on its island. If there's none, the island is
// a view by itself.
pub fn Views.at(self, ray: Point) -> View {
  gaps = @stretches.map(stretch => stretch.gap_to(ray))
  nearest_first = List.filled_by(gaps.size, i => Size(i)).sorted_by(i => gaps[i])
  nearest = nearest_first.first() else panic("some ray leads to every galaxy")
  island = island_at(@islands, nearest, ray) else return :stretch(nearest)
  match nearest_first.first_where(it => @homes[it] == island) {
    some(stretch) => :stretch(stretch)
    none => :island(island)
  }
}

// The island that has a stretch's nearest light, or none if the chart found no light in it.
fn island_at(found: [Island], stretch: Size, ray: Point) -> Size? {
  gaps = found.map(island => gap(island.filter(it => it.stretch == stretch).map(it => it.ray), ray))
  if gaps.all(it => it == F64.infinity()) { none } else { gaps.find_min_by(it => it) }
}
