// A grid of rays over a whole patch, for the slow models. It owes nothing to the grid in rays.stet.
import ../sky/galaxy { Galaxy }
import ../sky/geometry { Point }
import ../sky/sky { Sky }

// It has this many rays a side, a tenth of an arcsecond apart. They're numbered a row at a time.
pub const side = 601

pub type Sweep { center: Point, bends: List<Point> }

fn ray_at(center: Point, index: Int) -> Point {
  center + Point { x: F64(index % side - side / 2), y: F64(index / side - side / 2) } * 0.1
}

pub fn Sweep.of(sky: Sky, center: Point) -> Sweep {
  Sweep { center, bends: List.filled_by(side * side, i => sky.lens.bend(ray_at(center, i))) }
}

pub fn Sweep.ray(self, index: Int) -> Point { ray_at(@center, index) }

pub fn Sweep.landing(self, galaxy: Galaxy, index: Int) -> Point {
  @ray(index) - @bends[index] * galaxy.depth.lever
}

// Whether some rays run off the sweep, beyond which they might join others.
pub fn is_cut_off(group: [Int]) -> Bool {
  not group.all(i => 0 < i % side < side - 1 and 0 < i / side < side - 1)
}
