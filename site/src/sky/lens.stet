// The hidden masses, and how they bend light. `Lens.bend` is the only place where a ray turns: the
// picture, the images that can be marked and the contours of mass are all worked out from it.
import ./geometry { Point }

// A mass stops bending light at this many times its size from its center. That's as if it had
// gathered its matter from the space around it, and it lets one patch be unbent by itself.
const reach_per_size = 4.5

// A cloud of dark matter, which is an isothermal ellipsoid with a soft core.
pub data Mass {
  center: Point,
  // About how far it turns a ray, which is also the radius of the ring that it makes.
  strength: F64,
  core: F64,  // Within this radius its density levels off.
  flattening: F64 = 0.0,  // It's round at 0, and looks twice as long as it's wide at about 0.25.
  axis: Point = Point { x: 1.0 },  // The direction of its length.
}

fn Mass.size(self) -> F64 { max(@strength, 2.0 * @core) }

fn Mass.bend(self, ray: Point) -> Point {
  offset = (ray - @center).into_frame(@axis)
  pull = Point { x: offset.x * (1.0 - @flattening), y: offset.y * (1.0 + @flattening) }
  radius_squared = offset.x * pull.x + offset.y * pull.y
  reach = @size() * reach_per_size
  if radius_squared >= reach * reach { return Point {} }

  fade = 1.0 - radius_squared / (reach * reach)
  pull.out_of_frame(@axis) * (@strength * fade * fade / (radius_squared + @core * @core).sqrt())
}

// The farthest from its center that it bends any ray.
fn Mass.reach(self) -> F64 { @size() * reach_per_size / (1.0 - @flattening).sqrt() }

// Masses that lie together. The sky that they bend is their patch.
pub type Clump {
  pub readonly center: Point,
  pub readonly masses: List<Mass>,
  pub readonly reach: F64,         // No ray farther than this from the center is bent.
  pub readonly weight: F64 = 1.0,  // This falls to 0 as the patch is unbent.
}

pub fn Clump.new(center: Point, take masses: List<Mass>) -> Clump {
  reach = masses.map(mass => mass.center.distance_to(center) + mass.reach()).max() else 0.0
  Clump { center, masses, reach }
}

// The strength of its heaviest mass, which sets the size of its patch.
pub fn Clump.strength(self) -> F64 { @masses.map(mass => mass.strength).max() else 0.0 }

pub fn Clump.heaviest(self) -> Mass { @masses[@heaviest_at()] }

fn Clump.heaviest_at(self) -> Size {
  @masses.find_max_by(mass => mass.strength) else panic("a clump has masses")
}

pub data Lens { clumps: List<Clump> = [] }

// How far the masses move a ray that leaves the telescope toward `ray`. By the time that it gets to
// the farthest galaxies, it's at `ray - bend`.
pub fn Lens.bend(self, ray: Point) -> Point {
  var total = Point {}
  for clump in @clumps {
    if (ray - clump.center).length_squared() >= clump.reach * clump.reach { continue }
    for mass in clump.masses { total += mass.bend(ray) * clump.weight }
  }

  total
}

// How much mass lies along a line of sight, where 1 is just enough to focus light. It's measured
// from how the neighboring rays converge, so it can't disagree with the bending.
pub fn Lens.density(self, at: Point) -> F64 {
  step = 0.01
  across = @bend(at + Point { x: step }).x - @bend(at - Point { x: step }).x
  down = @bend(at + Point { y: step }).y - @bend(at - Point { y: step }).y
  (across + down) / (4.0 * step)
}

// The same lens, with a share of one clump's mass taken away.
pub fn Lens.lightened(self, clump: Size, share: F64) -> Lens {
  require clump < @clumps.size

  // Nothing else changes, in that clump or any other.
  claim result.clumps.size == @clumps.size
  claim every i, before in @clumps {
    identical(
      result.clumps[i],
      if i == clump { Clump { ..before, weight: 1.0 - share } } else { before },
    )
  }

  var lens = self
  lens.clumps[clump].weight = 1.0 - share
  lens
}

// The same lens, with another mass in place of one clump's heaviest.
pub fn Lens.with_stand_in(self, clump: Size, mass: Mass) -> Lens {
  var masses = copy @clumps[clump].masses, lens = self
  masses[@clumps[clump].heaviest_at()] = mass
  lens.clumps[clump] = Clump(@clumps[clump].center, masses)
  lens
}

// How far one clump has been unbent. It's a whole number so that pictures can be filed under it.
pub data Unbent { clump: Size, thousandths: Int }

pub fn Lens.after(self, unbent: Unbent?) -> Lens {
  claim result.clumps.size == @clumps.size
  claim every i, before in @clumps { unbent?.clump == i or identical(result.clumps[i], before) }

  claim if unbent is some(it) {
    identical(result, @lightened(it.clump, F64(it.thousandths) / 1000.0))
  }

  change = unbent else return self
  @lightened(change.clump, F64(change.thousandths) / 1000.0)
}
