// How well a trial mass accounts for a patch's images.
import ../hunt/challenge { Challenge }
import ../sky/geometry { Point }
import ../sky/lens { Lens, Mass }
import ../sky/sky { GalaxyId, Sky }
import ./trial { Trial }

const most_miss = 1.0
const most_off_center = 2.0

pub fn true_mass(sky: Sky, challenge: Challenge) -> Mass {
  sky.lens.clumps[challenge.clump].heaviest()
}

pub fn first_trial(challenge: Challenge) -> Trial {
  var total = Point {}
  for image in challenge.images() { total += image.heart }
  Trial(total / F64(challenge.images().size), 4.0, 0.0, 0.0)
}

// `place` is where a mass says that the galaxy is, going by its image at `heart`.
pub data Dot { galaxy: GalaxyId, heart: Point, place: Point }

// A dot for each asked image, with `mass` standing in for the patch's heaviest.
pub fn dots(sky: Sky, challenge: Challenge, mass: Mass) -> List<Dot> {
  spec images = challenge.images()
  claim result.size == images.size
  claim every i, dot in result {
    dot.galaxy == images[i].id.galaxy and identical(dot.heart, images[i].heart)
  }

  lens = sky.lens.with_stand_in(challenge.clump, mass)
  challenge.images().map(image => trace_back(sky, lens, image.id.galaxy, image.heart))
}

// A heart may show some other part of its galaxy than the center. So its dot is as far from the
// center as its ray lands from where it truly does.
fn trace_back(sky: Sky, lens: Lens, galaxy: GalaxyId, heart: Point) -> Dot {
  source = sky.galaxies[galaxy]
  error = (sky.lens.bend(heart) - lens.bend(heart)) * source.depth.lever
  Dot { galaxy, heart, place: source.center + error }
}

// The greatest distance between two dots of one galaxy.
pub fn miss(all: [Dot]) -> F64 {
  claim (result <= 1.0) == do_meet(all)

  var greatest = 0.0
  for i, one in all {
    invariant (greatest <= 1.0) == every it in all[..i] { is_near_its_twins(it, all) }

    for j, other in all {
      invariant (greatest <= 1.0)
        == ((every it in all[..i] { is_near_its_twins(it, all) })
          and is_near_its_twins(one, all[..j]))

      if one.galaxy == other.galaxy { greatest = max(greatest, one.place.distance_to(other.place)) }
    }
  }

  greatest
}

// It's rounded up, so that a miss that's too large never reads as 1.0.
pub fn miss_text(all: [Dot]) -> Text { ((miss(all) * 10.0).ceil() / 10.0).to_fixed(1) }

// A trial is `misplaced` if only its center is wrong.
pub type Fit = fits | misplaced | misses

pub fn judge(sky: Sky, challenge: Challenge, trial: Trial) -> Fit {
  claim (result == :fits) == is_fit(sky, challenge, trial)
  claim (result == :misses) == not do_meet(dots(sky, challenge, trial.mass()))

  if not (miss(dots(sky, challenge, trial.mass())) <= most_miss) { return :misses }
  off_center = trial.center().distance_to(true_mass(sky, challenge).center)
  if off_center <= most_off_center { :fits } else { :misplaced }
}

// These take their limits from README.md.
pub spec fn is_fit(sky: Sky, challenge: Challenge, trial: Trial) -> Bool {
  do_meet(dots(sky, challenge, trial.mass()))
    and trial.center().distance_to(true_mass(sky, challenge).center) <= 2.0
}

spec fn do_meet(all: [Dot]) -> Bool {
  every one in all { is_near_its_twins(one, all) }
}

spec fn is_near_its_twins(one: Dot, all: [Dot]) -> Bool {
  every other in all {
    one.galaxy != other.galaxy or one.place.distance_to(other.place) <= 1.0
  }
}
