// One night's field: its sky, and the patches of it that turned out to be challenges.
import ../images/image { Image }
import ../sky/geometry { Point }
import ../sky/layout { Layout }
import ../sky/sky { GalaxyId, Sky }
import ./challenge { Challenge, Family, has_clear_twins }
import ./logbook { verdict_on }

pub type Field { pub readonly sky: Sky, pub readonly challenges: List<Challenge> }
  claim are_in_order(@challenges, @sky.lens.clumps.size)
  claim every challenge in @challenges {
    every family in challenge.families { family.is_seen_in(@sky) }
  }

// Each is for one of the first `count` clumps, and no clump has two.
spec fn are_in_order(challenges: [Challenge], count: Int) -> Bool {
  every later, challenge in challenges {
    challenge.clump < count
      and every earlier in 0..later { challenges[earlier].clump < challenge.clump }
  }
}

pub fn Field.of(number: Int) -> Field {
  // The camera loads this same sky.
  spec layout = Layout.of(number)
  claim identical(result.sky, layout.sky)
  claim are_challenges_of(result.challenges, layout.sky, layout.sources)

  Field(Layout.of(number))
}

pub fn Field.new(take layout: Layout) -> Field {
  claim identical(result.sky, layout.sky)
  claim are_challenges_of(result.challenges, layout.sky, layout.sources)

  Layout { sky, sources } = take layout
  var challenges = List<Challenge>()
  for clump, behind in sources {
    invariant are_in_order(challenges, clump)
      and are_challenges_of(challenges, sky, sources[..clump])

    if Challenge.of(sky, clump, behind) is some(challenge) { challenges.push(challenge) }
  }

  Field { sky, challenges }
}

// A patch is listed just when a galaxy behind it has clear twins, and asks for what's seen of
// those.
spec fn are_challenges_of(challenges: [Challenge], sky: Sky, sources: [List<GalaxyId>]) -> Bool {
  (every challenge in challenges {
    challenge.clump < sources.size and challenge.asks_for(sky, sources[challenge.clump])
  })
    and every clump, behind in sources {
      (any challenge in challenges { challenge.clump == clump })
        == any galaxy in behind { has_clear_twins(sky, galaxy) }
    }
}

// No field is a dead end: clicks on any two images that it asks for of one galaxy are accepted.
pub proof fn accepts_what_it_asks_for(field: Field) {
  claim every challenge in field.challenges {
    every family in challenge.families { are_all_twins(field.sky, family.images) }
  }
}

spec fn are_all_twins(sky: Sky, images: [Image]) -> Bool {
  every i, first in images {
    every j, second in images {
      i == j or verdict_on(sky, first.heart, second.heart) == :twins
    }
  }
}

// The position in the lens of the clump whose center is nearest to a place.
pub fn Field.clump_nearest(self, place: Point) -> Size {
  claim @is_nearest(result, place)

  @sky.lens.clumps.find_min_by(clump => clump.center.distance_to(place))
    else panic("a field has clumps")
}

pub spec fn Field.is_nearest(self, clump: Size, place: Point) -> Bool {
  clumps = @sky.lens.clumps
  clump < clumps.size and every other in clumps {
    not (other.center.distance_to(place) < clumps[clump].center.distance_to(place))
  }
}

pub fn Field.challenge_with(self, image: Image) -> Challenge? {
  @challenges.first_where(challenge => challenge.family_of(image) is not none)
}
