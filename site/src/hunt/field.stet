// One night's field: its sky, and the patches of it that turned out to be challenges.
import ../sky/geometry { Point }
import ../sky/layout { Layout }
import ../sky/sky { Sky }
import ./challenge { Challenge }
import ./image { Image }

pub data Field { sky: Sky, challenges: List<Challenge> }

pub fn Field.of(number: Int) -> Field {
  Layout { sky, sources } = take Layout.of(number)
  var challenges = List<Challenge>()
  for clump, behind in sources {
    if Challenge.of(sky, clump, behind) is some(challenge) { challenges.push(challenge) }
  }

  Field { sky, challenges }
}

// The position in the lens of the clump whose center is nearest to a place.
pub fn Field.clump_nearest(self, place: Point) -> Size {
  clumps = @sky.lens.clumps
  List.filled_by(clumps.size, i => i).min_by(i => clumps[i].center.distance_to(place))
    else panic("a field has clumps")
}

pub fn Field.challenge_with(self, image: Image) -> Challenge? {
  @challenges.first_where(challenge => challenge.family_of(image) is not none)
}
