// One night's field: its sky, and the patches of it that turned out to be challenges.
import ../sky/layout { Layout }
import ../sky/sky { Sky }
import ./challenge { Challenge }

pub data Field { sky: Sky, challenges: List<Challenge> }

pub fn Field.of(number: Int) -> Field {
  Layout { sky, sources } = take Layout.of(number)
  var challenges = List<Challenge>()
  for clump, behind in sources {
    if Challenge.of(sky, clump, behind) is some(challenge) { challenges.push(challenge) }
  }

  Field { sky, challenges }
}
