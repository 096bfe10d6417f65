// Tonight's field, and the stargazer's logbook for it.
import ../hunt/challenge { Challenge }
import ../hunt/field { Field }
import ../hunt/image { Image }
import ../hunt/logbook { Link, Logbook, Verdict }
import ../sky/layout
import ../sky/lens { Clump }

pub var field_number = 1
pub live field = Field.of(@field_number)
pub var logbook = Logbook()

pub live found = @field.challenges.filter(challenge => @logbook.has_found(challenge))
pub live solved_count = @found.count(challenge => @logbook.has_solved(challenge))

pub fn clump_of(challenge: Challenge) -> Clump { @field.sky.lens.clumps[challenge.clump] }

pub fn name_of(challenge: Challenge) -> Str { layout.patch_name(challenge.clump) }

// How many more images of this one's galaxy its challenge asks for.
pub fn twins_left(image: Image) -> Size {
  challenge = @field.challenge_with(image) else return 0
  @logbook.missing(challenge).count(other => other.id.galaxy == image.id.galaxy)
}

pub fn enter(link: Link) -> Verdict { @logbook.enter(link) }
