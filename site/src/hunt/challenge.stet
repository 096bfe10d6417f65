// Which patches of sky are set as challenges.
import ../sky/galaxy { Galaxy }
import ../sky/sky { GalaxyId, Sky }
import ./image { Image, images_of, true_area }

// All the images of one galaxy that are large enough to recognize.
pub type Family { pub readonly galaxy: GalaxyId, pub readonly images: List<Image> }
  claim @images.size >= 2
  claim every image in @images { image.is_recognizable() and image.id.galaxy == @galaxy }
  claim every later in 0..@images.size {
    every earlier in 0..later { @images[earlier].id.number < @images[later].id.number }
  }

fn Family.of(sky: Sky, galaxy: GalaxyId) -> Family? {
  claim (result is not none) == has_clear_twins(sky, galaxy)

  images = images_of(sky, galaxy).filter(image => image.is_recognizable())
  if images.size < 2 { return none }
  Family { galaxy, images }
}

// Bending doesn't change how bright a surface looks, so the light gained is just the area gained.
pub fn Family.magnification(self, source: Galaxy) -> F64 {
  @images.sum(it => it.area) / true_area(source)
}

spec fn has_clear_twins(sky: Sky, galaxy: GalaxyId) -> Bool {
  images_of(sky, galaxy).count(image => image.area >= 3.0) >= 2
}

// `clump` is the position in the lens of the masses that make these images.
pub type Challenge { pub readonly clump: Size, pub readonly families: List<Family> }
  claim @families.size >= 1

// Makes a challenge of a patch, if any of the galaxies behind it can be recognized twice.
pub fn Challenge.of(sky: Sky, clump: Size, behind: [GalaxyId]) -> Challenge? {
  claim (result is not none) == any galaxy in behind { has_clear_twins(sky, galaxy) }

  // It never asks for an image that the masses don't make.
  claim if result is some(challenge) {
    every family in challenge.families {
      every image in family.images { sky.leads_to(image.heart, family.galaxy) }
    }
  }

  families = behind.filter_map(galaxy => Family.of(sky, galaxy))
  if families.is_empty() { return none }
  Challenge { clump, families }
}

pub fn Challenge.images(self) -> List<Image> { @families.flat_map(family => family.images) }

// The family that an image belongs to, even if it's too small to be asked for.
pub fn Challenge.family_of(self, image: Image) -> Family? {
  @families.first_where(family => family.galaxy == image.id.galaxy)
}
