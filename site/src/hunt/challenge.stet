// Which patches of sky are set as challenges.
import ../images/image { Image, Which }
import ../images/picking { image_along, images_of, is_picked_at_heart }
import ../images/survey { true_area }
import ../sky/galaxy { Galaxy }
import ../sky/geometry { Point }
import ../sky/sky { GalaxyId, Sky }

// All the images of one galaxy that are large enough to recognize.
pub type Family { pub readonly galaxy: GalaxyId, pub readonly images: List<Image> }
  claim @images.size >= 2
  claim every image in @images { image.is_recognizable() and image.id.galaxy == @galaxy }
  claim every later in 0..@images.size {
    every earlier in 0..later {
      comes_before(@images[earlier].id.which, @images[later].id.which)
    }
  }

spec fn comes_before(one: Which, other: Which) -> Bool {
  one is :clear(first) and other is :clear(second) and first < second
}

fn Family.of(sky: Sky, galaxy: GalaxyId) -> Family? {
  claim (result is not none) == has_clear_twins(sky, galaxy)
  claim if result is some(family) { family.galaxy == galaxy and family.is_seen_in(sky) }

  images = images_of(sky, galaxy).filter(image => image.is_recognizable())
  prove every ray: Point {
    if clear_image_along(sky, ray, galaxy) is some(image) {
      any it in images { identical(it, image) }
    }
  }

  if images.size < 2 { return none }
  prove are_clear_twins(sky, galaxy, images[0].heart, images[1].heart)
  Family { galaxy, images }
}

// Bending doesn't change how bright a surface looks, so the light gained is just the area gained.
pub fn Family.magnification(self, source: Galaxy) -> F64 {
  @images.filter_map(it => it.area).sum() / true_area(source)
}

// These go by what a stargazer could click on, and take their limit from README.md.
pub spec fn has_clear_twins(sky: Sky, galaxy: GalaxyId) -> Bool {
  any one: Point {
    any other: Point { are_clear_twins(sky, galaxy, one, other) }
  }
}

spec fn are_clear_twins(sky: Sky, galaxy: GalaxyId, one: Point, other: Point) -> Bool {
  clear_image_along(sky, one, galaxy) is some(first)
    and clear_image_along(sky, other, galaxy) is some(second)
    and first.id != second.id
}

spec fn clear_image_along(sky: Sky, ray: Point, galaxy: GalaxyId) -> Image? {
  image = try image_along(sky, ray)
  if image.id.galaxy == galaxy and is_large(image) { image } else { none }
}

spec fn is_large(image: Image) -> Bool { image.area is some(area) and area >= 3.0 }

// Each of its images is large enough and can be clicked on, and no other such image is left out.
pub spec fn Family.is_seen_in(self, sky: Sky) -> Bool {
  (every image in @images { is_large(image) and is_picked_at_heart(sky, image) })
    and every ray: Point {
      if clear_image_along(sky, ray, @galaxy) is some(image) {
        any it in @images { identical(it, image) }
      }
    }
}

// What a patch asks for. `clump` is the position in the lens of the masses that make these images.
pub type Challenge { pub readonly clump: Size, pub readonly families: List<Family> }
  claim @families.size >= 1

// Makes a challenge of a patch, if any of the galaxies behind it can be recognized twice.
pub fn Challenge.of(sky: Sky, clump: Size, behind: [GalaxyId]) -> Challenge? {
  claim (result is not none) == any galaxy in behind { has_clear_twins(sky, galaxy) }

  claim if result is some(challenge) {
    challenge.clump == clump and challenge.asks_for(sky, behind)
  }

  families = behind.filter_map(galaxy => Family.of(sky, galaxy))
  if families.is_empty() { return none }
  Challenge { clump, families }
}

// It asks for all the galaxies of `behind` that have clear twins, and for no others.
pub spec fn Challenge.asks_for(self, sky: Sky, behind: [GalaxyId]) -> Bool {
  (every family in @families { behind.has(family.galaxy) and family.is_seen_in(sky) })
    and every galaxy in behind {
      if has_clear_twins(sky, galaxy) {
        any family in @families { family.galaxy == galaxy }
      }
    }
}

pub fn Challenge.images(self) -> List<Image> { @families.flat_map(family => family.images) }

pub spec fn Challenge.has(self, image: Image) -> Bool {
  any family in @families {
    any it in family.images { identical(it, image) }
  }
}

// The family that an image belongs to, even if it's too small to be asked for.
pub fn Challenge.family_of(self, image: Image) -> Family? {
  @families.first_where(family => family.galaxy == image.id.galaxy)
}
