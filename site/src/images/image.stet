// An image is one appearance of a galaxy on the sky: a twin, an arc, or just the galaxy itself.
import math { pi, tau }
import ../sky/galaxy { Galaxy, Glare }
import ../sky/geometry { Point }
import ../sky/sky { GalaxyId, Sky }
import ./basins
import ./knots
import ./rays { Hit, gap }
import ./views { Views }

// An image can be recognized if its bright part covers this many square arcseconds, which is a spot
// about 20 pixels across when its whole patch is in view.
pub const recognizable_area = 3.0

// The bright part of a galaxy ends at this share of its radius.
const bright_part = 0.7

// `number` tells apart the images of one galaxy.
pub data ImageId { galaxy: GalaxyId, number: Size }

// Only this file can make one, so every Image was found by following rays.
pub type Image {
  pub readonly id: ImageId,
  // Its ray on the grid that's nearest the center, of those with room to click if it has any. Or
  // else it's its knot. For a glimpse, or a view that's set apart, it's where that was clicked.
  pub readonly heart: Point,
  pub readonly area: F64,  // Of its bright part, leaving out whatever another galaxy outshines.
  // This is :hidden for a glimpse that the glare drowns out, which can only be picked without it.
  pub readonly glare: Glare = :shown,
  // Whether the survey alone would take its heart for some other image.
  pub readonly is_set_apart: Bool = false,
}

pub fn Image.is_recognizable(self) -> Bool { @area >= recognizable_area }

// The area that a galaxy's bright part would have with nothing to bend its light.
pub fn true_area(galaxy: Galaxy) -> F64 {
  pi * (bright_part * galaxy.radius).powi(2) * galaxy.roundness
}

// The rays that stand for one image when a click is matched to it, whether or not they're outshone.
type Footprint = List<Point>

// The footprints of `images` come first, in the same order. The rest are of images that brighter
// galaxies hide from every ray of the grid, though a click may still catch a glimpse of one.
type Survey { images: List<Image>, footprints: List<Footprint> }
  claim @images.size <= @footprints.size
  claim have_own_hearts(@images)

spec fn have_own_hearts(images: [Image]) -> Bool {
  every later in 0..images.size {
    every earlier in 0..later { not identical(images[earlier].heart, images[later].heart) }
  }
}

// They're numbered in order, and the galaxy is what's seen at each one's heart.
spec fn all_show(images: [Image], sky: Sky, galaxy: GalaxyId) -> Bool {
  every number, image in images {
    image.id == ImageId { galaxy, number }
      and image.glare == :shown
      and not image.is_set_apart
      and sky.galaxy_along(image.heart) == galaxy
  }
}

// A ray near the edge counts in part, or the area would depend on how the grid happens to fall.
fn share_in_bright_part(hit: Hit) -> F64 { (0.5 + (bright_part - hit.out) / 0.2).clamp(0.0, 1.0) }

// Whether the galaxy is seen for a quarter of an arcsecond on each side of a ray, so that a pointer
// can hit it there. The steps are fine enough to meet the nucleus of a small galaxy in front.
fn has_room(sky: Sky, galaxy: GalaxyId, ray: Point) -> Bool {
  // Where another galaxy is nearly as bright, it can win in a sliver between the steps.
  source = sky.galaxies[galaxy]
  light = source.light(sky.landing(ray, source.depth))
  if light.total() < 0.6 * sky.light_along(ray, sky.lens).total() { return false }

  for row in -5..=5 {
    for column in -5..=5 {
      nearby = ray + Point { x: F64(column), y: F64(row) } * 0.05
      if sky.galaxy_along(nearby) != galaxy { return false }
    }
  }

  true
}

// Neighboring squares share an edge, but two images mustn't share a heart.
fn choose_heart(sky: Sky, galaxy: GalaxyId, seen: [Point], earlier: [Image]) -> Point? {
  claim if result is some(heart) {
    (any ray in seen { identical(ray, heart) })
      and every image in earlier { not identical(image.heart, heart) }
  }

  free = seen.filter(ray => not earlier.any(image => image.heart.is_exactly(ray)))
  if free.first_where(ray => has_room(sky, galaxy, ray)) is some(roomy) { return roomy }
  free.first()
}

fn Survey.of(sky: Sky, galaxy: GalaxyId) -> Survey {
  claim all_show(result.images, sky, galaxy)

  spacing = rays.spacing(sky.galaxies[galaxy])
  var images = List<Image>(), clear = List<Footprint>(), hidden = List<Footprint>()
  for basin in take basins.separate(rays.hits_on(sky, galaxy)) {
    invariant images.size == clear.size
      and have_own_hearts(images)
      and all_show(images, sky, galaxy)

    for stretch in knots.divide(sky, galaxy, basin, :shown) {
      footprint = stretch.hits.map(hit => hit.ray) + stretch.knot
      hits = stretch.hits.filter(hit => sky.galaxy_along(hit.ray) == galaxy)

      // A tiny knot can shine through a nearer galaxy that hides all the rays of the grid.
      seen = hits.map(hit => hit.ray) + stretch.knot

      heart = choose_heart(sky, galaxy, seen, images) else {
        hidden.push(footprint)
        continue
      }

      area = hits.sum(share_in_bright_part) * spacing * spacing
      images.push(Image { id: ImageId { galaxy, number: images.size }, heart, area })
      clear.push(footprint)
    }
  }

  Survey { images, footprints: clear + hidden }
}

// A ray belongs to the image whose heart it is, or else to the one with the nearest footprint.
fn Survey.number_at(self, ray: Point) -> Size {
  claim every number, image in @images {
    if identical(image.heart, ray) { result == number }
  }

  claim if not @images.any(image => image.heart.is_exactly(ray)) {
    every other in @footprints {
      result < @footprints.size and not (gap(other, ray) < gap(@footprints[result], ray))
    }
  }

  if @images.find_where(image => image.heart.is_exactly(ray)) is some(number) { return number }
  @footprints.find_min_by(footprint => gap(footprint, ray)) else 0
}

// The view that each footprint's image lies in, which is the one at its heart or its best ray.
fn Survey.views_taken(self, views: Views) -> List<Size> {
  anchors = @images.map(image => image.heart) + @footprints[@images.size..].map(it => it[0])
  anchors.map(anchor => views.number_at(anchor))
}

// A ray keeps the survey's number if that image lies in its view. Otherwise it goes to one that
// does, or else its view is set apart, with a number beyond the survey's.
fn Survey.number_among(self, views: Views, ray: Point) -> Size {
  // A number belongs to one view.
  claim (@views_taken(views).get(result) else result - @footprints.size) == views.number_at(ray)

  // Nothing changes for a ray that's in the same view as its nearest image.
  claim if @views_taken(views).get(@number_at(ray)) == views.number_at(ray) {
    result == @number_at(ray)
  }

  (surveyed, view, taken) = (@number_at(ray), views.number_at(ray), @views_taken(views))
  if taken.get(surveyed) == view { return surveyed }
  taken.find(view) else taken.size + view
}

// A heart always keeps its number, so there's no need to chart the views for one.
fn Survey.number_picked(self, sky: Sky, galaxy: GalaxyId, ray: Point) -> Size {
  if @images.any(image => image.heart.is_exactly(ray)) { return @number_at(ray) }
  @number_among(Views.of(sky, galaxy), ray)
}

pub fn images_of(sky: Sky, galaxy: GalaxyId) -> List<Image> {
  claim every number, image in result { image.id == ImageId { galaxy, number } }
  claim every image in result { sky.leads_to(image.heart, galaxy) }

  // Hints and saved links point at an image by its heart, and a click there picks that very image.
  claim every image in result { is_picked_at_heart(sky, image) }

  Survey.of(sky, galaxy).images
}

pub spec fn is_picked_at_heart(sky: Sky, image: Image) -> Bool {
  identical(image_along(sky, image.heart), some(image)) and can_be_picked_again(sky, image)
}

// This is how a saved link finds it, with the glare hidden or views set apart if it needs that.
pub spec fn can_be_picked_again(sky: Sky, image: Image) -> Bool {
  identical(image_along(sky, image.heart, image.glare, image.is_set_apart), some(image))
}

// The image that's seen along a ray, or none if there's only dark sky. The glare decides which
// galaxy is seen there, but not how that's divided into images, so links and challenges hold either
// way. Without `sets_apart`, it goes by the survey alone, as it did when older links were saved.
pub fn image_along(sky: Sky, ray: Point, glare: Glare = :shown, sets_apart: Bool = true) -> Image? {
  claim result?.id.galaxy == sky.galaxy_along(ray, glare)
  claim if result is some(image) {
    sky.leads_to(ray, image.id.galaxy) and sky.leads_to(image.heart, image.id.galaxy)
  }

  // It's one of the galaxy's clear images, or else a glimpse or a view that's set apart, which is
  // never asked for.
  claim if result is some(image) {
    survey = Survey.of(sky, image.id.galaxy)
    image.id.number
        == (if sets_apart {
          survey.number_picked(sky, image.id.galaxy, ray)
        } else {
          survey.number_at(ray)
        })
      and if survey.images.get(image.id.number) is some(clear) {
        identical(image, clear)
      } else {
        image.area == 0.0 and identical(image.heart, ray)
      }
  }

  galaxy = try sky.galaxy_along(ray, glare)
  survey = Survey.of(sky, galaxy)
  surveyed = survey.number_at(ray)
  number = if sets_apart { survey.number_picked(sky, galaxy, ray) } else { surveyed }
  survey.images.get(number) else Image {
    id: ImageId { galaxy, number },
    heart: ray,
    area: 0.0,
    glare: if sky.galaxy_along(ray) == galaxy { :shown } else { :hidden },
    is_set_apart: number != surveyed,
  }
}

// Whatever a click picks can be picked again at its heart, which is how a link is saved.
pub proof fn is_picked_again(sky: Sky, ray: Point, glare: Glare) {
  claim if image_along(sky, ray, glare) is some(image) { can_be_picked_again(sky, image) }
}

// Hiding the glare only changes a click that would have picked a lantern. So a hint's
// spot still picks its image.
pub proof fn is_picked_without_glare(sky: Sky, ray: Point) {
  spec shown = image_along(sky, ray)
  claim if sky.galaxy_along(ray) is none { sky.galaxy_along(ray, :hidden) is none }
  claim if shown is some(image) and sky.is_in_picture(image.id.galaxy, :hidden) {
    identical(image_along(sky, ray, :hidden), shown)
  }
}

// The image at a point, or else about the nearest within `tolerance`, since an arc can be thinner
// than a fingertip.
pub fn image_near(sky: Sky, point: Point, tolerance: F64, glare: Glare = :shown) -> Image? {
  claim if sky.galaxy_along(point, glare) is not none {
    identical(result, image_along(sky, point, glare))
  }

  claim if result is some(image) {
    any ray: Point { identical(image_along(sky, ray, glare), some(image)) }
  }

  if image_along(sky, point, glare) is some(image) { return image }
  for ring in 1..=6 {
    for step in 0..ring * 6 {
      offset = Point.heading(tau * F64(step) / F64(ring * 6)) * (tolerance * F64(ring) / 6.0)
      if image_along(sky, point + offset, glare) is some(image) { return image }
    }
  }

  none
}
