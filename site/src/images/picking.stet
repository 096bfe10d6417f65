// Says which image is seen along a ray.
import math { tau }
import ../sky/galaxy { Glare }
import ../sky/geometry { Point }
import ../sky/sky { GalaxyId, Sky }
import ./image { Image, ImageId, Which }
import ./survey { Survey }
import ./views { View, Views }

// A galaxy's clear images.
pub fn images_of(sky: Sky, galaxy: GalaxyId) -> List<Image> {
  claim every number, image in result { image.id == ImageId { galaxy, which: :clear(number) } }
  claim every image in result { sky.leads_to(image.heart, galaxy) }

  // Hints and saved links point at an image by its heart, and a click there picks that very image.
  claim every image in result { is_picked_at_heart(sky, image) }

  Survey.of(sky, galaxy).images
}

// The image that's seen along a ray, or none if there's only dark sky. The glare decides which
// galaxy is seen there, but not how that's divided into images, so links and challenges hold either
// way.
pub fn image_along(sky: Sky, ray: Point, glare: Glare = :shown) -> Image? {
  claim shows_what_is_seen(result, sky, ray, glare)
  claim if result is some(image) {
    image.id.which == which_along(sky, image.id.galaxy, Survey.of(sky, image.id.galaxy), ray)
  }

  galaxy = try sky.galaxy_along(ray, glare)
  survey = Survey.of(sky, galaxy)
  image_for(sky, survey, ImageId { galaxy, which: which_along(sky, galaxy, survey, ray) }, ray)
}

// The same, by the survey alone, so that nothing is set apart. Clicks were once judged this way,
// and a saved place still is unless it says otherwise.
pub fn surveyed_image_along(sky: Sky, ray: Point, glare: Glare) -> Image? {
  claim shows_what_is_seen(result, sky, ray, glare)
  claim if result is some(image) {
    image.id.which == Survey.of(sky, image.id.galaxy).footprint_at(ray).which
  }

  galaxy = try sky.galaxy_along(ray, glare)
  survey = Survey.of(sky, galaxy)
  image_for(sky, survey, ImageId { galaxy, which: survey.footprint_at(ray).which }, ray)
}

// It's an image of the galaxy that's seen along the ray. That's one of its clear images, or else
// it's marked at the ray and isn't measured, so that it's never asked for.
spec fn shows_what_is_seen(found: Image?, sky: Sky, ray: Point, glare: Glare) -> Bool {
  image = found else return sky.galaxy_along(ray, glare) is none
  galaxy = image.id.galaxy
  sky.galaxy_along(ray, glare) == galaxy
    and sky.leads_to(ray, galaxy)
    and sky.leads_to(image.heart, galaxy)
    and if image.id.which is :clear(number) {
      identical(Survey.of(sky, galaxy).images.get(number), some(image))
    } else {
      image.area is none and identical(image.heart, ray)
    }
}

// A ray goes to the survey's nearest image if that lies in its view. Otherwise it goes to one that
// does, or else its view is set apart.
fn which_along(sky: Sky, galaxy: GalaxyId, survey: Survey, ray: Point) -> Which {
  spec all_views = Views.of(sky, galaxy)
  claim view_of(result, survey, all_views) == all_views.at(ray)
  claim if view_of(survey.footprint_at(ray).which, survey, all_views) == all_views.at(ray) {
    result == survey.footprint_at(ray).which
  }

  // A heart is its own image's anchor, so there's no need to chart the views for one.
  nearest = survey.footprint_at(ray)
  if survey.has_heart(ray) { return nearest.which }

  views = Views.of(sky, galaxy)
  view = views.at(ray)
  if views.at(nearest.anchor) == view { return nearest.which }
  survey.footprints.first_where(it => views.at(it.anchor) == view)?.which else :set_apart(view)
}

// Each image lies in just one view.
spec fn view_of(which: Which, survey: Survey, views: Views) -> View? {
  if which is :set_apart(view) { return view }
  views.at((try survey.footprints.first_where(it => it.which == which)).anchor)
}

fn image_for(sky: Sky, survey: Survey, id: ImageId, ray: Point) -> Image {
  if id.which is :clear(number) { return survey.images[number] }

  glare = if sky.galaxy_along(ray) == id.galaxy { Glare.shown } else { :hidden }
  needs_views = id.which != survey.footprint_at(ray).which
  Image.clicked(id, ray, glare, needs_views)
}

// The image at a point, or else about the nearest within `tolerance`, since an arc can be thinner
// than a fingertip.
pub fn image_near(sky: Sky, point: Point, tolerance: F64, glare: Glare = :shown) -> Image? {
  claim if sky.galaxy_along(point, glare) is not none {
    identical(result, image_along(sky, point, glare))
  }

  claim if result is some(image) {
    any ray: Point { identical(image_along(sky, ray, glare), some(image)) }
  }

  if image_along(sky, point, glare) is some(image) { return image }
  for ring in 1..=6 {
    for step in 0..ring * 6 {
      offset = Point.heading(tau * F64(step) / F64(ring * 6)) * (tolerance * F64(ring) / 6.0)
      if image_along(sky, point + offset, glare) is some(image) { return image }
    }
  }

  none
}

pub spec fn is_picked_at_heart(sky: Sky, image: Image) -> Bool {
  identical(image_along(sky, image.heart), some(image)) and can_be_picked_again(sky, image)
}

// This is how a saved link finds it, with the glare hidden or by the views only if it needs that.
pub spec fn can_be_picked_again(sky: Sky, image: Image) -> Bool {
  again = if image.needs_views {
    image_along(sky, image.heart, image.glare)
  } else {
    surveyed_image_along(sky, image.heart, image.glare)
  }

  identical(again, some(image))
}

// Whatever a click picks can be picked again at its heart, which is how a link is saved.
pub proof fn is_picked_again(sky: Sky, ray: Point, glare: Glare) {
  claim if image_along(sky, ray, glare) is some(image) { can_be_picked_again(sky, image) }
}

// Hiding the glare only changes a click that would have picked a lantern. So a hint's spot
// still picks its image.
pub proof fn is_picked_without_glare(sky: Sky, ray: Point) {
  spec shown = image_along(sky, ray)
  claim if sky.galaxy_along(ray) is none { sky.galaxy_along(ray, :hidden) is none }
  claim if shown is some(image) and sky.is_in_picture(image.id.galaxy, :hidden) {
    identical(image_along(sky, ray, :hidden), shown)
  }
}
