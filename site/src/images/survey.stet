// Takes each stretch of a galaxy's light for one image, and measures those that are clear.
import math { pi }
import ../sky/galaxy { Galaxy }
import ../sky/geometry { Point }
import ../sky/sky { GalaxyId, Sky }
import ./image { Image, ImageId, Which }
import ./knots { Stretch }
import ./rays { Hit }

// The bright part of a galaxy ends at this share of its radius.
const bright_part = 0.7

// The area that a galaxy's bright part would have with nothing to bend its light.
pub fn true_area(galaxy: Galaxy) -> F64 {
  pi * (bright_part * galaxy.radius).powi(2) * galaxy.roundness
}

// Where one image lies, whether or not it's outshone. `anchor` is a ray that stands for it, which
// is its heart if it's clear.
pub data Footprint { which: Which, anchor: Point, stretch: Stretch }

// `images` has the clear ones. There's a footprint for each of those, and then for each glimpse.
pub type Survey { pub readonly images: List<Image>, pub readonly footprints: List<Footprint> }
  claim @images.size <= @footprints.size
  claim are_footprints_of(@footprints, @images)
  claim have_own_hearts(@images)

spec fn are_footprints_of(footprints: [Footprint], images: [Image]) -> Bool {
  every i, footprint in footprints {
    match images.get(i) {
      some(image) => footprint.which == :clear(i) and identical(footprint.anchor, image.heart)
      none => footprint.which == :glimpse(i - images.size)
    }
  }
}

spec fn have_own_hearts(images: [Image]) -> Bool {
  every later in 0..images.size {
    every earlier in 0..later { not identical(images[earlier].heart, images[later].heart) }
  }
}

// They're numbered in order, and the galaxy is what's seen at each one's heart.
spec fn all_show(images: [Image], sky: Sky, galaxy: GalaxyId) -> Bool {
  every number, image in images {
    image.id == ImageId { galaxy, which: :clear(number) }
      and image.glare == :shown
      and not image.needs_views
      and sky.galaxy_along(image.heart) == galaxy
  }
}

// A ray near the edge counts in part, or the area would depend on how the grid happens to fall.
fn share_in_bright_part(hit: Hit) -> F64 { (0.5 + (bright_part - hit.out) / 0.2).clamp(0.0, 1.0) }

// Whether the galaxy is seen for a quarter of an arcsecond on each side of a ray, so that a pointer
// can hit it there. The steps are fine enough to meet the nucleus of a small galaxy in front.
fn has_room(sky: Sky, galaxy: GalaxyId, ray: Point) -> Bool {
  // Where another galaxy is nearly as bright, it can win in a sliver between the steps.
  source = sky.galaxies[galaxy]
  light = source.light(sky.landing(ray, source.depth))
  if light.total() < 0.6 * sky.light_along(ray, sky.lens).total() { return false }

  for row in -5..=5 {
    for column in -5..=5 {
      nearby = ray + Point { x: F64(column), y: F64(row) } * 0.05
      if sky.galaxy_along(nearby) != galaxy { return false }
    }
  }

  true
}

// Neighboring squares share an edge, but two images mustn't share a heart.
fn choose_heart(sky: Sky, galaxy: GalaxyId, seen: [Point], earlier: [Image]) -> Point? {
  claim if result is some(heart) {
    (any ray in seen { identical(ray, heart) })
      and every image in earlier { not identical(image.heart, heart) }
  }

  free = seen.filter(ray => not earlier.any(image => image.heart.is_exactly(ray)))
  if free.first_where(ray => has_room(sky, galaxy, ray)) is some(roomy) { return roomy }
  free.first()
}

pub fn Survey.of(sky: Sky, galaxy: GalaxyId) -> Survey {
  claim all_show(result.images, sky, galaxy)

  spacing = rays.spacing(sky.galaxies[galaxy])
  var images = List<Image>(), clear = List<Footprint>(), hidden = List<Footprint>()
  for stretch in take knots.stretches_of(sky, galaxy, :shown) {
    invariant images.size == clear.size
      and are_footprints_of(clear, images)
      and are_footprints_of(hidden, [])
      and have_own_hearts(images)
      and all_show(images, sky, galaxy)

    hits = stretch.hits.filter(hit => sky.galaxy_along(hit.ray) == galaxy)

    // A tiny knot can shine through a nearer galaxy that hides all the rays of the grid.
    seen = hits.map(hit => hit.ray) + stretch.knot

    heart = choose_heart(sky, galaxy, seen, images) else {
      anchor = stretch.hits.first()?.ray else stretch.knot[0]
      hidden.push(Footprint { which: :glimpse(hidden.size), anchor, stretch })
      continue
    }

    area = hits.sum(share_in_bright_part) * spacing * spacing
    clear.push(Footprint { which: :clear(images.size), anchor: heart, stretch })
    images.push(Image.measured(galaxy, images.size, heart, area))
  }

  Survey { images, footprints: clear + hidden }
}

pub fn Survey.has_heart(self, ray: Point) -> Bool {
  @images.any(image => image.heart.is_exactly(ray))
}

// A ray belongs to the image whose heart it is, or else to the nearest.
pub fn Survey.footprint_at(self, ray: Point) -> read Footprint {
  claim any footprint in @footprints { identical(result, footprint) }
  claim every number, image in @images {
    if identical(image.heart, ray) { result.which == :clear(number) }
  }

  claim @has_heart(ray)
    or every other in @footprints { not (other.stretch.gap_to(ray) < result.stretch.gap_to(ray)) }

  if @images.find_where(image => image.heart.is_exactly(ray)) is some(number) {
    return @footprints[number]
  }

  nearest = @footprints.find_min_by(footprint => footprint.stretch.gap_to(ray))
  @footprints[nearest else panic("some ray leads to every galaxy")]
}
