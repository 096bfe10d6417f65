// An image is one appearance of a galaxy on the sky: a twin, an arc, or just the galaxy itself.
//
// This folder tells a galaxy's images apart, in these steps.
// 1. rays.stet finds the *hits*, which are the rays of a grid that lead to the galaxy.
// 2. basins.stet sorts those into *basins*, one around each place where the rays come nearest to
//    the galaxy's center.
// 3. knots.stet cuts each basin into *stretches*, one for each *knot*, where the center is seen.
// 4. survey.stet takes each stretch, with the glare shown, for one image. That's *clear* if the
//    galaxy is seen along one of its rays, and then gets a heart and an area, and can be asked for.
//    Otherwise brighter galaxies hide it, though a click may still catch a *glimpse* of it.
// 5. views.stet looks closer. It cuts the stretches at the knots behind the glare too, and parts
//    them into the *islands* of islands.stet, which have dark sky between them. The pieces are
//    *views*.
// 6. picking.stet says which image a click is on. That's one of the survey's in the same view, and
//    if there's none, the view is *set apart* as an image of its own.
import ../sky/galaxy { Glare }
import ../sky/geometry { Point }
import ../sky/sky { GalaxyId }
import ./views { View }

// An image can be recognized if its bright part covers this many square arcseconds, which is a spot
// about 20 pixels across when its whole patch is in view.
pub const recognizable_area = 3.0

// Which of its galaxy's images one is. The survey numbers each of its two kinds from 0.
pub type Which = clear(Size) | glimpse(Size) | set_apart(View)

pub data ImageId { galaxy: GalaxyId, which: Which }

// Only this folder can make one, so every Image was found by following rays.
pub type Image {
  pub readonly id: ImageId,
  // Where it's marked. For a clear image that's its ray on the grid that's nearest the center, of
  // those with room to click if it has any, or else its knot. Any other is marked where it's
  // clicked.
  pub readonly heart: Point,
  // Of its bright part, less whatever another galaxy outshines. Only a clear image is measured.
  pub readonly area: F64?,
  // This is :hidden if the glare drowns out its heart, which can then only be picked without it.
  pub readonly glare: Glare,
  // Whether the survey alone would take its heart for some other image. That's so of any view
  // that's set apart, and of a glimpse that was clicked nearer to another image than to itself.
  pub readonly needs_views: Bool,
}

internal fn Image.measured(galaxy: GalaxyId, number: Size, heart: Point, area: F64) -> Image {
  id = ImageId { galaxy, which: :clear(number) }
  Image { id, heart, area, glare: :shown, needs_views: false }
}

internal fn Image.clicked(id: ImageId, heart: Point, glare: Glare, needs_views: Bool) -> Image {
  Image { id, heart, area: none, glare, needs_views }
}

pub fn Image.is_recognizable(self) -> Bool { @area is some(area) and area >= recognizable_area }
