// Paints the stargazer's marks over the sky.
import browser
import math { tau }
import ../hunt/logbook { Link }
import ../images/image { Image }
import ../optics/telescope { Telescope }
import ../sky/geometry { Point }

pub const gold = "#ffd27a"
const red = "#ff7a7a"

pub data Marks { links: List<Link>, refused: Link?, held: Image?, hinted: Image? }

pub fn paint(pen: CanvasRenderingContext2D, telescope: Telescope, marks: Marks) {
  pen.save()
  pen.line_cap = :round
  for link in marks.links { paint_link(pen, telescope, link, gold) }
  if marks.held is some(image) { paint_reticle(pen, telescope, image) }

  pen.set_line_dash([5, 5])
  if marks.refused is some(link) { paint_link(pen, telescope, link, red) }
  if marks.hinted is some(image) {
    pen.begin_path()
    circle(pen, telescope.to_screen(image.heart), 30.0)
    outline(pen, "white")
  }

  pen.restore()
}

// The rings shrink as the telescope draws back, so that they don't bury a patch.
fn ring_radius(telescope: Telescope) -> F64 { (telescope.aim.scale * 1.7).clamp(3.0, 22.0) }

// A ring on each image, and a bowed thread from one to the other.
fn paint_link(pen: CanvasRenderingContext2D, telescope: Telescope, link: Link, color: Str) {
  (from, to) = (telescope.to_screen(link.first.heart), telescope.to_screen(link.second.heart))
  radius = ring_radius(telescope)
  pen.begin_path()
  circle(pen, from, radius)
  circle(pen, to, radius)
  if from.distance_to(to) > 2.0 * radius {
    bow = (from + to) / 2.0 + Point { x: to.y - from.y, y: from.x - to.x } * 0.25
    (start, end) = (toward(from, bow, radius), toward(to, bow, radius))
    pen.move_to(start.x, start.y)
    pen.quadratic_curve_to(bow.x, bow.y, end.x, end.y)
  }

  outline(pen, color)
}

fn paint_reticle(pen: CanvasRenderingContext2D, telescope: Telescope, image: Image) {
  center = telescope.to_screen(image.heart)
  radius = ring_radius(telescope) + 5.0
  pen.begin_path()
  circle(pen, center, radius)
  for quarter in 0..4 {
    outward = Point.heading(tau * F64(quarter) / 4.0)
    (inner, outer) = (center + outward * radius, center + outward * (radius + 8.0))
    pen.move_to(inner.x, inner.y)
    pen.line_to(outer.x, outer.y)
  }

  outline(pen, "white")
}

fn toward(from: Point, to: Point, distance: F64) -> Point {
  from + (to - from) * (distance / from.distance_to(to))
}

pub fn circle(pen: CanvasRenderingContext2D, center: Point, radius: F64) {
  pen.move_to(center.x + radius, center.y)
  pen.arc(center.x, center.y, radius, 0, tau)
}

// A dark edge keeps a line readable where it crosses a bright arc.
pub fn outline(pen: CanvasRenderingContext2D, color: Str, width: F64 = 1.6) {
  pen.stroke_style = "rgb(0 0 0 / 0.45)"
  pen.line_width = 2.5 * width
  pen.stroke()
  pen.stroke_style = color
  pen.line_width = width
  pen.stroke()
}
