// Paints the trial mass and its dots.
import browser
import math { tau }
import ../optics/telescope { Telescope }
import ../sky/galaxy { Tint }
import ../sky/geometry { Point }
import ../sky/lens { Mass }
import ../weigh/fit { Dot }
import ../weigh/outline { Knob }
import ./marks { circle, gold }

pub data TrialMarks { mass: Mass, dots: List<(Dot, Tint)>, truth: Mass? }

pub fn paint(pen: CanvasRenderingContext2D, telescope: Telescope, shown: TrialMarks) {
  paint_outline(pen, telescope, shown.mass, gold)
  for knob in outline.knobs(shown.mass, telescope.aim.scale) { paint_knob(pen, telescope, knob) }
  if shown.truth is some(truth) {
    pen.save()
    pen.set_line_dash([6, 6])
    paint_outline(pen, telescope, truth, "white")
    pen.restore()
  }

  for (dot, tint) in shown.dots {
    pen.begin_path()
    line(pen, telescope.to_screen(dot.heart), telescope.to_screen(dot.place))
    marks.outline(pen, color_of(tint), width: 1.0)
  }

  // These go last, so that no line is over a dot.
  for (dot, tint) in shown.dots {
    pen.begin_path()
    circle(pen, telescope.to_screen(dot.place), 4.0)
    marks.outline(pen, "black")
    pen.fill_style = color_of(tint)
    pen.fill()
  }
}

fn paint_outline(pen: CanvasRenderingContext2D, telescope: Telescope, mass: Mass, color: Str) {
  (center, scale) = (telescope.to_screen(mass.center), telescope.aim.scale)
  (length, width) = (outline.half_length(mass) * scale, outline.half_width(mass) * scale)
  pen.begin_path()
  pen.ellipse(center.x, center.y, length, width, mass.axis.y.atan2(mass.axis.x), 0, tau)
  marks.outline(pen, color)
}

// The center is a cross, the strength's knobs are square, and the shape's are round.
fn paint_knob(pen: CanvasRenderingContext2D, telescope: Telescope, knob: Knob) {
  pixel = telescope.to_screen(knob.place)
  pen.begin_path()
  line(pen, telescope.to_screen(knob.foot), pixel)
  match knob.part {
    :center => for arm in [Point { x: 8.0 }, Point { y: 8.0 }] {
      line(pen, pixel - arm, pixel + arm)
    }
    :strength => pen.rect(pixel.x - 5.0, pixel.y - 5.0, 10, 10)
    :shape => circle(pen, pixel, 6.0)
  }

  marks.outline(pen, gold)
  pen.fill_style = gold
  pen.fill()
}

fn line(pen: CanvasRenderingContext2D, from: Point, to: Point) {
  pen.move_to(from.x, from.y)
  pen.line_to(to.x, to.y)
}

fn color_of(tint: Tint) -> Text {
  light = tint.light * 255.0
  "rgb({light.red} {light.green} {light.blue})"
}
