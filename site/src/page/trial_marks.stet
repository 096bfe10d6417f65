// Paints the trial mass and its dots.
import browser
import math { tau }
import ../optics/telescope { Telescope }
import ../sky/galaxy { Tint }
import ../sky/lens { Mass }
import ../weigh/fit { Dot }
import ../weigh/outline
import ./marks { circle, gold }

pub data TrialMarks { mass: Mass, dots: List<(Dot, Tint)>, truth: Mass? }

pub fn paint(pen: CanvasRenderingContext2D, telescope: Telescope, shown: TrialMarks) {
  paint_outline(pen, telescope, shown.mass, gold)
  if shown.truth is some(truth) {
    pen.save()
    pen.set_line_dash([6, 6])
    paint_outline(pen, telescope, truth, "white")
    pen.restore()
  }

  for (dot, tint) in shown.dots {
    (from, to) = (telescope.to_screen(dot.heart), telescope.to_screen(dot.place))
    pen.begin_path()
    pen.move_to(from.x, from.y)
    pen.line_to(to.x, to.y)
    marks.outline(pen, color_of(tint), width: 1.0)
  }

  // These go last, so that no line is over a dot.
  for (dot, tint) in shown.dots {
    pen.begin_path()
    circle(pen, telescope.to_screen(dot.place), 4.0)
    marks.outline(pen, "black")
    pen.fill_style = color_of(tint)
    pen.fill()
  }
}

fn paint_outline(pen: CanvasRenderingContext2D, telescope: Telescope, mass: Mass, color: Str) {
  (center, scale) = (telescope.to_screen(mass.center), telescope.aim.scale)
  (length, width) = (outline.half_length(mass) * scale, outline.half_width(mass) * scale)
  pen.begin_path()
  pen.ellipse(center.x, center.y, length, width, mass.axis.y.atan2(mass.axis.x), 0, tau)
  marks.outline(pen, color)
}

fn color_of(tint: Tint) -> Text {
  light = tint.light * 255.0
  "rgb({light.red} {light.green} {light.blue})"
}
