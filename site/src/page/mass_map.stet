// Paints the contours of the hidden mass, which spread out from each image as it's linked.
import browser
import ../hunt/clearing { Clearing, clearings }
import ../optics/telescope { Telescope }
import ../sky/contours
import ../sky/geometry { Point }
import ../sky/noise { ease }
import ./animation
import ./night

live earned = clearings(night.field, night.logbook)

// The clearings that were there before the latest link, and those that it has opened.
var settled = List<Clearing>()
var growing = List<Clearing>()
var growth = 0.0

pub live shown = @settled + @growing.map(it => Clearing { ..it, radius: it.radius * @growth })

// Each clump's contours are traced the first time that they're needed.
var paths = Map<Size, Path2D>()

task spread {
  restart on night.field_number

  (@paths, @settled) = (Map(), [])
  loop {
    @growing = @earned.filter(it => not @settled.has(it))
    @growth = 0.0
    goal = @earned
    await race(
      () => await animation.play(1400ms, share => @growth = ease(share)),
      () => await until_changed(goal),
    )
    (@settled, @growing) = (copy goal, [])
    await until_changed(goal)
  }
}

fn until_changed(goal: [Clearing]) { await until @earned != goal }

fn path_of(clump: Size) -> Path2D {
  if @paths.get(clump) is some(path) { return path }

  lens = night.field.sky.lens
  path = Path2D()
  for segment in contours.around(lens, lens.clumps[clump]) {
    path.move_to(segment.from.x, segment.from.y)
    path.line_to(segment.to.x, segment.to.y)
  }

  @paths[clump] = path
  path
}

pub fn paint(pen: CanvasRenderingContext2D, telescope: Telescope, clearings_shown: [Clearing]) {
  (origin, scale) = (telescope.to_screen(Point {}), telescope.aim.scale)
  pen.save()
  pen.transform(scale, 0, 0, scale, origin.x, origin.y)
  pen.line_width = min(1.3 / scale, 0.8)
  for clearing in clearings_shown {
    if not telescope.can_see(clearing.center, clearing.radius) { continue }
    pen.stroke_style = fading(pen, clearing)
    pen.stroke(path_of(clearing.clump))
  }

  pen.restore()
}

fn fading(pen: CanvasRenderingContext2D, clearing: Clearing) -> CanvasGradient {
  center = clearing.center
  ink = pen.create_radial_gradient(center.x, center.y, 0, center.x, center.y, clearing.radius)
  ink.add_color_stop(0, "rgb(190 165 255 / 0.9)")
  ink.add_color_stop(0.5, "rgb(160 130 255 / 0.6)")
  ink.add_color_stop(1, "rgb(130 100 255 / 0)")
  ink
}
