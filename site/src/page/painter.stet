// Paints the view through the telescope.
import browser
import ../hunt/clearing { Clearing }
import ../optics/telescope { Telescope }
import ../sky/geometry { Point }
import ../sky/sky
import ./marks { Marks }
import ./mass_map
import ./plate { Plate }
import ./trial_marks { TrialMarks }

// Everything that the picture depends on.
pub data Scene {
  telescope: Telescope,
  pixel_ratio: F64,
  plates: List<Plate>,
  clearings: List<Clearing>,
  marks: Marks,
  trial: TrialMarks?,  // While there's a trial, it takes the place of the other marks.
  ink: F64,            // How strongly the contours and the marks show, from 0 to 1.
}

pub fn paint(pen: CanvasRenderingContext2D, scene: Scene) {
  fit(pen.canvas, scene.telescope.size * scene.pixel_ratio)
  pen.set_transform(scene.pixel_ratio, 0, 0, scene.pixel_ratio, 0, 0)
  pen.fill_style = "#020308"
  pen.fill_rect(0, 0, scene.telescope.size.x, scene.telescope.size.y)

  pen.save()
  pen.begin_path()
  (corner, size) = on_screen(scene, Point {}, Point { x: sky.width, y: sky.height })
  pen.rect(corner.x, corner.y, size.x, size.y)
  pen.clip()
  for plate in scene.plates { paint_plate(pen, scene, plate) }
  pen.restore()

  pen.global_alpha = scene.ink
  mass_map.paint(pen, scene.telescope, scene.clearings)
  match scene.trial {
    some(trial) => trial_marks.paint(pen, scene.telescope, trial)
    none => marks.paint(pen, scene.telescope, scene.marks)
  }

  pen.global_alpha = 1
}

// Setting a canvas's size is slow, even to what it already is.
fn fit(canvas: HTMLCanvasElement, size: Point) {
  (width, height) = (size.x.round().to_int_clamped(1), size.y.round().to_int_clamped(1))
  if canvas.width != width { canvas.width = width }
  if canvas.height != height { canvas.height = height }
}

fn paint_plate(pen: CanvasRenderingContext2D, scene: Scene, plate: Plate) {
  (corner, size) = on_screen(scene, plate.exposure.corner, plate.exposure.far_corner())
  pen.draw_image(plate.picture, corner.x, corner.y, size.x, size.y)
}

// A rectangle's corner and size, in whole pixels of the device so that tiles meet without a seam.
fn on_screen(scene: Scene, from: Point, to: Point) -> (Point, Point) {
  corner = snapped(scene, from)
  (corner, snapped(scene, to) - corner)
}

fn snapped(scene: Scene, point: Point) -> Point {
  pixel = scene.telescope.to_screen(point) * scene.pixel_ratio
  Point { x: pixel.x.round(), y: pixel.y.round() } / scene.pixel_ratio
}
