// Small pictures of one part of the sky.
import browser
import ../images/image { Image }
import ../optics/exposure { Exposure }
import ../sky/geometry { Point }
import ../sky/lens { Unbent }
import ../sky/noise { speckle }
import ./graphics
import ./night
import ./plate { Plate }
import ./switches

const side = 112

fn print(canvas: HTMLCanvasElement, exposure: Exposure, unbent: Unbent?) {
  pen = canvas.get_context("2d") else return
  sky = night.field.sky
  pixels = exposure.develop(sky, sky.lens.after(unbent), switches.glare)
  pen.draw_image(Plate.of(exposure, pixels).picture, 0, 0)
}

pub view Photo(center: Point, span: F64, unbent: Unbent? = none) {
  <canvas
    class="photo"
    key="{night.field_number} {center.x} {center.y} {span} {switches.glare.name} {graphics.resets}"
    width={side}
    height={side}
    aria-hidden="true"
    on.mount={print(element, Exposure.around(center, span, side), unbent)}
  ></canvas>
}

// An image that isn't measured gets the closest view.
fn span_of(image: Image) -> F64 { 3.0 + 2.0 * (image.area else 0.0).sqrt() }

// An image, above the lines of its galaxy's spectrum. Gravity bends all colors alike, so twins have
// the same lines, which is how astronomers tell.
pub view Specimen(image: Image) {
  <figure class="specimen">
    <Photo center={image.heart} span={span_of(image)}/>
    <svg class="spectrum" viewBox="0 0 64 12" aria-hidden="true">
      for line in 0..6 {
        x = 2.0 + 10.0 * (F64(line) + speckle(u32.wrap(image.id.galaxy), line, 0))
        <rect x={x} width="1.6" height="12" fill="hsl({280.0 - x * 4.5} 95% 66%)"/>
      }
    </svg>
  </figure>
}
