// Turns part of the sky into pixels, with one ray for each.
import ../sky/galaxy { Light }
import ../sky/geometry { Point }
import ../sky/lens { Lens }
import ../sky/noise { speckle }
import ../sky/sky { Sky }

const night = Light { red: 0.012, green: 0.016, blue: 0.034 }
const grain = 0.022

// `pixel` is the width of a pixel on the sky.
pub data Exposure { corner: Point, pixel: F64, columns: Size, rows: Size }

// A square picture that's `span` across on the sky.
pub fn Exposure.around(center: Point, span: F64, side: Size) -> Exposure {
  corner = center - Point { x: span, y: span } / 2.0
  Exposure { corner, pixel: span / F64(side), columns: side, rows: side }
}

pub fn Exposure.far_corner(self) -> Point {
  @corner + Point { x: F64(@columns), y: F64(@rows) } * @pixel
}

// Four bytes for each pixel, a row at a time, as a canvas takes them.
pub fn Exposure.develop(self, sky: Sky, lens: Lens) -> List<u8> {
  var pixels = List.filled(@columns * @rows * 4, u8(255))
  for row in 0..@rows {
    for column in 0..@columns {
      ray = @corner + Point { x: F64(column) + 0.5, y: F64(row) + 0.5 } * @pixel
      color = stretch(sky.light_along(ray, lens)) + night
      at = (row * @columns + column) * 4
      noise = grain * speckle(0, column, row)
      pixels[at] = byte(color.red + noise)
      pixels[at + 1] = byte(color.green + noise)
      pixels[at + 2] = byte(color.blue + noise)
    }
  }

  pixels
}

// Lifts faint light and holds back bright light, as astronomers' pictures do. All three colors are
// scaled alike, so that twins keep the same tint.
fn stretch(light: Light) -> Light { light * (1.2 / (0.22 + light.total() / 3.0)) }

fn byte(level: F64) -> u8 { u8((level * 255.0).to_int_clamped(0, 255)) }
