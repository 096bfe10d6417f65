// Turns part of the sky into pixels, with one ray for each.
import ../sky/galaxy { Glare, Light }
import ../sky/geometry { Point }
import ../sky/lens { Lens }
import ../sky/noise { speckle }
import ../sky/sky { Sky, light_of_sheets }

const night = Light { red: 0.012, green: 0.016, blue: 0.034 }
const grain = 0.022

// `pixel` is the width of a pixel on the sky.
pub data Exposure { corner: Point, pixel: F64, columns: Size, rows: Size }

// A square picture that's `span` across on the sky.
pub fn Exposure.around(center: Point, span: F64, side: Size) -> Exposure {
  corner = center - Point { x: span, y: span } / 2.0
  Exposure { corner, pixel: span / F64(side), columns: side, rows: side }
}

pub fn Exposure.far_corner(self) -> Point {
  @corner + Point { x: F64(@columns), y: F64(@rows) } * @pixel
}

// Four bytes for each pixel, a row at a time, as a canvas takes them.
pub fn Exposure.develop(self, sky: Sky, lens: Lens, glare: Glare = :shown) -> List<u8> {
  claim result.size == @columns * @rows * 4
  claim @is_developed(sky, lens, glare, result, @columns * @rows)

  var pixels = List.filled(@columns * @rows * 4, u8(255))
  for row in 0..@rows {
    for column in 0..@columns {
      invariant @is_developed(sky, lens, glare, pixels, row * @columns + column)

      ray = @corner + Point { x: F64(column) + 0.5, y: F64(row) + 0.5 } * @pixel
      at = (row * @columns + column) * 4
      light = sky.light_along(ray, lens, glare)
      (pixels[at], pixels[at + 1], pixels[at + 2]) = color(light, column, row)
    }
  }

  pixels
}

// Each of the first `count` pixels shows the light along the ray through its middle.
pub spec fn Exposure.is_developed(
  self,
  sky: Sky,
  lens: Lens,
  glare: Glare,
  pixels: [u8],
  count: Int,
) -> Bool {
  count * 4 <= pixels.size and every index in 0..count {
    @shows(
      sky,
      lens,
      glare,
      index,
      (pixels[index * 4], pixels[index * 4 + 1], pixels[index * 4 + 2]),
    )
  }
}

spec fn Exposure.shows(
  self,
  sky: Sky,
  lens: Lens,
  glare: Glare,
  index: Int,
  bytes: (u8, u8, u8),
) -> Bool {
  if @columns == 0 or not (0 <= index < 1 << 56) { return false }
  (column, row) = (index % @columns, index / @columns)
  ray = @corner + Point { x: F64(column) + 0.5, y: F64(row) + 0.5 } * @pixel
  bytes == color(light_of_sheets(sky.galaxies, ray, lens, glare, 3), column, row)
}

fn color(light: Light, column: Int, row: Int) -> (u8, u8, u8) {
  shade = stretch(light) + night
  noise = grain * speckle(0, column, row)
  (byte(shade.red + noise), byte(shade.green + noise), byte(shade.blue + noise))
}

// Lifts faint light and holds back bright light, as astronomers' pictures do. All three colors are
// scaled alike, so that twins keep the same tint.
fn stretch(light: Light) -> Light { light * (1.2 / (0.22 + light.total() / 3.0)) }

fn byte(level: F64) -> u8 { u8((level * 255.0).to_int_clamped(0, 255)) }
