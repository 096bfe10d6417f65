import browser
import ../optics/exposure { Exposure }

// A developed picture, and the part of the sky that it shows.
pub data Plate { exposure: Exposure, picture: OffscreenCanvas }

pub fn Plate.of(exposure: Exposure, pixels: [u8]) -> Plate {
  picture = OffscreenCanvas(exposure.columns, exposure.rows)
  pen = picture.get_context("2d") else panic("a new canvas has a 2D context")
  image = pen.create_image_data(exposure.columns, exposure.rows)
  image.data.update((edit bytes) => bytes.copy_from(pixels))
  pen.put_image_data(image, 0, 0)
  Plate { exposure, picture }
}
