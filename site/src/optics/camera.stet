// The ray tracing, which is built as Wasm for speed. A Camera keeps its own copy of a field's sky,
// so that the galaxies needn't be sent with each picture.
import ../sky/galaxy { Glare }
import ../sky/layout { Layout }
import ../sky/lens { Unbent }
import ../sky/sky { Sky }
import ./exposure { Exposure }

pub unique type Camera { sky: Sky }

export fn load(field_number: Int) -> Camera {
  claim identical(result.sky, Layout.of(field_number).sky)

  Camera { sky: Layout.of(field_number).sky }
}

export fn shoot(camera: Camera, exposure: Exposure, unbent: Unbent?, glare: Glare) -> List<u8> {
  spec lens = if unbent is none { camera.sky.lens } else { camera.sky.lens.after(unbent) }
  claim exposure.is_developed(camera.sky, lens, glare, result, exposure.columns * exposure.rows)

  exposure.develop(camera.sky, camera.sky.lens.after(unbent), glare)
}
