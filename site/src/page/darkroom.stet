// Develops the tiles that are in view, in workers, and keeps them for a while.
import browser
import worker
import ../optics/camera
import ../optics/exposure { Exposure }
import ../optics/tiles { Tile }
import ./night
import ./pointing

// Each takes a quarter of a megabyte.
const most_plates = 400

// A developed picture, and the part of the sky that it shows.
pub data Plate { exposure: Exposure, picture: OffscreenCanvas }

var plates = Map<Tile, Plate>()
var in_progress = Set<Tile>()

live level = tiles.level_for(pointing.telescope, pointing.pixel_ratio)
live wanted = tiles.wanted(pointing.telescope, @level)
live layers = tiles.layers(pointing.telescope, @level)
live next_tile = @wanted.first_where(tile => not @plates.has(tile) and not @in_progress.has(tile))

// What there is to draw, from the bottom up.
pub live in_view = @layers.filter_map(tile => @plates.get(tile))
pub live is_busy = @wanted.any(tile => not @plates.has(tile))

pub fn Plate.of(exposure: Exposure, pixels: [u8]) -> Plate {
  picture = OffscreenCanvas(exposure.columns, exposure.rows)
  pen = picture.get_context("2d") else panic("a new canvas has a 2D context")
  image = pen.create_image_data(exposure.columns, exposure.rows)
  image.data.update((edit bytes) => bytes.copy_from(pixels))
  pen.put_image_data(image, 0, 0)
  Plate { exposure, picture }
}

task develop_tiles {
  restart on night.field_number

  @plates = Map()
  @in_progress = Set()
  await all(() => await work(), () => await work(), () => await work())
}

fn work() {
  number = night.field_number
  var helper = await worker.keep(() => camera.load(number)) else return
  loop {
    await until @next_tile is not none
    tile = @next_tile else continue
    @in_progress.add(tile)
    exposure = tile.exposure()
    pixels = await helper.run(loaded => camera.shoot(loaded, exposure))
    @in_progress.swap_remove(tile)
    keep(tile, Plate.of(exposure, pixels))
  }
}

fn keep(tile: Tile, take plate: Plate) {
  if @plates.size >= most_plates {
    shown = Set.of(@layers)
    @plates.retain((other, _) => shown.has(other))
  }

  @plates[tile] = plate
}
