// The sky is developed in square tiles, like a map's, so that panning can reuse them.
import ../sky/galaxy { Galaxy, halo }
import ../sky/geometry { Point }
import ../sky/lens { Clump }
import ../sky/sky
import ./exposure { Exposure }
import ./telescope { Telescope }

const side = 256

// A worker can trace this many rays in about a twentieth of a second.
const draft_pixels = 180000.0

// At level 0 a pixel is an arcsecond across, and each level above has twice the detail.
pub data Tile { level: Int, column: Int, row: Int }

fn span(level: Int) -> F64 { F64(side).ldexp(-level) }

pub fn Tile.exposure(self) -> Exposure {
  corner = Point { x: F64(@column), y: F64(@row) } * span(@level)
  Exposure { corner, pixel: span(@level) / F64(side), columns: side, rows: side }
}

// Whether a clump might bend any of its rays.
pub fn Tile.touches(self, clump: Clump) -> Bool { @is_near(clump.center, clump.reach) }

// Whether it might have any light of a galaxy that's in front of the masses.
pub fn Tile.is_lit_by(self, galaxy: Galaxy) -> Bool {
  @is_near(galaxy.center, galaxy.radius * halo)
}

fn Tile.is_near(self, place: Point, reach: F64) -> Bool {
  middle = Point { x: F64(@column) + 0.5, y: F64(@row) + 0.5 } * span(@level)
  offset = place - middle
  max(offset.x.abs(), offset.y.abs()) < reach + span(@level) / 2.0
}

// The level whose pixels are about the size of the screen's. Level 0 is only ever a stand-in, since
// its rays would miss the smallest galaxies.
pub fn level_for(telescope: Telescope, pixel_ratio: F64) -> Int {
  ((telescope.aim.scale * pixel_ratio).log2() - 0.35).ceil().to_int_clamped(1, 7)
}

// The tiles of one level that are in view, beginning with those nearest to the middle.
pub fn in_view(telescope: Telescope, level: Int) -> List<Tile> {
  (first, last) = (telescope.to_sky(Point {}), telescope.to_sky(telescope.size))
  var tiles = List<Tile>()
  for row in index_of(first.y, level, sky.height)..=index_of(last.y, level, sky.height) {
    for column in index_of(first.x, level, sky.width)..=index_of(last.x, level, sky.width) {
      tiles.push(Tile { level, column, row })
    }
  }

  middle = telescope.aim.center / span(level) - Point { x: 0.5, y: 0.5 }
  tiles.sorted_by(tile => middle.distance_to(Point { x: F64(tile.column), y: F64(tile.row) }))
}

fn index_of(position: F64, level: Int, limit: F64) -> Int {
  (position.clamp(0.0, limit - 0.001) / span(level)).to_int_clamped()
}

// The tiles to draw, from the bottom up. Coarser ones show through until the sharp ones are ready.
pub fn layers(telescope: Telescope, level: Int) -> List<Tile> {
  List.filled_by(level + 1, each_level => in_view(telescope, each_level)).flat_map(tiles => tiles)
}

// The tiles to develop, in order. A few coarse ones come first, so that the view fills quickly, and
// a rough picture of the whole field comes last, so that a flight never crosses blank sky.
pub fn wanted(telescope: Telescope, level: Int) -> List<Tile> {
  whole_field = Telescope { ..telescope, aim: telescope.widest() }
  in_view(telescope, max(level - 2, 0)) + in_view(telescope, level) + in_view(whole_field, 0)
}

// One quick picture of as much of a clump's reach as is in view.
pub fn draft_of(clump: Clump, telescope: Telescope) -> Exposure? {
  (first, last) = (telescope.to_sky(Point {}), telescope.to_sky(telescope.size))
  (center, reach) = (clump.center, clump.reach)
  corner = Point { x: max(first.x, center.x - reach), y: max(first.y, center.y - reach) }
  size = Point { x: min(last.x, center.x + reach), y: min(last.y, center.y + reach) } - corner
  if size.x <= 0.0 or size.y <= 0.0 { return none }

  pixel = max((size.x * size.y / draft_pixels).sqrt(), 1.0 / telescope.aim.scale)
  columns = (size.x / pixel).ceil().to_int_clamped(1, 9999)
  rows = (size.y / pixel).ceil().to_int_clamped(1, 9999)
  Exposure { corner, pixel, columns, rows }
}
