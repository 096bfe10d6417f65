// Develops the pictures that the view needs, in workers, and keeps them for a while.
//
// The sky comes in tiles. While a patch is being unbent they'd arrive at different moments and tear
// it, so it's covered by one rough draft, and gets tiles of its own once it has come to rest.
import worker
import ../optics/camera { Camera }
import ../optics/exposure { Exposure }
import ../optics/tiles { Tile }
import ../sky/galaxy { Glare }
import ../sky/lens { Unbent }
import ./graphics
import ./night
import ./plate { Plate }
import ./pointing
import ./switches
import ./unbending

// Each takes a quarter of a megabyte.
const most_plates = 400

// A tile as it is, or with a share of one clump's mass taken away, or without its glare.
data Order { tile: Tile, unbent: Unbent? = none, glare: Glare }

// What a draft is to show.
data Sketch { exposure: Exposure, unbent: Unbent, glare: Glare }

var plates = Map<Order, Plate>()
var in_progress = Set<Order>()

pub var has_failed = false

var draft: Plate? = none
var last_sketch: Sketch? = none
var drafts_begun = 0
var newest_draft = 0

// The unbending, once it has stayed the same for a moment.
var at_rest: Unbent? = none

live lanterns = night.field.sky.galaxies.filter(galaxy => galaxy.lantern_of is not none)

live level = tiles.level_for(pointing.telescope, pointing.pixel_ratio)
live needed = tiles.wanted(pointing.telescope, @level)
live layers = tiles.layers(pointing.telescope, @level)

live wanted = unbent_orders(@needed) + plain_orders(@needed)
live next_order = @wanted.first_where(it => not @plates.has(it) and not @in_progress.has(it))
live sketch = sketch_of_patch()

// What there is to draw, from the bottom up.
pub live in_view = developed(stand_ins(@layers))
  + developed(plain_orders(@layers))
  + [@draft].filter_map(it => it)
  + developed(unbent_orders(@layers))

pub live is_busy = @wanted.any(it => not @plates.has(it)) or (@at_rest != unbending.unbent)

fn developed(orders: [Order]) -> List<Plate> { orders.filter_map(order => @plates.get(order)) }

fn has_glare(tile: Tile) -> Bool { @lanterns.any(galaxy => tile.is_lit_by(galaxy)) }

// Most tiles have no glare to hide, so one plate does for both ways.
fn order_for(tile: Tile, unbent: Unbent? = none) -> Order {
  Order { tile, unbent, glare: if has_glare(tile) { switches.glare } else { :shown } }
}

fn plain_orders(some_tiles: [Tile]) -> List<Order> { some_tiles.map(tile => order_for(tile)) }

// The tiles from before the glare was switched, so that there are no holes until the new ones come.
fn stand_ins(some_tiles: [Tile]) -> List<Order> {
  some_tiles
    .filter(tile => has_glare(tile))
    .map(tile => Order { tile, glare: switches.glare.opposite() })
}

// These cover the whole view, since a coarse tile that touches the patch reaches far beyond it, and
// sharper ones have to go over it there too.
fn unbent_orders(some_tiles: [Tile]) -> List<Order> {
  clump = unbending.clump else return []
  if @at_rest is none { return [] }
  some_tiles.map(tile => order_for(tile, unbent: if tile.touches(clump) { @at_rest } else { none }))
}

fn sketch_of_patch() -> Sketch? {
  exposure = try tiles.draft_of(try unbending.clump, pointing.telescope)
  Sketch { exposure, unbent: try unbending.unbent, glare: switches.glare }
}

task await_rest {
  restart on unbending.unbent

  @at_rest = none
  if unbending.unbent is none {
    (@draft, @last_sketch, @newest_draft) = (none, none, @drafts_begun)
    return
  }

  await sleep(150ms)
  @at_rest = unbending.unbent
}

task discard_wiped {
  restart on graphics.resets

  (@plates, @draft, @last_sketch) = (Map(), none, none)
}

task develop {
  restart on night.field_number

  @plates = Map()
  @in_progress = Set()
  @has_failed = false
  await all(() => await work(), () => await work(), () => await work())
  @has_failed = true
}

// This only returns if its worker couldn't be loaded.
fn work() {
  number = night.field_number
  var helper = await worker.keep(() => camera.load(number)) else return
  loop {
    await until @next_order is not none or (@sketch is not none and @sketch != @last_sketch)
    if @sketch is some(sketch) and @sketch != @last_sketch {
      await develop_draft(edit helper, sketch)
    } else if @next_order is some(order) {
      await develop_tile(edit helper, order)
    }
  }
}

fn shoot(
  edit helper: worker.Kept<Camera>,
  exposure: Exposure,
  unbent: Unbent?,
  glare: Glare,
) -> Plate {
  Plate.of(exposure, await helper.run(loaded => camera.shoot(loaded, exposure, unbent, glare)))
}

fn develop_draft(edit helper: worker.Kept<Camera>, sketch: Sketch) {
  @last_sketch = sketch
  @drafts_begun += 1
  number = @drafts_begun
  plate = await shoot(edit helper, sketch.exposure, sketch.unbent, sketch.glare)

  // Another worker may have overtaken this one.
  if number > @newest_draft { (@draft, @newest_draft) = (plate, number) }
}

fn develop_tile(edit helper: worker.Kept<Camera>, order: Order) {
  @in_progress.add(order)
  plate = await shoot(edit helper, order.tile.exposure(), order.unbent, order.glare)
  @in_progress.swap_remove(order)

  if @plates.size >= most_plates {
    in_use = Set.of(@wanted + plain_orders(@layers) + unbent_orders(@layers))
    @plates.retain((other, _) => in_use.has(other))
  }

  @plates[order] = plate
}
