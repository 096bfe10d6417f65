// A browser can reset its graphics, as when a driver crashes, and that wipes every canvas.
import browser

// The canvas usually comes back in half a second.
const patience = 3s

// Whatever keeps a picture has to make it again when this changes.
pub var resets = 0

var is_lost = false
pub var has_failed = false

pub fn watch(canvas: HTMLCanvasElement) {
  canvas.on_contextlost(_ => @is_lost = true)
  canvas.on_contextrestored(_ => {
    (@is_lost, @has_failed) = (false, false)
    @resets += 1
  })
}

task give_up {
  run while @is_lost

  await sleep(patience)
  @has_failed = true
}
