// Where the telescope points, and the gestures that move it.
import extra/gestures { Motion }
import ../optics/telescope { Aim, Telescope }
import ../sky/geometry { Point }
import ../sky/sky

// The first view is a little to one side of a ring, so that there's something to notice.
const first_aim = Aim(Point { x: sky.width / 2.0 - 14.0, y: sky.height / 2.0 + 6.0 }, 6.0)

var aim = first_aim
var size = Point { x: 1.0, y: 1.0 }
pub var pixel_ratio = 1.0

pub live telescope = Telescope { aim: @aim, size: @size }

pub fn resize(new_size: Point, device_ratio: F64) {
  @size = new_size
  @pixel_ratio = min(device_ratio, 2.0)  // More would cost many rays, and show nothing new.
}

pub fn follow(motion: Motion) {
  to = Point { x: motion.x, y: motion.y }
  @aim = @telescope.dragged(to - Point { x: motion.dx, y: motion.dy }, to, motion.scale)
}

pub fn zoom(factor: F64) {
  follow(Motion { x: @size.x / 2.0, y: @size.y / 2.0, scale: factor })
}
