// Where the telescope points, and the gestures that move it.
import extra/gestures { Motion }
import ../optics/telescope { Aim, Telescope }
import ../sky/geometry { Point }
import ../sky/lens { Clump }
import ../sky/sky
import ./animation

// The first view is a little to one side of a ring, so that there's something to notice.
const first_aim = Aim(Point { x: sky.width / 2.0 - 14.0, y: sky.height / 2.0 + 6.0 }, 6.0)

// On the smallest phones, the notice and a hint's circle take up this many pixels.
const least_margin = 160.0

const usual_flight = 1100ms

var aim = first_aim
var size = Point { x: 1.0, y: 1.0 }
pub var pixel_ratio = 1.0

// Where the latest flight ends, if it's a zoom.
var zooming_to: Aim? = none

pub live telescope = Telescope { aim: @aim, size: @size }

pub fn resize(new_size: Point, device_ratio: F64) {
  @size = new_size
  @pixel_ratio = min(device_ratio, 2.0)  // More would cost many rays, and show nothing new.
}

pub fn start_over() {
  fly_to.stop()
  @aim = first_aim
}

// A gesture takes over from any flight.
pub fn follow(motion: Motion) {
  fly_to.stop()
  to = Point { x: motion.x, y: motion.y }
  @aim = @telescope.dragged(to - Point { x: motion.dx, y: motion.dy }, to, motion.scale)
}

// A factor of 0 shows the whole field. A zoom that's under way is finished first, or a held key
// would keep starting over.
pub fn zoom(factor: F64) {
  if fly_to.running and @zooming_to is some(unfinished) { @aim = unfinished }

  middle = @size / 2.0
  goal = if factor == 0.0 {
    @telescope.widest()
  } else {
    @telescope.dragged(middle, middle, factor)
  }

  fly_to(goal, time: 300ms)
  @zooming_to = goal
}

pub fn visit(clump: Clump) { fly_to(@telescope.framing_clump(clump)) }

// Moves to a place if it's near an edge, where the notice or a button may be over it.
pub fn bring_clear(place: Point) {
  margin = max(0.25 * min(@size.x, @size.y), least_margin)
  if not @telescope.can_see(place, -margin / @aim.scale) {
    fly_to(Aim(place, @aim.scale), time: 500ms)
  }
}

pub action fly_to(destination: Aim, time: Duration = usual_flight) {
  restart if running

  @zooming_to = none
  start = @telescope
  await animation.play(time, share => @aim = start.on_the_way(destination, share))
}

// Flies to a new framing whenever the window changes size, for as long as it's awaited.
pub fn reframe_on_resize(framing: fn() -> Aim, time: Duration = usual_flight) {
  loop {
    framed = @size
    await until @size != framed
    fly_to(framing(), time: time)
  }
}

// The arrows take shorter steps than they would on a map, since they have to land on an arc.
pub fn steer(event: KeyEvent) {
  motion = gestures.key(event, @size.x, @size.y) else return
  event.prevent_default()
  if motion.scale != 1.0 { return zoom(motion.scale) }

  step = if event.shift { 10.0 } else { 40.0 }
  follow(Motion { ..motion, dx: motion.dx.sign() * step, dy: motion.dy.sign() * step })
}
