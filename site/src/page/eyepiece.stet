// The canvas that shows the sky, and takes the stargazer's gestures.
import browser
import extra/gestures
import ../sky/geometry { Point }
import ./activities
import ./darkroom
import ./graphics
import ./marking
import ./marks { Marks }
import ./mass_map
import ./night
import ./painter { Scene }
import ./pointing
import ./switches
import ./unbending
import ./weighing

live scene = Scene {
  telescope: pointing.telescope,
  pixel_ratio: pointing.pixel_ratio,
  plates: darkroom.in_view,
  clearings: mass_map.shown,
  marks: Marks {
    links: night.logbook.links,
    refused: if marking.outcome is :strangers(link) { some(link) } else { none },
    held: marking.held,
    hinted: if marking.outcome is :pointed_out(image) { some(image) } else { none },
  },
  trial: weighing.marks,
  ink: if switches.shows_marks { max(1.0 - 4.0 * unbending.share, 0.0) } else { 0.0 },
}

// How many pixels each way of pointing may miss by.
const mouse_tolerance = 12.0
const finger_tolerance = 24.0

fn pixel_of(event: PointerEvent) -> Point { Point { x: event.x, y: event.y } }

fn tolerance_of(event: PointerEvent) -> F64 {
  if event.touch { finger_tolerance } else { mouse_tolerance }
}

fn measure(canvas: HTMLCanvasElement) {
  size = Point { x: F64(max(canvas.client_width, 1)), y: F64(max(canvas.client_height, 1)) }
  pointing.resize(size, window.device_pixel_ratio)
}

// Paints whenever the scene changes, but at most once a frame.
fn keep_painted(canvas: HTMLCanvasElement) {
  pen = canvas.get_context("2d", alpha: false) else return
  measure(canvas)
  ResizeObserver(_ => measure(canvas)).observe(canvas)
  graphics.watch(canvas)
  loop {
    painted = @scene
    painter.paint(pen, painted)
    _ = await Window.next_frame()
    await until @scene != painted
  }
}

pub view Eyepiece() {
  var pointers = gestures.Pointers.new()

  // A second finger makes a pinch, even if the first came down on the trial.
  fn press(event: PointerEvent) {
    @pointers.press(event)
    if @pointers.count() > 1 {
      weighing.undo_drag()
    } else if switches.shows_marks {
      weighing.grab(pixel_of(event), tolerance_of(event))
    }
  }

  // The trial follows from the first pixel, where the sky waits to be sure that it isn't a tap.
  fn move(event: PointerEvent) {
    motion = @pointers.move(event)
    if weighing.session?.grip is not none {
      weighing.drag_to(pixel_of(event))
    } else if motion is some(it) {
      pointing.follow(it)
    }
  }

  // A browser follows a tap with a click on whatever is there by then, which may be a new button.
  // So `on.touchend` prevents that, and this moves the focus as the click would have.
  fn lift(event: PointerEvent) {
    weighing.release()
    if not @pointers.lift(event) { return }
    document.element("canvas#sky").focus(focus_visible: false)
    activities.click(pixel_of(event), tolerance_of(event))
  }

  fn cancel(event: PointerEvent) {
    weighing.release()
    @pointers.cancel(event)
  }

  <canvas
    id="sky"
    class.weighing={weighing.session is not none}
    role="application"
    tabindex="0"
    aria-label="The sky"
    aria-busy={darkroom.is_busy or pointing.fly_to.running or unbending.is_moving}
    on.mount={await keep_painted(element)}
    on.pointerdown={if event.button == 0 { press(event) }}
    on.pointermove={move(event)}
    on.pointerup={lift(event)}
    on.touchend.prevent={}
    on.pointercancel={cancel(event)}
    on.keydown={pointing.steer(event)}
    on.keydown.enter={activities.click(pointing.telescope.size / 2.0, finger_tolerance)}
    on.wheel.prevent={pointing.follow(gestures.wheel(event, always_zooms: true))}
  ></canvas>
  <div class="crosshair"></div>
}
