// The buttons over the sky, their keys, and the help that lists them.
import icons { Icon }
import extra/zoomable/buttons
import widgets/shortcuts { Command }
import ../optics/telescope { most_scale }
import ./activities
import ./help { Help }
import ./night
import ./pointing
import ./switches
import ./weighing

type Action = hint | toggle_marks | toggle_glare | back_out | help

const commands: List<Command<Action>> = [
  Command { id: :hint, label: "Hint", keys: "h" },
  Command { id: :toggle_marks, label: "Hide or show the marks and contours", keys: "m" },
  Command { id: :toggle_glare, label: "Hide or show the golden galaxies’ glare", keys: "g" },
  Command { id: :back_out, label: "Let go, bend the light back, or stop weighing", keys: "escape" },
  Command { id: :help, label: "Help", keys: "?" },
]

var listener = shortcuts.Listener()
var shows_help = false

pub fn press(event: KeyEvent) {
  if @listener.press(event, commands) is some(command) { run(command) }
}

fn run(command: Action) {
  match command {
    :hint => activities.ask_for_hint()
    :toggle_marks => switches.toggle_marks()
    :toggle_glare => switches.toggle_glare()
    :back_out => activities.back_out()
    :help => @shows_help = true
  }
}

pub view Tools() {
  live scale = pointing.telescope.aim.scale

  <div class="bar">
    <div class="tools">
      <button
        class="hint"
        disabled={night.is_complete and weighing.session is none}
        on.click={run(:hint)}
      >
        <Icon name={icons.lightbulb}/>
        "Hint"
      </button>
      <button on.click={run(:toggle_marks)}>
        <Icon name={if switches.shows_marks { icons.eye_off } else { icons.eye }}/>
        <span class="label">
          if switches.shows_marks { "Hide marks" } else { "Show marks" }
        </span>
      </button>
      <button on.click={run(:toggle_glare)}>
        <Icon name={if switches.glare == :shown { icons.sun_dim } else { icons.sun }}/>
        <span class="label">
          if switches.glare == :shown { "Hide glare" } else { "Show glare" }
        </span>
      </button>
      <button class="icon" aria-label="Help" on.click={run(:help)}>
        <Icon name={icons.circle_question_mark}/>
      </button>
    </div>
    <div class="zoom">
      <buttons.Buttons
        can_zoom_in={@scale < most_scale}
        can_zoom_out={@scale > pointing.telescope.widest().scale}
        on.zoom={pointing.zoom(value)}
      />
    </div>
  </div>
  if @shows_help {
    <Help on.close={@shows_help = false}><shortcuts.Sheet commands={commands}/></Help>
  }
}
