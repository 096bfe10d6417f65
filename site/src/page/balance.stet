// What the notice shows while a patch is being weighed.
import ../weigh/advice { Advice }
import ../weigh/fit { Fit }
import ../weigh/trial { Setting, weight_of }
import ./night
import ./weighing { Session }

table words_for(advice: Advice?, verdict: Fit, is_recorded: Bool) -> Str {
  some(:record)     | _          | _     => "It fits, so record it."
  some(:center)     | _          | _     => "The hint has moved the center."
  some(:flattening) | _          | _     => "The hint has set the flattening."
  some(:direction)  | _          | _     => "The hint has set the direction."
  some(:heavier)    | _          | _     => "Make it heavier."
  some(:lighter)    | _          | _     => "Make it lighter."
  none              | :fits      | true  => "Recorded. The dashed outline is the true mass."
  none              | :fits      | false => "The trial fits."
  none              | :misplaced | _     => "The dots meet, but the contours put the mass elsewhere."
  none              | :misses    | _     => "Drag the mass and its knobs until each color’s dots meet."
}

pub view Balance(session: Session) {
  live mass = session.trial.mass()
  live dots = fit.dots(night.field.sky, session.challenge, @mass)
  live verdict = fit.judge(night.field.sky, session.challenge, session.trial)
  live weighed = night.weighed(session.challenge)

  <section class="balance" key={session.challenge.clump} aria-labelledby="balance-title">
    <header>
      <h2 id="balance-title">"Weighing {night.name_of(session.challenge)}"</h2>
      <button class="small" autofocus on.click={weighing.end()}>"Close"</button>
    </header>
    <div class="settings">
      for setting in Setting.all {
        <label>
          {setting.label}
          <input
            inputmode="decimal"
            autocomplete="off"
            value={session.trial.text(setting)}
            on.change={weighing.enter(setting, value)}
          />
        </label>
      }
    </div>
    <p class="readings">
      <span>"Miss " <b>{fit.miss_text(@dots)}</b></span>
      <span>
        "Weight " <b>{weight_of(@mass).to_fixed(1)}</b> " trillion suns"
        if @weighed is some(it) { " (truly {weight_of(it.truth).to_fixed(1)})" }
      </span>
    </p>
    <footer>
      <p role="status">{words_for(session.advice, @verdict, @weighed?.trial == session.trial)}</p>
      // It isn't `disabled`, since the Tab or the click that enters the last setting has to reach
      // it.
      <button class="primary" aria-disabled={@verdict != :fits} on.click={weighing.record()}>
        "Record"
      </button>
    </footer>
  </section>
}
