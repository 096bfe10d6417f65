// Shaping a trial mass until it accounts for a solved patch's images.
import page
import ../hunt/challenge { Challenge }
import ../optics/telescope { Aim }
import ../sky/geometry { Point }
import ../weigh/advice { Advice, advise }
import ../weigh/fit
import ../weigh/outline { Grip }
import ../weigh/trial { Setting, Trial }
import ./night
import ./pointing
import ./trial_marks { TrialMarks }

// `advice` is the latest hint, until she changes or records the trial.
pub data Session { challenge: Challenge, trial: Trial, advice: Advice? = none, grip: Grip? = none }

pub var session: Session? = none

pub live marks = @session.map(it => marks_of(it))

fn marks_of(it: Session) -> TrialMarks {
  (sky, mass) = (night.field.sky, it.trial.mass())
  dots = fit.dots(sky, it.challenge, mass).map(dot => (dot, sky.galaxies[dot.galaxy].tint))
  TrialMarks { mass, dots, truth: night.weighed(it.challenge)?.truth }
}

pub fn begin(challenge: Challenge) {
  if @session?.challenge != challenge {
    @session = Session {
      challenge,
      trial: night.saved_trial(challenge) else fit.first_trial(challenge),
    }
  }

  keep_framed(challenge)
}

pub fn end() {
  keep_framed.stop()
  @session = none
}

pub fn enter(setting: Setting, typed: Str) {
  if edit @session is some(it) {
    it.trial.enter(setting, typed)
    it.advice = none
  }
}

// Takes hold of whichever part of the trial is at a pixel, if any is.
pub fn grab(pixel: Point, tolerance: F64) {
  (from, scale) = (pointing.telescope.to_sky(pixel), pointing.telescope.aim.scale)
  if edit @session is some(it)
      and outline.part_at(it.trial.mass(), from, scale, tolerance) is some(part) {
    it.grip = Grip { part, from, start: it.trial }
  }
}

pub fn drag_to(pixel: Point) {
  telescope = pointing.telescope
  if edit @session is some(it) and it.grip is some(grip) {
    grip.drag(edit it.trial, telescope.to_sky(pixel), telescope.aim.scale)
    it.advice = none
  }
}

pub fn release() {
  if edit @session is some(it) { it.grip = none }
}

// Lets go, and puts the trial back as it was before the drag.
pub fn undo_drag() {
  if edit @session is some(it) and it.grip.take() is some(grip) { it.trial = grip.start }
}

pub fn ask_for_hint() {
  if edit @session is some(it) {
    it.advice = advise(night.field.sky, it.challenge, edit it.trial)
  }
}

pub fn record() {
  it = @session else return
  if fit.judge(night.field.sky, it.challenge, it.trial) != :fits { return }
  night.record(it.challenge, it.trial)
  @session = Session { ..it, advice: none }
}

// Frames the patch once the panel is drawn, and again whenever the window changes size.
action keep_framed(challenge: Challenge) {
  restart if running

  await next_draw()
  pointing.fly_to(framing(challenge))
  await pointing.reframe_on_resize(() => framing(challenge))
}

// The images go below the buttons, and above the panel unless that's beside the sky.
fn framing(challenge: Challenge) -> Aim {
  (telescope, clump) = (pointing.telescope, night.clump_of(challenge))
  bar = page.rect(".bar") else panic("the buttons are always drawn")
  panel = page.rect(".notice") else panic("the notice is always drawn")
  bottom = if panel.x < telescope.size.x {
    min(panel.y, telescope.size.y)
  } else {
    telescope.size.y
  }

  telescope.framing_between(
    clump.center,
    outline.room_for(night.field.sky, challenge),
    bar.y + bar.height,
    bottom,
  )
}

// The logbook can lose links, as when the site's storage is cleared.
task end_when_unsolved {
  run while @session is some(it) and not night.logbook.has_solved(it.challenge)

  end()
}
