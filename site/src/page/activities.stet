// The stargazer does one thing at a time: she marks images, unbends a patch, or weighs one. Each is
// started from here, and `turn_to` says what that ends.
import ../hunt/challenge { Challenge }
import ../hunt/hint
import ../sky/geometry { Point }
import ./marking
import ./night
import ./pointing
import ./switches
import ./unbending
import ./weighing

type Activity = marking | unbending | weighing

// Ends all the others, and brings back the marks for one that uses them.
fn turn_to(activity: Activity?) {
  if activity != :marking { marking.let_go() }
  if activity != :unbending { unbending.end() }
  if activity != :weighing { weighing.end() }
  if activity is some(:marking | :weighing) { switches.show_marks() }
}

pub fn end_all() { turn_to(none) }

// `tolerance` is how many pixels she may miss by.
pub fn click(pixel: Point, tolerance: F64) {
  if weighing.session is not none { return }

  // The images there aren't where she sees them, so they have to come back first.
  place = pointing.telescope.to_sky(pixel)
  if unbending.alters(place) { return unbending.bend_back() }

  turn_to(:marking)
  marking.pick(place, tolerance)
}

pub fn unbend(challenge: Challenge) {
  turn_to(:unbending)
  unbending.begin(challenge)
}

pub fn weigh(challenge: Challenge) {
  turn_to(:weighing)
  weighing.begin(challenge)
}

pub fn ask_for_hint() {
  if weighing.session is not none {
    turn_to(:weighing)
    weighing.ask_for_hint()
  } else if hint.next(night.field, night.logbook, pointing.telescope, marking.held) is some(next) {
    turn_to(:marking)
    marking.follow(next)
  }
}

// An unbent patch's light glides back, and anything else just ends.
pub fn back_out() {
  if unbending.challenge is none { end_all() } else { unbending.bend_back() }
}
