// Hints for a stargazer who's weighing a patch.
import ../hunt/challenge { Challenge }
import ../sky/sky { Sky }
import ./fit { is_fit, judge, true_mass }
import ./trial { Trial }

// The middle three say which setting was corrected.
pub type Advice = record | center | flattening | direction | heavier | lighter

// Corrects one setting if need be, but never the strength, which would give the weight away.
pub fn advise(sky: Sky, patch: Challenge, edit trial: Trial) -> Advice {
  claim (result == :record) == is_fit(sky, patch, old trial)
  claim if result == :record { trial == old trial }
  claim trial.strength == old trial.strength

  if judge(sky, patch, trial) == :fits { return :record }
  lead_toward(Trial.nearest_to(true_mass(sky, patch)), edit trial)
}

fn lead_toward(best: Trial, edit trial: Trial) -> Advice {
  if (trial.x, trial.y) != (best.x, best.y) {
    trial.set_steps(:x, best.x)
    trial.set_steps(:y, best.y)
    return :center
  }

  if trial.flattening != best.flattening {
    trial.set_steps(:flattening, best.flattening)
    return :flattening
  }

  if trial.direction != best.direction {
    trial.set_steps(:direction, best.direction)
    return :direction
  }

  if trial.strength < best.strength { :heavier } else { :lighter }
}
