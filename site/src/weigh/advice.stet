// Hints for a stargazer who's weighing a patch.
import ../hunt/challenge { Challenge }
import ../sky/sky { Sky }
import ./fit { is_fit, judge, true_mass }
import ./trial { Trial }

// The middle three say which setting was corrected.
pub type Advice = record | center | flattening | direction | heavier | lighter

// Corrects one setting if need be, but never the strength, which would give the weight away.
pub fn advise(sky: Sky, challenge: Challenge, edit trial: Trial) -> Advice {
  claim (result == :record) == is_fit(sky, challenge, old trial)
  claim if result == :record { trial == old trial }
  claim trial.strength == old trial.strength

  // Doing as it says always gets nearer to the best trial, so the hints never go round in circles.
  spec best = Trial.nearest_to(true_mass(sky, challenge))
  claim result == :record or old trial == best or gets_nearer(result, old trial, trial, best)

  if judge(sky, challenge, trial) == :fits { return :record }
  lead_toward(Trial.nearest_to(true_mass(sky, challenge)), edit trial)
}

fn lead_toward(best: Trial, edit trial: Trial) -> Advice {
  if (trial.x, trial.y) != (best.x, best.y) {
    trial.set_steps(:x, best.x)
    trial.set_steps(:y, best.y)
    return :center
  }

  if trial.flattening != best.flattening {
    trial.set_steps(:flattening, best.flattening)
    return :flattening
  }

  if trial.direction != best.direction {
    trial.set_steps(:direction, best.direction)
    return :direction
  }

  if trial.strength < best.strength { :heavier } else { :lighter }
}

// It corrects just the first setting that's wrong, or else says which way the strength lies.
spec fn gets_nearer(advice: Advice, before: Trial, after: Trial, best: Trial) -> Bool {
  is_centered = before.x == best.x and before.y == best.y
  is_flattened = is_centered and before.flattening == best.flattening
  is_shaped = is_flattened and before.direction == best.direction
  shape = (after.x, after.y, after.flattening, after.direction)
  match advice {
    :record => false
    :center => not is_centered and shape == (best.x, best.y, before.flattening, before.direction)
    :flattening => is_centered
      and not is_flattened
      and shape == (best.x, best.y, best.flattening, before.direction)
    :direction =>
      is_flattened and not is_shaped and shape == (best.x, best.y, best.flattening, best.direction)
    :heavier => is_shaped and after == before and before.strength < best.strength
    :lighter => is_shaped and after == before and before.strength > best.strength
  }
}
