import ../hunt/field { Field }
import ../hunt/first_field { twins, whirlpool }
import ../sky/geometry { Point }
import ./fit { first_trial }

test "The Whirlpool's hints correct its shape in turn, and only point toward its strength" {
  field = Field.of(1)
  (sky, challenge, center) = (field.sky, field.challenges[whirlpool], Point { x: 530.9, y: 77.0 })
  var trial = first_trial(challenge)
  expect advise(sky, challenge, edit trial) == :center and trial == Trial(center, 4.0, 0.0, 0.0)
  expect advise(sky, challenge, edit trial) == :flattening
    and trial == Trial(center, 4.0, 0.14, 0.0)
  expect advise(sky, challenge, edit trial) == :direction
    and trial == Trial(center, 4.0, 0.14, 28.0)
  for (strength, advice) in [(4.0, Advice.heavier), (16.0, :lighter), (15.3, :record)] {
    trial.set(:strength, strength)
    expect advise(sky, challenge, edit trial) == advice
      and trial == Trial(center, strength, 0.14, 28.0)
  }
}

test "a trial that fits is left alone, though its shape isn't the true one" {
  field = Field.of(1)
  start = Trial(Point { x: 119.6, y: 233.1 }, 10.2, 0.0, 0.0)
  var trial = copy start
  expect advise(field.sky, field.challenges[twins], edit trial) == :record and trial == start
}

// Does as the hints say, a step of strength at a time.
fn follow_hints(sky: Sky, challenge: Challenge, edit trial: Trial) {
  for _ in 0..234 {
    match advise(sky, challenge, edit trial) {
      :record => return
      :heavier => trial.set_steps(:strength, trial.strength + 1)
      :lighter => trial.set_steps(:strength, trial.strength - 1)
      :center | :flattening | :direction => {}
    }
  }
}

test "following the hints weighs every patch, from the usual start or from either extreme" {
  set_time_limit(120s)
  field = Field.of(each(1, 2, 34, 78, 1059))
  extremes = [Trial(Point {}, 2.0, 0.0, 0.0), Trial(Point { x: 960.0, y: 640.0 }, 25.0, 0.3, 179.0)]
  for challenge in field.challenges {
    for start in [first_trial(challenge), extremes[0], extremes[1]] {
      var trial = copy start
      follow_hints(field.sky, challenge, edit trial)
      expect judge(field.sky, challenge, trial) == :fits
    }
  }
}
