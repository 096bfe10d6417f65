import math { pi }
import random
import ../hunt/field { Field }
import ../hunt/first_field { cloverleaf, crown, horseshoe, twins, whirlpool }
import ../sky/lens { Clump }
import ./trial { weight_of }

fn trial_at(x: F64, y: F64, strength: F64, flattening: F64 = 0.0, direction: F64 = 0.0) -> Trial {
  Trial(Point { x, y }, strength, flattening, direction)
}

// The miss as it's shown, and the verdict.
fn outcome(field: Field, patch: Size, trial: Trial) -> (Text, Fit) {
  challenge = field.challenges[patch]
  (miss_text(dots(field.sky, challenge, trial.mass())), judge(field.sky, challenge, trial))
}

fn true_weight(field: Field, patch: Size) -> Text {
  weight_of(true_mass(field.sky, field.challenges[patch])).to_fixed(1)
}

test "The Horseshoe's dots meet at a strength of about 11" {
  field = Field.of(1)
  start = first_trial(field.challenges[horseshoe])
  expect start == trial_at(478.9, 322.0, 4.0) and outcome(field, horseshoe, start).0 == "16.4"
  expect dots(field.sky, field.challenges[horseshoe], start.mass())
      .map(dot => "{dot.place.x.to_fixed(1)} {dot.place.y.to_fixed(1)}")
      .sorted()
    == ["470.9 323.4", "487.0 320.3"]

  expect outcome(field, horseshoe, trial_at(480.0, 320.0, 10.9)) == ("1.1", :misses)
  expect outcome(field, horseshoe, trial_at(480.0, 320.0, 11.0)) == ("0.9", :fits)
  expect outcome(field, horseshoe, trial_at(480.0, 320.0, 11.2)) == ("0.5", :fits)
  expect outcome(field, horseshoe, trial_at(480.0, 320.0, 11.8)) == ("0.8", :fits)
  expect true_weight(field, horseshoe) == "32.8"
}

test "The Cloverleaf needs a mass that's flattened the right way" {
  field = Field.of(1)
  expect outcome(field, cloverleaf, trial_at(875.4, 75.5, 10.3)) == ("2.5", :misses)
  for tenths in 20..=250 {
    expect outcome(field, cloverleaf, trial_at(875.4, 75.5, F64(tenths) / 10.0)).1 == :misses
  }

  expect outcome(field, cloverleaf, trial_at(875.4, 75.5, 10.3, 0.24, 31.0)) == ("4.7", :misses)
  expect outcome(field, cloverleaf, trial_at(875.4, 75.5, 10.3, 0.24, 149.0)) == ("0.2", :fits)
  expect true_weight(field, cloverleaf) == "26.3"
}

test "The Twins' dots can meet with the mass in the wrong place" {
  field = Field.of(1)
  expect first_trial(field.challenges[twins]) == trial_at(117.1, 230.9, 4.0)
  expect outcome(field, twins, trial_at(117.1, 230.9, 10.2)) == ("0.2", :misplaced)
  expect outcome(field, twins, trial_at(119.6, 233.1, 10.2)) == ("0.6", :fits)
  expect true_weight(field, twins) == "28.3"
}

test "the clusters have a dot for each asked image of each galaxy" {
  field = Field.of(1)
  start = first_trial(field.challenges[whirlpool])
  expect start == trial_at(529.2, 75.9, 4.0) and outcome(field, whirlpool, start).0 == "26.9"
  expect dots(field.sky, field.challenges[whirlpool], start.mass()).size == 8
  expect outcome(field, whirlpool, trial_at(530.9, 77.0, 15.3, 0.14, 28.0)) == ("0.2", :fits)
  expect true_weight(field, whirlpool) == "58.8"

  other = first_trial(field.challenges[crown])
  expect dots(field.sky, field.challenges[crown], other.mass()).size == 10
  expect outcome(field, crown, other).0 == "25.2"
}

test "the true mass puts every dot exactly on its galaxy's center" {
  field = Field.of(each(1, 34, 78, 1059))
  for challenge in field.challenges {
    for dot in dots(field.sky, challenge, true_mass(field.sky, challenge)) {
      expect dot.place == field.sky.galaxies[dot.galaxy].center
    }
  }
}

// README.md's rule for a dot, step by step. The layout lists each clump's heaviest mass first.
fn slow_dot(sky: Sky, challenge: Challenge, trial: Trial, dot: Dot) -> Point {
  (galaxy, strength) = (sky.galaxies[dot.galaxy], F64(trial.strength) / 10.0)
  stand_in = Mass {
    center: Point { x: F64(trial.x), y: F64(trial.y) } / 10.0,
    strength,
    core: strength / 5.0,
    flattening: F64(trial.flattening) / 100.0,
    axis: Point.heading(F64(trial.direction) * pi / 180.0),
  }

  var clumps = copy sky.lens.clumps
  clumps[challenge.clump] = Clump(stand_in.center, [stand_in] + clumps[challenge.clump].masses[1..])
  off_center = sky.landing(dot.heart, galaxy.depth) - galaxy.center
  dot.heart - Lens { clumps }.bend(dot.heart) * galaxy.depth.lever - off_center
}

test "the dots agree with a slow tracing, for trials of every shape, near and far" {
  field = Field.of(each(1, 2))
  var rng = random.new(7)
  for challenge in field.challenges {
    for distance in [0.0, 1.0, 5.0, 20.0, 60.0, 100.0, 900.0] {
      center = true_mass(field.sky, challenge).center + Point.heading(rng.float() * 7.0) * distance
      trial = Trial(center, rng.float() * 26.0, rng.float() * 0.31, rng.float() * 180.0)
      found = dots(field.sky, challenge, trial.mass())
      expect found.map(dot => dot.heart) == challenge.images().map(image => image.heart)
      expect found.all(
        dot => dot.place.distance_to(slow_dot(field.sky, challenge, trial, dot)) < 1e-9
      )
    }
  }
}

test "the miss is between dots of one galaxy, and is rounded up" {
  (apart, shown) = each((0.0, "0.0"), (0.01, "0.1"), (1.0, "1.0"), (1.000001, "1.1"), (2.5, "2.5"))
  all = [(1, 0.0), (2, 50.0), (1, apart / 2.0), (2, 50.0), (1, apart)].map(((galaxy, x)) => Dot {
    galaxy,
    heart: Point {},
    place: Point { x },
  })

  expect miss(all) == apart and miss_text(all) == shown
}
