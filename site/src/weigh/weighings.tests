import ../hunt/field { Field }
import ../hunt/first_field { cloverleaf, horseshoe, ring_center }
import ../hunt/logbook { Link }

fn round_mass(strength: F64) -> Trial { Trial(ring_center, strength, 0.0, 0.0) }

fn all_solved(field: Field) -> Logbook {
  var book = Logbook()
  for family in field.challenges.flat_map(challenge => challenge.families) {
    for second in family.images[1..] { book.enter(Link { first: family.images[0], second }) }
  }

  book
}

test "a trial that fits takes the place of the earlier one, and one that doesn't is refused" {
  field = Field.of(1)
  var saved = Weighings {}
  for (strength, kept) in [(11.2, 11.2), (11.8, 11.8), (10.9, 11.8)] {
    saved.record(1, field.sky, field.challenges[horseshoe], round_mass(strength))
    expect saved.entries.size == 1 and saved.trial_for(1, horseshoe) == round_mass(kept)
  }

  expect saved.trial_for(2, horseshoe) is none and saved.trial_for(1, cloverleaf) is none
}

test "every patch of two fields comes back from JSON as it was weighed, while it's solved" {
  fields = [Field.of(1), Field.of(2)]
  var saved = Weighings {}
  for i, field in fields {
    for challenge in field.challenges {
      saved.record(i + 1, field.sky, challenge, Trial.nearest_to(true_mass(field.sky, challenge)))
    }
  }

  read_back = json.decode<Weighings>(json.encode(saved))
  for i, field in fields {
    for challenge in field.challenges {
      truth = field.sky.lens.clumps[challenge.clump].masses[0]
      expect read_back.weighed(i + 1, field.sky, all_solved(field), challenge)
        == Weighed { trial: Trial.nearest_to(truth), truth }
      expect read_back.weighed(i + 1, field.sky, Logbook(), challenge) is none
    }
  }
}

test "a forged trial doesn't count" {
  field = Field.of(1)
  honest = settings_of(round_mass(11.2))
  forgeries: List<Settings> = [
    Settings { ..honest, strength: 20.0 }, Settings { ..honest, strength: 11.23 },
    Settings { ..honest, flattening: -1.0 }, Settings { ..honest, direction: 180.0 },
    Settings { ..honest, x: 1e308 }, Settings { ..honest, y: F64.nan() },
  ]
  for trial in [honest] + forgeries {
    saved = Weighings { entries: [Weighing { field: 1, clump: horseshoe, trial }] }
    weighed = saved.weighed(1, field.sky, all_solved(field), field.challenges[horseshoe])
    expect (weighed is not none) == (trial == honest)
  }
}
