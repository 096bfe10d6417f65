import ../sky/samples { from_middle }

// At 10 pixels to an arcsecond.
fn after_drag(start: Trial, from: Point, to: Point) -> Trial? {
  part = try part_at(start.mass(), from, 10.0, 12.0)
  var trial = copy start
  Grip { part, from, start }.drag(edit trial, to, 10.0)
  trial
}

const round = Trial(from_middle(0.0, 0.0), 10.0, 0.0, 0.0)

test "the inside moves a trial, its edge resizes it, and the sky beyond is left to pan" {
  expect after_drag(round, from_middle(4.0, 4.0), from_middle(6.0, 1.0))
    == Trial(from_middle(2.0, -3.0), 10.0, 0.0, 0.0)
  expect after_drag(round, from_middle(6.3, 8.4), from_middle(9.0, 12.0))
    == Trial(from_middle(0.0, 0.0), 14.5, 0.0, 0.0)
  expect after_drag(round, from_middle(0.0, -12.6), from_middle(0.0, -900.0))
    == Trial(from_middle(0.0, 0.0), 25.0, 0.0, 0.0)
  expect after_drag(round, from_middle(9.0, 9.0), from_middle(0.0, 0.0)) is none
}

test "each knob stays under the pointer, whichever way the trial is turned" {
  start = Trial(from_middle(0.0, 0.0), 10.0, 0.1, each(0.0, 60.0, 170.0))
  goals = [
    (Part.shape, Trial(from_middle(0.0, 0.0), 10.0, 0.24, 149.0)),
    (Part.shape, Trial(from_middle(0.0, 0.0), 10.0, 0.0, 0.0)),
    (Part.strength, Trial(from_middle(0.0, 0.0), 6.3, 0.1, start.value(:direction))),
    (Part.center, Trial(from_middle(-7.1, 2.2), 10.0, 0.1, start.value(:direction))),
  ]
  for (part, goal) in goals {
    for from in knobs(start.mass(), 10.0).filter(knob => knob.part == part) {
      for to in knobs(goal.mass(), 10.0).filter(knob => knob.part == part) {
        expect after_drag(start, from.place, to.place) == goal
      }
    }
  }
}

test "a finger can take each knob of the smallest trial, and taking hold changes nothing" {
  (trial, scale) = (Trial(from_middle(0.0, 0.0), 2.0, 0.3, 179.0), each(0.35, 3.0, 60.0))
  for knob in knobs(trial.mass(), scale) {
    from = knob.place + Point { x: 8.0, y: -8.0 } / scale
    expect part_at(trial.mass(), from, scale, 24.0) == knob.part

    var held = copy trial
    Grip { part: knob.part, from, start: trial }.drag(edit held, from, scale)
    expect held == trial
  }
}
