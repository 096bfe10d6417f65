import ../sky/sky

const sample = Trial(Point { x: 480.0, y: 320.0 }, 11.2, 0.1, 30.0)

fn after_typing(setting: Setting, typed: Str) -> Text {
  var trial = sample
  trial.enter(setting, typed)
  trial.text(setting)
}

test "a typed number goes to the nearest allowed value" {
  (setting, typed, shown) = each(
    (Setting.x, "478.96", "479.0"),
    (Setting.x, "-3", "0.0"),
    (Setting.x, "1e300", "960.0"),
    (Setting.y, " 12.34 ", "12.3"),
    (Setting.y, "641", "640.0"),
    (Setting.strength, "99", "25.0"),
    (Setting.strength, "0", "2.0"),
    (Setting.strength, "10,3", "10.3"),
    (Setting.flattening, ".236", "0.24"),
    (Setting.flattening, "1", "0.30"),
    (Setting.flattening, "-0", "0.00"),
    (Setting.direction, "148.6", "149"),
    (Setting.direction, "200", "179"),
    (Setting.direction, "-10", "0"),
  )

  expect after_typing(setting, typed) == shown
}

test "anything else is ignored" {
  expect after_typing(:strength, each("abc", "", " ", "12abc", "1.2.3", "NaN", "inf", "-"))
    == "11.2"
}

test "every allowed value can be typed just as it's shown" {
  for setting in Setting.all {
    for steps in setting.least..=setting.most {
      var trial = sample
      trial.enter(setting, (F64(steps) / setting.per_unit).to_fixed(setting.places))
      expect trial.steps(setting) == steps and setting.nearest(trial.value(setting)) == steps
    }
  }
}

test "the center can be anywhere in the field" {
  expect Trial(Point { x: 1e9, y: 1e9 }, 4.0, 0.0, 0.0).center()
    == Point { x: sky.width, y: sky.height }
}

test "the direction is clockwise from rightward, and comes round again at 180" {
  expect sample.mass().axis.distance_to(Point { x: 0.866, y: 0.5 }) < 0.001
  (degrees, nearest) =
    each((30.4, 30), (210.4, 30), (-31.0, 149), (179.6, 0), (-0.4, 0), (179.4, 179))
  axis = Point.heading(degrees.to_radians())
  expect Trial.nearest_to(Mass { ..sample.mass(), axis }).direction == nearest
}

test "the weight is the strength squared, over 4, to the nearest tenth" {
  for tenths in 20..=250 {
    rounded = (tenths * tenths + 20) / 40
    mass = Trial(Point {}, F64(tenths) / 10.0, 0.0, 0.0).mass()
    expect weight_of(mass).to_fixed(1) == "{rounded / 10}.{rounded % 10}"
  }
}
