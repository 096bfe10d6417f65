// The trial mass, which the stargazer shapes to stand in for a patch's heaviest one.
import ../sky/geometry { Point }
import ../sky/lens { Mass }

// A setting is a whole number of steps from `least` to `most`, and `per_unit` of them make 1.
pub table Setting | label: Str   | per_unit: F64 | places: Size | least: Int | most: Int {
  x               | "Center x"   | 10.0          | 1            | 0          | 9600
  y               | "Center y"   | 10.0          | 1            | 0          | 6400
  strength        | "Strength"   | 10.0          | 1            | 20         | 250
  flattening      | "Flattening" | 100.0         | 2            | 0          | 30
  direction       | "Direction"  | 1.0           | 0            | 0          | 179
}

// The allowed number of steps that's nearest to a value.
pub fn Setting.nearest(self, value: F64) -> Int {
  claim @least <= result <= @most

  (value * @per_unit).round().to_int_clamped(@least, @most)
}

// Each of these is in its setting's steps.
pub type Trial {
  pub readonly x: Int,
  pub readonly y: Int,
  pub readonly strength: Int,
  pub readonly flattening: Int,
  pub readonly direction: Int,
}
  // Whatever is typed, dragged or found in storage, a trial has only allowed values.
  claim 0 <= @x <= 9600 and 0 <= @y <= 6400 and 20 <= @strength <= 250
  claim 0 <= @flattening <= 30 and 0 <= @direction <= 179

// The nearest Trial to these numbers, whatever they are.
pub fn Trial.new(center: Point, strength: F64, flattening: F64, direction: F64) -> Trial {
  Trial {
    x: Setting.x.nearest(center.x),
    y: Setting.y.nearest(center.y),
    strength: Setting.strength.nearest(strength),
    flattening: Setting.flattening.nearest(flattening),
    direction: Setting.direction.nearest(direction),
  }
}

pub fn Trial.nearest_to(mass: Mass) -> Trial {
  Trial(mass.center, mass.strength, mass.flattening, direction_of(mass.axis))
}

// In whole degrees. An axis has no head or tail, so one that's nearest to 180 is at 0.
pub fn direction_of(axis: Point) -> F64 {
  axis.y.atan2(axis.x).to_degrees().round().floor_mod(180.0)
}

pub fn Trial.steps(self, setting: Setting) -> Int {
  match setting {
    :x => @x
    :y => @y
    :strength => @strength
    :flattening => @flattening
    :direction => @direction
  }
}

pub fn Trial.value(self, setting: Setting) -> F64 {
  claim setting.nearest(result) == @steps(setting)

  F64(@steps(setting)) / setting.per_unit
}

pub fn Trial.text(self, setting: Setting) -> Text { @value(setting).to_fixed(setting.places) }

pub fn Trial.set(edit self, setting: Setting, value: F64) {
  @set_steps(setting, setting.nearest(value))
}

pub fn Trial.set_steps(edit self, setting: Setting, steps: Int) {
  require setting.least <= steps <= setting.most

  claim @steps(setting) == steps
  claim every other: Setting { other == setting or @steps(other) == old @steps(other) }

  match setting {
    :x => @x = steps
    :y => @y = steps
    :strength => @strength = steps
    :flattening => @flattening = steps
    :direction => @direction = steps
  }
}

// Anything but a number is ignored. Some phones' keypads have only a comma for the decimal point.
pub fn Trial.enter(edit self, setting: Setting, typed: Str) {
  if typed.trim().replace(",", ".").to_float() is some(value) { @set(setting, value) }
}

pub fn Trial.center(self) -> Point { Point { x: @value(:x), y: @value(:y) } }

pub fn Trial.mass(self) -> Mass {
  Mass {
    center: @center(),
    strength: @value(:strength),
    core: @value(:strength) * 0.2,
    flattening: @value(:flattening),
    axis: Point.heading(@value(:direction).to_radians()),
  }
}

// In trillions of suns.
pub fn weight_of(mass: Mass) -> F64 { mass.strength * mass.strength / 4.0 }
