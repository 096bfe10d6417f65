// The ellipse that a mass is drawn as.
import ../sky/lens { Mass }

// With this, an outline has about the shape of the mass's own contours.
const stretch_per_flattening = 1.5

pub fn half_length(mass: Mass) -> F64 {
  mass.strength * (1.0 + stretch_per_flattening * mass.flattening)
}

pub fn half_width(mass: Mass) -> F64 {
  mass.strength * (1.0 - stretch_per_flattening * mass.flattening)
}
