// The size of the dot that a hollow shows.
import ./ground { capacity }

// No point between hollows is more than 4 from the nearest, so full ones merge into solid black.
pub const full_radius = 4.2

// A dot's area is in proportion to its rain.
const radii: List<F64> =
  List.filled_by(capacity + 1, level => full_radius * (F64(level) / F64(capacity)).sqrt())

pub fn radius(level: u8) -> F64 { radii[level] }

pub proof fn area_goes_with_rain(level: u8) {
  claim (
    radius(level) * radius(level) / (full_radius * full_radius) - F64(level) / F64(capacity)
  ).abs() <= 1e-9
}

pub proof fn more_rain_makes_a_larger_dot(less: u8, more: u8) {
  claim radius(0) == 0.0
  claim if less < more { radius(less) < radius(more) }
}
