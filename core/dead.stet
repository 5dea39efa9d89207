// Keeps dead samples, such as a detector's dead pixels, from doing harm.

import ./envelope

// One of the values, or if its sample is dead, what its live neighbors put in its place.
pub fn bridged(positions: [F64], values: [F64], is_dead: [Bool], at: Size) -> F64 {
  require at < positions.size, values.size == positions.size, is_dead.size == positions.size

  if not is_dead[at] { return values[at] }
  match (is_dead.get(at - 1) == some(false), is_dead.get(at + 1) == some(false)) {
    (true, true) => envelope.on_chord(positions, values, at - 1, at + 1, at)
    (true, false) => values[at - 1]
    (false, true) => values[at + 1]
    (false, false) => 0.0
  }
}
