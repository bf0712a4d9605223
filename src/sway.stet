// Limits how far one observation can sway the beliefs.

import ./vectors { Vector }
import ./weight { Weight }

// The most that one observation can favor a state over another that could also have produced it.
pub type SwayLimit = F64 where 1.0 <= it <= F64.max_value()

// Raises each of an observation's likelihoods to at least the largest divided by the limit. That's
// worked out in weights, since it could underflow an F64. A zero isn't raised, or an observation
// that's impossible would be accepted.
pub fn limited(take likelihoods: Vector, limit: SwayLimit?) -> Vector {
  ratio = limit else return likelihoods
  floor = vectors.largest(likelihoods).divided_by(Weight.of(ratio))
  for edit likelihood in likelihoods {
    if likelihood.is_positive() and likelihood.is_below(floor) { likelihood = floor }
  }

  likelihoods
}
