// Limits how far one observation can sway the beliefs.

import ./vectors { Vector, has_weight }
import ./weight { Weight }

// The most that one observation can favor a state over another that could also have produced it.
pub type SwayLimit = F64 where 1.0 <= it <= F64.max_value()

// Raises each of an observation's likelihoods to at least the largest divided by the limit. That's
// worked out in weights, since it could underflow an F64. A zero isn't raised, or an observation
// that's impossible would be accepted.
pub fn limited(take likelihoods: Vector, limit: SwayLimit?) -> Vector {
  spec given = old likelihoods

  claim result.size == given.size
  claim is_cut_down(result, given, limit)

  // No state is ruled in or out, and none overtakes one that the observation fits as well or
  // better.
  claim every state in 0..given.size { has_weight(result, state) == has_weight(given, state) }
  claim every state in 0..given.size {
    every other in 0..given.size {
      if result[state].is_below(result[other]) { given[state].is_below(given[other]) }
    }
  }

  ratio = limit else return likelihoods
  floor = vectors.largest(likelihoods).divided_by(Weight.of(ratio))
  for edit likelihood in likelihoods {
    if likelihood.is_positive() and likelihood.is_below(floor) { likelihood = floor }
  }

  likelihoods
}

// Whether just the likelihoods that are above 0 but beyond the limit have been raised to it.
pub spec fn is_cut_down(counted: [Weight], given: [Weight], limit: SwayLimit?) -> Bool {
  opaque  // This saves a long search, in each program that imports the package.

  ratio = limit else return identical(counted, given)
  counted.size == given.size and every largest in given {
    if every other in given { not largest.is_below(other) } {
      least = largest.divided_by(Weight.of(ratio))
      every state, likelihood in given {
        is_tiny = likelihood is :positive(_) and likelihood.is_below(least)
        identical(counted[state], if is_tiny { least } else { likelihood })
      }
    }
  }
}
