// Carries beliefs across a gap of silent ticks, in time that grows with the logarithm of the gap.

import ./vectors { Matrix, Vector }
import ./weight { Weight }

// What happens in a number of ticks. chances[from][to] is the chance of ending in `to`.
type Leap { ticks: Int, chances: Matrix } where ticks >= 1

// The leaps are of 1, 2, 4 and so on ticks.
pub type Chain { leaps: List<Leap> } where leaps.size >= 1

// Takes the chances for one tick, with a row for each state that a tick can start in.
pub fn Chain.new(take chances: Matrix) -> Chain { Chain { leaps: [Leap { ticks: 1, chances }] } }

// Adds the leaps that make a gap of this size quick to cross. A gap that wasn't prepared for takes
// more leaps, and gets the same answer.
pub fn Chain.prepare(edit self, gap: Int) {
  while @leaps[@leaps.size - 1].ticks <= gap / 2 { @leaps.push(@leaps[@leaps.size - 1].doubled()) }
}

fn Leap.doubled(self) -> Leap {
  // Without normalizing, the rounding error in a row's total would double with each leap.
  chances = @chances.map(row => vectors.normalized(vectors.product(row, @chances)))
  Leap { ticks: @ticks * 2, chances }
}

// Returns the position of the longest leap that fits in a gap.
fn Chain.longest_within(self, gap: Int) -> Size {
  require gap >= 1

  var level = 0
  while level + 1 < @leaps.size and @leaps[level + 1].ticks <= gap { level += 1 }
  level
}

// Returns the weight of each state after a gap, given the weights before it.
pub fn Chain.forward(self, weights: [Weight], gap: Int) -> Vector {
  require gap >= 0

  var carried = copy weights, left = gap
  while left > 0 {
    leap = @leaps[@longest_within(left)]
    carried = vectors.product(carried, leap.chances)
    left -= leap.ticks
  }

  carried
}

// Takes the likelihood of some evidence given each state after a gap, and returns its likelihood
// given each state before the gap.
pub fn Chain.backward(self, likelihoods: [Weight], gap: Int) -> Vector {
  require gap >= 0

  var carried = copy likelihoods, left = gap
  while left > 0 {
    leap = @leaps[@longest_within(left)]
    carried = leap.chances.map(row => vectors.dot(row, carried))
    left -= leap.ticks
  }

  carried
}
