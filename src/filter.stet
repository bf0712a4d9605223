// The forward algorithm, over states that are known by their positions.

import ./chain { Chain }
import ./vectors { Matrix, Vector }
import ./weight { Weight, is_weight }

pub type Tick = Int where it >= 0

// Why a call was refused. A call that's refused changes nothing.
pub type Refusal =
  | too_early(Int)       // Holds the earliest tick that the call would have taken.
  | bad_likelihood(Int)  // Holds the position of the state, in the order they were declared.

Refusal is Shown {
  fn text(self) -> Text {
    match self {
      :too_early(earliest) => "the tick is too early, since it can't be before {earliest}"
      :bad_likelihood(at) => "the likelihood for the state at index {at} is negative or not finite"
    }
  }
}

// An observation is impossible if its likelihood is 0 in every state whose probability isn't.
pub type Outcome = accepted | impossible

// What was believed at a tick, given what had been observed by then.
type Step { tick: Tick, beliefs: Vector }

// The beliefs for `now` are worked out from the latest step when they're asked for, so that they
// don't depend, even in their rounding, on how often the time was advanced.
pub type Filter { chain: Chain, latest: Step, pub readonly now: Tick } where latest.tick <= now

pub fn Filter.new(take start: Vector, take chances: Matrix, tick: Tick) -> Filter {
  Filter { chain: Chain.new(chances), latest: Step { tick, beliefs: start }, now: tick }
}

pub fn Filter.advance_to(edit self, tick: Int) fails Refusal {
  if tick < @now { fail :too_early(@now) }
  @reach(tick)
}

pub fn Filter.observe(edit self, tick: Int, likelihoods: [F64]) -> Outcome fails Refusal {
  if tick < @latest.tick { fail :too_early(@latest.tick) }
  if likelihoods.find_where(number => not is_weight(number)) is some(at) {
    fail :bad_likelihood(at)
  }

  @reach(tick)
  evidence = likelihoods.map(number => Weight.of(number))
  joint = vectors.pairwise(@predicted(@latest, tick), evidence)
  if not vectors.has_positive(joint) { return :impossible }

  @latest = Step { tick, beliefs: vectors.normalized(joint) }
  :accepted
}

fn Filter.reach(edit self, tick: Tick) {
  @chain.prepare(tick - @latest.tick)
  @now = max(@now, tick)
}

pub fn Filter.current(self) -> Vector { vectors.normalized(@predicted(@latest, @now)) }

// Returns the weights at a tick, if nothing was observed between the step and then.
fn Filter.predicted(self, step: Step, tick: Tick) -> Vector {
  require step.tick <= tick

  @chain.forward(step.beliefs, tick - step.tick)
}
