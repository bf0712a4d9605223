// The steps that a filter keeps, and what they say about the states that were possible in between.
// All but the types is only for the proofs. Each `opaque` saves the filter's proofs a long search.

import ./paths { are_sources, can_reach, has_path, reach_splits }
import ./vectors { Matrix, Vector, has_weight, links }
import ./visits { can_have_time }
import ./weight { Weight }

pub type Tick = Int where it >= 0

// The start, or a tick at which observations were accepted.
pub data Step {
  tick: Tick,
  // The likelihood in each state of all that was observed at this tick.
  evidence: Vector,
  // The probabilities at this tick, given what had been observed by then.
  beliefs: Vector,
}

// All that the forward pass needs to go on from a step.
pub data TimedStep {
  step: Step,
  // time[state][reached] is the expected ticks in `state` before this step, counting only the paths
  // that are in `reached` at this step. This lets new evidence revise the whole past without its
  // being kept. It's empty if time isn't being counted.
  time: Matrix,
}

pub spec fn has_same_evidence(step: Step, other: Step) -> Bool {
  step.tick == other.tick and identical(step.evidence, other.evidence)
}

pub spec fn are_in_order(steps: [Step]) -> Bool {
  every at in 0..steps.size {
    every before in 0..at { steps[before].tick < steps[at].tick }
  }
}

// Whether a step leaves possible just the states that fit both the step before it and its evidence.
pub spec fn is_next(chances: [Vector], before: Step, step: Step) -> Bool {
  every state in 0..chances.size {
    has_weight(step.beliefs, state)
      == (can_reach(chances, before.beliefs, state, step.tick - before.tick)
        and has_weight(step.evidence, state))
  }
}

pub spec fn are_linked(chances: [Vector], steps: [Step]) -> Bool {
  every at in 1..steps.size { is_next(chances, steps[at - 1], steps[at]) }
}

// Whether a step has time for just the paths that fit both the step before it and its evidence.
pub spec fn is_next_time(chances: [Vector], before: TimedStep, next: TimedStep) -> Bool {
  gap = next.step.tick - before.step.tick
  every state, row in before.time {
    every reached in 0..chances.size {
      links(next.time, state, reached)
        == (can_have_time(chances, before.step.beliefs, row, state, reached, gap)
          and has_weight(next.step.evidence, reached))
    }
  }
}

pub spec fn are_linked_in_time(chances: [Vector], steps: [TimedStep]) -> Bool {
  every at in 1..steps.size { is_next_time(chances, steps[at - 1], steps[at]) }
}

// How many of the last steps are after a tick.
pub spec fn count_after(steps: [Step], tick: Int) -> Int {
  claim 0 <= result <= steps.size
  claim every at in steps.size - result..steps.size { tick < steps[at].tick }
  claim result == steps.size or steps[steps.size - result - 1].tick <= tick

  last = steps.last() else return 0
  if last.tick <= tick { 0 } else { count_after(steps[..steps.size - 1], tick) + 1 }
}

// Whether a step is the last one that isn't after a tick.
pub spec fn covers(steps: [Step], at: Int, tick: Int) -> Bool {
  0 <= at < steps.size
    and steps[at].tick <= tick
    and (at + 1 == steps.size or tick < steps[at + 1].tick)
}

// Whether some path is in a state at a tick, and is in a state that's possible at the step `at` and
// at each step after it.
pub spec fn fits(chances: [Vector], steps: [Step], at: Int, state: Int, tick: Int) -> Bool {
  opaque

  0 <= at < steps.size
    and can_reach(chances, steps[at].beliefs, state, tick - steps[at].tick)
    and goes_on(chances, steps, at + 1, state, tick)
}

pub spec fn any_fits(chances: [Vector], steps: [Step], at: Int, tick: Int) -> Bool {
  any state in 0..chances.size { fits(chances, steps, at, state, tick) }
}

// Whether a path can go on from a state at a tick, through a possible state at each step from
// `next`.
pub spec fn goes_on(chances: [Vector], steps: [Step], next: Int, state: Int, tick: Int) -> Bool {
  opaque

  decreases steps.size - next

  if not (0 <= next < steps.size) { return true }
  any to in 0..chances.size {
    has_path(chances, state, to, steps[next].tick - tick)
      and has_weight(steps[next].beliefs, to)
      and goes_on(chances, steps, next + 1, to, steps[next].tick)
  }
}

// Whether one can from a state that some step leaves possible.
pub spec fn any_goes_on(chances: [Vector], steps: [Step], next: Int, from: Step) -> Bool {
  any state in 0..chances.size {
    has_weight(from.beliefs, state) and goes_on(chances, steps, next, state, from.tick)
  }
}

// Such a path reaches a state that the next step's evidence allows.
pub proof fn path_fits_evidence(chances: [Vector], steps: [Step], next: Int, from: Step) {
  require 1 <= next < steps.size, is_next(chances, steps[next - 1], steps[next])
  require any_goes_on(chances, steps, next, from)
  claim any state in 0..chances.size {
    can_reach(chances, from.beliefs, state, steps[next].tick - from.tick)
      and has_weight(steps[next].evidence, state)
  }
}

// It goes on from there, once that step has been worked out again.
pub proof fn path_survives_redoing(
  chances: [Vector],
  steps: [Step],
  next: Int,
  from: Step,
  redone: Step,
) {
  require 1 <= next < steps.size, is_next(chances, steps[next - 1], steps[next])
  require any_goes_on(chances, steps, next, from)
  require has_same_evidence(redone, steps[next]), is_next(chances, from, redone)
  claim any_goes_on(chances, steps, next + 1, redone)
}

// Whether, of the states that a step can reach by a tick, just those that fit have a likelihood.
pub spec fn picks_fitting(
  chances: [Vector],
  steps: [Step],
  at: Int,
  likelihoods: [Weight],
  tick: Int,
) -> Bool {
  0 <= at < steps.size and likelihoods.size == chances.size and every state in 0..chances.size {
    fits(chances, steps, at, state, tick)
      == (can_reach(chances, steps[at].beliefs, state, tick - steps[at].tick)
        and has_weight(likelihoods, state))
  }
}

// The backward pass keeps that true as it weighs them by a step's evidence, and carries them back.
pub proof fn picking_goes_back(
  chances: [Vector],
  steps: [Step],
  at: Int,
  likelihoods: [Weight],
  weighed: [Weight],
  carried: [Weight],
  tick: Int,
) {
  require 1 <= at < steps.size, steps[at - 1].tick <= tick <= steps[at].tick
  require is_next(chances, steps[at - 1], steps[at])
  require picks_fitting(chances, steps, at, likelihoods, steps[at].tick)
  require every state in 0..chances.size {
    has_weight(weighed, state)
      == (has_weight(likelihoods, state) and has_weight(steps[at].evidence, state))
  }

  require are_sources(chances, carried, weighed, steps[at].tick - tick)
  require any_fits(chances, steps, at, steps[at].tick)
  claim picks_fitting(chances, steps, at - 1, carried, tick)
  claim any_fits(chances, steps, at - 1, tick)

  (before, step) = (steps[at - 1], steps[at])
  prove every to in 0..chances.size {
    can_reach(chances, before.beliefs, to, step.tick - before.tick) == any via in 0..chances.size {
      can_reach(chances, before.beliefs, via, tick - before.tick)
        and has_path(chances, via, to, step.tick - tick)
    }
  } by {
    reach_splits(chances, before.beliefs, to, tick - before.tick, step.tick - tick)
  }

  prove every to in 0..chances.size {
    can_reach(chances, step.beliefs, to, 0) == has_weight(step.beliefs, to)
  }

  prove every to in 0..chances.size {
    if can_reach(chances, before.beliefs, to, step.tick - before.tick) {
      has_weight(weighed, to)
        == (has_weight(step.beliefs, to) and goes_on(chances, steps, at + 1, to, step.tick))
    }
  }
}
