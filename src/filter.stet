// The forward algorithm, and a backward pass over its last few steps. States are known by their
// positions.

import ./chain { Chain }
import ./vectors { Matrix, Vector }
import ./weight { Weight, is_weight }

pub type Tick = Int where it >= 0

// Why a call was refused. A call that's refused changes nothing.
pub type Refusal =
  | too_early(Int)       // Holds the earliest tick that the call would have taken.
  | bad_likelihood(Int)  // Holds the position of the state, in the order they were declared.

Refusal is Shown {
  fn text(self) -> Text {
    match self {
      :too_early(earliest) => "the tick is too early, since it can't be before {earliest}"
      :bad_likelihood(at) => "the likelihood for the state at index {at} is negative or not finite"
    }
  }
}

// An observation is impossible if its likelihood is 0 in every state whose probability isn't.
pub type Outcome = accepted | impossible

// The start, or a tick at which observations were accepted.
type Step {
  tick: Tick,
  // The likelihood in each state of all that was observed at this tick.
  evidence: Vector,
  // The probabilities at this tick, given what had been observed by then.
  beliefs: Vector,
}

// The beliefs for `now` are worked out from the latest step when they're asked for, so that they
// don't depend, even in their rounding, on how often the time was advanced.
pub type Filter {
  chain: Chain,
  latest: Step,
  // The steps before the latest, oldest first. At most `hindsight` of them are kept.
  earlier: Deque<Step>,
  hindsight: Size,
  // time[state][reached] is the expected ticks in `state` before the latest step, counting only the
  // paths that are in `reached` at that step. This lets new evidence revise the whole past without
  // its being kept. It's empty if time isn't being counted.
  time: Matrix,
  pub readonly now: Tick,
} where latest.tick <= now

pub fn Filter.new(
  take start: Vector,
  take chances: Matrix,
  tick: Tick,
  hindsight: Size,
  counts_time: Bool,
) -> Filter {
  time = List.filled(if counts_time { start.size } else { 0 }, vectors.zeros(start.size))
  latest = Step { tick, evidence: vectors.ones(start.size), beliefs: start }
  Filter {
    chain: Chain.new(chances, counts_time),
    latest,
    earlier: Deque(),
    hindsight,
    time,
    now: tick,
  }
}

pub fn Filter.advance_to(edit self, tick: Int) fails Refusal {
  if tick < @now { fail :too_early(@now) }
  @reach(tick)
}

pub fn Filter.observe(edit self, tick: Int, likelihoods: [F64]) -> Outcome fails Refusal {
  if tick < @latest.tick { fail :too_early(@latest.tick) }
  if likelihoods.find_where(number => not is_weight(number)) is some(at) {
    fail :bad_likelihood(at)
  }

  @reach(tick)
  evidence = likelihoods.map(number => Weight.of(number))
  joint = vectors.pairwise(@predicted(@latest, tick), evidence)
  if not vectors.has_positive(joint) { return :impossible }

  // Each path's time is weighed and normalized just as its probability is.
  total = vectors.total(joint)
  factors = evidence.map(weight => weight.divided_by(total))
  @time = @time_until(tick).map(row => vectors.pairwise(row, factors))
  @record(Step { tick, evidence, beliefs: vectors.normalized(joint) })
  :accepted
}

fn Filter.reach(edit self, tick: Tick) {
  @chain.prepare(tick - @latest.tick)
  @now = max(@now, tick)
}

fn Filter.record(edit self, take step: Step) {
  if step.tick == @latest.tick {
    @latest = Step { ..step, evidence: vectors.pairwise(@latest.evidence, step.evidence) }
    return
  }

  @earlier.push_back(replace(edit @latest, step))
  if @earlier.size > @hindsight { @earlier.pop_front() }
}

pub fn Filter.current(self) -> Vector { vectors.normalized(@predicted(@latest, @now)) }

pub fn Filter.expected_ticks(self) -> Vector { @time_until(@now).map(row => vectors.total(row)) }

fn Filter.time_until(self, tick: Tick) -> Matrix {
  require @latest.tick <= tick

  @chain.forward_time(@latest.beliefs, @time, tick - @latest.tick)
}

// Returns the tick of the step that's this many before the latest, if it's still kept.
pub fn Filter.tick_of(self, steps_back: Int) -> Int? {
  if 0 <= steps_back <= @earlier.size { @step(steps_back).tick } else { none }
}

// Returns the probabilities at a tick, given what was observed both before it and since. Returns
// none unless the tick is between the oldest step that's kept and now.
pub fn Filter.revised(self, tick: Int) -> Vector? {
  if tick > @now { return none }

  // The likelihood of all that was observed after this step's tick, given each state at that tick.
  // At the step that the tick falls in, it's given each state at the tick itself.
  var later = vectors.ones(@latest.beliefs.size)
  for steps_back in 0..=@earlier.size {
    step = @step(steps_back)
    if step.tick <= tick {
      return vectors.normalized(vectors.pairwise(@predicted(step, tick), later))
    }

    previous_tick = try @tick_of(steps_back + 1)
    gap = step.tick - max(previous_tick, tick)
    later = @chain.backward(vectors.pairwise(later, step.evidence), gap)
  }

  none
}

fn Filter.step(self, steps_back: Size) -> read Step {
  require steps_back <= @earlier.size

  if steps_back == 0 { @latest } else { @earlier[@earlier.size - steps_back] }
}

// Returns the weights at a tick, if nothing was observed between the step and then.
fn Filter.predicted(self, step: Step, tick: Tick) -> Vector {
  require step.tick <= tick

  @chain.forward(step.beliefs, tick - step.tick)
}
