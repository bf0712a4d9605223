// The forward algorithm, and a backward pass over its last few steps. States are known by their
// positions.

import ./chain { Chain }
import ./paths { are_reached, can_reach, only_reached, reach_continues, something_is_reached }
import ./steps {
  Step, Tick, any_fits, are_in_order, are_linked, covers, fits, is_next, picking_goes_back,
  picks_fitting,
}
import ./vectors { Matrix, Vector, has_any_weight, has_no_dead_end, has_weight, links }
import ./visits {
  are_timed, can_ever_reach, can_have_time, is_timed_only_if_reached, time_needs_reaching,
}
import ./weight { Weight, is_weight }

// Why a call was refused. A call that's refused changes nothing.
pub type Refusal =
  | too_early(Int)       // Holds the earliest tick that the call would have taken.
  | bad_likelihood(Int)  // Holds the position of the state, in the order they were declared.

Refusal is Shown {
  fn text(self) -> Text {
    match self {
      :too_early(earliest) => "the tick is too early, since it can't be before {earliest}"
      :bad_likelihood(at) => "the likelihood for the state at index {at} is negative or not finite"
    }
  }
}

// An observation is impossible if its likelihood is 0 in every state whose probability at its tick
// isn't, given all that has been accepted.
pub type Outcome = accepted | impossible

// The beliefs for `now` are worked out from the latest step when they're asked for, so that they
// don't depend, even in their rounding, on how often the time was advanced.
pub type Filter {
  pub readonly state_count: Size,
  chain: Chain,
  // Only the claims read this. It is stored so that tests can still compare whole filters.
  first: Step,
  latest: Step,
  // The steps before the latest, oldest first. One is kept while it's within the hindsight, or a
  // late observation could go back to it.
  earlier: Deque<Step>,
  hindsight: Size,
  pub readonly allowed_lateness: Tick,
  // The earliest tick that an observation may be for.
  pub readonly earliest: Tick,
  // time[state][reached] is the expected ticks in `state` before the latest step, counting only the
  // paths that are in `reached` at that step. This lets new evidence revise the whole past without
  // its being kept. It's empty if time isn't being counted.
  time: Matrix,
  // What `time` was at the last few of the earlier steps. It's far larger than a step, so it's kept
  // only for those that a late observation could go back to.
  earlier_times: Deque<Matrix>,
  pub readonly now: Tick,
} where latest.tick <= now
  claim @state_count == @chain.chances.size and @earlier.size <= @hindsight
  claim @earlier_times.size <= @earlier.size
  claim @time.size == @chain.timed_states()
    and every row in @time { row.size == @chain.chances.size }
  claim follows(@chain.chances, @first, @latest)
  claim every step in @earlier { follows(@chain.chances, @first, step) }
  claim are_in_order(@earlier.items() + [@latest])
  claim are_linked(@chain.chances, @earlier.items() + [@latest])
  claim every state, row in @time {
    is_timed_only_if_reached(@chain.chances, @first.beliefs, row, state, @latest.tick - @first.tick)
  }

pub fn Filter.new(
  take start: Vector,
  take chances: Matrix,
  tick: Tick,
  hindsight: Size,
  allowed_lateness: Tick,
  counts_time: Bool,
) -> Filter {
  require chances.size == start.size
  proved require has_no_dead_end(chances) and has_any_weight(start)
  claim result.starts_with(old start, old chances, tick) and result.now == tick
  claim result.earlier_steps() == 0 and result.most_earlier_steps() == hindsight
  claim result.has_no_time()
    and result.timed_states() == if counts_time { result.size() } else { 0 }

  time = List.filled(if counts_time { start.size } else { 0 }, vectors.zeros(start.size))
  latest = Step { tick, evidence: vectors.ones(start.size), beliefs: start }
  Filter {
    state_count: chances.size,
    chain: Chain.new(chances, counts_time),
    first: latest,
    latest,
    earlier: Deque(),
    hindsight,
    allowed_lateness,
    earliest: tick,
    time,
    earlier_times: Deque(),
    now: tick,
  }
}

pub fn Filter.advance_to(edit self, tick: Int) fails Refusal {
  claim fails == (tick < old @now)
  claim if fails { identical(self, old self) } else { @now == tick and @knows_same_as(old self) }

  if tick < @now { fail :too_early(@now) }
  @reach(tick)
}

pub fn Filter.observe(edit self, tick: Int, likelihoods: [F64]) -> Outcome fails Refusal {
  require likelihoods.size == @state_count
  claim fails == (tick < old @earliest or likelihoods.any(number => not is_weight(number)))
  claim if fails { identical(self, old self) } else { @now == max(old @now, tick) }
  claim @has_same_model_as(old self)
  claim if succeeds {
    (result == :accepted) == any state in 0..@size() {
      (old self).is_plausible(state, tick) and likelihoods[state] > 0.0
    }
  }

  claim if succeeds and result == :impossible { @knows_same_as(old self) }
  claim if succeeds and result == :accepted { @keeps_steps_of(old self) }
  claim if succeeds and result == :accepted {
    @latest_tick() == tick and every state in 0..@size() {
      @is_plausible(state, tick)
        == ((old self).is_plausible(state, tick) and likelihoods[state] > 0.0)
    }
  }

  claim if succeeds and result == :accepted {
    every state in 0..@timed_states() {
      every reached in 0..@size() {
        @has_time(state, reached)
          == ((old self).may_have_time(state, reached, tick) and likelihoods[reached] > 0.0)
      }
    }
  }

  if tick < @earliest { fail :too_early(@earliest) }
  if likelihoods.find_where(number => not is_weight(number)) is some(at) {
    fail :bad_likelihood(at)
  }

  @reach(tick)
  evidence = likelihoods.map(number => Weight.of(number))
  outcome = if tick < @latest.tick {
    @take_in_late(tick, evidence)
  } else {
    @take_in(tick, evidence)
  }

  if outcome == :accepted { @forget() }
  outcome
}

// Undoes the steps after a tick, takes in the evidence, and then takes those steps in again.
fn Filter.take_in_late(edit self, tick: Tick, take evidence: Vector) -> Outcome {
  if not vectors.dot(@smoothed(tick), evidence).is_positive() { return :impossible }

  var undone = List<Step>()
  while tick < @latest.tick { undone.push(@undo_step()) }

  // Some path fits both this evidence and all the rest, so none of it can be impossible.
  _ = @take_in(tick, evidence)
  while undone.pop() is some(step) { _ = @take_in(step.tick, step.evidence) }
  :accepted
}

fn Filter.undo_step(edit self) -> Step {
  proved require @earlier_times.size > 0

  @time = @earlier_times.pop_back() else never
  replace(edit @latest, @earlier.pop_back() else never)
}

// Moves the earliest tick up behind the latest step, and drops what no call can need any more.
fn Filter.forget(edit self) {
  @earliest = max(@earliest, @latest.tick - @allowed_lateness)

  // An observation for the earliest tick would go back to the last step that isn't after it.
  while @earlier_times.size > 0 and @step(@earlier_times.size - 1).tick <= @earliest {
    @earlier_times.pop_front()
  }

  while @earlier.size > max(@hindsight, @earlier_times.size) { @earlier.pop_front() }
}

// Takes in evidence for the latest step's tick, or for one after it.
fn Filter.take_in(edit self, tick: Tick, take evidence: Vector) -> Outcome {
  require @latest.tick <= tick <= @now, evidence.size == @state_count

  joint = vectors.pairwise(@predicted(@latest, tick), evidence)

  // Stating this once saves the prover a long search.
  prove every state in 0..@size() {
    has_weight(joint, state) == (@is_plausible(state, tick) and has_weight(evidence, state))
  }

  if not vectors.has_positive(joint) { return :impossible }

  // Each path's time is weighed and normalized just as its probability is.
  total = vectors.total(joint)
  factors = evidence.map(weight => weight.divided_by(total))
  time = @time_until(tick).map(row => vectors.pairwise(row, factors))
  @record(Step { tick, evidence, beliefs: vectors.normalized(joint) }, time)
  :accepted
}

fn Filter.reach(edit self, tick: Tick) {
  @chain.prepare(tick - @latest.tick)
  @now = max(@now, tick)
}

fn Filter.record(edit self, take step: Step, take time: Matrix) {
  require @latest.tick <= step.tick <= @now
  proved require follows(@chain.chances, @first, step) and is_next(@chain.chances, @latest, step)
  claim @latest.tick == (old step).tick and identical(@latest.beliefs, (old step).beliefs)
  claim @has_same_model_as(old self) and @keeps_steps_of(old self) and @now == old @now
  claim identical(@time, old time)

  if step.tick == @latest.tick {
    prove every state in 0..@size() {
      @is_plausible(state, step.tick) == has_weight(@latest.beliefs, state)
    }

    @latest = Step { ..step, evidence: vectors.pairwise(@latest.evidence, step.evidence) }
    @time = time
    return
  }

  @earlier.push_back(replace(edit @latest, step))
  @earlier_times.push_back(replace(edit @time, time))
}

pub fn Filter.current(self) -> Vector {
  claim result.size == @state_count
  claim every state in 0..@size() { has_weight(result, state) == @is_plausible(state, @now) }
  claim every state in 0..@size() {
    if has_weight(result, state) { @is_reachable(state, @now) }
  }

  @sized(vectors.normalized(@predicted(@latest, @now)))
}

pub fn Filter.expected_ticks(self) -> Vector {
  proved require @timed_states() == @size()
  claim result.size == @state_count
  claim every state in 0..result.size { has_weight(result, state) == @may_have_been_in(state) }
  claim every state in 0..result.size {
    if has_weight(result, state) { @was_ever_reachable(state) }
  }

  @sized(@time_until(@now).map(row => vectors.total(row)))
}

fn Filter.time_until(self, tick: Tick) -> Matrix {
  require @latest.tick <= tick
  spec past = @latest.tick - @first.tick
  spec gap = tick - @latest.tick

  claim result.size == @time.size and every state, row in result {
    are_timed(@chain.chances, @latest.beliefs, @time[state], row, state, gap)
  }

  claim every state, row in result {
    is_timed_only_if_reached(@chain.chances, @first.beliefs, row, state, past + gap)
  } by {
    time_needs_reaching(
      @chain.chances,
      @first.beliefs,
      @latest.beliefs,
      @time[state],
      row,
      state,
      past,
      gap,
    )
  }

  @chain.forward_time(@latest.beliefs, @time, tick - @latest.tick)
}

// Returns the tick of the step that's this many before the latest, if it's within the hindsight.
pub fn Filter.tick_of(self, steps_back: Int) -> Int? {
  claim result == @step_tick(steps_back)

  if 0 <= steps_back <= @most_steps_back() { @step(steps_back).tick } else { none }
}

// Steps that are kept only for late observations don't extend the hindsight.
fn Filter.most_steps_back(self) -> Size { min(@earlier.size, @hindsight) }

// Returns the probabilities at a tick, given what was observed both before it and since. Returns
// none unless the tick is between the oldest step within the hindsight and now.
pub fn Filter.revised(self, tick: Int) -> Vector? {
  claim (result is not none) == (@oldest_tick() <= tick <= @now)
  claim if result is some(beliefs) { beliefs.size == @state_count }
  claim if result is some(beliefs) {
    every state in 0..@size() {
      if has_weight(beliefs, state) { @is_reachable(state, tick) }
    }
  }

  claim if result is some(beliefs) {
    every state in 0..@size() { has_weight(beliefs, state) == @was_possible(state, tick) }
  }

  if @step(@most_steps_back()).tick <= tick <= @now { @sized(@smoothed(tick)) } else { none }
}

// Runs the backward pass from the latest step to a tick, and returns the probabilities there.
fn Filter.smoothed(self, tick: Tick) -> Vector {
  proved require @steps()[0].tick <= tick
  claim only_reached(@chain.chances, @first.beliefs, result, tick - @first.tick)
  claim every state in 0..@size() { has_weight(result, state) == @was_possible(state, tick) }

  // The likelihood of all that was observed after this step's tick, given each state at that tick.
  // At the step that the tick falls in, it's given each state at the tick itself.
  var later = vectors.ones(@latest.beliefs.size), steps_back = 0
  proof something_is_reached(
    @chain.chances,
    @latest.beliefs,
    max(@latest.tick, tick) - @latest.tick,
  )
  while tick < @step(steps_back).tick {
    decreases @earlier.size - steps_back
    invariant 0 <= steps_back <= @earlier.size
    invariant any_fits(
      @chain.chances,
      @steps(),
      @earlier.size - steps_back,
      max(@steps()[@earlier.size - steps_back].tick, tick),
    )
    invariant steps_back == 0 or tick < @steps()[@earlier.size - steps_back + 1].tick
    invariant picks_fitting(
      @chain.chances,
      @steps(),
      @earlier.size - steps_back,
      later,
      max(@steps()[@earlier.size - steps_back].tick, tick),
    )

    spec at = @earlier.size - steps_back
    step = @step(steps_back)
    gap = step.tick - max(@step(steps_back + 1).tick, tick)
    weighed = vectors.pairwise(later, step.evidence)
    carried = @chain.backward(weighed, gap)
    proof picking_goes_back(@chain.chances, @steps(), at, later, weighed, carried, step.tick - gap)
    later = carried
    steps_back += 1
  }

  // The steps are in order, so this is the only one that the tick falls in.
  prove every at in 0..@steps().size {
    covers(@steps(), at, tick) == (at == @earlier.size - steps_back)
  }

  vectors.normalized(vectors.pairwise(@predicted(@step(steps_back), tick), later))
}

// Tracker is generic, so its guards are proved again in each program that imports it. This tells
// them a result's size, so that they don't need the long proofs.
fn Filter.sized(self, take weights: Vector) -> Vector {
  require weights.size == @state_count
  claim result.size == @state_count
  claim identical(result, old weights)

  weights
}

fn Filter.step(self, steps_back: Size) -> read Step {
  require steps_back <= @earlier.size

  if steps_back == 0 { @latest } else { @earlier[@earlier.size - steps_back] }
}

// Returns the weights at a tick, if nothing was observed between the step and then.
fn Filter.predicted(self, step: Step, tick: Tick) -> Vector {
  require step.tick <= tick
  proved require follows(@chain.chances, @first, step)
  claim are_reached(@chain.chances, step.beliefs, result, tick - step.tick)
  claim only_reached(@chain.chances, @first.beliefs, result, tick - @first.tick)
  claim has_any_weight(result)

  proof something_is_reached(@chain.chances, step.beliefs, tick - step.tick)
  proof reach_continues(
    @chain.chances,
    @first.beliefs,
    step.beliefs,
    step.tick - @first.tick,
    tick - step.tick,
  )
  @chain.forward(step.beliefs, tick - step.tick)
}

// The claims are written in terms of these.

spec fn follows(chances: [Vector], first: Step, step: Step) -> Bool {
  first.tick <= step.tick
    and step.evidence.size == chances.size
    and has_any_weight(step.beliefs)
    and only_reached(chances, first.beliefs, step.beliefs, step.tick - first.tick)
}

pub spec fn Filter.size(self) -> Int { @chain.chances.size }

pub spec fn Filter.chances_from(self, state: Int) -> [Weight] { @chain.chances.get(state) else [] }

pub spec fn Filter.latest_tick(self) -> Int { @latest.tick }

pub spec fn Filter.earlier_steps(self) -> Int { @earlier.size }

pub spec fn Filter.most_earlier_steps(self) -> Int { @hindsight }

// The steps that are kept, oldest first.
spec fn Filter.steps(self) -> [Step] { @earlier.items() + [@latest] }

pub spec fn Filter.oldest_tick(self) -> Int { @steps()[0].tick }

pub spec fn Filter.step_tick(self, steps_back: Int) -> Int? {
  @steps().get(@earlier.size - steps_back)?.tick
}

// Whether the steps before the latest are those that an older filter had before that tick, less any
// that are now beyond the hindsight.
pub spec fn Filter.keeps_steps_of(self, older: Filter) -> Bool {
  before = if @latest.tick == older.latest.tick { older.earlier.items() } else { older.steps() }
  identical(@earlier.items(), before[max(before.size - @hindsight, 0)..])
}

// Whether a state can be reached from the start at this tick, leaving observations aside.
pub spec fn Filter.is_reachable(self, state: Int, tick: Int) -> Bool {
  can_reach(@chain.chances, @first.beliefs, state, tick - @first.tick)
}

// Whether it can be reached at this tick from a state that the latest step left possible.
pub spec fn Filter.is_plausible(self, state: Int, tick: Int) -> Bool {
  can_reach(@chain.chances, @latest.beliefs, state, tick - @latest.tick)
}

// Whether it lies, at this tick, on a path through states that the steps around it left possible.
pub spec fn Filter.was_possible(self, state: Int, tick: Int) -> Bool {
  any at in 0..@steps().size {
    covers(@steps(), at, tick) and fits(@chain.chances, @steps(), at, state, tick)
  }
}

// Whether it could be reached at any tick from the start up to, but not including, the current one.
pub spec fn Filter.was_ever_reachable(self, state: Int) -> Bool {
  can_ever_reach(@chain.chances, @first.beliefs, state, @now - @first.tick)
}

pub spec fn Filter.timed_states(self) -> Int { @time.size }

// Whether time in a state has been counted for the paths that are in `reached` at the latest step.
pub spec fn Filter.has_time(self, state: Int, reached: Int) -> Bool { links(@time, state, reached) }

pub spec fn Filter.has_no_time(self) -> Bool {
  every state in 0..@size() {
    every reached in 0..@size() { not @has_time(state, reached) }
  }
}

// Whether a path that's still possible, and is in `reached` at a tick, has spent time in a state.
pub spec fn Filter.may_have_time(self, state: Int, reached: Int, tick: Int) -> Bool {
  0 <= state < @time.size
    and can_have_time(
      @chain.chances,
      @latest.beliefs,
      @time[state],
      state,
      reached,
      tick - @latest.tick,
    )
}

pub spec fn Filter.may_have_been_in(self, state: Int) -> Bool {
  any reached in 0..@size() { @may_have_time(state, reached, @now) }
}

pub spec fn Filter.starts_with(self, start: [Weight], chances: [Vector], tick: Int) -> Bool {
  identical(@chain.chances, chances)
    and identical(@first, @latest)
    and identical(@first.beliefs, start)
    and @first.tick == tick
}

pub spec fn Filter.has_same_model_as(self, other: Filter) -> Bool {
  identical(@chain.chances, other.chain.chances)
    and identical(@first, other.first)
    and @hindsight == other.hindsight
    and @time.size == other.time.size
}

// Whether they differ at most in the current tick, and in the leaps that they've prepared.
pub spec fn Filter.knows_same_as(self, other: Filter) -> Bool {
  @has_same_model_as(other)
    and identical(@latest, other.latest)
    and identical(@earlier, other.earlier)
    and identical(@time, other.time)
}
