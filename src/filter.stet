// The forward algorithm, and a backward pass over its last few steps. States are known by their
// positions.

import ./chain { Chain }
import ./outcomes { Outcome, Refusal }
import ./paths { are_reached, can_reach, only_reached, reach_continues, something_is_reached }
import ./steps {
  Step, Tick, any_fits, are_in_order, are_linked, count_after, covers, fits, goes_on, is_next,
  is_next_time, picking_goes_back, picks_fitting,
}
import ./sway { SwayLimit, is_cut_down }
import ./vectors { Matrix, Vector, has_any_weight, has_no_dead_end, has_weight, links }
import ./visits {
  are_timed, can_ever_reach, can_have_time, is_timed_only_if_reached, time_needs_reaching,
}
import ./weight { Weight, is_weight }

// The beliefs for `now` are worked out from the latest step when they're asked for, so that they
// don't depend, even in their rounding, on how often the time was advanced.
pub type Filter {
  chain: Chain,
  // Only the claims read this. It is stored so that tests can still compare whole filters.
  first: Step,
  latest: Step,
  // The steps before the latest, oldest first. One is kept while it's within the hindsight, or a
  // late observation could go back to it.
  earlier: Deque<Step>,
  pub readonly hindsight: Size,
  pub readonly allowed_lateness: Tick,
  // The earliest tick that an observation may be for.
  pub readonly earliest: Tick,
  // time[state][reached] is the expected ticks in `state` before the latest step, counting only the
  // paths that are in `reached` at that step. This lets new evidence revise the whole past without
  // its being kept. It's empty if time isn't being counted.
  time: Matrix,
  // What `time` was at the last few of the earlier steps. It's far larger than a step, so it's kept
  // only for those that a late observation could go back to.
  earlier_times: Deque<Matrix>,
  pub readonly now: Tick,
} where latest.tick <= now
  claim follows(@chain.chances, @first, @latest)
  claim every step in @earlier { follows(@chain.chances, @first, step) }
  claim are_in_order(@earlier.items() + [@latest])
  claim are_linked(@chain.chances, @earlier.items() + [@latest])
  // There's always a step for a late observation to go back to.
  claim @earlier_times.size <= @earlier.size and @step_back(@earlier_times.size).tick <= @earliest
  claim is_time_for(@chain, @first, @latest.tick, @time)
  claim every back in 1..=@earlier_times.size {
    is_time_for(@chain, @first, @step_back(back).tick, @time_back(back))
  }
  claim every back in 1..=@earlier_times.size {
    is_next_time(
      @chain.chances,
      @step_back(back),
      @time_back(back),
      @step_back(back - 1),
      @time_back(back - 1),
    )
  }

pub fn Filter.new(
  take start: Vector,
  take chances: Matrix,
  tick: Tick,
  hindsight: Size,
  allowed_lateness: Tick,
  counts_time: Bool,
) -> Filter {
  proved require chances.size == start.size and has_no_dead_end(chances) and has_any_weight(start)
  claim result.starts_with(old start, old chances, tick) and result.now == tick
  claim result.revisable_steps() == 0 and result.hindsight == hindsight
  claim result.allowed_lateness == allowed_lateness
    and result.earliest == tick
    and result.keeps_nothing_spare()
  claim result.has_no_time()
    and result.timed_states() == if counts_time { result.size() } else { 0 }

  time = List.filled(if counts_time { start.size } else { 0 }, vectors.zeros(start.size))
  latest = Step { tick, evidence: vectors.ones(start.size), beliefs: start }
  Filter {
    chain: Chain.new(chances, counts_time),
    first: latest,
    latest,
    earlier: Deque(),
    hindsight,
    allowed_lateness,
    earliest: tick,
    time,
    earlier_times: Deque(),
    now: tick,
  }
}

pub fn Filter.advance_to(edit self, tick: Int) fails Refusal {
  claim fails == (tick < old @now)
  claim if fails { identical(self, old self) } else { @now == tick and @knows_same_as(old self) }

  if tick < @now { fail :too_early(@now) }
  @move_clock_to(tick)
}

fn Filter.move_clock_to(edit self, tick: Tick) {
  @prepare_for(tick)
  @now = max(@now, tick)
}

// Every call that's given a new tick prepares for it first, so no gap is ever crossed unprepared.
// That's why the leaps that a forecast adds can't change a later answer, even in its rounding.
fn Filter.prepare_for(edit self, tick: Tick) { @chain.prepare(tick - @latest.tick) }

pub fn Filter.observe(edit self, tick: Int, likelihoods: [F64], sway_limit: SwayLimit?) -> Outcome
    fails Refusal {
  proved require likelihoods.size == @size()
  proved require @latest_tick() - @allowed_lateness <= @earliest
  spec before = old self
  spec steps_late = before.steps_after(tick)

  claim fails == (tick < before.earliest or likelihoods.any(number => not is_weight(number)))
  claim if fails { identical(self, before) } else { @now == max(before.now, tick) }
  claim @has_same_model_as(before)
  claim if succeeds {
    (result == :accepted) == any state in 0..@size() {
      before.is_possible_with_hindsight(state, tick) and likelihoods[state] > 0.0
    }
  }

  claim if succeeds and result == :impossible { @knows_same_as(before) }
  claim if succeeds and result == :accepted {
    @keeps_steps_of(before, tick)
      and @keeps_nothing_spare()
      and @latest_tick() == max(before.latest_tick(), tick)
      and @earliest == max(before.earliest, @latest_tick() - @allowed_lateness)
  }

  claim if succeeds and result == :accepted and not before.has_step_at(tick) {
    is_cut_down(
      @evidence_back(steps_late),
      likelihoods.map(number => Weight.of(number)),
      sway_limit,
    )
  }

  claim if succeeds and result == :accepted {
    every state in 0..@size() {
      @is_possible_from(steps_late, state, tick)
        == (before.is_possible_from(steps_late, state, tick) and likelihoods[state] > 0.0)
    }
  }

  claim if succeeds and result == :accepted {
    every state in 0..@timed_states() {
      every reached in 0..@size() {
        @has_time(steps_late, state, reached)
          == (before.may_have_time(steps_late, state, reached, tick) and likelihoods[reached] > 0.0)
      }
    }
  }

  if tick < @earliest { fail :too_early(@earliest) }
  if likelihoods.find_where(number => not is_weight(number)) is some(at) {
    fail :bad_likelihood(at)
  }

  @move_clock_to(tick)

  // This can't be left to `take_in`, which may be given the product of a tick's observations.
  evidence = sway.limited(likelihoods.map(number => Weight.of(number)), sway_limit)
  spec observed = evidence
  prove every state in 0..@size() { has_weight(observed, state) == (likelihoods[state] > 0.0) }
  prove every state in 0..@size() {
    @is_possible_with_hindsight(state, tick) == before.is_possible_with_hindsight(state, tick)
  }

  // With no step after the tick, there's no hindsight to rule a state out.
  prove if tick >= @latest.tick {
    steps_late == 0 and every state in 0..@size() {
      @is_possible_with_hindsight(state, tick) == @is_possible_without_hindsight(state, tick)
    }
  }

  outcome = if tick < @latest.tick {
    @take_in_late(tick, evidence)
  } else {
    @take_in(tick, evidence)
  }

  if outcome == :accepted {
    spec whole = self
    @forget()
    proof tail_keeps_steps(before, whole, self, tick, observed)
  }

  outcome
}

// Undoes the steps after a tick, takes in the evidence, and then takes those steps in again.
fn Filter.take_in_late(edit self, tick: Tick, take evidence: Vector) -> Outcome {
  proved require evidence.size == @size()
  proved require @earliest <= tick < @latest.tick
  spec before = old self
  spec steps_late = before.steps_after(tick)

  claim @has_same_limits_as(before)
  claim (result == :accepted) == any state in 0..@size() {
    before.is_possible_with_hindsight(state, tick) and has_weight(old evidence, state)
  }

  claim if result == :impossible {
    identical(self, before)
  } else {
    @latest.tick == before.latest.tick
      and @keeps_steps_of(before, tick)
      and @has_weighed(before, steps_late, tick, old evidence)
  }

  if not vectors.dot(@smoothed(tick), evidence).is_positive() { return :impossible }

  var undone = @undo_steps_after(tick)
  prove identical(@latest, before.step_back(steps_late))
    and identical(@time, before.time_back(steps_late))
  prove every at in 0..before.steps().size {
    covers(before.steps(), at, tick) == (at == @earlier.size)
  }

  spec rewound = self
  prove rewound.steps_after(tick) == 0

  // Some path fits both this evidence and all the rest, so none of it can be impossible.
  _ = @take_in(tick, evidence)
  spec joined = self
  while undone.pop() is some(step) {
    decreases undone.size
    invariant @has_same_limits_as(before) and undone.size <= steps_late
    invariant @earlier.size + undone.size == joined.earlier.size + steps_late
    invariant @earlier_times.size + undone.size == joined.earlier_times.size + steps_late
    invariant every back in 0..=joined.earlier.size {
      identical(@step_back(back + steps_late - undone.size), joined.step_back(back))
    }

    invariant every back in 0..=joined.earlier_times.size {
      identical(@time_back(back + steps_late - undone.size), joined.time_back(back))
    }

    invariant every back in undone.size..steps_late {
      has_same_evidence(@step_back(back - undone.size), before.step_back(back))
    }

    invariant undone.size == 0 or @latest.tick < before.step_back(undone.size - 1).tick
    invariant any state in 0..@size() {
      has_weight(@latest.beliefs, state)
        and goes_on(
          @chain.chances,
          before.steps(),
          before.steps().size - undone.size,
          state,
          @latest.tick,
        )
    }

    // That path goes through this step, in a state that its evidence allows.
    spec at = before.earlier.size - undone.size
    prove identical(step, before.steps()[at])
      and is_next(@chain.chances, before.steps()[at - 1], step)
    prove any state in 0..@size() {
      @is_possible_without_hindsight(state, step.tick)
        and has_weight(step.evidence, state)
        and goes_on(@chain.chances, before.steps(), at + 1, state, step.tick)
    }

    @redo_step(step)
  }

  :accepted
}

// Returns the steps that it undid, latest first.
fn Filter.undo_steps_after(edit self, tick: Tick) -> List<Step> {
  proved require @earliest <= tick
  claim result.size == (old self).steps_after(tick) and @has_undone(old self, result)

  var undone = List<Step>()
  while tick < @latest.tick {
    decreases @earlier.size
    invariant undone.size <= (old self).steps_after(tick) and @has_undone(old self, undone)

    undone.push(@undo_step())
  }

  undone
}

fn Filter.undo_step(edit self) -> Step {
  proved require @earlier_times.size > 0, @earlier.size > 0
  claim @earlier.size == old @earlier.size - 1
  claim @has_same_limits_as(old self) and (old self).is_one_step_past(self)
  claim identical(result, old @latest)

  @time = @earlier_times.pop_back() else never
  replace(edit @latest, @earlier.pop_back() else never)
}

fn Filter.redo_step(edit self, take step: Step) {
  proved require @latest.tick < step.tick <= @now and step.evidence.size == @size()
  proved require any state in 0..@size() {
    @is_possible_without_hindsight(state, step.tick) and has_weight(step.evidence, state)
  }

  claim @has_same_limits_as(old self) and @is_one_step_past(old self)
  claim has_same_evidence(@latest, old step) and is_next(@chain.chances, old @latest, @latest)

  _ = @take_in(step.tick, step.evidence)
}

// Moves the earliest tick up behind the latest step, and drops what no call can need any more.
fn Filter.forget(edit self) {
  claim @earliest == max(old @earliest, @latest.tick - @allowed_lateness)
  claim @is_tail_of(old self) and @keeps_nothing_spare()

  @earliest = max(@earliest, @latest.tick - @allowed_lateness)

  // An observation for the earliest tick would go back to the last step that isn't after it.
  while @earlier_times.size > 0 and @step(@earlier_times.size - 1).tick <= @earliest {
    decreases @earlier_times.size

    @earlier_times.pop_front()
  }

  while @earlier.size > max(@hindsight, @earlier_times.size) {
    decreases @earlier.size

    @earlier.pop_front()
  }
}

// Takes in evidence for the latest step's tick, or for one after it.
fn Filter.take_in(edit self, tick: Tick, take evidence: Vector) -> Outcome {
  proved require @latest.tick <= tick <= @now, evidence.size == @size()
  claim @has_same_limits_as(old self)
  claim (result == :accepted) == any state in 0..@size() {
    (old self).is_possible_without_hindsight(state, tick) and has_weight(old evidence, state)
  }

  claim if result == :impossible {
    identical(self, old self)
  } else {
    @latest.tick == tick
      and @goes_on_from(old self)
      and @has_weighed(old self, 0, tick, old evidence)
  }

  joint = vectors.pairwise(@predicted(@latest, tick), evidence)

  // Stating this once saves the prover a long search.
  prove every state in 0..@size() {
    has_weight(joint, state)
      == (@is_possible_without_hindsight(state, tick) and has_weight(evidence, state))
  }

  if not vectors.has_positive(joint) { return :impossible }

  // Each path's time is weighed and normalized just as its probability is.
  total = vectors.total(joint)
  factors = evidence.map(weight => weight.divided_by(total))
  time = @time_until(tick).map(row => vectors.pairwise(row, factors))
  @record(Step { tick, evidence, beliefs: vectors.normalized(joint) }, time)
  :accepted
}

fn Filter.record(edit self, take step: Step, take time: Matrix) {
  require @latest.tick <= step.tick <= @now
  proved require follows(@chain.chances, @first, step) and is_next(@chain.chances, @latest, step)
  proved require is_time_for(@chain, @first, step.tick, time)
    and is_next_time(@chain.chances, @latest, @time, step, time)
  claim @latest.tick == (old step).tick and identical(@latest.beliefs, (old step).beliefs)
  claim @has_same_limits_as(old self) and @goes_on_from(old self)
  claim @latest.tick == old @latest.tick or identical(@latest.evidence, (old step).evidence)
  claim identical(@time, old time)

  if step.tick == @latest.tick {
    prove every state in 0..@size() {
      @is_possible_without_hindsight(state, step.tick) == has_weight(@latest.beliefs, state)
    }

    prove every state in 0..@time.size {
      every reached in 0..@size() {
        links(time, state, reached)
          == (links(@time, state, reached) and has_weight(step.evidence, reached))
      }
    }

    @latest = Step { ..step, evidence: vectors.pairwise(@latest.evidence, step.evidence) }
    @time = time
    return
  }

  @earlier.push_back(replace(edit @latest, step))
  @earlier_times.push_back(replace(edit @time, time))
}

pub fn Filter.current(self) -> Vector {
  claim result.size == @size()
  claim every state in 0..@size() {
    has_weight(result, state) == @is_possible_without_hindsight(state, @now)
  }

  claim every state in 0..@size() {
    if has_weight(result, state) { @is_reachable(state, @now) }
  }

  @beliefs_at(@now)
}

// Returns what `current` would after advancing to a tick. It keeps the leaps that it prepares, so
// that the next forecast needn't work them out again.
pub fn Filter.forecast(edit self, tick: Int) -> Vector fails Refusal {
  claim fails == (tick < old @now)
  claim if fails {
    identical(self, old self)
  } else {
    @now == old @now and @knows_same_as(old self)
  }

  claim if succeeds { result.size == @size() }
  claim if succeeds {
    every state in 0..@size() {
      has_weight(result, state) == @is_possible_without_hindsight(state, tick)
    }
  }

  claim if succeeds {
    every state in 0..@size() {
      if has_weight(result, state) { @is_reachable(state, tick) }
    }
  }

  if tick < @now { fail :too_early(@now) }
  @prepare_for(tick)
  @beliefs_at(tick)
}

// Returns the probabilities at a tick, if nothing is observed between the latest step and then.
fn Filter.beliefs_at(self, tick: Tick) -> Vector {
  require @latest.tick <= tick

  vectors.normalized(@predicted(@latest, tick))
}

pub fn Filter.expected_ticks(self) -> Vector {
  proved require @timed_states() == @size()
  claim result.size == @size()
  claim every state in 0..result.size { has_weight(result, state) == @may_have_been_in(state) }
  claim every state in 0..result.size {
    if has_weight(result, state) { @was_ever_reachable(state) }
  }

  @time_until(@now).map(row => vectors.total(row))
}

fn Filter.time_until(self, tick: Tick) -> Matrix {
  require @latest.tick <= tick
  spec past = @latest.tick - @first.tick
  spec gap = tick - @latest.tick

  claim result.size == @time.size and every state, row in result {
    are_timed(@chain.chances, @latest.beliefs, @time[state], row, state, gap)
  }

  claim every state, row in result {
    is_timed_only_if_reached(@chain.chances, @first.beliefs, row, state, past + gap)
  } by {
    time_needs_reaching(
      @chain.chances,
      @first.beliefs,
      @latest.beliefs,
      @time[state],
      row,
      state,
      past,
      gap,
    )
  }

  @chain.forward_time(@latest.beliefs, @time, tick - @latest.tick)
}

// Returns the tick of the step that's this many before the latest, if it's within the hindsight.
pub fn Filter.tick_of(self, steps_back: Int) -> Int? {
  claim result == @step_tick(steps_back)

  if 0 <= steps_back <= @count_revisable_steps() { @step(steps_back).tick } else { none }
}

// Steps that are kept only for late observations don't extend the hindsight.
fn Filter.count_revisable_steps(self) -> Size { min(@earlier.size, @hindsight) }

// Returns the probabilities at a tick, given what was observed both before it and since. Returns
// none unless the tick is between the oldest step within the hindsight and now.
pub fn Filter.revised(self, tick: Int) -> Vector? {
  claim (result is not none) == (@oldest_tick() <= tick <= @now)
  claim if result is some(beliefs) { beliefs.size == @size() }
  claim if result is some(beliefs) {
    every state in 0..@size() {
      if has_weight(beliefs, state) { @is_reachable(state, tick) }
    }
  }

  claim if result is some(beliefs) {
    every state in 0..@size() {
      has_weight(beliefs, state) == @is_possible_with_hindsight(state, tick)
    }
  }

  if @step(@count_revisable_steps()).tick <= tick <= @now { @smoothed(tick) } else { none }
}

// Runs the backward pass from the latest step to a tick, and returns the probabilities there.
fn Filter.smoothed(self, tick: Tick) -> Vector {
  proved require @steps()[0].tick <= tick
  claim only_reached(@chain.chances, @first.beliefs, result, tick - @first.tick)
  claim every state in 0..@size() {
    has_weight(result, state) == @is_possible_with_hindsight(state, tick)
  }

  // The likelihood of all that was observed after this step's tick, given each state at that tick.
  // At the step that the tick falls in, it's given each state at the tick itself.
  var likelihoods = vectors.ones(@latest.beliefs.size), steps_back = 0
  proof something_is_reached(
    @chain.chances,
    @latest.beliefs,
    max(@latest.tick, tick) - @latest.tick,
  )
  while tick < @step(steps_back).tick {
    decreases @earlier.size - steps_back
    invariant any_fits(
      @chain.chances,
      @steps(),
      @earlier.size - steps_back,
      max(@steps()[@earlier.size - steps_back].tick, tick),
    )
    invariant steps_back == 0 or tick < @steps()[@earlier.size - steps_back + 1].tick
    invariant picks_fitting(
      @chain.chances,
      @steps(),
      @earlier.size - steps_back,
      likelihoods,
      max(@steps()[@earlier.size - steps_back].tick, tick),
    )

    spec at = @earlier.size - steps_back
    step = @step(steps_back)
    gap = step.tick - max(@step(steps_back + 1).tick, tick)
    weighed = vectors.pairwise(likelihoods, step.evidence)
    carried = @chain.backward(weighed, gap)
    proof picking_goes_back(
      @chain.chances,
      @steps(),
      at,
      likelihoods,
      weighed,
      carried,
      step.tick - gap,
    )
    likelihoods = carried
    steps_back += 1
  }

  // The steps are in order, so this is the only one that the tick falls in.
  prove every at in 0..@steps().size {
    covers(@steps(), at, tick) == (at == @earlier.size - steps_back)
  }

  vectors.normalized(vectors.pairwise(@predicted(@step(steps_back), tick), likelihoods))
}

fn Filter.step(self, steps_back: Size) -> read Step {
  require steps_back <= @earlier.size

  if steps_back == 0 { @latest } else { @earlier[@earlier.size - steps_back] }
}

// Returns the weights at a tick, if nothing was observed between the step and then.
fn Filter.predicted(self, step: Step, tick: Tick) -> Vector {
  require step.tick <= tick
  proved require follows(@chain.chances, @first, step)
  claim are_reached(@chain.chances, step.beliefs, result, tick - step.tick)
  claim only_reached(@chain.chances, @first.beliefs, result, tick - @first.tick)
  claim has_any_weight(result)

  proof something_is_reached(@chain.chances, step.beliefs, tick - step.tick)
  proof reach_continues(
    @chain.chances,
    @first.beliefs,
    step.beliefs,
    step.tick - @first.tick,
    tick - step.tick,
  )
  @chain.forward(step.beliefs, tick - step.tick)
}

// The claims are written in terms of these.

spec fn follows(chances: [Vector], first: Step, step: Step) -> Bool {
  first.tick <= step.tick
    and step.evidence.size == chances.size
    and has_any_weight(step.beliefs)
    and only_reached(chances, first.beliefs, step.beliefs, step.tick - first.tick)
}

spec fn is_time_for(chain: Chain, first: Step, tick: Int, time: [Vector]) -> Bool {
  time.size == chain.timed_states() and every state, row in time {
    row.size == chain.chances.size
      and is_timed_only_if_reached(chain.chances, first.beliefs, row, state, tick - first.tick)
  }
}

spec fn has_same_evidence(step: Step, other: Step) -> Bool {
  step.tick == other.tick and identical(step.evidence, other.evidence)
}

pub spec fn Filter.size(self) -> Int { @chain.chances.size }

pub spec fn Filter.chances_from(self, state: Int) -> [Weight] { @chain.chances.get(state) else [] }

pub spec fn Filter.latest_tick(self) -> Int { @latest.tick }

// How many steps before the latest can be revised.
pub spec fn Filter.revisable_steps(self) -> Int { min(@earlier.size, @hindsight) }

// The steps that are kept, oldest first.
spec fn Filter.steps(self) -> [Step] { @earlier.items() + [@latest] }

// These two stand for the latest step's if they're asked for one that isn't kept.
spec fn Filter.step_back(self, back: Int) -> Step {
  if 1 <= back <= @earlier.size { @earlier.items()[@earlier.size - back] } else { @latest }
}

spec fn Filter.time_back(self, back: Int) -> [Vector] {
  if 1 <= back <= @earlier_times.size {
    @earlier_times.items()[@earlier_times.size - back]
  } else {
    @time
  }
}

pub spec fn Filter.steps_after(self, tick: Int) -> Int { count_after(@steps(), tick) }

pub spec fn Filter.has_step_at(self, tick: Int) -> Bool {
  @step_back(@steps_after(tick)).tick == tick
}

pub spec fn Filter.evidence_back(self, back: Int) -> [Weight] { @step_back(back).evidence }

pub spec fn Filter.oldest_tick(self) -> Int { @step_back(@revisable_steps()).tick }

pub spec fn Filter.step_tick(self, steps_back: Int) -> Int? {
  if 0 <= steps_back <= @revisable_steps() { @step_back(steps_back).tick } else { none }
}

// Whether there's a step at this tick, in its place among an older filter's. Those after it have
// the evidence that they had, and those before it are as they were, unless they're beyond the
// hindsight and have been dropped.
pub spec fn Filter.keeps_steps_of(self, older: Filter, tick: Int) -> Bool {
  steps_late = older.steps_after(tick)
  added = if older.step_back(steps_late).tick == tick { 0 } else { 1 }
  steps_late <= @earlier_times.size <= older.earlier_times.size + added
    and min(older.earlier.size + added, @hindsight) <= @earlier.size <= older.earlier.size + added
    and @step_back(steps_late).tick == tick
    and every back in 0..steps_late { has_same_evidence(@step_back(back), older.step_back(back)) }
    and every back in steps_late + 1..=@earlier.size {
      identical(@step_back(back), older.step_back(back - added))
    }
    and every back in steps_late + 1..=@earlier_times.size {
      identical(@time_back(back), older.time_back(back - added))
    }
}

// Whether each step that's kept is within the hindsight, or is followed by one that's after the
// earliest tick. Only the second kind keeps its time.
pub spec fn Filter.keeps_nothing_spare(self) -> Bool {
  @earlier.size <= max(@hindsight, @earlier_times.size)
    and (@earlier_times.size == 0 or @earliest < @step_back(@earlier_times.size - 1).tick)
}

spec fn Filter.is_one_step_past(self, older: Filter) -> Bool {
  identical(@earlier.items(), older.steps())
    and identical(@earlier_times.items(), older.earlier_times.items() + [older.time])
}

// Whether the steps before the latest are those that an older filter had before that tick.
spec fn Filter.goes_on_from(self, older: Filter) -> Bool {
  if @latest.tick != older.latest.tick { return @is_one_step_past(older) }
  identical(@earlier, older.earlier) and identical(@earlier_times, older.earlier_times)
}

// Whether it's what an older filter was before some steps, which are listed latest first.
spec fn Filter.has_undone(self, older: Filter, undone: [Step]) -> Bool {
  @has_same_limits_as(older)
    and @earlier.size + undone.size == older.earlier.size
    and @earlier_times.size + undone.size == older.earlier_times.size
    and every back, step in undone { identical(step, older.step_back(back)) }
    and every back in 0..=@earlier.size {
      identical(@step_back(back), older.step_back(back + undone.size))
    }
    and every back in 0..=@earlier_times.size {
      identical(@time_back(back), older.time_back(back + undone.size))
    }
}

// Whether it has the last few of an older filter's steps, with all that are within the hindsight.
spec fn Filter.is_tail_of(self, older: Filter) -> Bool {
  identical(self, Filter {
    ..older,
    earliest: @earliest,
    earlier: @earlier,
    earlier_times: @earlier_times,
  })
    and older.revisable_steps() <= @earlier.size <= older.earlier.size
    and @earlier_times.size <= older.earlier_times.size
    and identical(@earlier.items(), older.earlier.items()[older.earlier.size - @earlier.size..])
    and identical(
      @earlier_times.items(),
      older.earlier_times.items()[older.earlier_times.size - @earlier_times.size..],
    )
}

// Whether a step has weight and time for just the paths of an older filter that fit some evidence.
spec fn Filter.has_weighed(self, older: Filter, back: Int, tick: Int, evidence: [Weight]) -> Bool {
  (older.step_back(back).tick == tick or identical(@step_back(back).evidence, evidence))
    and every reached in 0..@size() {
      has_weight(@step_back(back).beliefs, reached)
        == (older.is_possible_from(back, reached, tick) and has_weight(evidence, reached))
    }
    and every state in 0..@timed_states() {
      every reached in 0..@size() {
        @has_time(back, state, reached)
          == (older.may_have_time(back, state, reached, tick) and has_weight(evidence, reached))
      }
    }
}

// Whether a state can be reached from the start at this tick, leaving observations aside.
pub spec fn Filter.is_reachable(self, state: Int, tick: Int) -> Bool {
  can_reach(@chain.chances, @first.beliefs, state, tick - @first.tick)
}

// Whether it can be reached at this tick from a state that the latest step left possible.
pub spec fn Filter.is_possible_without_hindsight(self, state: Int, tick: Int) -> Bool {
  @is_possible_from(0, state, tick)
}

// The same, from the step that's `back` steps before the latest.
pub spec fn Filter.is_possible_from(self, back: Int, state: Int, tick: Int) -> Bool {
  can_reach(@chain.chances, @step_back(back).beliefs, state, tick - @step_back(back).tick)
}

// Whether it lies, at this tick, on a path through states that the steps around it left possible.
pub spec fn Filter.is_possible_with_hindsight(self, state: Int, tick: Int) -> Bool {
  any at in 0..@steps().size {
    covers(@steps(), at, tick) and fits(@chain.chances, @steps(), at, state, tick)
  }
}

// Whether it could be reached at any tick from the start up to, but not including, the current one.
pub spec fn Filter.was_ever_reachable(self, state: Int) -> Bool {
  can_ever_reach(@chain.chances, @first.beliefs, state, @now - @first.tick)
}

pub spec fn Filter.timed_states(self) -> Int { @time.size }

// Whether time in a state has been counted for the paths that are in `reached` at a step.
pub spec fn Filter.has_time(self, back: Int, state: Int, reached: Int) -> Bool {
  links(@time_back(back), state, reached)
}

pub spec fn Filter.has_no_time(self) -> Bool {
  every state in 0..@size() {
    every reached in 0..@size() { not @has_time(0, state, reached) }
  }
}

// Whether a path that's still possible, and is in `reached` at a tick, has spent time in a state.
pub spec fn Filter.may_have_time(self, back: Int, state: Int, reached: Int, tick: Int) -> Bool {
  0 <= state < @time_back(back).size
    and can_have_time(
      @chain.chances,
      @step_back(back).beliefs,
      @time_back(back)[state],
      state,
      reached,
      tick - @step_back(back).tick,
    )
}

pub spec fn Filter.may_have_been_in(self, state: Int) -> Bool {
  any reached in 0..@size() { @may_have_time(0, state, reached, @now) }
}

pub spec fn Filter.starts_with(self, start: [Weight], chances: [Vector], tick: Int) -> Bool {
  identical(@chain.chances, chances)
    and identical(@first, @latest)
    and identical(@first.beliefs, start)
    and @first.tick == tick
}

pub spec fn Filter.has_same_model_as(self, other: Filter) -> Bool {
  identical(@chain.chances, other.chain.chances)
    and identical(@first, other.first)
    and @hindsight == other.hindsight
    and @allowed_lateness == other.allowed_lateness
    and @time.size == other.time.size
}

spec fn Filter.has_same_limits_as(self, other: Filter) -> Bool {
  @has_same_model_as(other) and @earliest == other.earliest and @now == other.now
}

// Whether they differ at most in the current tick, and in the leaps that they've prepared.
pub spec fn Filter.knows_same_as(self, other: Filter) -> Bool {
  @has_same_model_as(other)
    and identical(@latest, other.latest)
    and identical(@earlier, other.earlier)
    and identical(@time, other.time)
    and identical(@earlier_times, other.earlier_times)
    and @earliest == other.earliest
}

// Dropping the oldest steps never drops one that was just taken in, or any after it.
proof fn tail_keeps_steps(
  before: Filter,
  whole: Filter,
  tail: Filter,
  tick: Int,
  evidence: [Weight],
) {
  spec steps_late = before.steps_after(tick)

  require whole.keeps_steps_of(before, tick), whole.has_weighed(before, steps_late, tick, evidence)
  require tail.is_tail_of(whole), tail.earliest <= tick

  claim tail.keeps_steps_of(before, tick) and tail.has_weighed(before, steps_late, tick, evidence)
}
