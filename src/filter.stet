// What a tracker knows, and the calls that change it. States are known by their positions. Each of
// the algorithms has a part in filter/.

part filter/forward, filter/late, filter/backward, filter/time, filter/terms

import ./chain { Chain }
import ./outcomes { Outcome, Refusal }
import ./paths { are_reached, can_reach, only_reached, reach_continues, something_is_reached }
import ./steps {
  Step, Tick, any_fits, are_in_order, are_linked, count_after, covers, fits, goes_on, is_next,
  is_next_time, picking_goes_back, picks_fitting,
}
import ./sway { SwayLimit, is_cut_down }
import ./vectors { Matrix, Vector, has_any_weight, has_no_dead_end, has_weight, links }
import ./visits {
  are_timed, can_ever_reach, can_have_time, is_timed_only_if_reached, time_needs_reaching,
}
import ./weight { Weight, is_weight }

// The beliefs for `now` are worked out from the latest step when they're asked for, so that they
// don't depend, even in their rounding, on how often the time was advanced.
pub type Filter {
  chain: Chain,
  // Only the claims read this. It is stored so that tests can still compare whole filters.
  first: Step,
  latest: Step,
  // The steps before the latest, oldest first. One is kept while it's within the hindsight, or a
  // late observation could go back to it.
  earlier: Deque<Step>,
  pub readonly hindsight: Size,
  pub readonly allowed_lateness: Tick,
  // The earliest tick that an observation may be for.
  pub readonly earliest: Tick,
  // time[state][reached] is the expected ticks in `state` before the latest step, counting only the
  // paths that are in `reached` at that step. This lets new evidence revise the whole past without
  // its being kept. It's empty if time isn't being counted.
  time: Matrix,
  // What `time` was at the last few of the earlier steps. It's far larger than a step, so it's kept
  // only for those that a late observation could go back to.
  earlier_times: Deque<Matrix>,
  pub readonly now: Tick,
} where latest.tick <= now
  claim follows(@chain.chances, @first, @latest)
  claim every step in @earlier { follows(@chain.chances, @first, step) }
  claim are_in_order(@earlier.items() + [@latest])
  claim are_linked(@chain.chances, @earlier.items() + [@latest])
  // There's always a step for a late observation to go back to.
  claim @earlier_times.size <= @earlier.size and @step_back(@earlier_times.size).tick <= @earliest
  claim is_time_for(@chain, @first, @latest.tick, @time)
  claim every back in 1..=@earlier_times.size {
    is_time_for(@chain, @first, @step_back(back).tick, @time_back(back))
  }
  claim every back in 1..=@earlier_times.size {
    is_next_time(
      @chain.chances,
      @step_back(back),
      @time_back(back),
      @step_back(back - 1),
      @time_back(back - 1),
    )
  }

pub fn Filter.new(
  take start: Vector,
  take chances: Matrix,
  tick: Tick,
  hindsight: Size,
  allowed_lateness: Tick,
  counts_time: Bool,
) -> Filter {
  proved require chances.size == start.size and has_no_dead_end(chances) and has_any_weight(start)
  claim result.starts_with(old start, old chances, tick) and result.now == tick
  claim result.revisable_steps() == 0 and result.hindsight == hindsight
  claim result.allowed_lateness == allowed_lateness
    and result.earliest == tick
    and result.keeps_nothing_spare()
  claim result.has_no_time()
    and result.timed_states() == if counts_time { result.size() } else { 0 }

  time = List.filled(if counts_time { start.size } else { 0 }, vectors.zeros(start.size))
  latest = Step { tick, evidence: vectors.ones(start.size), beliefs: start }
  Filter {
    chain: Chain.new(chances, counts_time),
    first: latest,
    latest,
    earlier: Deque(),
    hindsight,
    allowed_lateness,
    earliest: tick,
    time,
    earlier_times: Deque(),
    now: tick,
  }
}

pub fn Filter.advance_to(edit self, tick: Int) fails Refusal {
  claim fails == (tick < old @now)
  claim if fails { identical(self, old self) } else { @now == tick and @knows_same_as(old self) }

  if tick < @now { fail :too_early(@now) }
  @move_clock_to(tick)
}

fn Filter.move_clock_to(edit self, tick: Tick) {
  @prepare_for(tick)
  @now = max(@now, tick)
}

// Every call that's given a new tick prepares for it first, so no gap is ever crossed unprepared.
// That's why the leaps that a forecast adds can't change a later answer, even in its rounding.
fn Filter.prepare_for(edit self, tick: Tick) { @chain.prepare(tick - @latest.tick) }

pub fn Filter.observe(edit self, tick: Int, likelihoods: [F64], sway_limit: SwayLimit?) -> Outcome
    fails Refusal {
  proved require likelihoods.size == @size()
  proved require @latest_tick() - @allowed_lateness <= @earliest
  spec before = old self
  spec steps_late = before.steps_after(tick)

  claim fails == (tick < before.earliest or likelihoods.any(number => not is_weight(number)))
  claim if fails { identical(self, before) } else { @now == max(before.now, tick) }
  claim @has_same_model_as(before)
  claim if succeeds {
    (result == :accepted) == any state in 0..@size() {
      before.is_possible_with_hindsight(state, tick) and likelihoods[state] > 0.0
    }
  }

  claim if succeeds and result == :impossible { @knows_same_as(before) }
  claim if succeeds and result == :accepted {
    @keeps_steps_of(before, tick)
      and @keeps_nothing_spare()
      and @latest_tick() == max(before.latest_tick(), tick)
      and @earliest == max(before.earliest, @latest_tick() - @allowed_lateness)
  }

  claim if succeeds and result == :accepted and not before.has_step_at(tick) {
    is_cut_down(
      @evidence_back(steps_late),
      likelihoods.map(number => Weight.of(number)),
      sway_limit,
    )
  }

  claim if succeeds and result == :accepted {
    every state in 0..@size() {
      @is_possible_from(steps_late, state, tick)
        == (before.is_possible_from(steps_late, state, tick) and likelihoods[state] > 0.0)
    }
  }

  claim if succeeds and result == :accepted {
    every state in 0..@timed_states() {
      every reached in 0..@size() {
        @has_time(steps_late, state, reached)
          == (before.may_have_time(steps_late, state, reached, tick) and likelihoods[reached] > 0.0)
      }
    }
  }

  if tick < @earliest { fail :too_early(@earliest) }
  if likelihoods.find_where(number => not is_weight(number)) is some(at) {
    fail :bad_likelihood(at)
  }

  @move_clock_to(tick)

  // This can't be left to `take_in`, which may be given the product of a tick's observations.
  evidence = sway.limited(likelihoods.map(number => Weight.of(number)), sway_limit)
  spec observed = evidence
  prove every state in 0..@size() { has_weight(observed, state) == (likelihoods[state] > 0.0) }
  prove every state in 0..@size() {
    @is_possible_with_hindsight(state, tick) == before.is_possible_with_hindsight(state, tick)
  }

  // With no step after the tick, there's no hindsight to rule a state out.
  prove if tick >= @latest.tick {
    steps_late == 0 and every state in 0..@size() {
      @is_possible_with_hindsight(state, tick) == @is_possible_without_hindsight(state, tick)
    }
  }

  outcome = if tick < @latest.tick {
    @take_in_late(tick, evidence)
  } else {
    @take_in(tick, evidence)
  }

  if outcome == :accepted {
    spec whole = self
    @forget()
    proof tail_keeps_steps(before, whole, self, tick, observed)
  }

  outcome
}

// Moves the earliest tick up behind the latest step, and drops what no call can need any more.
fn Filter.forget(edit self) {
  claim @earliest == max(old @earliest, @latest.tick - @allowed_lateness)
  claim @is_tail_of(old self) and @keeps_nothing_spare()

  @earliest = max(@earliest, @latest.tick - @allowed_lateness)

  // An observation for the earliest tick would go back to the last step that isn't after it.
  while @earlier_times.size > 0 and @step(@earlier_times.size - 1).tick <= @earliest {
    decreases @earlier_times.size

    @earlier_times.pop_front()
  }

  while @earlier.size > max(@hindsight, @earlier_times.size) {
    decreases @earlier.size

    @earlier.pop_front()
  }
}

pub fn Filter.current(self) -> Vector {
  claim result.size == @size()
  claim every state in 0..@size() {
    has_weight(result, state) == @is_possible_without_hindsight(state, @now)
  }

  claim every state in 0..@size() {
    if has_weight(result, state) { @is_reachable(state, @now) }
  }

  @beliefs_at(@now)
}

// Returns what `current` would after advancing to a tick. It keeps the leaps that it prepares, so
// that the next forecast needn't work them out again.
pub fn Filter.forecast(edit self, tick: Int) -> Vector fails Refusal {
  claim fails == (tick < old @now)
  claim if fails {
    identical(self, old self)
  } else {
    @now == old @now and @knows_same_as(old self)
  }

  claim if succeeds { result.size == @size() }
  claim if succeeds {
    every state in 0..@size() {
      has_weight(result, state) == @is_possible_without_hindsight(state, tick)
    }
  }

  claim if succeeds {
    every state in 0..@size() {
      if has_weight(result, state) { @is_reachable(state, tick) }
    }
  }

  if tick < @now { fail :too_early(@now) }
  @prepare_for(tick)
  @beliefs_at(tick)
}

// Returns the tick of the step that's this many before the latest, if it's within the hindsight.
pub fn Filter.tick_of(self, steps_back: Int) -> Int? {
  claim result == @step_tick(steps_back)

  if 0 <= steps_back <= @count_revisable_steps() { @step(steps_back).tick } else { none }
}

// Steps that are kept only for late observations don't extend the hindsight.
fn Filter.count_revisable_steps(self) -> Size { min(@earlier.size, @hindsight) }

fn Filter.step(self, steps_back: Size) -> read Step {
  require steps_back <= @earlier.size

  if steps_back == 0 { @latest } else { @earlier[@earlier.size - steps_back] }
}
