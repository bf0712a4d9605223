// The filter's claims are written in terms of these. They're only for the proofs.

part of filter

spec fn follows(chances: [Vector], first: Step, step: Step) -> Bool {
  first.tick <= step.tick
    and step.evidence.size == chances.size
    and has_any_weight(step.beliefs)
    and only_reached(chances, first.beliefs, step.beliefs, step.tick - first.tick)
}

spec fn is_time_for(chain: Chain, first: Step, tick: Int, time: [Vector]) -> Bool {
  time.size == chain.timed_states() and every state, row in time {
    row.size == chain.chances.size
      and is_timed_only_if_reached(chain.chances, first.beliefs, row, state, tick - first.tick)
  }
}

spec fn has_same_evidence(step: Step, other: Step) -> Bool {
  step.tick == other.tick and identical(step.evidence, other.evidence)
}

pub spec fn Filter.size(self) -> Int { @chain.chances.size }

pub spec fn Filter.chances_from(self, state: Int) -> [Weight] { @chain.chances.get(state) else [] }

pub spec fn Filter.latest_tick(self) -> Int { @latest.tick }

// How many steps before the latest can be revised.
pub spec fn Filter.revisable_steps(self) -> Int { min(@earlier.size, @hindsight) }

// The steps that are kept, oldest first.
spec fn Filter.steps(self) -> [Step] { @earlier.items() + [@latest] }

// These two stand for the latest step's if they're asked for one that isn't kept.
spec fn Filter.step_back(self, back: Int) -> Step {
  if 1 <= back <= @earlier.size { @earlier.items()[@earlier.size - back] } else { @latest }
}

spec fn Filter.time_back(self, back: Int) -> [Vector] {
  if 1 <= back <= @earlier_times.size {
    @earlier_times.items()[@earlier_times.size - back]
  } else {
    @time
  }
}

pub spec fn Filter.steps_after(self, tick: Int) -> Int { count_after(@steps(), tick) }

pub spec fn Filter.has_step_at(self, tick: Int) -> Bool {
  @step_back(@steps_after(tick)).tick == tick
}

pub spec fn Filter.evidence_back(self, back: Int) -> [Weight] { @step_back(back).evidence }

pub spec fn Filter.oldest_tick(self) -> Int { @step_back(@revisable_steps()).tick }

pub spec fn Filter.step_tick(self, steps_back: Int) -> Int? {
  if 0 <= steps_back <= @revisable_steps() { @step_back(steps_back).tick } else { none }
}

// Whether there's a step at this tick, in its place among an older filter's. Those after it have
// the evidence that they had, and those before it are as they were, unless they're beyond the
// hindsight and have been dropped.
pub spec fn Filter.keeps_steps_of(self, older: Filter, tick: Int) -> Bool {
  steps_late = older.steps_after(tick)
  added = if older.step_back(steps_late).tick == tick { 0 } else { 1 }
  steps_late <= @earlier_times.size <= older.earlier_times.size + added
    and min(older.earlier.size + added, @hindsight) <= @earlier.size <= older.earlier.size + added
    and @step_back(steps_late).tick == tick
    and every back in 0..steps_late { has_same_evidence(@step_back(back), older.step_back(back)) }
    and every back in steps_late + 1..=@earlier.size {
      identical(@step_back(back), older.step_back(back - added))
    }
    and every back in steps_late + 1..=@earlier_times.size {
      identical(@time_back(back), older.time_back(back - added))
    }
}

// Whether each step that's kept is within the hindsight, or is followed by one that's after the
// earliest tick. Only the second kind keeps its time.
pub spec fn Filter.keeps_nothing_spare(self) -> Bool {
  @earlier.size <= max(@hindsight, @earlier_times.size)
    and (@earlier_times.size == 0 or @earliest < @step_back(@earlier_times.size - 1).tick)
}

spec fn Filter.is_one_step_past(self, older: Filter) -> Bool {
  identical(@earlier.items(), older.steps())
    and identical(@earlier_times.items(), older.earlier_times.items() + [older.time])
}

// Whether the steps before the latest are those that an older filter had before that tick.
spec fn Filter.goes_on_from(self, older: Filter) -> Bool {
  if @latest.tick != older.latest.tick { return @is_one_step_past(older) }
  identical(@earlier, older.earlier) and identical(@earlier_times, older.earlier_times)
}

// Whether it's what an older filter was before some steps, which are listed latest first.
spec fn Filter.has_undone(self, older: Filter, undone: [Step]) -> Bool {
  @has_same_limits_as(older)
    and @earlier.size + undone.size == older.earlier.size
    and @earlier_times.size + undone.size == older.earlier_times.size
    and every back, step in undone { identical(step, older.step_back(back)) }
    and every back in 0..=@earlier.size {
      identical(@step_back(back), older.step_back(back + undone.size))
    }
    and every back in 0..=@earlier_times.size {
      identical(@time_back(back), older.time_back(back + undone.size))
    }
}

// Whether it has the last few of an older filter's steps, with all that are within the hindsight.
spec fn Filter.is_tail_of(self, older: Filter) -> Bool {
  identical(self, Filter {
    ..older,
    earliest: @earliest,
    earlier: @earlier,
    earlier_times: @earlier_times,
  })
    and older.revisable_steps() <= @earlier.size <= older.earlier.size
    and @earlier_times.size <= older.earlier_times.size
    and identical(@earlier.items(), older.earlier.items()[older.earlier.size - @earlier.size..])
    and identical(
      @earlier_times.items(),
      older.earlier_times.items()[older.earlier_times.size - @earlier_times.size..],
    )
}

// Whether a step has weight and time for just the paths of an older filter that fit some evidence.
spec fn Filter.has_weighed(self, older: Filter, back: Int, tick: Int, evidence: [Weight]) -> Bool {
  (older.step_back(back).tick == tick or identical(@step_back(back).evidence, evidence))
    and every reached in 0..@size() {
      has_weight(@step_back(back).beliefs, reached)
        == (older.is_possible_from(back, reached, tick) and has_weight(evidence, reached))
    }
    and every state in 0..@timed_states() {
      every reached in 0..@size() {
        @has_time(back, state, reached)
          == (older.may_have_time(back, state, reached, tick) and has_weight(evidence, reached))
      }
    }
}

// Whether a state can be reached from the start at this tick, leaving observations aside.
pub spec fn Filter.is_reachable(self, state: Int, tick: Int) -> Bool {
  can_reach(@chain.chances, @first.beliefs, state, tick - @first.tick)
}

// Whether it can be reached at this tick from a state that the latest step left possible.
pub spec fn Filter.is_possible_without_hindsight(self, state: Int, tick: Int) -> Bool {
  @is_possible_from(0, state, tick)
}

// The same, from the step that's `back` steps before the latest.
pub spec fn Filter.is_possible_from(self, back: Int, state: Int, tick: Int) -> Bool {
  can_reach(@chain.chances, @step_back(back).beliefs, state, tick - @step_back(back).tick)
}

// Whether it lies, at this tick, on a path through states that the steps around it left possible.
pub spec fn Filter.is_possible_with_hindsight(self, state: Int, tick: Int) -> Bool {
  any at in 0..@steps().size {
    covers(@steps(), at, tick) and fits(@chain.chances, @steps(), at, state, tick)
  }
}

// Whether it could be reached at any tick from the start up to, but not including, the current one.
pub spec fn Filter.was_ever_reachable(self, state: Int) -> Bool {
  can_ever_reach(@chain.chances, @first.beliefs, state, @now - @first.tick)
}

pub spec fn Filter.timed_states(self) -> Int { @time.size }

// Whether time in a state has been counted for the paths that are in `reached` at a step.
pub spec fn Filter.has_time(self, back: Int, state: Int, reached: Int) -> Bool {
  links(@time_back(back), state, reached)
}

pub spec fn Filter.has_no_time(self) -> Bool {
  every state in 0..@size() {
    every reached in 0..@size() { not @has_time(0, state, reached) }
  }
}

// Whether a path that's still possible, and is in `reached` at a tick, has spent time in a state.
pub spec fn Filter.may_have_time(self, back: Int, state: Int, reached: Int, tick: Int) -> Bool {
  0 <= state < @time_back(back).size
    and can_have_time(
      @chain.chances,
      @step_back(back).beliefs,
      @time_back(back)[state],
      state,
      reached,
      tick - @step_back(back).tick,
    )
}

pub spec fn Filter.may_have_been_in(self, state: Int) -> Bool {
  any reached in 0..@size() { @may_have_time(0, state, reached, @now) }
}

pub spec fn Filter.starts_with(self, start: [Weight], chances: [Vector], tick: Int) -> Bool {
  identical(@chain.chances, chances)
    and identical(@first, @latest)
    and identical(@first.beliefs, start)
    and @first.tick == tick
}

pub spec fn Filter.has_same_model_as(self, other: Filter) -> Bool {
  identical(@chain.chances, other.chain.chances)
    and identical(@first, other.first)
    and @hindsight == other.hindsight
    and @allowed_lateness == other.allowed_lateness
    and @time.size == other.time.size
}

spec fn Filter.has_same_limits_as(self, other: Filter) -> Bool {
  @has_same_model_as(other) and @earliest == other.earliest and @now == other.now
}

// Whether they differ at most in the current tick, and in the leaps that they've prepared.
pub spec fn Filter.knows_same_as(self, other: Filter) -> Bool {
  @has_same_model_as(other)
    and identical(@latest, other.latest)
    and identical(@earlier, other.earlier)
    and identical(@time, other.time)
    and identical(@earlier_times, other.earlier_times)
    and @earliest == other.earliest
}

// Dropping the oldest steps never drops one that was just taken in, or any after it.
proof fn tail_keeps_steps(
  before: Filter,
  whole: Filter,
  tail: Filter,
  tick: Int,
  evidence: [Weight],
) {
  spec steps_late = before.steps_after(tick)

  require whole.keeps_steps_of(before, tick), whole.has_weighed(before, steps_late, tick, evidence)
  require tail.is_tail_of(whole), tail.earliest <= tick

  claim tail.keeps_steps_of(before, tick) and tail.has_weighed(before, steps_late, tick, evidence)
}
