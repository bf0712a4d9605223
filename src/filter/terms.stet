// The filter's claims are written in terms of these. They're only for the proofs.

part of filter

spec fn follows(chances: [Vector], first: Step, step: Step) -> Bool {
  first.tick <= step.tick
    and step.evidence.size == chances.size
    and has_any_weight(step.beliefs)
    and only_reached(chances, first.beliefs, step.beliefs, step.tick - first.tick)
}

spec fn has_sound_time(chain: Chain, first: Step, timed: TimedStep) -> Bool {
  TimedStep { step, time } = timed
  time.size == chain.timed_states() and every state, row in time {
    row.size == chain.chances.size
      and is_timed_only_if_reached(chain.chances, first.beliefs, row, state, step.tick - first.tick)
  }
}

pub spec fn Filter.size(self) -> Int { @chain.chances.size }

pub spec fn Filter.chances_from(self, state: Int) -> [Weight] { @chain.chances.get(state) else [] }

// Whether a step has weight and time for just the paths of an older filter that fit some evidence.
spec fn Filter.has_weighed(self, older: Filter, back: Int, tick: Int, evidence: [Weight]) -> Bool {
  step = @history.step_back(back)
  (older.history.step_back(back).tick == tick or identical(step.evidence, evidence))
    and every reached in 0..@size() {
      has_weight(step.beliefs, reached)
        == (older.is_possible_from(back, reached, tick) and has_weight(evidence, reached))
    }
    and every state in 0..@timed_states() {
      every reached in 0..@size() {
        @has_time(back, state, reached)
          == (older.may_have_time(back, state, reached, tick) and has_weight(evidence, reached))
      }
    }
}

// Whether a state can be reached from the start at this tick, leaving observations aside.
pub spec fn Filter.is_reachable(self, state: Int, tick: Int) -> Bool {
  can_reach(@chain.chances, @first.beliefs, state, tick - @first.tick)
}

// Whether it can be reached at this tick from a state that the latest step left possible.
pub spec fn Filter.is_possible_without_hindsight(self, state: Int, tick: Int) -> Bool {
  @is_possible_from(0, state, tick)
}

// The same, from the step that's `back` steps before the latest.
pub spec fn Filter.is_possible_from(self, back: Int, state: Int, tick: Int) -> Bool {
  step = @history.step_back(back)
  can_reach(@chain.chances, step.beliefs, state, tick - step.tick)
}

// Whether it lies, at this tick, on a path through states that the steps around it left possible.
pub spec fn Filter.is_possible_with_hindsight(self, state: Int, tick: Int) -> Bool {
  any at in 0..@history.steps().size {
    covers(@history.steps(), at, tick) and fits(@chain.chances, @history.steps(), at, state, tick)
  }
}

// Whether it could be reached at any tick from the start up to, but not including, the current one.
pub spec fn Filter.was_ever_reachable(self, state: Int) -> Bool {
  can_ever_reach(@chain.chances, @first.beliefs, state, @now - @first.tick)
}

pub spec fn Filter.timed_states(self) -> Int { @history.time_back(0).size }

// Whether time in a state has been counted for the paths that are in `reached` at a step.
pub spec fn Filter.has_time(self, back: Int, state: Int, reached: Int) -> Bool {
  links(@history.time_back(back), state, reached)
}

pub spec fn Filter.has_no_time(self) -> Bool {
  every state in 0..@size() {
    every reached in 0..@size() { not @has_time(0, state, reached) }
  }
}

// Whether a path that's still possible, and is in `reached` at a tick, has spent time in a state.
pub spec fn Filter.may_have_time(self, back: Int, state: Int, reached: Int, tick: Int) -> Bool {
  (step, time) = (@history.step_back(back), @history.time_back(back))
  0 <= state < time.size
    and can_have_time(@chain.chances, step.beliefs, time[state], state, reached, tick - step.tick)
}

pub spec fn Filter.may_have_been_in(self, state: Int) -> Bool {
  any reached in 0..@size() { @may_have_time(0, state, reached, @now) }
}

pub spec fn Filter.starts_with(self, start: [Weight], chances: [Vector], tick: Int) -> Bool {
  identical(@chain.chances, chances)
    and identical(@first, @history.step_back(0))
    and identical(@first.beliefs, start)
    and @first.tick == tick
}

pub spec fn Filter.has_same_model_as(self, other: Filter) -> Bool {
  identical(@chain.chances, other.chain.chances)
    and identical(@first, other.first)
    and @history.has_same_settings_as(other.history)
    and @timed_states() == other.timed_states()
}

spec fn Filter.has_same_model_and_clock_as(self, other: Filter) -> Bool {
  @has_same_model_as(other) and @now == other.now
}

// Whether they differ at most in the current tick, and in the leaps that they've prepared.
pub spec fn Filter.knows_same_as(self, other: Filter) -> Bool {
  @has_same_model_as(other) and identical(@history, other.history)
}

// Dropping the oldest steps never drops one that was just taken in, or any after it.
proof fn tail_keeps_steps(
  before: Filter,
  whole: Filter,
  tail: Filter,
  tick: Int,
  evidence: [Weight],
) {
  spec steps_late = before.history.steps_after(tick)

  require whole.history.keeps_steps_of(before.history, tick),
    whole.has_weighed(before, steps_late, tick, evidence)
  require tail.history.is_tail_of(whole.history), tail.history.earliest <= tick

  claim tail.history.keeps_steps_of(before.history, tick)
    and tail.has_weighed(before, steps_late, tick, evidence)
}

// With no step after a tick, there's no hindsight to rule a state out.
proof fn hindsight_needs_a_later_step(filter: Filter, tick: Int) {
  claim if tick >= filter.history.latest_tick() {
    filter.history.steps_after(tick) == 0 and every state in 0..filter.size() {
      filter.is_possible_with_hindsight(state, tick)
        == filter.is_possible_without_hindsight(state, tick)
    }
  }
}
