// What a tracker knows, and the calls that change it. States are known by their positions. Each of
// the algorithms has a part in filter/.

part filter/forward, filter/late, filter/backward, filter/time, filter/terms

import ./chain { Chain }
import ./history { History }
import ./outcomes { Outcome, Refusal }
import ./paths { are_reached, can_reach, only_reached, reach_continues, something_is_reached }
import ./steps {
  Step, Tick, TimedStep, any_fits, any_goes_on, are_linked, are_linked_in_time, covers, fits,
  has_same_evidence, is_next, is_next_time, path_fits_evidence, path_survives_redoing,
  picking_goes_back, picks_fitting,
}
import ./sway { SwayLimit, is_cut_down }
import ./vectors { Matrix, Vector, has_any_weight, has_no_dead_end, has_weight, links }
import ./visits {
  are_timed, can_ever_reach, can_have_time, is_timed_only_if_reached, time_needs_reaching,
}
import ./weight { Weight, is_weight }

// The beliefs for `now` are worked out from the latest step when they're asked for, so that they
// don't depend, even in their rounding, on how often the time was advanced.
pub type Filter {
  chain: Chain,
  // Only the claims read this. It is stored so that tests can still compare whole filters.
  first: Step,
  pub readonly history: History,
  pub readonly now: Tick,
}
  claim @history.latest_tick() <= @now
  claim every step in @history.steps() { follows(@chain.chances, @first, step) }
  claim are_linked(@chain.chances, @history.steps())
  claim every timed in @history.open_steps() { has_sound_time(@chain, @first, timed) }
  claim are_linked_in_time(@chain.chances, @history.open_steps())

pub fn Filter.new(
  take start: Vector,
  take chances: Matrix,
  tick: Tick,
  hindsight: Size,
  allowed_lateness: Tick,
  counts_time: Bool,
) -> Filter {
  proved require chances.size == start.size and has_no_dead_end(chances) and has_any_weight(start)
  claim result.starts_with(old start, old chances, tick) and result.now == tick
  claim result.history.revisable_steps() == 0 and result.history.hindsight == hindsight
  claim result.history.allowed_lateness == allowed_lateness
    and result.history.earliest == tick
    and result.history.keeps_nothing_spare()
  claim result.has_no_time()
    and result.timed_states() == if counts_time { result.size() } else { 0 }

  time = List.filled(if counts_time { start.size } else { 0 }, vectors.zeros(start.size))
  first = Step { tick, evidence: vectors.ones(start.size), beliefs: start }
  history = History.new(TimedStep { step: first, time }, hindsight, allowed_lateness)
  Filter { chain: Chain.new(chances, counts_time), first, history, now: tick }
}

pub fn Filter.advance_to(edit self, tick: Int) fails Refusal {
  claim fails == (tick < old @now)
  claim if fails { identical(self, old self) } else { @now == tick and @knows_same_as(old self) }

  if tick < @now { fail :too_early(@now) }
  @move_clock_to(tick)
}

fn Filter.move_clock_to(edit self, tick: Tick) {
  claim @now == max(old @now, tick) and @knows_same_as(old self)

  @prepare_for(tick)
  @now = max(@now, tick)
}

// Every call that's given a new tick prepares for it first, so no gap is ever crossed unprepared.
// That's why the leaps that a forecast adds can't change a later answer, even in its rounding.
inline fn Filter.prepare_for(edit self, tick: Tick) {
  @chain.prepare(tick - @history.latest().tick)
}

pub fn Filter.observe(edit self, tick: Int, likelihoods: [F64], sway_limit: SwayLimit?) -> Outcome
    fails Refusal {
  proved require likelihoods.size == @size()
  proved require @history.latest_tick() - @history.allowed_lateness <= @history.earliest
  spec before = old self
  spec steps_late = before.history.steps_after(tick)

  claim fails
    == (tick < before.history.earliest or likelihoods.any(number => not is_weight(number)))
  claim if fails { identical(self, before) } else { @now == max(before.now, tick) }
  claim @has_same_model_as(before)
  claim if succeeds {
    (result == :accepted) == any state in 0..@size() {
      before.is_possible_with_hindsight(state, tick) and likelihoods[state] > 0.0
    }
  }

  claim if succeeds and result == :impossible { @knows_same_as(before) }
  claim if succeeds and result == :accepted {
    @history.keeps_steps_of(before.history, tick)
      and @history.keeps_nothing_spare()
      and @history.latest_tick() == max(before.history.latest_tick(), tick)
      and @history.earliest
        == max(before.history.earliest, @history.latest_tick() - @history.allowed_lateness)
  }

  claim if succeeds and result == :accepted and not before.history.has_step_at(tick) {
    is_cut_down(
      @history.step_back(steps_late).evidence,
      likelihoods.map(number => Weight.of(number)),
      sway_limit,
    )
  }

  claim if succeeds and result == :accepted {
    every state in 0..@size() {
      @is_possible_from(steps_late, state, tick)
        == (before.is_possible_from(steps_late, state, tick) and likelihoods[state] > 0.0)
    }
  }

  claim if succeeds and result == :accepted {
    every state in 0..@timed_states() {
      every reached in 0..@size() {
        @has_time(steps_late, state, reached)
          == (before.may_have_time(steps_late, state, reached, tick) and likelihoods[reached] > 0.0)
      }
    }
  }

  if tick < @history.earliest { fail :too_early(@history.earliest) }
  if likelihoods.find_where(number => not is_weight(number)) is some(at) {
    fail :bad_likelihood(at)
  }

  @move_clock_to(tick)

  // This can't be left to `take_in`, which may be given the product of a tick's observations.
  evidence = sway.limited(likelihoods.map(number => Weight.of(number)), sway_limit)
  spec observed = evidence
  prove every state in 0..@size() { has_weight(observed, state) == (likelihoods[state] > 0.0) }
  prove every state in 0..@size() {
    @is_possible_with_hindsight(state, tick) == before.is_possible_with_hindsight(state, tick)
  }

  proof hindsight_needs_a_later_step(self, tick)
  outcome = if tick < @history.latest().tick {
    @take_in_late(tick, evidence)
  } else {
    @take_in(tick, evidence)
  }

  if outcome == :accepted {
    spec whole = self
    @history.forget()
    proof tail_keeps_steps(before, whole, self, tick, observed)
  }

  outcome
}

pub fn Filter.current(self) -> Vector {
  claim result.size == @size()
  claim every state in 0..@size() {
    has_weight(result, state) == @is_possible_without_hindsight(state, @now)
  }

  claim every state in 0..@size() {
    if has_weight(result, state) { @is_reachable(state, @now) }
  }

  @beliefs_at(@now)
}

// Returns what `current` would after advancing to a tick. It keeps the leaps that it prepares, so
// that the next forecast needn't work them out again.
pub fn Filter.forecast(edit self, tick: Int) -> Vector fails Refusal {
  claim fails == (tick < old @now)
  claim if fails {
    identical(self, old self)
  } else {
    @now == old @now and @knows_same_as(old self)
  }

  claim if succeeds { result.size == @size() }
  claim if succeeds {
    every state in 0..@size() {
      has_weight(result, state) == @is_possible_without_hindsight(state, tick)
    }
  }

  claim if succeeds {
    every state in 0..@size() {
      if has_weight(result, state) { @is_reachable(state, tick) }
    }
  }

  if tick < @now { fail :too_early(@now) }
  @prepare_for(tick)
  @beliefs_at(tick)
}
