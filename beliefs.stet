// Keeps running probabilities over hidden states, from noisy observations at irregular times.

pub module

// To keep importers' releases working, code that's generic in State, here and in src/model.stet,
// must have no guard that takes a long proof. Each importer proves those guards again, for its own
// State, and a long proof then passes for some importers and fails for others.
//
// It takes one to show that a vector has a weight for each state. So say that in a `claim` or a
// `proved require`, and not in a `where` or a plain `require`, and leave indexing a vector to code
// that isn't generic. Add each new call to test/setup.sh, so that the scripts check this.
must only panic explicitly
must terminate

import ./src/filter { Filter }
import ./src/model { Model, are_distinct, is_row_for, is_valid_model }
import ./src/outcomes
import ./src/steps
import ./src/sway { is_cut_down }
import ./src/vectors
import ./src/weight { Weight, is_weight }

pub type Tick = steps.Tick
pub type Change<State> = model.Change<State>
pub type ModelError = model.ModelError
pub type Outcome = outcomes.Outcome
pub type Refusal = outcomes.Refusal
pub type SwayLimit = sway.SwayLimit

// No probability could be above 1, so that isn't allowed as a threshold.
pub type Confidence = F64 where 0.0 <= it < 1.0

pub data Settings {
  // A state is named only if its probability is above this.
  confidence: Confidence = 0.95,
  // How many steps back an estimate can be revised. A step is the start, or a tick at which an
  // observation was accepted.
  hindsight: Size = 8,
  // The tick that the starting weights describe. All the time from then on counts, so if your ticks
  // are clock times, set it to the time at which you start tracking.
  start_tick: Tick = 0,
  // Whether `expected_ticks` can be called. It multiplies the time and memory that a tracker needs
  // by about its number of states.
  counts_time: Bool = true,
  // How many ticks before the latest step an observation may be for. The steps within it are kept,
  // whatever the hindsight.
  allowed_lateness: Tick = 0,
  // A likelihood that's smaller than its observation's largest by a factor of more than this counts
  // as the largest divided by this. One of 0 stays 0, and still rules its state out.
  sway_limit: SwayLimit? = none,
}

// What's believed about one tick.
pub data Estimate<State: Key> {
  tick: Int,
  // Has every state, in the order that they were declared.
  probabilities: Map<State, F64>,
  // The likeliest state, or none if it's tied with another or isn't above the threshold. A lead
  // that's small enough to be rounding doesn't count.
  state: State?,
}

pub type Tracker<State: Key + Copy + Owned> {
  states: List<State>,
  pub readonly settings: Settings,
  filter: Filter,
}
  claim @states.size == @filter.size() and are_distinct(@states)
  claim @filter.history.hindsight == @settings.hindsight
  claim @filter.history.allowed_lateness == @settings.allowed_lateness
    and @filter.history.keeps_nothing_spare()
  claim @filter.history.earliest
    == max(@filter.history.latest_tick() - @settings.allowed_lateness, @settings.start_tick)
  claim @filter.timed_states() == if @settings.counts_time { @states.size } else { 0 }

// Takes each state with its starting weight, and the chances of changing in one tick. Only the
// weights' ratios matter. A change that isn't listed never happens, and whatever a state's changes
// leave over is its chance of staying as it is.
pub fn Tracker.new<State: Key + Copy + Owned + Shown>(
  states: [(State, F64)],
  changes: [Change<State>],
  settings: Settings = Settings {},
) -> Tracker<State> fails ModelError {
  claim succeeds == is_valid_model(states, changes)
  claim if succeeds {
    identical(result.settings, settings)
      and result.states == states.map(pair => pair.0)
      and result.filter.now == settings.start_tick
      and result.filter.history.latest_tick() == settings.start_tick
      and result.filter.history.revisable_steps() == 0
      and result.filter.has_no_time()
  }

  claim if succeeds {
    every at, pair in states {
      result.filter.is_reachable(at, settings.start_tick) == (pair.1 > 0.0)
        and result.filter.is_possible_without_hindsight(at, settings.start_tick) == (pair.1 > 0.0)
        and is_row_for(pair.0, result.filter.chances_from(at), result.states, changes)
    }
  }

  checked = Model<State>.new(states, changes)
  Settings { start_tick, hindsight, allowed_lateness, counts_time, .. } = settings
  Tracker {
    states: checked.states,
    settings,
    filter: Filter.new(
      checked.start, checked.chances, start_tick, hindsight, allowed_lateness, counts_time,
    ),
  }
}

// Takes in an observation, as how likely it would be in each state. Only the likelihoods' ratios
// matter, so they may be densities, and those ratios are cut down to any sway limit. If it's
// impossible, time passes as though nothing was observed.
//
// The tick can be before the current one, and before the latest step's by up to the allowed
// lateness, but not before the start. The answers are then as if it had arrived in order.
pub fn Tracker.observe(edit self, tick: Int, likelihood_in: fn(State) -> F64) -> Outcome
    fails Refusal {
  spec before = (old self).filter
  spec earliest =
    max(before.history.latest_tick() - old @settings.allowed_lateness, old @settings.start_tick)
  spec steps_late = before.history.steps_after(tick)

  claim fails == (tick < earliest or any state in @states { not is_weight(likelihood_in(state)) })
  claim if fails { identical(self, old self) } else { @filter.now == max(before.now, tick) }
  claim identical(self, Tracker { ..old self, filter: @filter })
    and @filter.has_same_model_as(before)
  claim if succeeds {
    (result == :accepted) == any at, state in @states {
      before.is_possible_with_hindsight(at, tick) and likelihood_in(state) > 0.0
    }
  }

  claim if succeeds and result == :impossible { @filter.knows_same_as(before) }
  claim if succeeds and result == :accepted { @filter.history.keeps_steps_of(before.history, tick) }
  claim if succeeds and result == :accepted and not before.history.has_step_at(tick) {
    given = @states.map(likelihood_in).map(number => Weight.of(number))
    is_cut_down(@filter.history.step_back(steps_late).evidence, given, @settings.sway_limit)
  }

  claim if succeeds and result == :accepted {
    @filter.history.latest_tick() == max(before.history.latest_tick(), tick)
      and every at, state in @states {
        @filter.is_possible_from(steps_late, at, tick)
          == (before.is_possible_from(steps_late, at, tick) and likelihood_in(state) > 0.0)
      }
  }

  claim if succeeds and result == :accepted {
    every timed in 0..@filter.timed_states() {
      every at, state in @states {
        @filter.has_time(steps_late, timed, at)
          == (before.may_have_time(steps_late, timed, at, tick) and likelihood_in(state) > 0.0)
      }
    }
  }

  @filter.observe(tick, @states.map(likelihood_in), @settings.sway_limit)
}

// Lets time pass, with nothing observed.
pub fn Tracker.advance_to(edit self, tick: Int) fails Refusal {
  claim fails == (tick < old @filter.now)
  claim identical(self, Tracker { ..old self, filter: @filter })
  claim if fails {
    identical(self, old self)
  } else {
    @filter.now == tick and @filter.knows_same_as(old @filter)
  }

  @filter.advance_to(tick)
}

// Returns the estimate for the latest tick that the tracker has been given.
pub fn Tracker.current(self) -> Estimate<State> {
  claim result.tick == @filter.now and @is_sound(result)
  claim every at, state in @states {
    (result.probabilities[state] != 0.0) == @filter.is_possible_without_hindsight(at, result.tick)
  }

  @estimate(@filter.now, @filter.current())
}

// Returns exactly what `current` would after `advance_to(tick)`, but lets no time pass, and changes
// no later answer. It edits the tracker only to keep the work of crossing a gap that long.
pub fn Tracker.forecast(edit self, tick: Int) -> Estimate<State> fails Refusal {
  claim fails == (tick < old @filter.now)
  claim identical(self, Tracker { ..old self, filter: @filter })
  claim if fails {
    identical(self, old self)
  } else {
    @filter.now == old @filter.now and @filter.knows_same_as(old @filter)
  }

  claim if succeeds { result.tick == tick and @is_sound(result) }
  claim if succeeds {
    every at, state in @states {
      (result.probabilities[state] != 0.0) == @filter.is_possible_without_hindsight(at, tick)
    }
  }

  beliefs = @filter.forecast(tick)
  @estimate(tick, beliefs)
}

// Returns the estimate for an earlier step, in the light of all that has been observed since. The
// latest step is 0 steps back. Returns none if there's no such step, or it's beyond the hindsight.
pub fn Tracker.revised(self, steps_back: Int) -> Estimate<State>? {
  claim (result is not none) == (0 <= steps_back <= @filter.history.revisable_steps())
  claim if result is some(estimate) {
    estimate.tick == @filter.history.step_tick(steps_back)
      and @is_sound(estimate)
      and @has_hindsight(estimate)
  }

  @revised_at(try @filter.history.tick_of(steps_back))
}

// Does the same for any tick, silent or not, from the oldest step within the hindsight up to the
// current tick. Returns none for any other.
pub fn Tracker.revised_at(self, tick: Int) -> Estimate<State>? {
  claim (result is not none) == (@filter.history.oldest_revisable_tick() <= tick <= @filter.now)
  claim if result is some(estimate) {
    estimate.tick == tick and @is_sound(estimate) and @has_hindsight(estimate)
  }

  @estimate(tick, try @filter.revised(tick))
}

// Returns the ticks that are expected to have been spent in each state, from the starting tick up
// to but not including the current one. Every observation so far counts, whatever the hindsight.
pub fn Tracker.expected_ticks(self) -> Map<State, F64> {
  require @settings.counts_time
  claim every at, state in @states { (result[state] != 0.0) == @filter.may_have_been_in(at) }
  claim every at, state in @states { result[state] == 0.0 or @filter.was_ever_reachable(at) }

  @by_state(@filter.expected_ticks())
}

fn Tracker.estimate(self, tick: Int, beliefs: [Weight]) -> Estimate<State> {
  proved require beliefs.size == @states.size

  probabilities = @by_state(beliefs)
  Estimate { tick, state: confident_state(probabilities, @settings.confidence), probabilities }
}

fn confident_state<State: Key + Copy>(probabilities: Map<State, F64>, confidence: F64) -> State? {
  claim is_verdict(result, probabilities, confidence)

  for state, probability in probabilities {
    if is_clearly_above(probability, confidence)
        and probabilities.all(
          (other, rival) => other == state or is_clearly_above(probability, rival)
        ) {
      return state
    }
  }

  none
}

// Probabilities that are really equal come out about 1e-16 apart, and that can grow with each
// observation. A lead has to be larger than this to count.
const margin = 1e-9

// The margin shrinks as a probability nears 1, so that any threshold can still be passed.
fn is_clearly_above(probability: F64, level: F64) -> Bool {
  probability > level and probability - level > min(margin, 1.0 - probability)
}

fn Tracker.by_state(self, weights: [Weight]) -> Map<State, F64> {
  proved require weights.size == @states.size
  claim every at, state in @states {
    result.get(state) is some(number) and (number != 0.0) == weights[at].is_positive()
  }

  var numbers = Map<State, F64>()
  for at, state in @states { numbers[state] = vectors.float_at(weights, at) }
  numbers
}

// The claims are written in terms of these.

// Whether an estimate gives nothing to a state that can't be reached, and names the right state.
spec fn Tracker.is_sound(self, estimate: Estimate<State>) -> Bool {
  is_verdict(estimate.state, estimate.probabilities, @settings.confidence)
    and every at, state in @states {
      estimate.probabilities.get(state) is some(probability)
        and (probability == 0.0 or @filter.is_reachable(at, estimate.tick))
    }
}

// Whether an estimate rules out just the states that the observations before and since rule out.
spec fn Tracker.has_hindsight(self, estimate: Estimate<State>) -> Bool {
  every at, state in @states {
    estimate.probabilities.get(state) is some(probability)
      and (probability != 0.0) == @filter.is_possible_with_hindsight(at, estimate.tick)
  }
}

// Whether a state is named just when it stands out.
spec fn is_verdict<State: Key>(
  named: State?,
  probabilities: Map<State, F64>,
  confidence: F64,
) -> Bool {
  if named is some(state) {
    stands_out(state, probabilities, confidence)
  } else {
    every state, _ in probabilities { not stands_out(state, probabilities, confidence) }
  }
}

spec fn stands_out<State: Key>(
  state: State,
  probabilities: Map<State, F64>,
  confidence: F64,
) -> Bool {
  probabilities.get(state) is some(probability)
    and clears(probability, confidence)
    and every other, rival in probabilities { other == state or clears(probability, rival) }
}

// This spells out the 1e-9 that the README promises, so that a change to `margin` breaks a proof.
spec fn clears(probability: F64, level: F64) -> Bool {
  lead = probability - level
  probability > level and (lead > 1e-9 or lead > 1.0 - probability)
}
