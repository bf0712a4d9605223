// Keeps running probabilities over hidden states, from noisy observations at irregular times.

pub module

import ./src/filter { Filter }
import ./src/model { Model }
import ./src/weight { Weight }

pub type Tick = filter.Tick
pub type Change<State> = model.Change<State>
pub type ModelError = model.ModelError
pub type Outcome = filter.Outcome
pub type Refusal = filter.Refusal

// No probability could be above 1, so that isn't allowed as a threshold.
pub type Confidence = F64 where 0.0 <= it < 1.0

pub data Settings {
  // A state is named only if its probability is above this.
  confidence: Confidence = 0.95,
  // How many steps back an estimate can be revised. A step is the start, or a tick at which an
  // observation was accepted.
  hindsight: Size = 8,
  // The tick that the starting weights describe.
  start_tick: Tick = 0,
  // Whether `expected_ticks` can be called. It multiplies the time and memory that a tracker needs
  // by about its number of states.
  counts_time: Bool = true,
}

// What's believed about one tick.
pub data Estimate<State: Key> {
  tick: Int,
  // Has every state, in the order that they were declared.
  probabilities: Map<State, F64>,
  // The likeliest state, or none if it's tied with another or isn't above the threshold.
  state: State?,
}

pub type Tracker<State: Key + Copy + Owned> {
  states: List<State>,
  pub readonly settings: Settings,
  filter: Filter,
}

// Takes each state with its starting weight, and the chances of changing in one tick. Only the
// weights' ratios matter. A change that isn't listed never happens, and whatever a state's changes
// leave over is its chance of staying as it is.
pub fn Tracker.new<State: Key + Copy + Owned + Shown>(
  states: [(State, F64)],
  changes: [Change<State>],
  settings: Settings = Settings {},
) -> Tracker<State> fails ModelError {
  checked = Model<State>.new(states, changes)
  Settings { start_tick, hindsight, counts_time, .. } = settings
  Tracker {
    states: checked.states,
    settings,
    filter: Filter.new(checked.start, checked.chances, start_tick, hindsight, counts_time),
  }
}

// Takes in an observation, as how likely it would be in each state. Only the likelihoods' ratios
// matter, so they may be densities. If it's impossible, time passes as though nothing was observed.
//
// The tick can't be before that of the last accepted observation. It can be before the current one.
pub fn Tracker.observe(edit self, tick: Int, likelihood_in: fn(State) -> F64) -> Outcome
    fails Refusal {
  @filter.observe(tick, @states.map(likelihood_in))
}

// Lets time pass, with nothing observed.
pub fn Tracker.advance_to(edit self, tick: Int) fails Refusal { @filter.advance_to(tick) }

// Returns the estimate for the latest tick that the tracker has been given.
pub fn Tracker.current(self) -> Estimate<State> { @estimate(@filter.now, @filter.current()) }

// Returns the estimate for an earlier step, in the light of all that has been observed since. The
// latest step is 0 steps back. Returns none if there's no such step, or it's beyond the hindsight.
pub fn Tracker.revised(self, steps_back: Int) -> Estimate<State>? {
  @revised_at(try @filter.tick_of(steps_back))
}

// Does the same for any tick, silent or not, from the oldest step within the hindsight up to the
// current tick. Returns none for any other.
pub fn Tracker.revised_at(self, tick: Int) -> Estimate<State>? {
  @estimate(tick, try @filter.revised(tick))
}

// Returns the ticks that are expected to have been spent in each state, from the starting tick up
// to but not including the current one. Every observation so far counts, whatever the hindsight.
pub fn Tracker.expected_ticks(self) -> Map<State, F64> {
  require @settings.counts_time

  @by_state(@filter.expected_ticks())
}

fn Tracker.estimate(self, tick: Int, beliefs: [Weight]) -> Estimate<State> {
  probabilities = @by_state(beliefs)
  Estimate { tick, state: confident_state(probabilities, @settings.confidence), probabilities }
}

fn confident_state<State: Key + Copy>(probabilities: Map<State, F64>, confidence: F64) -> State? {
  for state, probability in probabilities {
    if probability > confidence
        and probabilities.all((other, rival) => other == state or rival < probability) {
      return state
    }
  }

  none
}

fn Tracker.by_state(self, weights: [Weight]) -> Map<State, F64> {
  var numbers = Map<State, F64>()
  for at, state in @states { numbers[state] = weights[at].to_float() }
  numbers
}
