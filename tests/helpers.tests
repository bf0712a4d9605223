// What the tests share: generated models, those of the worked examples, and short ways to feed and
// read a tracker. It's all in plain floats, and uses only the package's public calls.

import beliefs { Change, Estimate, Outcome, Settings, Tracker }

pub const most_states = 6

pub type StateCount = Int where 1 <= it <= most_states
pub type Level = Int where 0 <= it <= 3  // Zeros have to be common, to make states unreachable.
pub type Levels = [Level; most_states]   // A model with fewer states uses the first few.
pub type Numbers = List<F64>

pub fn numbers_of(levels: Levels, size: Size) -> Numbers { levels[..size].map(level => F64(level)) }

pub fn shares(numbers: [F64]) -> Numbers {
  total = numbers.sum()
  numbers.map(number => number / total)
}

pub fn sure_of(state: Int, size: Size) -> Numbers {
  List.filled_by(size, other => if other == state { 1.0 } else { 0.0 })
}

// Levels that are all 0 stand for being sure of one state.
pub fn shares_or_sure(levels: Levels, size: Size, sure: Int) -> Numbers {
  numbers = numbers_of(levels, size)
  if numbers.sum() == 0.0 { sure_of(sure, size) } else { shares(numbers) }
}

// Spreads a small generated number over all 64 bits, so that a gap made from it has bits set all
// through it. The factor is 2^64 divided by the golden ratio.
pub fn scrambled(seed: u64) -> u64 { seed *% 0x9e37_79b9_7f4a_7c15 }

// Leaves the tracker to work out each chance of staying.
pub fn new_tracker(start: [F64], chances: [Numbers], settings: Settings) -> Tracker<Int> {
  var changes = List<Change<Int>>()
  for from, row in chances {
    for to, chance in row {
      if from != to { changes.push(Change { from, to, chance }) }
    }
  }

  states = List.filled_by(start.size, state => (Int(state), start[state]))
  Tracker<Int>.new(states, changes, settings)
}

// Numbers from all over an F64's range.
pub table Number | value: F64 {
  nothing        | 0.0
  least          | 5e-324
  tiny           | 1e-200
  small          | 1e-17
  ordinary       | 0.3
  half           | 0.5
  large          | 1e200
  most           | 1.7976931348623157e308
}

pub type EarlyTick = Int where 0 <= it <= 4

// Takes each of three states' chances of changing to the other two.
pub fn changes_of(leaving: [[Number; 2]; 3]) -> List<Change<Int>> {
  var changes = List<Change<Int>>()
  for from, chances in leaving {
    for offset, chance in chances {
      // A state has two changes, so neither may be more than a half.
      changes.push(Change { from, to: (from + offset + 1) % 3, chance: min(chance.value, 0.5) })
    }
  }

  changes
}

// A room is empty, which is state 0, or occupied.
pub const occupied = 1
pub const room_chances: List<Numbers> = [[0.9, 0.1], [0.2, 0.8]]

pub fn new_room(settings: Settings) -> Tracker<Int> {
  new_tracker([1.0, 1.0], room_chances, settings)
}

pub const healthy = 0
pub const broken = 1

// A pump starts out healthy, and once it's broken it never mends.
pub fn new_two_state_pump(settings: Settings) -> Tracker<Int> {
  new_tracker([1.0, 0.0], [[0.9, 0.1], [0.0, 1.0]], settings)
}

pub type Pump = healthy | worn | broken | spare

// A pump wears and then breaks, and nothing turns it into a spare.
pub fn new_wearing_pump(settings: Settings = Settings {}) -> Tracker<Pump> {
  Tracker<Pump>.new(
    [(:healthy, 1.0), (:worn, 0.0), (:broken, 0.0), (:spare, 0.0)],
    [
      Change { from: :healthy, to: :worn, chance: 0.25 },
      Change { from: :worn, to: :broken, chance: 0.5 },
      Change { from: :spare, to: :healthy, chance: 0.5 },
    ],
    settings,
  )
}

// Takes the likelihoods in the order of the states.
pub fn see(edit tracker: Tracker<Int>, tick: Int, likelihoods: [F64]) -> Outcome {
  tracker.observe(tick, state => likelihoods[state])
}

// Returns the ticks of the steps that can be revised, latest first.
pub fn steps(tracker: Tracker<Int>) -> List<Int> {
  var ticks = List<Int>()
  while tracker.revised(ticks.size) is some(estimate) { ticks.push(estimate.tick) }
  ticks
}

// Returns each state's number to six places.
pub fn rounded<State: Key>(numbers: Map<State, F64>) -> List<Text> {
  numbers.map((_, number) => number.to_fixed(6))
}

pub fn rounded_probability(estimate: Estimate<Int>?, state: Int) -> Text? {
  (try estimate).probabilities[state].to_fixed(6)
}

// Compares 12 digits, however small a number is, so a zero has to be matched exactly.
pub fn are_relatively_near(actual: Map<Int, F64>, expected: [F64]) -> Bool {
  actual.size == expected.size
    and every state, number in expected { actual[state].is_near(number, number * 1e-12) }
}

// Compares 12 decimal places, so any tiny number matches a zero.
pub fn are_absolutely_near<State: Key>(actual: Map<State, F64>, expected: [F64]) -> Bool {
  actual.size == expected.size
    and every at, number in expected { actual.value_at(at).is_near(number, 1e-12) }
}
