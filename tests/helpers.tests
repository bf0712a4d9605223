// What the comparisons with a reference share. It's all in plain floats.

import beliefs { Change, Settings, Tracker }

pub const most_states = 6

pub type StateCount = Int where 1 <= it <= most_states
pub type Level = Int where 0 <= it <= 3  // Zeros have to be common, to make states unreachable.
pub type Levels = [Level; most_states]   // A model with fewer states uses the first few.
pub type Numbers = List<F64>

pub fn numbers_of(levels: Levels, size: Size) -> Numbers { levels[..size].map(level => F64(level)) }

pub fn shares(numbers: [F64]) -> Numbers {
  total = numbers.sum()
  numbers.map(number => number / total)
}

pub fn sure_of(state: Int, size: Size) -> Numbers {
  List.filled_by(size, other => if other == state { 1.0 } else { 0.0 })
}

// Levels that are all 0 stand for being sure of one state.
pub fn shares_or_sure(levels: Levels, size: Size, sure: Int) -> Numbers {
  numbers = numbers_of(levels, size)
  if numbers.sum() == 0.0 { sure_of(sure, size) } else { shares(numbers) }
}

// The tolerance is relative, so a zero has to be matched exactly.
pub fn agree(actual: Map<Int, F64>, expected: [F64]) -> Bool {
  actual.size == expected.size
    and every state, number in expected { actual[state].is_near(number, number * 1e-12) }
}

// Leaves the tracker to work out each chance of staying.
pub fn new_tracker(start: [F64], chances: [Numbers], settings: Settings) -> Tracker<Int> {
  var changes = List<Change<Int>>()
  for from, row in chances {
    for to, chance in row {
      if from != to { changes.push(Change { from, to, chance }) }
    }
  }

  states = List.filled_by(start.size, state => (Int(state), start[state]))
  Tracker<Int>.new(states, changes, settings)
}
