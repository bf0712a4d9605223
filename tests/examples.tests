// The models that the worked examples share, and short ways to feed and read them.

import beliefs { Estimate, Outcome, Settings, Tracker }
import ./helpers { new_tracker }

pub const occupied = 1
pub const healthy = 0
pub const broken = 1

// A room is empty or occupied.
pub fn new_room(settings: Settings) -> Tracker<Int> {
  new_tracker([1.0, 1.0], [[0.9, 0.1], [0.2, 0.8]], settings)
}

// A pump starts out healthy, and once it's broken it never mends.
pub fn new_pump(settings: Settings) -> Tracker<Int> {
  new_tracker([1.0, 0.0], [[0.9, 0.1], [0.0, 1.0]], settings)
}

pub fn see(edit tracker: Tracker<Int>, tick: Int, likelihoods: [Int; 2]) -> Outcome {
  tracker.observe(tick, state => F64(likelihoods[state]))
}

pub fn chance(estimate: Estimate<Int>?, state: Int) -> Text? {
  (try estimate).probabilities[state].to_fixed(6)
}

pub fn times(tracker: Tracker<Int>) -> List<Text> {
  tracker.expected_ticks().map((_, ticks) => ticks.to_fixed(6))
}

// Returns the ticks of the steps that can be revised, latest first.
pub fn steps(tracker: Tracker<Int>) -> List<Int> {
  var ticks = List<Int>()
  while tracker.revised(ticks.size) is some(estimate) { ticks.push(estimate.tick) }
  ticks
}
