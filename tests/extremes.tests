// Runs the package on numbers and gaps that plain floats couldn't follow, where only the totals can
// be checked.

import beliefs { Change, Estimate, Settings, Tracker }

table Number | value: F64 {
  nothing    | 0.0
  least      | 5e-324
  tiny       | 1e-200
  small      | 1e-17
  ordinary   | 0.3
  half       | 0.5
  large      | 1e200
  most       | 1.7976931348623157e308
}

type Doublings = Int where 0 <= it <= 62
type Sightings = List<(Doublings, [Number; 3])> where it.size <= 6

fn adds_up(numbers: Map<Int, F64>, total: F64) -> Bool {
  numbers.all((_, number) => number >= 0.0) and numbers.values().sum().is_near(total, total * 1e-12)
}

fn is_sensible(estimate: Estimate<Int>) -> Bool {
  adds_up(estimate.probabilities, 1.0) and estimate.probabilities.all((_, number) => number <= 1.0)
}

test "probabilities add up to 1, and times to the ticks that have passed" (
  leaving: [[Number; 2]; 3],
  sightings: Sightings,
) {
  var changes = List<Change<Int>>()
  for from, chances in leaving {
    for offset, chance in chances {
      // A state has two changes, so neither may be more than a half.
      changes.push(Change { from, to: (from + offset + 1) % 3, chance: min(chance.value, 0.5) })
    }
  }

  var tracker = Tracker<Int>.new([(0, 1.0), (1, 5e-324), (2, 0.0)], changes), now = 0
  for (doublings, likelihoods) in sightings {
    gap = min((1 << doublings) - 1, Int.max_value() - now)
    now += gap
    _ = tracker.observe(now, state => likelihoods[state].value)
    expect is_sensible(tracker.current()) and adds_up(tracker.expected_ticks(), F64(now))
    for tick in [0, now - gap, now - gap / 2] {
      expect tracker.revised_at(tick) is some(estimate) and is_sensible(estimate)
    }
  }
}

test "a long run doesn't drift" {
  changes = [Change { from: 0, to: 1, chance: 0.01 }, Change { from: 1, to: 0, chance: 0.03 }]
  var tracker = Tracker<Int>.new([(0, 1.0), (1, 1.0)], changes, Settings { hindsight: 20_000 })
  for step in 1..=20_000 {
    expect tracker.observe(step * 3, state => if state == step / 50 % 2 { 1e-5 } else { 1e-7 })
      == :accepted
  }

  expect is_sensible(tracker.current()) and adds_up(tracker.expected_ticks(), 60_000.0)
  expect tracker.revised(20_000) is some(start) and start.tick == 0 and is_sensible(start)
}
