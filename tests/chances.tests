// Chances that nearly add up to 1, as they do once they've been held in 32 bits.

import beliefs { Change, Tracker }
import ./helpers { rounded }

type Machine = starting | running | stalled

// Returns a machine at tick 1, given its chances of changing from `starting`.
fn after_a_tick(chances: [(Machine, F64)]) -> Tracker<Machine> {
  var machine = Tracker<Machine>.new(
    [(:starting, 1.0), (:running, 0.0), (:stalled, 0.0)],
    chances.map(((to, chance)) => Change { from: Machine.starting, to, chance }),
  )

  machine.advance_to(1)
  machine
}

fn staying(machine: Tracker<Machine>) -> F64 { machine.current().probabilities[:starting] }

test "32-bit chances that fall just short of 1 leave no chance of staying" {
  var machine = after_a_tick([(:running, 0.8999999761581421), (:stalled, 0.10000000149011612)])
  expect staying(machine) == 0.0
  expect rounded(machine.current().probabilities)[1..] == ["0.900000", "0.100000"]
  expect machine.observe(100, state => if state == :starting { 1.0 } else { 0.0 }) == :impossible
}

test "32-bit chances that add up to just over 1 are accepted, but a mistake isn't" {
  machine = after_a_tick([(:running, 0.6000000238418579), (:stalled, 0.4000000059604645)])
  expect staying(machine) == 0.0
  expect rounded(machine.current().probabilities)[1..] == ["0.600000", "0.400000"]
  expect after_a_tick([(:running, 0.6), (:stalled, 0.40001)]) fails :bad_total("starting", _)
}

test "a chance of staying that's below 1e-6 counts only if it's declared" {
  expect rounded(after_a_tick([(:running, 0.99999)]).current().probabilities)[0] == "0.000010"
  expect staying(after_a_tick([(:running, 0.9999999)])) == 0.0
  expect staying(after_a_tick([(:running, 0.9999999), (:starting, 1e-7)])).is_near(1e-7, 1e-20)
}

// A state's chances are in proportion to these. The first is for staying. With so few, none is
// between 0 and 1e-6, where a stay would have to be declared.
type Odds = List<u16> where 2 <= it.size <= 12

test "holding the chances in 32 bits rules no state in or out" (any_odds: Odds) {
  var odds = copy any_odds
  odds[0] = each(0, odds[0])
  total = odds.sum(share => Int(share))
  if total == 0 { return }

  first_declared = each(0, 1)
  var changes = List<Change<Int>>()
  for to in first_declared..odds.size {
    changes.push(Change { from: 0, to, chance: F32(odds[to]) / F32(total) })
  }

  states = List.filled_by(odds.size, state => (Int(state), if state == 0 { 1.0 } else { 0.0 }))
  var tracker = Tracker<Int>.new(states, changes)
  for state, probability in tracker.forecast(1).probabilities {
    expect (probability == 0.0) == (odds[state] == 0)
    expect probability.is_near(F64(odds[state]) / F64(total), 2e-7)
  }
}
