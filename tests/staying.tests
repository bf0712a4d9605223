// A state's chance of staying, even when its chances nearly add up to 1, as they do once they've
// been held in 32 bits. The first few tests read the model itself, since an estimate would add up
// to 1 even if the model's chances didn't.

import ../beliefs { Change, Settings, Tracker }
import ../src/model { floats, from_red }  // These are in src/model.tests.
import ./helpers { are_absolutely_near, new_tracker, rounded, rounded_probability, see }

test "what the changes leave over is the chance of staying" {
  model = from_red([(:green, 0.25), (:off, 0.125)])
  expect floats(model.chances[0]) == [0.625, 0.0, 0.25, 0.125]
  expect floats(model.chances[1]) == [0.0, 1.0, 0.0, 0.0]
}

test "rounding leaves no chance of staying in a state that's always left" {
  expect 0.7 + 0.2 + 0.1 < 1.0 and 0.34 + 0.56 + 0.1 > 1.0
  expect from_red([(:amber, 0.7), (:green, 0.2), (:off, 0.1)]).chances[0][0] == :zero
  expect from_red([(:amber, 0.34), (:green, 0.56), (:off, 0.1)]).chances[0][0] == :zero
}

test "chances within 1e-6 of 1 are scaled to add up to 1" {
  nearly_half = 0.5 + each(-1.0, 1.0) * each(0.99e-12, 1.01e-12, 1e-9, 0.99e-6)
  row = floats(from_red([(:green, 0.5), (:off, nearly_half)]).chances[0])
  expect row[0] == 0.0 and row.sum().is_near(1.0, 1e-15)
  expect floats(from_red([(:red, 0.5), (:off, nearly_half)]).chances[0]).sum().is_near(1.0, 1e-15)
}

test "chances that are any further from 1 leave a chance of staying, or are refused" {
  off_by = each(1.01e-6, 1e-5, 0.0005)
  expect floats(from_red([(:green, 1.0 - off_by)]).chances[0])[0].is_near(off_by, 1e-16)
  expect from_red([(:green, 0.5), (:off, 0.5 + off_by)]) fails :bad_total("red", _)
  expect from_red([(:red, 0.5), (:off, 0.5 - off_by)]) fails :bad_total("red", _)
}

test "the chance of staying can be declared, however small it is" {
  expect floats(from_red([(:red, 1e-30), (:green, 1.0)]).chances[0]) == [1e-30, 0.0, 1.0, 0.0]
}

test "a state that's nearly always left may still be seen to stay" {
  var fuse = Tracker<Text>.new(
    [("whole", 1.0), ("blown", 0.0)],
    [Change { from: "whole", to: "blown", chance: 0.9995 }],
  )

  fuse.advance_to(1)
  expect are_absolutely_near(fuse.current().probabilities, [0.0005, 0.9995])
  expect fuse.observe(1, state => if state == "whole" { 1.0 } else { 0.0 }) == :accepted
}

type Machine = starting | running | stalled

// Returns a machine at tick 1, given its chances of changing from `starting`.
fn after_a_tick(chances: [(Machine, F64)]) -> Tracker<Machine> {
  var machine = Tracker<Machine>.new(
    [(:starting, 1.0), (:running, 0.0), (:stalled, 0.0)],
    chances.map(((to, chance)) => Change { from: Machine.starting, to, chance }),
  )

  machine.advance_to(1)
  machine
}

fn staying(machine: Tracker<Machine>) -> F64 { machine.current().probabilities[:starting] }

test "32-bit chances that fall just short of 1 leave no chance of staying" {
  var machine = after_a_tick([(:running, 0.8999999761581421), (:stalled, 0.10000000149011612)])
  expect staying(machine) == 0.0
  expect rounded(machine.current().probabilities)[1..] == ["0.900000", "0.100000"]
  expect machine.observe(100, state => if state == :starting { 1.0 } else { 0.0 }) == :impossible
}

test "32-bit chances that add up to just over 1 are accepted, but a mistake isn't" {
  machine = after_a_tick([(:running, 0.6000000238418579), (:stalled, 0.4000000059604645)])
  expect staying(machine) == 0.0
  expect rounded(machine.current().probabilities)[1..] == ["0.600000", "0.400000"]
  expect after_a_tick([(:running, 0.6), (:stalled, 0.40001)]) fails :bad_total("starting", _)
}

test "a chance of staying that's below 1e-6 counts only if it's declared" {
  expect rounded(after_a_tick([(:running, 0.99999)]).current().probabilities)[0] == "0.000010"
  expect staying(after_a_tick([(:running, 0.9999999)])) == 0.0
  expect staying(after_a_tick([(:running, 0.9999999), (:starting, 1e-7)])).is_near(1e-7, 1e-20)
}

test "a lone chance of 0.999999 is just outside the limit, and 0.9999991 is within it" {
  var outside = new_tracker([1.0, 0.0], [[0.0, 0.999999]], Settings {})
  expect rounded_probability(outside.forecast(1), 0) == "0.000001"
  expect see(edit outside, 1, [1.0, 0.0]) == :accepted
  expect outside.current().state == 0

  var inside = new_tracker([1.0, 0.0], [[0.0, 0.9999991]], Settings {})
  expect inside.forecast(1).probabilities[0] == 0.0
  expect see(edit inside, 1, [1.0, 0.0]) == :impossible
}

// A state's chances are in proportion to these. The first is for staying. With so few, none is
// between 0 and 1e-6, where a stay would have to be declared.
type Odds = List<u16> where 2 <= it.size <= 12

test "holding the chances in 32 bits rules no state in or out" (any_odds: Odds) {
  var odds = copy any_odds
  odds[0] = each(0, odds[0])
  total = odds.sum(share => Int(share))
  if total == 0 { return }

  first_declared = each(0, 1)
  var changes = List<Change<Int>>()
  for to in first_declared..odds.size {
    changes.push(Change { from: 0, to, chance: F32(odds[to]) / F32(total) })
  }

  states = List.filled_by(odds.size, state => (Int(state), if state == 0 { 1.0 } else { 0.0 }))
  var tracker = Tracker<Int>.new(states, changes)
  for state, probability in tracker.forecast(1).probabilities {
    expect (probability == 0.0) == (odds[state] == 0)
    expect probability.is_near(F64(odds[state]) / F64(total), 2e-7)
  }
}
