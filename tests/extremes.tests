// Runs the package on numbers and gaps that plain floats couldn't follow. Over a few ticks, the
// values are checked in logarithms, and over more, only their totals.

import beliefs { Change, Estimate, Settings, SwayLimit, Tracker }
import ./helpers { EarlyTick, Number, changes_of }

table Limit | value: SwayLimit {
  least     | 1.0
  ordinary  | 10.0
  large     | 1e150
  most      | 1.7976931348623157e308
}

type Doublings = Int where 0 <= it <= 62
type Sightings = List<(Doublings, [Number; 3])> where it.size <= 6

fn adds_up(numbers: Map<Int, F64>, total: F64) -> Bool {
  numbers.all((_, number) => number >= 0.0) and numbers.values().sum().is_near(total, total * 1e-12)
}

fn is_sensible(estimate: Estimate<Int>) -> Bool {
  adds_up(estimate.probabilities, 1.0) and estimate.probabilities.all((_, number) => number <= 1.0)
}

test "probabilities add up to 1, and times to the ticks that have passed" (
  leaving: [[Number; 2]; 3],
  sightings: Sightings,
) {
  changes = changes_of(leaving)
  var tracker = Tracker<Int>.new([(0, 1.0), (1, 5e-324), (2, 0.0)], changes), now = 0
  for (doublings, likelihoods) in sightings {
    gap = min((1 << doublings) - 1, Int.max_value() - now)
    now += gap
    _ = tracker.observe(now, state => likelihoods[state].value)
    expect is_sensible(tracker.current()) and adds_up(tracker.expected_ticks(), F64(now))
    for tick in [0, now - gap, now - gap / 2] {
      expect tracker.revised_at(tick) is some(estimate) and is_sensible(estimate)
    }
  }
}

test "a long run doesn't drift" {
  changes = [Change { from: 0, to: 1, chance: 0.01 }, Change { from: 1, to: 0, chance: 0.03 }]
  var tracker = Tracker<Int>.new([(0, 1.0), (1, 1.0)], changes, Settings { hindsight: 20_000 })
  for step in 1..=20_000 {
    expect tracker.observe(step * 3, state => if state == step / 50 % 2 { 1e-5 } else { 1e-7 })
      == :accepted
  }

  expect is_sensible(tracker.current()) and adds_up(tracker.expected_ticks(), 60_000.0)
  expect tracker.revised(20_000) is some(start) and start.tick == 0 and is_sensible(start)
}

// A history has the state at each tick. One that can't happen is left out.
data History { states: List<Int>, log_weight: F64 }

fn History.last(self) -> Int { @states[@states.size - 1] }

fn one_tick_on(histories: [History], changes: [Change<Int>]) -> List<History> {
  var longer = List<History>()
  for history in histories {
    from = history.last()
    var moves = changes.filter(change => change.from == from)
    moves.push(Change { from, to: from, chance: 1.0 - moves.map(change => change.chance).sum() })
    for move in moves {
      if move.chance == 0.0 { continue }
      log_weight = history.log_weight + move.chance.ln()
      longer.push(History { states: history.states + [move.to], log_weight })
    }
  }

  longer
}

fn weighed(
  histories: [History],
  tick: Int,
  weights: [Number],
  sway_limit: SwayLimit? = none,
) -> List<History> {
  var logs = weights.map(weight => weight.value.ln())
  if sway_limit is some(limit) {
    largest = logs.max_by(log => log) else panic("there are three states")
    logs = logs.map(log => max(log, largest - limit.ln()))
  }

  histories.filter(history => weights[history.states[tick]] != :nothing).map(history => {
    History { ..history, log_weight: history.log_weight + logs[history.states[tick]] }
  })
}

// Expects each state's number to be the mean, over the histories, of how many of the ticks from
// `first` up to `end` are spent in it. Logarithms this large leave about 11 digits.
fn expect_means(actual: Map<Int, F64>, histories: [History], first: Int, end: Int) {
  likeliest = histories.max_by(history => history.log_weight) else panic("some history is left")
  var sums = [0.0; 3], is_visited = [false; 3], total = 0.0
  for history in histories {
    weight = (history.log_weight - likeliest.log_weight).exp()
    total += weight
    for state in history.states[first..end] {
      sums[state] += weight
      is_visited[state] = true
    }
  }

  for state, sum in sums {
    mean = if is_visited[state] { max(sum / total, F64.smallest_normal()) } else { 0.0 }
    expect actual[state].is_near(mean, mean * 1e-10)
  }
}

type ShortGap = Int where 0 <= it <= 2

test "over a few ticks, every value agrees with the sum over the histories" (
  start: [Number; 3],
  leaving: [[Number; 2]; 3],
  sightings: [(ShortGap, [Number; 3]); 3],
) {
  changes = changes_of(leaving)
  states = List.filled_by(3, state => (Int(state), start[state].value))
  var histories =
    weighed(List.filled_by(3, state => History { states: [state], log_weight: 0.0 }), 0, start)
  if histories.is_empty() {
    expect Tracker<Int>.new(states, changes) fails :no_starting_state
    return
  }

  var tracker = Tracker<Int>.new(states, changes), now = 0
  for (gap, likelihoods) in sightings {
    now += gap
    for _ in 0..gap { histories = one_tick_on(histories, changes) }
    fitting = weighed(histories, now, likelihoods)
    outcome = tracker.observe(now, state => likelihoods[state].value)
    expect (outcome == :impossible) == fitting.is_empty()
    if not fitting.is_empty() { histories = fitting }

    expect_means(tracker.current().probabilities, histories, now, now + 1)
    expect_means(tracker.expected_ticks(), histories, 0, now)
    for tick in 0..=now {
      estimate = tracker.revised_at(tick) else panic("three steps are within the hindsight")
      expect_means(estimate.probabilities, histories, tick, tick + 1)
    }
  }
}

test "observations in any order agree with the sum over the histories" (
  start: [Number; 2],
  leaving: [[Number; 2]; 3],
  sightings: [(EarlyTick, [Number; 3]); 5],
  limit: Limit,
) {
  changes = changes_of(leaving)
  weights = [Number.ordinary, start[0], start[1]]
  var histories =
    weighed(List.filled_by(3, state => History { states: [state], log_weight: 0.0 }), 0, weights)
  for _ in 0..4 { histories = one_tick_on(histories, changes) }

  states = List.filled_by(3, state => (Int(state), weights[state].value))
  sway_limit = each(none, some(limit.value))
  settings = Settings { counts_time: each(true, false), allowed_lateness: 4, sway_limit }
  var tracker = Tracker<Int>.new(states, changes, settings)
  tracker.advance_to(4)
  for (seen_at, likelihoods) in sightings {
    fitting = weighed(histories, seen_at, likelihoods, sway_limit)
    outcome = tracker.observe(seen_at, state => likelihoods[state].value)
    expect (outcome == :impossible) == fitting.is_empty()
    if not fitting.is_empty() { histories = fitting }

    expect_means(tracker.current().probabilities, histories, 4, 5)
    if settings.counts_time { expect_means(tracker.expected_ticks(), histories, 0, 4) }
    for tick in 0..=4 {
      estimate = tracker.revised_at(tick) else panic("five steps are within the hindsight")
      expect_means(estimate.probabilities, histories, tick, tick + 1)
    }
  }
}
