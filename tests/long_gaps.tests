// Checks the values after gaps that are too long to go through a tick at a time. Neither reference
// squares a matrix, as the package does.

import beliefs { Settings, Tracker }
import ./helpers {
  Levels, Numbers, StateCount, are_relatively_near, most_states, new_tracker, numbers_of, scrambled,
  shares, shares_or_sure, sure_of,
}

fn stepped(weights: [F64], chances: [Numbers]) -> Numbers {
  var next = List.filled(weights.size, 0.0)
  for from, row in chances { add_multiple(edit next, weights[from], row) }
  next
}

fn add_multiple(edit sum: [F64], factor: F64, numbers: [F64]) {
  for at, number in numbers { sum[at] += factor * number }
}

// In each tick, a slow model stirs with a small chance, and then makes one of its `moves`.
data Slow { stir_chance: F64, moves: List<Numbers> }

// ends[to] is the chance of ending a gap in `to`. time[state][to] is that chance, times the ticks
// that such a history is expected to spend in `state`.
data Crossing { ends: Numbers, time: List<Numbers> }

// Adds up the cases of 0, 1, 2 and more stirs, whose chances are binomial. No gap here is expected
// to have more than 4, so those past 50 are lost in the rounding.
fn Slow.cross(self, from: Int, gap: Int) -> Crossing {
  size = @moves.size
  zeros = List.filled(size, 0.0)
  var crossing = Crossing { ends: zeros, time: List.filled(size, zeros) }
  var reached = sure_of(from, size), departures = List.filled(size, zeros)
  var chance = (F64(gap) * (-@stir_chance).log1p()).exp()
  for stirs in 0..=min(gap, 50) {
    add_multiple(edit crossing.ends, chance, reached)

    // The quiet ticks are shared equally among the stays, and each but the last ends with a stir.
    quiet = F64(gap - stirs) / F64(stirs + 1)
    for state in 0..size {
      add_multiple(edit crossing.time[state], chance * (quiet + 1.0), departures[state])
      crossing.time[state][state] += chance * quiet * reached[state]
      departures[state][state] += reached[state]
      departures[state] = stepped(departures[state], @moves)
    }

    reached = stepped(reached, @moves)
    chance *= quiet * @stir_chance / (1.0 - @stir_chance)
  }

  crossing
}

// A history has the state at the start and after each gap.
data History { states: List<Int>, weight: F64, time: Numbers }

// Returns each way that the histories could go on for one more gap.
fn Slow.extended(self, histories: [History], gap: Int) -> List<History> {
  crossings = List.filled_by(@moves.size, from => @cross(from, gap))
  var longer = List<History>()
  for history in histories {
    crossing = crossings[history.last()]
    for to, chance in crossing.ends {
      if chance == 0.0 { continue }
      time = List.filled_by(
        @moves.size,
        state => history.time[state] + crossing.time[state][to] / chance,
      )
      longer.push(History {
        states: history.states + [Int(to)],
        weight: history.weight * chance,
        time,
      })
    }
  }

  longer
}

fn History.last(self) -> Int { @states[@states.size - 1] }

// A gap is some quarters of the mean time between stirs, and a part of one more.
type Quarters = Int where 0 <= it < 16
data Sighting { quarters: Quarters, part: u64, levels: Levels }

fn Sighting.gap(self, slowness: Int) -> i128 {
  quarter = i128(1 << (slowness - 2))
  quarter * @quarters + i128(scrambled(@part)) % quarter
}

test "a slow model agrees with the sum over its histories, after gaps of any length" (
  size: StateCount,
  start: Levels,
  rows: [Levels; most_states],
  start_tick: u32,
  sightings: [Sighting; 3],
) {
  slowness = each(4, 10, 21, 32, 43, 54, 61)
  moves = List.filled_by(size, from => shares_or_sure(rows[from], size, from))
  slow = Slow { stir_chance: (1.0).ldexp(-slowness), moves }
  chances = moves.map(row => row.map(share => share * slow.stir_chance))
  weights = shares_or_sure(start, size, 0)
  zeros = List.filled(size, 0.0)

  var tracker = new_tracker(weights, chances, Settings { start_tick })
  var histories =
    List.filled_by(size, state => History { states: [state], weight: weights[state], time: zeros })
  var now = Int(start_tick), ticks: List<Int> = [start_tick]
  var accepted = List<(Int, Numbers)>()
  for sighting in sightings {
    gap = Int(min(sighting.gap(slowness), Int.max_value() - now))
    now += gap
    ticks.push(now)
    histories = slow.extended(histories, gap)

    likelihoods = numbers_of(sighting.levels, size)
    is_possible = histories.any(history => history.weight * likelihoods[history.last()] > 0.0)
    expect (tracker.observe(now, state => likelihoods[state]) == :accepted) == is_possible
    if is_possible {
      for edit history in histories { history.weight *= likelihoods[history.last()] }
      accepted.push((now, likelihoods))
    }

    expect_agreement(tracker, histories, ticks)
  }

  // The answers are the same if the observations arrive latest first.
  var late =
    new_tracker(weights, chances, Settings { start_tick, allowed_lateness: Int.max_value() })
  late.advance_to(now)
  for (tick, likelihoods) in reverse accepted {
    expect late.observe(tick, state => likelihoods[state]) == :accepted
  }

  expect_agreement(late, histories, ticks)
}

fn expect_agreement(tracker: Tracker<Int>, histories: [History], ticks: [Int]) {
  zeros = List.filled(histories[0].time.size, 0.0)
  var time = copy zeros, probabilities = List.filled(ticks.size, zeros)
  total = histories.map(history => history.weight).sum()
  for history in histories {
    add_multiple(edit time, history.weight / total, history.time)
    for at, state in history.states { probabilities[at][state] += history.weight / total }
  }

  expect are_relatively_near(tracker.current().probabilities, probabilities[ticks.size - 1])
  expect are_relatively_near(tracker.expected_ticks(), time)
  for at, tick in ticks {
    expect tracker.revised_at(tick) is some(estimate)
      and are_relatively_near(estimate.probabilities, probabilities[at])
  }
}

// Any cycle of up to six states repeats in this many ticks.
const period = 60

// Goes through a number of ticks one at a time, adding to the time spent in each state.
fn walk(edit weights: Numbers, edit time: [F64], chances: [Numbers], ticks: Int) {
  for _ in 0..ticks {
    add_multiple(edit time, 1.0, weights)
    weights = shares(stepped(weights, chances))
  }
}

test "a quick model settles, and then repeats for the rest of a long gap" (
  size: StateCount,
  start: Levels,
  rows: [Levels; most_states],
  short_by: u16,
) {
  chances = List.filled_by(size, from => shares_or_sure(rows[from], size, (from + 1) % size))
  zeros = List.filled(size, 0.0)
  var settled = shares_or_sure(start, size, 0), time_to_settle = copy zeros, periods = 0
  var tracker = new_tracker(settled, chances, Settings {})
  loop {
    before = settled
    walk(edit settled, edit time_to_settle, chances, period)
    periods += 1
    if every state, weight in settled { weight.is_near(before[state], weight * 1e-14 + 1e-40) } {
      break
    }
  }

  var time_in_period = copy zeros
  walk(edit settled, edit time_in_period, chances, period)
  for longest in [1 << 24, 1 << 33, 1 << 54, Int.max_value()] {
    gap = longest - short_by
    var weights = copy settled, time = copy time_to_settle
    add_multiple(edit time, F64(gap / period - periods), time_in_period)
    walk(edit weights, edit time, chances, gap % period)

    tracker.advance_to(gap)
    expect are_relatively_near(tracker.expected_ticks(), time)

    // A state that's dying out was only followed until it had become tiny.
    for state, probability in tracker.current().probabilities {
      expect probability.is_near(weights[state], weights[state] * 1e-12 + 1e-36)
    }
  }
}
