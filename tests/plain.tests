// Compares the package with the textbook algorithm, which goes a tick at a time in plain floats and
// keeps the whole history.

import beliefs { Change, Settings, Tracker }

type Level = Int where 0 <= it <= 3  // Zeros have to be common, to make states unreachable.
type Gap = Int where 0 <= it <= 20
type Event = wait(Gap) | see(Gap, [Level; 3]) | see_late(Gap, [Level; 3])
type Events = List<Event> where it.size <= 8  // With no more, the plain floats can't underflow.

// evidence[tick][state] is the likelihood of all that was observed at that tick.
data Plain { start: [F64; 3], chances: [[F64; 3]; 3], evidence: List<[F64; 3]> }

// Returns the probability of being in each state at each tick, and of observing what was observed.
fn Plain.joint(self) -> List<[F64; 3]> {
  ticks = @evidence.size
  var forward = List.filled(ticks, [0.0; 3]), backward = List.filled(ticks, [0.0; 3])
  for state in 0..3 { forward[0][state] = @start[state] * @evidence[0][state] }
  for tick in 1..ticks {
    for from in 0..3 {
      for to in 0..3 {
        forward[tick][to] += forward[tick - 1][from] * @chances[from][to] * @evidence[tick][to]
      }
    }
  }

  backward[ticks - 1] = [1.0; 3]
  for tick in reverse 1..ticks {
    for from in 0..3 {
      for to in 0..3 {
        backward[tick - 1][from] += @chances[from][to] * @evidence[tick][to] * backward[tick][to]
      }
    }
  }

  for tick in 0..ticks {
    for state in 0..3 { forward[tick][state] *= backward[tick][state] }
  }

  forward
}

// Returns false, and changes nothing, if no path through the states could explain the observation.
fn Plain.observe(edit self, tick: Int, levels: [Level; 3]) -> Bool {
  before = @evidence[tick]
  for state in 0..3 { @evidence[tick][state] *= F64(levels[state]) }
  if @joint()[0].any(probability => probability > 0.0) { return true }
  @evidence[tick] = before
  false
}

fn shares(numbers: [F64; 3]) -> [F64; 3] {
  total = numbers[0] + numbers[1] + numbers[2]
  [numbers[0] / total, numbers[1] / total, numbers[2] / total]
}

// Levels that are all 0 stand for being sure of one state.
fn shares_or_sure(levels: [Level; 3], sure: Int) -> [F64; 3] {
  var numbers = [F64(levels[0]), F64(levels[1]), F64(levels[2])]
  if levels.all(level => level == 0) { numbers[sure] = 1.0 }
  shares(numbers)
}

// The tolerance is relative, so a zero has to be matched exactly.
fn agree(actual: Map<Int, F64>, expected: [F64; 3]) -> Bool {
  every state, number in expected { actual[state].is_near(number, number * 1e-12) }
}

fn new_tracker(plain: Plain, hindsight: Size) -> Tracker<Int> {
  var changes = List<Change<Int>>()
  for from in 0..3 {
    for to in 0..3 {
      if from != to {
        changes.push(Change { from, to, chance: plain.chances[from][to] })
      }
    }
  }

  states = List.filled_by(3, state => (Int(state), plain.start[state]))
  Tracker<Int>.new(states, changes, Settings { hindsight })
}

// `steps` has the start and each tick with an accepted observation, latest first.
fn expect_agreement(tracker: Tracker<Int>, plain: Plain, steps: [Int], hindsight: Size) {
  exact = plain.joint().map(joint => shares(joint))
  now = exact.size - 1
  expect tracker.current().tick == now and agree(tracker.current().probabilities, exact[now])

  kept = steps.first_items(hindsight + 1)
  for back in 0..=kept.size {
    expect tracker.revised(back)
      == if back < kept.size { tracker.revised_at(kept[back]) } else { none }
  }

  var time = [0.0; 3]
  for tick, probabilities in exact {
    revised = tracker.revised_at(tick)
    expect (revised is none) == (tick < kept[kept.size - 1])
    if revised is some(estimate) { expect agree(estimate.probabilities, probabilities) }
    for state in 0..3 {
      if tick < now { time[state] += probabilities[state] }
    }
  }

  expect agree(tracker.expected_ticks(), time)
}

test "every answer agrees with the textbook algorithm" (
  start: [Level; 3],
  rows: [[Level; 3]; 3],
  hindsight: Level,
  events: Events,
) {
  chances = [shares_or_sure(rows[0], 0), shares_or_sure(rows[1], 1), shares_or_sure(rows[2], 2)]
  var plain = Plain { start: shares_or_sure(start, 0), chances, evidence: [[1.0; 3]] }
  var tracker = new_tracker(plain, hindsight), steps: List<Int> = [0], now = 0
  for event in events {
    tick = match event {
      :wait(gap) | :see(gap, _) => now + gap
      :see_late(delay, _) => max(now - delay, steps[0])
    }

    now = max(now, tick)
    plain.evidence.grow_to(now + 1, [1.0; 3])
    if event is :see(_, levels) | :see_late(_, levels) {
      is_possible = plain.observe(tick, levels)
      expect (tracker.observe(tick, state => F64(levels[state])) == :accepted) == is_possible
      if is_possible and tick > steps[0] { steps.insert(0, tick) }
    } else {
      tracker.advance_to(tick)
    }

    expect_agreement(tracker, plain, steps, hindsight)
  }
}
