// Compares the package with the textbook algorithm, which goes a tick at a time in plain floats and
// keeps the whole history. It counts its ticks from 0, wherever the tracker starts.

import beliefs { Settings, SwayLimit, Tick, Tracker }
import ./helpers {
  Level, Levels, Numbers, StateCount, are_relatively_near, most_states, new_tracker, numbers_of,
  shares, shares_or_sure,
}

// No chance here is between 0 and 1/16, so in this many ticks the plain floats can't underflow.
const most_ticks = 240

type Gap = Int where 0 <= it <= 20
type LongGap = Int where 20 < it <= most_ticks

type Event =
  | wait(Gap)
  | wait_long(LongGap)
  | see(Gap, Levels)
  | see_late(Gap, Levels)     // Counts back from the current tick, as far as is allowed.
  | see_before(Gap, Levels)   // Counts back from the latest step, and may be too early.
  | see_again(Level, Levels)  // Counts back in steps, and may be too early.

type Events = List<Event> where it.size <= 12

// evidence[tick][state] is the likelihood of all that was observed at that tick.
data Plain { start: Numbers, chances: List<Numbers>, evidence: List<Numbers> }

// Returns the probability of being in each state at each tick, and of observing what was observed.
fn Plain.joint(self) -> List<Numbers> {
  (ticks, size) = (@evidence.size, @start.size)
  zeros = List.filled(size, 0.0)
  var forward = List.filled(ticks, zeros), backward = List.filled(ticks, zeros)
  for state in 0..size { forward[0][state] = @start[state] * @evidence[0][state] }
  for tick in 1..ticks {
    for from in 0..size {
      for to in 0..size {
        forward[tick][to] += forward[tick - 1][from] * @chances[from][to] * @evidence[tick][to]
      }
    }
  }

  backward[ticks - 1] = List.filled(size, 1.0)
  for tick in reverse 1..ticks {
    for from in 0..size {
      for to in 0..size {
        backward[tick - 1][from] += @chances[from][to] * @evidence[tick][to] * backward[tick][to]
      }
    }
  }

  for tick in 0..ticks {
    for state in 0..size { forward[tick][state] *= backward[tick][state] }
  }

  forward
}

// Returns false, and changes nothing, if no path through the states could explain the observation.
fn Plain.observe(edit self, tick: Int, likelihoods: [F64]) -> Bool {
  before = @evidence[tick]
  for state, likelihood in likelihoods { @evidence[tick][state] *= likelihood }
  if @joint()[0].any(probability => probability > 0.0) { return true }
  @evidence[tick] = before
  false
}

fn cut_down(likelihoods: [F64], sway_limit: SwayLimit?) -> Numbers {
  limit = sway_limit else return likelihoods
  largest = likelihoods.max_by(number => number) else panic("there's always a state")
  likelihoods.map(number => {
    if number > 0.0 and largest / number > limit { largest / limit } else { number }
  })
}

// `steps` has the start and each tick with an accepted observation, latest first.
fn expect_agreement(tracker: Tracker<Int>, plain: Plain, steps: [Int], settings: Settings) {
  Settings { start_tick, hindsight, .. } = settings
  exact = plain.joint().map(joint => shares(joint))
  now = exact.size - 1
  expect tracker.current().tick == start_tick + now
  expect are_relatively_near(tracker.current().probabilities, exact[now])

  kept = steps.first_items(hindsight + 1)
  for back in 0..=kept.size {
    expect tracker.revised(back)
      == if back < kept.size { tracker.revised_at(start_tick + kept[back]) } else { none }
  }

  expect tracker.revised_at(start_tick - 1) is none
  var time = List.filled(plain.start.size, 0.0)
  for tick, probabilities in exact {
    revised = tracker.revised_at(start_tick + tick)
    expect (revised is none) == (tick < kept[kept.size - 1])
    if revised is some(estimate) {
      expect are_relatively_near(estimate.probabilities, probabilities)
    }

    for state, probability in probabilities {
      if tick < now { time[state] += probability }
    }
  }

  expect are_relatively_near(tracker.expected_ticks(), time)
}

test "every answer agrees with the textbook algorithm" (
  size: StateCount,
  start: Levels,
  rows: [Levels; most_states],
  any_tick: Tick,
  hindsight: Level,
  sway: Level,
  events: Events,
) {
  silence = List.filled(size, 1.0)
  chances = List.filled_by(size, from => shares_or_sure(rows[from], size, from))
  var plain = Plain { start: shares_or_sure(start, size, 0), chances, evidence: [silence] }

  start_tick = min(any_tick, Int.max_value() - most_ticks)
  allowed_lateness = each(0, 1, 4, 25, Int.max_value())
  sway_limit = each(none, SwayLimit.of(1.0 + F64(sway) / 2.0))
  settings = Settings { hindsight, start_tick, allowed_lateness, sway_limit }
  var tracker = new_tracker(plain.start, plain.chances, settings), steps: List<Int> = [0], now = 0
  for event in events {
    earliest = max(steps[0] - allowed_lateness, 0)
    tick = match event {
      :wait(gap) | :see(gap, _) => min(now + gap, most_ticks)
      :wait_long(gap) => min(now + gap, most_ticks)
      :see_late(delay, _) => max(now - delay, earliest)
      :see_before(delay, _) => steps[0] - delay
      :see_again(back, _) => steps[min(back, steps.size - 1)]
    }

    now = max(now, tick)
    plain.evidence.grow_to(now + 1, silence)
    if event is :see(_, levels)
        | :see_late(_, levels)
        | :see_before(_, levels)
        | :see_again(_, levels) {
      likelihoods = numbers_of(levels, size)
      before = copy tracker
      if tick < earliest {
        expect tracker.observe(start_tick + tick, state => likelihoods[state]) fails :too_early(
          start_tick + earliest
        )
        expect tracker == before
        continue
      }

      is_possible = plain.observe(tick, cut_down(likelihoods, sway_limit))
      outcome = tracker.observe(start_tick + tick, state => likelihoods[state])
      expect (outcome == :accepted) == is_possible
      if not is_possible and tick <= steps[0] { expect tracker == before }
      if is_possible and not steps.has(tick) {
        steps.insert(steps.count(step => step > tick), tick)
      }
    } else {
      tracker.advance_to(start_tick + tick)
    }

    expect_agreement(tracker, plain, steps, settings)
  }
}
