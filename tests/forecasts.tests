// What a forecast says, and what it costs. The tests of its speed rely on the usual limit of 30 s.
// They take a few seconds at most, and would take many minutes if a forecast did needless work.

import beliefs { Outcome, Settings, Tracker }
import ./helpers {
  Levels, Numbers, StateCount, most_states, new_room, new_tracker, occupied, rounded,
  rounded_probability, scrambled, see, shares_or_sure,
}

test "a forecast leaves no trace" {
  var room = new_room(Settings { allowed_lateness: 5 })
  expect see(edit room, 4, [1.0, 10.0]) == :accepted
  for (tick, expected) in [(4, "0.856278"), (6, "0.589576"), (1_000_000_000_000, "0.333333")] {
    forecast = room.forecast(tick)
    expect forecast.tick == tick and forecast.state is none
    expect rounded_probability(forecast, occupied) == expected
  }

  expect room.forecast(3) fails :too_early(4)
  expect room.current().tick == 4 and rounded(room.expected_ticks()) == ["1.355917", "2.644083"]

  expect see(edit room, 5, [1.0, 10.0]) == :accepted
  expect see(edit room, 3, [10.0, 1.0]) == :accepted
  expect room.current().tick == 5 and rounded_probability(room.current(), occupied) == "0.920491"
}

test "a forecast can't be for a silent tick that has passed" {
  var room = new_room(Settings { allowed_lateness: 100 })
  room.advance_to(10)
  before = copy room
  expect room.forecast(each(9, -1, Int.min_value())) fails :too_early(10)
  expect room == before
}

test "an impossible observation moves the tick that forecasts start from" {
  var room = new_room(Settings {})
  expect see(edit room, 4, [1.0, 10.0]) == :accepted
  expect see(edit room, 9, [0.0, 0.0]) == :impossible
  expect room.forecast(8) fails :too_early(9)

  expect see(edit room, 6, [1.0, 10.0]) == :accepted
  expect room.current().tick == 9 and rounded_probability(room.current(), occupied) == "0.539677"
  expect rounded_probability(room.forecast(10), occupied) == "0.477774"
}

test "a forecast may be for the last tick of all" {
  chances: List<Numbers> = [[0.0, 1.0, 0.0], [0.0, 0.0, 1.0], [1.0, 0.0, 0.0]]
  var cycle = new_tracker([1.0, 0.0, 0.0], chances, Settings { counts_time: false })
  last = cycle.forecast(Int.max_value())
  expect last.probabilities.values() == [0.0, 1.0, 0.0] and last.state == 1
  expect cycle.forecast(1_000_000_000_001).probabilities.values() == [0.0, 0.0, 1.0]
  expect cycle.current().tick == 0 and cycle.current().state == 0
}

type Bits = Int where 0 <= it <= 60

data Gap { bits: Bits, seed: u64 }

fn Gap.ticks(self) -> Int { Int(scrambled(@seed) % u64(1 << @bits)) }

type Event = wait(Gap) | see(Gap, Levels) | see_late(Gap, Levels)

// Each round has a forecast for some ticks ahead, and then an event.
type Rounds = List<(Gap, Event)> where it.size <= 7

test "a forecast is what advancing a copy gives, and doesn't even change later rounding" (
  size: StateCount,
  start: Levels,
  rows: [Levels; most_states],
  rounds: Rounds,
) {
  // A slow model hasn't settled by the end of a long gap.
  pace = each(1.0, 1e-15)
  chances =
    List.filled_by(size, from => shares_or_sure(rows[from], size, from).map(share => share * pace))
  settings = Settings { confidence: 0.5, allowed_lateness: Int.max_value() }
  var asked = new_tracker(shares_or_sure(start, size, 0), chances, settings)
  var unasked = copy asked
  for (ahead, event) in rounds {
    now = unasked.current().tick
    var advanced = copy unasked
    advanced.advance_to(now + ahead.ticks())
    expect asked.forecast(now + ahead.ticks()) == advanced.current()

    expect event.happen(edit asked) == event.happen(edit unasked)
    expect asked.current() == unasked.current()
    expect asked.expected_ticks() == unasked.expected_ticks()
    expect asked.revised_at(now / 2) == unasked.revised_at(now / 2)
    for back in 0..=rounds.size { expect asked.revised(back) == unasked.revised(back) }
  }
}

fn Event.happen(self, edit tracker: Tracker<Int>) -> Outcome? {
  now = tracker.current().tick
  match self {
    :wait(gap) => {
      tracker.advance_to(now + gap.ticks())
      none
    }
    :see(gap, levels) => tracker.observe(now + gap.ticks(), state => F64(levels[state]))
    :see_late(gap, levels) =>
      tracker.observe(max(now - gap.ticks(), 0), state => F64(levels[state]))
  }
}

// Each state changes to either neighbor with a chance of 0.01.
fn new_ring(size: Size, settings: Settings) -> Tracker<Int> {
  chances = List.filled_by(size, from => {
    List.filled_by(size, to => if (from + 1) % size == to or (to + 1) % size == from {
      0.01
    } else {
      0.0
    })
  })

  new_tracker(List.filled(size, 1.0), chances, settings)
}

// Forecasts after a reading at each tick, and adds up the probabilities of state 0.
fn sum_of_forecasts(take tracker: Tracker<Int>, readings: Int, ahead: Int) -> Text {
  size = tracker.current().probabilities.size
  var sum = 0.0
  for tick in 1..=readings {
    _ = tracker.observe(tick, state => if state == tick / 50 % size { 0.9 } else { 0.1 })
    sum += tracker.forecast(tick + ahead).probabilities[0]
  }

  sum.to_fixed(6)
}

test "a day of forecasts is quick, though a day's lateness is allowed" {
  room = new_room(Settings { allowed_lateness: 86_400 })
  expect sum_of_forecasts(room, 86_400, 5) == "55338.657840"
}

test "a week of forecasts for 30 states is quick" {
  expect sum_of_forecasts(new_ring(30, Settings {}), 10_080, 1440) == "329.299077"
}

test "forecasts are quick whichever setting keeps the steps, and however far ahead they are" {
  (hindsight, allowed_lateness) = each((50_000, 0), (0, Int.max_value()))
  var room = new_room(Settings { hindsight, allowed_lateness, counts_time: each(true, false) })
  for tick in 1..=50_000 {
    expect see(edit room, tick, [1.0, 3.0]) == :accepted
    later = tick + (1 << (tick % 63))
    expect room.forecast(later).tick == later
  }
}

test "only the first forecast of each length is slow, whatever comes between them" {
  (size, counts_time) = each((12, true), (40, false))
  var ring = new_ring(size, Settings { allowed_lateness: 1, counts_time })
  for tick in 3..=30_000 by 3 {
    for seen_at in [tick - 1, tick - 2] { expect ring.observe(seen_at, _ => 1.0) == :accepted }
    ring.advance_to(tick)
    later = tick + (1 << (tick % 62))
    expect ring.forecast(later).tick == later
  }
}
