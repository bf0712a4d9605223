// What a forecast says, and what it costs. The tests of its speed rely on the usual limit of 30 s.
// They take a few seconds at most, and would take many minutes if a forecast did needless work.

import beliefs { Settings, Tracker }
import ./examples { chance, new_room, occupied, see, times }
import ./helpers { new_tracker }

test "a forecast leaves no trace" {
  var room = new_room(Settings { allowed_lateness: 5 })
  expect see(edit room, 4, [1, 10]) == :accepted
  for (tick, expected) in [(4, "0.856278"), (6, "0.589576"), (1_000_000_000_000, "0.333333")] {
    forecast = room.forecast(tick)
    expect forecast.tick == tick and forecast.state is none
    expect chance(forecast, occupied) == expected
  }

  expect room.forecast(3) fails :too_early(4)
  expect room.current().tick == 4 and times(room) == ["1.355917", "2.644083"]

  expect see(edit room, 5, [1, 10]) == :accepted
  expect see(edit room, 3, [10, 1]) == :accepted
  expect room.current().tick == 5 and chance(room.current(), occupied) == "0.920491"
}

test "a forecast can't be for a silent tick that has passed" {
  var room = new_room(Settings { allowed_lateness: 100 })
  room.advance_to(10)
  before = copy room
  expect room.forecast(each(9, -1, Int.min_value())) fails :too_early(10)
  expect room == before
}

// Each state changes to either neighbor with a chance of 0.01.
fn new_ring(size: Size, settings: Settings) -> Tracker<Int> {
  chances = List.filled_by(size, from => {
    List.filled_by(size, to => if (from + 1) % size == to or (to + 1) % size == from {
      0.01
    } else {
      0.0
    })
  })

  new_tracker(List.filled(size, 1.0), chances, settings)
}

// Forecasts after a reading at each tick, and adds up the probabilities of state 0.
fn sum_of_forecasts(take tracker: Tracker<Int>, readings: Int, ahead: Int) -> Text {
  size = tracker.current().probabilities.size
  var sum = 0.0
  for tick in 1..=readings {
    _ = tracker.observe(tick, state => if state == tick / 50 % size { 0.9 } else { 0.1 })
    sum += tracker.forecast(tick + ahead).probabilities[0]
  }

  sum.to_fixed(6)
}

test "a day of forecasts is quick, though a day's lateness is allowed" {
  room = new_room(Settings { allowed_lateness: 86_400 })
  expect sum_of_forecasts(room, 86_400, 5) == "55338.657840"
}

test "a week of forecasts for 30 states is quick" {
  expect sum_of_forecasts(new_ring(30, Settings {}), 10_080, 1440) == "329.299077"
}

test "forecasts are quick whichever setting keeps the steps, and however far ahead they are" {
  (hindsight, allowed_lateness) = each((50_000, 0), (0, Int.max_value()))
  var room = new_room(Settings { hindsight, allowed_lateness, counts_time: each(true, false) })
  for tick in 1..=50_000 {
    expect see(edit room, tick, [1, 3]) == :accepted
    later = tick + (1 << (tick % 63))
    expect room.forecast(later).tick == later
  }
}

test "only the first forecast of each length is slow, whatever comes between them" {
  (size, counts_time) = each((12, true), (40, false))
  var ring = new_ring(size, Settings { allowed_lateness: 1, counts_time })
  for tick in 3..=30_000 by 3 {
    for seen_at in [tick - 1, tick - 2] { expect ring.observe(seen_at, _ => 1.0) == :accepted }
    ring.advance_to(tick)
    later = tick + (1 << (tick % 62))
    expect ring.forecast(later).tick == later
  }
}
