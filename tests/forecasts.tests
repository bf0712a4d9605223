// What a forecast says, and what it costs. The tests of its speed rely on the usual limit of 30 s.
// They take a few seconds at most, and would take many minutes if a forecast did needless work.

import beliefs { Estimate, Settings, Tracker }
import ./examples { new_room, see }
import ./helpers { new_tracker }

// This is how the README says to forecast.
fn forecast(edit tracker: Tracker<Int>, tick: Int) -> Estimate<Int> {
  var ahead = copy tracker
  ahead.advance_to(tick)
  ahead.current()
}

// Each state changes to either neighbor with a chance of 0.01.
fn new_ring(size: Size, settings: Settings) -> Tracker<Int> {
  chances = List.filled_by(size, from => {
    List.filled_by(size, to => if (from + 1) % size == to or (to + 1) % size == from {
      0.01
    } else {
      0.0
    })
  })

  new_tracker(List.filled(size, 1.0), chances, settings)
}

// Forecasts after a reading at each tick, and adds up the probabilities of state 0.
fn sum_of_forecasts(take tracker: Tracker<Int>, readings: Int, ahead: Int) -> Text {
  size = tracker.current().probabilities.size
  var sum = 0.0
  for tick in 1..=readings {
    _ = tracker.observe(tick, state => if state == tick / 50 % size { 0.9 } else { 0.1 })
    sum += forecast(edit tracker, tick + ahead).probabilities[0]
  }

  sum.to_fixed(6)
}

test "a day of forecasts is quick, though a day's lateness is allowed" {
  room = new_room(Settings { allowed_lateness: 86_400 })
  expect sum_of_forecasts(room, 86_400, 5) == "55338.657840"
}

test "a week of forecasts for 30 states is quick" {
  expect sum_of_forecasts(new_ring(30, Settings {}), 10_080, 1440) == "329.299077"
}

test "forecasts are quick whichever setting keeps the steps, and however far ahead they are" {
  (hindsight, allowed_lateness) = each((50_000, 0), (0, Int.max_value()))
  var room = new_room(Settings { hindsight, allowed_lateness, counts_time: each(true, false) })
  for tick in 1..=50_000 {
    expect see(edit room, tick, [1, 3]) == :accepted
    later = tick + (1 << (tick % 63))
    expect forecast(edit room, later).tick == later
  }
}

test "only the first forecast of each length is slow, whatever comes between them" {
  (size, counts_time) = each((12, true), (40, false))
  var ring = new_ring(size, Settings { allowed_lateness: 1, counts_time })
  for tick in 3..=30_000 by 3 {
    for seen_at in [tick - 1, tick - 2] { expect ring.observe(seen_at, _ => 1.0) == :accepted }
    ring.advance_to(tick)
    later = tick + (1 << (tick % 62))
    expect forecast(edit ring, later).tick == later
  }
}
