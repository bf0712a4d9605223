// Worked examples of observations that arrive late.

import beliefs { Settings, Tracker }
import ./helpers {
  are_relatively_near, broken, healthy, new_room, new_two_state_pump, occupied, rounded,
  rounded_probability, see, steps,
}

fn room_with_a_late_reading() -> Tracker<Int> {
  var room = new_room(Settings { allowed_lateness: 5 })
  expect see(edit room, 4, [1.0, 3.0]) == :accepted
  expect rounded_probability(room.current(), occupied) == "0.641238"
  expect see(edit room, 2, [1.0, 9.0]) == :accepted
  room
}

test "a late reading counts at its own tick" {
  room = room_with_a_late_reading()
  expect room.current().tick == 4 and steps(room) == [4, 2, 0]
  expect rounded_probability(room.current(), occupied) == "0.814220"
  expect rounded_probability(room.revised(1), occupied) == "0.917040"
  expect rounded_probability(room.revised(2), occupied) == "0.753320"
  expect rounded(room.expected_ticks()) == ["0.683102", "3.316898"]
}

test "a late reading joins the step at its tick, even the start" {
  var room = room_with_a_late_reading()
  expect see(edit room, 2, [9.0, 1.0]) == :accepted
  expect rounded_probability(room.current(), occupied) == "0.641238"

  expect see(edit room, 0, [0.0, 1.0]) == :accepted
  expect rounded_probability(room.current(), occupied) == "0.745017"
  expect room.revised_at(0)?.probabilities.values() == [0.0, 1.0]
  expect steps(room) == [4, 2, 0]
}

test "the limit follows the latest step, and is never before the start" {
  var room = new_room(Settings { start_tick: 100, allowed_lateness: 5 })
  expect see(edit room, 103, [1.0, 3.0]) == :accepted
  expect see(edit room, 99, [1.0, 3.0]) fails :too_early(100)

  for tick in [110, 105] { expect see(edit room, tick, [1.0, 3.0]) == :accepted }
  expect see(edit room, 104, [1.0, 3.0]) fails :too_early(105)

  room.advance_to(1000)
  expect see(edit room, 106, [1.0, 3.0]) == :accepted
  expect room.current().tick == 1000

  expect see(edit room, 2000, [0.0, 0.0]) == :impossible
  expect see(edit room, 104, [1.0, 3.0]) fails :too_early(105)
  expect see(edit room, 105, [1.0, 3.0]) == :accepted
}

test "by default, nothing may be before the latest step" {
  var room = new_room(Settings { start_tick: 100 })
  expect see(edit room, 110, [1.0, 3.0]) == :accepted
  expect see(edit room, 109, [1.0, 3.0]) fails :too_early(110)
}

test "a late reading that's refused changes nothing" {
  var room = room_with_a_late_reading()
  before = copy room
  expect see(edit room, 3, [1.0, -1.0]) fails :bad_likelihood(1)
  expect see(edit room, each(-1, Int.min_value()), [1.0, each(1.0, -1.0)]) fails :too_early(0)
  expect room == before
}

test "a late reading that a later one rules out is impossible, and changes nothing" {
  var pump = new_two_state_pump(Settings { allowed_lateness: 10 })
  expect see(edit pump, 10, [1.0, 0.0]) == :accepted
  before = copy pump

  expect see(edit pump, 5, [0.0, 1.0]) == :impossible
  expect pump == before and steps(pump) == [10, 0]
  expect rounded(pump.expected_ticks())[healthy] == "10.000000"
  expect pump.expected_ticks()[broken] == 0.0
}

test "a late reading can rule out the state that was named" {
  var pump = new_two_state_pump(Settings { allowed_lateness: 10 })
  expect see(edit pump, 10, [100.0, 1.0]) == :accepted
  expect rounded_probability(pump.current(), healthy) == "0.981663"
  expect pump.current().state == healthy

  expect see(edit pump, 5, [0.0, 1.0]) == :accepted
  expect pump.current().probabilities[healthy] == 0.0 and pump.current().state == broken
  expect rounded_probability(pump.revised_at(4), broken) == "0.839784"
  expect rounded(pump.expected_ticks()) == ["2.790286", "7.209714"]
  expect see(edit pump, 11, [1.0, 0.0]) == :impossible
}

test "a late reading counts beyond the hindsight, and doesn't extend it" {
  var room = new_room(Settings { hindsight: 1, allowed_lateness: 100 })
  for tick in [2, 6, 4] { expect see(edit room, tick, [1.0, 3.0]) == :accepted }
  expect rounded_probability(room.current(), occupied) == "0.777965"
  expect steps(room) == [6, 4] and room.revised_at(3) is none

  expect see(edit room, 1, [9.0, 1.0]) == :accepted
  expect rounded_probability(room.current(), occupied) == "0.727600"
  expect rounded(room.expected_ticks()) == ["2.782169", "3.217831"]
  expect steps(room) == [6, 4] and room.revised_at(3) is none
}

test "late readings need neither hindsight nor the counting of time" {
  var room = new_room(Settings {
    hindsight: each(0, 1),
    counts_time: each(true, false),
    allowed_lateness: 100,
  })

  for tick in [2, 6, 4] { expect see(edit room, tick, [1.0, 3.0]) == :accepted }
  expect rounded_probability(room.current(), occupied) == "0.777965"

  expect see(edit room, 1, [9.0, 1.0]) == :accepted
  expect rounded_probability(room.current(), occupied) == "0.727600"
}

test "a late reading may fall inside a long silence" {
  last = each(1_000_000_000_000, Int.max_value())
  var room = new_room(Settings { allowed_lateness: Int.max_value() })
  expect see(edit room, last, [1.0, 3.0]) == :accepted
  expect see(edit room, last / 2, [1.0, 9.0]) == :accepted
  expect rounded_probability(room.current(), occupied) == "0.600000"
  expect rounded_probability(room.revised(1), occupied) == "0.818182"
}

test "a reading may be 100,000 steps late" {
  var late = new_room(Settings { allowed_lateness: 100_000 }), prompt = new_room(Settings {})
  for tick in 1..=200_000 {
    swapped = if tick % 2 == 1 { tick + 1 } else { tick - 1 }
    expect see(edit late, swapped, [1.0, 3.0]) == :accepted
    expect see(edit prompt, tick, [1.0, 3.0]) == :accepted
    if tick == 100_000 { expect see(edit prompt, tick, [9.0, 1.0]) == :accepted }
  }

  expect see(edit late, 100_000, [9.0, 1.0]) == :accepted
  expect are_relatively_near(late.current().probabilities, prompt.current().probabilities.values())
  expect are_relatively_near(late.expected_ticks(), prompt.expected_ticks().values())
}
