// What the sway limit changes, and what it leaves alone.

import beliefs { Settings, SwayLimit, Tracker }
import ./helpers {
  EarlyTick, Level, Number, are_relatively_near, broken, changes_of, healthy, new_room, new_tracker,
  new_two_state_pump, occupied, room_chances, rounded, rounded_probability, see, shares, steps,
}

// Three states that start out equally likely, and never change.
fn new_trio(sway_limit: SwayLimit) -> Tracker<Int> {
  new_tracker([1.0, 1.0, 1.0], [], Settings { sway_limit })
}

test "a wild reading counts as the tamer one that it's cut down to" {
  var room = new_room(Settings { sway_limit: 10.0 })
  expect see(edit room, 4, each([1e-30, 1.0], [1e-300, 1e300], [1.0, 10.0])) == :accepted
  expect rounded_probability(room.current(), occupied) == "0.856278"
  expect room.current().state is none
  expect rounded_probability(room.revised_at(0), occupied) == "0.623901"
  expect rounded(room.expected_ticks()) == ["1.355917", "2.644083"]
}

test "by default, there's no limit" {
  var room = new_room(Settings {})
  expect room.settings.sway_limit is none
  expect see(edit room, 4, [1e-30, 1.0]) == :accepted
  expect rounded_probability(room.current(), occupied) == "1.000000"
  expect room.current().state == occupied
}

test "a tame reading counts as given" {
  var room = new_room(Settings { sway_limit: 10.0 }), unlimited = new_room(Settings {})
  expect see(edit room, 4, [1.0, 3.0]) == :accepted
  expect see(edit unlimited, 4, [1.0, 3.0]) == :accepted
  expect rounded_probability(room.current(), occupied) == "0.641238"
  expect room.current() == unlimited.current()
}

test "a sway limit that every observation is within doesn't even change the rounding" (
  leaving: [[Number; 2]; 3],
  sightings: [(EarlyTick, Number, [Level; 3]); 5],
) {
  states = [(0, 1.0), (1, 0.3), (2, 0.0)]
  settings = Settings { allowed_lateness: 4 }
  var unlimited = Tracker<Int>.new(states, changes_of(leaving), settings)
  var limited =
    Tracker<Int>.new(states, changes_of(leaving), Settings { ..settings, sway_limit: 4.0 })
  for (seen_at, scale, levels) in sightings {
    // The widest ratio is exactly the limit.
    likelihoods = levels.map(level => [0.0, 1.0, 2.7, 4.0][level] * min(scale.value, 1e307))
    expect limited.observe(seen_at, state => likelihoods[state])
      == unlimited.observe(seen_at, state => likelihoods[state])
    expect limited.current() == unlimited.current()
    expect limited.expected_ticks() == unlimited.expected_ticks()
    for tick in 0..=4 {
      expect limited.revised_at(tick) == unlimited.revised_at(tick)
    }
  }
}

test "only the likelihoods that are beyond the limit are raised" {
  var trio = new_trio(10.0)
  expect see(edit trio, 1, [200.0, 50.0, 1.0]) == :accepted
  expect rounded(trio.current().probabilities) == ["0.740741", "0.185185", "0.074074"]
}

test "a state that's ruled out still counts toward the largest likelihood" {
  (settings, first, second) = each(
    (Settings { sway_limit: 10.0 }, "0.500000", "0.500000"),
    (Settings {}, "0.900000", "0.100000"),
  )

  var trio = new_tracker([1.0, 1.0, 0.0], [], settings)
  expect see(edit trio, 1, [9.0, 1.0, 100.0]) == :accepted
  probabilities = trio.current().probabilities
  expect rounded(probabilities)[..2] == [first, second] and probabilities[2] == 0.0
}

test "each of several readings at a tick is limited by itself" {
  var room = new_room(Settings { sway_limit: 10.0 })
  for _ in 0..2 { expect see(edit room, 4, [1e-30, 1.0]) == :accepted }
  expect rounded_probability(room.current(), occupied) == "0.983493"
  expect room.current().state == occupied

  expect see(edit room, 4, [1.0, 1e-6]) == :accepted
  expect rounded_probability(room.current(), occupied) == "0.856278"
}

test "a late reading is limited like any other" {
  var room = new_room(Settings { sway_limit: 9.0, allowed_lateness: 5 })
  expect see(edit room, 4, [1.0, 3.0]) == :accepted
  expect see(edit room, 2, [1.0, 1e6]) == :accepted
  expect rounded_probability(room.current(), occupied) == "0.814220"
  expect rounded_probability(room.revised(1), occupied) == "0.917040"
  expect rounded(room.expected_ticks()) == ["0.683102", "3.316898"]
}

test "readings that share a tick still add up after a late one goes through them again" {
  var room = new_room(Settings { sway_limit: 10.0, allowed_lateness: 5 })
  for _ in 0..2 { expect see(edit room, 4, [1e-30, 1.0]) == :accepted }
  expect see(edit room, 2, [1.0, 1.0]) == :accepted
  expect rounded_probability(room.current(), occupied) == "0.983493"
}

test "with the least limit, a reading makes a step but sways nothing" {
  var room = new_room(Settings { sway_limit: 1.0 })
  expect see(edit room, 4, [1.0, 1000.0]) == :accepted
  expect steps(room) == [4, 0] and rounded_probability(room.current(), occupied) == "0.373350"

  before = copy room
  bad = each(-1.0, F64.infinity(), F64.nan())
  expect room.observe(5, state => [bad, 1.0][state]) fails :bad_likelihood(0)
  expect room == before
}

test "a limit is finite, and at least 1" {
  expect SwayLimit.of(each(1.0, F64.max_value())) is not none
  expect SwayLimit.of(each(0.5, (1.0).nextafter(0.0), 0.0, -2.0, F64.infinity(), F64.nan())) is none
}

test "starting weights aren't limited" {
  var room = new_tracker([1e6, 1.0], room_chances, Settings { sway_limit: 10.0 })
  expect rounded_probability(room.current(), occupied) == "0.000001"

  expect see(edit room, 0, [1.0, 1000.0]) == :accepted
  expect rounded_probability(room.current(), occupied) == "0.000010"
}

test "only ratios matter, even if the largest divided by the limit is too small for an F64" {
  var trio = new_trio(8.0)
  scale = each(5e-324, 1e-310, 1.0, 1e307)
  expect see(edit trio, 1, [12.0 * scale, 2.0 * scale, scale]) == :accepted
  expect are_relatively_near(trio.current().probabilities, shares([12.0, 2.0, 1.5]))
}

test "a likelihood of 0 still rules its state out, but the least one above 0 is raised" {
  var trio = new_trio(10.0)
  expect see(edit trio, 1, [each(0.0, -0.0), 5e-324, F64.max_value()]) == :accepted
  expect are_relatively_near(trio.current().probabilities, shares([0.0, 1.0, 10.0]))
}

test "a limit doesn't make an impossible reading possible" {
  var pump =
    new_two_state_pump(Settings { sway_limit: SwayLimit(each(1.0, 10.0)), allowed_lateness: 10 })
  expect see(edit pump, 0, [0.0, 1.0]) == :impossible
  expect see(edit pump, 10, [1.0, 0.0]) == :accepted
  expect pump.current().state == healthy and pump.current().probabilities[broken] == 0.0

  before = copy pump
  expect see(edit pump, each(5, 10), [0.0, each(0.0, 1.0)]) == :impossible
  expect pump == before
}
