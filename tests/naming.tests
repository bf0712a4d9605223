// When an estimate names a state.

import beliefs { Change, Confidence, Settings, Tracker }
import ./helpers { Levels, Pump, StateCount, new_tracker, new_wearing_pump, shares_or_sure }

fn named(weights: [F64; 3], confidence: Confidence) -> Text? {
  states: List<(Text, F64)> = [("a", weights[0]), ("b", weights[1]), ("c", weights[2])]
  Tracker<Text>.new(states, [], Settings { confidence }).current().state
}

test "a state is named only if it's above the threshold" {
  expect named([1.0, 6.0, 1.0], 0.75 - 1.01e-9) == "b"
  expect named([1.0, 6.0, 1.0], each(0.75 - 0.99e-9, (0.75).nextafter(0.0), 0.75)) is none
  expect named([0.0, 1e-13, 1.0], 1.0 - 1e-12) == "c"
  expect named([0.0, 1e-12, 1.0], 1.0 - 1e-12) is none
  expect named([0.0, 0.0, 1.0], (1.0).nextafter(0.0)) == "c"
}

test "by default, a state is named only above 95%" {
  (weight, state) = each((19.0, none), (19.000001, some("on")))
  expect Tracker<Text>.new([("on", weight), ("off", 1.0)], []).current().state == state
}

expect [-0.1, 1.0, 95.0, F64.nan()].all(number => Confidence.of(number) is none)

test "of several states above a low threshold, the likeliest is named unless it's tied" {
  expect named([3.0, 3.0, 4.0], 0.0) == "c"
  expect named([4.0, 2.0, 4.0], 0.0) is none
}

// A cat wanders among three rooms with no preference, so silence leaves them equally likely.
fn new_cat(settings: Settings) -> Tracker<Int> {
  var changes = List<Change<Int>>()
  for from in 0..3 {
    for doors in 1..=2 {
      changes.push(Change { from, to: (from + doors) % 3, chance: 0.01 })
    }
  }

  Tracker<Int>.new([(0, 1.0), (1, 1.0), (2, 1.0)], changes, settings)
}

test "rounding doesn't break a tie" {
  var cat = new_cat(Settings { confidence: each(0.5, 0.4) })
  expect cat.observe(each(0..30), room => [1.0, 0.0, 1.0][room]) == :accepted
  expect cat.current().state is none
}

test "rounding doesn't lift a state over the threshold" {
  var cat = new_cat(Settings { confidence: 0.95 })
  expect cat.observe(each(0..30), room => [1.0, 1.0, 38.0][room]) == :accepted
  expect cat.current().state is none
}

test "a state stops being named as silence wears the confidence away" {
  var pump = new_wearing_pump(Settings { confidence: 0.7 })
  for (tick, state) in [(1, some(Pump.healthy)), (2, none), (20, some(Pump.broken))] {
    pump.advance_to(tick)
    expect pump.current().state == state
  }
}

// The reference is in whole numbers, so that it has no rounding.
test "a state is named just when its exact probability stands out" (
  size: StateCount,
  turns: Levels,
  all_levels: Levels,
  short_gap: u8,
) {
  // Each row is a rotation of the first, so silence leaves the states equally likely. After one
  // observation, a state's probability is then its level's share of the total.
  row = shares_or_sure(turns, size, 0)
  chances = List.filled_by(size, from => List.filled_by(size, to => row[(to + size - from) % size]))
  levels = all_levels[..size]
  total = levels.sum()
  gap = each(Int(short_gap), Int.max_value() - 1 - short_gap)
  for threshold in 0..total {
    settings = Settings { confidence: F64(threshold) / F64(total), counts_time: false }
    var tracker = new_tracker(List.filled(size, 1.0), chances, settings)
    expected =
      levels.find_where(level => level > threshold and levels.count(rival => rival >= level) == 1)

    expect tracker.observe(gap, state => F64(levels[state])) == :accepted
    expect tracker.current().state == expected
    expect tracker.observe(gap + 1, _ => 0.3) == :accepted
    expect tracker.revised(1) is some(estimate) and estimate.state == expected
  }
}
