// Checks which state is named against whole numbers, so that no rounding is in the reference.

import beliefs { Settings }
import ./helpers { Levels, StateCount, new_tracker, shares_or_sure }

test "a state is named just when its exact probability stands out" (
  size: StateCount,
  turns: Levels,
  all_levels: Levels,
  short_gap: u8,
) {
  // Each row is a rotation of the first, so silence leaves the states equally likely. After one
  // observation, a state's probability is then its level's share of the total.
  row = shares_or_sure(turns, size, 0)
  chances = List.filled_by(size, from => List.filled_by(size, to => row[(to + size - from) % size]))
  levels = all_levels[..size]
  total = levels.sum()
  gap = each(Int(short_gap), Int.max_value() - 1 - short_gap)
  for threshold in 0..total {
    settings = Settings { confidence: F64(threshold) / F64(total), counts_time: false }
    var tracker = new_tracker(List.filled(size, 1.0), chances, settings)
    expected =
      levels.find_where(level => level > threshold and levels.count(rival => rival >= level) == 1)

    expect tracker.observe(gap, state => F64(levels[state])) == :accepted
    expect tracker.current().state == expected
    expect tracker.observe(gap + 1, _ => 0.3) == :accepted
    expect tracker.revised(1) is some(estimate) and estimate.state == expected
  }
}
