import ./filter { Filter }
import ./weight

test "a long run keeps only what the hindsight and the allowed lateness need" {
  // Steps are 10 ticks apart, so an observation that's 31 ticks late goes back 4 steps.
  (hindsight, allowed_lateness, kept_steps, kept_times) =
    each((0, 0, 0, 0), (8, 0, 8, 0), (8, 30, 8, 3), (2, 30, 3, 3), (0, 31, 4, 4))
  var filter = Filter.new([weight.one], [[weight.one]], 0, hindsight, allowed_lateness, true)
  for tick in 10..=1000 by 10 { expect filter.observe(tick, [1.0], none) == :accepted }

  // Those counts leave out the latest step.
  History { settled, open, .. } = filter.history
  expect settled.size + open.size == kept_steps + 1 and open.size == kept_times + 1
}
