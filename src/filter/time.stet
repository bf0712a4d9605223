// Counts the ticks that are expected to have been spent in each state.

part of filter

pub fn Filter.expected_ticks(self) -> Vector {
  proved require @timed_states() == @size()
  claim result.size == @size()
  claim every state in 0..result.size { has_weight(result, state) == @may_have_been_in(state) }
  claim every state in 0..result.size {
    if has_weight(result, state) { @was_ever_reachable(state) }
  }

  @time_until(@now).map(row => vectors.total(row))
}

// Returns the latest step's time, carried on through silence to a tick.
fn Filter.time_until(self, tick: Tick) -> Matrix {
  spec latest = @history.step_back(0)
  spec time = @history.time_back(0)
  spec past = latest.tick - @first.tick
  spec gap = tick - latest.tick

  proved require latest.tick <= tick
  claim result.size == time.size and every state, row in result {
    are_timed(@chain.chances, latest.beliefs, time[state], row, state, gap)
  }

  claim every state, row in result {
    is_timed_only_if_reached(@chain.chances, @first.beliefs, row, state, past + gap)
  } by {
    time_needs_reaching(
      @chain.chances,
      @first.beliefs,
      latest.beliefs,
      time[state],
      row,
      state,
      past,
      gap,
    )
  }

  step = @history.latest()
  @chain.forward_time(step.beliefs, @history.latest_time(), tick - step.tick)
}
