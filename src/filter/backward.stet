// The backward pass, which revises the beliefs at a tick by what has been observed since.

part of filter

// Returns the probabilities at a tick, given what was observed both before it and since. Returns
// none unless the tick is between the oldest step within the hindsight and now.
pub fn Filter.revised(self, tick: Int) -> Vector? {
  claim (result is not none) == (@history.oldest_revisable_tick() <= tick <= @now)
  claim if result is some(beliefs) { beliefs.size == @size() }
  claim if result is some(beliefs) {
    every state in 0..@size() {
      if has_weight(beliefs, state) { @is_reachable(state, tick) }
    }
  }

  claim if result is some(beliefs) {
    every state in 0..@size() {
      has_weight(beliefs, state) == @is_possible_with_hindsight(state, tick)
    }
  }

  oldest = @history.step(@history.count_revisable_steps())
  if oldest.tick <= tick <= @now { @smoothed(tick) } else { none }
}

// Runs the backward pass from the latest step to a tick, and returns the probabilities there.
fn Filter.smoothed(self, tick: Tick) -> Vector {
  proved require @history.steps()[0].tick <= tick
  claim only_reached(@chain.chances, @first.beliefs, result, tick - @first.tick)
  claim every state in 0..@size() {
    has_weight(result, state) == @is_possible_with_hindsight(state, tick)
  }

  spec steps = @history.steps()
  spec last = steps.size - 1

  // The likelihood of all that was observed after this step's tick, given each state at that tick.
  // At the step that the tick falls in, it's given each state at the tick itself.
  var likelihoods = vectors.ones(@history.latest().beliefs.size), steps_back = 0
  proof something_is_reached(@chain.chances, steps[last].beliefs, max(tick - steps[last].tick, 0))
  while tick < @history.step(steps_back).tick {
    decreases last - steps_back
    invariant any_fits(
      @chain.chances,
      steps,
      last - steps_back,
      max(steps[last - steps_back].tick, tick),
    )
    invariant steps_back == 0 or tick < steps[last - steps_back + 1].tick
    invariant picks_fitting(
      @chain.chances,
      steps,
      last - steps_back,
      likelihoods,
      max(steps[last - steps_back].tick, tick),
    )

    spec at = last - steps_back
    step = @history.step(steps_back)
    gap = step.tick - max(@history.step(steps_back + 1).tick, tick)
    weighed = vectors.pairwise(likelihoods, step.evidence)
    carried = @chain.backward(weighed, gap)
    proof picking_goes_back(
      @chain.chances,
      steps,
      at,
      likelihoods,
      weighed,
      carried,
      step.tick - gap,
    )
    likelihoods = carried
    steps_back += 1
  }

  // The steps are in order, so this is the only one that the tick falls in.
  prove every at in 0..steps.size { covers(steps, at, tick) == (at == last - steps_back) }

  vectors.normalized(vectors.pairwise(@predicted(@history.step(steps_back), tick), likelihoods))
}
