// The forward pass, which carries the beliefs to a tick and weighs them by what was observed there.

part of filter

// Takes in evidence for the latest step's tick, or for one after it.
fn Filter.take_in(edit self, tick: Tick, take evidence: Vector) -> Outcome {
  proved require @history.latest_tick() <= tick <= @now, evidence.size == @size()
  claim @has_same_model_and_clock_as(old self)
  claim (result == :accepted) == any state in 0..@size() {
    (old self).is_possible_without_hindsight(state, tick) and has_weight(old evidence, state)
  }

  claim if result == :impossible {
    identical(self, old self)
  } else {
    @history.latest_tick() == tick
      and @history.goes_on_from(old @history)
      and @has_weighed(old self, 0, tick, old evidence)
  }

  joint = vectors.pairwise(@predicted(@history.latest(), tick), evidence)

  // Stating this once saves the prover a long search.
  prove every state in 0..@size() {
    has_weight(joint, state)
      == (@is_possible_without_hindsight(state, tick) and has_weight(evidence, state))
  }

  if not vectors.has_positive(joint) { return :impossible }

  // Each path's time is weighed and normalized just as its probability is.
  total = vectors.total(joint)
  factors = evidence.map(weight => weight.divided_by(total))
  time = @time_until(tick).map(row => vectors.pairwise(row, factors))
  @record(TimedStep { step: Step { tick, evidence, beliefs: vectors.normalized(joint) }, time })
  :accepted
}

// Adds a step, or joins it to the latest one if that has the same tick.
fn Filter.record(edit self, take next: TimedStep) {
  spec before = (old @history).timed_step_back(0)
  spec step = (old next).step

  proved require @history.latest_tick() <= next.step.tick <= @now
  proved require follows(@chain.chances, @first, next.step) and has_sound_time(@chain, @first, next)
  proved require is_next(@chain.chances, @history.step_back(0), next.step)
  proved require is_next_time(@chain.chances, @history.timed_step_back(0), next)
  claim @has_same_model_and_clock_as(old self) and @history.goes_on_from(old @history)
  claim @history.latest_tick() == step.tick and identical(@history.latest().beliefs, step.beliefs)
  claim step.tick == before.step.tick or identical(@history.latest().evidence, step.evidence)
  claim identical(@history.time_back(0), (old next).time)

  if next.step.tick > @history.latest().tick { return @history.push(next) }

  prove every state in 0..@size() {
    @is_possible_without_hindsight(state, step.tick) == has_weight(before.step.beliefs, state)
  }

  prove every state in 0..@timed_states() {
    every reached in 0..@size() {
      links(next.time, state, reached)
        == (links(before.time, state, reached) and has_weight(step.evidence, reached))
    }
  }

  next.step.evidence = vectors.pairwise(@history.latest().evidence, next.step.evidence)
  @history.replace_latest(next)
}

// Returns the probabilities at a tick, if nothing is observed between the latest step and then.
fn Filter.beliefs_at(self, tick: Tick) -> Vector {
  proved require @history.latest_tick() <= tick

  vectors.normalized(@predicted(@history.latest(), tick))
}

// Returns the weights at a tick, if nothing was observed between the step and then.
fn Filter.predicted(self, step: Step, tick: Tick) -> Vector {
  require step.tick <= tick
  proved require follows(@chain.chances, @first, step)
  claim are_reached(@chain.chances, step.beliefs, result, tick - step.tick)
  claim only_reached(@chain.chances, @first.beliefs, result, tick - @first.tick)
  claim has_any_weight(result)

  proof something_is_reached(@chain.chances, step.beliefs, tick - step.tick)
  proof reach_continues(
    @chain.chances,
    @first.beliefs,
    step.beliefs,
    step.tick - @first.tick,
    tick - step.tick,
  )
  @chain.forward(step.beliefs, tick - step.tick)
}
