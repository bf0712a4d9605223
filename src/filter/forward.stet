// The forward pass, which carries the beliefs to a tick and weighs them by what was observed there.

part of filter

// Takes in evidence for the latest step's tick, or for one after it.
fn Filter.take_in(edit self, tick: Tick, take evidence: Vector) -> Outcome {
  proved require @latest.tick <= tick <= @now, evidence.size == @size()
  claim @has_same_limits_as(old self)
  claim (result == :accepted) == any state in 0..@size() {
    (old self).is_possible_without_hindsight(state, tick) and has_weight(old evidence, state)
  }

  claim if result == :impossible {
    identical(self, old self)
  } else {
    @latest.tick == tick
      and @goes_on_from(old self)
      and @has_weighed(old self, 0, tick, old evidence)
  }

  joint = vectors.pairwise(@predicted(@latest, tick), evidence)

  // Stating this once saves the prover a long search.
  prove every state in 0..@size() {
    has_weight(joint, state)
      == (@is_possible_without_hindsight(state, tick) and has_weight(evidence, state))
  }

  if not vectors.has_positive(joint) { return :impossible }

  // Each path's time is weighed and normalized just as its probability is.
  total = vectors.total(joint)
  factors = evidence.map(weight => weight.divided_by(total))
  time = @time_until(tick).map(row => vectors.pairwise(row, factors))
  @record(Step { tick, evidence, beliefs: vectors.normalized(joint) }, time)
  :accepted
}

fn Filter.record(edit self, take step: Step, take time: Matrix) {
  require @latest.tick <= step.tick <= @now
  proved require follows(@chain.chances, @first, step) and is_next(@chain.chances, @latest, step)
  proved require is_time_for(@chain, @first, step.tick, time)
    and is_next_time(@chain.chances, @latest, @time, step, time)
  claim @latest.tick == (old step).tick and identical(@latest.beliefs, (old step).beliefs)
  claim @has_same_limits_as(old self) and @goes_on_from(old self)
  claim @latest.tick == old @latest.tick or identical(@latest.evidence, (old step).evidence)
  claim identical(@time, old time)

  if step.tick == @latest.tick {
    prove every state in 0..@size() {
      @is_possible_without_hindsight(state, step.tick) == has_weight(@latest.beliefs, state)
    }

    prove every state in 0..@time.size {
      every reached in 0..@size() {
        links(time, state, reached)
          == (links(@time, state, reached) and has_weight(step.evidence, reached))
      }
    }

    @latest = Step { ..step, evidence: vectors.pairwise(@latest.evidence, step.evidence) }
    @time = time
    return
  }

  @earlier.push_back(replace(edit @latest, step))
  @earlier_times.push_back(replace(edit @time, time))
}

// Returns the probabilities at a tick, if nothing is observed between the latest step and then.
fn Filter.beliefs_at(self, tick: Tick) -> Vector {
  require @latest.tick <= tick

  vectors.normalized(@predicted(@latest, tick))
}

// Returns the weights at a tick, if nothing was observed between the step and then.
fn Filter.predicted(self, step: Step, tick: Tick) -> Vector {
  require step.tick <= tick
  proved require follows(@chain.chances, @first, step)
  claim are_reached(@chain.chances, step.beliefs, result, tick - step.tick)
  claim only_reached(@chain.chances, @first.beliefs, result, tick - @first.tick)
  claim has_any_weight(result)

  proof something_is_reached(@chain.chances, step.beliefs, tick - step.tick)
  proof reach_continues(
    @chain.chances,
    @first.beliefs,
    step.beliefs,
    step.tick - @first.tick,
    tick - step.tick,
  )
  @chain.forward(step.beliefs, tick - step.tick)
}
