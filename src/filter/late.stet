// Takes in an observation that arrives late, by undoing and redoing the steps after it.

part of filter

// Undoes the steps after a tick, takes in the evidence, and then takes those steps in again.
fn Filter.take_in_late(edit self, tick: Tick, take evidence: Vector) -> Outcome {
  proved require evidence.size == @size()
  proved require @earliest <= tick < @latest.tick
  spec before = old self
  spec steps_late = before.steps_after(tick)

  claim @has_same_limits_as(before)
  claim (result == :accepted) == any state in 0..@size() {
    before.is_possible_with_hindsight(state, tick) and has_weight(old evidence, state)
  }

  claim if result == :impossible {
    identical(self, before)
  } else {
    @latest.tick == before.latest.tick
      and @keeps_steps_of(before, tick)
      and @has_weighed(before, steps_late, tick, old evidence)
  }

  if not vectors.dot(@smoothed(tick), evidence).is_positive() { return :impossible }

  var undone = @undo_steps_after(tick)
  prove identical(@latest, before.step_back(steps_late))
    and identical(@time, before.time_back(steps_late))
  prove every at in 0..before.steps().size {
    covers(before.steps(), at, tick) == (at == @earlier.size)
  }

  spec rewound = self
  prove rewound.steps_after(tick) == 0

  // Some path fits both this evidence and all the rest, so none of it can be impossible.
  _ = @take_in(tick, evidence)
  spec joined = self
  while undone.pop() is some(step) {
    decreases undone.size
    invariant @has_same_limits_as(before) and undone.size <= steps_late
    invariant @earlier.size + undone.size == joined.earlier.size + steps_late
    invariant @earlier_times.size + undone.size == joined.earlier_times.size + steps_late
    invariant every back in 0..=joined.earlier.size {
      identical(@step_back(back + steps_late - undone.size), joined.step_back(back))
    }

    invariant every back in 0..=joined.earlier_times.size {
      identical(@time_back(back + steps_late - undone.size), joined.time_back(back))
    }

    invariant every back in undone.size..steps_late {
      has_same_evidence(@step_back(back - undone.size), before.step_back(back))
    }

    invariant undone.size == 0 or @latest.tick < before.step_back(undone.size - 1).tick
    invariant any state in 0..@size() {
      has_weight(@latest.beliefs, state)
        and goes_on(
          @chain.chances,
          before.steps(),
          before.steps().size - undone.size,
          state,
          @latest.tick,
        )
    }

    // That path goes through this step, in a state that its evidence allows.
    spec at = before.earlier.size - undone.size
    prove identical(step, before.steps()[at])
      and is_next(@chain.chances, before.steps()[at - 1], step)
    prove any state in 0..@size() {
      @is_possible_without_hindsight(state, step.tick)
        and has_weight(step.evidence, state)
        and goes_on(@chain.chances, before.steps(), at + 1, state, step.tick)
    }

    @redo_step(step)
  }

  :accepted
}

// Returns the steps that it undid, latest first.
fn Filter.undo_steps_after(edit self, tick: Tick) -> List<Step> {
  proved require @earliest <= tick
  claim result.size == (old self).steps_after(tick) and @has_undone(old self, result)

  var undone = List<Step>()
  while tick < @latest.tick {
    decreases @earlier.size
    invariant undone.size <= (old self).steps_after(tick) and @has_undone(old self, undone)

    undone.push(@undo_step())
  }

  undone
}

fn Filter.undo_step(edit self) -> Step {
  proved require @earlier_times.size > 0, @earlier.size > 0
  claim @earlier.size == old @earlier.size - 1
  claim @has_same_limits_as(old self) and (old self).is_one_step_past(self)
  claim identical(result, old @latest)

  @time = @earlier_times.pop_back() else never
  replace(edit @latest, @earlier.pop_back() else never)
}

fn Filter.redo_step(edit self, take step: Step) {
  proved require @latest.tick < step.tick <= @now and step.evidence.size == @size()
  proved require any state in 0..@size() {
    @is_possible_without_hindsight(state, step.tick) and has_weight(step.evidence, state)
  }

  claim @has_same_limits_as(old self) and @is_one_step_past(old self)
  claim has_same_evidence(@latest, old step) and is_next(@chain.chances, old @latest, @latest)

  _ = @take_in(step.tick, step.evidence)
}
