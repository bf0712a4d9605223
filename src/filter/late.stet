// Takes in an observation that arrives late, by undoing and redoing the steps after it.

part of filter

// Undoes the steps after a tick, takes in the evidence, and then takes those steps in again.
fn Filter.take_in_late(edit self, tick: Tick, take evidence: Vector) -> Outcome {
  proved require evidence.size == @size()
  proved require @history.earliest <= tick < @history.latest_tick()
  spec before = old self
  spec steps = before.history.steps()
  spec steps_late = before.history.steps_after(tick)

  claim @has_same_model_and_clock_as(before) and @history.earliest == before.history.earliest
  claim (result == :accepted) == any state in 0..@size() {
    before.is_possible_with_hindsight(state, tick) and has_weight(old evidence, state)
  }

  claim if result == :impossible {
    identical(self, before)
  } else {
    @history.latest_tick() == before.history.latest_tick()
      and @history.keeps_steps_of(before.history, tick)
      and @has_weighed(before, steps_late, tick, old evidence)
  }

  if not vectors.dot(@smoothed(tick), evidence).is_positive() { return :impossible }

  var undone = @history.undo_steps_after(tick)
  prove identical(@history.latest(), before.history.step_back(steps_late))
  prove every at in 0..steps.size { covers(steps, at, tick) == (at == @history.steps().size - 1) }

  spec rewound = self
  prove rewound.history.steps_after(tick) == 0

  // Some path fits both this evidence and all the rest, so none of it can be impossible.
  _ = @take_in(tick, evidence)
  spec joined = self
  while undone.pop() is some(step) {
    decreases undone.size
    invariant @has_same_model_and_clock_as(before) and undone.size <= steps_late
    invariant @history.adds_to(joined.history, steps_late - undone.size)
    invariant every back in undone.size..steps_late {
      has_same_evidence(@history.step_back(back - undone.size), before.history.step_back(back))
    }

    invariant undone.size == 0
      or @history.latest_tick() < before.history.step_back(undone.size - 1).tick
    invariant any_goes_on(@chain.chances, steps, steps.size - undone.size, @history.step_back(0))

    // That path goes through this step, in a state that its evidence allows.
    spec at = steps.size - 1 - undone.size
    spec from = @history.step_back(0)
    prove identical(step, steps[at]) and is_next(@chain.chances, steps[at - 1], step)
    proof path_fits_evidence(@chain.chances, steps, at, from)
    @redo_step(step)
    proof path_survives_redoing(@chain.chances, steps, at, from, @history.step_back(0))
  }

  :accepted
}

fn Filter.redo_step(edit self, take step: Step) {
  proved require @history.latest_tick() < step.tick <= @now and step.evidence.size == @size()
  proved require any state in 0..@size() {
    @is_possible_without_hindsight(state, step.tick) and has_weight(step.evidence, state)
  }

  claim @has_same_model_and_clock_as(old self) and @history.goes_on_from(old @history)
  claim has_same_evidence(@history.latest(), old step)
    and is_next(@chain.chances, old @history.latest(), @history.latest())

  _ = @take_in(step.tick, step.evidence)
}
