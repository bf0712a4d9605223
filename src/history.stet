// Decides which steps are kept, and for how long. It knows nothing of the model.

import ./steps { Step, Tick, TimedStep, are_in_order, count_after, has_same_evidence }
import ./vectors { Vector }

// The steps that are kept are the settled ones and then the open ones, oldest first. A step is open
// while an observation could still go on from it, as one does from the last step that isn't after
// its tick. Then it's settled, and is kept only while it's within the hindsight.
pub type History {
  // These have no time, since that's far larger than a step.
  settled: Deque<Step>,
  // The last of these is the latest step.
  open: Deque<TimedStep>,
  // The earliest tick that an observation may be for.
  pub readonly earliest: Tick,
  pub readonly hindsight: Size,
  pub readonly allowed_lateness: Tick,
} where open.size >= 1
  claim are_in_order(@steps())
  // There's always a step for a late observation to go back to.
  claim @open[0].step.tick <= @earliest

pub fn History.new(take start: TimedStep, hindsight: Size, allowed_lateness: Tick) -> History {
  earliest = start.step.tick
  History { settled: Deque(), open: Deque.of([start]), earliest, hindsight, allowed_lateness }
}

pub inline fn History.latest(self) -> read Step { @open[@open.size - 1].step }

pub inline fn History.latest_time(self) -> [Vector] { @open[@open.size - 1].time }

pub fn History.step(self, steps_back: Size) -> read Step {
  require steps_back < @settled.size + @open.size

  at = @settled.size + @open.size - 1 - steps_back
  if at < @settled.size { @settled[at] } else { @open[at - @settled.size].step }
}

// Settled or not, the steps beyond the hindsight can't be revised.
pub fn History.count_revisable_steps(self) -> Size {
  min(@settled.size + @open.size - 1, @hindsight)
}

// Returns the tick of the step that's this many before the latest, if it's within the hindsight.
pub fn History.tick_of(self, steps_back: Int) -> Int? {
  claim result == @step_tick(steps_back)

  if 0 <= steps_back <= @count_revisable_steps() { @step(steps_back).tick } else { none }
}

pub fn History.push(edit self, take next: TimedStep) {
  proved require @latest_tick() < next.step.tick

  @open.push_back(next)
}

pub fn History.replace_latest(edit self, take latest: TimedStep) {
  proved require @latest_tick() == latest.step.tick

  @open[@open.size - 1] = latest
}

// Returns the steps that it undid, latest first.
pub fn History.undo_steps_after(edit self, tick: Tick) -> List<Step> {
  proved require @earliest <= tick
  claim result.size == (old self).steps_after(tick) and @has_undone(old self, result)

  var undone = List<Step>()
  while tick < @latest().tick {
    decreases @open.size
    invariant undone.size <= (old self).steps_after(tick) and @has_undone(old self, undone)

    latest = @open.pop_back() else never
    undone.push(latest.step)
  }

  undone
}

// Moves the earliest tick up behind the latest step, and drops what no call can need any more.
pub fn History.forget(edit self) {
  claim @earliest == max(old @earliest, @latest_tick() - @allowed_lateness)
  claim @is_tail_of(old self) and @keeps_nothing_spare()

  @earliest = max(@earliest, @latest().tick - @allowed_lateness)
  while @open.size > 1 and @open[1].step.tick <= @earliest {
    decreases @open.size

    oldest = @open.pop_front() else never
    @settled.push_back(oldest.step)
  }

  while @settled.size > 0 and @settled.size + @open.size - 1 > @hindsight {
    decreases @settled.size

    @settled.pop_front()
  }
}

// The claims are written in terms of these.

// The steps that are kept, oldest first.
pub spec fn History.steps(self) -> [Step] {
  @settled.items() + @open_steps().map(timed => timed.step)
}

pub spec fn History.open_steps(self) -> [TimedStep] { @open.items() }

spec fn History.size(self) -> Int { @settled.size + @open.size }

// These two stand for the latest step if they're asked for one that isn't kept.
pub spec fn History.step_back(self, back: Int) -> Step {
  if @open.size <= back < @size() {
    @settled.items()[@size() - 1 - back]
  } else {
    @timed_step_back(back).step
  }
}

pub spec fn History.timed_step_back(self, back: Int) -> TimedStep {
  @open_steps()[@open.size - 1 - if 0 <= back < @open.size { back } else { 0 }]
}

pub spec fn History.time_back(self, back: Int) -> [Vector] { @timed_step_back(back).time }

pub spec fn History.latest_tick(self) -> Int { @step_back(0).tick }

// How many steps before the latest can be revised.
pub spec fn History.revisable_steps(self) -> Int { min(@size() - 1, @hindsight) }

pub spec fn History.oldest_revisable_tick(self) -> Int { @step_back(@revisable_steps()).tick }

pub spec fn History.step_tick(self, steps_back: Int) -> Int? {
  if 0 <= steps_back <= @revisable_steps() { @step_back(steps_back).tick } else { none }
}

pub spec fn History.steps_after(self, tick: Int) -> Int { count_after(@steps(), tick) }

pub spec fn History.has_step_at(self, tick: Int) -> Bool {
  @step_back(@steps_after(tick)).tick == tick
}

// Whether there's a step at this tick, in its place among an older history's. Those after it have
// the evidence that they had, and those before it are as they were, unless they're beyond the
// hindsight and have been dropped.
pub spec fn History.keeps_steps_of(self, older: History, tick: Int) -> Bool {
  steps_late = older.steps_after(tick)
  added = if older.has_step_at(tick) { 0 } else { 1 }
  steps_late < @open.size <= older.open.size + added
    and min(older.size() + added, @hindsight + 1) <= @size() <= older.size() + added
    and @step_back(steps_late).tick == tick
    and every back in 0..steps_late { has_same_evidence(@step_back(back), older.step_back(back)) }
    and every back in steps_late + 1..@size() { @has_kept(back, older, back - added) }
}

// Whether a step is one of an older history's, and has the time that it had if it's still open.
spec fn History.has_kept(self, back: Int, older: History, older_back: Int) -> Bool {
  identical(@step_back(back), older.step_back(older_back))
    and (back >= @open.size or identical(@time_back(back), older.time_back(older_back)))
}

// Whether each settled step is within the hindsight, and each open one is the latest, or is
// followed by one that's after the earliest tick.
pub spec fn History.keeps_nothing_spare(self) -> Bool {
  (@settled.size == 0 or @size() <= @hindsight + 1)
    and (@open.size == 1 or @earliest < @open_steps()[1].step.tick)
}

pub spec fn History.has_same_settings_as(self, other: History) -> Bool {
  @hindsight == other.hindsight and @allowed_lateness == other.allowed_lateness
}

// Whether they differ only after this many of their open steps.
spec fn History.begins_like(self, other: History, count: Int) -> Bool {
  identical(self, History { ..other, open: @open })
    and count <= min(@open.size, other.open.size)
    and every at in 0..count { identical(@open_steps()[at], other.open_steps()[at]) }
}

// Whether it's an older history with this many more steps at its end.
pub spec fn History.adds_to(self, older: History, added: Int) -> Bool {
  @open.size == older.open.size + added and @begins_like(older, older.open.size)
}

// Whether the steps before the latest are those that an older history had before that tick.
pub spec fn History.goes_on_from(self, older: History) -> Bool {
  added = if @latest_tick() == older.latest_tick() { 0 } else { 1 }
  @open.size == older.open.size + added and @begins_like(older, @open.size - 1)
}

// Whether it's what an older history was before some steps, which are listed latest first.
pub spec fn History.has_undone(self, older: History, undone: [Step]) -> Bool {
  older.adds_to(self, undone.size)
    and every back, step in undone { identical(step, older.step_back(back)) }
}

// Whether it has the last few of an older history's steps, with all that are within the hindsight.
pub spec fn History.is_tail_of(self, older: History) -> Bool {
  @has_same_settings_as(older)
    and older.revisable_steps() < @size() <= older.size()
    and @open.size <= older.open.size
    and identical(@steps(), older.steps()[older.size() - @size()..])
    and identical(@open_steps(), older.open_steps()[older.open.size - @open.size..])
}
