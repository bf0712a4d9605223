// What it means for a path to spend time in a state, in terms of single ticks. This is only for the
// proofs.

import ./paths {
  can_reach, has_path, only_reached, paths_join, reach_continues, reach_splits, spans,
}
import ./vectors { Vector, has_weight, leads_to, links }
import ./weight { Weight }

// Whether a path of this many ticks can start one of them in `state`.
pub spec fn can_visit(chances: [Vector], from: Int, state: Int, to: Int, ticks: Int) -> Bool {
  any tick in 0..ticks {
    has_path(chances, from, state, tick) and has_path(chances, state, to, ticks - tick)
  }
}

// A path that's cut in two visits a state in one part or the other.
pub proof fn visits_join(
  chances: [Vector],
  from: Int,
  state: Int,
  to: Int,
  first: Int,
  second: Int,
) {
  require first >= 0, second >= 0, 0 <= to < chances.size, 0 <= state < chances.size
  claim can_visit(chances, from, state, to, first + second) == any via in 0..chances.size {
    (can_visit(chances, from, state, via, first) and has_path(chances, via, to, second))
      or (has_path(chances, from, via, first) and can_visit(chances, via, state, to, second))
  }

  prove every tick in 0..first {
    has_path(chances, state, to, first + second - tick) == any via in 0..chances.size {
      has_path(chances, state, via, first - tick) and has_path(chances, via, to, second)
    }
  } by {
    paths_join(chances, state, to, first - tick, second)
  }

  prove every tick in first..first + second {
    has_path(chances, from, state, tick) == any via in 0..chances.size {
      has_path(chances, from, via, first) and has_path(chances, via, state, tick - first)
    }
  } by {
    paths_join(chances, from, state, first, tick - first)
  }
}

// Whether a matrix links just those pairs of states that have such a path.
pub spec fn spans_visits(chances: [Vector], matrix: [Vector], state: Int, ticks: Int) -> Bool {
  matrix.size == chances.size and every from in 0..chances.size {
    matrix[from].size == chances.size and every to in 0..chances.size {
      links(matrix, from, to) == can_visit(chances, from, state, to, ticks)
    }
  }
}

// The matrices for some ticks say which paths of twice as many visit a state.
pub proof fn visits_double(
  chances: [Vector],
  ends: [Vector],
  time: [Vector],
  from: Int,
  state: Int,
  to: Int,
  ticks: Int,
) {
  require ticks >= 0, spans(chances, ends, ticks), spans_visits(chances, time, state, ticks)
  require 0 <= from < chances.size, 0 <= state < chances.size, 0 <= to < chances.size
  claim can_visit(chances, from, state, to, ticks * 2)
    == (leads_to(time[from], ends, to) or leads_to(ends[from], time, to))

  visits_join(chances, from, state, to, ticks, ticks)
}

// Whether a path that ends a gap in `to` can have spent time in `state`, either before the gap or
// in it. The paths start from `weights`, and `before` has those that had spent time there already.
pub spec fn can_have_time(
  chances: [Vector],
  weights: [Weight],
  before: [Weight],
  state: Int,
  to: Int,
  ticks: Int,
) -> Bool {
  can_reach(chances, before, to, ticks) or any from in 0..chances.size {
    has_weight(weights, from) and can_visit(chances, from, state, to, ticks)
  }
}

// Whether the ends that have some time in `after` are just those.
pub spec fn are_timed(
  chances: [Vector],
  weights: [Weight],
  before: [Weight],
  after: [Weight],
  state: Int,
  ticks: Int,
) -> Bool {
  after.size == chances.size and every to in 0..chances.size {
    has_weight(after, to) == can_have_time(chances, weights, before, state, to, ticks)
  }
}

// The time in a gap that's cut in two is spent in one part or the other.
pub proof fn time_splits(
  chances: [Vector],
  weights: [Weight],
  before: [Weight],
  state: Int,
  to: Int,
  first: Int,
  second: Int,
) {
  require first >= 0, second >= 0, 0 <= to < chances.size, 0 <= state < chances.size
  claim can_have_time(chances, weights, before, state, to, first + second)
    == any via in 0..chances.size {
      (can_have_time(chances, weights, before, state, via, first)
          and has_path(chances, via, to, second))
        or (can_reach(chances, weights, via, first) and can_visit(chances, via, state, to, second))
    }

  reach_splits(chances, before, to, first, second)
  prove every from in 0..chances.size {
    can_visit(chances, from, state, to, first + second) == any via in 0..chances.size {
      (can_visit(chances, from, state, via, first) and has_path(chances, via, to, second))
        or (has_path(chances, from, via, first) and can_visit(chances, via, state, to, second))
    }
  } by {
    visits_join(chances, from, state, to, first, second)
  }
}

// Whether a state can be reached at the start of any of this many ticks.
pub spec fn can_ever_reach(chances: [Vector], start: [Weight], state: Int, ticks: Int) -> Bool {
  any tick in 0..ticks { can_reach(chances, start, state, tick) }
}

// Whether a state has no time unless it could be reached.
pub spec fn is_timed_only_if_reached(
  chances: [Vector],
  start: [Weight],
  time: [Weight],
  state: Int,
  ticks: Int,
) -> Bool {
  can_ever_reach(chances, start, state, ticks)
    or every to in 0..chances.size { not has_weight(time, to) }
}

// That stays true across a gap whose paths start from states that could be reached.
pub proof fn time_needs_reaching(
  chances: [Vector],
  start: [Weight],
  middle: [Weight],
  before: [Weight],
  after: [Weight],
  state: Int,
  first: Int,
  second: Int,
) {
  require first >= 0, second >= 0, 0 <= state < chances.size
  require only_reached(chances, start, middle, first)
  require is_timed_only_if_reached(chances, start, before, state, first)
  require are_timed(chances, middle, before, after, state, second)
  claim is_timed_only_if_reached(chances, start, after, state, first + second)

  prove every tick in 0..second {
    if can_reach(chances, middle, state, tick) { can_reach(chances, start, state, first + tick) }
  } by {
    reach_continues(chances, start, middle, first, tick)
  }
}
