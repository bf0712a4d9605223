// What it means for a state to be reachable, in terms of single ticks. This is only for the proofs.

import ./vectors { Vector, has_any_weight, has_no_dead_end, has_weight, links }
import ./weight { Weight }

// Whether `to` can be reached in exactly this many ticks from a state that has some weight, with
// each tick making a change whose chance isn't zero.
pub spec fn can_reach(chances: [Vector], weights: [Weight], to: Int, ticks: Int) -> Bool {
  any from in 0..chances.size {
    has_weight(weights, from) and has_path(chances, from, to, ticks)
  }
}

pub spec fn has_path(chances: [Vector], from: Int, to: Int, ticks: Int) -> Bool {
  decreases ticks

  if ticks <= 0 { return from == to }
  any via in 0..chances.size {
    has_path(chances, from, via, ticks - 1) and links(chances, via, to)
  }
}

// A path can be cut in two at any tick, and two paths that meet can be joined.
pub proof fn paths_join(chances: [Vector], from: Int, to: Int, first: Int, second: Int) {
  require first >= 0, second >= 0, 0 <= to < chances.size
  decreases second
  claim has_path(chances, from, to, first + second) == any via in 0..chances.size {
    has_path(chances, from, via, first) and has_path(chances, via, to, second)
  }

  if second > 0 {
    prove every last in 0..chances.size {
      has_path(chances, from, last, first + second - 1) == any via in 0..chances.size {
        has_path(chances, from, via, first) and has_path(chances, via, last, second - 1)
      }
    } by {
      paths_join(chances, from, last, first, second - 1)
    }
  }
}

// Whether the states that have some weight in `after` are just those that can be reached.
pub spec fn are_reached(chances: [Vector], before: [Weight], after: [Weight], ticks: Int) -> Bool {
  after.size == chances.size and every to in 0..chances.size {
    has_weight(after, to) == can_reach(chances, before, to, ticks)
  }
}

// Whether the states that have some weight in `before` are just those that can reach one in
// `after`.
pub spec fn are_sources(chances: [Vector], before: [Weight], after: [Weight], ticks: Int) -> Bool {
  before.size == chances.size and every from in 0..chances.size {
    has_weight(before, from)
      == any to in 0..chances.size { has_path(chances, from, to, ticks) and has_weight(after, to) }
  }
}

// Whether a matrix links just those pairs of states that have a path of this many ticks.
pub spec fn spans(chances: [Vector], matrix: [Vector], ticks: Int) -> Bool {
  matrix.size == chances.size and every from in 0..chances.size {
    matrix[from].size == chances.size and every to in 0..chances.size {
      links(matrix, from, to) == has_path(chances, from, to, ticks)
    }
  }
}

// The matrix for some ticks says which paths there are of twice as many.
pub proof fn paths_double(chances: [Vector], matrix: [Vector], from: Int, to: Int, ticks: Int) {
  require ticks >= 0, spans(chances, matrix, ticks)
  require 0 <= from < chances.size, 0 <= to < chances.size
  claim has_path(chances, from, to, ticks * 2)
    == any via in 0..chances.size { links(matrix, from, via) and links(matrix, via, to) }

  paths_join(chances, from, to, ticks, ticks)
}

// Reaching a state takes reaching some state on the way, at any tick that's chosen.
pub proof fn reach_splits(chances: [Vector], start: [Weight], to: Int, first: Int, second: Int) {
  require first >= 0, second >= 0, 0 <= to < chances.size
  claim can_reach(chances, start, to, first + second) == any via in 0..chances.size {
    can_reach(chances, start, via, first) and has_path(chances, via, to, second)
  }

  prove every from in 0..chances.size {
    has_path(chances, from, to, first + second) == any via in 0..chances.size {
      has_path(chances, from, via, first) and has_path(chances, via, to, second)
    }
  } by {
    paths_join(chances, from, to, first, second)
  }
}

// What can be reached from states that could themselves be reached, can be reached from the start.
pub proof fn reach_continues(
  chances: [Vector],
  start: [Weight],
  middle: [Weight],
  first: Int,
  second: Int,
) {
  require first >= 0, second >= 0, only_reached(chances, start, middle, first)
  claim every to in 0..chances.size {
    if can_reach(chances, middle, to, second) { can_reach(chances, start, to, first + second) }
  }

  prove every from in 0..chances.size {
    every to in 0..chances.size {
      has_path(chances, from, to, first + second) == any via in 0..chances.size {
        has_path(chances, from, via, first) and has_path(chances, via, to, second)
      }
    }
  } by {
    paths_join(chances, from, to, first, second)
  }
}

// Whether every state that has some weight in `after` can be reached.
pub spec fn only_reached(chances: [Vector], before: [Weight], after: [Weight], ticks: Int) -> Bool {
  after.size == chances.size and every to in 0..chances.size {
    if has_weight(after, to) { can_reach(chances, before, to, ticks) }
  }
}

// If every state has somewhere to go, there's always some state that can be reached.
pub proof fn something_is_reached(chances: [Vector], start: [Weight], ticks: Int) {
  require has_no_dead_end(chances), start.size == chances.size, has_any_weight(start), ticks >= 0
  decreases ticks
  claim any to in 0..chances.size { can_reach(chances, start, to, ticks) }

  if ticks > 0 { something_is_reached(chances, start, ticks - 1) }
}
