// Carries beliefs across a gap of silent ticks, in time that grows with the logarithm of the gap.

import ./paths {
  are_reached, are_sources, can_reach, has_path, paths_double, paths_join, reach_splits, spans,
}
import ./vectors { Matrix, Vector, has_no_dead_end, has_weight, is_square, leads_to, links }
import ./visits { are_timed, can_have_time, can_visit, spans_visits, time_splits, visits_double }
import ./weight { Weight }

// What happens in a number of ticks.
type Leap {
  ticks: Int,
  // chances[from][to] is the chance of ending in `to`.
  chances: Matrix,
  // time[state][from][to] is that chance, times the ticks that such a path is expected to spend in
  // `state`. It's kept apart for each `to` so that a later observation can weigh the paths. It's
  // empty if time isn't being counted.
  time: List<Matrix>,
} where ticks >= 1
  claim has_no_dead_end(@chances) and every time in @time { is_square(time, @chances.size) }

// The leaps are of 1, 2, 4 and so on ticks.
pub type Chain { pub readonly chances: Matrix, leaps: List<Leap> } where leaps.size >= 1
  claim has_no_dead_end(@chances)
  claim @leaps[0].ticks == 1
  claim every leap in @leaps { spans(@chances, leap.chances, leap.ticks) }
  claim every leap in @leaps {
    leap.time.size == @leaps[0].time.size <= @chances.size
      and every state, time in leap.time { spans_visits(@chances, time, state, leap.ticks) }
  }

// Takes the chances for one tick, with a row for each state that a tick can start in.
pub fn Chain.new(take chances: Matrix, counts_time: Bool) -> Chain {
  proved require has_no_dead_end(chances)
  claim identical(result.chances, old chances)
  claim result.timed_states() == if counts_time { result.chances.size } else { 0 }

  // A tick is spent in the state that it starts in.
  size = chances.size
  time = List.filled_by(if counts_time { size } else { 0 }, state => {
    List.filled_by(size, from => if from == state { chances[from] } else { vectors.zeros(size) })
  })

  Chain { chances, leaps: [Leap { ticks: 1, chances, time }] }
}

// Adds the leaps that make any gap up to this size quick to cross. Such a gap takes one leap for
// each bit that's set in its length, so longer leaps that are added later can't change its answer,
// even in its rounding. A gap that wasn't prepared for takes more leaps, and gets the same answer
// only up to rounding. This is inline because there's seldom a leap to add.
pub inline fn Chain.prepare(edit self, gap: Int) {
  claim identical(@chances, old @chances) and @timed_states() == (old self).timed_states()

  while @leaps[@leaps.size - 1].ticks <= gap / 2 {
    decreases gap - @leaps[@leaps.size - 1].ticks

    longest = @leaps[@leaps.size - 1]
    next = longest.doubled()
    prove every from in 0..@chances.size {
      every to in 0..@chances.size {
        links(next.chances, from, to) == has_path(@chances, from, to, next.ticks)
      }
    } by {
      paths_double(@chances, longest.chances, from, to, longest.ticks)
    }

    prove every state in 0..next.time.size {
      every from in 0..@chances.size {
        every to in 0..@chances.size {
          links(next.time[state], from, to) == can_visit(@chances, from, state, to, next.ticks)
        }
      }
    } by {
      visits_double(@chances, longest.chances, longest.time[state], from, state, to, longest.ticks)
    }

    @leaps.push(next)
  }
}

fn Leap.doubled(self) -> Leap {
  require @ticks <= Int.max_value() / 2
  claim result.ticks == @ticks * 2 and result.chances.size == @chances.size
  claim every from in 0..@chances.size {
    result.chances[from].size == @chances.size and every to in 0..@chances.size {
      links(result.chances, from, to)
        == any via in 0..@chances.size { links(@chances, from, via) and links(@chances, via, to) }
    }
  }

  claim result.time.size == @time.size and every state, time in result.time {
    time.size == @chances.size
      and every from, row in time { @adds_time(state, @chances[from], @time[state][from], row) }
  }

  // Without normalizing, the rounding error in a row's total would double with each leap.
  chances = @chances.map(row => vectors.normalized(vectors.product(row, @chances)))
  time = List.filled_by(@time.size, state => {
    List.filled_by(chances.size, from => @time_after(state, @chances[from], @time[state][from]))
  })

  Leap { ticks: @ticks * 2, chances, time }
}

// Adds this leap's time in a state to the time that was spent there before it. Like the weights,
// `before` and the result are split by the state that the paths have reached.
fn Leap.time_after(self, state: Size, weights: [Weight], before: [Weight]) -> Vector {
  require state < @time.size
  proved require weights.size == @chances.size and before.size == @chances.size
  claim @adds_time(state, weights, before, result)

  var time = vectors.product(before, @chances)
  vectors.add_product(edit time, weights, @time[state])
  time
}

// Returns the position of the longest leap that fits in a gap.
fn Chain.longest_within(self, gap: Int) -> Size {
  require gap >= 1
  claim result < @leaps.size and @leaps[result].ticks <= gap

  var level = 0
  while level + 1 < @leaps.size and @leaps[level + 1].ticks <= gap { level += 1 }
  level
}

// Returns the weight of each state after a gap, given the weights before it.
pub fn Chain.forward(self, weights: [Weight], gap: Int) -> Vector {
  require gap >= 0, weights.size == @chances.size
  claim are_reached(@chances, weights, result, gap)

  var carried = copy weights, left = gap
  while left > 0 {
    invariant 0 <= left <= gap and are_reached(@chances, weights, carried, gap - left)

    leap = @leaps[@longest_within(left)]
    prove every from in 0..@chances.size {
      every to in 0..@chances.size {
        has_path(@chances, from, to, gap - left + leap.ticks) == any via in 0..@chances.size {
          has_path(@chances, from, via, gap - left) and has_path(@chances, via, to, leap.ticks)
        }
      }
    } by {
      paths_join(@chances, from, to, gap - left, leap.ticks)
    }

    carried = vectors.product(carried, leap.chances)
    left -= leap.ticks
  }

  carried
}

// Returns the time spent in each state by the end of a gap, given the weights and the time at its
// start. time[state][reached] is the share of that time from the paths that have reached `reached`.
pub fn Chain.forward_time(self, weights: [Weight], time: [Vector], gap: Int) -> Matrix {
  require gap >= 0, weights.size == @chances.size
  proved require time.size == @timed_states() and every row in time { row.size == @chances.size }
  claim result.size == time.size
    and every state, row in result { are_timed(@chances, weights, time[state], row, state, gap) }

  var carried = copy weights, spent = copy time, left = gap
  while left > 0 {
    invariant 0 <= left <= gap and are_reached(@chances, weights, carried, gap - left)
    invariant spent.size == time.size and every state, row in spent {
      are_timed(@chances, weights, time[state], row, state, gap - left)
    }

    leap = @leaps[@longest_within(left)]
    spec done = gap - left
    spec before = spent
    for state in 0..spent.size { spent[state] = leap.time_after(state, carried, spent[state]) }
    prove every state, row in spent { leap.adds_time(state, carried, before[state], row) }
    prove every state in 0..spent.size {
      every to in 0..@chances.size {
        has_weight(spent[state], to)
          == can_have_time(@chances, weights, time[state], state, to, done + leap.ticks)
      }
    } by {
      time_splits(@chances, weights, time[state], state, to, done, leap.ticks)
    }

    prove every to in 0..@chances.size {
      leads_to(carried, leap.chances, to) == can_reach(@chances, weights, to, done + leap.ticks)
    } by {
      reach_splits(@chances, weights, to, done, leap.ticks)
    }

    carried = vectors.product(carried, leap.chances)
    left -= leap.ticks
  }

  spent
}

// Takes the likelihood of some evidence given each state after a gap, and returns its likelihood
// given each state before the gap.
pub fn Chain.backward(self, likelihoods: [Weight], gap: Int) -> Vector {
  require gap >= 0, likelihoods.size == @chances.size
  claim are_sources(@chances, result, likelihoods, gap)

  var carried = copy likelihoods, left = gap
  while left > 0 {
    invariant 0 <= left <= gap and are_sources(@chances, carried, likelihoods, gap - left)

    leap = @leaps[@longest_within(left)]
    prove every from in 0..@chances.size {
      every to in 0..@chances.size {
        has_path(@chances, from, to, gap - left + leap.ticks) == any via in 0..@chances.size {
          has_path(@chances, from, via, leap.ticks) and has_path(@chances, via, to, gap - left)
        }
      }
    } by {
      paths_join(@chances, from, to, leap.ticks, gap - left)
    }

    carried = leap.chances.map(row => vectors.dot(row, carried))
    left -= leap.ticks
  }

  carried
}

// The claims are written in terms of these.

// How many states have their time counted, which is all of them or none.
pub spec fn Chain.timed_states(self) -> Int { @leaps[0].time.size }

// Whether `after` has time just for the paths that had some before this leap, or spend some in it.
spec fn Leap.adds_time(
  self,
  state: Int,
  weights: [Weight],
  before: [Weight],
  after: [Weight],
) -> Bool {
  0 <= state < @time.size and after.size == before.size and every to in 0..after.size {
    has_weight(after, to) == (leads_to(before, @chances, to) or leads_to(weights, @time[state], to))
  }
}
