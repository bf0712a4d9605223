// Checks the states and changes that a user declares, and turns them into weights.

import ./vectors { Matrix, Vector, has_any_weight, has_no_dead_end, has_weight }
import ./weight { Weight, is_weight }

// Chances whose total is this close to 1 are scaled to add up to 1. In 32 bits, 0.9 and 0.1 fall
// short by 2e-8, which mustn't become a chance of staying in a state that's always left.
const tolerance = 1e-6

type Chance = F64 where 0.0 <= it <= 1.0

// The chance that something in the state `from` is in the state `to` one tick later.
pub data Change<State> { from: State, to: State, chance: F64 }

// Why a model was refused. A case names the states that are at fault.
pub type ModelError =
  | no_starting_state
  | repeated_state(Text)
  | bad_starting_weight(Text)
  | unknown_state(Text)
  | repeated_change(Text, Text)
  | bad_chance(Text, Text)
  | bad_total(Text, F64)

ModelError is Shown {
  fn text(self) -> Text {
    match self {
      :no_starting_state => "no state has a starting weight above 0"
      :repeated_state(state) => "the state {state} is declared twice"
      :bad_starting_weight(state) => "the starting weight of {state} is negative or isn't finite"
      :unknown_state(state) => "a change names {state}, which isn't a declared state"
      :repeated_change(from, to) => "the change from {from} to {to} is declared twice"
      :bad_chance(from, to) => "the chance of changing from {from} to {to} isn't between 0 and 1"
      :bad_total(from, total) => "the chances from {from} add up to {total}, and not to 1"
    }
  }
}

// The vectors and the matrix's rows are in the order of `states`, and each adds up to 1.
pub data Model<State> { states: List<State>, start: Vector, chances: Matrix }

pub fn Model.new<State: Key + Copy + Owned + Shown>(
  starting_weights: [(State, F64)],
  changes: [Change<State>],
) -> Model<State> fails ModelError {
  claim succeeds == is_valid_model(starting_weights, changes)
  claim if succeeds {
    result.states == starting_weights.map(pair => pair.0)
      and are_distinct(result.states)
      and result.start.size == result.states.size
      and result.chances.size == result.states.size
      and has_any_weight(result.start)
      and has_no_dead_end(result.chances)
  }

  claim if succeeds {
    every at, pair in starting_weights { has_weight(result.start, at) == (pair.1 > 0.0) }
  }

  claim if succeeds {
    every at, from in result.states { is_row_for(from, result.chances[at], result.states, changes) }
  }

  (states, start) = checked_states(starting_weights)
  for change in changes {
    if not states.has(change.from) { fail :unknown_state("{change.from}") }
    if not states.has(change.to) { fail :unknown_state("{change.to}") }
  }

  var chances = Matrix()
  for from in states { chances.push(chances_from(from, states, changes)) }
  Model { states, start: vectors.normalized(start), chances }
}

fn checked_states<State: Key + Copy + Owned + Shown>(
  starting_weights: [(State, F64)],
) -> (List<State>, Vector) fails ModelError {
  claim succeeds == is_valid_start(starting_weights)
  claim if succeeds {
    result.0 == starting_weights.map(pair => pair.0)
      and are_distinct(result.0)
      and result.1.size == result.0.size
      and has_any_weight(result.1)
      and every at, pair in starting_weights { has_weight(result.1, at) == (pair.1 > 0.0) }
  }

  var states = List<State>(), start = Vector()
  for at, (state, weight) in starting_weights {
    // These save a long search, in each program that imports the package.
    invariant states.size == at and start.size == at and are_distinct(states)
    invariant every done, pair in starting_weights[..at] {
      states[done] == pair.0 and is_weight(pair.1) and has_weight(start, done) == (pair.1 > 0.0)
    }

    if states.has(state) { fail :repeated_state("{state}") }
    if not is_weight(weight) { fail :bad_starting_weight("{state}") }
    states.push(state)
    start.push(Weight.of(weight))
  }

  if not vectors.has_positive(start) { fail :no_starting_state }
  (states, start)
}

fn chances_from<State: Key + Copy + Owned + Shown>(
  from: State,
  states: [State],
  changes: [Change<State>],
) -> Vector fails ModelError {
  proved require every change in changes { states.has(change.to) }
  proved require states.has(from)
  claim succeeds == (has_valid_changes(from, changes) and has_valid_total(from, changes))
  claim if succeeds {
    is_row_for(from, result, states, changes) and has_any_weight(result)
  }

  var chances = Map<State, Chance>(), total = 0.0
  for at, change in changes {
    invariant every to in states {
      ((chances.get(to) else 0.0) > 0.0) == is_declared(from, to, changes[..at])
    }

    invariant every to: State { chances.has(to) == is_listed(from, to, changes[..at]) }
    invariant total >= 0.0
    invariant total == 0.0 or any to in states { is_declared(from, to, changes[..at]) }
    invariant has_valid_changes(from, changes[..at])
    invariant identical(total, declared_total(from, changes[..at]))

    if change.from != from { continue }
    if chances.has(change.to) { fail :repeated_change("{from}", "{change.to}") }
    if not (0.0 <= change.chance <= 1.0) { fail :bad_chance("{from}", "{change.to}") }
    chances[change.to] = change.chance
    total += change.chance
  }

  // What's left over is the chance of staying, unless that was declared too.
  staying = left_over(total) else fail :bad_total("{from}", total)
  if staying > 0.0 {
    if chances.has(from) { fail :bad_total("{from}", total) }
    chances[from] = staying
  }

  vectors.normalized(states.map(to => Weight.of(chances.get(to) else 0.0)))
}

// Returns how far a state's chances fall short of 1, or none if they're too large.
fn left_over(total: F64) -> Chance? {
  claim if total >= 0.0 { (result is none) == is_over_one(total) }
  claim if result is some(chance) {
    (chance > 0.0) == is_under_one(total) and (total > 0.0 or chance > 0.0)
  }

  if total.is_near(1.0, tolerance) { 0.0 } else { Chance.of(1.0 - total) }
}

// The claims are written in terms of these.

pub spec fn is_valid_model<State: Key + Copy>(
  weights: [(State, F64)],
  changes: [Change<State>],
) -> Bool {
  states = weights.map(pair => pair.0)
  is_valid_start(weights)
    and (every change in changes { states.has(change.from) and states.has(change.to) })
    and every from in states {
      has_valid_changes(from, changes) and has_valid_total(from, changes)
    }
}

spec fn is_valid_start<State: Key>(weights: [(State, F64)]) -> Bool {
  (any pair in weights { pair.1 > 0.0 }) and every at, pair in weights {
    is_weight(pair.1) and every before in 0..at { weights[before].0 != pair.0 }
  }
}

// Whether each change from a state has a chance from 0 to 1, and is listed only once.
spec fn has_valid_changes<State: Key>(from: State, changes: [Change<State>]) -> Bool {
  every at, change in changes {
    if change.from == from {
      0.0 <= change.chance <= 1.0 and not is_listed(from, change.to, changes[..at])
    }
  }
}

// Whether a state's chances add up to 1, or else leave some over for a stay that isn't listed.
spec fn has_valid_total<State: Key>(from: State, changes: [Change<State>]) -> Bool {
  total = declared_total(from, changes)
  not is_over_one(total) and not (is_under_one(total) and is_listed(from, from, changes))
}

spec fn is_listed<State: Key>(from: State, to: State, changes: [Change<State>]) -> Bool {
  any change in changes { change.from == from and change.to == to }
}

pub spec fn are_distinct<State: Key>(states: [State]) -> Bool {
  every i in 0..states.size {
    every j in 0..i { states[i] != states[j] }
  }
}

pub spec fn is_declared<State: Key>(from: State, to: State, changes: [Change<State>]) -> Bool {
  any change in changes {
    change.from == from and change.to == to and change.chance > 0.0
  }
}

// The chances that are declared from a state, added up in floats in the order that they were given.
pub spec fn declared_total<State: Key>(from: State, changes: [Change<State>]) -> F64 {
  last = changes.last() else return 0.0
  before = declared_total(from, changes[..changes.size - 1])
  if last.from == from { before + last.chance } else { before }
}

// These spell out the 1e-6 that the README promises, so that changing `tolerance` breaks a proof.
spec fn is_under_one(total: F64) -> Bool { total - 1.0 < -1e-6 }

spec fn is_over_one(total: F64) -> Bool { total - 1.0 > 1e-6 }

// Whether a row gives a chance to just those states that `from` is declared to change to, and to
// `from` itself if those chances leave some over.
pub spec fn is_row_for<State: Key>(
  from: State,
  row: [Weight],
  states: [State],
  changes: [Change<State>],
) -> Bool {
  row.size == states.size and every at, to in states {
    has_weight(row, at)
      == (is_declared(from, to, changes)
        or (to == from and is_under_one(declared_total(from, changes))))
  }
}
