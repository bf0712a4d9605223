// Checks the states and changes that a user declares, and turns them into weights.

import ./vectors { Matrix, Vector, has_weight, links }
import ./weight { Weight, is_weight }

// Chances whose total is this close to 1 are taken to add up to 1. In floats, 0.7 + 0.2 + 0.1 falls
// short by 1e-16, which mustn't become a chance of staying in a state that's always left.
const tolerance = 1e-12

// The chance that something in the state `from` is in the state `to` one tick later.
pub data Change<State> { from: State, to: State, chance: F64 }

// Why a model was refused. A case names the states that are at fault.
pub type ModelError =
  | no_starting_state
  | repeated_state(Text)
  | bad_starting_weight(Text)
  | unknown_state(Text)
  | repeated_change(Text, Text)
  | bad_chance(Text, Text)
  | bad_total(Text, F64)

ModelError is Shown {
  fn text(self) -> Text {
    match self {
      :no_starting_state => "no state has a starting weight above 0"
      :repeated_state(state) => "the state {state} is declared twice"
      :bad_starting_weight(state) => "the starting weight of {state} is negative or isn't finite"
      :unknown_state(state) => "a change names {state}, which isn't a declared state"
      :repeated_change(from, to) => "the change from {from} to {to} is declared twice"
      :bad_chance(from, to) => "the chance of changing from {from} to {to} isn't between 0 and 1"
      :bad_total(from, total) => "the chances from {from} add up to {total}, and not to 1"
    }
  }
}

// The vectors and the matrix's rows are in the order of `states`, and each adds up to 1.
pub data Model<State> { states: List<State>, start: Vector, chances: Matrix }

pub fn Model.new<State: Key + Copy + Owned + Shown>(
  starting_weights: [(State, F64)],
  changes: [Change<State>],
) -> Model<State> fails ModelError {
  claim if succeeds {
    result.states == starting_weights.map(pair => pair.0)
      and are_distinct(result.states)
      and result.start.size == result.states.size
      and result.chances.size == result.states.size
  }

  claim if succeeds {
    every at, pair in starting_weights { has_weight(result.start, at) == (pair.1 > 0.0) }
  }

  claim if succeeds {
    every at, from in result.states { is_row_for(from, result.chances[at], result.states, changes) }
  }

  var states = List<State>(), start = Vector()
  for (state, weight) in starting_weights {
    if states.has(state) { fail :repeated_state("{state}") }
    if not is_weight(weight) { fail :bad_starting_weight("{state}") }
    states.push(state)
    start.push(Weight.of(weight))
  }

  if not vectors.has_positive(start) { fail :no_starting_state }
  for change in changes {
    if not states.has(change.from) { fail :unknown_state("{change.from}") }
    if not states.has(change.to) { fail :unknown_state("{change.to}") }
  }

  chances = states.map(from => chances_from(from, states, changes))
  Model { states, start: vectors.normalized(start), chances }
}

fn chances_from<State: Key + Copy + Owned + Shown>(
  from: State,
  states: [State],
  changes: [Change<State>],
) -> Vector fails ModelError {
  claim if succeeds { is_row_for(from, result, states, changes) }

  var chances = Map<State, F64>(), total = 0.0
  for at, change in changes {
    invariant every to in states {
      ((chances.get(to) else 0.0) > 0.0) == is_declared(from, to, changes[..at])
    }

    invariant identical(total, declared_total(from, changes[..at]))

    if change.from != from { continue }
    if chances.has(change.to) { fail :repeated_change("{from}", "{change.to}") }
    if not (0.0 <= change.chance <= 1.0) { fail :bad_chance("{from}", "{change.to}") }
    chances[change.to] = change.chance
    total += change.chance
  }

  // What's left over is the chance of staying, unless that was declared too.
  if not total.is_near(1.0, tolerance) {
    if total > 1.0 or chances.has(from) { fail :bad_total("{from}", total) }
    chances[from] = 1.0 - total
  }

  vectors.normalized(states.map(to => Weight.of(chances.get(to) else 0.0)))
}

// The claims are written in terms of these.

pub spec fn are_distinct<State: Key>(states: [State]) -> Bool {
  every i in 0..states.size {
    every j in 0..i { states[i] != states[j] }
  }
}

pub spec fn is_declared<State: Key>(from: State, to: State, changes: [Change<State>]) -> Bool {
  any change in changes {
    change.from == from and change.to == to and change.chance > 0.0
  }
}

// The chances that are declared from a state, added up in floats in the order that they were given.
pub spec fn declared_total<State: Key>(from: State, changes: [Change<State>]) -> F64 {
  last = changes.last() else return 0.0
  before = declared_total(from, changes[..changes.size - 1])
  if last.from == from { before + last.chance } else { before }
}

// This spells out the 1e-12 that NOTES.md promises, so that a change to `tolerance` breaks a proof.
pub spec fn leaves_some_over<State: Key>(from: State, changes: [Change<State>]) -> Bool {
  declared_total(from, changes) - 1.0 < -1e-12
}

// Whether a row gives a chance to just those states that `from` is declared to change to, and to
// `from` itself if those chances leave some over.
pub spec fn is_row_for<State: Key>(
  from: State,
  row: [Weight],
  states: [State],
  changes: [Change<State>],
) -> Bool {
  row.size == states.size and every at, to in states {
    has_weight(row, at)
      == (is_declared(from, to, changes) or (to == from and leaves_some_over(from, changes)))
  }
}
