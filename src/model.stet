// Checks the states and changes that a user declares, and turns them into weights.

import ./vectors { Matrix, Vector }
import ./weight { Weight, is_weight }

// Chances whose total is this close to 1 are taken to add up to 1. In floats, 0.7 + 0.2 + 0.1 falls
// short by 1e-16, which mustn't become a chance of staying in a state that's always left.
const tolerance = 1e-12

// The chance that something in the state `from` is in the state `to` one tick later.
pub data Change<State> { from: State, to: State, chance: F64 }

// Why a model was refused. A case names the states that are at fault.
pub type ModelError =
  | no_starting_state
  | repeated_state(Text)
  | bad_starting_weight(Text)
  | unknown_state(Text)
  | repeated_change(Text, Text)
  | bad_chance(Text, Text)
  | bad_total(Text, F64)

ModelError is Shown {
  fn text(self) -> Text {
    match self {
      :no_starting_state => "no state has a starting weight above 0"
      :repeated_state(state) => "the state {state} is declared twice"
      :bad_starting_weight(state) => "the starting weight of {state} is negative or isn't finite"
      :unknown_state(state) => "a change names {state}, which isn't a declared state"
      :repeated_change(from, to) => "the change from {from} to {to} is declared twice"
      :bad_chance(from, to) => "the chance of changing from {from} to {to} isn't between 0 and 1"
      :bad_total(from, total) => "the chances from {from} add up to {total}, and not to 1"
    }
  }
}

// The vectors and the matrix's rows are in the order of `states`, and each adds up to 1.
pub data Model<State> { states: List<State>, start: Vector, chances: Matrix }

pub fn Model.new<State: Key + Copy + Owned + Shown>(
  starting_weights: [(State, F64)],
  changes: [Change<State>],
) -> Model<State> fails ModelError {
  var states = List<State>(), start = Vector()
  for (state, weight) in starting_weights {
    if states.has(state) { fail :repeated_state("{state}") }
    if not is_weight(weight) { fail :bad_starting_weight("{state}") }
    states.push(state)
    start.push(Weight.of(weight))
  }

  if not vectors.has_positive(start) { fail :no_starting_state }
  for change in changes {
    if not states.has(change.from) { fail :unknown_state("{change.from}") }
    if not states.has(change.to) { fail :unknown_state("{change.to}") }
  }

  chances = states.map(from => chances_from(from, states, changes))
  Model { states, start: vectors.normalized(start), chances }
}

fn chances_from<State: Key + Copy + Owned + Shown>(
  from: State,
  states: [State],
  changes: [Change<State>],
) -> Vector fails ModelError {
  var chances = Map<State, F64>(), total = 0.0
  for change in changes {
    if change.from != from { continue }
    if chances.has(change.to) { fail :repeated_change("{from}", "{change.to}") }
    if not (0.0 <= change.chance <= 1.0) { fail :bad_chance("{from}", "{change.to}") }
    chances[change.to] = change.chance
    total += change.chance
  }

  // What's left over is the chance of staying, unless that was declared too.
  if not total.is_near(1.0, tolerance) {
    if total > 1.0 or chances.has(from) { fail :bad_total("{from}", total) }
    chances[from] = 1.0 - total
  }

  vectors.normalized(states.map(to => Weight.of(chances.get(to) else 0.0)))
}
