// How a call that takes a tick can end.

// Why a call was refused. A call that's refused changes nothing.
pub type Refusal =
  | too_early(Int)       // Holds the earliest tick that the call would have taken.
  | bad_likelihood(Int)  // Holds the position of the state, in the order they were declared.

Refusal is Shown {
  fn text(self) -> Text {
    match self {
      :too_early(earliest) => "the tick is too early, since it can't be before {earliest}"
      :bad_likelihood(at) => "the likelihood for the state at index {at} is negative or not finite"
    }
  }
}

// An observation is impossible if its likelihood is 0 in every state whose probability at its tick
// isn't, given all that has been accepted.
pub type Outcome = accepted | impossible
