// The moves that the author supplies, and what can be wrong with the input. Users see these types.

// One move that the search may propose from some state.
pub data Move<State> {
  // Moves that have the same kind are judged together, and would be removed together.
  kind: Text,
  to: State,
  // What the search believes that the move adds to the cost. It's negative for an improvement.
  cost_change: Int,
  // The move's chance is its share of the weight of all the moves from the same state.
  weight: Int = 1,
}

// Why an audit couldn't be made. A state is given by its position in the list of states.
pub type Problem = no_states | repeated_state(Size) | negative_weight(Size) | too_much_weight(Size)

pub Problem is Shown {
  fn text(self) -> Text {
    match self {
      :no_states => "there are no states to audit"
      :repeated_state(at) => "state {at} is the same as an earlier one"
      :negative_weight(at) => "a move from state {at} has a negative weight"
      :too_much_weight(at) => "the weights from state {at} add up to more than an Int can hold"
    }
  }
}

// A move that leads to something that isn't one of the valid states. It's item `index` of the moves
// from state `from`.
pub data StrayMove<State> { kind: Text, from: Size, index: Size, to: State }
