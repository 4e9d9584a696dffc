// The move graph, which every check reads. The author's functions are only called here, and from
// then on a state is known by its position in the author's list.

// One move that the search may propose from some state.
pub data Move<State> {
  // Moves that have the same kind are judged together, and would be removed together.
  kind: Text,
  to: State,
  // What the search believes that the move adds to the cost. It's negative for an improvement.
  cost_change: Int,
  // The move's chance is its share of the weight of all the moves from the same state.
  weight: Int = 1,
}

// Why an audit couldn't be made. A state is given by its position in the list of states.
pub type Problem = no_states | repeated_state(Size) | negative_weight(Size) | too_much_weight(Size)

pub Problem is Shown {
  fn text(self) -> Text {
    match self {
      :no_states => "there are no states to audit"
      :repeated_state(at) => "state {at} is the same as an earlier one"
      :negative_weight(at) => "a move from state {at} has a negative weight"
      :too_much_weight(at) => "the weights from state {at} add up to more than an Int can hold"
    }
  }
}

// A move that has a weight of 0 is never proposed, so it has no `to`. Nor has a stray move.
pub data Edge { kind: Size, to: Size?, cost_change: Int, weight: Int }

// A state, with an edge for each of its moves, in the author's order.
pub data Node { cost: Int, edges: List<Edge>, total_weight: Int }

// An edge's kind is a position in `kinds`, which are in the order that they were first seen.
pub data MoveGraph { nodes: List<Node>, kinds: List<Text> }

pub fn MoveGraph.names_of(self, kinds: [Size]) -> List<Text> { kinds.map(kind => @kinds[kind]) }

// A move that leads to something that isn't one of the valid states. It's item `index` of the moves
// from state `from`.
pub data StrayMove<State> { kind: Text, from: Size, index: Size, to: State }

pub fn build<State: Key + Copy + Owned, E>(
  states: [State],
  cost: fn(State) -> Int fails E,
  moves: fn(State) -> List<Move<State>> fails E,
) -> (MoveGraph, List<StrayMove<State>>) fails Problem | E {
  positions = positions_of(states)
  var nodes = List<Node>(), kinds = Map<Text, Size>(), strays = List<StrayMove<State>>()
  for from, state in states {
    offered = moves(state)
    total_weight = total_weight_of(offered, from)
    edges = edges_of(offered, positions, edit kinds)
    for index, move in offered {
      if move.weight > 0 and edges[index].to is none {
        strays.push(StrayMove { kind: move.kind, from, index, to: move.to })
      }
    }

    nodes.push(Node { cost: cost(state), edges, total_weight })
  }

  (MoveGraph { nodes, kinds: kinds.keys() }, strays)
}

fn positions_of<State: Key + Copy + Owned>(states: [State]) -> Map<State, Size> {
  // An empty list would pass every check, and hide the bug in whatever made it.
  if states.is_empty() { fail Problem.no_states }

  var positions = Map<State, Size>()
  for at, state in states {
    // Moves could only lead to one of the two copies, so the other would seem to be unreachable.
    if positions.has(state) { fail Problem.repeated_state(at) }
    positions[state] = at
  }

  positions
}

fn total_weight_of<State>(moves: [Move<State>], from: Size) -> Int {
  var total = 0
  for move in moves {
    if move.weight < 0 { fail Problem.negative_weight(from) }
    total = total.checked_add(move.weight) else fail Problem.too_much_weight(from)
  }

  total
}

fn edges_of<State: Key>(
  moves: [Move<State>],
  positions: Map<State, Size>,
  edit kinds: Map<Text, Size>,
) -> List<Edge> {
  var edges = List<Edge>()
  edges.reserve(moves.size)
  for move in moves {
    kind = kinds.get_or_insert(move.kind, kinds.size)
    to: Size? = if move.weight > 0 { positions.get(move.to) } else { none }
    edges.push(Edge { kind, to, cost_change: move.cost_change, weight: move.weight })
  }

  edges
}
