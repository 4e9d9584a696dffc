// The move graph, which every check reads. The author's functions are only called here, and from
// then on a state is known by its position in the author's list.

import ./lists

// One move that the search may propose from some state.
pub data Move<State> {
  // Moves that have the same kind are judged together, and would be removed together.
  kind: Text,
  to: State,
  // What the search believes that the move adds to the cost. It's negative for an improvement.
  cost_change: Int,
  // The move's chance is its share of the weight of all the moves from the same state.
  weight: Int = 1,
}

// Why an audit couldn't be made. A state is given by its position in the list of states.
pub type Problem = no_states | repeated_state(Size) | negative_weight(Size) | too_much_weight(Size)

pub Problem is Shown {
  fn text(self) -> Text {
    match self {
      :no_states => "there are no states to audit"
      :repeated_state(at) => "state {at} is the same as an earlier one"
      :negative_weight(at) => "a move from state {at} has a negative weight"
      :too_much_weight(at) => "the weights from state {at} add up to more than an Int can hold"
    }
  }
}

pub type Weight = Int where it >= 0

// A move that has a weight of 0 is never proposed, so it has no `to`. Nor has a stray move.
pub data Edge { kind: Size, to: Size?, cost_change: Int, weight: Weight }

// A state, with an edge for each of its moves, in the author's order.
pub data Node { cost: Int, edges: List<Edge>, total_weight: Int }

// An edge's kind is a position in `kinds`, which are in the order that they were first seen.
//
// The `where` is tested as the graph is made. As a claim, it would have to be proved in each
// program that imports this, for its own functions, and can't be if they have effects. The same
// goes for a `proved require` on anything that `build` calls.
pub data MoveGraph { nodes: List<Node>, kinds: List<Text> }
  where every node in nodes {
    every edge in node.edges {
      edge.kind < kinds.size and if edge.to is some(to) { to < nodes.size }
    }
  }

pub spec fn MoveGraph.edge(self, from: Int, index: Int) -> Edge? {
  if 0 <= from < @nodes.size and 0 <= index < @nodes[from].edges.size {
    @nodes[from].edges[index]
  } else {
    none
  }
}

// A move that leads to something that isn't one of the valid states. It's item `index` of the moves
// from state `from`.
pub data StrayMove<State> { kind: Text, from: Size, index: Size, to: State }

pub fn build<State: Key + Copy + Owned, E>(
  states: [State],
  cost: fn(State) -> Int fails E,
  moves: fn(State) -> List<Move<State>> fails E,
) -> (MoveGraph, List<StrayMove<State>>) fails Problem | E {
  // The graph holds just what the author's functions say.
  claim if succeeds { result.0.nodes.size == states.size }
  claim if succeeds {
    not lists.has_repeat(result.0.kinds) and are_all_used(result.0.kinds.size, result.0.nodes)
  }

  claim if succeeds {
    every at, node in result.0.nodes {
      node.cost == cost(states[at]) and mirrors(node, moves(states[at]), states, result.0.kinds)
    }
  }

  // Each stray move is listed once, and nothing else is.
  claim if succeeds {
    are_distinct_strays(result.1, states.size)
      and every at in 0..states.size { lists_strays(result.1, at, moves(states[at]), states) }
  }

  // Valid input is never refused, and no other is accepted.
  claim if are_valid_states(states) and every state in states {
    cost(state) returns _ and moves(state) returns offered and has_valid_weights(offered)
  } {
    succeeds
  }

  claim if succeeds {
    are_valid_states(states) and every state in states {
      if moves(state) returns offered { has_valid_weights(offered) }
    }
  }

  // A refusal names a problem that the input really has.
  claim if fails Problem(problem) {
    match problem {
      :no_states | :repeated_state(_) => has_bad_states(states, problem)
      :negative_weight(at) | :too_much_weight(at) =>
        at < states.size and has_bad_weights(moves(states[at]), at, problem)
    }
  }

  positions = positions_of(states)
  var nodes = List<Node>(), kinds = Set<Text>(), strays = List<StrayMove<State>>()
  for from, state in states {
    invariant nodes.size == from and are_all_used(kinds.size, nodes)
    invariant every at, node in nodes {
      node.cost == cost(states[at]) and mirrors(node, moves(states[at]), states, kinds.keys())
    }

    invariant are_distinct_strays(strays, from)
    invariant every at in 0..from { lists_strays(strays, at, moves(states[at]), states) }

    offered = moves(state)
    total_weight = total_weight_of(offered, from)
    spec known = kinds.size
    edges = edges_of(offered, positions, edit kinds)
    add_strays(edit strays, from, offered, edges)
    prove lists_strays(strays, from, offered, states)
    prove every at in 0..from { lists_strays(strays, at, moves(states[at]), states) }
    node = Node { cost: cost(state), edges, total_weight }
    prove mirrors(node, offered, states, kinds.keys())

    prove every at, earlier in nodes { mirrors(earlier, moves(states[at]), states, kinds.keys()) }

    prove are_all_used(kinds.size, nodes + [node]) by {
      uses_new_kinds(nodes, node, known, kinds.size)
    }

    nodes.push(node)
  }

  (MoveGraph { nodes, kinds: kinds.keys() }, strays)
}

// Adds the strays among the `moves` from the state `from`, which `edges` stand for.
fn add_strays<State: Equal + Copy + Owned>(
  edit strays: List<StrayMove<State>>,
  from: Size,
  moves: [Move<State>],
  edges: [Edge],
) {
  require edges.size == moves.size
  spec were_distinct = are_distinct_strays(old strays, from)
  claim (old strays).is_prefix_of(strays)
  claim if were_distinct { are_distinct_strays(strays, from + 1) }
  claim every stray in strays[(old strays).size..] {
    stray.from == from
      and stands_for_stray(stray, moves)
      and moves[stray.index].weight > 0
      and edges[stray.index].to is none
  }

  claim every index, move in moves {
    if move.weight > 0 and edges[index].to is none { has_stray(strays, from, index) }
  }

  for index, move in moves {
    invariant if were_distinct {
      are_distinct_strays(strays, from + 1)
        and every stray in strays { stray.from < from or stray.index < index }
    }

    if move.weight > 0 and edges[index].to is none {
      strays.push(StrayMove { kind: move.kind, from, index, to: move.to })
    }
  }
}

fn positions_of<State: Key + Copy + Owned>(states: [State]) -> Map<State, Size> {
  claim succeeds == are_valid_states(states)
  claim if fails problem { has_bad_states(states, problem) }
  claim if succeeds { are_positions(result, states) }

  // An empty list would pass every check, and hide the bug in whatever made it.
  if states.is_empty() { fail Problem.no_states }

  var positions = Map<State, Size>()
  for at, state in states {
    // Moves could only lead to one of the two copies, so the other would seem to be unreachable.
    if positions.has(state) { fail Problem.repeated_state(at) }
    positions[state] = at
  }

  positions
}

fn total_weight_of<State>(moves: [Move<State>], from: Size) -> Int {
  claim succeeds == has_valid_weights(moves)
  claim if fails problem { has_bad_weights(moves, from, problem) }
  claim if succeeds { result == moves.sum(move => move.weight) }

  var total = 0
  for move in moves {
    if move.weight < 0 { fail Problem.negative_weight(from) }
    total = total.checked_add(move.weight) else fail Problem.too_much_weight(from)
  }

  total
}

fn edges_of<State: Key>(
  moves: [Move<State>],
  positions: Map<State, Size>,
  edit kinds: Set<Text>,
) -> List<Edge> {
  claim (old kinds).keys().is_prefix_of(kinds.keys()) and result.size == moves.size
  claim every index, edge in result { is_looked_up(edge, moves[index], positions, kinds.keys()) }
  claim every kind in old kinds.size..kinds.size { has_kind(result, kind) }

  var edges = List<Edge>()
  edges.reserve(moves.size)
  for at, move in moves {
    invariant (old kinds).keys().is_prefix_of(kinds.keys()) and edges.size == at

    kinds.add(move.kind)
    kind = kinds.position(move.kind) else panic("it was just added")
    to: Size? = if move.weight > 0 { positions.get(move.to) } else { none }
    edges.push(Edge { kind, to, cost_change: move.cost_change, weight: move.weight })
  }

  edges
}

// Whether `strays` has just those of the `moves` from the state `from` that leave the `states`.
pub spec fn lists_strays<State: Equal>(
  strays: [StrayMove<State>],
  from: Int,
  moves: [Move<State>],
  states: [State],
) -> Bool {
  opaque

  (every stray in strays {
    if stray.from == from {
      stands_for_stray(stray, moves) and is_stray(moves[stray.index], states)
    }
  })
    and every index, move in moves {
      if is_stray(move, states) { has_stray(strays, from, index) }
    }
}

pub spec fn is_stray<State: Equal>(move: Move<State>, states: [State]) -> Bool {
  move.weight > 0 and not states.has(move.to)
}

spec fn stands_for_stray<State: Equal>(stray: StrayMove<State>, moves: [Move<State>]) -> Bool {
  stray.index < moves.size
    and stray.kind == moves[stray.index].kind
    and stray.to == moves[stray.index].to
}

spec fn has_stray<State>(strays: [StrayMove<State>], from: Int, index: Int) -> Bool {
  any stray in strays { stray.from == from and stray.index == index }
}

// Whether they're all from the first `count` states, and no move is listed twice.
pub spec fn are_distinct_strays<State>(strays: [StrayMove<State>], count: Int) -> Bool {
  every at, stray in strays {
    stray.from < count and not has_stray(strays[..at], stray.from, stray.index)
  }
}

pub spec fn are_valid_states<State: Equal>(states: [State]) -> Bool {
  states.size > 0 and not lists.has_repeat(states)
}

pub spec fn has_valid_weights<State>(moves: [Move<State>]) -> Bool {
  moves.all(move => move.weight >= 0) and moves.sum(move => move.weight) <= Int.max_value()
}

// Whether the states have this problem, at the position that it names.
pub spec fn has_bad_states<State: Equal>(states: [State], problem: Problem) -> Bool {
  match problem {
    :no_states => states.size == 0
    :repeated_state(at) => at < states.size and states[..at].has(states[at])
    else => false
  }
}

// The same, for the moves from the state `from`. A negative weight doesn't make up for large ones.
pub spec fn has_bad_weights<State>(moves: [Move<State>], from: Int, problem: Problem) -> Bool {
  match problem {
    :negative_weight(at) => at == from and moves.any(move => move.weight < 0)
    :too_much_weight(at) => at == from and moves.sum(move => max(move.weight, 0)) > Int.max_value()
    else => false
  }
}

// Whether each of the first `count` kinds is some move's.
spec fn are_all_used(count: Int, nodes: [Node]) -> Bool {
  opaque

  every kind in 0..count {
    any node in nodes { has_kind(node.edges, kind) }
  }
}

spec fn has_kind(edges: [Edge], kind: Int) -> Bool {
  any edge in edges { edge.kind == kind }
}

proof fn uses_new_kinds(nodes: [Node], node: Node, known: Int, count: Int) {
  require are_all_used(known, nodes), every kind in known..count { has_kind(node.edges, kind) }
  claim are_all_used(count, nodes + [node])
}

// Whether a node has an edge for each of these moves, which says the same as the move.
spec fn mirrors<State: Equal>(
  node: Node,
  moves: [Move<State>],
  states: [State],
  kinds: [Text],
) -> Bool {
  opaque

  node.edges.size == moves.size
    and node.total_weight == moves.sum(move => move.weight)
    and every index, edge in node.edges { stands_for(edge, moves[index], states, kinds) }
}

spec fn stands_for<State: Equal>(
  edge: Edge,
  move: Move<State>,
  states: [State],
  kinds: [Text],
) -> Bool {
  edge.cost_change == move.cost_change
    and edge.weight == move.weight
    and edge.kind < kinds.size
    and kinds[edge.kind] == move.kind
    and if edge.to is some(to) {
      move.weight > 0 and to < states.size and states[to] == move.to
    } else {
      move.weight == 0 or not states.has(move.to)
    }
}

spec fn are_positions<State: Key>(positions: Map<State, Size>, states: [State]) -> Bool {
  (every state, at in positions { at < states.size and states[at] == state })
    and every state in states { positions.has(state) }
}

spec fn is_looked_up<State: Key>(
  edge: Edge,
  move: Move<State>,
  positions: Map<State, Size>,
  kinds: [Text],
) -> Bool {
  edge.cost_change == move.cost_change
    and edge.weight == move.weight
    and edge.kind < kinds.size
    and kinds[edge.kind] == move.kind
    and if move.weight > 0 { edge.to == positions.get(move.to) } else { edge.to is none }
}
