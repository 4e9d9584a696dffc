// Checks the author's input, and records it as a move graph. Their cost and moves are only called
// here.

part recording_promises, recording_proof

import ./input { Move, Problem, StrayMove }
import ./lists { has_repeat }
import ./move_graph { Edge, MoveGraph, Node }

pub fn build<State: Key + Copy + Owned, E>(
  states: [State],
  cost: fn(State) -> Int fails E,
  moves: fn(State) -> List<Move<State>> fails E,
) -> (MoveGraph, List<StrayMove<State>>) fails Problem | E {
  // The graph holds just what the author's functions say.
  claim if succeeds { result.0.nodes.size == states.size }
  claim if succeeds {
    not lists.has_repeat(result.0.kinds) and are_all_used(result.0.kinds.size, result.0.nodes)
  }

  claim if succeeds {
    every at, node in result.0.nodes {
      node.cost == cost(states[at]) and mirrors(node, moves(states[at]), states, result.0.kinds)
    }
  }

  // Each stray move is listed once, and nothing else is.
  claim if succeeds {
    are_distinct_strays(result.1, states.size)
      and every at in 0..states.size { lists_strays(result.1, at, moves(states[at]), states) }
  }

  // Valid input is never refused, and no other is accepted.
  claim if are_valid_states(states) and every state in states {
    cost(state) returns _ and moves(state) returns offered and has_valid_weights(offered)
  } {
    succeeds
  }

  claim if succeeds {
    are_valid_states(states) and every state in states {
      if moves(state) returns offered { has_valid_weights(offered) }
    }
  }

  // A refusal names a problem that the input really has.
  claim if fails Problem(problem) {
    match problem {
      :no_states | :repeated_state(_) => has_bad_states(states, problem)
      :negative_weight(at) | :too_much_weight(at) =>
        at < states.size and has_bad_weights(moves(states[at]), at, problem)
    }
  }

  positions = positions_of(states)
  var nodes = List<Node>(), kinds = Set<Text>(), strays = List<StrayMove<State>>()
  for from, state in states {
    invariant nodes.size == from and are_all_used(kinds.size, nodes)
    invariant every at, node in nodes {
      node.cost == cost(states[at]) and mirrors(node, moves(states[at]), states, kinds.keys())
    }

    invariant are_distinct_strays(strays, from)
    invariant every at in 0..from { lists_strays(strays, at, moves(states[at]), states) }

    offered = moves(state)
    total_weight = total_weight_of(offered, from)
    spec known = kinds.size
    edges = edges_of(offered, positions, edit kinds)
    add_strays(edit strays, from, offered, edges)
    prove lists_strays(strays, from, offered, states)
    prove every at in 0..from { lists_strays(strays, at, moves(states[at]), states) }
    node = Node { cost: cost(state), edges, total_weight }
    prove mirrors(node, offered, states, kinds.keys())

    prove every at, earlier in nodes { mirrors(earlier, moves(states[at]), states, kinds.keys()) }

    prove are_all_used(kinds.size, nodes + [node]) by {
      uses_new_kinds(nodes, node, known, kinds.size)
    }

    nodes.push(node)
  }

  (MoveGraph { nodes, kinds: kinds.keys() }, strays)
}

// Adds the strays among the `moves` from the state `from`, which `edges` stand for.
fn add_strays<State: Equal + Copy + Owned>(
  edit strays: List<StrayMove<State>>,
  from: Size,
  moves: [Move<State>],
  edges: [Edge],
) {
  require edges.size == moves.size
  spec were_distinct = are_distinct_strays(old strays, from)
  claim (old strays).is_prefix_of(strays)
  claim if were_distinct { are_distinct_strays(strays, from + 1) }
  claim every stray in strays[(old strays).size..] {
    stray.from == from
      and stands_for_stray(stray, moves)
      and moves[stray.index].weight > 0
      and edges[stray.index].to is none
  }

  claim every index, move in moves {
    if move.weight > 0 and edges[index].to is none { has_stray(strays, from, index) }
  }

  for index, move in moves {
    invariant if were_distinct {
      are_distinct_strays(strays, from + 1)
        and every stray in strays { stray.from < from or stray.index < index }
    }

    if move.weight > 0 and edges[index].to is none {
      strays.push(StrayMove { kind: move.kind, from, index, to: move.to })
    }
  }
}

fn positions_of<State: Key + Copy + Owned>(states: [State]) -> Map<State, Size> {
  claim succeeds == are_valid_states(states)
  claim if fails problem { has_bad_states(states, problem) }
  claim if succeeds { are_positions(result, states) }

  // An empty list would pass every check, and hide the bug in whatever made it.
  if states.is_empty() { fail Problem.no_states }

  var positions = Map<State, Size>()
  for at, state in states {
    // Moves could only lead to one of the two copies, so the other would seem to be unreachable.
    if positions.has(state) { fail Problem.repeated_state(at) }
    positions[state] = at
  }

  positions
}

fn total_weight_of<State>(moves: [Move<State>], from: Size) -> Int {
  claim succeeds == has_valid_weights(moves)
  claim if fails problem { has_bad_weights(moves, from, problem) }
  claim if succeeds { result == moves.sum(move => move.weight) }

  var total = 0
  for move in moves {
    if move.weight < 0 { fail Problem.negative_weight(from) }
    total = total.checked_add(move.weight) else fail Problem.too_much_weight(from)
  }

  total
}

fn edges_of<State: Key>(
  moves: [Move<State>],
  positions: Map<State, Size>,
  edit kinds: Set<Text>,
) -> List<Edge> {
  claim (old kinds).keys().is_prefix_of(kinds.keys()) and result.size == moves.size
  claim every index, edge in result { is_looked_up(edge, moves[index], positions, kinds.keys()) }
  claim every kind in old kinds.size..kinds.size { has_kind(result, kind) }

  var edges = List<Edge>()
  edges.reserve(moves.size)
  for at, move in moves {
    invariant (old kinds).keys().is_prefix_of(kinds.keys()) and edges.size == at

    kinds.add(move.kind)
    kind = kinds.position(move.kind) else panic("it was just added")
    to: Size? = if move.weight > 0 { positions.get(move.to) } else { none }
    edges.push(Edge { kind, to, cost_change: move.cost_change, weight: move.weight })
  }

  edges
}
