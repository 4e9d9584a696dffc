// The terms in which `build` says what it promises. Only claims use this.

part of recording

// ## Valid input

pub spec fn are_valid_states<State: Equal>(states: [State]) -> Bool {
  states.size > 0 and not lists.has_repeat(states)
}

pub spec fn has_valid_weights<State>(moves: [Move<State>]) -> Bool {
  moves.all(move => move.weight >= 0) and moves.sum(move => move.weight) <= Int.max_value()
}

// Whether the states have this problem, at the position that it names.
pub spec fn has_bad_states<State: Equal>(states: [State], problem: Problem) -> Bool {
  match problem {
    :no_states => states.size == 0
    :repeated_state(at) => at < states.size and states[..at].has(states[at])
    else => false
  }
}

// The same, for the moves from the state `from`. A negative weight doesn't make up for large ones.
pub spec fn has_bad_weights<State>(moves: [Move<State>], from: Int, problem: Problem) -> Bool {
  match problem {
    :negative_weight(at) => at == from and moves.any(move => move.weight < 0)
    :too_much_weight(at) => at == from and moves.sum(move => max(move.weight, 0)) > Int.max_value()
    else => false
  }
}

// ## The graph

// Whether a node has an edge for each of these moves, which says the same as the move.
spec fn mirrors<State: Equal>(
  node: Node,
  moves: [Move<State>],
  states: [State],
  kinds: [Text],
) -> Bool {
  opaque

  node.edges.size == moves.size
    and node.total_weight == moves.sum(move => move.weight)
    and every index, edge in node.edges { stands_for(edge, moves[index], states, kinds) }
}

spec fn stands_for<State: Equal>(
  edge: Edge,
  move: Move<State>,
  states: [State],
  kinds: [Text],
) -> Bool {
  edge.cost_change == move.cost_change
    and edge.weight == move.weight
    and edge.kind < kinds.size
    and kinds[edge.kind] == move.kind
    and if edge.to is some(to) {
      move.weight > 0 and to < states.size and states[to] == move.to
    } else {
      move.weight == 0 or not states.has(move.to)
    }
}

// Whether each of the first `count` kinds is some move's.
spec fn are_all_used(count: Int, nodes: [Node]) -> Bool {
  opaque

  every kind in 0..count {
    any node in nodes { has_kind(node.edges, kind) }
  }
}

spec fn has_kind(edges: [Edge], kind: Int) -> Bool {
  any edge in edges { edge.kind == kind }
}

// ## Stray moves

// Whether `strays` has just those of the `moves` from the state `from` that leave the `states`.
pub spec fn lists_strays<State: Equal>(
  strays: [StrayMove<State>],
  from: Int,
  moves: [Move<State>],
  states: [State],
) -> Bool {
  opaque

  (every stray in strays {
    if stray.from == from {
      stands_for_stray(stray, moves) and is_stray(moves[stray.index], states)
    }
  })
    and every index, move in moves {
      if is_stray(move, states) { has_stray(strays, from, index) }
    }
}

pub spec fn is_stray<State: Equal>(move: Move<State>, states: [State]) -> Bool {
  move.weight > 0 and not states.has(move.to)
}

spec fn stands_for_stray<State: Equal>(stray: StrayMove<State>, moves: [Move<State>]) -> Bool {
  stray.index < moves.size
    and stray.kind == moves[stray.index].kind
    and stray.to == moves[stray.index].to
}

spec fn has_stray<State>(strays: [StrayMove<State>], from: Int, index: Int) -> Bool {
  any stray in strays { stray.from == from and stray.index == index }
}

// Whether they're all from the first `count` states, and no move is listed twice.
pub spec fn are_distinct_strays<State>(strays: [StrayMove<State>], count: Int) -> Bool {
  every at, stray in strays {
    stray.from < count and not has_stray(strays[..at], stray.from, stray.index)
  }
}
