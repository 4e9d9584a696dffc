// Why the graph holds just what the author's functions say.

part of recording

spec fn are_positions<State: Key>(positions: Map<State, Size>, states: [State]) -> Bool {
  (every state, at in positions { at < states.size and states[at] == state })
    and every state in states { positions.has(state) }
}

spec fn is_looked_up<State: Key>(
  edge: Edge,
  move: Move<State>,
  positions: Map<State, Size>,
  kinds: [Text],
) -> Bool {
  edge.cost_change == move.cost_change
    and edge.weight == move.weight
    and edge.kind < kinds.size
    and kinds[edge.kind] == move.kind
    and if move.weight > 0 { edge.to == positions.get(move.to) } else { edge.to is none }
}

proof fn uses_new_kinds(nodes: [Node], node: Node, known: Int, count: Int) {
  require are_all_used(known, nodes), every kind in known..count { has_kind(node.edges, kind) }
  claim are_all_used(count, nodes + [node])
}
