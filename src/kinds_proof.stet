// What the loops that count faults have done so far.

part of kinds

spec fn are_counted<State>(
  kinds: Map<Text, KindSummary>,
  graph: MoveGraph,
  wrong: [WrongCost],
  strays: [StrayMove<State>],
  missing: [MissingReversal],
) -> Bool {
  kinds.keys() == graph.kinds
    and every name, kind in kinds { kind.name == name and counts(kind, wrong, strays, missing) }
}

// The surplus of just the moves that come before item `index` of those from state `from`.
spec fn surplus_before(graph: MoveGraph, a: Int, b: Int, kind: Int, from: Int, index: Int) -> Int {
  if not is_uneven(graph, a, b) { return 0 }
  weight_of(edges_before(graph.nodes[a].edges, a, from, index), b, kind) * out_of(graph.nodes[b])
    - weight_of(edges_before(graph.nodes[b].edges, b, from, index), a, kind) * out_of(
      graph.nodes[a]
    )
}

spec fn edges_before(edges: [Edge], state: Int, from: Int, index: Int) -> [Edge] {
  if state < from {
    edges
  } else if state == from and 0 <= index <= edges.size {
    edges[..index]
  } else {
    []
  }
}

// What one move from state `from` adds to a surplus.
spec fn part_of(graph: MoveGraph, a: Int, b: Int, kind: Int, from: Int, edge: Edge) -> Int {
  to = edge.to else return 0
  if edge.kind != kind or not is_uneven(graph, a, b) { return 0 }
  if from == a and to == b { return edge.weight * out_of(graph.nodes[to]) }
  if from == b and to == a { -(edge.weight * out_of(graph.nodes[to])) } else { 0 }
}

proof fn adds_one_move(graph: MoveGraph, a: Int, b: Int, kind: Int, from: Int, index: Int) {
  require 0 <= from < graph.nodes.size, 0 <= index < graph.nodes[from].edges.size
  claim surplus_before(graph, a, b, kind, from, index + 1)
    == surplus_before(graph, a, b, kind, from, index)
      + part_of(graph, a, b, kind, from, graph.nodes[from].edges[index])
}

proof fn ends_one_state(graph: MoveGraph, a: Int, b: Int, kind: Int, from: Int) {
  require 0 <= from < graph.nodes.size
  claim surplus_before(graph, a, b, kind, from + 1, 0)
    == surplus_before(graph, a, b, kind, from, graph.nodes[from].edges.size)
}
