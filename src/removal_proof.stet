// Why the detours decide whether some kinds can be removed.

part of removal

// Whether the lists have only real moves, and each one from the first `count` states is in its own.
spec fn are_split(
  graph: MoveGraph,
  removed: [Text],
  count: Int,
  kept: [Step],
  lost: [Step],
) -> Bool {
  (every step in kept { has_step(graph, :without(removed), step.0, step.1) })
    and (every step in lost { has_step(graph, :any_move, step.0, step.1) })
    and every from, node in graph.nodes {
      every edge in node.edges {
        if from < count { is_covered(graph, removed, from, edge, kept, lost) }
      }
    }
}

spec fn is_covered(
  graph: MoveGraph,
  removed: [Text],
  from: Int,
  edge: Edge,
  kept: [Step],
  lost: [Step],
) -> Bool {
  if edge.to is some(to) and edge.kind < graph.kinds.size {
    if removed.has(graph.kinds[edge.kind]) {
      lost.has((from, Int(to)))
    } else {
      kept.has((from, Int(to)))
    }
  }
}

proof fn detours_decide(graph: MoveGraph, removed: [Text], kept: [Step], lost: [Step]) {
  require are_split(graph, removed, graph.nodes.size, kept, lost)
  claim reaches_all(kept, lost) == loses_no_route(graph, removed)

  prove every start in 0..graph.nodes.size {
    every end in 0..graph.nodes.size {
      can_reach(graph, :without(removed), start, end) == reaches(kept, start, end)
    }
  }

  if reaches_all(kept, lost) { steps_decide(graph, removed) }
}

proof fn steps_decide(graph: MoveGraph, removed: [Text]) {
  require every from in 0..graph.nodes.size {
    every to in 0..graph.nodes.size {
      if has_step(graph, :any_move, from, to) { can_reach(graph, :without(removed), from, to) }
    }
  }

  claim loses_no_route(graph, removed)
}

proof fn removing_less(graph: MoveGraph, more: [Text], fewer: [Text]) {
  require loses_no_route(graph, more), every kind in fewer { more.has(kind) }
  claim loses_no_route(graph, fewer)

  prove every start in 0..graph.nodes.size {
    every end in 0..graph.nodes.size {
      if can_reach(graph, :without(more), start, end) {
        can_reach(graph, :without(fewer), start, end)
      }
    }
  }
}
