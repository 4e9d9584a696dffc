// Finds the kinds of move that a search could do without.

part removal_proof

import ./lists { has_repeat }
import ./move_graph { Edge, MoveGraph }
import ./reach { are_steps_of, can_reach, has_step }
import ./routes
import ./steps { Step, reaches, reaches_all }

// The kinds that can each be removed alone. Two of them may stand in for each other, so it isn't
// always safe to remove them all.
pub fn unnecessary_kinds(graph: MoveGraph) -> List<Text> {
  claim lists_unnecessary(graph, result)
  claim if not has_repeat(graph.kinds) { not has_repeat(result) }

  var found = List<Text>()
  for at, kind in graph.kinds {
    invariant every each in found {
      graph.kinds[..at].has(each) and loses_no_route(graph, [each])
    }

    if can_remove(graph, [kind]) { found.push(kind) }
  }

  found
}

// Some of the `candidates` that can all be removed at once, and to which no other could be added.
// Given a choice, it keeps the earlier kind, since authors tend to list their basic moves first.
pub fn removable_together(graph: MoveGraph, candidates: [Text]) -> List<Text> {
  claim if lists_unnecessary(graph, candidates) { are_removable_together(graph, result) }
  claim if not has_repeat(candidates) { not has_repeat(result) }

  var removed = List<Text>()
  for at, kind in reverse candidates {
    invariant loses_no_route(graph, removed)
    invariant every each in removed { candidates[at..].has(each) }
    invariant every done in candidates[at..] {
      removed.has(done) or not loses_no_route(graph, [done] + removed)
    }

    tried = [kind] + removed
    prove every done in candidates {
      if loses_no_route(graph, [done] + tried) { loses_no_route(graph, [done] + removed) }
    } by {
      removing_less(graph, [done] + tried, [done] + removed)
    }

    if can_remove(graph, tried) { removed = tried }
  }

  removed
}

// No route is lost exactly if each move that's removed has a detour by the moves that are left.
fn can_remove(graph: MoveGraph, kinds: [Text]) -> Bool {
  claim result == loses_no_route(graph, kinds)

  (kept, lost) = split_steps(graph, kinds)
  proof detours_decide(graph, kinds, kept, lost)
  routes.has_routes(graph.nodes.size, kept, lost)
}

// Returns the steps that other kinds make, and those that these kinds make.
fn split_steps(graph: MoveGraph, kinds: [Text]) -> (List<Step>, List<Step>) {
  claim are_split(graph, kinds, graph.nodes.size, result.0, result.1)

  names = Set.of(kinds)
  is_removed = graph.kinds.map(kind => names.has(kind))
  var kept = List<Step>(), lost = List<Step>()
  for from, node in graph.nodes {
    for at, edge in node.edges {
      invariant are_split(graph, kinds, from, kept, lost)
      invariant every done in node.edges[..at] { is_covered(graph, kinds, from, done, kept, lost) }

      to = edge.to else continue
      if is_removed[edge.kind] { lost.push((from, to)) } else { kept.push((from, to)) }
    }
  }

  (kept, lost)
}

// Whether `found` has each kind that can be removed alone, and nothing else.
pub spec fn lists_unnecessary(graph: MoveGraph, found: [Text]) -> Bool {
  (every kind in found { graph.kinds.has(kind) and loses_no_route(graph, [kind]) })
    and every kind in graph.kinds {
      if loses_no_route(graph, [kind]) { found.has(kind) }
    }
}

// Whether these kinds can all be removed at once, and no other could be removed with them.
pub spec fn are_removable_together(graph: MoveGraph, removed: [Text]) -> Bool {
  loses_no_route(graph, removed)
    and (every kind in removed { graph.kinds.has(kind) })
    and every kind in graph.kinds {
      removed.has(kind) or not loses_no_route(graph, [kind] + removed)
    }
}

// Whether every state that could reach another still can, without the `removed` kinds.
spec fn loses_no_route(graph: MoveGraph, removed: [Text]) -> Bool {
  opaque

  every start in 0..graph.nodes.size {
    every end in 0..graph.nodes.size {
      if can_reach(graph, :any_move, start, end) { can_reach(graph, :without(removed), start, end) }
    }
  }
}
