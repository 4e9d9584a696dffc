// Finds the kinds of move that a search could do without.

import ./move_graph { Edge, MoveGraph }
import ./routes
import ./steps { Step, is_closed, reaches_all }

// The kinds that can each be removed alone. Two of them may stand in for each other, so it isn't
// always safe to remove them all.
pub fn unnecessary_kinds(graph: MoveGraph) -> List<Text> {
  claim every kind in result { loses_no_route(graph, [kind]) }

  var found = List<Text>()
  for kind in graph.kinds {
    if can_remove(graph, [kind]) { found.push(kind) }
  }

  found
}

// Some of the `candidates` that can all be removed at once, and to which no other could be added.
// Given a choice, it keeps the earlier kind, since authors tend to list their basic moves first.
pub fn removable_together(graph: MoveGraph, candidates: [Text]) -> List<Text> {
  claim loses_no_route(graph, result)

  var removed = List<Text>()
  for kind in reverse candidates {
    removed.insert(0, kind)
    if not can_remove(graph, removed) { removed.remove(0) }
  }

  removed
}

// No route is lost exactly if each move that's removed has a detour by the moves that are left.
fn can_remove(graph: MoveGraph, kinds: [Text]) -> Bool {
  claim if result { loses_no_route(graph, kinds) }

  (kept, lost) = split_steps(graph, kinds)
  has_detours = routes.has_routes(graph.nodes.size, kept, lost)
  prove if has_detours { loses_no_route(graph, kinds) } by {
    detours_suffice(graph, kinds, kept, lost)
  }

  has_detours
}

// Returns the steps that other kinds make, and those that these kinds make.
fn split_steps(graph: MoveGraph, kinds: [Text]) -> (List<Step>, List<Step>) {
  claim are_left(graph, kinds, result.0)
    and are_covered(graph, graph.nodes.size, result.0, result.1)

  names = Set.of(kinds)
  is_removed = graph.kinds.map(kind => names.has(kind))
  var kept = List<Step>(), lost = List<Step>()
  for from, node in graph.nodes {
    for at, edge in node.edges {
      invariant are_left(graph, kinds, kept) and are_covered(graph, from, kept, lost)
      invariant every done in node.edges[..at] { is_covered(from, done, kept, lost) }

      to = edge.to else continue
      if is_removed[edge.kind] { lost.push((from, to)) } else { kept.push((from, to)) }
    }
  }

  (kept, lost)
}

// Whether every state that could reach another still can, without the `removed` kinds.
pub spec fn loses_no_route(graph: MoveGraph, removed: [Text]) -> Bool {
  opaque

  every start in 0..graph.nodes.size {
    every end in 0..graph.nodes.size {
      if can_reach(graph, [], start, end) { can_reach(graph, removed, start, end) }
    }
  }
}

// Whether some moves lead from `start` to `end`, without the `removed` kinds. That's so exactly if
// `end` is in every group that has `start` in it and that none of those moves leaves.
spec fn can_reach(graph: MoveGraph, removed: [Text], start: Int, end: Int) -> Bool {
  every group: SpecSet<Int> {
    if has_no_exit(graph, removed, group) and group.has(start) { group.has(end) }
  }
}

spec fn has_no_exit(graph: MoveGraph, removed: [Text], group: SpecSet<Int>) -> Bool {
  every from in 0..graph.nodes.size {
    every to: Int {
      if group.has(from) and has_step(graph, removed, from, to) { group.has(to) }
    }
  }
}

spec fn has_step(graph: MoveGraph, removed: [Text], from: Int, to: Int) -> Bool {
  0 <= from < graph.nodes.size and any edge in graph.nodes[from].edges {
    edge.to is some(end)
      and end == to
      and edge.kind < graph.kinds.size
      and not removed.has(graph.kinds[edge.kind])
  }
}

spec fn are_left(graph: MoveGraph, removed: [Text], steps: [Step]) -> Bool {
  every step in steps { has_step(graph, removed, step.0, step.1) }
}

// Whether each move from the first `count` states is in one list or the other.
spec fn are_covered(graph: MoveGraph, count: Int, kept: [Step], lost: [Step]) -> Bool {
  every from, node in graph.nodes {
    every edge in node.edges {
      if from < count { is_covered(from, edge, kept, lost) }
    }
  }
}

spec fn is_covered(from: Int, edge: Edge, kept: [Step], lost: [Step]) -> Bool {
  if edge.to is some(to) { kept.has((from, Int(to))) or lost.has((from, Int(to))) }
}

proof fn detours_suffice(graph: MoveGraph, removed: [Text], kept: [Step], lost: [Step]) {
  require are_left(graph, removed, kept), are_covered(graph, graph.nodes.size, kept, lost)
  require reaches_all(kept, lost)
  claim loses_no_route(graph, removed)

  // If no kept move leaves a group, no detour does, and so no removed move does either.
  prove every group: SpecSet<Int> {
    if has_no_exit(graph, removed, group) { has_no_exit(graph, [], group) }
  } by {
    prove is_closed(kept, group)
    prove is_closed(lost, group)
  }
}
