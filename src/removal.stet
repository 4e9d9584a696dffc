// Finds the kinds of move that a search could do without.

import ./move_graph { MoveGraph }
import ./routes { Step }

// The kinds that can each be removed alone. Two of them may stand in for each other, so it isn't
// always safe to remove them all.
pub fn unnecessary_kinds(graph: MoveGraph) -> List<Size> {
  var found = List<Size>()
  for kind in 0..graph.kinds.size {
    if can_remove(graph, [kind]) { found.push(kind) }
  }

  found
}

// Some of the `candidates` that can all be removed at once, and to which no other could be added.
// Given a choice, it keeps the earlier kind, since authors tend to list their basic moves first.
pub fn removable_together(graph: MoveGraph, candidates: [Size]) -> List<Size> {
  var removed = List<Size>()
  for kind in reverse candidates {
    removed.push(kind)
    if not can_remove(graph, removed) { _ = removed.pop() }
  }

  removed.reversed()
}

// No route is lost exactly if each move that's removed has a detour by the moves that are left.
fn can_remove(graph: MoveGraph, kinds: [Size]) -> Bool {
  is_removed = List.filled_by(graph.kinds.size, kind => kinds.has(kind))
  var kept = List<Step>(), lost = List<Step>()
  for from, node in graph.nodes {
    for edge in node.edges {
      to = edge.to else continue
      if is_removed[edge.kind] { lost.push((from, to)) } else { kept.push((from, to)) }
    }
  }

  routes.has_routes(graph.nodes.size, kept, lost)
}
