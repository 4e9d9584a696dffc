// Counts the faults of each kind of move.

import ./costs { WrongCost }
import ./move_graph { MoveGraph, StrayMove }
import ./proposals { MissingReversal, Proposal, is_likelier }

// One kind of move, with counts of the moves that it can propose and of its faults.
pub data KindSummary {
  name: Text,
  moves: Int = 0,
  wrong_costs: Int = 0,
  stray_moves: Int = 0,
  missing_reversals: Int = 0,
  // The uneven pairs that this kind has a part in, by being likelier one way than the other itself.
  uneven_pairs: Int = 0,
}

pub fn KindSummary.is_faulty(self) -> Bool {
  @wrong_costs > 0 or @stray_moves > 0 or @missing_reversals > 0 or @uneven_pairs > 0
}

pub fn summaries<State>(
  graph: MoveGraph,
  proposals: [Proposal],
  wrong_costs: [WrongCost],
  stray_moves: [StrayMove<State>],
  missing_reversals: [MissingReversal],
) -> List<KindSummary> {
  var kinds = Map.of(graph.kinds, name => (name, KindSummary { name }))
  for node in graph.nodes {
    for edge in node.edges {
      if edge.weight > 0 { kinds.value_at(edge.kind).moves += 1 }
    }
  }

  for move in wrong_costs { kinds[move.kind].wrong_costs += 1 }
  for move in stray_moves { kinds[move.kind].stray_moves += 1 }
  for move in missing_reversals { kinds[move.kind].missing_reversals += 1 }
  for (_, _, kind), surplus in surpluses(graph, proposals) {
    if surplus != 0 { kinds.value_at(kind).uneven_pairs += 1 }
  }

  kinds.values()
}

// For each uneven pair and each kind that joins it, how much likelier that kind is to go forward
// than back, over the product of the two states' total weights.
fn surpluses(graph: MoveGraph, proposals: [Proposal]) -> Map<(Size, Size, Size), i128> {
  var found = Map<(Size, Size, Size), i128>()
  for from, node in graph.nodes {
    for edge in node.edges {
      to = edge.to else continue
      share = i128(edge.weight) * proposals[to].total
      if is_likelier(proposals, from, to) {
        found.get_or_insert((from, to, edge.kind), 0) += share
      } else if is_likelier(proposals, to, from) {
        found.get_or_insert((to, from, edge.kind), 0) -= share
      }
    }
  }

  found
}
