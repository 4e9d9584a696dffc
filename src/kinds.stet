// Counts the faults of each kind of move.

part kinds_proof

import ./costs { WrongCost }
import ./input { StrayMove }
import ./lists { has_repeat }
import ./move_graph { Edge, MoveGraph }
import ./proposals {
  MissingReversal, Proposal, are_proposals_of, compares_chances, is_likelier, is_uneven, out_of,
}
import ./tally { Tally, tallies_of }

// One kind of move, with counts of the moves that it can propose and of its faults.
pub data KindSummary {
  name: Text,
  moves: Int = 0,
  wrong_costs: Int = 0,
  stray_moves: Int = 0,
  missing_reversals: Int = 0,
  // The uneven pairs that this kind has a part in, by being likelier one way than the other itself.
  uneven_pairs: Int = 0,
}

pub fn KindSummary.is_faulty(self) -> Bool {
  @wrong_costs > 0 or @stray_moves > 0 or @missing_reversals > 0 or @uneven_pairs > 0
}

pub fn summaries<State>(
  graph: MoveGraph,
  proposals: [Proposal],
  wrong_costs: [WrongCost],
  stray_moves: [StrayMove<State>],
  missing_reversals: [MissingReversal],
) -> List<KindSummary> {
  spec are_distinct = not has_repeat(graph.kinds)
  claim if are_distinct and are_proposals_of(graph, proposals) {
    are_summaries(graph, result, wrong_costs, stray_moves, missing_reversals)
  }

  var kinds = Map.of(tallies_of(graph, wrong_costs, stray_moves), tally => {
    (tally.name, summary_of(tally))
  })

  for at, move in missing_reversals {
    invariant if are_distinct {
      are_counted(kinds, graph, wrong_costs, stray_moves, missing_reversals[..at])
    }

    kinds[move.kind].missing_reversals += 1
  }

  var found = kinds.values()
  for at, count in blame_counts(graph, proposals) { found[at].uneven_pairs = count }
  found
}

fn summary_of(tally: Tally) -> KindSummary {
  Tally { name, moves, wrong_costs, stray_moves } = tally
  KindSummary { name, moves, wrong_costs, stray_moves }
}

// For each kind, how many uneven pairs it has a part in.
fn blame_counts(graph: MoveGraph, proposals: [Proposal]) -> List<Int> {
  claim result.size == graph.kinds.size
  claim if are_proposals_of(graph, proposals) {
    every kind, count in result { (count > 0) == is_blamed(graph, kind) }
  }

  var found = List.filled(graph.kinds.size, 0)
  all = surpluses(graph, proposals)
  for (_, _, kind), surplus in all {
    invariant found.size == graph.kinds.size
    invariant every at, count in found {
      count >= 0
        and (count > 0)
          == any key, value in all { key.2 == at and value != 0 and not _rest.has(key) }
    }

    if surplus != 0 { found[kind] += 1 }
  }

  found
}

// For each uneven pair and each kind that joins it, how much likelier that kind is to go forward
// than back, over the product of the two states' total weights.
fn surpluses(graph: MoveGraph, proposals: [Proposal]) -> Map<(Size, Size, Size), i128> {
  spec are_right = are_proposals_of(graph, proposals)
  claim if are_right {
    every key: (Size, Size, Size) {
      (result.get(key) else 0) == surplus_of(graph, key.0, key.1, key.2)
    }
  }

  var found = Map<(Size, Size, Size), i128>()
  for from, node in graph.nodes {
    invariant if are_right {
      every key: (Size, Size, Size) {
        (found.get(key) else 0) == surplus_before(graph, key.0, key.1, key.2, from, 0)
      }
    }

    for index, edge in node.edges {
      invariant if are_right {
        every key: (Size, Size, Size) {
          (found.get(key) else 0) == surplus_before(graph, key.0, key.1, key.2, from, index)
        }
      }

      prove every key: (Size, Size, Size) {
        surplus_before(graph, key.0, key.1, key.2, from, index + 1)
          == surplus_before(graph, key.0, key.1, key.2, from, index)
            + part_of(graph, key.0, key.1, key.2, from, edge)
      } by {
        adds_one_move(graph, key.0, key.1, key.2, from, index)
      }

      to = edge.to else continue
      prove if are_right {
        is_likelier(proposals, from, to) == is_uneven(graph, from, to)
          and is_likelier(proposals, to, from) == is_uneven(graph, to, from)
      } by {
        compares_chances(graph, proposals, from, to)
      }

      share = i128(edge.weight) * proposals[to].total
      if is_likelier(proposals, from, to) {
        found.get_or_insert((from, to, edge.kind), 0) += share
      } else if is_likelier(proposals, to, from) {
        found.get_or_insert((to, from, edge.kind), 0) -= share
      }
    }

    prove every key: (Size, Size, Size) {
      surplus_before(graph, key.0, key.1, key.2, from + 1, 0)
        == surplus_before(graph, key.0, key.1, key.2, from, node.edges.size)
    } by {
      ends_one_state(graph, key.0, key.1, key.2, from)
    }
  }

  found
}

pub spec fn are_summaries<State>(
  graph: MoveGraph,
  kinds: [KindSummary],
  wrong: [WrongCost],
  strays: [StrayMove<State>],
  missing: [MissingReversal],
) -> Bool {
  kinds.size == graph.kinds.size and every at, kind in kinds {
    kind.name == graph.kinds[at]
      and counts(kind, wrong, strays, missing)
      and (kind.uneven_pairs > 0) == is_blamed(graph, at)
  }
}

spec fn counts<State>(
  kind: KindSummary,
  wrong: [WrongCost],
  strays: [StrayMove<State>],
  missing: [MissingReversal],
) -> Bool {
  kind.wrong_costs == wrong.count(move => move.kind == kind.name)
    and kind.stray_moves == strays.count(move => move.kind == kind.name)
    and kind.missing_reversals == missing.count(move => move.kind == kind.name)
}

// Whether the kind's own moves are likelier one way than the other, across some uneven pair.
pub spec fn is_blamed(graph: MoveGraph, kind: Int) -> Bool {
  any a in 0..graph.nodes.size {
    any b in 0..graph.nodes.size { surplus_of(graph, a, b, kind) != 0 }
  }
}

spec fn surplus_of(graph: MoveGraph, a: Int, b: Int, kind: Int) -> Int {
  if not is_uneven(graph, a, b) { return 0 }
  weight_of(graph.nodes[a].edges, b, kind) * out_of(graph.nodes[b])
    - weight_of(graph.nodes[b].edges, a, kind) * out_of(graph.nodes[a])
}

spec fn weight_of(edges: [Edge], to: Int, kind: Int) -> Int {
  edges.sum(edge => if edge.kind == kind and edge.to is some(end) and end == to {
    edge.weight
  } else {
    0
  })
}
