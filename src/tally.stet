// Counts what both audits count for each kind of move.

part tally_proof

import ./costs { WrongCost }
import ./input { StrayMove }
import ./lists { has_repeat }
import ./move_graph { MoveGraph }

// `moves` counts those that can be proposed.
pub data Tally { name: Text, moves: Int = 0, wrong_costs: Int = 0, stray_moves: Int = 0 }

// A tally for each of the graph's kinds, in their order.
pub fn tallies_of<State>(
  graph: MoveGraph,
  wrong_costs: [WrongCost],
  stray_moves: [StrayMove<State>],
) -> List<Tally> {
  spec are_distinct = not has_repeat(graph.kinds)
  claim if are_distinct {
    result.size == graph.kinds.size and every at, tally in result {
      tally.name == graph.kinds[at] and counts(tally, wrong_costs, stray_moves)
    }
  }

  var tallies = Map.of(graph.kinds, name => (name, Tally { name }))
  for node in graph.nodes {
    invariant if are_distinct { are_counted(tallies, graph, [], stray_moves[..0]) }

    for edge in node.edges {
      invariant if are_distinct { are_counted(tallies, graph, [], stray_moves[..0]) }

      if edge.weight > 0 { tallies.value_at(edge.kind).moves += 1 }
    }
  }

  for at, move in wrong_costs {
    invariant if are_distinct {
      are_counted(tallies, graph, wrong_costs[..at], stray_moves[..0])
    }

    tallies[move.kind].wrong_costs += 1
  }

  for at, move in stray_moves {
    invariant if are_distinct { are_counted(tallies, graph, wrong_costs, stray_moves[..at]) }

    tallies[move.kind].stray_moves += 1
  }

  tallies.values()
}

spec fn counts<State>(tally: Tally, wrong: [WrongCost], strays: [StrayMove<State>]) -> Bool {
  tally.wrong_costs == wrong.count(move => move.kind == tally.name)
    and tally.stray_moves == strays.count(move => move.kind == tally.name)
}
