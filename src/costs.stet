// Checks each claimed cost change against the full costs.

import ./move_graph { MoveGraph }

// A move whose claimed change isn't the difference between the two states' costs. It's item `index`
// of the moves from state `from`. The difference between two Ints may not fit in one.
pub data WrongCost { kind: Text, from: Size, index: Size, to: Size, claimed: Int, actual: i128 }

pub fn wrong_costs(graph: MoveGraph) -> List<WrongCost> {
  var found = List<WrongCost>()
  for from, node in graph.nodes {
    for index, edge in node.edges {
      to = edge.to else continue
      actual = i128(graph.nodes[to].cost) - i128(node.cost)
      if actual != edge.cost_change {
        kind = graph.kinds[edge.kind]
        found.push(WrongCost { kind, from, index, to, claimed: edge.cost_change, actual })
      }
    }
  }

  found
}
