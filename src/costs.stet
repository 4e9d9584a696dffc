// Checks each claimed cost change against the full costs.

import ./move_graph { MoveGraph }

// A move whose claimed change isn't the difference between the two states' costs. It's item `index`
// of the moves from state `from`. The difference between two Ints may not fit in one.
pub data WrongCost { kind: Text, from: Size, index: Size, to: Size, claimed: Int, actual: i128 }

pub fn wrong_costs(graph: MoveGraph) -> List<WrongCost> {
  claim lists_wrong_costs(graph, result) and has_each_once(result)

  var found = List<WrongCost>()
  for from, node in graph.nodes {
    for index, edge in node.edges {
      invariant every wrong in found {
        wrong.from < from or (wrong.from == from and wrong.index < index)
      }

      to = edge.to else continue
      actual = i128(graph.nodes[to].cost) - i128(node.cost)
      if actual != edge.cost_change {
        kind = graph.kinds[edge.kind]
        found.push(WrongCost { kind, from, index, to, claimed: edge.cost_change, actual })
      }
    }
  }

  found
}

// Whether `found` has every move whose claimed change is wrong, and says only true things.
pub spec fn lists_wrong_costs(graph: MoveGraph, found: [WrongCost]) -> Bool {
  (every wrong in found { is_true_of(graph, wrong) }) and every from, node in graph.nodes {
    every index in 0..node.edges.size {
      if is_wrong(graph, from, index) { is_listed(found, from, index) }
    }
  }
}

pub spec fn has_each_once(found: [WrongCost]) -> Bool {
  every at, wrong in found { not is_listed(found[..at], wrong.from, wrong.index) }
}

spec fn is_listed(found: [WrongCost], from: Int, index: Int) -> Bool {
  any wrong in found { wrong.from == from and wrong.index == index }
}

// Whether a search that trusted this move would then be wrong about its cost.
pub spec fn is_wrong(graph: MoveGraph, from: Int, index: Int) -> Bool {
  graph.edge(from, index) is some(edge)
    and edge.to is some(to)
    and to < graph.nodes.size
    and graph.nodes[from].cost + edge.cost_change != graph.nodes[to].cost
}

spec fn is_true_of(graph: MoveGraph, wrong: WrongCost) -> Bool {
  is_wrong(graph, wrong.from, wrong.index)
    and graph.edge(wrong.from, wrong.index) is some(edge)
    and edge.to == wrong.to
    and graph.kinds.get(edge.kind) == wrong.kind
    and wrong.claimed == edge.cost_change
    and graph.nodes[wrong.from].cost + wrong.actual == graph.nodes[wrong.to].cost
}
