// The move graph, which every check reads. A state is known by its position in the author's list.

pub type Weight = Int where it >= 0

// A move that has a weight of 0 is never proposed, so it has no `to`. Nor has a stray move.
pub data Edge { kind: Size, to: Size?, cost_change: Int, weight: Weight }

// A state, with an edge for each of its moves, in the author's order.
pub data Node { cost: Int, edges: List<Edge>, total_weight: Int }

// An edge's kind is a position in `kinds`, which are in the order that they were first seen.
//
// The `where` is tested as the graph is made. As a claim, it would have to be proved in each
// program that imports this, for its own functions, and can't be if they have effects. The same
// goes for a `proved require` on anything that `recording.build` calls.
pub data MoveGraph { nodes: List<Node>, kinds: List<Text> }
  where every node in nodes {
    every edge in node.edges {
      edge.kind < kinds.size and if edge.to is some(to) { to < nodes.size }
    }
  }

pub spec fn MoveGraph.edge(self, from: Int, index: Int) -> Edge? {
  if 0 <= from < @nodes.size and 0 <= index < @nodes[from].edges.size {
    @nodes[from].edges[index]
  } else {
    none
  }
}
