// Why the proposals' weights are enough to tell which moves are one-way and which pairs are uneven.

part of proposals

spec fn is_proposal_of(node: Node, proposal: Proposal) -> Bool {
  proposal.total == out_of(node)
    and (every to: Size {
      (proposal.weights.get(to) else 0) == weight_among(node.edges, to)
    })
    and every to: Size {
      proposal.weights.has(to) == node.edges.any(edge => edge.to == to)
    }
}

pub spec fn are_proposals_of(graph: MoveGraph, proposals: [Proposal]) -> Bool {
  proposals.size == graph.nodes.size
    and every at, node in graph.nodes { is_proposal_of(node, proposals[at]) }
}

proof fn finds_the_way_back(graph: MoveGraph, proposals: [Proposal], from: Size, index: Size) {
  require are_proposals_of(graph, proposals),
    from < graph.nodes.size,
    index < graph.nodes[from].edges.size
  claim is_one_way(graph, from, index)
    == (graph.nodes[from].edges[index].to is some(to) and not proposals[to].weights.has(from))
}

pub proof fn compares_chances(graph: MoveGraph, proposals: [Proposal], from: Size, to: Size) {
  require are_proposals_of(graph, proposals), from < proposals.size
  claim if to < proposals.size {
    is_likelier(proposals, from, to) == is_uneven(graph, from, to)
  }
}

// A state is never the likelier of a pair unless it has a move to the other.
proof fn needs_a_move(graph: MoveGraph, proposals: [Proposal], from: Size, to: Size) {
  require are_proposals_of(graph, proposals), is_uneven(graph, from, to)
  claim proposals[from].weights.has(to)
}
