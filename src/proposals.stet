// Compares the chance of proposing each step with the chance of proposing the step back.

part proposals_proof

import ./fraction { Fraction }
import ./move_graph { Edge, MoveGraph, Node }

// What one state proposes. `weights` has the weight of all the moves to each destination, whatever
// their kinds. `total` also counts stray moves, since they take their share of the proposals.
pub data Proposal { weights: Map<Size, Int>, total: Int }

// A move that no move of any kind undoes in one step. It's item `index` of the moves from state
// `from`.
pub data MissingReversal { kind: Text, from: Size, index: Size, to: Size }

// Two states, where `from` proposes `to` with the chance `forward`, and `to` proposes `from` with
// the smaller chance `reverse`, which may be 0.
pub data UnevenPair { from: Size, to: Size, forward: Fraction, reverse: Fraction }

pub fn proposals_of(graph: MoveGraph) -> List<Proposal> {
  claim are_proposals_of(graph, result)

  graph.nodes.map(proposal_of)
}

fn proposal_of(node: Node) -> Proposal {
  claim is_proposal_of(node, result)

  var weights = Map<Size, Int>()
  for at, edge in node.edges {
    invariant every to: Size {
      (weights.get(to) else 0) == weight_among(node.edges[..at], to)
    }

    invariant every to: Size {
      weights.has(to) == node.edges[..at].any(each => each.to == to)
    }

    if edge.to is some(to) { weights.get_or_insert(to, 0) += edge.weight }
  }

  // A state that has no moves proposes every other with a chance of 0 out of 1.
  Proposal { weights, total: max(node.total_weight, 1) }
}

pub fn Proposal.weight_to(self, to: Size) -> Int { @weights.get(to) else 0 }

fn Proposal.chance_of(self, to: Size) -> Fraction { Fraction(@weight_to(to), @total) }

// Whether `from` is more likely to propose `to` than `to` is to propose `from`.
pub fn is_likelier(proposals: [Proposal], from: Size, to: Size) -> Bool {
  forward = proposals[from]
  back = proposals[to]
  i128(forward.weight_to(to)) * back.total > i128(back.weight_to(from)) * forward.total
}

pub fn missing_reversals_of(graph: MoveGraph, proposals: [Proposal]) -> List<MissingReversal> {
  proved require are_proposals_of(graph, proposals)
  claim lists_missing_reversals(graph, result)
  claim has_each_move_once(result)

  var found = List<MissingReversal>()
  for from, node in graph.nodes {
    invariant has_each_move_once(found) and every move in found { move.from < from }

    for index, edge in node.edges {
      invariant every move in found { is_true_reversal(graph, move) }
      invariant every done in 0..index {
        if is_one_way(graph, from, done) { has_move(found, from, done) }
      }

      invariant every move in found {
        move.from < from or (move.from == from and move.index < index)
      }

      // A state has a weight for `from` exactly if one of its moves leads there.
      proof finds_the_way_back(graph, proposals, from, index)
      if edge.to is some(to) and not proposals[to].weights.has(from) {
        found.push(MissingReversal { kind: graph.kinds[edge.kind], from, index, to })
      }
    }
  }

  found
}

pub fn uneven_pairs_of(graph: MoveGraph, proposals: [Proposal]) -> List<UnevenPair> {
  proved require are_proposals_of(graph, proposals)
  claim lists_uneven_pairs(graph, result)
  claim has_each_pair_once(result)

  var found = List<UnevenPair>()
  for from in 0..graph.nodes.size {
    destinations = proposals[from].weights.keys()
    for at, to in destinations {
      invariant every pair in found { is_true_pair(graph, pair) }
      invariant has_each_pair_once(found)
      invariant every pair in found {
        pair.from < from or (pair.from == from and destinations[..at].has(pair.to))
      }

      invariant has_pairs_before(graph, found, from)
      invariant every done in destinations[..at] {
        if is_uneven(graph, from, done) { has_pair(found, from, done) }
      }

      proof compares_chances(graph, proposals, from, to)
      if is_likelier(proposals, from, to) {
        forward = proposals[from].chance_of(to)
        back = proposals[to].chance_of(from)
        found.push(UnevenPair { from, to, forward, reverse: back })
      }
    }

    prove every to in 0..graph.nodes.size {
      if is_uneven(graph, from, to) { destinations.has(to) }
    } by {
      needs_a_move(graph, proposals, from, to)
    }
  }

  found
}

// The chance that a state proposes `to` is `weight_among(node.edges, to)` out of `out_of(node)`.
pub spec fn weight_among(edges: [Edge], to: Int) -> Int {
  edges.sum(edge => if edge.to is some(end) and end == to { edge.weight } else { 0 })
}

pub spec fn out_of(node: Node) -> Int {
  if node.total_weight > 0 { node.total_weight } else { 1 }
}

// Whether `found` has every move that can't be undone, and no other.
pub spec fn lists_missing_reversals(graph: MoveGraph, found: [MissingReversal]) -> Bool {
  (every move in found { is_true_reversal(graph, move) })
    and has_moves_before(graph, found, graph.nodes.size)
}

spec fn has_moves_before(graph: MoveGraph, found: [MissingReversal], end: Int) -> Bool {
  every from, node in graph.nodes {
    every index in 0..node.edges.size {
      if from < end and is_one_way(graph, from, index) { has_move(found, from, index) }
    }
  }
}

pub spec fn has_each_move_once(found: [MissingReversal]) -> Bool {
  every at, move in found { not has_move(found[..at], move.from, move.index) }
}

spec fn has_move(found: [MissingReversal], from: Int, index: Int) -> Bool {
  any move in found { move.from == from and move.index == index }
}

pub spec fn is_one_way(graph: MoveGraph, from: Int, index: Int) -> Bool {
  graph.edge(from, index) is some(edge)
    and edge.to is some(to)
    and to < graph.nodes.size
    and not graph.nodes[to].edges.any(back => back.to is some(end) and end == from)
}

spec fn is_true_reversal(graph: MoveGraph, move: MissingReversal) -> Bool {
  is_one_way(graph, move.from, move.index)
    and graph.edge(move.from, move.index) is some(edge)
    and edge.to == move.to
    and graph.kinds.get(edge.kind) == move.kind
}

// Whether `found` has every two states whose chances differ, and no others, with the right chances.
pub spec fn lists_uneven_pairs(graph: MoveGraph, found: [UnevenPair]) -> Bool {
  (every pair in found { is_true_pair(graph, pair) })
    and has_pairs_before(graph, found, graph.nodes.size)
}

// A pair can't also be listed the other way round, since only one of its states is the likelier.
pub spec fn has_each_pair_once(found: [UnevenPair]) -> Bool {
  every at, pair in found { not has_pair(found[..at], pair.from, pair.to) }
}

spec fn has_pair(found: [UnevenPair], from: Int, to: Int) -> Bool {
  any pair in found { pair.from == from and pair.to == to }
}

pub spec fn is_uneven(graph: MoveGraph, from: Int, to: Int) -> Bool {
  0 <= from < graph.nodes.size
    and 0 <= to < graph.nodes.size
    and weight_among(graph.nodes[from].edges, to) * out_of(graph.nodes[to])
      > weight_among(graph.nodes[to].edges, from) * out_of(graph.nodes[from])
}

spec fn is_true_pair(graph: MoveGraph, pair: UnevenPair) -> Bool {
  is_uneven(graph, pair.from, pair.to)
    and is_chance(pair.forward, graph.nodes[pair.from], pair.to)
    and is_chance(pair.reverse, graph.nodes[pair.to], pair.from)
}

spec fn is_chance(chance: Fraction, node: Node, to: Int) -> Bool {
  chance.equals(weight_among(node.edges, to), out_of(node))
}

spec fn has_pairs_before(graph: MoveGraph, found: [UnevenPair], end: Int) -> Bool {
  every from in 0..end {
    every to in 0..graph.nodes.size {
      if is_uneven(graph, from, to) { has_pair(found, from, to) }
    }
  }
}
