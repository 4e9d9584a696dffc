// Compares the chance of proposing each step with the chance of proposing the step back.

import ./fraction { Fraction }
import ./move_graph { MoveGraph, Node }

// What one state proposes. `weights` has the weight of all the moves to each destination, whatever
// their kinds. `total` also counts stray moves, since they take their share of the proposals.
pub data Proposal { weights: Map<Size, Int>, total: Int }

// A move that no move of any kind undoes in one step. It's item `index` of the moves from state
// `from`.
pub data MissingReversal { kind: Text, from: Size, index: Size, to: Size }

// Two states, where `from` proposes `to` with the chance `forward`, and `to` proposes `from` with
// the smaller chance `reverse`, which may be 0.
pub data UnevenPair { from: Size, to: Size, forward: Fraction, reverse: Fraction }

pub fn proposals_of(graph: MoveGraph) -> List<Proposal> { graph.nodes.map(proposal_of) }

fn proposal_of(node: Node) -> Proposal {
  var weights = Map<Size, Int>()
  for edge in node.edges {
    if edge.to is some(to) { weights.get_or_insert(to, 0) += edge.weight }
  }

  // A state that has no moves proposes every other with a chance of 0 out of 1.
  Proposal { weights, total: max(node.total_weight, 1) }
}

pub fn Proposal.weight_to(self, to: Size) -> Int { @weights.get(to) else 0 }

// Whether `from` is more likely to propose `to` than `to` is to propose `from`.
pub fn is_likelier(proposals: [Proposal], from: Size, to: Size) -> Bool {
  forward = proposals[from]
  back = proposals[to]
  i128(forward.weight_to(to)) * back.total > i128(back.weight_to(from)) * forward.total
}

pub fn missing_reversals(graph: MoveGraph, proposals: [Proposal]) -> List<MissingReversal> {
  var found = List<MissingReversal>()
  for from, node in graph.nodes {
    for index, edge in node.edges {
      if edge.to is some(to) and proposals[to].weight_to(from) == 0 {
        found.push(MissingReversal { kind: graph.kinds[edge.kind], from, index, to })
      }
    }
  }

  found
}

pub fn uneven_pairs(proposals: [Proposal]) -> List<UnevenPair> {
  var found = List<UnevenPair>()
  for from, proposal in proposals {
    for to, weight in proposal.weights {
      if is_likelier(proposals, from, to) {
        found.push(UnevenPair {
          from,
          to,
          forward: Fraction(weight, proposal.total),
          reverse: Fraction(proposals[to].weight_to(from), proposals[to].total),
        })
      }
    }
  }

  found
}
