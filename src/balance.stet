// Compares the flow between each two states with the flow back.

import big { Integer }

import ./crowd { crowd_of, flow }
import ./flows { are_flows_from, flows_by_kind, flows_from }
import ./proposals { Proposal, are_proposals_of, out_of, proposals_of, weight_among }
import ./ratio { BigFraction, Ratio, Scale }
import ./sampler { Sampler }

// Two states, where the flow from `from` to `to` is `forward`, and the flow back is the smaller
// `reverse`. The pair would balance if the moves each way had their Hastings acceptances. There's
// none for the way back if that's never proposed.
pub data UnbalancedPair {
  from: Size,
  to: Size,
  forward: BigFraction,
  reverse: BigFraction,
  forward_hastings: BigFraction,
  reverse_hastings: BigFraction?,
}

pub fn unbalanced_pairs(sampler: Sampler) -> List<UnbalancedPair> {
  claim lists_unbalanced_pairs(sampler, result)

  total = sampler.total_target()
  proposals = proposals_of(sampler.proposed)
  flows = List.filled_by(proposals.size, from => flows_from(sampler, total, from))
  prove every from, outflows in flows { are_flows_from(sampler, from, outflows) }
  no_flow = Ratio.zero()
  spec all = Scale { parts: crowd_of(sampler) }
  prove no_flow.equals(0, all.parts) and all.parts > 0
  var found = List<UnbalancedPair>()
  for from, outflows in flows {
    destinations = outflows.keys()
    for at, to in destinations {
      invariant are_true_pairs(sampler, found) and has_pairs_before(sampler, found, from)
      invariant every pair in found {
        pair.from < from or (pair.from == from and destinations[..at].has(pair.to))
      }

      invariant every done in destinations[..at] {
        if is_unbalanced(sampler, from, done) { has_pair(found, from, done) }
      }

      forward = outflows[to]
      back = flows[to].get(from) else no_flow
      prove forward.equals(flow(sampler, from, to), crowd_of(sampler))
      prove back.equals(flow(sampler, to, from), crowd_of(sampler))
      if not forward.exceeds(back) { continue }
      pair = UnbalancedPair {
        from,
        to,
        forward: forward.in_lowest_terms(),
        reverse: back.in_lowest_terms(),
        forward_hastings: hastings(sampler, proposals, from, to) else panic("a flow is proposed"),
        reverse_hastings: hastings(sampler, proposals, to, from),
      }

      prove is_true_pair(sampler, pair)
      found.push(pair)
    }

    prove every to in 0..flows.size {
      if is_unbalanced(sampler, from, to) { destinations.has(to) }
    }
  }

  found
}

// For each kind, how many of the `pairs` its own flows differ across.
pub fn count_by_kind(sampler: Sampler, pairs: [UnbalancedPair]) -> List<Int> {
  var counts = List.filled(sampler.proposed.kinds.size, 0)
  if pairs.is_empty() { return counts }

  listed = Set.of(pairs.map(pair => (pair.from, pair.to)))
  total = sampler.total_target()
  flows = List.filled_by(sampler.proposed.nodes.size, from => flows_by_kind(sampler, total, from))

  // Two flows that differ are met once with the larger as `forward`, which may be against the pair.
  no_flow = Ratio.zero()
  for from, outflows in flows {
    for (to, kind), forward in outflows {
      if not listed.has((from, to)) and not listed.has((to, from)) { continue }
      if forward.exceeds(flows[to].get((from, kind)) else no_flow) { counts[kind] += 1 }
    }
  }

  counts
}

// The Hastings acceptance of a step from `from` to `to`, or none if that's never proposed.
fn hastings(sampler: Sampler, proposals: [Proposal], from: Size, to: Size) -> BigFraction? {
  spec are_right =
    are_proposals_of(sampler.proposed, proposals) and from < proposals.size and to < proposals.size
  claim if are_right { is_hastings(sampler, from, to, result) }

  if proposals[from].weight_to(to) == 0 { return none }
  forward = proposed_flow(sampler, proposals, from, to)
  back = proposed_flow(sampler, proposals, to, from)
  acceptance = Ratio(if back.compare(forward) < 0 { back } else { forward }, forward)
  acceptance.in_lowest_terms()
}

// A state's target weight times its chance of proposing `to`, over the product of the two states'
// total weights.
fn proposed_flow(sampler: Sampler, proposals: [Proposal], from: Size, to: Size) -> Integer {
  claim if are_proposals_of(sampler.proposed, proposals)
      and from < proposals.size
      and to < proposals.size {
    result.value() == appeal(sampler, from, to)
  }

  share = i128(proposals[from].weight_to(to)) * proposals[to].total
  Integer.from_i128(share).mul_int(sampler.target_weights[from])
}

// Whether `found` has every two states whose flows differ, once, and no others, with the right
// numbers.
pub spec fn lists_unbalanced_pairs(sampler: Sampler, found: [UnbalancedPair]) -> Bool {
  are_true_pairs(sampler, found) and has_pairs_before(sampler, found, sampler.proposed.nodes.size)
}

// A pair can't also be listed the other way round, since only one of its flows is the larger.
pub spec fn are_true_pairs(sampler: Sampler, found: [UnbalancedPair]) -> Bool {
  every at, pair in found {
    is_true_pair(sampler, pair) and not has_pair(found[..at], pair.from, pair.to)
  }
}

spec fn has_pairs_before(sampler: Sampler, found: [UnbalancedPair], end: Int) -> Bool {
  every from in 0..end {
    every to in 0..sampler.proposed.nodes.size {
      if is_unbalanced(sampler, from, to) { has_pair(found, from, to) }
    }
  }
}

pub spec fn has_pair(found: [UnbalancedPair], from: Int, to: Int) -> Bool {
  any pair in found { pair.from == from and pair.to == to }
}

spec fn is_unbalanced(sampler: Sampler, from: Int, to: Int) -> Bool {
  flow(sampler, from, to) > flow(sampler, to, from)
}

pub spec fn is_true_pair(sampler: Sampler, pair: UnbalancedPair) -> Bool {
  opaque

  pair.from < sampler.proposed.nodes.size
    and pair.to < sampler.proposed.nodes.size
    and is_unbalanced(sampler, pair.from, pair.to)
    and pair.forward.equals(flow(sampler, pair.from, pair.to), crowd_of(sampler))
    and pair.reverse.equals(flow(sampler, pair.to, pair.from), crowd_of(sampler))
    and is_hastings(sampler, pair.from, pair.to, pair.forward_hastings)
    and is_hastings(sampler, pair.to, pair.from, pair.reverse_hastings)
}

// Whether this is the lesser of 1 and (b's weight times its chance of proposing a) over (a's weight
// times its chance of proposing b), or is none because a never proposes b.
spec fn is_hastings(sampler: Sampler, a: Size, b: Size, acceptance: BigFraction?) -> Bool {
  opaque

  require a < sampler.proposed.nodes.size, b < sampler.proposed.nodes.size

  is_proposed = weight_among(sampler.proposed.nodes[a].edges, b) != 0
  (above, below) = (appeal(sampler, b, a), appeal(sampler, a, b))
  if acceptance is some(chance) {
    is_proposed and chance.equals(min(above, below), below)
  } else {
    not is_proposed
  }
}

// State a's weight times its chance of proposing b, over the two chances' common denominator.
spec fn appeal(sampler: Sampler, a: Size, b: Size) -> Int {
  opaque

  require a < sampler.proposed.nodes.size, b < sampler.proposed.nodes.size

  sampler.target_weights[a] * weight_among(sampler.proposed.nodes[a].edges, b)
    * out_of(sampler.proposed.nodes[b])
}
