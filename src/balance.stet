// Compares the flow between each two states with the flow back.

import big { Integer }

import ./flows { flows_by_kind, flows_from }
import ./proposals { Proposal }
import ./ratio { BigFraction, Ratio }
import ./sampler { Sampler }

// Two states, where the flow from `from` to `to` is `forward`, and the flow back is the smaller
// `reverse`. The pair would balance if the moves each way had their Hastings acceptances. There's
// none for the way back if that's never proposed.
pub data UnbalancedPair {
  from: Size,
  to: Size,
  forward: BigFraction,
  reverse: BigFraction,
  forward_hastings: BigFraction,
  reverse_hastings: BigFraction?,
}

pub fn unbalanced_pairs(sampler: Sampler) -> List<UnbalancedPair> {
  total = sampler.total_target()
  offers = proposals.proposals_of(sampler.proposed)
  flows = List.filled_by(offers.size, from => flows_from(sampler, total, from))
  no_flow = Ratio.zero()
  var found = List<UnbalancedPair>()
  for from, outflows in flows {
    for to, forward in outflows {
      back = flows[to].get(from) else no_flow
      if not forward.exceeds(back) { continue }
      found.push(UnbalancedPair {
        from,
        to,
        forward: forward.in_lowest_terms(),
        reverse: back.in_lowest_terms(),
        forward_hastings: hastings(sampler, offers, from, to) else panic("a flow is proposed"),
        reverse_hastings: hastings(sampler, offers, to, from),
      })
    }
  }

  found
}

// For each kind, how many of the `pairs` its own flows differ across.
pub fn count_by_kind(sampler: Sampler, pairs: [UnbalancedPair]) -> List<Int> {
  var counts = List.filled(sampler.proposed.kinds.size, 0)
  if pairs.is_empty() { return counts }

  listed = Set.of(pairs.map(pair => (pair.from, pair.to)))
  total = sampler.total_target()
  flows = List.filled_by(sampler.proposed.nodes.size, from => flows_by_kind(sampler, total, from))

  // Two flows that differ are met once with the larger as `forward`, which may be against the pair.
  no_flow = Ratio.zero()
  for from, outflows in flows {
    for (to, kind), forward in outflows {
      if not listed.has((from, to)) and not listed.has((to, from)) { continue }
      if forward.exceeds(flows[to].get((from, kind)) else no_flow) { counts[kind] += 1 }
    }
  }

  counts
}

// The Hastings acceptance of a step from `from` to `to`, or none if that's never proposed.
fn hastings(sampler: Sampler, offers: [Proposal], from: Size, to: Size) -> BigFraction? {
  if offers[from].weight_to(to) == 0 { return none }
  forward = proposed_flow(sampler, offers, from, to)
  back = proposed_flow(sampler, offers, to, from)
  if back.compare(forward) >= 0 { return BigFraction(1, 1) }
  Ratio(back, forward).in_lowest_terms()
}

// A state's target weight times its chance of proposing `to`, over the product of the two states'
// total weights.
fn proposed_flow(sampler: Sampler, offers: [Proposal], from: Size, to: Size) -> Integer {
  share = i128(offers[from].weight_to(to)) * offers[to].total
  Integer.from_i128(share).mul_int(sampler.target_weights[from])
}
