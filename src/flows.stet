// Compares the flow between each two states with the flow back. The flow from one state to another
// is its target share times its chance of stepping there.

import big { Integer }

import ./proposals { Proposal }
import ./ratio { BigFraction, Ratio }
import ./sampler { Sampler }

// Two states, where the flow from `from` to `to` is `forward`, and the flow back is the smaller
// `reverse`. The pair would balance if the moves each way had their Hastings acceptances. There's
// none for the way back if that's never proposed.
pub data UnbalancedPair {
  from: Size,
  to: Size,
  forward: BigFraction,
  reverse: BigFraction,
  forward_hastings: BigFraction,
  reverse_hastings: BigFraction?,
}

pub fn unbalanced_pairs(sampler: Sampler) -> List<UnbalancedPair> {
  total = sampler.total_target()
  offers = proposals.proposals_of(sampler.proposed)
  flows = List.filled_by(offers.size, from => flows_from(sampler, total, from))
  no_flow = Ratio.zero()
  var found = List<UnbalancedPair>()
  for from, outflows in flows {
    for to, forward in outflows {
      back = flows[to].get(from) else no_flow
      if not forward.exceeds(back) { continue }
      found.push(UnbalancedPair {
        from,
        to,
        forward: forward.in_lowest_terms(),
        reverse: back.in_lowest_terms(),
        forward_hastings: hastings(sampler, offers, from, to) else panic("a flow is proposed"),
        reverse_hastings: hastings(sampler, offers, to, from),
      })
    }
  }

  found
}

// The flow to each valid state that `from` proposes. `total` is that of the target weights.
fn flows_from(sampler: Sampler, total: Integer, from: Size) -> Map<Size, Ratio> {
  var terms = Map<Size, List<Ratio>>()
  for index, edge in sampler.proposed.nodes[from].edges {
    if edge.to is some(to) {
      terms.get_or_insert(to, []).push(accepted_weight(sampler, from, index))
    }
  }

  var flows = Map<Size, Ratio>()
  for to, weights in terms {
    flows[to] = flow_of(sampler, total, from, ratio.sum(weights))
  }

  flows
}

// A move's weight times its acceptance.
fn accepted_weight(sampler: Sampler, from: Size, index: Size) -> Ratio {
  weight = sampler.proposed.nodes[from].edges[index].weight
  acceptance = sampler.acceptances[from][index]
  Ratio(
    Integer.from_i128(i128(weight) * acceptance.numerator),
    Integer.from_int(acceptance.denominator),
  )
}

// The flow along some of a state's moves, whose accepted weights add up to `weight`.
fn flow_of(sampler: Sampler, total: Integer, from: Size, weight: Ratio) -> Ratio {
  Ratio(
    weight.numerator.mul_int(sampler.target_weights[from]),
    weight.denominator.mul(total).mul_int(sampler.proposed.nodes[from].total_weight),
  )
}

// The Hastings acceptance of a step from `from` to `to`, or none if that's never proposed.
fn hastings(sampler: Sampler, offers: [Proposal], from: Size, to: Size) -> BigFraction? {
  if offers[from].weight_to(to) == 0 { return none }
  forward = proposed_flow(sampler, offers, from, to)
  back = proposed_flow(sampler, offers, to, from)
  if back.compare(forward) >= 0 { return BigFraction(1, 1) }
  Ratio(back, forward).in_lowest_terms()
}

// A state's target weight times its chance of proposing `to`, over the product of the two states'
// total weights.
fn proposed_flow(sampler: Sampler, offers: [Proposal], from: Size, to: Size) -> Integer {
  share = i128(offers[from].weight_to(to)) * offers[to].total
  Integer.from_i128(share).mul_int(sampler.target_weights[from])
}
