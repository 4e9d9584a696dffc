// Compares the flow between each two states with the flow back. The flow from one state to another
// is its target share times its chance of stepping there.

import big { Integer }

import ./proposals { Proposal }
import ./ratio { BigFraction, Ratio }
import ./sampler { Sampler }

// Two states, where the flow from `from` to `to` is `forward`, and the flow back is the smaller
// `reverse`. The pair would balance if the moves each way had their Hastings acceptances. There's
// none for the way back if that's never proposed.
pub data UnbalancedPair {
  from: Size,
  to: Size,
  forward: BigFraction,
  reverse: BigFraction,
  forward_hastings: BigFraction,
  reverse_hastings: BigFraction?,
}

pub fn unbalanced_pairs(sampler: Sampler) -> List<UnbalancedPair> {
  total = sampler.total_target()
  offers = proposals.proposals_of(sampler.proposed)
  flows = List.filled_by(offers.size, from => flows_from(sampler, total, from, (to, _) => to))
  no_flow = Ratio.zero()
  var found = List<UnbalancedPair>()
  for from, outflows in flows {
    for to, forward in outflows {
      back = flows[to].get(from) else no_flow
      if not forward.exceeds(back) { continue }
      found.push(UnbalancedPair {
        from,
        to,
        forward: forward.in_lowest_terms(),
        reverse: back.in_lowest_terms(),
        forward_hastings: hastings(sampler, offers, from, to) else panic("a flow is proposed"),
        reverse_hastings: hastings(sampler, offers, to, from),
      })
    }
  }

  found
}

// Whether the flow into each state equals the flow out. A pair that balances adds as much to each,
// so only the unbalanced ones matter. They can cancel out, as they do on a one-way ring.
pub fn keeps_target(state_count: Size, pairs: [UnbalancedPair]) -> Bool {
  var touching = List.filled(state_count, List<Size>())
  for at, pair in pairs {
    touching[pair.from].push(at)
    touching[pair.to].push(at)
  }

  // A state with many pairs has a long sum, so those wait until no other has shown a difference.
  for state in List
      .filled_by(state_count, state => state)
      .sorted_by(state => touching[state].size) {
    gains = touching[state].map(at => pairs[at].gain_of(state))
    if not ratio.sum(gains).numerator.is_zero() { return false }
  }

  true
}

// The flow into one of the pair's states from the other, less the flow back.
fn UnbalancedPair.gain_of(self, state: Size) -> Ratio {
  (forward, back) = (Ratio.from_fraction(@forward), Ratio.from_fraction(@reverse))
  if state == @to { forward.minus(back) } else { back.minus(forward) }
}

// For each kind, how many of the `pairs` its own flows differ across.
pub fn count_by_kind(sampler: Sampler, pairs: [UnbalancedPair]) -> List<Int> {
  var counts = List.filled(sampler.proposed.kinds.size, 0)
  if pairs.is_empty() { return counts }

  listed = Set.of(pairs.map(pair => (pair.from, pair.to)))
  total = sampler.total_target()
  flows = List.filled_by(sampler.proposed.nodes.size, from => {
    flows_from(sampler, total, from, (to, kind) => (to, kind))
  })

  // Two flows that differ are met once with the larger as `forward`, which may be against the pair.
  no_flow = Ratio.zero()
  for from, outflows in flows {
    for (to, kind), forward in outflows {
      if not listed.has((from, to)) and not listed.has((to, from)) { continue }
      if forward.exceeds(flows[to].get((from, kind)) else no_flow) { counts[kind] += 1 }
    }
  }

  counts
}

// The flows from a state to the valid ones that it proposes. Moves are added together if `route`
// gives the same for their destinations and kinds. `total` is that of the target weights.
fn flows_from<Route: Key + Copy + Owned>(
  sampler: Sampler,
  total: Integer,
  from: Size,
  route: fn(Size, Size) -> Route,
) -> Map<Route, Ratio> {
  var terms = Map<Route, List<Ratio>>()
  for index, edge in sampler.proposed.nodes[from].edges {
    to = edge.to else continue
    terms.get_or_insert(route(to, edge.kind), []).push(accepted_weight(sampler, from, index))
  }

  var flows = Map<Route, Ratio>()
  for key, weights in terms {
    flows[key] = flow_of(sampler, total, from, ratio.sum(weights))
  }

  flows
}

// A move's weight times its acceptance.
fn accepted_weight(sampler: Sampler, from: Size, index: Size) -> Ratio {
  weight = sampler.proposed.nodes[from].edges[index].weight
  acceptance = sampler.acceptances[from][index]
  Ratio(
    Integer.from_i128(i128(weight) * acceptance.numerator),
    Integer.from_int(acceptance.denominator),
  )
}

// The flow along some of a state's moves, whose accepted weights add up to `weight`.
fn flow_of(sampler: Sampler, total: Integer, from: Size, weight: Ratio) -> Ratio {
  Ratio(
    weight.numerator.mul_int(sampler.target_weights[from]),
    weight.denominator.mul(total).mul_int(sampler.proposed.nodes[from].total_weight),
  )
}

// The Hastings acceptance of a step from `from` to `to`, or none if that's never proposed.
fn hastings(sampler: Sampler, offers: [Proposal], from: Size, to: Size) -> BigFraction? {
  if offers[from].weight_to(to) == 0 { return none }
  forward = proposed_flow(sampler, offers, from, to)
  back = proposed_flow(sampler, offers, to, from)
  if back.compare(forward) >= 0 { return BigFraction(1, 1) }
  Ratio(back, forward).in_lowest_terms()
}

// A state's target weight times its chance of proposing `to`, over the product of the two states'
// total weights.
fn proposed_flow(sampler: Sampler, offers: [Proposal], from: Size, to: Size) -> Integer {
  share = i128(offers[from].weight_to(to)) * offers[to].total
  Integer.from_i128(share).mul_int(sampler.target_weights[from])
}
