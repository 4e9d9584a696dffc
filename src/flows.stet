// Works out a sampler's flows. The flow from one state to another is its target share times its
// chance of stepping there. Each `total` here is that of the target weights.

part flows_proof

import big { Integer }

import ./crowd { crowd_of, flow, leads_to, move_count, takers, unit_of }
import ./ratio { Ratio, Scale }
import ./sampler { Sampler }

// The flow from a state to each valid one that it proposes.
pub fn flows_from(sampler: Sampler, total: Integer, from: Size) -> Map<Size, Ratio> {
  claim if total.value() == sampler.target_weights.sum() { are_flows_from(sampler, from, result) }

  var moves = Map<Size, List<Size>>()
  for index, edge in sampler.proposed.nodes[from].edges {
    invariant every to, indexes in moves { to < sampler.proposed.nodes.size and indexes.size > 0 }
    invariant every to: Size {
      (if moves.get(to) is some(indexes) { takers_of(sampler, from, indexes) } else { 0 })
        == flow_before(sampler, from, index, to)
    }

    if edge.to is some(to) { moves.get_or_insert(to, []).push(index) }
  }

  var flows = Map<Size, Ratio>()
  for to, indexes in moves {
    invariant every done: Size { flows.has(done) == (moves.has(done) and not _rest.has(done)) }
    invariant every done, share in flows {
      if total.value() == sampler.target_weights.sum() {
        share.equals(flow(sampler, from, done), crowd_of(sampler))
      }
    }

    prove takers_of(sampler, from, indexes) == flow(sampler, from, to)
    flows[to] = flow_along(sampler, total, from, indexes)
  }

  flows
}

// The same, for each destination and kind.
pub fn flows_by_kind(sampler: Sampler, total: Integer, from: Size) -> Map<(Size, Size), Ratio> {
  var moves = Map<(Size, Size), List<Size>>()
  for index, edge in sampler.proposed.nodes[from].edges {
    if edge.to is some(to) { moves.get_or_insert((to, edge.kind), []).push(index) }
  }

  Map.of(moves.into_list(), ((key, indexes)) => (key, flow_along(sampler, total, from, indexes)))
}

// The flow along some of a state's moves.
fn flow_along(sampler: Sampler, total: Integer, from: Size, indexes: [Size]) -> Ratio {
  claim if total.value() == sampler.target_weights.sum() and indexes.size > 0 {
    result.equals(takers_of(sampler, from, indexes), crowd_of(sampler))
  }

  total_weight = sampler.proposed.nodes[from].total_weight
  terms = indexes.map(index => accepted_weight(sampler, from, index))
  weight = ratio.sum(terms, term => term)
  spec scale = Scale { parts: per_weight(sampler, from) }
  prove every at, term in terms {
    term.is_whole_in(scale.parts)
      and term.count_in(scale.parts) == takers(sampler, from, indexes[at])
  } by {
    ratio.has_one_count(term, takers(sampler, from, indexes[at]), scale.parts)
  }

  prove terms.sum(term => term.count_in(scale.parts)) == takers_of(sampler, from, indexes)
  share = Ratio(
    weight.numerator.mul_int(sampler.target_weights[from]),
    weight.denominator.mul(total).mul_int(total_weight),
  )

  prove if total.value() == sampler.target_weights.sum() and indexes.size > 0 {
    share.equals(takers_of(sampler, from, indexes), crowd_of(sampler))
  } by {
    scales_to_crowd(sampler, from, weight, share, takers_of(sampler, from, indexes))
  }

  share
}

// A move's weight times its acceptance.
fn accepted_weight(sampler: Sampler, from: Size, index: Size) -> Ratio {
  claim index < move_count(sampler, from)
    and result.equals(takers(sampler, from, index), per_weight(sampler, from))

  weight = sampler.proposed.nodes[from].edges[index].weight
  acceptance = sampler.acceptances[from][index]
  term = Ratio(
    Integer.from_i128(i128(weight) * acceptance.numerator),
    Integer.from_int(acceptance.denominator),
  )

  proof counts_takers(sampler, from, index, term)
  term
}

// Whether these are the flows from a state. There's none to any state that's left out.
pub spec fn are_flows_from(sampler: Sampler, from: Int, flows: Map<Size, Ratio>) -> Bool {
  (every to, share in flows {
    to < sampler.proposed.nodes.size and share.equals(flow(sampler, from, to), crowd_of(sampler))
  }) and every to: Size { flows.has(to) or flow(sampler, from, to) == 0 }
}
