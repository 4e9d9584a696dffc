// Works out a sampler's flows. The flow from one state to another is its target share times its
// chance of stepping there. Each `total` here is that of the target weights.

import big { Integer }

import ./ratio { Ratio }
import ./sampler { Sampler }

// The flow from a state to each valid one that it proposes.
pub fn flows_from(sampler: Sampler, total: Integer, from: Size) -> Map<Size, Ratio> {
  var moves = Map<Size, List<Size>>()
  for index, edge in sampler.proposed.nodes[from].edges {
    if edge.to is some(to) { moves.get_or_insert(to, []).push(index) }
  }

  var flows = Map<Size, Ratio>()
  for to, indexes in moves { flows[to] = flow_along(sampler, total, from, indexes) }
  flows
}

// The same, for each destination and kind.
pub fn flows_by_kind(sampler: Sampler, total: Integer, from: Size) -> Map<(Size, Size), Ratio> {
  var moves = Map<(Size, Size), List<Size>>()
  for index, edge in sampler.proposed.nodes[from].edges {
    if edge.to is some(to) { moves.get_or_insert((to, edge.kind), []).push(index) }
  }

  Map.of(moves.into_list(), ((key, indexes)) => (key, flow_along(sampler, total, from, indexes)))
}

// The flow along some of a state's moves.
fn flow_along(sampler: Sampler, total: Integer, from: Size, indexes: [Size]) -> Ratio {
  terms = indexes.map(index => accepted_weight(sampler, from, index))
  weight = ratio.sum(terms)
  Ratio(
    weight.numerator.mul_int(sampler.target_weights[from]),
    weight.denominator.mul(total).mul_int(sampler.proposed.nodes[from].total_weight),
  )
}

// A move's weight times its acceptance.
fn accepted_weight(sampler: Sampler, from: Size, index: Size) -> Ratio {
  weight = sampler.proposed.nodes[from].edges[index].weight
  acceptance = sampler.acceptances[from][index]
  Ratio(
    Integer.from_i128(i128(weight) * acceptance.numerator),
    Integer.from_int(acceptance.denominator),
  )
}
