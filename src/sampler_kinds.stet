// Counts the faults of each kind of a sampler's moves.

import ./balance { UnbalancedPair }
import ./costs { WrongCost }
import ./input { StrayMove }
import ./sampler { Sampler }

// One kind of move, with counts of the moves that it can propose and of its faults.
pub data SamplerKind {
  name: Text,
  moves: Int = 0,
  wrong_costs: Int = 0,
  stray_moves: Int = 0,
  // The unbalanced pairs across which this kind's own flows differ. If the target is kept they do
  // no harm, and this is 0.
  unbalanced_pairs: Int = 0,
}

pub fn SamplerKind.is_faulty(self) -> Bool {
  @wrong_costs > 0 or @stray_moves > 0 or @unbalanced_pairs > 0
}

pub fn summaries<State>(
  sampler: Sampler,
  wrong_costs: [WrongCost],
  stray_moves: [StrayMove<State>],
  harmful_pairs: [UnbalancedPair],
) -> List<SamplerKind> {
  var kinds = Map.of(sampler.proposed.kinds, name => (name, SamplerKind { name }))
  for node in sampler.proposed.nodes {
    for edge in node.edges {
      if edge.weight > 0 { kinds.value_at(edge.kind).moves += 1 }
    }
  }

  for move in wrong_costs { kinds[move.kind].wrong_costs += 1 }
  for move in stray_moves { kinds[move.kind].stray_moves += 1 }
  for kind, count in balance.count_by_kind(sampler, harmful_pairs) {
    kinds.value_at(kind).unbalanced_pairs = count
  }

  kinds.values()
}
