// Counts the faults of each kind of a sampler's moves.

import ./balance { UnbalancedPair }
import ./costs { WrongCost }
import ./input { StrayMove }
import ./sampler { Sampler }
import ./tally { tallies_of }

// One kind of move, with counts of the moves that it can propose and of its faults.
pub data SamplerKind {
  name: Text,
  moves: Int = 0,
  wrong_costs: Int = 0,
  stray_moves: Int = 0,
  // The unbalanced pairs across which this kind's own flows differ. If the target is kept they do
  // no harm, and this is 0.
  unbalanced_pairs: Int = 0,
}

pub fn SamplerKind.is_faulty(self) -> Bool {
  @wrong_costs > 0 or @stray_moves > 0 or @unbalanced_pairs > 0
}

pub fn summaries<State>(
  sampler: Sampler,
  wrong_costs: [WrongCost],
  stray_moves: [StrayMove<State>],
  harmful_pairs: [UnbalancedPair],
) -> List<SamplerKind> {
  tallies = tallies_of(sampler.proposed, wrong_costs, stray_moves)
  pair_counts = balance.count_by_kind(sampler, harmful_pairs)
  List.filled_by(tallies.size, kind => {
    tally = tallies[kind]
    SamplerKind {
      name: tally.name,
      moves: tally.moves,
      wrong_costs: tally.wrong_costs,
      stray_moves: tally.stray_moves,
      unbalanced_pairs: pair_counts[kind],
    }
  })
}
