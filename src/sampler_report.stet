import ./costs { WrongCost }
import ./flows { UnbalancedPair }
import ./landscape { Group }
import ./move_graph { StrayMove }

// All that the audit of a sampler found. A field that a `Report` has too means the same here,
// except that a move that's never accepted leads nowhere.
pub data SamplerReport<State> {
  states: List<State>,
  best_cost: Int,
  wrong_costs: List<WrongCost>,
  stray_moves: List<StrayMove<State>>,
  unbalanced_pairs: List<UnbalancedPair>,
  islands: List<Group>,
  unreachable: List<Group>,
  dead_ends: List<Group>,
  traps: List<Group>,
  unnecessary_kinds: List<Text>,
  removable_together: List<Text>,
}

// Whether every state can reach every other, by moves that are sometimes accepted.
pub fn SamplerReport.is_connected(self) -> Bool { @islands.size == 1 and @dead_ends.is_empty() }
