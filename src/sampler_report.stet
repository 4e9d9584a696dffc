import ./costs { WrongCost }
import ./flows { UnbalancedPair }
import ./landscape { Group }
import ./move_graph { StrayMove }
import ./sampler_kinds { SamplerKind }

// All that the audit of a sampler found. A field that a `Report` has too means the same here,
// except that a move that's never accepted leads nowhere.
pub data SamplerReport<State> {
  states: List<State>,
  best_cost: Int,
  kinds: List<SamplerKind>,
  wrong_costs: List<WrongCost>,
  stray_moves: List<StrayMove<State>>,
  unbalanced_pairs: List<UnbalancedPair>,
  // Whether the flow into each state equals the flow out.
  keeps_target: Bool,
  islands: List<Group>,
  unreachable: List<Group>,
  dead_ends: List<Group>,
  traps: List<Group>,
  unnecessary_kinds: List<Text>,
  removable_together: List<Text>,
}

// The kinds that have a wrong cost or a stray move, or a part in an unbalanced pair where the
// target isn't kept.
pub fn SamplerReport.faulty_kinds(self) -> List<Text> {
  @kinds.filter(kind => kind.is_faulty()).map(kind => kind.name)
}

// Whether every state can reach every other, by moves that are sometimes accepted.
pub fn SamplerReport.is_connected(self) -> Bool { @islands.size == 1 and @dead_ends.is_empty() }
