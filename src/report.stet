import ./bias { BiasedState }
import ./costs { WrongCost }
import ./landscape { Group }
import ./move_graph { StrayMove }
import ./proposals { MissingReversal, UnevenPair }

// All that an audit found. It refers to a state by its position in `states`.
pub data Report<State> {
  // The states, in the order that they were given.
  states: List<State>,
  // The lowest cost of any state.
  best_cost: Int,
  wrong_costs: List<WrongCost>,
  stray_moves: List<StrayMove<State>>,
  missing_reversals: List<MissingReversal>,
  uneven_pairs: List<UnevenPair>,
  biased_states: List<BiasedState>,
  // The groups that have no move between them in either direction. Good moves leave just one.
  islands: List<Group>,
  // The groups that a search can leave, but is only ever in if it starts there.
  unreachable: List<Group>,
  // The groups that a search can enter, but never leave.
  dead_ends: List<Group>,
  // The groups of equal cost, worse than the best, that can't be left without going uphill.
  traps: List<Group>,
  // Without any ONE of these kinds, every state still reaches all that it did. Two of them may
  // stand in for each other, so to remove several, use `removable_together`.
  unnecessary_kinds: List<Text>,
  // The same holds without ALL of these kinds, and wouldn't if one more were removed.
  removable_together: List<Text>,
}
