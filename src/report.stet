part excused, wording

import ./bias { BiasedState }
import ./costs { WrongCost }
import ./input { StrayMove }
import ./kinds { KindSummary }
import ./landscape { Group }
import ./lists { split_positions }
import ./page {
  Page, headline, kind_name, mark_of, stray_line, stray_moves_title, summary_line, verdict_of,
  wrong_cost_line, wrong_costs_title,
}
import ./proposals { MissingReversal, UnevenPair }

// All that an audit found. It refers to a state by its position in `states`.
pub data Report<State> {
  // The states, in the order that they were given.
  states: List<State>,
  // The lowest cost of any state.
  best_cost: Int,
  // Every kind of move, in the order that they first appeared.
  kinds: List<KindSummary>,
  wrong_costs: List<WrongCost>,
  stray_moves: List<StrayMove<State>>,
  missing_reversals: List<MissingReversal>,
  uneven_pairs: List<UnevenPair>,
  biased_states: List<BiasedState>,
  // The groups that have no move between them in either direction. Good moves leave just one.
  islands: List<Group>,
  // The groups that a search can leave, but is only ever in if it starts there.
  unreachable: List<Group>,
  // The groups that a search can enter, but never leave.
  dead_ends: List<Group>,
  // The groups of equal cost, worse than the best, that can't be left without going uphill.
  traps: List<Group>,
  // Without any ONE of these kinds, every state still reaches all that it did. Two of them may
  // stand in for each other, so to remove several, use `removable_together`.
  unnecessary_kinds: List<Text>,
  // The same holds without ALL of these kinds, and wouldn't if one more were removed.
  removable_together: List<Text>,
}

// The kinds that have a wrong cost, a stray move, a missing reversal or a part in an uneven pair.
pub fn Report.faulty_kinds(self) -> List<Text> {
  @kinds.filter(kind => kind.is_faulty()).map(kind => kind.name)
}

// Whether every state can reach every other. The moves may still have faults.
pub fn Report.is_connected(self) -> Bool { landscape.is_one_circle(@islands, @dead_ends) }

// Whether no move has a fault, and every state can reach every other. Traps and unnecessary kinds
// don't count against it, since correct moves often have them.
pub fn Report.is_clean(self) -> Bool {
  @wrong_costs.is_empty()
    and @stray_moves.is_empty()
    and @missing_reversals.is_empty()
    and @uneven_pairs.is_empty()
    and @is_connected()
}
