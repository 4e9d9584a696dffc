part sampler_wording

import ./balance { UnbalancedPair }
import ./costs { WrongCost }
import ./gaps
import ./input { StrayMove }
import ./landscape { Group }
import ./lists { split_positions }
import ./long_run { LongRun, Visits, max_states }
import ./page {
  Page, headline, mark_of, stray_line, stray_moves_title, summary_line, verdict_of, wrong_cost_line,
  wrong_costs_title,
}
import ./sampler_kinds { SamplerKind }

// All that the audit of a sampler found. A field that a `Report` has too means the same here,
// except that a move that's never accepted leads nowhere.
pub data SamplerReport<State> {
  states: List<State>,
  best_cost: Int,
  kinds: List<SamplerKind>,
  wrong_costs: List<WrongCost>,
  stray_moves: List<StrayMove<State>>,
  unbalanced_pairs: List<UnbalancedPair>,
  // Whether the flow into each state equals the flow out.
  keeps_target: Bool,
  // The greatest common divisor of the lengths of all round trips, where staying put is one of
  // length 1. There's none unless every state reaches every other.
  period: Int?,
  long_run: LongRun,
  islands: List<Group>,
  unreachable: List<Group>,
  dead_ends: List<Group>,
  traps: List<Group>,
  unnecessary_kinds: List<Text>,
  removable_together: List<Text>,
}

// The kinds that have a wrong cost or a stray move, or a part in an unbalanced pair where the
// target isn't kept.
pub fn SamplerReport.faulty_kinds(self) -> List<Text> {
  @kinds.filter(kind => kind.is_faulty()).map(kind => kind.name)
}

// Whether every state can reach every other, by moves that are sometimes accepted.
pub fn SamplerReport.is_connected(self) -> Bool { landscape.is_one_circle(@islands, @dead_ends) }

// Whether no move has a wrong cost or strays, and the chance of being in each state tends to its
// target share from any start. Unbalanced pairs don't count against it, if they cancel out.
pub fn SamplerReport.is_clean(self) -> Bool {
  @wrong_costs.is_empty()
    and @stray_moves.is_empty()
    and @is_connected()
    and @keeps_target
    and @period == 1
}
