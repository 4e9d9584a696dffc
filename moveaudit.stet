// Audits the moves of a local search or a sampler, on an instance that's small enough to list all
// of its valid states.

pub module

import ./src/balance
import ./src/bias
import ./src/costs
import ./src/crowd
import ./src/fraction
import ./src/harm
import ./src/input
import ./src/kinds
import ./src/landscape
import ./src/lists { has_repeat }
import ./src/long_run
import ./src/move_graph { MoveGraph }
import ./src/period
import ./src/proposals { missing_reversals_of, proposals_of, uneven_pairs_of }
import ./src/ratio
import ./src/recording
import ./src/removal
import ./src/report
import ./src/sampler { Sampler }
import ./src/sampler_kinds
import ./src/sampler_report
import ./src/share
import ./src/target

pub type Move<State> = input.Move<State>
pub type Problem = input.Problem
pub type Report<State> = report.Report<State>
pub type ExcusedReport<State> = report.ExcusedReport<State>
pub type KindSummary = kinds.KindSummary
pub type StrayMove<State> = input.StrayMove<State>
pub type WrongCost = costs.WrongCost
pub type MissingReversal = proposals.MissingReversal
pub type UnevenPair = proposals.UnevenPair
pub type Fraction = fraction.Fraction
pub type BiasedState = bias.BiasedState
pub type Group = landscape.Group

pub type SamplerMove<State> = sampler.SamplerMove<State>
pub type Acceptance = sampler.Acceptance
pub type SamplerProblem = sampler.SamplerProblem
pub type SamplerReport<State> = sampler_report.SamplerReport<State>
pub type SamplerKind = sampler_kinds.SamplerKind
pub type UnbalancedPair = balance.UnbalancedPair
pub type BigFraction = ratio.BigFraction
pub type LongRun = long_run.LongRun
pub type Visits = long_run.Visits
pub type Share = share.Share

// Builds the graph of all the moves between `states`, and reports what's wrong with it.
//
// `states` has each valid state once. `cost` works out a state's cost in full, and lower is better.
// `moves` lists all that the search may propose from a state. Each is called once for each state,
// and if one fails, the audit fails in the same way.
pub fn audit<State: Key + Copy + Owned, E>(
  states: [State],
  cost: fn(State) -> Int fails E,
  moves: fn(State) -> List<Move<State>> fails E,
) -> Report<State> fails Problem | E {
  // Valid input is never refused, and no other is accepted.
  claim if recording.are_valid_states(states) and every state in states {
    cost(state) returns _ and moves(state) returns offered and recording.has_valid_weights(offered)
  } {
    succeeds
  }

  claim if succeeds {
    recording.are_valid_states(states) and every state in states {
      if moves(state) returns offered { recording.has_valid_weights(offered) }
    }
  }

  // A refusal names a problem that the input really has.
  claim if fails Problem(problem) {
    match problem {
      :no_states | :repeated_state(_) => recording.has_bad_states(states, problem)
      :negative_weight(at) | :too_much_weight(at) =>
        at < states.size and recording.has_bad_weights(moves(states[at]), at, problem)
    }
  }

  // Each stray move is listed once, and nothing else is.
  claim if succeeds {
    recording.are_distinct_strays(result.stray_moves, states.size) and every at in 0..states.size {
      if moves(states[at]) returns offered {
        recording.lists_strays(result.stray_moves, at, offered, states)
      }
    }
  }

  // `build` claims that its graph holds just what the author's functions say.
  claim if succeeds and recording.build(states, cost, moves) returns (graph, _) {
    result.states == states and is_true_of(graph, result)
  }

  // An audit is never clean if a move leads outside the states.
  claim if succeeds and result.is_clean() {
    every state in states {
      if moves(state) returns offered {
        offered.all(move => move.weight == 0 or states.has(move.to))
      }
    }
  }

  (graph, stray_moves) = recording.build(states, cost, moves)
  proposals = proposals_of(graph)
  wrong_costs = costs.wrong_costs(graph)
  missing_reversals = missing_reversals_of(graph, proposals)
  uneven_pairs = uneven_pairs_of(graph, proposals)
  biased_states = bias.biased_states(states.size, uneven_pairs)
  (islands, unreachable, dead_ends) = landscape.separate_groups(graph)
  traps = landscape.traps(graph)
  unnecessary = removal.unnecessary_kinds(graph)
  summaries = kinds.summaries(graph, proposals, wrong_costs, stray_moves, missing_reversals)
  proof harm.counts_show_faults(graph, summaries, wrong_costs, stray_moves, missing_reversals)
  proof harm.no_findings(graph, wrong_costs, missing_reversals, uneven_pairs)
  proof harm.one_island_without_dead_ends(graph, islands, dead_ends)
  proof harm.traps_can_be_trusted(graph, traps)
  Report {
    states,
    best_cost: landscape.best_cost(graph),
    kinds: summaries,
    wrong_costs,
    stray_moves,
    missing_reversals,
    uneven_pairs,
    biased_states,
    islands,
    unreachable,
    dead_ends,
    traps,
    unnecessary_kinds: unnecessary,
    removable_together: removal.removable_together(graph, unnecessary),
  }
}

// Audits a sampler, which proposes a move by weight and then accepts it or stays put, against the
// distribution that it aims at.
//
// A state's target share is its `target_weight` over the total of them all. That function is called
// as the others are, and the rest is as in `audit`.
pub fn audit_sampler<State: Key + Copy + Owned, E>(
  states: [State],
  cost: fn(State) -> Int fails E,
  target_weight: fn(State) -> Int fails E,
  moves: fn(State) -> List<SamplerMove<State>> fails E,
) -> SamplerReport<State> fails Problem | SamplerProblem | E {
  // That `build`'s sampler holds just what the author's functions say is only tested.
  claim if succeeds and sampler.build(states, cost, target_weight, moves) returns (built, strays) {
    result.states == states
      and result.stray_moves == strays
      and is_true_of_sampler(built, built.accepted(), result)
  }

  (sampler, stray_moves) = sampler.build(states, cost, target_weight, moves)
  wrong_costs = costs.wrong_costs(sampler.proposed)
  unbalanced_pairs = balance.unbalanced_pairs(sampler)
  keeps_target = target.keeps_target(sampler, unbalanced_pairs)
  harmful_pairs: [UnbalancedPair] = if keeps_target { [] } else { unbalanced_pairs }
  summaries = sampler_kinds.summaries(sampler, wrong_costs, stray_moves, harmful_pairs)
  graph = sampler.accepted()
  (islands, unreachable, dead_ends) = landscape.separate_groups(graph)
  is_connected = landscape.is_one_circle(islands, dead_ends)
  traps = landscape.traps(graph)
  unnecessary = removal.unnecessary_kinds(graph)
  proof harm.one_island_without_dead_ends(graph, islands, dead_ends)
  proof harm.traps_can_be_trusted(graph, traps)
  prove if is_connected { period.can_all_return(sampler) } by {
    period.routes_are_walks(sampler, graph)
  }

  SamplerReport {
    states,
    best_cost: landscape.best_cost(graph),
    kinds: summaries,
    wrong_costs,
    stray_moves,
    unbalanced_pairs,
    keeps_target,
    period: if is_connected { period.period_of(sampler) } else { none },
    long_run: long_run.long_run_of(sampler, is_connected, keeps_target),
    islands,
    unreachable,
    dead_ends,
    traps,
    unnecessary_kinds: unnecessary,
    removable_together: removal.removable_together(graph, unnecessary),
  }
}

// What's proved of a report and its verdict. The rest of it is tested.
spec fn is_true_of<State>(graph: MoveGraph, found: Report<State>) -> Bool {
  has_no_fault = found.stray_moves.is_empty() and harm.has_sound_moves(graph)
  costs.lists_wrong_costs(graph, found.wrong_costs)
    and costs.has_each_once(found.wrong_costs)
    and proposals.lists_missing_reversals(graph, found.missing_reversals)
    and proposals.has_each_move_once(found.missing_reversals)
    and proposals.lists_uneven_pairs(graph, found.uneven_pairs)
    and proposals.has_each_pair_once(found.uneven_pairs)
    and has_true_routes(
      graph,
      found.best_cost,
      found.islands,
      found.unreachable,
      found.dead_ends,
      found.traps,
      found.is_connected(),
      found.unnecessary_kinds,
      found.removable_together,
    )
    and not has_repeat(found.unnecessary_kinds)
    and not has_repeat(found.removable_together)
    and harm.blames_rightly(graph, found.kinds, found.stray_moves)
    and found.is_clean() == (has_no_fault and harm.is_connected(graph))
}

// What's proved of a sampler's report and its verdict. `graph` has the moves that can be accepted.
spec fn is_true_of_sampler<State>(
  sampler: Sampler,
  graph: MoveGraph,
  found: SamplerReport<State>,
) -> Bool {
  has_no_fault = found.wrong_costs.is_empty() and found.stray_moves.is_empty()
  settles = harm.is_connected(graph) and crowd.is_target_kept(sampler) and found.period == 1
  sampler.is_accepted(graph)
    and costs.lists_wrong_costs(sampler.proposed, found.wrong_costs)
    and costs.has_each_once(found.wrong_costs)
    and balance.lists_unbalanced_pairs(sampler, found.unbalanced_pairs)
    and has_true_routes(
      graph,
      found.best_cost,
      found.islands,
      found.unreachable,
      found.dead_ends,
      found.traps,
      found.is_connected(),
      found.unnecessary_kinds,
      found.removable_together,
    )
    and found.keeps_target == crowd.is_target_kept(sampler)
    and (found.period is not none) == harm.is_connected(graph)
    and (if found.period is some(length) { period.is_period(sampler, length) })
    and found.is_clean() == (has_no_fault and settles)
}

// What both audits prove of their groups, their traps and the kinds that can be removed.
spec fn has_true_routes(
  graph: MoveGraph,
  best_cost: Int,
  islands: [Group],
  unreachable: [Group],
  dead_ends: [Group],
  traps: [Group],
  is_connected: Bool,
  unnecessary_kinds: [Text],
  removable_together: [Text],
) -> Bool {
  landscape.is_best_cost(graph, best_cost)
    and landscape.lists_islands(graph, islands)
    and landscape.lists_unreachable(graph, unreachable)
    and landscape.lists_dead_ends(graph, dead_ends)
    and landscape.lists_traps(graph, traps)
    and (every trap in traps { harm.is_real_trap(graph, trap) })
    and harm.misses_no_trap(graph, traps)
    and is_connected == harm.is_connected(graph)
    and removal.lists_unnecessary(graph, unnecessary_kinds)
    and removal.are_removable_together(graph, removable_together)
}
