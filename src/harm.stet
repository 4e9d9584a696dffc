// What a user relies on when they read a verdict or a list of traps, put in their own terms. Only
// claims use this.

part harm_proof

import ./costs { WrongCost, is_wrong, lists_wrong_costs }
import ./input { StrayMove }
import ./kinds { KindSummary, are_summaries, is_blamed }
import ./landscape {
  Group, costs_never_rise, is_best_cost, is_listed, lists_dead_ends, lists_islands, lists_traps,
  has_state,
}
import ./lists { has_repeat }
import ./move_graph { MoveGraph }
import ./proposals {
  MissingReversal, UnevenPair, is_one_way, lists_missing_reversals, lists_uneven_pairs,
}
import ./reach {
  Way, are_mutual, can_enter, can_leave, can_reach, has_step, reaches_by_move, stays_among,
}
import ./report { Report }

pub spec fn is_connected(graph: MoveGraph) -> Bool {
  every start in 0..graph.nodes.size {
    every end in 0..graph.nodes.size { can_reach(graph, :any_move, start, end) }
  }
}

// Whether there's no wrong cost, missing reversal or uneven pair, so that an empty list has them
// all.
pub spec fn has_sound_moves(graph: MoveGraph) -> Bool {
  opaque

  lists_wrong_costs(graph, [])
    and lists_missing_reversals(graph, [])
    and lists_uneven_pairs(graph, [])
}

// Whether a kind has a wrong cost, a missing reversal or a part in an uneven pair.
pub spec fn is_unsound(graph: MoveGraph, kind: Int) -> Bool {
  has_wrong_cost(graph, kind) or has_one_way_move(graph, kind) or is_blamed(graph, kind)
}

spec fn has_wrong_cost(graph: MoveGraph, kind: Int) -> Bool {
  any from, node in graph.nodes {
    any index, edge in node.edges { edge.kind == kind and is_wrong(graph, from, index) }
  }
}

spec fn has_one_way_move(graph: MoveGraph, kind: Int) -> Bool {
  any from, node in graph.nodes {
    any index, edge in node.edges { edge.kind == kind and is_one_way(graph, from, index) }
  }
}

// Whether `kinds` has every kind, and calls just those faulty that are unsound or stray.
pub spec fn blames_rightly<State>(
  graph: MoveGraph,
  kinds: [KindSummary],
  strays: [StrayMove<State>],
) -> Bool {
  kinds.size == graph.kinds.size and every at, kind in kinds {
    kind.name == graph.kinds[at]
      and kind.is_faulty() == (is_unsound(graph, at) or strays.any(move => move.kind == kind.name))
  }
}

// What excusing does to a report. `audit` claims all that this requires.
pub proof fn excuses_only_what_is_named(graph: MoveGraph, found: Report<Int>, names: [Str]) {
  require blames_rightly(graph, found.kinds, found.stray_moves),
    found.is_connected() == is_connected(graph)

  // It changes no finding or count.
  claim identical(found.excusing(names).report, found)

  // With nothing excused, just the kinds that are unsound or stray are called faulty.
  claim every name: Text {
    found.faulty_kinds().has(name) == any at, kind in graph.kinds {
      kind == name and (is_unsound(graph, at) or found.stray_moves.any(move => move.kind == name))
    }
  }

  // A kind that's named is never called faulty, and any other is exactly if it was before.
  claim every name: Text {
    found.excusing(names).faulty_kinds().has(name)
      == (found.faulty_kinds().has(name) and not names.has(name))
  }

  // No other kind's fault is hidden, and nor is a stray move or a state that's cut off.
  claim found.excusing(names).is_clean()
    == (found.stray_moves.is_empty()
      and is_connected(graph)
      and every at, kind in graph.kinds { names.has(kind) or not is_unsound(graph, at) })
}

// Whether a trap's states all have its cost, which isn't the best, and every move out goes uphill.
pub spec fn is_real_trap(graph: MoveGraph, trap: Group) -> Bool {
  (any node in graph.nodes { node.cost < trap.best_cost }) and every state in trap.states {
    state < graph.nodes.size
      and graph.nodes[state].cost == trap.best_cost
      and every edge in graph.nodes[state].edges {
        if edge.to is some(to) { trap.states.has(to) or graph.nodes[to].cost > trap.best_cost }
      }
  }
}

// Whether a search can get from any start to a best state or into one of `traps`, without going
// uphill.
pub spec fn misses_no_trap(graph: MoveGraph, traps: [Group]) -> Bool {
  every start in 0..graph.nodes.size {
    any end in 0..graph.nodes.size {
      can_reach(graph, :never_uphill, start, end)
        and (is_best_cost(graph, graph.nodes[end].cost) or is_listed(traps, end))
    }
  }
}
