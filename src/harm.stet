// What a user relies on when they read a verdict or a list of traps, put in their own terms. Only
// claims use this.

part harm_proof

import ./costs { WrongCost, lists_wrong_costs }
import ./landscape {
  Group, costs_never_rise, is_best_cost, is_listed, lists_dead_ends, lists_islands, lists_traps,
  has_state,
}
import ./move_graph { MoveGraph }
import ./proposals { MissingReversal, UnevenPair, lists_missing_reversals, lists_uneven_pairs }
import ./reach {
  Way, are_mutual, can_enter, can_leave, can_reach, has_step, reaches_by_move, stays_among,
}

pub spec fn is_connected(graph: MoveGraph) -> Bool {
  every start in 0..graph.nodes.size {
    every end in 0..graph.nodes.size { can_reach(graph, :any_move, start, end) }
  }
}

// Whether there's no wrong cost, missing reversal or uneven pair, so that an empty list has them
// all.
pub spec fn has_sound_moves(graph: MoveGraph) -> Bool {
  opaque

  lists_wrong_costs(graph, [])
    and lists_missing_reversals(graph, [])
    and lists_uneven_pairs(graph, [])
}

// Whether a trap's states all have its cost, which isn't the best, and every move out goes uphill.
pub spec fn is_real_trap(graph: MoveGraph, trap: Group) -> Bool {
  (any node in graph.nodes { node.cost < trap.best_cost }) and every state in trap.states {
    state < graph.nodes.size
      and graph.nodes[state].cost == trap.best_cost
      and every edge in graph.nodes[state].edges {
        if edge.to is some(to) { trap.states.has(to) or graph.nodes[to].cost > trap.best_cost }
      }
  }
}

// Whether a search can get from any start to a best state or into one of `traps`, without going
// uphill.
pub spec fn misses_no_trap(graph: MoveGraph, traps: [Group]) -> Bool {
  every start in 0..graph.nodes.size {
    any end in 0..graph.nodes.size {
      can_reach(graph, :never_uphill, start, end)
        and (is_best_cost(graph, graph.nodes[end].cost) or is_listed(traps, end))
    }
  }
}
