// Why exact findings give a user what they rely on.

part of harm

pub proof fn no_findings(
  graph: MoveGraph,
  wrong: [WrongCost],
  missing: [MissingReversal],
  uneven: [UnevenPair],
) {
  require lists_wrong_costs(graph, wrong),
    lists_missing_reversals(graph, missing),
    lists_uneven_pairs(graph, uneven)
  claim has_sound_moves(graph) == (wrong.size == 0 and missing.size == 0 and uneven.size == 0)
}

pub proof fn counts_show_faults<State>(
  graph: MoveGraph,
  kinds: [KindSummary],
  wrong: [WrongCost],
  strays: [StrayMove<State>],
  missing: [MissingReversal],
) {
  require not has_repeat(graph.kinds),
    lists_wrong_costs(graph, wrong),
    lists_missing_reversals(graph, missing),
    are_summaries(graph, kinds, wrong, strays, missing)
  claim blames_rightly(graph, kinds, strays)

  prove every at, name in graph.kinds {
    wrong.any(move => move.kind == name) == has_wrong_cost(graph, at)
  }

  prove every at, name in graph.kinds {
    missing.any(move => move.kind == name) == has_one_way_move(graph, at)
  }
}

pub proof fn traps_can_be_trusted(graph: MoveGraph, traps: [Group]) {
  require lists_traps(graph, traps)
  claim every trap in traps { is_real_trap(graph, trap) }
  claim misses_no_trap(graph, traps)

  prove every trap in traps { is_real_trap(graph, trap) } by { trap_is_real(graph, traps, trap) }
  prove every start in 0..graph.nodes.size {
    end = end_of_route(graph, :never_uphill, start)
    can_reach(graph, :never_uphill, start, end)
      and (is_best_cost(graph, graph.nodes[end].cost) or is_listed(traps, end))
  }
}

proof fn trap_is_real(graph: MoveGraph, traps: [Group], trap: Group) {
  require lists_traps(graph, traps), traps.has(trap)
  claim is_real_trap(graph, trap)

  first = trap.states[0]
  prove every state in trap.states {
    are_mutual(graph, :never_uphill, first, state) and is_listed(traps, state)
  }

  prove every state in trap.states { graph.nodes[state].cost == graph.nodes[first].cost } by {
    costs_never_rise(graph, first, state)
    costs_never_rise(graph, state, first)
  }

  prove every state in trap.states {
    every to in 0..graph.nodes.size {
      if has_step(graph, :never_uphill, state, to) { has_state(trap.states, to) }
    }
  } by {
    reaches_by_move(graph, :never_uphill, state, to)
  }
}

pub proof fn one_island_without_dead_ends(graph: MoveGraph, islands: [Group], dead_ends: [Group]) {
  require graph.nodes.size > 0, lists_islands(graph, islands), lists_dead_ends(graph, dead_ends)
  claim is_connected(graph) == (islands.size == 1 and dead_ends.size == 0)

  if is_connected(graph) { connected_has_no_flaw(graph, islands, dead_ends) }
  if islands.size == 1 and dead_ends.size == 0 {
    // The circle where some route ends isn't a dead end, so nothing enters it: it's the whole
    // island.
    end = end_of_route(graph, :any_move, 0)
    prove every state in 0..graph.nodes.size {
      are_mutual(graph, :either_direction, islands[0].states[0], state)
    }

    prove every state in 0..graph.nodes.size { are_mutual(graph, :any_move, end, state) } by {
      prove can_reach(graph, :either_direction, end, state)
      doorless_is_island(graph, end, state)
    }
  }
}

proof fn doorless_is_island(graph: MoveGraph, state: Int, other: Int) {
  require 0 <= state < graph.nodes.size,
    not can_enter(graph, :any_move, state),
    not can_leave(graph, :any_move, state)
  require can_reach(graph, :either_direction, state, other)
  claim are_mutual(graph, :any_move, state, other)

  is_inside = range_list(0, graph.nodes.size).map(each => are_mutual(graph, :any_move, state, each))

  stays_among(graph, :either_direction, is_inside, state, other)
}

proof fn connected_has_no_flaw(graph: MoveGraph, islands: [Group], dead_ends: [Group]) {
  require graph.nodes.size > 0,
    lists_islands(graph, islands),
    lists_dead_ends(graph, dead_ends),
    is_connected(graph)
  claim islands.size == 1 and dead_ends.size == 0

  prove every a in 0..graph.nodes.size {
    every b in 0..graph.nodes.size { can_reach(graph, :either_direction, a, b) }
  }
}

// Follows routes that have no way back, until there's none left. Each leaves fewer states to reach.
spec fn end_of_route(graph: MoveGraph, way: Way, start: Int) -> Int {
  require 0 <= start < graph.nodes.size
  decreases count_reached(graph, way, start, graph.nodes.size)
  claim 0 <= result < graph.nodes.size
    and can_reach(graph, way, start, result)
    and not can_leave(graph, way, result)

  prove can_reach(graph, way, start, start)

  states = range_list(0, graph.nodes.size)
  next = states.first_where(
    state => can_reach(graph, way, start, state) and not can_reach(graph, way, state, start)
  ) else return start
  prove every state in states {
    if can_reach(graph, way, next, state) { can_reach(graph, way, start, state) }
  }

  proof reaches_fewer(graph, way, start, next, graph.nodes.size)
  end_of_route(graph, way, next)
}

// How many of the first `count` states `start` reaches.
spec fn count_reached(graph: MoveGraph, way: Way, start: Int, count: Int) -> Int {
  claim result >= 0

  if count <= 0 { return 0 }
  count_reached(graph, way, start, count - 1)
    + if can_reach(graph, way, start, count - 1) { 1 } else { 0 }
}

proof fn reaches_fewer(graph: MoveGraph, way: Way, start: Int, next: Int, count: Int) {
  require 0 <= start < graph.nodes.size, count <= graph.nodes.size
  require can_reach(graph, way, start, next), not can_reach(graph, way, next, start)
  claim count_reached(graph, way, next, count) + (if start < count { 1 } else { 0 })
    <= count_reached(graph, way, start, count)

  if count > 0 { reaches_fewer(graph, way, start, next, count - 1) }
}
