// What it means for one state of a move graph to reach another. Only claims use this.

import ./move_graph { MoveGraph }
import ./steps { Step, reaches }

// The moves that a route may take.
pub spec type Way = any_move | never_uphill | either_direction | without([Text])

// Whether some moves lead from `start` to `end`, one after another. That's so exactly if `end` is
// in every group that has `start` in it and that none of those moves leaves.
pub spec fn can_reach(graph: MoveGraph, way: Way, start: Int, end: Int) -> Bool {
  opaque

  every group: SpecSet<Int> {
    if has_no_exit(graph, way, group) and group.has(start) { group.has(end) }
  }
}

pub spec fn are_mutual(graph: MoveGraph, way: Way, a: Int, b: Int) -> Bool {
  can_reach(graph, way, a, b) and can_reach(graph, way, b, a)
}

// Whether `state` reaches one that has no route back.
pub spec fn can_leave(graph: MoveGraph, way: Way, state: Int) -> Bool {
  any other in 0..graph.nodes.size {
    can_reach(graph, way, state, other) and not can_reach(graph, way, other, state)
  }
}

// Whether `state` is reached from one that it has no route to.
pub spec fn can_enter(graph: MoveGraph, way: Way, state: Int) -> Bool {
  any other in 0..graph.nodes.size {
    can_reach(graph, way, other, state) and not can_reach(graph, way, state, other)
  }
}

spec fn has_no_exit(graph: MoveGraph, way: Way, group: SpecSet<Int>) -> Bool {
  every from in 0..graph.nodes.size {
    every to in 0..graph.nodes.size {
      if group.has(from) and has_step(graph, way, from, to) { group.has(to) }
    }
  }
}

pub spec fn has_step(graph: MoveGraph, way: Way, from: Int, to: Int) -> Bool {
  0 <= from < graph.nodes.size and 0 <= to < graph.nodes.size and match way {
    :any_move => has_move(graph, from, to)
    :never_uphill => has_move(graph, from, to) and graph.nodes[to].cost <= graph.nodes[from].cost
    :either_direction => has_move(graph, from, to) or has_move(graph, to, from)
    :without(kinds) => any edge in graph.nodes[from].edges {
      edge.to is some(end) and end == to and not kinds.has(graph.kinds[edge.kind])
    }
  }
}

spec fn has_move(graph: MoveGraph, from: Int, to: Int) -> Bool {
  0 <= from < graph.nodes.size
    and any edge in graph.nodes[from].edges { edge.to is some(end) and end == to }
}

// Whether `steps` are just those that `way` allows.
pub spec fn are_steps_of(graph: MoveGraph, way: Way, steps: [Step]) -> Bool {
  (every step in steps { has_step(graph, way, step.0, step.1) })
    and every from in 0..graph.nodes.size {
      every to in 0..graph.nodes.size {
        if has_step(graph, way, from, to) { steps.has((from, to)) }
      }
    }
}

pub spec fn has_same_routes(graph: MoveGraph, way: Way, steps: [Step]) -> Bool {
  every start in 0..graph.nodes.size {
    every end in 0..graph.nodes.size {
      can_reach(graph, way, start, end) == reaches(steps, start, end)
    }
  }
}

pub proof fn reaches_by_move(graph: MoveGraph, way: Way, from: Int, to: Int) {
  require has_step(graph, way, from, to)
  claim can_reach(graph, way, from, to)
}

// If no move leaves the states that are flagged, no route does.
pub proof fn stays_among(graph: MoveGraph, way: Way, is_inside: [Bool], start: Int, end: Int) {
  require is_inside.size == graph.nodes.size, 0 <= start < is_inside.size, is_inside[start]
  require every from in 0..is_inside.size {
    every to in 0..is_inside.size {
      if is_inside[from] and has_step(graph, way, from, to) { is_inside[to] }
    }
  }

  require can_reach(graph, way, start, end)
  claim 0 <= end < is_inside.size and is_inside[end]

  group = SpecSet.of(range_list(0, is_inside.size).filter(state => is_inside[state]))
  prove every state in 0..is_inside.size { group.has(state) == is_inside[state] }
  prove has_no_exit(graph, way, group)
}
