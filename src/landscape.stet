// Finds the groups of states that a search can't get into or out of.

part landscape_proof

import ./circles { Circles, are_circles, circles_of, labels_never_rise }
import ./move_graph { MoveGraph }
import ./reach {
  Way, are_mutual, are_steps_of, can_enter, can_leave, can_reach, has_same_routes, has_step,
}
import ./steps { Step, reaches, reaches_through, stays_inside }

// Some states, in ascending order, and the lowest of their costs.
pub data Group { states: List<Size>, best_cost: Int }

// Returns the islands, which have no move between them in either direction; the groups that a
// search can leave, but is only ever in if it starts there; and those that it can enter, but never
// leave.
pub fn separate_groups(graph: MoveGraph) -> (List<Group>, List<Group>, List<Group>) {
  claim lists_islands(graph, result.0)
  claim lists_unreachable(graph, result.1) and lists_dead_ends(graph, result.2)

  steps = steps_where(graph, may_climb: true)
  (circles, doors) = survey(graph, steps, proof_only(:any_move))
  is_unreachable = doors.map(each => each.has_exit and not each.has_entry)
  is_dead_end = doors.map(each => each.has_entry and not each.has_exit)
  unreachable = groups_of(graph, circles, is_unreachable, proof_only(:any_move))
  dead_ends = groups_of(graph, circles, is_dead_end, proof_only(:any_move))
  (islands(graph, steps, circles), unreachable, dead_ends)
}

// Whether every state reaches every other, given the groups that `separate_groups` found.
pub fn is_one_circle(all_islands: [Group], dead_ends: [Group]) -> Bool {
  all_islands.size == 1 and dead_ends.is_empty()
}

// Once every step has a way back, each island is one circle. A step inside a circle has one
// already.
fn islands(graph: MoveGraph, take steps: List<Step>, circles: Circles) -> List<Group> {
  proved require are_steps_of(graph, :any_move, steps), are_labels(graph, :any_move, circles)
  claim lists_islands(graph, result)

  ways_back = steps
    .filter(((from, to)) => circles.labels[from] != circles.labels[to])
    .map(((from, to)) => (to, from))
  proof ways_back_suffice(graph, steps, circles, ways_back)
  var both_ways = steps
  both_ways.append(ways_back)
  joined = circles_of(graph.nodes.size, both_ways)
  proof labels_are_true(graph, :either_direction, both_ways, joined)
  groups_of(graph, joined, List.filled(graph.nodes.size, true), proof_only(:either_direction))
}

// The groups of equal cost that a search can't leave without going uphill, apart from those that
// have the best cost of all. A plateau that leads down somewhere isn't a trap.
pub fn traps(graph: MoveGraph) -> List<Group> {
  claim lists_traps(graph, result)

  best = best_cost(graph)
  steps = steps_where(graph, may_climb: false)
  (circles, doors) = survey(graph, steps, proof_only(:never_uphill))
  is_trapped = List.filled_by(
    doors.size,
    state => not doors[state].has_exit and graph.nodes[state].cost > best,
  )

  // No route goes uphill, so the states of a circle have one cost, and are all trapped or all free.
  prove every a in 0..graph.nodes.size {
    every b in 0..graph.nodes.size {
      if can_reach(graph, :never_uphill, a, b) { graph.nodes[b].cost <= graph.nodes[a].cost }
    }
  } by {
    costs_never_rise(graph, a, b)
  }

  groups_of(graph, circles, is_trapped, proof_only(:never_uphill))
}

pub fn best_cost(graph: MoveGraph) -> Int {
  claim is_best_cost(graph, result)

  graph.nodes.map(node => node.cost).min() else panic("an audit has at least one state")
}

fn steps_where(graph: MoveGraph, may_climb: Bool) -> List<Step> {
  spec way = if may_climb { Way.any_move } else { Way.never_uphill }
  claim are_steps_of(graph, way, result)

  var steps = List<Step>()
  for from, node in graph.nodes {
    invariant has_steps_before(graph, way, steps, from)

    for at, edge in node.edges {
      invariant every step in steps { has_step(graph, way, step.0, step.1) }
      invariant every done in node.edges[..at] {
        if done.to is some(to) and has_step(graph, way, from, to) { steps.has((from, Int(to))) }
      }

      if edge.to is some(to) and (may_climb or graph.nodes[to].cost <= node.cost) {
        steps.push((from, to))
      }
    }
  }

  steps
}

// Whether any step leads into a circle from outside it, and whether any leads out.
data Doors { has_entry: Bool = false, has_exit: Bool = false }

// Returns the circles that `steps` make, and for each state the doors of its circle.
fn survey(graph: MoveGraph, steps: [Step], way: ProofOnly<Way>) -> (Circles, List<Doors>) {
  proved require are_steps_of(graph, way, steps)
  claim are_labels(graph, way, result.0) and result.1.size == graph.nodes.size
  claim every state, doors in result.1 {
    doors.has_entry == can_enter(graph, way, state)
      and doors.has_exit == can_leave(graph, way, state)
  }

  claim every a in 0..graph.nodes.size {
    every b in 0..graph.nodes.size {
      if result.0.labels[a] == result.0.labels[b] { result.1[a] == result.1[b] }
    }
  }

  circles = circles_of(graph.nodes.size, steps)
  var doors = List.filled(circles.count, Doors {})
  for at, (from, to) in steps {
    invariant every circle, each in doors {
      each.has_exit == has_exit(steps[..at], circles.labels, circle)
        and each.has_entry == has_entry(steps[..at], circles.labels, circle)
    }

    (source, target) = (circles.labels[from], circles.labels[to])
    if source != target {
      doors[source].has_exit = true
      doors[target].has_entry = true
    }
  }

  proof labels_are_true(graph, way, steps, circles)
  prove every state, label in circles.labels {
    has_exit(steps, circles.labels, label) == can_leave(graph, way, state)
      and has_entry(steps, circles.labels, label) == can_enter(graph, way, state)
  } by {
    exits_are_true(graph, way, steps, circles, state)
    entries_are_true(graph, way, steps, circles, state)
  }

  (circles, circles.labels.map(label => doors[label]))
}

// Gathers the states that are wanted into their circles, in the order of those circles' first
// states.
fn groups_of(
  graph: MoveGraph,
  circles: Circles,
  is_wanted: [Bool],
  way: ProofOnly<Way>,
) -> List<Group> {
  proved require are_labels(graph, way, circles), is_wanted.size == graph.nodes.size
  proved require every a in 0..is_wanted.size {
    every b in 0..is_wanted.size {
      if circles.labels[a] == circles.labels[b] { is_wanted[a] == is_wanted[b] }
    }
  }

  claim are_groups(graph, way, result)
  claim every state in 0..graph.nodes.size { is_listed(result, state) == is_wanted[state] }

  members = members_of(circles, is_wanted)
  var groups = List<Group>()
  for state, label in circles.labels {
    invariant are_groups(graph, way, groups) and every group in groups { group.states[0] < state }
    invariant every other in 0..graph.nodes.size {
      is_listed(groups, other) == (is_wanted[other] and members[circles.labels[other]][0] < state)
    }

    if is_wanted[state] and members[label][0] == state {
      groups.push(group_of(graph, members[label]))
    }
  }

  groups
}

// Each circle's states that are wanted.
fn members_of(circles: Circles, is_wanted: [Bool]) -> List<List<Size>> {
  proved require is_wanted.size == circles.labels.size
  claim result.size == circles.count
    and are_members(circles.labels, is_wanted, result, is_wanted.size)

  var members = List.filled(circles.count, List<Size>())
  for state, label in circles.labels {
    if is_wanted[state] { members[label].push(state) }
  }

  members
}

fn group_of(graph: MoveGraph, states: [Size]) -> Group {
  claim result.states == states and has_best_cost(graph, result)

  lowest = states.map(state => graph.nodes[state].cost).min() else panic("no group is empty")
  Group { states, best_cost: lowest }
}

pub spec fn lists_islands(graph: MoveGraph, found: [Group]) -> Bool {
  are_groups(graph, :either_direction, found)
    and every state in 0..graph.nodes.size { is_listed(found, state) }
}

pub spec fn lists_unreachable(graph: MoveGraph, found: [Group]) -> Bool {
  are_groups(graph, :any_move, found) and every state in 0..graph.nodes.size {
    is_listed(found, state)
      == (can_leave(graph, :any_move, state) and not can_enter(graph, :any_move, state))
  }
}

pub spec fn lists_dead_ends(graph: MoveGraph, found: [Group]) -> Bool {
  are_groups(graph, :any_move, found) and every state in 0..graph.nodes.size {
    is_listed(found, state)
      == (can_enter(graph, :any_move, state) and not can_leave(graph, :any_move, state))
  }
}

pub spec fn lists_traps(graph: MoveGraph, found: [Group]) -> Bool {
  are_groups(graph, :never_uphill, found) and every state, node in graph.nodes {
    is_listed(found, state)
      == (not can_leave(graph, :never_uphill, state) and not is_best_cost(graph, node.cost))
  }
}

pub spec fn is_best_cost(graph: MoveGraph, cost: Int) -> Bool {
  (any node in graph.nodes { node.cost == cost })
    and every node in graph.nodes { node.cost >= cost }
}

pub spec fn is_listed(groups: [Group], state: Int) -> Bool {
  any group in groups { has_state(group.states, state) }
}

pub spec fn has_state(states: [Size], state: Int) -> Bool {
  any member in states { member == state }
}

// Whether these are different circles, in the order of their first states.
spec fn are_groups(graph: MoveGraph, way: Way, groups: [Group]) -> Bool {
  (every group in groups { is_group(graph, way, group) }) and every later in 0..groups.size {
    every earlier in 0..later { groups[earlier].states[0] < groups[later].states[0] }
  }
}

// Whether a group has just the states that its first one reaches and is reached from.
spec fn is_group(graph: MoveGraph, way: Way, group: Group) -> Bool {
  group.states.size > 0
    and is_ascending(group.states)
    and has_best_cost(graph, group)
    and every state in 0..graph.nodes.size {
      has_state(group.states, state) == are_mutual(graph, way, group.states[0], state)
    }
}

spec fn is_ascending(states: [Size]) -> Bool {
  every later in 0..states.size {
    every earlier in 0..later { states[earlier] < states[later] }
  }
}

spec fn has_best_cost(graph: MoveGraph, group: Group) -> Bool {
  (every state in group.states {
    state < graph.nodes.size and graph.nodes[state].cost >= group.best_cost
  }) and any state in group.states { graph.nodes[state].cost == group.best_cost }
}
