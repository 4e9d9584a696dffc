// Finds the groups of states that a search can't get into or out of.

import graph { Graph }

import ./move_graph { MoveGraph }

// Some states, in ascending order, and the lowest of their costs.
pub data Group { states: List<Size>, best_cost: Int }

// The groups that have no move between them in either direction.
pub fn islands(moves: MoveGraph) -> List<Group> {
  groups_of(moves, all_steps(moves).connected_components().to_lists())
}

// The groups that a search can leave, but is only ever in if it starts there.
pub fn unreachable(moves: MoveGraph) -> List<Group> {
  groups_where(moves, all_steps(moves), doors => doors.has_exit and not doors.has_entry)
}

// The groups that a search can enter, but never leave.
pub fn dead_ends(moves: MoveGraph) -> List<Group> {
  groups_where(moves, all_steps(moves), doors => doors.has_entry and not doors.has_exit)
}

// The groups of equal cost that a search can't leave without going uphill, apart from those that
// have the best cost of all. A plateau that leads down somewhere isn't a trap.
pub fn traps(moves: MoveGraph) -> List<Group> {
  best = best_cost(moves)
  never_uphill = steps_where(moves, (before, after) => after <= before)
  groups_where(moves, never_uphill, doors => not doors.has_exit)
    .filter(group => group.best_cost > best)
}

pub fn best_cost(moves: MoveGraph) -> Int {
  moves.nodes.map(node => node.cost).min() else panic("an audit has at least one state")
}

fn all_steps(moves: MoveGraph) -> Graph { steps_where(moves, (_, _) => true) }

// The graph of the moves that pass `keep`, which is given the costs before and after.
fn steps_where(moves: MoveGraph, keep: fn(Int, Int) -> Bool) -> Graph {
  Graph.of(moves.nodes, (edit steps, node) => {
    for edge in node.edges {
      if edge.to is some(to) and keep(node.cost, moves.nodes[to].cost) { steps.add(to) }
    }
  })
}

// Whether any step leads into a group from outside it, and whether any leads out.
data Doors { has_entry: Bool = false, has_exit: Bool = false }

// Splits the states into the largest groups whose members can all reach each other by `steps`, and
// returns those that pass `keep`.
fn groups_where(moves: MoveGraph, steps: Graph, keep: fn(Doors) -> Bool) -> List<Group> {
  components = steps.strongly_connected_components()
  var doors = List.filled(components.count, Doors {})
  for from, source in components.labels {
    for to in steps.successors(from) {
      target = components.labels[to]
      if source != target {
        doors[source].has_exit = true
        doors[target].has_entry = true
      }
    }
  }

  var kept = List<List<Int>>()
  for component, members in components.to_lists() {
    if keep(doors[component]) { kept.push(members) }
  }

  groups_of(moves, kept)
}

// Returns the groups in the order of their first states.
fn groups_of(moves: MoveGraph, members: [List<Int>]) -> List<Group> {
  var groups = members.map(states => group_of(moves, states))
  groups.sort_by(group => group.states[0])
  groups
}

fn group_of(moves: MoveGraph, members: [Int]) -> Group {
  states = members.sorted().map(state => Size(state))
  lowest = states.map(state => moves.nodes[state].cost).min() else panic("no group is empty")
  Group { states, best_cost: lowest }
}
