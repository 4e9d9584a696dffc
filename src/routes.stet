// Answers many questions of the form "can this state reach that one?" at once.
//
// A search for each would be too slow. So states that can all reach each other are first merged
// into one hub, which answers most questions in linear time. The rest take a pass over the graph
// for every 64 states.

import graph { Graph }

// A state, and one that it leads to.
pub type Step = (Int, Int)

// Whether `steps` give each of the `trips` a route from its first state to its second.
pub fn has_routes(state_count: Size, steps: [Step], trips: [Step]) -> Bool {
  forward = graph_of(state_count, steps)
  backward = graph_of(state_count, steps.map(((from, to)) => (to, from)))

  // A component is numbered after all those that it leads to. So if the searches start in that
  // order, or going backward in the opposite one, each stays in its own component.
  components = forward.strongly_connected_components()
  hubs = List.filled_by(components.count, component => Int(components.members(component)[0]))
  hub_before = first_finders(forward, hubs)
  hub_after = first_finders(backward, hubs.reversed())

  var links = between_hubs(steps, hub_before, hub_after)
  links.sort_by_int(((from, _)) => components.labels[from])
  has_one_way_routes(state_count, links, between_hubs(trips, hub_after, hub_before))
}

fn graph_of(state_count: Size, steps: [Step]) -> Graph {
  Graph.from_edges(state_count, steps) else panic("there are at most 2^30 states and moves")
}

// Searches from each start in turn, and returns the start that first found each state. A state that
// none of them found stands for itself.
fn first_finders(edges: Graph, starts: [Int]) -> List<Int> {
  var finders = List.filled_by(edges.node_count, state => state)
  var is_found = List.filled(edges.node_count, false), pending = List<Int>()
  for start in starts {
    is_found[start] = true
    pending.push(start)
    while pending.pop() is some(state) {
      for next in edges.successors(state) {
        if is_found[next] { continue }
        is_found[next] = true
        finders[next] = start
        pending.push(next)
      }
    }
  }

  finders
}

// Moves each step's ends to their hubs, and leaves out those that then go nowhere.
fn between_hubs(steps: [Step], from_hubs: [Int], to_hubs: [Int]) -> List<Step> {
  var moved = List<Step>()
  for (from, to) in steps {
    if from_hubs[from] != to_hubs[to] { moved.push((from_hubs[from], to_hubs[to])) }
  }

  moved
}

// The same question as `has_routes`, where each link comes after all the links that it leads to.
fn has_one_way_routes(state_count: Size, links: [Step], take trips: List<Step>) -> Bool {
  trips.sort_by_int(((_, to)) => to)
  var done: Size = 0
  while done < trips.size {
    first_goal = trips[done].1
    goals = goals_reached(state_count, links, first_goal)
    while trips.get(done) is some((from, to)) and 0 <= to - first_goal < 64 {
      if (goals[from] >> (to - first_goal)) & 1 == 0 { return false }
      done += 1
    }
  }

  true
}

// Returns a word for each state, whose bit n is set if it can reach the state `first_goal + n`.
fn goals_reached(state_count: Size, links: [Step], first_goal: Int) -> List<u64> {
  var goals = List.filled(state_count, u64(0))
  for bit in 0..min(64, state_count - first_goal) { goals[first_goal + bit] = u64(1) << bit }
  for (from, to) in links { goals[from] |= goals[to] }
  goals
}
