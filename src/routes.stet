// Answers many questions of the form "can this state reach that one?" at once.
//
// A search for each would be too slow. So states that can all reach each other are first merged
// into one hub, which answers most questions in linear time. The rest take a pass over the graph
// for every 64 states.

part routes_proof

import graph { Graph }

import ./steps { Step, reaches, reaches_all }

// Whether `steps` give each of the `trips` a route from its first state to its second.
pub fn has_routes(state_count: Size, steps: [Step], trips: [Step]) -> Bool {
  claim if result { reaches_all(steps, trips) }

  forward = graph_of(state_count, steps)
  backward = graph_of(state_count, flipped(steps))

  // A component is numbered after all those that it leads to. So if the searches start in that
  // order, or going backward in the opposite one, each stays in its own component.
  components = forward.strongly_connected_components()
  hubs = List.filled_by(components.count, component => Int(components.members(component)[0]))
  hub_before = first_finders(forward, hubs)
  hub_after = first_finders(backward, hubs.reversed())

  // A state's two hubs are the same one, but each search proves the route in its own direction.
  prove every state, hub in hub_before { reaches(steps, hub, state) }
  prove every state, hub in hub_after { reaches(steps, state, hub) } by {
    found_backward(backward, steps, hub, state)
  }

  var links = between_hubs(steps, hub_before, hub_after)
  links.sort_by_int(((from, _)) => components.labels[from])
  hub_trips = between_hubs(trips, hub_after, hub_before)
  answer = has_one_way_routes(state_count, links, hub_trips)
  prove if answer { reaches_all(steps, trips) } by { routes_of_routes(steps, links, hub_trips) }

  answer
}

fn graph_of(state_count: Size, steps: [Step]) -> Graph {
  claim has_only(result, steps)

  Graph.from_edges(state_count, steps) else panic("there are at most 2^30 states and moves")
}

fn flipped(steps: [Step]) -> List<Step> { steps.map(((from, to)) => (to, from)) }

// Searches from each start in turn, and returns the start that first found each state. A state that
// none of them found stands for itself.
fn first_finders(edges: Graph, starts: [Int]) -> List<Int> {
  claim are_finders(edges, result)

  var finders = List.filled_by(edges.node_count, state => state)
  var is_found = List.filled(edges.node_count, false), pending = List<Int>()
  for start in starts {
    is_found[start] = true
    pending.push(start)
    while pending.pop() is some(state) {
      invariant are_finders(edges, finders)
      invariant every waiting in pending { leads(edges, start, waiting) }

      for next in edges.successors(state) {
        invariant are_finders(edges, finders)

        if is_found[next] { continue }
        proof leads_on(edges, start, state, next)
        is_found[next] = true
        finders[next] = start
        pending.push(next)
      }
    }
  }

  finders
}

// Moves each step's ends to their hubs, and leaves out those that then go nowhere.
fn between_hubs(steps: [Step], from_hubs: [Int], to_hubs: [Int]) -> List<Step> {
  claim are_moved(steps, from_hubs, to_hubs, result)

  var moved = List<Step>()
  for (from, to) in steps {
    if from_hubs[from] != to_hubs[to] { moved.push((from_hubs[from], to_hubs[to])) }
  }

  moved
}

// The same question as `has_routes`, where each link comes after all the links that it leads to.
fn has_one_way_routes(state_count: Size, links: [Step], trips: [Step]) -> Bool {
  claim if result { reaches_all(links, trips) }

  by_goal = trips.sorted_by(((_, to)) => to)
  var done: Size = 0
  while done < by_goal.size {
    invariant done <= by_goal.size and reaches_all(links, by_goal[..done])

    first_goal = by_goal[done].1
    goals = goals_reached(state_count, links, first_goal)
    while by_goal.get(done) is some((from, to)) and 0 <= to - first_goal < 64 {
      if not has_bit(goals[from], to - first_goal) { return false }
      done += 1
    }
  }

  true
}

// Returns a word for each state, whose bit n is set if it can reach the state `first_goal + n`.
fn goals_reached(state_count: Size, links: [Step], first_goal: Int) -> List<u64> {
  claim are_goals_reached(links, first_goal, result)

  var goals = List.filled(state_count, u64(0))
  for bit in 0..min(64, state_count - first_goal) { goals[first_goal + bit] = u64(1) << bit }

  for (from, to) in links {
    invariant are_goals_reached(links, first_goal, goals)

    had = goals[from]
    gained = goals[to]
    proof inherited_bits(links, first_goal, from, to, had, gained)
    goals[from] = had | gained
  }

  goals
}

fn has_bit(word: u64, bit: Int) -> Bool {
  require 0 <= bit < 64

  (word >> bit) & 1 == 1
}
