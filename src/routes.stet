// Answers many questions of the form "can this state reach that one?" at once.
//
// A search for each would be too slow. So states that can all reach each other are first merged
// into one circle, which answers most questions in linear time. The rest take a pass over the graph
// for every 64 circles.

part routes_proof

import ./circles { Circles, are_circles, circles_of }
import ./steps { Step, are_within, reaches, reaches_all, stays_inside }

// Whether `steps` give each of the `trips` a route from its first state to its second.
pub fn has_routes(state_count: Size, steps: [Step], trips: [Step]) -> Bool {
  claim result == reaches_all(steps, trips)

  circles = circles_of(state_count, steps)
  var links = between_circles(steps, circles.labels)
  links.sort_by_int(((from, _)) => from)
  circle_trips = between_circles(trips, circles.labels)
  prove every trip in trips {
    reaches(steps, trip.0, trip.1) == reaches(links, circles.labels[trip.0], circles.labels[trip.1])
  } by {
    merging_keeps_routes(steps, circles, links, trip.0, trip.1)
  }

  has_one_way_routes(circles.count, links, circle_trips)
}

// Moves each step's ends to their circles, and leaves out those that then go nowhere.
fn between_circles(steps: [Step], labels: [Size]) -> List<Step> {
  claim are_merged(steps, labels, result)

  var merged = List<Step>()
  for (from, to) in steps {
    if labels[from] != labels[to] { merged.push((labels[from], labels[to])) }
  }

  merged
}

// The same question as `has_routes`, where each link comes after all the links that it leads to.
fn has_one_way_routes(state_count: Size, links: [Step], trips: [Step]) -> Bool {
  proved require are_in_order(links), are_within(links, state_count), are_within(trips, state_count)
  claim result == reaches_all(links, trips)

  by_goal = trips.sorted_by(((_, to)) => to)
  var done: Size = 0
  while done < by_goal.size {
    invariant done <= by_goal.size and reaches_all(links, by_goal[..done])

    first_goal = by_goal[done].1
    goals = goals_reached(state_count, links, first_goal)
    while by_goal.get(done) is some((from, to)) and 0 <= to - first_goal < 64 {
      prove if reaches(links, from, to) { has_bit(goals[from], to - first_goal) } by {
        no_goal_is_missed(links, first_goal, goals, from, to - first_goal)
      }

      if not has_bit(goals[from], to - first_goal) { return false }
      done += 1
    }
  }

  true
}

// Returns a word for each state, whose bit n is set if it can reach the state `first_goal + n`.
fn goals_reached(state_count: Size, links: [Step], first_goal: Int) -> List<u64> {
  proved require are_in_order(links), first_goal >= 0
  claim result.size == state_count and are_goals_reached(links, first_goal, result)
  claim reach_themselves(first_goal, result) and are_passed_back(links, result)

  var goals = List.filled(state_count, u64(0))
  for bit in 0..min(64, state_count - first_goal) { goals[first_goal + bit] = u64(1) << bit }

  for (from, to) in links {
    invariant are_goals_reached(links, first_goal, goals)

    // The links from `to` came earlier, so its word is complete.
    had = goals[from]
    gained = goals[to]
    proof inherited_bits(links, first_goal, from, to, had, gained)
    goals[from] = had | gained
  }

  goals
}

fn has_bit(word: u64, bit: Int) -> Bool {
  require 0 <= bit < 64

  (word >> bit) & 1 == 1
}
