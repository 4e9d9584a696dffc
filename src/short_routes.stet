// Finds short routes, by searching back from each goal, nearest circles first.

part short_routes_proof

import graph { Graph }

import ./circles { graph_of }
import ./steps { Step, reaches, reaches_all }

// `sources` has the circles that link to each circle, and `known_goals` has a goal that each circle
// was found to reach. The search from one goal follows at most `max_steps` links.
pub type ShortSearch {
  pub readonly links: ProofOnly<List<Step>>,
  sources: Graph,
  known_goals: List<Int>,
  max_steps: Int,
}
  claim are_sources(@links, @sources)
  claim are_known_goals(@links, @known_goals)

// The searches stop at a busy circle, since the routes through those are found another way.
pub fn ShortSearch.new(links: [Step], is_busy: [Bool]) -> ShortSearch {
  claim result.links == links

  links_back = links.filter(((_, to)) => not is_busy[to]).map(((from, to)) => (to, from))
  ShortSearch {
    links: proof_only(links),
    sources: graph_of(is_busy.size, links_back),
    known_goals: List.filled_by(is_busy.size, circle => circle),
    // A search gives up once it has cost as much as its goal's share of a pass. That answers for 64
    // goals, and follows a link about four times as fast.
    max_steps: (is_busy.size + links.size) / (64 * 4),
  }
}

// Returns the trips from the first one that it finds no route for. That one may still have a route.
pub fn ShortSearch.skip_short_trips(edit self, trips: [Step]) -> [Step] {
  claim @links == old @links and every trip in result { trips.has(trip) }
  claim reaches_all(@links, result) == reaches_all(@links, trips)

  var queue = List<Int>(), next: Size = 0, steps_left = 0
  for at, (from, goal) in trips {
    if queue.first() != goal {
      queue = [goal]
      next = 0
      steps_left = @max_steps
    }

    while @known_goals[from] != goal {
      invariant every circle in queue { reaches(@links, circle, goal) }
      decreases steps_left + queue.size - next

      circle = queue.get(next) else return trips[at..]
      next += 1
      steps_left -= @sources.successors(circle).size
      if steps_left < 0 { return trips[at..] }
      for source in @sources.successors(circle) {
        if @known_goals[source] != goal {
          @known_goals[source] = goal
          queue.push(source)
        }
      }
    }
  }

  trips[trips.size..]
}
