// Answers many questions of the form "can this state reach that one?" at once.
//
// A search for each would be too slow. So states that can all reach each other are first merged
// into one circle, which answers most questions in linear time. Of the rest, those that have a
// route through a busy circle are answered together, and those that have a short route by a short
// search. The others take a pass over the graph for every 64 circles.

part routes_proof

import graph { Graph }

import ./busy
import ./circles { Circles, are_circles, circles_of, graph_of }
import ./passes { are_in_order, has_bit, words_of }
import ./steps { Step, are_within, reaches, reaches_all, stays_inside }

// Whether `steps` give each of the `trips` a route from its first state to its second.
pub fn has_routes(state_count: Size, steps: [Step], trips: [Step]) -> Bool {
  claim result == reaches_all(steps, trips)

  circles = circles_of(state_count, steps)
  var links = between_circles(steps, circles.labels)
  links.sort_by_int(((from, _)) => from)
  circle_trips = between_circles(trips, circles.labels)
  prove every trip in trips {
    reaches(steps, trip.0, trip.1) == reaches(links, circles.labels[trip.0], circles.labels[trip.1])
  } by {
    merging_keeps_routes(steps, circles, links, trip.0, trip.1)
  }

  has_one_way_routes(circles.count, links, circle_trips)
}

// Moves each step's ends to their circles, and leaves out those that then go nowhere.
fn between_circles(steps: [Step], labels: [Size]) -> List<Step> {
  claim are_merged(steps, labels, result)

  var merged = List<Step>()
  for (from, to) in steps {
    if labels[from] != labels[to] { merged.push((labels[from], labels[to])) }
  }

  merged
}

// The same question as `has_routes`, where each link comes after all the links that it leads to.
fn has_one_way_routes(circle_count: Size, links: [Step], trips: [Step]) -> Bool {
  proved require are_in_order(links),
    are_within(links, circle_count),
    are_within(trips, circle_count)
  claim result == reaches_all(links, trips)

  // The trips that are left have no route through a busy circle, so the searches can stop at one.
  is_busy = busy.find_busy(circle_count, links)
  by_goal = busy.other_trips(links, is_busy, trips).sorted_by(((_, to)) => to)
  sources = graph_of(
    circle_count,
    links.filter(((_, to)) => not is_busy[to]).map(((from, to)) => (to, from)),
  )
  var known_goals = List.filled_by(circle_count, circle => circle), done: Size = 0
  while done < by_goal.size {
    invariant done <= by_goal.size and reaches_all(links, by_goal[..done])

    done += count_short_trips(links, sources, by_goal[done..], edit known_goals)
    (_, first_goal) = by_goal.get(done) else break
    goals = List.filled_by(min(64, circle_count - first_goal), bit => first_goal + bit)
    words = words_of(circle_count, links, goals, :ahead)
    while by_goal.get(done) is some((from, to)) and 0 <= to - first_goal < 64 {
      prove goals[to - first_goal] == to
      if not has_bit(words[from], to - first_goal) { return false }
      done += 1
    }
  }

  true
}

// Searches back from each trip's goal, nearest circles first, and returns how many of the trips
// have been given a route by the time that one hasn't. `sources` has the circles that link to each
// circle, and `known_goals` has a goal that each circle was found to reach.
fn count_short_trips(
  links: [Step],
  sources: Graph,
  trips: [Step],
  edit known_goals: List<Int>,
) -> Size {
  proved require are_sources(links, sources), are_known_goals(links, known_goals)
  claim result <= trips.size and reaches_all(links, trips[..result])
  claim are_known_goals(links, known_goals)

  // A search gives up once it has cost as much as its goal's share of a pass. That answers for 64
  // goals, and follows a link about four times as fast.
  share = (sources.node_count + links.size) / (64 * 4)
  var queue = List<Int>(), next: Size = 0, steps_left = 0
  for at, (from, goal) in trips {
    if queue.first() != goal {
      queue = [goal]
      next = 0
      steps_left = share
    }

    while known_goals[from] != goal {
      invariant are_known_goals(links, known_goals) and queue.first() == goal
      invariant every circle in queue { reaches(links, circle, goal) }
      decreases steps_left + queue.size - next

      circle = queue.get(next) else return at
      next += 1
      steps_left -= sources.successors(circle).size
      if steps_left < 0 { return at }
      for source in sources.successors(circle) {
        if known_goals[source] != goal {
          known_goals[source] = goal
          queue.push(source)
        }
      }
    }
  }

  trips.size
}
