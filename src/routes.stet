// Answers many questions of the form "can this state reach that one?" at once.
//
// A search for each would be too slow. So states that can all reach each other are first merged
// into one circle, which answers most questions in linear time. The steps that are left between
// circles are called links, and the other questions are answered in three ways:
// - all together, if the route goes through a busy circle (busy.stet)
// - by a short search, if the route is short (short_routes.stet)
// - otherwise by a pass over the links for every 64 goals (passes.stet)

part routes_proof

import ./busy
import ./circles { Circles, are_circles, circles_of }
import ./passes { are_in_order, has_bit, words_of }
import ./short_routes { ShortSearch }
import ./steps { Step, are_within, reaches, reaches_all, stays_inside }

// Whether `steps` give each of the `trips` a route from its first state to its second.
pub fn has_routes(state_count: Size, steps: [Step], trips: [Step]) -> Bool {
  claim result == reaches_all(steps, trips)

  circles = circles_of(state_count, steps)
  var links = between_circles(steps, circles.labels)
  links.sort_by_int(((from, _)) => from)
  circle_trips = between_circles(trips, circles.labels)
  prove every trip in trips {
    reaches(steps, trip.0, trip.1) == reaches(links, circles.labels[trip.0], circles.labels[trip.1])
  } by {
    merging_keeps_routes(steps, circles, links, trip.0, trip.1)
  }

  has_one_way_routes(circles.count, links, circle_trips)
}

// Moves each step's ends to their circles, and leaves out those that then go nowhere.
fn between_circles(steps: [Step], labels: [Size]) -> List<Step> {
  claim are_merged(steps, labels, result)

  var merged = List<Step>()
  for (from, to) in steps {
    if labels[from] != labels[to] { merged.push((labels[from], labels[to])) }
  }

  merged
}

// The same question as `has_routes`, where each link comes after all the links that it leads to.
fn has_one_way_routes(circle_count: Size, links: [Step], trips: [Step]) -> Bool {
  proved require are_in_order(links),
    are_within(links, circle_count),
    are_within(trips, circle_count)
  claim result == reaches_all(links, trips)

  is_busy = busy.find_busy(circle_count, links)
  var others = busy.other_trips(links, is_busy, trips)
  others.sort_by_int(((_, to)) => to)
  others.is_empty() or has_other_routes(links, is_busy, others)
}

// The same question, for trips that are sorted by goal and have no route through a busy circle.
//
// Short searches and passes take turns. If all the searches came first, each could run to its limit
// before a pass found that the very first trip has no route.
fn has_other_routes(links: [Step], is_busy: [Bool], trips: [Step]) -> Bool {
  proved require are_in_order(links),
    are_within(links, is_busy.size),
    are_within(trips, is_busy.size)
  claim result == reaches_all(links, trips)

  var search = ShortSearch(links, is_busy), left = trips
  while not left.is_empty() {
    invariant search.links == links and are_within(left, is_busy.size)
    invariant reaches_all(links, left) == reaches_all(links, trips)

    left = search.skip_short_trips(left)
    left = skip_one_pass(is_busy.size, links, left) else return false
  }

  true
}

// Makes one pass for the first trip's goal and the 63 circles after it. Returns the trips that are
// left for other goals, or none if a trip to one of these has no route.
fn skip_one_pass(circle_count: Size, links: [Step], trips: [Step]) -> [Step]? {
  proved require are_in_order(links), are_within(trips, circle_count)
  claim if result is some(left) {
    are_within(left, circle_count) and reaches_all(links, left) == reaches_all(links, trips)
  } else {
    not reaches_all(links, trips)
  }

  (_, first_goal) = trips.first() else return trips
  goals = List.filled_by(min(64, circle_count - first_goal), bit => first_goal + bit)
  words = words_of(circle_count, links, goals, :ahead)
  for at, (from, to) in trips {
    bit = to - first_goal
    if not (0 <= bit < 64) { return trips[at..] }
    if not has_bit(words[from], bit) { return none }
  }

  trips[trips.size..]
}
