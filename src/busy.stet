// Finds the routes that go through busy circles, which are those that have very many links. A
// search for each route would follow all those links again, where two passes can serve 64 circles.

part busy_proof

import ./steps { Step, reaches }

// A flag for each circle, which is set if it's busy.
pub fn find_busy(circle_count: Size, links: [Step]) -> List<Bool> {
  var link_counts = List.filled(circle_count, 0)
  for (from, to) in links {
    link_counts[from] += 1
    link_counts[to] += 1
  }

  // A lower limit makes for more passes, and a higher one for longer searches. With this one, the
  // number of busy circles and the links of any other both grow as the root of the number of links.
  limit = links.size.isqrt() / 2
  link_counts.map(count => count > limit)
}

// The `trips` that have no route through a busy circle. Each link comes after all those that it
// leads to.
pub fn other_trips(links: [Step], is_busy: [Bool], trips: [Step]) -> List<Step> {
  claim every trip in result { trips.has(trip) }
  claim every trip in trips { result.has(trip) or reaches(links, trip.0, trip.1) }

  busy = List.filled_by(is_busy.size, circle => circle).filter(circle => is_busy[circle])
  var others = copy trips
  for batch in busy.chunks(64) {
    if others.is_empty() { break }
    (ahead, behind) = busy_around(is_busy.size, links, batch)
    others.retain(((from, to)) => ahead[from] & behind[to] == 0)
  }

  others
}

// Returns two words for each circle. Bit n of the first is set if it reaches `busy[n]`, and of the
// second if it's reached from there.
fn busy_around(circle_count: Size, links: [Step], busy: [Int]) -> (List<u64>, List<u64>) {
  claim are_routes(links, result.0, result.1)

  var ahead = List.filled(circle_count, u64(0))
  for bit, circle in busy {
    invariant every circle, word in ahead {
      word == 0
        or any earlier in 0..min(bit, 64) { busy[earlier] == circle and word == u64(1) << earlier }
    }

    ahead[circle] = u64(1) << bit
  }

  var behind = copy ahead
  for (from, to) in links {
    invariant are_routes(links, ahead, behind)

    (had, gained) = (ahead[from], ahead[to])
    proof gaining_ahead(links, behind, from, to, had, gained)
    ahead[from] = had | gained
  }

  for (from, to) in reverse links {
    // This is the same pass, the other way round.
    invariant are_routes(links, ahead, behind)

    (had, gained) = (behind[to], behind[from])
    proof gaining_behind(links, ahead, from, to, had, gained)
    behind[to] = had | gained
  }

  (ahead, behind)
}
