// Finds the routes that go through hubs, which are the states that have very many links. A search
// for each route would follow all of a hub's links again, where two passes can serve 64 hubs.

part hubs_proof

import ./steps { Step, reaches }

// A flag for each state, which is set if it's a hub.
pub fn find_hubs(state_count: Size, links: [Step]) -> List<Bool> {
  var link_counts = List.filled(state_count, 0)
  for (from, to) in links {
    link_counts[from] += 1
    link_counts[to] += 1
  }

  // A lower limit makes for more passes, and a higher one for longer searches. With this one, the
  // number of hubs and the links of any other state both grow as the root of the number of links.
  limit = links.size.isqrt() / 2
  link_counts.map(count => count > limit)
}

// The `trips` that have no route through a hub. Each link comes after all those that it leads to.
pub fn other_trips(links: [Step], is_hub: [Bool], trips: [Step]) -> List<Step> {
  claim every trip in result { trips.has(trip) }
  claim every trip in trips { result.has(trip) or reaches(links, trip.0, trip.1) }

  hubs = List.filled_by(is_hub.size, state => state).filter(state => is_hub[state])
  var others = copy trips
  for batch in hubs.chunks(64) {
    if others.is_empty() { break }
    (ahead, behind) = hubs_around(is_hub.size, links, batch)
    others.retain(((from, to)) => ahead[from] & behind[to] == 0)
  }

  others
}

// Returns two words for each state. Bit n of the first is set if it reaches `hubs[n]`, and of the
// second if it's reached from there.
fn hubs_around(state_count: Size, links: [Step], hubs: [Int]) -> (List<u64>, List<u64>) {
  claim are_routes(links, result.0, result.1)

  var ahead = List.filled(state_count, u64(0))
  for bit, hub in hubs {
    invariant every state, word in ahead {
      word == 0
        or any earlier in 0..min(bit, 64) { hubs[earlier] == state and word == u64(1) << earlier }
    }

    ahead[hub] = u64(1) << bit
  }

  var behind = copy ahead
  for (from, to) in links {
    invariant are_routes(links, ahead, behind)

    (had, gained) = (ahead[from], ahead[to])
    proof gaining_ahead(links, behind, from, to, had, gained)
    ahead[from] = had | gained
  }

  for (from, to) in reverse links {
    // This is the same pass, the other way round.
    invariant are_routes(links, ahead, behind)

    (had, gained) = (behind[to], behind[from])
    proof gaining_behind(links, ahead, from, to, had, gained)
    behind[to] = had | gained
  }

  (ahead, behind)
}
