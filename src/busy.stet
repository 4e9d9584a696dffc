// Finds the routes that go through busy circles, which are those that have very many links. A
// search for each route would follow all those links again, where two passes can serve 64 circles.

part busy_proof

import ./passes { are_true_words, has_bit, is_true_word, words_of }
import ./steps { Step, reaches }

// A flag for each circle, which is set if it's busy.
pub fn find_busy(circle_count: Size, links: [Step]) -> List<Bool> {
  var link_counts = List.filled(circle_count, 0)
  for (from, to) in links {
    link_counts[from] += 1
    link_counts[to] += 1
  }

  // A lower limit makes for more passes, and a higher one for longer searches. With this one, the
  // number of busy circles and the links of any other both grow as the root of the number of links.
  limit = links.size.isqrt() / 2
  link_counts.map(count => count > limit)
}

// The `trips` that have no route through a busy circle. Each link comes after all those that it
// leads to.
pub fn other_trips(links: [Step], is_busy: [Bool], trips: [Step]) -> List<Step> {
  claim every trip in result { trips.has(trip) }
  claim every trip in trips { result.has(trip) or reaches(links, trip.0, trip.1) }

  busy = List.filled_by(is_busy.size, circle => circle).filter(circle => is_busy[circle])
  var others = copy trips
  for batch in busy.chunks(64) {
    if others.is_empty() { break }
    ahead = words_of(is_busy.size, links, batch, :ahead)
    behind = words_of(is_busy.size, links, batch, :behind)
    proof shared_bits_are_routes(links, batch, ahead, behind)
    others.retain(((from, to)) => ahead[from] & behind[to] == 0)
  }

  others
}
