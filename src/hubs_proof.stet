// Why two states whose words share a hub have a route between them.

part of hubs

spec fn are_routes(links: [Step], ahead: [u64], behind: [u64]) -> Bool {
  every start, word in ahead { is_true_ahead(links, behind, start, word) }
}

// Whether `start` reaches each state that has one of the hubs in `word` behind it.
spec fn is_true_ahead(links: [Step], behind: [u64], start: Int, word: u64) -> Bool {
  every end, other in behind {
    if word & other != 0 { reaches(links, start, end) }
  }
}

// Whether `end` is reached from each state that has one of the hubs in `word` ahead of it.
spec fn is_true_behind(links: [Step], ahead: [u64], end: Int, word: u64) -> Bool {
  every start, other in ahead {
    if other & word != 0 { reaches(links, start, end) }
  }
}

proof fn gaining_ahead(links: [Step], behind: [u64], from: Int, to: Int, had: u64, gained: u64) {
  require links.has((from, to))
  require is_true_ahead(links, behind, from, had), is_true_ahead(links, behind, to, gained)
  claim is_true_ahead(links, behind, from, had | gained)

  prove every end, word in behind {
    if (had | gained) & word != 0 { reaches(links, from, end) }
  } by {
    shared_bit(had, gained, word)
    if gained & word != 0 { reaches_through(links, from, to, end) }
  }
}

proof fn gaining_behind(links: [Step], ahead: [u64], from: Int, to: Int, had: u64, gained: u64) {
  require links.has((from, to))
  require is_true_behind(links, ahead, to, had), is_true_behind(links, ahead, from, gained)
  claim is_true_behind(links, ahead, to, had | gained)

  prove every start, word in ahead {
    if word & (had | gained) != 0 { reaches(links, start, to) }
  } by {
    shared_bit(had, gained, word)
    if word & gained != 0 { reaches_through(links, start, from, to) }
  }
}

proof fn shared_bit(a: u64, b: u64, word: u64) {
  claim ((a | b) & word != 0) == (a & word != 0 or b & word != 0)
  claim (word & (a | b) != 0) == (word & a != 0 or word & b != 0)
}
