// Why two circles whose words share a busy one have a route between them.

part of busy

spec fn are_routes(links: [Step], ahead: [u64], behind: [u64]) -> Bool {
  every start, word in ahead { is_true_ahead(links, behind, start, word) }
}

// Whether `start` reaches each circle that has one of the busy ones in `word` behind it.
spec fn is_true_ahead(links: [Step], behind: [u64], start: Int, word: u64) -> Bool {
  every end, other in behind {
    if word & other != 0 { reaches(links, start, end) }
  }
}

// Whether `end` is reached from each circle that has one of the busy ones in `word` ahead of it.
spec fn is_true_behind(links: [Step], ahead: [u64], end: Int, word: u64) -> Bool {
  every start, other in ahead {
    if other & word != 0 { reaches(links, start, end) }
  }
}

proof fn gaining_ahead(links: [Step], behind: [u64], from: Int, to: Int, had: u64, gained: u64) {
  require links.has((from, to))
  require is_true_ahead(links, behind, from, had), is_true_ahead(links, behind, to, gained)
  claim is_true_ahead(links, behind, from, had | gained)
}

proof fn gaining_behind(links: [Step], ahead: [u64], from: Int, to: Int, had: u64, gained: u64) {
  require links.has((from, to))
  require is_true_behind(links, ahead, to, had), is_true_behind(links, ahead, from, gained)
  claim is_true_behind(links, ahead, to, had | gained)
}
