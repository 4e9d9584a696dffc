// What holds throughout the short searches.

part of short_routes

spec fn are_sources(links: [Step], sources: Graph) -> Bool {
  every to in 0..sources.node_count {
    every from in sources.successors(to) { links.has((Int(from), to)) }
  }
}

spec fn are_known_goals(links: [Step], goals: [Int]) -> Bool {
  every circle, goal in goals { reaches(links, circle, goal) }
}
