// Why `has_routes` never finds a route that isn't there. Nothing here relies on the components, or
// on the order of the links, so a mistake in those could only make it miss one.

part of routes

// ## The searches from the hubs

spec fn has_only(edges: Graph, steps: [Step]) -> Bool {
  every from in 0..edges.node_count {
    every to in edges.successors(from) { steps.has((from, Int(to))) }
  }
}

// Like `reaches`. It also covers the states outside a group, since no backward edge leaves those.
spec fn leads(edges: Graph, start: Int, end: Int) -> Bool {
  every group: SpecSet<Int> {
    every side: Bool {
      if stays_on(edges, group, side) and group.has(start) == side { group.has(end) == side }
    }
  }
}

spec fn stays_on(edges: Graph, group: SpecSet<Int>, side: Bool) -> Bool {
  every from in 0..edges.node_count {
    every to in edges.successors(from) {
      if group.has(from) == side { group.has(Int(to)) == side }
    }
  }
}

spec fn are_finders(edges: Graph, finders: [Int]) -> Bool {
  every state, finder in finders { leads(edges, finder, state) }
}

proof fn leads_on(edges: Graph, start: Int, state: Size, next: u32) {
  require leads(edges, start, state), state < edges.node_count, edges.successors(state).has(next)
  claim leads(edges, start, next)
}

proof fn found_backward(edges: Graph, steps: [Step], hub: Int, state: Int) {
  require has_only(edges, steps.map(step => (step.1, step.0))), leads(edges, hub, state)
  claim reaches(steps, state, hub)
}

// ## Routes between hubs

spec fn is_moved(step: Step, from_hubs: [Int], to_hubs: [Int], link: Step) -> Bool {
  0 <= step.0 < from_hubs.size
    and 0 <= step.1 < to_hubs.size
    and link.0 == from_hubs[step.0]
    and link.1 == to_hubs[step.1]
}

spec fn are_moved(steps: [Step], from_hubs: [Int], to_hubs: [Int], links: [Step]) -> Bool {
  (every link in links {
    any step in steps { is_moved(step, from_hubs, to_hubs, link) }
  })
    and every step in steps {
      0 <= step.0 < from_hubs.size
        and 0 <= step.1 < to_hubs.size
        and (from_hubs[step.0] == to_hubs[step.1]
          or links.has((from_hubs[step.0], to_hubs[step.1])))
    }
}

proof fn routes_of_routes(steps: [Step], links: [Step], trips: [Step]) {
  require reaches_all(steps, links), reaches_all(links, trips)
  claim reaches_all(steps, trips)
}

// ## The words of goals

spec fn is_true_word(links: [Step], first_goal: Int, state: Int, word: u64) -> Bool {
  every bit in 0..64 {
    if has_bit(word, bit) { reaches(links, state, first_goal + bit) }
  }
}

spec fn are_goals_reached(links: [Step], first_goal: Int, goals: [u64]) -> Bool {
  every state, word in goals { is_true_word(links, first_goal, state, word) }
}

proof fn inherited_bits(links: [Step], first_goal: Int, from: Int, to: Int, had: u64, gained: u64) {
  require links.has((from, to))
  require is_true_word(links, first_goal, from, had), is_true_word(links, first_goal, to, gained)
  claim is_true_word(links, first_goal, from, had | gained)
}
