// Why `has_routes` never finds a route that isn't there. Nothing here relies on the components, or
// on the order of the links, so a mistake in those could only make it miss one.

part of routes

proof fn chain(steps: [Step], a: Int, b: Int, c: Int) {
  require reaches(steps, a, b), reaches(steps, b, c)
  claim reaches(steps, a, c)
}

proof fn one_step(steps: [Step], step: Step) {
  require steps.has(step)
  claim reaches(steps, step.0, step.1)
}

// ## The searches from the hubs

spec fn has_only(edges: Graph, steps: [Step]) -> Bool {
  every from in 0..edges.node_count {
    every to in edges.successors(from) { steps.has((from, Int(to))) }
  }
}

// Like `reaches`. It also covers the states outside a group, since no backward edge leaves those.
spec fn leads(edges: Graph, start: Int, end: Int) -> Bool {
  every group: Set<Int> {
    every side: Bool {
      if stays_on(edges, group, side) and group.has(start) == side { group.has(end) == side }
    }
  }
}

spec fn stays_on(edges: Graph, group: Set<Int>, side: Bool) -> Bool {
  every from in 0..edges.node_count {
    every to in edges.successors(from) {
      if group.has(from) == side { group.has(Int(to)) == side }
    }
  }
}

spec fn are_finders(edges: Graph, finders: [Int]) -> Bool {
  every state, finder in finders { leads(edges, finder, state) }
}

proof fn leads_on(edges: Graph, start: Int, state: Size, next: u32) {
  require leads(edges, start, state), state < edges.node_count, edges.successors(state).has(next)
  claim leads(edges, start, next)
}

proof fn found_forward(edges: Graph, steps: [Step], hub: Int, state: Int) {
  require has_only(edges, steps), leads(edges, hub, state)
  claim reaches(steps, hub, state)

  prove every group: Set<Int> {
    if is_closed(steps, group) { stays_on(edges, group, true) }
  }
}

proof fn found_backward(edges: Graph, steps: [Step], hub: Int, state: Int) {
  require has_only(edges, steps.map(step => (step.1, step.0))), leads(edges, hub, state)
  claim reaches(steps, state, hub)

  prove every group: Set<Int> {
    if is_closed(steps, group) { stays_on(edges, group, false) }
  }
}

// ## Routes between hubs

spec fn is_moved(step: Step, from_hubs: [Int], to_hubs: [Int], link: Step) -> Bool {
  0 <= step.0 < from_hubs.size
    and 0 <= step.1 < to_hubs.size
    and link.0 == from_hubs[step.0]
    and link.1 == to_hubs[step.1]
}

spec fn are_moved(steps: [Step], from_hubs: [Int], to_hubs: [Int], links: [Step]) -> Bool {
  (every link in links {
    any step in steps { is_moved(step, from_hubs, to_hubs, link) }
  })
    and every step in steps {
      0 <= step.0 < from_hubs.size
        and 0 <= step.1 < to_hubs.size
        and (from_hubs[step.0] == to_hubs[step.1]
          or links.has((from_hubs[step.0], to_hubs[step.1])))
    }
}

spec fn are_before(steps: [Step], hubs: [Int]) -> Bool {
  every state, hub in hubs { reaches(steps, hub, state) }
}

spec fn are_after(steps: [Step], hubs: [Int]) -> Bool {
  every state, hub in hubs { reaches(steps, state, hub) }
}

proof fn links_are_routes(steps: [Step], before: [Int], after: [Int], links: [Step]) {
  require are_before(steps, before), are_after(steps, after), are_moved(steps, before, after, links)
  claim reaches_all(steps, links)

  prove every step in steps { reaches(steps, before[step.0], after[step.1]) } by {
    one_step(steps, step)
    chain(steps, before[step.0], step.0, step.1)
    chain(steps, before[step.0], step.1, after[step.1])
  }
}

proof fn routes_of_routes(steps: [Step], links: [Step], trips: [Step]) {
  require reaches_all(steps, links), reaches_all(links, trips)
  claim reaches_all(steps, trips)

  prove every group: Set<Int> {
    if is_closed(steps, group) { is_closed(links, group) }
  }
}

proof fn trips_go_by_hubs(
  steps: [Step],
  trips: [Step],
  after: [Int],
  before: [Int],
  hub_trips: [Step],
) {
  require are_before(steps, before), are_after(steps, after)
  require are_moved(trips, after, before, hub_trips), reaches_all(steps, hub_trips)
  claim reaches_all(steps, trips)

  prove every trip in trips { reaches(steps, trip.0, trip.1) } by {
    prove reaches(steps, after[trip.0], before[trip.1])
    chain(steps, trip.0, after[trip.0], before[trip.1])
    chain(steps, trip.0, before[trip.1], trip.1)
  }
}

// ## The words of goals

spec fn is_true_word(links: [Step], first_goal: Int, state: Int, word: u64) -> Bool {
  every bit in 0..64 {
    if has_bit(word, bit) { reaches(links, state, first_goal + bit) }
  }
}

spec fn are_goals_reached(links: [Step], first_goal: Int, goals: [u64]) -> Bool {
  every state, word in goals { is_true_word(links, first_goal, state, word) }
}

proof fn own_bit(links: [Step], first_goal: Int, own: Int) {
  require 0 <= own < 64
  claim is_true_word(links, first_goal, first_goal + own, u64(1) << own)

  prove every bit in 0..64 { has_bit(u64(1) << own, bit) == (bit == own) }
}

proof fn inherited_bits(links: [Step], first_goal: Int, from: Int, to: Int, had: u64, gained: u64) {
  require links.has((from, to))
  require is_true_word(links, first_goal, from, had), is_true_word(links, first_goal, to, gained)
  claim is_true_word(links, first_goal, from, had | gained)

  one_step(links, (from, to))
  prove every bit in 0..64 {
    has_bit(had | gained, bit) == (has_bit(had, bit) or has_bit(gained, bit))
  }

  prove every bit in 0..64 {
    if has_bit(gained, bit) { reaches(links, from, first_goal + bit) }
  } by {
    chain(links, from, to, first_goal + bit)
  }
}
