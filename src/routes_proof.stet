// Why `has_routes` finds a route exactly if there is one.

part of routes

// ## Routes between circles

// Whether `links` are the `steps` that leave their circles, with each end moved to its circle.
spec fn are_merged(steps: [Step], labels: [Size], links: [Step]) -> Bool {
  are_within(steps, labels.size)
    and (every link in links {
      link.0 != link.1
        and any step in steps { link.0 == labels[step.0] and link.1 == labels[step.1] }
    })
    and every step in steps {
      labels[step.0] == labels[step.1] or links.has((Int(labels[step.0]), Int(labels[step.1])))
    }
}

proof fn merging_keeps_routes(
  steps: [Step],
  circles: Circles,
  links: [Step],
  start: Int,
  end: Int,
) {
  require are_circles(steps, circles.labels.size, circles), are_merged(steps, circles.labels, links)
  require 0 <= start < circles.labels.size, 0 <= end < circles.labels.size
  claim reaches(steps, start, end) == reaches(links, circles.labels[start], circles.labels[end])

  labels = circles.labels
  states = range_list(0, labels.size)
  if reaches(steps, start, end) {
    // No step leaves the states whose circles can be reached.
    is_ahead = states.map(state => reaches(links, labels[start], labels[state]))

    stays_inside(steps, is_ahead, start, end)
  }

  if reaches(links, labels[start], labels[end]) {
    // No link leaves the circles that have a state which can be reached.
    is_entered = range_list(0, circles.count).map(circle => any state in 0..labels.size {
      labels[state] == circle and reaches(steps, start, state)
    })

    stays_inside(links, is_entered, labels[start], labels[end])
  }
}

// Whether each link leads to a lower number, and they're sorted by where they start.
spec fn are_in_order(links: [Step]) -> Bool {
  every at, link in links {
    link.1 < link.0 and every earlier in links[..at] { earlier.0 <= link.0 }
  }
}

// ## Short routes

spec fn are_sources(links: [Step], sources: Graph) -> Bool {
  every to in 0..sources.node_count {
    every from in sources.successors(to) { links.has((Int(from), to)) }
  }
}

spec fn are_known_goals(links: [Step], goals: [Int]) -> Bool {
  every circle, goal in goals { reaches(links, circle, goal) }
}

// ## The words of goals

spec fn is_true_word(links: [Step], first_goal: Int, circle: Int, word: u64) -> Bool {
  every bit in 0..64 {
    if has_bit(word, bit) { reaches(links, circle, first_goal + bit) }
  }
}

spec fn are_goals_reached(links: [Step], first_goal: Int, goals: [u64]) -> Bool {
  every circle, word in goals { is_true_word(links, first_goal, circle, word) }
}

proof fn inherited_bits(links: [Step], first_goal: Int, from: Int, to: Int, had: u64, gained: u64) {
  require links.has((from, to))
  require is_true_word(links, first_goal, from, had), is_true_word(links, first_goal, to, gained)
  claim is_true_word(links, first_goal, from, had | gained)
}

spec fn reach_themselves(first_goal: Int, goals: [u64]) -> Bool {
  every bit in 0..64 {
    if 0 <= first_goal + bit < goals.size { has_bit(goals[first_goal + bit], bit) }
  }
}

// Whether each link's start has all the goals that its end has.
spec fn are_passed_back(links: [Step], goals: [u64]) -> Bool {
  are_within(links, goals.size) and every link in links {
    every bit in 0..64 {
      if has_bit(goals[link.1], bit) { has_bit(goals[link.0], bit) }
    }
  }
}

// No link leads from a circle that lacks a goal to one that has it, so no route does.
proof fn no_goal_is_missed(links: [Step], first_goal: Int, goals: [u64], circle: Int, bit: Int) {
  require goals.size <= Int.max_value(),
    reach_themselves(first_goal, goals),
    are_passed_back(links, goals)
  require 0 <= circle < goals.size, 0 <= bit < 64, reaches(links, circle, first_goal + bit)
  claim has_bit(goals[circle], bit)

  if not has_bit(goals[circle], bit) {
    stays_inside(links, goals.map(word => not has_bit(word, bit)), circle, first_goal + bit)
  }
}
