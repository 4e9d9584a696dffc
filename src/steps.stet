// Steps between numbered states, and what it means to reach one state from another.

// A state, and one that it leads to.
pub type Step = (Int, Int)

// Whether some steps lead from `start` to `end`, one after another. That's so exactly if `end` is
// in every group that has `start` in it and that no step leaves.
pub spec fn reaches(steps: [Step], start: Int, end: Int) -> Bool {
  opaque

  every group: SpecSet<Int> {
    if is_closed(steps, group) and group.has(start) { group.has(end) }
  }
}

spec fn is_closed(steps: [Step], group: SpecSet<Int>) -> Bool {
  every step in steps {
    if group.has(step.0) { group.has(step.1) }
  }
}

pub spec fn reaches_all(steps: [Step], trips: [Step]) -> Bool {
  every trip in trips { reaches(steps, trip.0, trip.1) }
}

pub spec fn are_within(steps: [Step], state_count: Int) -> Bool {
  every step in steps { 0 <= step.0 < state_count and 0 <= step.1 < state_count }
}

pub proof fn reaches_through(steps: [Step], start: Int, via: Int, end: Int) {
  require reaches(steps, start, via), reaches(steps, via, end)
  claim reaches(steps, start, end)
}

// If no step leaves the states that are flagged, no route does.
pub proof fn stays_inside(steps: [Step], is_inside: [Bool], start: Int, end: Int) {
  require is_inside.size <= Int.max_value(), are_within(steps, is_inside.size)
  require every step in steps {
    if is_inside[step.0] { is_inside[step.1] }
  }

  require 0 <= start < is_inside.size, is_inside[start], reaches(steps, start, end)
  claim 0 <= end < is_inside.size and is_inside[end]

  group = SpecSet.of(range_list(0, is_inside.size).filter(state => is_inside[state]))
  prove every state: Int {
    group.has(state) == (0 <= state < is_inside.size and is_inside[state])
  }
}
