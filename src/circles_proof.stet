// What holds throughout the search for circles.

part of circles

spec fn is_graph_of(edges: Graph, steps: [Step]) -> Bool {
  are_within(steps, edges.node_count)
    and (every from in 0..edges.node_count {
      every to in edges.successors(from) { steps.has((from, Int(to))) }
    })
    and every step in steps {
      any to in edges.successors(step.0) { Int(to) == step.1 }
    }
}

// ## The runs

spec fn are_marks(marks: [Mark], open: [Size], closed_count: Int) -> Bool {
  (every place, state in open {
    state < marks.size and marks[state] is :open(at) and at == place
  })
    and (every state, mark in marks {
      if mark is :open(place) { place < open.size and open[place] == state }
    })
    and every mark in marks {
      if mark is :closed(label) { label < closed_count }
    }
}

// Whether these are places among `count` open states, in ascending order.
spec fn is_path(places: [Size], count: Int) -> Bool {
  (every place in places { place < count }) and every later in 0..places.size {
    every earlier in 0..later { places[earlier] < places[later] }
  }
}

spec fn are_starts(starts: [Size], count: Int) -> Bool {
  is_path(starts, count) and if count > 0 { starts.size > 0 and starts[0] == 0 }
}

// Whether the place `to` is in the same run as the place `from`, or in a later one.
spec fn is_ahead(starts: [Size], from: Int, to: Int) -> Bool {
  every start in starts { start <= to or start > from }
}

spec fn is_in_last_run(starts: [Size], place: Int) -> Bool {
  every start in starts { start <= place }
}

spec fn reach_ahead(steps: [Step], open: [Size], starts: [Size]) -> Bool {
  every from in 0..open.size {
    every to in 0..open.size {
      if is_ahead(starts, from, to) { reaches(steps, open[from], open[to]) }
    }
  }
}

spec fn reach_their_circles(steps: [Step], marks: [Mark]) -> Bool {
  every from in 0..marks.size {
    every to in 0..marks.size {
      if marks[from] is :closed(_) and marks[from] == marks[to] { reaches(steps, from, to) }
    }
  }
}

// Whether `marks` is `before`, with the open states at the places `first..end` given a label.
spec fn are_closed_between(
  marks: [Mark],
  before: [Mark],
  first: Int,
  end: Int,
  label: Int,
) -> Bool {
  marks.size == before.size and every state in 0..marks.size {
    if before[state] is :open(place) and first <= place < end {
      marks[state] is :closed(given) and given == label
    } else {
      marks[state] == before[state]
    }
  }
}

// ## The steps that have been followed

// Whether the marks already account for a step between these two states.
spec fn allows(search: Search, from: Int, to: Int) -> Bool {
  0 <= from < search.marks.size
    and 0 <= to < search.marks.size
    and match (search.marks[from], search.marks[to]) {
      (:closed(source), :closed(target)) => target <= source
      (:open(_), :closed(_)) => true
      (:open(source), :open(target)) => is_ahead(search.starts, source, target)
      else => false
    }
}

// Whether `search` has forgotten nothing that it knew `before`.
spec fn extends(search: Search, before: Search) -> Bool {
  search.steps == before.steps
    and search.marks.size == before.marks.size
    and (every state, mark in before.marks {
      if mark is not :unseen { search.marks[state] is not :unseen }
    })
    and every from in 0..before.marks.size {
      every to in 0..before.marks.size {
        if allows(before, from, to) { allows(search, from, to) }
      }
    }
}

spec fn keeps_closed(search: Search, before: Search) -> Bool {
  search.marks.size == before.marks.size and every state, mark in search.marks {
    if mark is :closed(_) { before.marks[state] is :closed(_) }
  }
}

// Whether each step that was followed is accounted for, and only the states that are unseen or on
// the path have more.
spec fn is_up_to_date(search: Search, edges: Graph, followed: [Size], path: [Size]) -> Bool {
  search.marks.size == edges.node_count
    and followed.size == edges.node_count
    and (every state in 0..edges.node_count {
      every at, to in edges.successors(state) {
        if at < followed[state] { allows(search, state, to) }
      }
    })
    and every state in 0..edges.node_count {
      if followed[state] < edges.successors(state).size {
        search.marks[state] is :unseen or (search.marks[state] is :open(place) and path.has(place))
      }
    }
}
