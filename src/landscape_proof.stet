// Why the circles' labels and doors say what can be reached.

part of landscape

spec fn has_steps_before(graph: MoveGraph, way: Way, steps: [Step], end: Int) -> Bool {
  every from in 0..end {
    every to in 0..graph.nodes.size {
      if has_step(graph, way, from, to) { steps.has((from, to)) }
    }
  }
}

// Whether two states have the same label exactly if they reach each other.
spec fn are_labels(graph: MoveGraph, way: Way, circles: Circles) -> Bool {
  circles.labels.size == graph.nodes.size
    and (every label in circles.labels { label < circles.count })
    and every a in 0..graph.nodes.size {
      every b in 0..graph.nodes.size {
        (circles.labels[a] == circles.labels[b]) == are_mutual(graph, way, a, b)
      }
    }
}

proof fn labels_are_true(graph: MoveGraph, way: Way, steps: [Step], circles: Circles) {
  require has_same_routes(graph, way, steps), are_circles(steps, graph.nodes.size, circles)
  claim are_labels(graph, way, circles)

  prove every a in 0..graph.nodes.size {
    every b in 0..graph.nodes.size {
      (circles.labels[a] == circles.labels[b]) == are_mutual(graph, way, a, b)
    }
  } by {
    if reaches(steps, a, b) { labels_never_rise(steps, circles, a, b) }
    if reaches(steps, b, a) { labels_never_rise(steps, circles, b, a) }
  }
}

proof fn ways_back_suffice(graph: MoveGraph, steps: [Step], circles: Circles, ways_back: [Step]) {
  require are_steps_of(graph, :any_move, steps), are_labels(graph, :any_move, circles)
  require every back in ways_back { steps.has((back.1, back.0)) }
  require every step in steps {
    circles.labels[step.0] == circles.labels[step.1] or ways_back.has((step.1, step.0))
  }

  claim has_same_routes(graph, :either_direction, steps + ways_back)

  all = steps + ways_back
  prove has_same_routes(graph, :any_move, steps)

  // Each step can be undone, by going round its circle or by its own way back.
  prove every step in steps { reaches(all, step.1, step.0) }

  prove every from in 0..graph.nodes.size {
    every to in 0..graph.nodes.size {
      if has_step(graph, :either_direction, from, to) { reaches(all, from, to) }
    }
  }

  prove every step in all { has_step(graph, :either_direction, step.0, step.1) }
}

spec fn has_exit(steps: [Step], labels: [Size], circle: Int) -> Bool {
  any step in steps {
    is_in(labels, step.0, circle) and not is_in(labels, step.1, circle)
  }
}

spec fn has_entry(steps: [Step], labels: [Size], circle: Int) -> Bool {
  any step in steps {
    is_in(labels, step.1, circle) and not is_in(labels, step.0, circle)
  }
}

spec fn is_in(labels: [Size], state: Int, circle: Int) -> Bool {
  0 <= state < labels.size and labels[state] == circle
}

proof fn exits_are_true(graph: MoveGraph, way: Way, steps: [Step], circles: Circles, state: Int) {
  require are_steps_of(graph, way, steps),
    are_circles(steps, graph.nodes.size, circles),
    0 <= state < graph.nodes.size
  claim has_exit(steps, circles.labels, circles.labels[state]) == can_leave(graph, way, state)

  labels = circles.labels
  prove every other in 0..labels.size {
    can_reach(graph, way, state, other) == reaches(steps, state, other)
      and can_reach(graph, way, other, state) == reaches(steps, other, state)
  }

  if steps.first_where(
    step => is_in(labels, step.0, labels[state]) and not is_in(labels, step.1, labels[state])
  ) is some(exit) {
    if reaches(steps, exit.1, state) { labels_never_rise(steps, circles, exit.1, state) }
  } else {
    prove every other in 0..labels.size {
      if reaches(steps, state, other) { labels[other] == labels[state] }
    } by {
      stays_inside(steps, labels.map(label => label == labels[state]), state, other)
    }
  }
}

proof fn entries_are_true(graph: MoveGraph, way: Way, steps: [Step], circles: Circles, state: Int) {
  require are_steps_of(graph, way, steps),
    are_circles(steps, graph.nodes.size, circles),
    0 <= state < graph.nodes.size
  claim has_entry(steps, circles.labels, circles.labels[state]) == can_enter(graph, way, state)

  labels = circles.labels
  prove every other in 0..labels.size {
    can_reach(graph, way, state, other) == reaches(steps, state, other)
      and can_reach(graph, way, other, state) == reaches(steps, other, state)
  }

  if steps.first_where(
    step => is_in(labels, step.1, labels[state]) and not is_in(labels, step.0, labels[state])
  ) is some(entry) {
    reaches_through(steps, entry.0, entry.1, state)
    if reaches(steps, state, entry.0) { labels_never_rise(steps, circles, state, entry.0) }
  } else {
    prove every other in 0..labels.size {
      if labels[other] != labels[state] { not reaches(steps, other, state) }
    } by {
      if reaches(steps, other, state) {
        stays_inside(steps, labels.map(label => label != labels[state]), other, state)
      }
    }
  }
}

pub proof fn costs_never_rise(graph: MoveGraph, start: Int, end: Int) {
  require 0 <= start < graph.nodes.size,
    0 <= end < graph.nodes.size,
    can_reach(graph, :never_uphill, start, end)
  claim graph.nodes[end].cost <= graph.nodes[start].cost

  reach.stays_among(
    graph,
    :never_uphill,
    graph.nodes.map(node => node.cost <= graph.nodes[start].cost),
    start,
    end,
  )
}

// Whether each circle's list has just its wanted states, among the first `count`.
spec fn are_members(labels: [Size], is_wanted: [Bool], members: [List<Size>], count: Int) -> Bool {
  count <= labels.size
    and count <= is_wanted.size
    and (every circle, states in members {
      is_ascending(states) and every state in states {
        state < count and labels[state] == circle and is_wanted[state]
      }
    })
    and every state in 0..count {
      if is_wanted[state] {
        labels[state] < members.size and has_state(members[labels[state]], state)
      }
    }
}
