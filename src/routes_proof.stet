// Why `has_routes` finds a route exactly if there is one.

part of routes

// Whether `links` are the `steps` that leave their circles, with each end moved to its circle.
spec fn are_merged(steps: [Step], labels: [Size], links: [Step]) -> Bool {
  are_within(steps, labels.size)
    and (every link in links {
      link.0 != link.1
        and any step in steps { link.0 == labels[step.0] and link.1 == labels[step.1] }
    })
    and every step in steps {
      labels[step.0] == labels[step.1] or links.has((Int(labels[step.0]), Int(labels[step.1])))
    }
}

proof fn merging_keeps_routes(
  steps: [Step],
  circles: Circles,
  links: [Step],
  start: Int,
  end: Int,
) {
  require are_circles(steps, circles.labels.size, circles), are_merged(steps, circles.labels, links)
  require 0 <= start < circles.labels.size, 0 <= end < circles.labels.size
  claim reaches(steps, start, end) == reaches(links, circles.labels[start], circles.labels[end])

  labels = circles.labels
  states = range_list(0, labels.size)
  if reaches(steps, start, end) {
    // No step leaves the states whose circles can be reached.
    is_ahead = states.map(state => reaches(links, labels[start], labels[state]))

    stays_inside(steps, is_ahead, start, end)
  }

  if reaches(links, labels[start], labels[end]) {
    // No link leaves the circles that have a state which can be reached.
    is_entered = range_list(0, circles.count).map(circle => any state in 0..labels.size {
      labels[state] == circle and reaches(steps, start, state)
    })

    stays_inside(links, is_entered, labels[start], labels[end])
  }
}
