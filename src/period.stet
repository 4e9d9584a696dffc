// Finds a sampler's period, which is the greatest common divisor of the lengths of its round trips.

import ./circles { graph_of }
import ./sampler { Sampler }
import ./steps { Step }

// The period of a sampler whose states all reach each other.
pub fn period_of(sampler: Sampler) -> Int {
  steps = steps_of(sampler)
  depths = depths_of(sampler.proposed.nodes.size, steps)

  // A step that leads one deeper has no slack. A round trip ends at the depth where it began, so
  // its length is the sum of its steps' slacks.
  var period = 0
  for (from, to) in steps { period = period.gcd(depths[from] + 1 - depths[to]) }
  period
}

// Every step that the sampler can take. Staying put is one from a state to itself.
fn steps_of(sampler: Sampler) -> List<Step> {
  var steps = List<Step>()
  for from, node in sampler.proposed.nodes {
    if can_stay(sampler, from) { steps.push((from, from)) }
    for index, edge in node.edges {
      if edge.to is some(to) and sampler.acceptances[from][index].numerator > 0 {
        steps.push((from, to))
      }
    }
  }

  steps
}

// Whether a state has nothing to propose, or has a move that strays or may be turned down.
fn can_stay(sampler: Sampler, from: Size) -> Bool {
  edges = sampler.proposed.nodes[from].edges
  for index, edge in edges {
    acceptance = sampler.acceptances[from][index]
    if edge.weight > 0 and (edge.to is none or acceptance.numerator < acceptance.denominator) {
      return true
    }
  }

  edges.all(edge => edge.weight == 0)
}

// How many steps it takes to get to each state from the first, by a breadth-first search.
fn depths_of(state_count: Size, steps: [Step]) -> List<Size> {
  edges = graph_of(state_count, steps)
  var depths = List<Size?>.filled(state_count, none), queue: List<(Size, Size)> = [(0, 0)], next = 0
  depths[0] = 0
  while queue.get(next) is some((from, depth)) {
    next += 1
    for to in edges.successors(from) {
      if depths[to] is none {
        depths[to] = depth + 1
        queue.push((to, depth + 1))
      }
    }
  }

  depths.map(depth => depth else panic("the first state reaches every other"))
}
