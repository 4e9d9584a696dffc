// Finds a sampler's period, which is the greatest common divisor of the lengths of its round trips.

part period_proof

import ./circles { graph_of }
import ./harm
import ./move_graph { MoveGraph }
import ./reach { can_reach, has_step, stays_among }
import ./sampler { Sampler }
import ./steps { Step }

// The period of a sampler whose states all reach each other.
pub fn period_of(sampler: Sampler) -> Int {
  claim if can_all_return(sampler) { is_period(sampler, result) }

  steps = steps_of(sampler)
  depths = depths_of(sampler, steps)

  // A step that leads one deeper has no slack. A round trip ends at the depth where it began, so
  // its length is the sum of its steps' slacks.
  var period = 0
  for (from, to) in steps { period = period.gcd(depths[from] + 1 - depths[to]) }

  prove if can_all_return(sampler) { is_period(sampler, period) } by {
    slacks_decide(sampler, steps, depths, period)
  }

  period
}

// Every step that the sampler can take. Staying put is one from a state to itself.
fn steps_of(sampler: Sampler) -> List<Step> {
  claim are_steps_of(sampler, result, sampler.proposed.nodes.size)

  var steps = List<Step>()
  for from, node in sampler.proposed.nodes {
    if can_stay(sampler, from) { steps.push((from, from)) }
    for index, edge in node.edges {
      invariant are_steps_of(sampler, steps, from)
      invariant every done in 0..index {
        if node.edges[done].to is some(to) and sampler.acceptances[from][done].numerator > 0 {
          steps.has((from, Int(to)))
        }
      }

      if edge.to is some(to) and sampler.acceptances[from][index].numerator > 0 {
        steps.push((from, to))
      }
    }
  }

  steps
}

// Whether a state has nothing to propose, or has a move that strays or may be turned down.
fn can_stay(sampler: Sampler, from: Size) -> Bool {
  claim result == may_stay(sampler, from)

  edges = sampler.proposed.nodes[from].edges
  for index, edge in edges {
    acceptance = sampler.acceptances[from][index]
    if edge.weight > 0 and (edge.to is none or acceptance.numerator < acceptance.denominator) {
      return true
    }
  }

  edges.all(edge => edge.weight == 0)
}

// How many steps it takes to get to each state from the first, by a breadth-first search.
fn depths_of(sampler: Sampler, steps: [Step]) -> List<Size> {
  spec are_true = every step in steps { can_step(sampler, step.0, step.1) }
  claim if are_true { are_depths(sampler, result) }

  state_count = sampler.proposed.nodes.size
  edges = graph_of(state_count, steps)
  var depths = List<Size?>.filled(state_count, none), queue: List<(Size, Size)> = [(0, 0)], next = 0
  depths[0] = 0
  while queue.get(next) is some((from, depth)) {
    invariant if are_true { are_walked(sampler, depths, queue) }

    next += 1
    for to in edges.successors(from) {
      if depths[to] is none {
        depths[to] = depth + 1
        queue.push((to, depth + 1))
      }
    }
  }

  depths.map(depth => depth else panic("the first state reaches every other"))
}

// Whether this is the greatest common divisor of the lengths of all round trips.
pub spec fn is_period(sampler: Sampler, period: Int) -> Bool {
  opaque

  period >= 0 and divides_round_trips(sampler, period) and every divisor: Int {
    if divisor > 0 and divides_round_trips(sampler, divisor) { divides(divisor, period) }
  }
}

// A number of steps, which has no limit.
spec data Length { steps: Int }

spec fn divides_round_trips(sampler: Sampler, divisor: Int) -> Bool {
  every state in 0..sampler.proposed.nodes.size {
    every length: Length {
      if has_walk(sampler, state, state, length.steps) { divides(divisor, length.steps) }
    }
  }
}

spec fn divides(divisor: Int, number: Int) -> Bool {
  if divisor == 0 { number == 0 } else { number % divisor == 0 }
}

// Whether every state can get to the first.
pub spec fn can_all_return(sampler: Sampler) -> Bool {
  every state in 0..sampler.proposed.nodes.size { can_walk(sampler, state, 0) }
}

spec fn can_walk(sampler: Sampler, start: Int, end: Int) -> Bool {
  any length: Length { has_walk(sampler, start, end, length.steps) }
}

// Whether the sampler can be at `end` just `length` steps after it was at `start`.
spec fn has_walk(sampler: Sampler, start: Int, end: Int, length: Int) -> Bool {
  decreases length

  if length <= 0 { return length == 0 and start == end }
  any via in 0..sampler.proposed.nodes.size {
    can_step(sampler, via, end) and has_walk(sampler, start, via, length - 1)
  }
}

spec fn can_step(sampler: Sampler, from: Int, to: Int) -> Bool {
  0 <= from < sampler.proposed.nodes.size
    and 0 <= to < sampler.proposed.nodes.size
    and ((from == to and may_stay(sampler, from))
      or any index, edge in sampler.proposed.nodes[from].edges {
        edge.to is some(end) and end == to and sampler.acceptances[from][index].numerator > 0
      })
}

// A state is only sure to take one of its moves if it proposes some, and all are valid and certain.
spec fn may_stay(sampler: Sampler, from: Int) -> Bool {
  require 0 <= from < sampler.proposed.nodes.size

  edges = sampler.proposed.nodes[from].edges
  not ((any edge in edges { edge.weight > 0 }) and every index, edge in edges {
    acceptance = sampler.acceptances[from][index]
    if edge.weight > 0 {
      edge.to is not none and acceptance.numerator == acceptance.denominator
    }
  })
}
