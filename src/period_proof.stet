// Why the steps' slacks have the same common divisors as the lengths of the round trips.

part of period

spec fn are_steps_of(sampler: Sampler, steps: [Step], count: Int) -> Bool {
  (every step in steps { can_step(sampler, step.0, step.1) }) and every from in 0..count {
    every to in 0..sampler.proposed.nodes.size {
      if can_step(sampler, from, to) { steps.has((from, to)) }
    }
  }
}

spec fn are_depths(sampler: Sampler, depths: [Size]) -> Bool {
  depths.size == sampler.proposed.nodes.size
    and every state, depth in depths { has_walk(sampler, 0, state, depth) }
}

spec fn are_walked(sampler: Sampler, depths: [Size?], queue: [(Size, Size)]) -> Bool {
  (every state, found in depths {
    if found is some(depth) { has_walk(sampler, 0, state, depth) }
  }) and every entry in queue { has_walk(sampler, 0, entry.0, entry.1) }
}

spec fn slack(depths: [Size], from: Int, to: Int) -> Int {
  if 0 <= from < depths.size and 0 <= to < depths.size { depths[from] + 1 - depths[to] } else { 0 }
}

spec fn divides_slacks(divisor: Int, depths: [Size], steps: [Step]) -> Bool {
  every step in steps { divides(divisor, slack(depths, step.0, step.1)) }
}

proof fn slacks_decide(sampler: Sampler, steps: [Step], depths: [Size], period: Int) {
  require are_steps_of(sampler, steps, sampler.proposed.nodes.size), are_depths(sampler, depths)
  require can_all_return(sampler), period >= 0, divides_slacks(period, depths, steps)
  require every divisor: Int {
    if divisor > 0 and divides_slacks(divisor, depths, steps) { divides(divisor, period) }
  }

  claim is_period(sampler, period)

  prove every state in 0..depths.size {
    every length: Length {
      if has_walk(sampler, state, state, length.steps) { divides(period, length.steps) }
    }
  } by {
    slacks_add_up(sampler, steps, depths, period, state, state, length.steps)
  }

  prove every divisor: Int {
    if divisor > 0 and divides_round_trips(sampler, divisor) {
      divides_slacks(divisor, depths, steps)
    }
  } by {
    prove every step in steps { divides(divisor, slack(depths, step.0, step.1)) } by {
      prove every back: Length {
        if has_walk(sampler, step.1, 0, back.steps) {
          divides(divisor, slack(depths, step.0, step.1))
        }
      } by {
        slack_is_a_difference(sampler, depths, divisor, step.0, step.1, back.steps)
      }
    }
  }
}

proof fn slacks_add_up(
  sampler: Sampler,
  steps: [Step],
  depths: [Size],
  divisor: Int,
  start: Int,
  end: Int,
  length: Int,
) {
  require are_steps_of(sampler, steps, depths.size), depths.size == sampler.proposed.nodes.size
  require divisor >= 0, divides_slacks(divisor, depths, steps)
  require 0 <= start < depths.size, 0 <= end < depths.size, has_walk(sampler, start, end, length)
  decreases length
  claim divides(divisor, depths[start] + length - depths[end])

  if length > 0 {
    via = last_stop(sampler, start, end, length)
    slacks_add_up(sampler, steps, depths, divisor, start, via, length - 1)
    prove steps.has((via, end))
  }
}

// One round trip goes to `to` by way of `from`, and another goes straight there. They come back the
// same way.
proof fn slack_is_a_difference(
  sampler: Sampler,
  depths: [Size],
  divisor: Int,
  from: Int,
  to: Int,
  back: Int,
) {
  require are_depths(sampler, depths), divisor > 0, divides_round_trips(sampler, divisor)
  require can_step(sampler, from, to), has_walk(sampler, to, 0, back)
  claim divides(divisor, slack(depths, from, to))

  walks_join(sampler, 0, to, 0, depths[from] + 1, back)
  walks_join(sampler, 0, to, 0, depths[to], back)
}

proof fn walks_join(sampler: Sampler, start: Int, via: Int, end: Int, first: Int, second: Int) {
  require has_walk(sampler, start, via, first), has_walk(sampler, via, end, second)
  decreases second
  claim has_walk(sampler, start, end, first + second)

  if second > 0 {
    walks_join(sampler, start, via, last_stop(sampler, via, end, second), first, second - 1)
  }
}

// The state that a walk takes its last step from.
spec fn last_stop(sampler: Sampler, start: Int, end: Int, length: Int) -> Int {
  require length > 0, has_walk(sampler, start, end, length)
  claim can_step(sampler, result, end) and has_walk(sampler, start, result, length - 1)

  range_list(0, sampler.proposed.nodes.size)
      .first_where(via => can_step(sampler, via, end) and has_walk(sampler, start, via, length - 1))
    else 0
}

// A route by accepted moves is a walk of some length.
pub proof fn routes_are_walks(sampler: Sampler, graph: MoveGraph) {
  require sampler.is_accepted(graph), harm.is_connected(graph)
  claim can_all_return(sampler)

  prove every start in 0..graph.nodes.size { can_walk(sampler, start, 0) } by {
    route_is_walk(sampler, graph, start, 0)
  }
}

proof fn route_is_walk(sampler: Sampler, graph: MoveGraph, start: Int, end: Int) {
  require sampler.is_accepted(graph),
    0 <= start < graph.nodes.size,
    can_reach(graph, :any_move, start, end)
  claim can_walk(sampler, start, end)

  prove has_walk(sampler, start, start, Length { steps: 0 }.steps)
  prove every from in 0..graph.nodes.size {
    every to in 0..graph.nodes.size {
      if can_walk(sampler, start, from) and has_step(graph, :any_move, from, to) {
        can_walk(sampler, start, to)
      }
    }
  } by {
    prove can_step(sampler, from, to)
    prove every length: Length {
      if has_walk(sampler, start, from, length.steps) { can_walk(sampler, start, to) }
    } by {
      prove has_walk(sampler, start, to, length.steps + 1)
      walk_is_enough(sampler, start, to, Length { steps: length.steps + 1 })
    }
  }

  walk_is_enough(sampler, start, start, Length { steps: 0 })
  is_inside = range_list(0, graph.nodes.size).map(state => can_walk(sampler, start, state))
  stays_among(graph, :any_move, is_inside, start, end)
}

proof fn walk_is_enough(sampler: Sampler, start: Int, end: Int, length: Length) {
  require has_walk(sampler, start, end, length.steps)
  claim can_walk(sampler, start, end)
}
