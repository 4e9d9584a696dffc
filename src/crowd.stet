// What a sampler's flows are. Only claims use this.
//
// Claims have no fractions. So picture a crowd of walkers, spread over the states as the target
// says, and so large that a whole number of them take each move. A flow is their part of the crowd.

import ./sampler { Sampler }

pub spec fn crowd_of(sampler: Sampler) -> Int { sampler.target_weights.sum() * unit_of(sampler) }

// The walkers on a state for each unit of its target weight.
pub spec fn unit_of(sampler: Sampler) -> Int {
  opaque

  claim result > 0

  product(range_list(0, sampler.proposed.nodes.size).map(from => unit_at(sampler, from)))
}

spec fn unit_at(sampler: Sampler, from: Int) -> Int {
  require 0 <= from < sampler.proposed.nodes.size
  claim result > 0

  product(range_list(0, move_count(sampler, from)).map(index => odds_of(sampler, from, index)))
}

pub spec fn move_count(sampler: Sampler, from: Int) -> Int {
  if 0 <= from < sampler.proposed.nodes.size { sampler.proposed.nodes[from].edges.size } else { 0 }
}

// The denominator of the chance that a move is proposed and accepted.
pub spec fn odds_of(sampler: Sampler, from: Int, index: Int) -> Int {
  claim result > 0

  if not (0 <= index < move_count(sampler, from)) { return 1 }
  max(sampler.proposed.nodes[from].total_weight, 1) * sampler.acceptances[from][index].denominator
}

// The walkers that propose a move and accept it.
pub spec fn takers(sampler: Sampler, from: Int, index: Int) -> Int {
  opaque

  claim result >= 0

  if not (0 <= index < move_count(sampler, from)) { return 0 }
  sampler.target_weights[from] * sampler.proposed.nodes[from].edges[index].weight
    * sampler.acceptances[from][index].numerator
    * (unit_of(sampler) / odds_of(sampler, from, index))
}

// The walkers that step from one state to another, by any move.
pub spec fn flow(sampler: Sampler, from: Int, to: Int) -> Int {
  opaque

  claim result >= 0

  range_list(0, move_count(sampler, from))
    .sum(index => if leads_to(sampler, from, index, to) { takers(sampler, from, index) } else { 0 })
}

pub spec fn leads_to(sampler: Sampler, from: Int, index: Int, to: Int) -> Bool {
  sampler.proposed.edge(from, index) is some(edge) and edge.to is some(end) and end == to
}

pub spec fn is_target_kept(sampler: Sampler) -> Bool {
  every state in 0..sampler.proposed.nodes.size { is_steady(sampler, state) }
}

// Whether as many walkers step into a state as out of it.
pub spec fn is_steady(sampler: Sampler, state: Int) -> Bool {
  opaque

  states = range_list(0, sampler.proposed.nodes.size)
  states.sum(other => flow(sampler, other, state))
    == states.sum(other => flow(sampler, state, other))
}

// No walker is split, so the division in `takers` is exact.
pub proof fn takers_are_whole(sampler: Sampler, from: Int, index: Int) {
  require 0 <= index < move_count(sampler, from)
  claim unit_of(sampler) % odds_of(sampler, from, index) == 0

  units = range_list(0, sampler.proposed.nodes.size).map(each => unit_at(sampler, each))
  odds = range_list(0, move_count(sampler, from)).map(each => odds_of(sampler, from, each))
  divides_product(odds, index, odds[index])
  divides_product(units, from, odds[index])
}

spec fn product(factors: [Int]) -> Int {
  claim if factors.all(factor => factor > 0) { result > 0 }

  last = factors.last() else return 1
  product(factors[..factors.size - 1]) * last
}

proof fn divides_product(factors: [Int], at: Int, divisor: Int) {
  require factors.all(factor => factor > 0), 0 <= at < factors.size
  require divisor > 0, factors[at] % divisor == 0
  claim product(factors) % divisor == 0

  (rest, last) = (factors[..factors.size - 1], factors[factors.size - 1])
  if at < rest.size { divides_product(rest, at, divisor) }
}
