// Why the ratios are the crowd's flows.

part of flows

// The walkers that take any of these moves.
spec fn takers_of(sampler: Sampler, from: Int, indexes: [Size]) -> Int {
  indexes.sum(index => takers(sampler, from, index))
}

// The walkers that step to `to` by one of the first `count` moves.
spec fn flow_before(sampler: Sampler, from: Int, count: Int, to: Int) -> Int {
  range_list(0, count)
    .sum(index => if leads_to(sampler, from, index, to) { takers(sampler, from, index) } else { 0 })
}

// The walkers that would propose a move from this state if it weighed 1.
spec fn per_weight(sampler: Sampler, from: Int) -> Int {
  opaque

  require 0 <= from < sampler.proposed.nodes.size

  sampler.target_weights[from]
    * (unit_of(sampler) / max(sampler.proposed.nodes[from].total_weight, 1))
}

proof fn counts_takers(sampler: Sampler, from: Int, index: Int, term: Ratio) {
  require 0 <= index < move_count(sampler, from)
  require term.numerator.value()
      == sampler.proposed.nodes[from].edges[index].weight
        * sampler.acceptances[from][index].numerator,
    term.denominator.value() == sampler.acceptances[from][index].denominator
  claim term.equals(takers(sampler, from, index), per_weight(sampler, from))

  crowd.takers_are_whole(sampler, from, index)
  divides_in_turn(
    unit_of(sampler),
    max(sampler.proposed.nodes[from].total_weight, 1),
    term.denominator.value(),
  )
}

proof fn divides_in_turn(number: Int, a: Int, b: Int) {
  require number > 0, a > 0, b > 0, number % (a * b) == 0
  claim number / a == number / (a * b) * b and number / a * a == number
}

proof fn scales_to_crowd(sampler: Sampler, from: Int, weight: Ratio, share: Ratio, count: Int) {
  require 0 <= from < sampler.proposed.nodes.size, move_count(sampler, from) > 0
  require weight.equals(count, per_weight(sampler, from))
  require share.numerator.value() == weight.numerator.value() * sampler.target_weights[from]
  require share.denominator.value()
    == weight.denominator.value() * sampler.target_weights.sum()
      * sampler.proposed.nodes[from].total_weight
  require sampler.proposed.nodes[from].total_weight > 0
  claim share.equals(count, crowd_of(sampler))

  crowd.takers_are_whole(sampler, from, 0)
  divides_in_turn(
    unit_of(sampler),
    sampler.proposed.nodes[from].total_weight,
    sampler.acceptances[from][0].denominator,
  )
}
