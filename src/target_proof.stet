// Why the unbalanced pairs are enough to tell whether the target is kept.

part of target

// The positions among the first `count` pairs of those that have this state.
spec fn positions_with(pairs: [UnbalancedPair], count: Int, state: Int) -> [Size] {
  require count <= pairs.size <= Size.max_items()

  if count <= 0 { return [] }
  last: Size = count - 1
  earlier = positions_with(pairs, last, state)
  as_from = if pairs[last].from == state { earlier + [last] } else { earlier }
  if pairs[last].to == state { as_from + [last] } else { as_from }
}

spec fn is_gain(gain: Ratio, pair: UnbalancedPair, state: Int) -> Bool {
  opaque

  (forward, back) = (Ratio.from_fraction(pair.forward), Ratio.from_fraction(pair.reverse))
  if state == pair.to {
    ratio.is_difference(gain, forward, back)
  } else {
    ratio.is_difference(gain, back, forward)
  }
}

// The walkers that a state gains from another, less those that it loses to it.
spec fn net(sampler: Sampler, state: Int, other: Int) -> Int {
  flow(sampler, other, state) - flow(sampler, state, other)
}

spec fn net_by(sampler: Sampler, pair: UnbalancedPair, state: Int) -> Int {
  if pair.to == state {
    net(sampler, state, pair.from)
  } else if pair.from == state {
    net(sampler, state, pair.to)
  } else {
    0
  }
}

spec fn net_between(sampler: Sampler, pair: UnbalancedPair, state: Int, other: Int) -> Int {
  joins = (pair.from == state and pair.to == other) or (pair.from == other and pair.to == state)
  if joins { net(sampler, state, other) } else { 0 }
}

proof fn total_decides(
  sampler: Sampler,
  pairs: [UnbalancedPair],
  state: Int,
  positions: [Size],
  gains: [Ratio],
  total: Ratio,
) {
  require lists_unbalanced_pairs(sampler, pairs), 0 <= state < sampler.proposed.nodes.size
  require pairs.size <= Size.max_items(), positions == positions_with(pairs, pairs.size, state)
  require gains.size == positions.size,
    every at, gain in gains {
      positions[at] < pairs.size and is_gain(gain, pairs[positions[at]], state)
    }

  require ratio.is_total(total, gains)
  claim (total.numerator.value() == 0) == is_steady(sampler, state)

  all = Scale { parts: crowd_of(sampler) }
  gains_add_up(sampler, pairs, pairs.size, state, gains)
  pairs_add_up(sampler, pairs, state)
  ratio.counts_zero(total, gains.sum(gain => gain.count_in(all.parts)), all.parts)
}

proof fn gains_add_up(
  sampler: Sampler,
  pairs: [UnbalancedPair],
  count: Int,
  state: Int,
  gains: [Ratio],
) {
  require 0 <= count <= pairs.size <= Size.max_items(),
    every pair in pairs { is_true_pair(sampler, pair) }
  require gains.size == positions_with(pairs, count, state).size
  require every at, position in positions_with(pairs, count, state) {
    position < pairs.size and is_gain(gains[at], pairs[position], state)
  }

  claim gains.all(gain => gain.is_whole_in(crowd_of(sampler)))
  claim gains.sum(gain => gain.count_in(crowd_of(sampler)))
    == pairs[..count].sum(pair => net_by(sampler, pair, state))

  if count > 0 {
    pair = pairs[count - 1]
    if pair.from == state or pair.to == state {
      gains_add_up(sampler, pairs, count - 1, state, gains[..gains.size - 1])
      counts_gain(sampler, pair, state, gains[gains.size - 1])
    } else {
      gains_add_up(sampler, pairs, count - 1, state, gains)
    }
  }
}

proof fn counts_gain(sampler: Sampler, pair: UnbalancedPair, state: Int, gain: Ratio) {
  require is_true_pair(sampler, pair),
    is_gain(gain, pair, state),
    pair.from == state or pair.to == state
  claim gain.is_whole_in(crowd_of(sampler))
    and gain.count_in(crowd_of(sampler)) == net_by(sampler, pair, state)

  (forward, back) = (flow(sampler, pair.from, pair.to), flow(sampler, pair.to, pair.from))
  prove Ratio.from_fraction(pair.forward).equals(forward, crowd_of(sampler))
  prove Ratio.from_fraction(pair.reverse).equals(back, crowd_of(sampler))
  ratio.has_one_count(gain, net_by(sampler, pair, state), crowd_of(sampler))
}

// Each other state is in one pair with this one, or else in none and makes no difference.
proof fn pairs_add_up(sampler: Sampler, pairs: [UnbalancedPair], state: Int) {
  require lists_unbalanced_pairs(sampler, pairs), 0 <= state < sampler.proposed.nodes.size
  claim (pairs.sum(pair => net_by(sampler, pair, state)) == 0) == is_steady(sampler, state)

  states = range_list(0, sampler.proposed.nodes.size)
  prove every pair in pairs {
    net_by(sampler, pair, state) == states.sum(other => net_between(sampler, pair, state, other))
  } by {
    has_one_other(sampler, pair, state, states.size)
  }

  prove every other in states {
    net(sampler, state, other) == pairs.sum(pair => net_between(sampler, pair, state, other))
  } by {
    has_one_pair(sampler, pairs, state, other)
  }

  sum_by_rows_or_columns(
    pairs,
    states,
    (pair, other) => net_between(sampler, pair, state, other),
    pair => net_by(sampler, pair, state),
    other => net(sampler, state, other),
  )

  // This saves a long search.
  prove states.sum(other => net(sampler, state, other))
    == states.sum(other => flow(sampler, other, state))
      - states.sum(other => flow(sampler, state, other))
}

proof fn has_one_other(sampler: Sampler, pair: UnbalancedPair, state: Int, count: Int) {
  require count >= 0
  claim range_list(0, count).sum(other => net_between(sampler, pair, state, other))
    == if (if pair.to == state { pair.from } else { pair.to }) < count {
      net_by(sampler, pair, state)
    } else {
      0
    }

  if count > 0 { has_one_other(sampler, pair, state, count - 1) }
}

proof fn has_one_pair(sampler: Sampler, pairs: [UnbalancedPair], state: Int, other: Int) {
  require are_true_pairs(sampler, pairs)
  claim pairs.sum(pair => net_between(sampler, pair, state, other))
    == if has_pair(pairs, state, other) or has_pair(pairs, other, state) {
      net(sampler, state, other)
    } else {
      0
    }

  if pairs.size > 0 { has_one_pair(sampler, pairs[..pairs.size - 1], state, other) }
}
