// Decides whether a sampler keeps its target.

part target_proof

import ./balance { UnbalancedPair, are_true_pairs, has_pair, is_true_pair, lists_unbalanced_pairs }
import ./crowd { crowd_of, flow, is_steady, is_target_kept }
import ./ratio { Ratio, Scale }
import ./sampler { Sampler }

// Whether the flow into each state equals the flow out. A pair that balances adds as much to each,
// so only the unbalanced ones matter. They can cancel out, as they do on a one-way ring.
pub fn keeps_target(sampler: Sampler, pairs: [UnbalancedPair]) -> Bool {
  claim if lists_unbalanced_pairs(sampler, pairs) { result == is_target_kept(sampler) }

  touching = pairs_by_state(sampler.proposed.nodes.size, pairs)
  states = List.filled_by(touching.size, state => state)

  // A state with many pairs has a long sum, so those wait until no other has shown a difference.
  shortest_first = states.sorted_by(state => touching[state].size)
  for at, state in shortest_first {
    invariant if lists_unbalanced_pairs(sampler, pairs) {
      every done in shortest_first[..at] { is_steady(sampler, done) }
    }

    gains = touching[state].map(position => gain_from(pairs[position], state))
    total = ratio.sum(gains, gain => gain)
    prove if lists_unbalanced_pairs(sampler, pairs) {
      (total.numerator.value() == 0) == is_steady(sampler, state)
    } by {
      total_decides(sampler, pairs, state, touching[state], gains, total)
    }

    if not total.numerator.is_zero() { return false }
  }

  true
}

// The positions of the pairs that each state is in.
fn pairs_by_state(state_count: Size, pairs: [UnbalancedPair]) -> List<List<Size>> {
  claim result.size == state_count
  claim every state, positions in result { positions == positions_with(pairs, pairs.size, state) }

  var touching = List.filled(state_count, List<Size>())
  for at, pair in pairs {
    touching[pair.from].push(at)
    touching[pair.to].push(at)
  }

  touching
}

// The flow into one of the pair's states from the other, less the flow back.
fn gain_from(pair: UnbalancedPair, state: Size) -> Ratio {
  claim is_gain(result, pair, state)

  (forward, back) = (Ratio.from_fraction(pair.forward), Ratio.from_fraction(pair.reverse))
  if state == pair.to { forward.minus(back) } else { back.minus(forward) }
}
