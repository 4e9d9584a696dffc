// Decides whether a sampler keeps its target.

import ./balance { UnbalancedPair }
import ./ratio { Ratio }

// Whether the flow into each state equals the flow out. A pair that balances adds as much to each,
// so only the unbalanced ones matter. They can cancel out, as they do on a one-way ring.
pub fn keeps_target(state_count: Size, pairs: [UnbalancedPair]) -> Bool {
  var touching = List.filled(state_count, List<Size>())
  for at, pair in pairs {
    touching[pair.from].push(at)
    touching[pair.to].push(at)
  }

  // A state with many pairs has a long sum, so those wait until no other has shown a difference.
  for state in List
      .filled_by(state_count, state => state)
      .sorted_by(state => touching[state].size) {
    gains = touching[state].map(at => gain_from(pairs[at], state))
    if not ratio.sum(gains).numerator.is_zero() { return false }
  }

  true
}

// The flow into one of the pair's states from the other, less the flow back.
fn gain_from(pair: UnbalancedPair, state: Size) -> Ratio {
  (forward, back) = (Ratio.from_fraction(pair.forward), Ratio.from_fraction(pair.reverse))
  if state == pair.to { forward.minus(back) } else { back.minus(forward) }
}
