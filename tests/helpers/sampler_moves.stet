// Makes a sampler's moves out of a search's. It isn't a .tests file, so that scripts can use it.

import moveaudit { Acceptance, Move, SamplerMove }

pub fn with_acceptance<State: Owned>(
  take move: Move<State>,
  acceptance: Acceptance,
) -> SamplerMove<State> {
  Move { kind, to, cost_change, weight } = take move
  SamplerMove { kind, to, cost_change, weight, acceptance }
}

// The Metropolis rule, for a move between states that have these target weights.
pub fn metropolis(from: Int, to: Int) -> Acceptance { Acceptance(min(from, to), from) }
