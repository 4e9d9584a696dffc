// Works out the share of its time that a sampler spends in each state, in the long run.

import ./sampler { Sampler }
import ./share { Share }

// The most states whose shares are solved for. The time grows with the cube of their number.
internal const max_states = 2048

// There are only long-run shares if every state reaches every other. With over 2,048 states, they
// aren't worked out unless the target is kept.
pub type LongRun = found(Visits) | not_connected | too_many_states

// Each state's long-run share of visits and its target share, and half the sum of the gaps between
// the two. They're right to 0.000000001.
pub data Visits { shares: List<Share>, target_shares: List<Share>, distance: F64 }

pub fn long_run_of(sampler: Sampler, is_connected: Bool, keeps_target: Bool) -> LongRun {
  if not is_connected { return :not_connected }
  if not keeps_target and sampler.target_weights.size > max_states { return :too_many_states }

  // Only one spread of visits is kept by a sampler whose states all reach each other.
  total = sampler.total_target().to_float() else panic("an i128 fits in a float")
  target_shares = sampler.target_weights.map(weight => Share.of(F64(weight) / total))
  shares = if keeps_target { target_shares } else { steady_shares(step_chances(sampler)) }
  var gaps = 0.0
  for at, each in shares {
    gaps += (each.to_float() - target_shares[at].to_float()).abs()
  }

  :found(Visits { shares, target_shares, distance: gaps / 2.0 })
}

// The chance of each step by an accepted move, as `[from][to]`.
fn step_chances(sampler: Sampler) -> List<List<Share>> {
  nodes = sampler.proposed.nodes
  var chances = List.filled(nodes.size, List.filled(nodes.size, Share.zero()))
  for from, node in nodes {
    for index, edge in node.edges {
      to = edge.to else continue
      acceptance = sampler.acceptances[from][index]
      proposed = F64(edge.weight) / F64(node.total_weight)
      accepted = F64(acceptance.numerator) / F64(acceptance.denominator)
      chances[from][to] = chances[from][to].plus(Share.of(proposed * accepted))
    }
  }

  chances
}

// This is the method of Grassmann, Taksar and Heyman. It never subtracts, or reads the chance of
// staying put, so even the rarest step keeps its precision.
fn steady_shares(take chances: List<List<Share>>) -> List<Share> {
  // Take out the states from the last to the second. A step into one goes on to wherever that
  // leaves for, and its chance is replaced by the number of visits that it brings there.
  for last in reverse 1..chances.size {
    leaving = share.sum(chances[last][..last])
    exits = List.filled_by(last, to => (to, chances[last][to])).filter(exit => not exit.1.is_zero())
    for edit row in chances[..last] {
      if row[last].is_zero() { continue }
      visits = row[last].over(leaving)
      row[last] = visits
      for (to, chance) in exits { row[to] = row[to].plus(visits.times(chance)) }
    }
  }

  // Put them back in order, and count each one's visits for each visit to the first.
  var counts: List<Share> = [Share.of(1.0)]
  for to in 1..chances.size {
    counts.push(share.sum(List.filled_by(to, from => counts[from].times(chances[from][to]))))
  }

  total = share.sum(counts)
  counts.map(count => count.over(total))
}
