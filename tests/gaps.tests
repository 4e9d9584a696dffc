// Compares the order of the long-run shares in a sampler's text with their exact gaps.

import random

import ./helpers/exact { Exact }
import ./helpers/reading { lines_under }
import ./helpers/samplers { Sampler, drift }

// A Metropolis sampler on a ring, whose acceptances are cut off after some decimal places. Its
// weights are of all sizes, and repeat, so gaps are often equal. With just two weights, even those
// of a large share and a tiny one are.
fn cut_off_ring(seed: u64) -> Sampler {
  var rng = random.new(seed)
  weights = List.filled_by(rng.between(2, 4), _ => rng.between(1, 1 << rng.below(60)))
  targets = List.filled(rng.between(1, 3), weights).flat_map(each => each)
  whole = Int(10).pow(rng.between(1, 18))
  var sampler = Sampler(targets)
  for from, here in targets {
    for to in [(from + 1) % targets.size, (from + targets.size - 1) % targets.size] {
      part = min(targets[to], here).mul_div(whole, here, :floor) else panic("it's at most whole")
      sampler.add("step", from, to, accept: (max(part, 1), whole))
    }
  }

  sampler
}

fn states_shown(sampler: Sampler) -> List<Int> {
  page = sampler.report().describe(state => "{state}", examples: 9999)
  lines = lines_under(page, "Long-run shares")
  expect lines.all(line => line.contains(", and its target is "))
  lines.map(line => line.cut(' ').0.to_int() else panic("it's a state"))
}

fn distance(a: Exact, b: Exact) -> Exact {
  if a.exceeds(b) { a.minus(b) } else { b.minus(a) }
}

test "larger gaps come first, and equal ones are in the states' order" (seed: u64) {
  sampler = cut_off_ring(seed)
  shares = sampler.exact_shares()
  gaps = sampler.states().map(state => distance(shares[state], sampler.target_share(state)))

  // Each gap as a part of its state's target. Rounding can hide one that's under 1e-13.
  misses = sampler.states().map(state => gaps[state].over(sampler.target_share(state)).to_float())
  has_far_out = misses.any(miss => miss > 0.9e-6)

  shown = states_shown(sampler)
  expect shown.sorted() == sampler.states()
  for at, later in shown {
    for earlier in shown[..at] {
      expect gaps[later].minus(gaps[earlier]).to_float() < 1e-13
      expect not (misses[earlier] < 1e-15 and misses[later] > 1.1e-6)
      if gaps[earlier] == gaps[later] and not (has_far_out and misses[later] < 1e-13) {
        expect earlier < later
      }
    }
  }
}

test "equal gaps are in order on a long line, where rounding adds up" {
  (toward, away) = each((9, 1), (51, 49), (1_000_001, 1_000_000), (1_000_000, 1_000_003))
  mirrored = drift(1000, state => if state < 500 { (toward, away) } else { (away, toward) })
  var seen = Set<Int>()
  for state in states_shown(mirrored) {
    expect state < 500 or seen.has(999 - state)
    seen.add(state)
  }

  expect seen.size == 1000
}
