// Follows the README's advice for samplers.

import random

import moveaudit { Acceptance, BigFraction, SamplerMove, SamplerReport, audit_sampler }
import ./helpers/samplers { Odds, Sampler, flips }
import ./helpers/searches { Drawn }

const readme: [u8] = embed "../README.md"

// A sampler that proposes each state evenly. A state is its own cost.
fn audit_costs(
  costs: [Int],
  target_weight: fn(Int) -> Int,
  accept: fn(Int, Int) -> Acceptance,
) -> SamplerReport<Int> {
  audit_sampler(costs, cost => cost, target_weight, from => {
    costs.map(to => SamplerMove {
      kind: "go",
      to,
      cost_change: to - from,
      acceptance: accept(from, to),
    })
  })
}

fn expect_temperature(report: SamplerReport<Int>, temperature: F64) {
  expect report.is_clean() and report.unbalanced_pairs.is_empty()
  :found(visits) = report.long_run else panic("a clean sampler has long-run shares")
  odds = report.states.map(cost => (-F64(cost - report.best_cost) / temperature).exp())
  var total = 0.0
  for each in odds { total += each }
  for at, share in visits.shares { expect (share.to_float() - odds[at] / total).abs() < 1e-9 }
}

test "powers of a and b give a temperature exactly" {
  (a, b, span) = each((1, 2, 62), (2, 3, 39), (9, 10, 18))
  (best, worst) = (-5, span - 5)
  report = audit_costs(
    [best, best + 1, best + 7, worst],
    cost => a.pow(cost - best) * b.pow(worst - cost),
    (from, to) => Acceptance(a.pow(max(to - from, 0)), b.pow(max(to - from, 0))),
  )

  expect_temperature(report, 1.0 / (F64(b) / F64(a)).ln())
}

fn rounded(rise: Int, temperature: F64) -> Int {
  max(1, (1e18 * (-F64(rise) / temperature).exp()).to_int() else panic("it's at most 1e18"))
}

test "rounded weights give any temperature, if the acceptances come from them" {
  temperature = each(0.01, 1.7, 250.0)
  report = audit_costs(
    [3, 4, 9, 40, 5000],
    cost => rounded(cost - 3, temperature),
    (from, to) => {
      (here, there) = (rounded(from - 3, temperature), rounded(to - 3, temperature))
      Acceptance(min(there, here), here)
    },
  )

  expect_temperature(report, temperature)
}

test "acceptances that are rounded by themselves miss the target" {
  report = audit_costs(
    [3, 4, 9],
    cost => rounded(cost - 3, 1.7),
    (from, to) => { Acceptance(rounded(max(to - from, 0), 1.7), rounded(0, 1.7)) },
  )

  expect not report.keeps_target
  expect report.long_run is :found(visits) and visits.distance < 1e-9
}

// States in a line, where a step off the end stays put. The weights are rounded from exp(), and so
// is each acceptance, by itself.
fn rounded_line(costs: [Int], temperature: F64) -> Sampler {
  best = costs.min() else panic("there's a state")
  var sampler = Sampler(costs.map(cost => rounded(cost - best, temperature)))
  sampler.search.costs = costs
  for from in sampler.states() {
    for to in [max(from - 1, 0), min(from + 1, costs.size - 1)] {
      rise = max(costs[to] - costs[from], 0)
      sampler.add("step", from, to, accept: (rounded(rise, temperature), rounded(0, temperature)))
    }
  }

  sampler
}

test "rounded acceptances miss across a high barrier by as much as the README says" {
  var sampler = rounded_line([0, 50, 1], 1.0)
  expect sampler.targets == [1_000_000_000_000_000_000, 1, 367_879_441_171_442_304]
  expect sampler.acceptances[2][0] == Acceptance(1, 1_000_000_000_000_000_000)
  expect "{sampler.report()}".contains("distance from the target is 0.231058579.")

  sampler.acceptances[2][0] = Acceptance(1, sampler.targets[2])
  expect sampler.report().is_clean()
  expect readme.contains("a distance of 0.23")
}

test "a miss from rounded acceptances is real, and acceptances from the weights mend it" (
  seed: u64,
) {
  var rng = random.new(seed)
  var sampler = rounded_line(List.filled_by(rng.between(2, 6), _ => rng.below(70)), 1.0)
  var gaps = 0.0
  for state, share in sampler.exact_shares() {
    gaps += share.minus(sampler.target_share(state)).to_float().abs()
  }

  expect sampler.report().long_run is :found(visits) and (visits.distance - gaps / 2.0).abs() < 1e-9

  for from, here in sampler.targets {
    for index, move in sampler.search.moves[from] {
      sampler.acceptances[from][index] = Acceptance(min(sampler.targets[move.to], here), here)
    }
  }

  expect sampler.report().is_clean()
}

fn as_acceptance(fraction: BigFraction) -> Acceptance? {
  Acceptance(try fraction.numerator.to_int(), try fraction.denominator.to_int())
}

// The same sampler, where the moves of each unbalanced pair have their Hastings acceptances.
fn with_hastings(take sampler: Sampler) -> Sampler {
  var mended = sampler
  for pair in mended.report().unbalanced_pairs {
    for (from, to, hastings) in [
      (pair.from, pair.to, some(pair.forward_hastings)),
      (pair.to, pair.from, pair.reverse_hastings),
    ] {
      for index, move in mended.search.moves[from] {
        if move.to == to and hastings is some(fraction) {
          mended.acceptances[from][index] = as_acceptance(fraction) else panic("it's small")
        }
      }
    }
  }

  mended
}

test "a sampler that's given its Hastings acceptances balances" (drawn: Drawn, odds: Odds) {
  // With huge target weights they wouldn't fit in an Int.
  report = with_hastings(Odds { ..odds, targets: :few }.sampler(drawn.search())).report()
  expect report.unbalanced_pairs.is_empty() and report.keeps_target
}

fn expect_shares(report: SamplerReport<Int>, shares: [F64]) {
  :found(visits) = report.long_run else panic("it has long-run shares")
  expect visits.shares.size == shares.size
  for at, share in visits.shares { expect (share.to_float() - shares[at]).abs() < 1e-9 }
}

test "Hastings acceptances stop all the moves of a one-way ring" {
  var ring = Sampler([1, 1, 1])
  for from, below in [3, 2, 2] { ring.add("turn", from, (from + 1) % 3, accept: (1, below)) }
  before = ring.report()
  expect_shares(before, [3.0 / 7.0, 2.0 / 7.0, 2.0 / 7.0])
  expect before.unbalanced_pairs.size == 3
  for pair in before.unbalanced_pairs {
    expect pair.forward_hastings == BigFraction(0, 1) and pair.reverse_hastings is none
  }

  after = with_hastings(ring).report()
  expect after.keeps_target and after.faulty_kinds().is_empty()
  expect after.islands.size == 3 and after.period is none and not after.is_clean()
}

test "Hastings acceptances leave two states that flip with a period of 2" {
  sampler = flips([1, 1], there: (1, 2), back: (1, 3))
  before = sampler.report()
  expect_shares(before, [0.4, 0.6])
  expect "{before}".contains("""
    Unbalanced pairs (1)
      0 -> 1 has flow 1/4, and back has 1/6. Hastings accepts 1, and 1 back
    """)

  after = with_hastings(sampler).report()
  expect after.keeps_target and after.period == 2 and not after.is_clean()
}

test "a Hastings acceptance can be too large to give back" {
  most = Int.max_value()
  report = audit_sampler(
    [0, 1],
    _ => 0,
    state => if state == 0 { most } else { 1 },
    state => {
      flip = SamplerMove { kind: "flip", to: 1 - state, cost_change: 0 }
      [flip, SamplerMove { kind: "stay", to: state, cost_change: 0, weight: state }]
    },
  )

  hastings = report.unbalanced_pairs[0].forward_hastings
  expect "{hastings}" == "1/18446744073709551614" and as_acceptance(hastings) is none
}
