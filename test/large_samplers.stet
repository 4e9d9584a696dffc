// Audits large samplers of several awkward shapes, and prints their times. An argument of 10 makes
// those that have no limit about ten times as large.

import random

import moveaudit { Acceptance, SamplerMove, SamplerReport, audit_sampler }

import ../demo/tours
import ../tests/helpers/sampler_moves { metropolis, with_acceptance }
import ../tests/helpers/timing { timed, wants_larger }

fn main() {
  is_larger = wants_larger()
  scale = if is_larger { 10 } else { 1 }
  timed("tours", () => round_trips(if is_larger { 10 } else { 9 }))
  timed("all pairs", all_pairs)
  timed("rugged cube", rugged_cube)
  timed("petals", () => petals(10_000 * scale))
  timed("parallel moves", () => parallel_moves(2000 * scale))
}

// A Metropolis sampler, for which each four blocks of length halve a tour's weight.
fn round_trips(towns: Size) -> Bool {
  report = audit_sampler(tours.all_tours(towns), tours.length, weight_of, tour => {
    here = weight_of(tour)
    tours.mended(tour).map(each => with_acceptance(each, metropolis(here, weight_of(each.to))))
  })

  report.is_clean() and report.unbalanced_pairs.is_empty() and report.long_run is :found(_)
}

fn weight_of(tour: tours.Tour) -> Int { 1 << (60 - tours.length(tour) / 4) }

// The most states whose shares are solved for, each with a move to every other. The weights are the
// same both ways, so a state's share is its part of them all.
fn all_pairs() -> Bool {
  count = 2048
  report = audit_numbers(
    count,
    _ => 1,
    from => {
      List.filled_by(count, to => move("jump", to, weight: from + to + 1))
    },
  )

  report.unbalanced_pairs.size == count * (count - 1) / 2
    and has_shares(report, state => F64(2 * state + 1 + count) / F64(2 * count * count))
}

// A Metropolis sampler for the wrong target. Its weights are of all sizes, so it mixes slowly.
fn rugged_cube() -> Bool {
  var rng = random.new(1)
  weights = List.filled_by(2048, _ => rng.between(1, 1 << rng.below(52)))
  report = audit_numbers(
    2048,
    _ => 1,
    from => {
      List
        .filled_by(11, bit => from ^ (1 << bit))
        .map(to => move("flip", to, acceptance: metropolis(weights[from], weights[to])))
    },
  )

  total = F64(weights.sum())
  has_shares(report, state => F64(weights[state]) / total)
}

// One-way loops of three that all meet at state 0, whose flows cancel out over many denominators.
fn petals(count: Size) -> Bool {
  report = audit_numbers(
    1 + 2 * count,
    state => if state == 0 { count } else { 1 },
    from => {
      if from == 0 {
        return List.filled_by(count, petal => petal_move(petal, 1 + 2 * petal))
      }

      [petal_move((from - 1) / 2, if from % 2 == 1 { from + 1 } else { 0 })]
    },
  )

  report.is_clean() and report.unbalanced_pairs.size == 3 * count
}

fn petal_move(petal: Int, to: Int) -> SamplerMove<Int> {
  move("turn", to, acceptance: Acceptance(1, (1 << 40) + petal))
}

// Two states, whose flows are sums of this many fractions with different denominators.
fn parallel_moves(count: Size) -> Bool {
  report = audit_numbers(
    2,
    state => 1 + state,
    from => {
      List.filled_by(count, at => move("flip", 1 - from, acceptance: Acceptance(1, (1 << 60) + at)))
    },
  )

  report.unbalanced_pairs.size == 1 and has_shares(report, _ => 0.5)
}

// Even a tiny share has to be right to nine digits.
fn has_shares(report: SamplerReport<Int>, expected: fn(Int) -> F64) -> Bool {
  :found(visits) = report.long_run else return false
  report.states.all(state => (visits.shares[state].to_float() / expected(state) - 1.0).abs() < 1e-9)
}

fn audit_numbers(
  count: Size,
  target_weight: fn(Int) -> Int,
  moves: fn(Int) -> List<SamplerMove<Int>>,
) -> SamplerReport<Int> {
  audit_sampler(List.filled_by(count, state => state), _ => 0, target_weight, moves)
}

fn move(
  kind: Str,
  to: Int,
  weight: Int = 1,
  acceptance: Acceptance = Acceptance(1, 1),
) -> SamplerMove<Int> {
  SamplerMove { kind, to, cost_change: 0, weight, acceptance }
}
