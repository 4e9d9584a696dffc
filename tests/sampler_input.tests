import moveaudit { Acceptance, SamplerMove, SamplerProblem, audit_sampler }
import ./helpers/larger { Larger }
import ./helpers/samplers { Odds, Sampler, flips, ladder, refused_flip }
import ./helpers/searches { Drawn }

test "a target weight under 1 is refused" {
  expect flips([1, each(0, -1, Int.min_value())]).report() fails :bad_target_weight(1)
}

test "an acceptance that isn't a chance is refused" {
  accept = each((3, 2), (-1, 2), (0, 0), (1, 0), (-1, -2), (0, -1))
  expect flips([1, 1], back: accept).report() fails :bad_acceptance(1)
}

test "any acceptance from 0 to 1 is allowed, and any target weight from 1 up" {
  most = Int.max_value()
  accept = each((0, 1), (2, 4), (7, 7), (most, most))
  expect flips([1, each(1, most)], back: accept).report() succeeds
}

test "the acceptance of a move that's never proposed isn't checked" {
  var sampler = flips([1, 1], back: (3, 0))
  sampler.search.moves[1][0].weight = 0
  expect sampler.report() succeeds
}

test "a move has to have a valid acceptance even if it goes nowhere" {
  var sampler = Sampler([1, 1])
  sampler.add("go", 1, each(1, 9), accept: (3, 2))
  expect sampler.report() fails :bad_acceptance(1)
}

test "a sampler is refused for whatever a plain search is" {
  expect Sampler([]).report() fails :no_states
  expect audit_sampler([7, 7], _ => 0, _ => 1, _ => []) fails :repeated_state(1)

  var negative = flips([1, 1])
  negative.search.moves[1][0].weight = -1
  expect negative.report() fails :negative_weight(1)

  var heavy = flips([1, 1])
  heavy.add("flip", 1, 0, weight: Int.max_value(), accept: (0, 1))
  expect heavy.report() fails :too_much_weight(1)
}

test "a sampler's refusal says which state is at fault" {
  expect "{SamplerProblem.bad_target_weight(7)}" == "state 7 has a target weight under 1"
  expect "{SamplerProblem.bad_acceptance(7)}"
    == "a move from state 7 has an acceptance outside 0 to 1, or with a denominator under 1"
}

test "a move is always accepted unless it says otherwise" {
  expect SamplerMove { kind: "go", to: 0, cost_change: 0 }.acceptance == Acceptance(1, 1)
}

data Broken {}

fn one_unless(is_broken: Bool) -> Int {
  if is_broken { fail Broken {} }
  1
}

test "a failure of any of the author's functions is passed on" {
  broken = each(0..3)
  expect audit_sampler(
    [0],
    _ => one_unless(broken == 0),
    _ => one_unless(broken == 1),
    _ => [SamplerMove { kind: "go", to: 0, cost_change: one_unless(broken == 2) }],
  ) fails Broken {}
}

test "each of a sampler's functions is called once for each state" {
  var costed = List<Int>(), weighed = List<Int>(), expanded = List<Int>()
  _ = audit_sampler(
    [5, 3],
    state => {
      costed.push(state)
      0
    },
    state => {
      weighed.push(state)
      1
    },
    state => {
      expanded.push(state)
      [SamplerMove { kind: "go", to: 9, cost_change: 0 }]
    },
  )

  expect costed == [5, 3] and weighed == [5, 3] and expanded == [5, 3]
}

test "a move to an invalid state is only stray if it's sometimes accepted" {
  expect ladder((0, 1)).report().stray_moves.is_empty()
  expect ladder((1, 2)).report().stray_moves.map(move => (move.from, move.to)) == [(2, 3)]
}

test "a move that's never accepted leads nowhere, but its cost is checked" {
  report = refused_flip().report()
  expect report.wrong_costs.map(move => (move.from, move.claimed, Int(move.actual))) == [(0, 5, 1)]
  expect report.unreachable.map(group => group.states) == [[1]]
  expect report.dead_ends.map(group => group.states) == [[0]]
}

fn expect_findings_of_search(sampler: Sampler) {
  report = sampler.report()
  expect report.wrong_costs == sampler.search.report().wrong_costs

  plain = sampler.accepted().report()
  expect report.states == plain.states and report.best_cost == plain.best_cost
  expect report.stray_moves == plain.stray_moves
  expect report.islands == plain.islands and report.is_connected() == plain.is_connected()
  expect report.unreachable == plain.unreachable and report.dead_ends == plain.dead_ends
  expect report.traps == plain.traps
  expect report.unnecessary_kinds == plain.unnecessary_kinds
  expect report.removable_together == plain.removable_together
}

test "a sampler's routes are those of the moves that can be accepted" (drawn: Drawn, odds: Odds) {
  expect_findings_of_search(odds.sampler(drawn.search()))
}

test "a larger sampler's routes are those of the moves that can be accepted" (
  larger: Larger,
  odds: Odds,
) {
  expect_findings_of_search(odds.sampler(larger.search()))
}
