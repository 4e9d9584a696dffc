import moveaudit { Fraction, MissingReversal, Move, UnevenPair }
import ./helpers/larger { Larger }
import ./helpers/searches { Drawn, Search }

test "a move may be undone by one of another kind" {
  var search = Search([0, 0])
  search.one_way("insert", 0, 1)
  search.one_way("remove", 1, 0)
  report = search.report()
  expect report.missing_reversals.is_empty() and report.uneven_pairs.is_empty()
}

test "a way back that's never proposed isn't a reversal" {
  var search = Search([0, 0])
  search.one_way("insert", 0, 1)
  search.one_way("remove", 1, 0, weight: 0)
  report = search.report()
  expect report.missing_reversals == [MissingReversal { kind: "insert", from: 0, index: 0, to: 1 }]
  expect report.uneven_pairs
    == [UnevenPair { from: 0, to: 1, forward: Fraction(1, 1), reverse: Fraction(0, 1) }]
}

test "equal weights are uneven if one state has more moves" {
  var search = Search([0, 0, 0])
  search.both_ways("step", 0, 1)
  search.both_ways("step", 1, 2)
  expect search.report().uneven_pairs == [
    UnevenPair { from: 0, to: 1, forward: Fraction(1, 1), reverse: Fraction(1, 2) },
    UnevenPair { from: 2, to: 1, forward: Fraction(1, 1), reverse: Fraction(1, 2) },
  ]

  // The usual mend is to stay put in place of stepping off the end.
  search.one_way("step", 0, 0)
  search.one_way("step", 2, 2)
  expect search.report().uneven_pairs.is_empty()
}

test "moves to the same destination are added together" {
  // In floats, 1/10 + 2/10 isn't 30/100.
  var search = Search([0, 0])
  search.one_way("swap", 0, 1, weight: 1)
  search.one_way("stay", 0, 0, weight: 7)
  search.one_way("shift", 0, 1, weight: 2)
  search.one_way("swap", 1, 0, weight: 30)
  search.one_way("stay", 1, 1, weight: 70)
  expect search.report().uneven_pairs.is_empty()
}

test "a difference that's too small for a float is found" {
  most = Int.max_value()
  var search = Search([0, 0])
  search.one_way("flip", 0, 1, weight: most - 1)
  search.one_way("stay", 0, 0)
  search.one_way("flip", 1, 0, weight: most - 2)
  search.one_way("stay", 1, 1)
  forward = Fraction(most - 1, most)
  back = Fraction(most - 2, most - 1)
  expect search.report().uneven_pairs == [UnevenPair { from: 0, to: 1, forward, reverse: back }]
}

test "a stray move takes its share of the proposals" {
  var search = Search([0, 0])
  search.both_ways("flip", 0, 1)
  search.moves[1].push(Move { kind: "flip", to: 9, cost_change: 0 })
  expect search.report().uneven_pairs.map(pair => pair.reverse) == [Fraction(1, 2)]
}

fn expect_plain_reversals(search: Search) {
  var expected = List<MissingReversal>()
  for from, moves in search.moves {
    for index, move in moves {
      if move.weight == 0 or move.to >= search.costs.size { continue }
      if not search.moves[move.to].any(back => back.to == from and back.weight > 0) {
        expected.push(MissingReversal { kind: move.kind, from, index, to: move.to })
      }
    }
  }

  expect search.report().missing_reversals == expected
}

test "missing reversals match a plain search for them" (drawn: Drawn) {
  expect_plain_reversals(drawn.search())
}

test "missing reversals match on larger searches" (larger: Larger) {
  expect_plain_reversals(larger.search())
}

fn expect_plain_uneven_pairs(search: Search) {
  var expected = List<UnevenPair>()
  for from in 0..search.costs.size {
    for to in 0..search.costs.size {
      (a, b) = search.chance(from, to)
      (c, d) = search.chance(to, from)
      if a * d > c * b {
        expected.push(UnevenPair { from, to, forward: Fraction(a, b), reverse: Fraction(c, d) })
      }
    }
  }

  expect search.report().uneven_pairs.sorted_by(pair => (pair.from, pair.to)) == expected
}

test "uneven pairs match a comparison of every two states" (drawn: Drawn) {
  expect_plain_uneven_pairs(drawn.search())
}

test "uneven pairs match on larger searches" (larger: Larger) {
  expect_plain_uneven_pairs(larger.search())
}
