// Follows the README's advice for a search that first picks one of two kinds evenly, and then one
// of that kind's moves.

import moveaudit { Fraction, Move, audit }

fn weigh(state: Int, first: [Move<Int>], second: [Move<Int>]) -> List<Move<Int>> {
  (firsts, seconds) = (or_stay(state, first), or_stay(state, second))
  firsts.map(move => Move { ..move, weight: seconds.size })
    + seconds.map(move => Move { ..move, weight: firsts.size })
}

fn or_stay(state: Int, moves: [Move<Int>]) -> List<Move<Int>> {
  if moves.is_empty() { [Move { kind: "stay", to: state, cost_change: 0 }] } else { moves }
}

test "a state where one kind has no moves still has the other's checked" {
  // An empty bag has nothing to drop, and a full one has nothing to add.
  add = Move { kind: "add", to: 1, cost_change: 99 }
  drop = Move { kind: "drop", to: 0, cost_change: -1 }
  report = audit(
    [0, 1],
    items => items,
    items => {
      if items == 0 { weigh(items, [add], []) } else { weigh(items, [], [drop]) }
    },
  )

  expect report.wrong_costs.map(move => move.kind) == ["add"]
  expect report.is_connected()
}

type Count = Int where 0 <= it <= 5

test "each move has an even share of its kind's half of the proposals" (a: Count, b: Count) {
  first = List.filled_by(a, at => Move { kind: "first", to: 1 + at, cost_change: 0 })
  second = List.filled_by(b, at => Move { kind: "second", to: 1 + a + at, cost_change: 0 })

  // Nothing leads back to state 0, so each of its moves makes an uneven pair, which has its chance.
  states = List.filled_by(1 + a + b, state => state)
  report = audit(states, _ => 0, state => if state == 0 { weigh(0, first, second) } else { [] })
  expect report.uneven_pairs.map(pair => pair.forward)
    == first.map(_ => Fraction(1, 2 * a)) + second.map(_ => Fraction(1, 2 * b))
}
