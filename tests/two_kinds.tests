// Follows the README's advice for a search that first picks one of two kinds evenly, and then one
// of that kind's moves.

import moveaudit { Move, audit }

fn weigh(first: [Move<Int>], second: [Move<Int>]) -> List<Move<Int>> {
  first.map(move => Move { ..move, weight: second.size })
    + second.map(move => Move { ..move, weight: first.size })
}

test "a state where one kind has no moves still has the other's checked" {
  // An empty bag has nothing to drop, and a full one has nothing to add.
  add = Move { kind: "add", to: 1, cost_change: 99 }
  drop = Move { kind: "drop", to: 0, cost_change: -1 }
  report = audit(
    [0, 1],
    items => items,
    items => {
      if items == 0 { weigh([add], []) } else { weigh([], [drop]) }
    },
  )

  expect report.wrong_costs.map(move => move.kind) == ["add"]
  expect report.is_connected()
}
