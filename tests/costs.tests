import moveaudit { Move, StrayMove, WrongCost }
import ./helpers/larger { Larger }
import ./helpers/searches { Drawn, Search }

test "a change that's off by one is reported, and a right one beside it isn't" {
  var search = Search([10, 7])
  search.both_ways("flip", 0, 1)
  search.moves[0].push(Move { kind: "jump", to: 1, cost_change: -2 })
  expect search.report().wrong_costs
    == [WrongCost { kind: "jump", from: 0, index: 1, to: 1, claimed: -2, actual: -3 }]
}

test "a move that changes nothing has to claim 0" {
  var search = Search([4])
  search.moves[0].push(Move { kind: "stay", to: 0, cost_change: 1 })
  expect search.report().wrong_costs.map(wrong => wrong.actual) == [0]
}

test "a change that's only right if it wraps around is wrong" {
  var search = Search([Int.min_value(), Int.max_value()])
  search.moves[0].push(Move { kind: "up", to: 1, cost_change: -1 })
  expect search.report().wrong_costs.map(wrong => wrong.actual) == [(i128(1) << 64) - 1]
}

test "each stray move has its own kind and destination" {
  var search = Search([0, 0])
  search.both_ways("flip", 0, 1)
  search.moves[1].push(Move { kind: "grow", to: 7, cost_change: 0 })
  search.moves[1].push(Move { kind: "leap", to: 9, cost_change: 0 })
  expect search.report().stray_moves == [
    StrayMove { kind: "grow", from: 1, index: 1, to: 7 },
    StrayMove { kind: "leap", from: 1, index: 2, to: 9 },
  ]
}

fn expect_plain_costs_and_strays(search: Search) {
  var wrong = List<WrongCost>(), stray = List<StrayMove<Int>>()
  for from, moves in search.moves {
    for index, move in moves {
      if move.weight == 0 { continue }
      if move.to >= search.costs.size {
        stray.push(StrayMove { kind: move.kind, from, index, to: search.name(move.to) })
      } else if search.costs[from] + move.cost_change != search.costs[move.to] {
        actual = search.costs[move.to] - search.costs[from]
        claimed = move.cost_change
        wrong.push(WrongCost { kind: move.kind, from, index, to: move.to, claimed, actual })
      }
    }
  }

  report = search.report()
  expect report.wrong_costs == wrong
  expect report.stray_moves == stray
  expect report.states == search.states().map(position => search.name(position))
}

test "wrong costs and stray moves match a plain search for them" (drawn: Drawn) {
  expect_plain_costs_and_strays(drawn.search())
}

test "wrong costs and stray moves match on larger searches" (larger: Larger) {
  expect_plain_costs_and_strays(larger.search())
}
