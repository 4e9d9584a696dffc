import moveaudit { Move }
import ./searches { Search }

test "a clean report has no empty headings" {
  var search = Search([3, 4])
  search.both_ways("flip", 0, 1)
  expect "{search.report()}" == """
    No faults in 2 states. The best cost is 3.
    Move kinds (1)
      flip: ok, 2 moves
    """
}

test "each finding has a heading, and says how many examples were left out" {
  var search = Search([5, 2, 2, 0])
  search.moves[0].push(Move { kind: "drop", to: 1, cost_change: 3 })
  search.both_ways("swap", 1, 2)
  search.moves[3].push(Move { kind: "grow", to: 4, cost_change: 1 })
  expect search.report().describe(state => "s{state}", examples: 1) == """
    Faults found in 4 states. The best cost is 0.
    Move kinds (3)
      drop: FAULTY, 1 move, 1 wrong cost, 1 missing reversal, 1 uneven pair
      swap: ok, 2 moves
      grow: FAULTY, 1 move, 1 invalid destination
    Wrong costs (1)
      drop: s0 -> s1 claims 3, but is -3
    Moves to invalid states (1)
      grow: s3 -> s4
    Missing reversals (1)
      drop: s0 -> s1
    Uneven proposals (1)
      s0 -> s1 has chance 1, and back has 0
    Biased states (2)
      s0 loses 100.0% of an even share in one step
      and 1 more
    Islands (2)
      s0 and 2 others, best cost 2
      and 1 more
    Unreachable from elsewhere (1)
      s0, cost 5
    Dead ends (1)
      s1 and 1 other, best cost 2
    Local traps (1)
      s1 and 1 other, best cost 2
    Each unnecessary by itself: grow
    Removable together: grow
    """
}

test "a tiny bias isn't written as none" {
  var search = Search([0, 0])
  search.both_ways("flip", 0, 1)
  search.one_way("stay", 0, 0, weight: 1_000_000)
  search.one_way("stay", 1, 1, weight: 1_000_001)
  expect "{search.report()}".contains("1 gains under 0.1% of an even share")
}
