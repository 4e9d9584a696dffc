import moveaudit { Move }
import ./helpers/searches { Search }

test "a clean report has no empty headings" {
  var search = Search([3, 4])
  search.both_ways("flip", 0, 1)
  expect "{search.report()}" == """
    No faults in 2 states. The best cost is 3.
    Move kinds (1)
      flip: ok, 2 moves
    """
}

test "each finding has a heading, and says how many examples were left out" {
  var search = Search([5, 2, 2, 0])
  search.moves[0].push(Move { kind: "drop", to: 1, cost_change: 3 })
  search.both_ways("swap", 1, 2)
  search.moves[3].push(Move { kind: "grow", to: 4, cost_change: 1 })
  expect search.report().describe(state => "s{state}", examples: 1) == """
    Faults found in 4 states. The best cost is 0.
    Move kinds (3)
      drop: FAULTY, 1 move, 1 wrong cost, 1 missing reversal, 1 uneven pair
      swap: ok, 2 moves
      grow: FAULTY, 1 move, 1 invalid destination
    Wrong costs (1)
      drop: s0 -> s1 claims 3, but is -3
    Moves to invalid states (1)
      grow: s3 -> s4
    Missing reversals (1)
      drop: s0 -> s1
    Uneven proposals (1)
      s0 -> s1 has chance 1, and back has 0
    Biased states (2)
      s0 loses 100.0% of an even share in one step
      and 1 more
    Islands (2)
      s0 and 2 others, best cost 2
      and 1 more
    Unreachable from elsewhere (1)
      s0, cost 5
    Dead ends (1)
      s1 and 1 other, best cost 2
    Local traps (1)
      s1 and 1 other, best cost 2
    Each unnecessary by itself: grow
    Removable together: grow
    """
}

test "one state's uneven pairs are in the order of its moves" {
  var search = Search([0, 0, 0])
  search.one_way("out", 0, 2)
  search.one_way("out", 0, 1, weight: 2)
  expect "{search.report()}".contains("""
    Uneven proposals (2)
      0 -> 2 has chance 1/3, and back has 0
      0 -> 1 has chance 2/3, and back has 0
    """)
}

test "a tiny bias isn't written as none" {
  var search = Search([0, 0])
  search.both_ways("flip", 0, 1)
  search.one_way("stay", 0, 0, weight: 1_000_000)
  search.one_way("stay", 1, 1, weight: 1_000_001)
  expect "{search.report()}".contains("1 gains under 0.1% of an even share")
}

test "a bias of a fifth of a percent is written as a number" {
  var search = Search([0, 0])
  search.one_way("go", 0, 1)
  search.one_way("stay", 0, 0, weight: 499)
  expect "{search.report()}".contains("1 gains 0.2% of an even share")
}

test "islands are faults in the headline, though no kind is at fault" {
  expect "{Search([0, 0]).report()}" == """
    Faults found in 2 states. The best cost is 0.
    Islands (2)
      0, cost 0
      1, cost 0
    """
}

test "every kind is listed, and one of several stand-ins is kept" {
  var search = Search([0, 0])
  for kind in ["a", "b", "c", "d", "e"] { search.both_ways(kind, 0, 1) }
  expect "{search.report()}" == """
    No faults in 2 states. The best cost is 0.
    Move kinds (5)
      a: ok, 2 moves
      b: ok, 2 moves
      c: ok, 2 moves
      d: ok, 2 moves
      e: ok, 2 moves
    Each unnecessary by itself: a, b, c, d, e
    Removable together: b, c, d, e
    """
}

test "a dead end needn't be a trap, nor a trap a dead end" {
  var search = Search([1, 5, 0])
  search.both_ways("step", 0, 1)
  search.one_way("step", 1, 2)
  expect "{search.report()}".ends_with("""
    Unreachable from elsewhere (1)
      0 and 1 other, best cost 1
    Dead ends (1)
      2, cost 0
    Local traps (1)
      0, cost 1
    """)
}

test "the most biased states come first, whether they gain or lose, and three are shown" {
  var search = Search([0, 0, 0, 0, 0])
  search.one_way("go", 1, 0)
  search.one_way("go", 1, 1, weight: 9)
  search.one_way("go", 4, 2)
  search.one_way("go", 4, 3, weight: 3)
  expect "{search.report()}".contains("""
    Biased states (5)
      4 loses 100.0% of an even share in one step
      3 gains 75.0% of an even share in one step
      2 gains 25.0% of an even share in one step
      and 2 more
    """)
}

test "large counts have commas" {
  expect "{Search(List.filled(1234, 0)).report()}" == """
    Faults found in 1,234 states. The best cost is 0.
    Islands (1,234)
      0, cost 0
      1, cost 0
      2, cost 0
      and 1,231 more
    """
}

test "a kind with a comma in its name isn't mistaken for two that are needed" {
  var search = Search([0, 0, 0])
  search.both_ways("swap", 0, 1)
  search.both_ways("shift", 1, 2)
  search.both_ways("swap, shift", 0, 0)
  expect "{search.report()}".ends_with("""
    Each unnecessary by itself: "swap, shift"
    Removable together: "swap, shift"
    """)
}
