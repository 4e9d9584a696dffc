import moveaudit { Fraction, KindSummary, Move, Report, UnevenPair }
import ./helpers/searches { Search }

// Five states in a ring. Each can step either way, or restart at state 0 and claim no change.
fn ring_with_restarts() -> Search {
  var search = Search([0, 1, 2, 2, 1])
  for state in 0..5 {
    search.one_way("step", state, (state + 1) % 5)
    search.one_way("step", state, (state + 4) % 5)
    search.moves[state].push(Move { kind: "restart", to: 0, cost_change: 0 })
  }

  search
}

// The same, but the step from 4 to 3 claims 7.
fn ring_with_wrong_step() -> Search {
  var search = ring_with_restarts()
  search.moves[4][1].cost_change = 7
  search
}

// Three states in a ring, with a "turn" to the next, and perhaps a move "back".
fn turns(has_way_back: Bool) -> Search {
  var search = Search([0, 0, 0])
  for state in 0..3 {
    search.one_way("turn", state, (state + 1) % 3)
    if has_way_back { search.one_way("back", state, (state + 2) % 3) }
  }

  search
}

test "an excused restart isn't faulty, and its findings are still listed" {
  report = ring_with_restarts().report()
  expect report.faulty_kinds() == ["restart"] and not report.is_clean()

  judged = report.excusing(["restart"])
  expect judged.faulty_kinds().is_empty() and judged.is_clean()
  expect judged.report == report
  expect report.wrong_costs.size == 4 and report.missing_reversals.size == 2
  expect report.uneven_pairs.size == 4 and report.unnecessary_kinds == ["restart"]
}

test "another kind's wrong cost still counts, and keeps its place in the list" {
  judged = ring_with_wrong_step().report().excusing(["restart"])
  expect judged.faulty_kinds() == ["step"] and not judged.is_clean()
  expect judged.report.wrong_costs.map(move => move.kind)
    == ["restart", "restart", "restart", "step", "restart"]
}

test "an uneven pair counts until every kind that's blamed for it is excused" {
  var search = Search([0, 0, 0, 0])
  for state in 0..4 {
    if state > 0 { search.one_way("left", state, state - 1) }
    if state < 3 { search.one_way("right", state, state + 1) }
  }

  one = search.report().excusing(["left"])
  both = search.report().excusing(["left", "right"])
  expect one.faulty_kinds() == ["right"] and not one.is_clean()
  expect both.faulty_kinds().is_empty() and both.is_clean()
  for pairs in [one.report.uneven_pairs, both.report.uneven_pairs] {
    expect pairs == [
      UnevenPair { from: 0, to: 1, forward: Fraction(1, 1), reverse: Fraction(1, 2) },
      UnevenPair { from: 3, to: 2, forward: Fraction(1, 1), reverse: Fraction(1, 2) },
    ]
  }
}

test "an excused kind's moves are still links" {
  judged = turns(has_way_back: false).report().excusing(["turn"])
  expect judged.report.missing_reversals.size == 3 and judged.report.uneven_pairs.size == 3
  expect judged.report.is_connected() and judged.report.unnecessary_kinds.is_empty()
  expect judged.is_clean()
}

test "an excused kind's moves are still reversals" {
  judged = turns(has_way_back: true).report().excusing(["back"])
  expect judged.report.missing_reversals.is_empty() and judged.report.uneven_pairs.is_empty()
  expect judged.is_clean()
}

test "the names of excused kinds match exactly" {
  judged = ring_with_restarts().report().excusing([each("Restart", "restart ", "re", "")])
  expect judged.faulty_kinds() == ["restart"] and not judged.is_clean()
}

test "a name that's repeated, or that no move has, does no harm" {
  report = ring_with_restarts().report()
  expect report.excusing(["restart", "kick", "restart"]) == report.excusing(["restart"])
}

test "a move to an invalid state is never clean, though its excused kind isn't called faulty" {
  var search = Search([0])
  search.moves[0].push(Move { kind: "restart", to: 1, cost_change: 0 })
  judged = search.report().excusing(["restart"])
  expect judged.faulty_kinds().is_empty() and not judged.is_clean()
}

test "a dead end is never clean, though the kind that leads into it is excused" {
  var search = Search([0, 0])
  search.one_way("restart", 1, 0)
  judged = search.report().excusing(["restart"])
  expect judged.faulty_kinds().is_empty() and not judged.is_clean()
}

test "a kind that an excused one makes uneven, by its share of the proposals, is still faulty" {
  var search = ring_with_restarts()
  search.moves[0].retain(move => move.kind != "restart")
  judged = search.report().excusing(["restart"])
  expect judged.faulty_kinds() == ["step"] and not judged.is_clean()
}

test "the text marks an excused kind, and its headline says that faults were excused" {
  expect "{ring_with_restarts().report().excusing(["restart"])}".starts_with("""
    No unexcused faults in 5 states. The best cost is 0.
    Move kinds (2)
      step: ok, 10 moves
      restart: excused, 5 moves, 4 wrong costs, 2 missing reversals, 4 uneven pairs
    """)
}

test "an excused kind's examples don't crowd out another's" {
  judged = ring_with_wrong_step().report().excusing(["restart"])
  page = judged.describe(state => "{state}", examples: 3)
  expect page.starts_with("Faults found")
  expect page.contains("""
    Wrong costs (5)
      step: 4 -> 3 claims 7, but is 1
      restart: 1 -> 0 claims 0, but is -1
      restart: 2 -> 0 claims 0, but is -2
      and 2 more
    """)
}

test "an excused kind that has no faults is ok, and leaves the headline alone" {
  expect "{turns(has_way_back: true).report().excusing(["back"])}".starts_with("""
    No faults in 3 states. The best cost is 0.
    Move kinds (2)
      turn: ok, 3 moves
      back: ok, 3 moves
    """)
}

test "names that are repeated, or that no move has, don't change the text" {
  report = ring_with_restarts().report()
  expect "{report.excusing(["Restart"])}" == "{report}"
  expect "{report.excusing(["restart", "kick", "restart"])}" == "{report.excusing(["restart"])}"
}

test "a kind is excused by its own name, and not by how the text quotes it" {
  var search = Search([0])
  search.moves[0].push(Move { kind: "kick, hard", to: 0, cost_change: 1 })
  expect "{search.report().excusing(["kick, hard"])}".contains(`"kick, hard": excused, 1 move`)
  expect not search.report().excusing([`"kick, hard"`]).is_clean()
}

test "an audit is clean if only an excused restart joins the odd states to the even ones" {
  var search = Search(List.filled(6, 0))
  for state in 0..6 {
    for ahead in [2, 4] { search.one_way("step", state, (state + ahead) % 6) }
    for to in 0..6 { search.one_way("restart", state, to) }
  }

  judged = search.report().excusing(["restart"])
  expect judged.is_clean()
  expect "{judged}" == """
    No faults in 6 states. The best cost is 0.
    Move kinds (2)
      step: ok, 12 moves
      restart: ok, 36 moves
    Each unnecessary by itself: step
    Removable together: step
    """
}

test "the headline finds faults if an excused kind strays, though no kind is marked faulty" {
  var search = Search([0, 0])
  search.both_ways("flip", 0, 1)
  for state in 0..2 {
    search.moves[state].push(Move { kind: "restart", to: 9, cost_change: 0 })
  }

  judged = search.report().excusing(["restart"])
  expect judged.faulty_kinds().is_empty() and not judged.is_clean()
  expect "{judged}" == """
    Faults found in 2 states. The best cost is 0.
    Move kinds (2)
      flip: ok, 2 moves
      restart: excused, 2 moves, 2 invalid destinations
    Moves to invalid states (2)
      restart: 0 -> 9
      restart: 1 -> 9
    Each unnecessary by itself: restart
    Removable together: restart
    """
}

// Neither pattern would build if its type gained a field.
test "a program that excuses nothing can still list every field of a report and of a kind" {
  Report {
    states: _,
    best_cost: _,
    kinds,
    wrong_costs: _,
    stray_moves: _,
    missing_reversals: _,
    uneven_pairs: _,
    biased_states: _,
    islands: _,
    unreachable: _,
    dead_ends: _,
    traps: _,
    unnecessary_kinds: _,
    removable_together: _,
  } = ring_with_restarts().report()

  KindSummary { name, moves, wrong_costs, stray_moves, missing_reversals, uneven_pairs } = kinds[1]
  expect name == "restart"
  expect [moves, wrong_costs, stray_moves, missing_reversals, uneven_pairs] == [5, 4, 0, 2, 4]
}
