import moveaudit { KindSummary, Move }
import ./helpers/larger { Larger }
import ./helpers/searches { Drawn, Search }

test "a single state with no moves is clean" { expect Search([7]).report().is_clean() }

test "a trap and an unnecessary kind aren't faults" {
  var search = Search([1, 5, 0])
  search.both_ways("step", 0, 1)
  search.both_ways("step", 1, 2)
  search.one_way("stay", 0, 0)
  search.one_way("stay", 2, 2)
  report = search.report()
  expect report.is_clean() and report.traps.size == 1 and report.unnecessary_kinds == ["stay"]
}

test "islands aren't clean, though no kind is at fault" {
  report = Search([0, 0]).report()
  expect not report.is_clean() and report.faulty_kinds().is_empty()
}

test "a kind that's even by itself isn't blamed for another's bias" {
  var search = Search([0, 0])
  search.both_ways("swap", 0, 1)
  search.one_way("shift", 0, 1)
  search.one_way("shift", 1, 1)
  report = search.report()
  expect report.faulty_kinds() == ["shift"]
  expect report.kinds == [
    KindSummary { name: "swap", moves: 2 },
    KindSummary { name: "shift", moves: 2, uneven_pairs: 1 },
  ]
}

test "a kind is blamed exactly, though the weights' products don't fit in an Int" {
  // Both totals are 2^62. "swap" is even, and "shift" is off by a multiple of 2^64 over 2^124.
  var search = Search([0, 0])
  for (from, shift) in [(0, 4), (1, 8)] {
    search.one_way("swap", from, 1 - from, weight: 1 << 61)
    search.one_way("shift", from, 1 - from, weight: shift)
    search.one_way("stay", from, from, weight: (1 << 61) - shift)
  }

  expect search.report().faulty_kinds() == ["shift"]
}

// Whether the moves that pass `keep` are as likely to go from `a` to `b` as back.
fn is_even(search: Search, a: Int, b: Int, keep: fn(Move<Int>) -> Bool) -> Bool {
  there = search.moves[a].filter(move => move.to == b and keep(move)).sum(move => move.weight)
  back = search.moves[b].filter(move => move.to == a and keep(move)).sum(move => move.weight)
  there * search.chance(b, a).1 == back * search.chance(a, b).1
}

fn plain_summary(search: Search, name: Text) -> KindSummary {
  var kind = KindSummary { name }
  for from, moves in search.moves {
    for move in moves.filter(move => move.kind == name and move.weight > 0) {
      kind.moves += 1
      if move.to >= search.costs.size {
        kind.stray_moves += 1
        continue
      }

      if move.cost_change != search.costs[move.to] - search.costs[from] { kind.wrong_costs += 1 }
      if search.chance(move.to, from).0 == 0 { kind.missing_reversals += 1 }
    }

    for to in 0..from {
      is_pair_even = is_even(search, from, to, _ => true)
      is_kind_even = is_even(search, from, to, move => move.kind == name)
      if not is_pair_even and not is_kind_even { kind.uneven_pairs += 1 }
    }
  }

  kind
}

fn expect_plain_verdict(search: Search) {
  report = search.report()
  summaries = search.kinds().map(name => plain_summary(search, name))
  expect report.kinds == summaries

  faulty = summaries.filter(kind => kind != KindSummary { name: kind.name, moves: kind.moves })
  expect report.faulty_kinds() == faulty.map(kind => kind.name)

  is_connected = search.reach((_, _) => true).all(row => not row.has(false))
  expect report.is_connected() == is_connected
  expect report.is_clean() == (is_connected and report.faulty_kinds().is_empty())

  for names in search.excuses() {
    judged = report.excusing(names)
    unexcused = faulty.map(kind => kind.name).filter(name => not names.has(name))
    expect judged.report == report and judged.faulty_kinds() == unexcused
    expect judged.is_clean()
      == (is_connected and unexcused.is_empty() and not search.has_stray_move())
  }
}

test "the summaries and the verdict match a plain count" (drawn: Drawn) {
  expect_plain_verdict(drawn.search())
}

test "the summaries and the verdict match on larger searches" (larger: Larger) {
  expect_plain_verdict(larger.search())
}
