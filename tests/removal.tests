import ./helpers/larger { Larger }
import ./helpers/searches { Drawn, Search }

test "a shortcut is unnecessary, and the steps that it skips aren't" {
  var search = Search([0, 0, 0])
  search.both_ways("step", 0, 1)
  search.both_ways("step", 1, 2)
  search.both_ways("jump", 0, 2)
  expect search.report().unnecessary_kinds == ["jump"]
}

test "two kinds that stand in for each other aren't removed together" {
  var search = Search([0, 0])
  search.both_ways("swap", 0, 1)
  search.both_ways("reverse", 0, 1)
  report = search.report()
  expect report.unnecessary_kinds == ["swap", "reverse"]
  expect report.removable_together == ["reverse"]
}

test "the only way back is necessary, though the first state reaches all without it" {
  var search = Search([0, 0])
  search.one_way("add", 0, 1)
  search.one_way("drop", 1, 0)
  expect search.report().unnecessary_kinds.is_empty()
}

test "a one-way move is necessary, though removing it splits no island or circle" {
  var search = Search([0, 0, 0])
  search.one_way("finish", 0, 2)
  search.one_way("finish", 1, 2)
  search.one_way("across", 0, 1)
  expect search.report().unnecessary_kinds.is_empty()
}

test "a kind that goes nowhere is unnecessary, and one that's never proposed is no detour" {
  var search = Search([0, 0])
  search.one_way("stay", 0, 0)
  search.one_way("go", 0, 1)
  search.one_way("disabled", 0, 1, weight: 0)
  expect search.report().unnecessary_kinds == ["stay", "disabled"]
}

fn loses_nothing(search: Search, removed: [Text]) -> Bool {
  search.reach((_, move) => not removed.has(move.kind)) == search.reach((_, _) => true)
}

fn expect_plain_removal(search: Search) {
  report = search.report()
  expect report.unnecessary_kinds == search.kinds().filter(kind => loses_nothing(search, [kind]))

  together = report.removable_together
  expect loses_nothing(search, together)
  expect search.kinds().all(kind => together.has(kind) == loses_nothing(search, together + [kind]))
}

test "removal matches tables of what reaches what, before and after" (drawn: Drawn) {
  expect_plain_removal(drawn.search())
}

test "unnecessary kinds match on larger searches" (larger: Larger) {
  expect_plain_removal(larger.search())
}
