// Reads a printed report back, as a user would, and compares it with what the audit found.

import json

import moveaudit { Group, Report }
import ./helpers/larger { Larger }
import ./helpers/reading { Section, lines_under, sections_of }
import ./helpers/searches { Drawn, Search }

// Splits off the kind that `text` begins with. It's in quotes, or else it runs up to a comma or a
// colon, and a reader can't see any spaces around it.
fn cut_kind(text: Str) -> (Text, Text) {
  for end in 0..=text.size {
    if text.slice(0, end) is some(start)
        and start.ends_with(`"`)
        and json.unquote(start) is some(kind) {
      return (kind, text[end..])
    }
  }

  end = text.find_in(ascii_set(",:")) else text.size
  (text[..end].trim(), text[end..])
}

// The kinds that the line beginning with `label` names.
fn kinds_after(page: Str, label: Str) -> List<Text> {
  line = page.lines().first_where(line => line.starts_with(label)) else return []
  var kinds = List<Text>(), rest: Text = line.trim_prefix(label)
  while not rest.is_empty() {
    (kind, after) = cut_kind(rest)
    kinds.push(kind)
    rest = after.strip_prefix(", ") else break
  }

  kinds
}

fn counted(count: Int, noun: Str) -> Text {
  if count == 1 { "1 {noun}" } else { "{count} {noun}s" }
}

fn name(report: Report<Int>, at: Int) -> Text { "s{report.states[at]}" }

fn step(report: Report<Int>, from: Int, to: Int) -> Text {
  "{name(report, from)} -> {name(report, to)}"
}

fn kind_lines(report: Report<Int>, excused: [Text]) -> List<Text> {
  report.kinds.map(kind => {
    var faults = ""
    if kind.wrong_costs > 0 { faults += ", {counted(kind.wrong_costs, "wrong cost")}" }
    if kind.stray_moves > 0 {
      faults += ", {counted(kind.stray_moves, "invalid destination")}"
    }

    if kind.missing_reversals > 0 {
      faults += ", {counted(kind.missing_reversals, "missing reversal")}"
    }

    if kind.uneven_pairs > 0 { faults += ", {counted(kind.uneven_pairs, "uneven pair")}" }
    mark = if excused.has(kind.name) { "excused" } else { "FAULTY" }
    "{kind.name}: {if faults == "" { "ok" } else { mark }}, {counted(kind.moves, "move")}{faults}"
  })
}

// The most biased state comes first, whether it gains or loses. A tie goes to the earlier state.
fn bias_lines(report: Report<Int>) -> List<Text> {
  var left = copy report.biased_states, lines = List<Text>()
  while left.find_where(a => left.all(b => a.gain.abs() >= b.gain.abs())) is some(at) {
    biased = left[at]
    left.remove(at)
    percent = biased.gain.abs() * 100.0
    amount = if percent < 0.1 { "under 0.1" } else { percent.to_fixed(1) }
    verb = if biased.gain > 0.0 { "gains" } else { "loses" }
    lines.push("{name(report, biased.state)} {verb} {amount}% of an even share in one step")
  }

  lines
}

fn group_lines(report: Report<Int>, groups: [Group]) -> List<Text> {
  groups.map(group => match group.states {
    [only] => "{name(report, only)}, cost {group.best_cost}"
    else => {
      others = counted(group.states.size - 1, "other")
      "{name(report, group.states[0])} and {others}, best cost {group.best_cost}"
    }
  })
}

// Every finding of the report, under its title.
fn findings(report: Report<Int>) -> List<(Text, List<Text>)> {
  [
    (
      "Wrong costs",
      report.wrong_costs.map(move => {
        "{move.kind}: {step(report, move.from, move.to)} claims {move.claimed}, but is {move.actual}"
      }),
    ),
    (
      "Moves to invalid states",
      report.stray_moves.map(move => { "{move.kind}: {name(report, move.from)} -> s{move.to}" }),
    ),
    (
      "Missing reversals",
      report.missing_reversals.map(move => { "{move.kind}: {step(report, move.from, move.to)}" }),
    ),
    (
      "Uneven proposals",
      report.uneven_pairs.map(pair => {
        "{step(report, pair.from, pair.to)} has chance {pair.forward}, and back has {pair.reverse}"
      }),
    ),
    ("Biased states", bias_lines(report)),
    ("Islands", if report.islands.size == 1 { [] } else { group_lines(report, report.islands) }),
    ("Unreachable from elsewhere", group_lines(report, report.unreachable)),
    ("Dead ends", group_lines(report, report.dead_ends)),
    ("Local traps", group_lines(report, report.traps)),
  ]
}

fn expect_true_page(search: Search, examples: Size) {
  report = search.report()
  expect sections_of(report.describe(state => "s{state}", examples))
    == expected_page(search, report, report.is_clean(), [], examples)
}

fn expect_true_excused_pages(search: Search, examples: Size) {
  report = search.report()
  for names in search.excuses() {
    judged = report.excusing(names)
    expect sections_of(judged.describe(state => "s{state}", examples))
      == expected_page(search, report, judged.is_clean(), names, examples)
  }
}

fn expected_page(
  search: Search,
  report: Report<Int>,
  is_clean: Bool,
  excused: [Text],
  examples: Size,
) -> List<Section> {
  kinds = kind_lines(report, excused)
  var verdict = if is_clean { "No faults" } else { "Faults found" }
  if is_clean and kinds.any(line => line.contains(": excused")) { verdict = "No unexcused faults" }
  best = search.costs.sorted()[0]
  var expected: List<Section> = [
    Section {
      heading: "{verdict} in {counted(search.costs.size, "state")}. The best cost is {best}.",
    },
  ]

  if report.kinds.size > 0 {
    expected.push(Section { heading: "Move kinds ({report.kinds.size})", lines: kinds })
  }

  for (title, all) in findings(report) {
    if all.is_empty() { continue }
    in_order = all.sorted_by(line => excused.any(kind => line.starts_with("{kind}: ")))
    var lines = copy in_order.first_items(examples)
    if all.size > examples { lines.push("and {all.size - examples} more") }
    expected.push(Section { heading: "{title} ({all.size})", lines })
  }

  if report.unnecessary_kinds.size > 0 {
    each_alone = report.unnecessary_kinds.join(", ")
    expected.push(Section { heading: "Each unnecessary by itself: {each_alone}" })
    expected.push(Section { heading: "Removable together: {report.removable_together.join(", ")}" })
  }

  expected
}

test "the page has each finding under its own heading, and nothing else" (drawn: Drawn) {
  for examples in [0, 1, 3, 999] { expect_true_page(drawn.search(), examples) }
}

test "the page marks excused kinds, and puts their examples last" (drawn: Drawn) {
  for examples in [0, 1, 3, 999] { expect_true_excused_pages(drawn.search(), examples) }
}

test "the page is true of larger searches that have excused kinds" (larger: Larger) {
  expect_true_excused_pages(larger.search(), 3)
}

// This goes by the page and the search alone, and not by the report's fields.
fn expect_safe_advice(search: Search) {
  page = "{search.report()}"
  reaches = search.reach((_, _) => true)
  if reaches.any(row => row.has(false)) or search.has_stray_move() {
    expect page.starts_with("Faults found")
    expect "{search.report().excusing(search.kinds())}".starts_with("Faults found")
  }

  for kind in kinds_after(page, "Each unnecessary by itself: ") {
    expect search.reach((_, move) => move.kind != kind) == reaches
  }

  together = kinds_after(page, "Removable together: ")
  expect search.reach((_, move) => not together.has(move.kind)) == reaches
}

test "a user who trusts the page loses no route, and misses no island or stray" (drawn: Drawn) {
  expect_safe_advice(drawn.search())
}

test "the page is true of larger searches, and safe to trust" (larger: Larger) {
  search = larger.search()
  expect_true_page(search, 999)
  expect_safe_advice(search)
}

// Text that a kind's name could share with the page around it.
table Scrap  | text: Str {
  word       | "swap"
  accented   | "é"
  comma      | ", "
  colon      | ": "
  space      | " "
  quote      | `"`
  backslash  | `\`
  line_break | "\n"
  heading    | "Removable together"
}

// The kinds that begin the lines under the heading `title`.
fn kinds_under(page: Str, title: Str) -> List<Text> {
  lines_under(page, title).map(line => cut_kind(line).0)
}

test "the page names the right kinds, whatever they're called" (
  drawn: Drawn,
  scraps: [List<Scrap>; 3],
) {
  var search = drawn.search()
  plain_names = search.kinds()
  for edit moves in search.moves {
    for edit move in moves {
      at = plain_names.find(move.kind) else panic("every kind is listed")
      move.kind = scraps[at].map(scrap => scrap.text).join("")
    }
  }

  report = search.report()
  page = report.describe(state => "s{state}", examples: 999)
  expect kinds_after(page, "Each unnecessary by itself: ") == report.unnecessary_kinds
  expect kinds_after(page, "Removable together: ") == report.removable_together
  expect kinds_under(page, "Move kinds") == report.kinds.map(kind => kind.name)
  expect kinds_under(page, "Wrong costs") == report.wrong_costs.map(move => move.kind)
  expect kinds_under(page, "Moves to invalid") == report.stray_moves.map(move => move.kind)
  expect kinds_under(page, "Missing reversals") == report.missing_reversals.map(move => move.kind)
}
