// Puts a report into words.

part of report

pub Report<State: Shown> is Shown {
  fn text(self) -> Text { @describe(state => "{state}") }
}

// Describes the report for a person, with at most `examples` findings under each heading. `name`
// says how a state is written.
pub fn Report.describe(self, name: fn(State) -> Text, examples: Size = 3) -> Text {
  names = @states.map(name)
  var page = Page { examples, lines: [@headline()] }
  page.section("Move kinds", @kinds, kind_line, limit: @kinds.size)
  page.section("Wrong costs", @wrong_costs, move => wrong_cost_line(move, names))
  page.section("Moves to invalid states", @stray_moves, move => stray_line(move, names, name))
  page.section("Missing reversals", @missing_reversals, move => reversal_line(move, names))
  page.section("Uneven proposals", @uneven_pairs, pair => uneven_line(pair, names))

  most_biased = @biased_states.sorted_by(biased => -biased.gain.abs())
  page.section("Biased states", most_biased, biased => bias_line(biased, names))

  if @islands.size > 1 {
    page.section("Islands", @islands, group => group_line(group, names))
  }

  page.section("Unreachable from elsewhere", @unreachable, group => group_line(group, names))
  page.section("Dead ends", @dead_ends, group => group_line(group, names))
  page.section("Local traps", @traps, group => group_line(group, names))
  if not @unnecessary_kinds.is_empty() {
    page.lines.push("Each unnecessary by itself: {kind_names(@unnecessary_kinds)}")
    page.lines.push("Removable together: {kind_names(@removable_together)}")
  }

  page.lines.join("\n")
}

fn Report.headline(self) -> Text {
  verdict = if @is_clean() { "No faults" } else { "Faults found" }
  "{verdict} in {@states.size.with_noun("state", "states")}. The best cost is {@best_cost}."
}

type Page { examples: Size, lines: List<Text> }

// Adds a heading and the first few findings, or nothing if there are none.
fn Page.section<T>(edit self, title: Str, findings: [T], line: fn(T) -> Text, limit: Size? = none) {
  if findings.is_empty() { return }
  shown = findings.first_items(limit else @examples)
  @lines.push("{title} ({findings.size.with_commas()})")
  for finding in shown { @lines.push("  {line(finding)}") }
  if shown.size < findings.size {
    @lines.push("  and {(findings.size - shown.size).with_commas()} more")
  }
}

// A name is put in quotes if it could otherwise be read as another kind, as several or as none.
fn kind_name(kind: Str) -> Text {
  has_clear_ends = not kind.is_empty() and kind == kind.trim()
  has_punctuation = kind.has(',') or kind.has(':') or kind.has('"')
  if has_clear_ends and not has_punctuation and not kind.has_controls() { return kind }
  json.quote(kind)
}

fn kind_names(kinds: [Text]) -> Text { kinds.map(kind => kind_name(kind)).join(", ") }

fn kind_line(kind: KindSummary) -> Text {
  var counts: List<Text> = [kind.moves.with_noun("move", "moves")]
  for (count, one, many) in [
    (kind.wrong_costs, "wrong cost", "wrong costs"),
    (kind.stray_moves, "invalid destination", "invalid destinations"),
    (kind.missing_reversals, "missing reversal", "missing reversals"),
    (kind.uneven_pairs, "uneven pair", "uneven pairs"),
  ] {
    if count > 0 { counts.push(count.with_noun(one, many)) }
  }

  "{kind_name(kind.name)}: {if kind.is_faulty() { "FAULTY" } else { "ok" }}, {counts.join(", ")}"
}

fn wrong_cost_line(move: WrongCost, names: [Text]) -> Text {
  step = "{names[move.from]} -> {names[move.to]}"
  "{kind_name(move.kind)}: {step} claims {move.claimed}, but is {move.actual}"
}

fn stray_line<State>(move: StrayMove<State>, names: [Text], name: fn(State) -> Text) -> Text {
  "{kind_name(move.kind)}: {names[move.from]} -> {name(move.to)}"
}

fn reversal_line(move: MissingReversal, names: [Text]) -> Text {
  "{kind_name(move.kind)}: {names[move.from]} -> {names[move.to]}"
}

fn uneven_line(pair: UnevenPair, names: [Text]) -> Text {
  "{names[pair.from]} -> {names[pair.to]} has chance {pair.forward}, and back has {pair.reverse}"
}

fn bias_line(biased: BiasedState, names: [Text]) -> Text {
  percent = biased.gain.abs() * 100.0
  amount = if percent < 0.1 { "under 0.1" } else { percent.to_fixed(1) }
  change = if biased.is_favored { "gains" } else { "loses" }
  "{names[biased.state]} {change} {amount}% of an even share in one step"
}

fn group_line(group: Group, names: [Text]) -> Text {
  first = names[group.states[0]]
  if group.states.size == 1 { return "{first}, cost {group.best_cost}" }
  "{first} and {(group.states.size - 1).with_noun("other", "others")}, best cost {group.best_cost}"
}
