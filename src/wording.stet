// Puts a report into words.

part of report

pub Report<State: Shown> is Shown {
  fn text(self) -> Text { @describe(state => "{state}") }
}

pub ExcusedReport<State: Shown> is Shown {
  fn text(self) -> Text { @describe(state => "{state}") }
}

// Describes the report for a person, with at most `examples` findings under each heading. `name`
// says how a state is written.
pub fn Report.describe(self, name: fn(State) -> Text, examples: Size = 3) -> Text {
  @describe_verdict(@is_clean(), Set(), name, examples)
}

// The same, but excused kinds are marked, and their examples come last.
pub fn ExcusedReport.describe(self, name: fn(State) -> Text, examples: Size = 3) -> Text {
  @report.describe_verdict(@is_clean(), @excused, name, examples)
}

fn Report.describe_verdict(
  self,
  is_clean: Bool,
  excused: Set<Text>,
  name: fn(State) -> Text,
  examples: Size,
) -> Text {
  names = @states.map(name)
  has_excused_faults = @kinds.any(kind => kind.is_faulty() and excused.has(kind.name))
  first_line = headline(is_clean, @states.size, @best_cost, has_excused_faults)
  var page = Page { examples, excused, lines: [first_line] }
  page.section("Move kinds", @kinds, kind => kind_line(kind, excused), limit: @kinds.size)
  page.bad_moves(@wrong_costs, @stray_moves, names, name)
  page.moves(
    "Missing reversals",
    @missing_reversals,
    move => move.kind,
    move => reversal_line(move, names),
  )
  page.section("Uneven proposals", @uneven_pairs, pair => uneven_line(pair, names))

  most_biased = @biased_states.sorted_by(biased => -biased.gain.abs())
  page.section("Biased states", most_biased, biased => bias_line(biased, names))

  page.groups(@islands, @unreachable, @dead_ends, @traps, names)
  page.removal(@unnecessary_kinds, @removable_together)
  page.lines.join("\n")
}

fn kind_line(kind: KindSummary, excused: Set<Text>) -> Text {
  faults = [
    (kind.wrong_costs, "wrong cost"),
    (kind.stray_moves, "invalid destination"),
    (kind.missing_reversals, "missing reversal"),
    (kind.uneven_pairs, "uneven pair"),
  ]

  summary_line(kind.name, kind.moves, kind.is_faulty(), faults, is_excused: excused.has(kind.name))
}

fn reversal_line(move: MissingReversal, names: [Text]) -> Text {
  "{kind_name(move.kind)}: {names[move.from]} -> {names[move.to]}"
}

fn uneven_line(pair: UnevenPair, names: [Text]) -> Text {
  "{names[pair.from]} -> {names[pair.to]} has chance {pair.forward}, and back has {pair.reverse}"
}

fn bias_line(biased: BiasedState, names: [Text]) -> Text {
  percent = biased.gain.abs() * 100.0
  amount = if percent < 0.1 { "under 0.1" } else { percent.to_fixed(1) }
  change = if biased.is_favored { "gains" } else { "loses" }
  "{names[biased.state]} {change} {amount}% of an even share in one step"
}
