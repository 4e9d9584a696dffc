// Puts a report into words.

part of report

pub Report<State: Shown> is Shown {
  fn text(self) -> Text { @describe(state => "{state}") }
}

pub ExcusedReport<State: Shown> is Shown {
  fn text(self) -> Text { @describe(state => "{state}") }
}

// Describes the report for a person, with at most `examples` findings under each heading. `name`
// says how a state is written.
pub fn Report.describe(self, name: fn(State) -> Text, examples: Size = 3) -> Text {
  @describe_verdict(@is_clean(), Set(), name, examples)
}

// The same, but excused kinds are marked, and their examples come last.
pub fn ExcusedReport.describe(self, name: fn(State) -> Text, examples: Size = 3) -> Text {
  @report.describe_verdict(@is_clean(), @excused, name, examples)
}

fn Report.describe_verdict(
  self,
  is_clean: Bool,
  excused: Set<Text>,
  name: fn(State) -> Text,
  examples: Size,
) -> Text {
  names = @states.map(name)
  has_excused_faults = @kinds.any(kind => is_let_off(kind, excused))
  verdict = if is_clean and has_excused_faults {
    "No unexcused faults"
  } else {
    verdict_of(is_clean)
  }

  var page = Page { examples, lines: [headline(verdict, @states.size, @best_cost)] }
  page.section("Move kinds", @kinds, kind => kind_line(kind, excused), limit: @kinds.size)
  @add_bad_moves(edit page, excused, names, name)
  page.section("Uneven proposals", @uneven_pairs, pair => uneven_line(pair, names))

  most_biased = @biased_states.sorted_by(biased => -biased.gain.abs())
  page.section("Biased states", most_biased, biased => bias_line(biased, names))

  page.groups(@islands, @unreachable, @dead_ends, @traps, names)
  page.removal(@unnecessary_kinds, @removable_together)
  page.lines.join("\n")
}

fn Report.add_bad_moves(
  self,
  edit page: Page,
  excused: Set<Text>,
  names: [Text],
  name: fn(State) -> Text,
) {
  add_moves(
    edit page,
    wrong_costs_title,
    @wrong_costs,
    excused,
    move => move.kind,
    move => wrong_cost_line(move, names),
  )

  add_moves(
    edit page,
    stray_moves_title,
    @stray_moves,
    excused,
    move => move.kind,
    move => stray_line(move, names, name),
  )

  add_moves(
    edit page,
    "Missing reversals",
    @missing_reversals,
    excused,
    move => move.kind,
    move => reversal_line(move, names),
  )
}

// Adds a section whose findings name their kind. Those of excused kinds come last, so that they
// don't crowd out the others.
fn add_moves<T>(
  edit page: Page,
  title: Str,
  moves: [T],
  excused: Set<Text>,
  kind: fn(T) -> Text,
  line: fn(T) -> Text,
) {
  if excused.is_empty() { return page.section(title, moves, line) }
  (last, first) = split_positions(moves, move => excused.has(kind(move)))
  page.section(title, first + last, at => line(moves[at]))
}

// Whether a kind would be called faulty if it weren't excused.
fn is_let_off(kind: KindSummary, excused: Set<Text>) -> Bool {
  kind.is_faulty() and excused.has(kind.name)
}

fn kind_line(kind: KindSummary, excused: Set<Text>) -> Text {
  faults = [
    (kind.wrong_costs, "wrong cost"),
    (kind.stray_moves, "invalid destination"),
    (kind.missing_reversals, "missing reversal"),
    (kind.uneven_pairs, "uneven pair"),
  ]

  mark = if is_let_off(kind, excused) { "excused" } else { mark_of(kind.is_faulty()) }
  summary_line(kind.name, mark, kind.moves, faults)
}

fn reversal_line(move: MissingReversal, names: [Text]) -> Text {
  "{kind_name(move.kind)}: {names[move.from]} -> {names[move.to]}"
}

fn uneven_line(pair: UnevenPair, names: [Text]) -> Text {
  "{names[pair.from]} -> {names[pair.to]} has chance {pair.forward}, and back has {pair.reverse}"
}

fn bias_line(biased: BiasedState, names: [Text]) -> Text {
  percent = biased.gain.abs() * 100.0
  amount = if percent < 0.1 { "under 0.1" } else { percent.to_fixed(1) }
  change = if biased.is_favored { "gains" } else { "loses" }
  "{names[biased.state]} {change} {amount}% of an even share in one step"
}
