// Puts a sampler's report into words.

part of sampler_report

// Whether a kind can be removed only goes by which states can be reached.
const removal_warning =
  "Removing a kind can spoil the target or the period, so audit again without it."

pub SamplerReport<State: Shown> is Shown {
  fn text(self) -> Text { @describe(state => "{state}") }
}

// Describes the report for a person, with at most `examples` findings under each heading. `name`
// says how a state is written.
pub fn SamplerReport.describe(self, name: fn(State) -> Text, examples: Size = 3) -> Text {
  names = @states.map(name)
  first_line = headline(verdict_of(@is_clean()), @states.size, @best_cost)
  var page = Page { examples, lines: [first_line] }
  page.lines.append(@verdict_lines())
  page.section("Move kinds", @kinds, kind_line, limit: @kinds.size)
  page.section(wrong_costs_title, @wrong_costs, move => wrong_cost_line(move, names))
  page.section(stray_moves_title, @stray_moves, move => stray_line(move, names, name))
  @add_pairs(edit page, names)
  if @long_run is :found(visits) {
    by_gap = gaps.largest_first(visits, @kinds.sum(kind => kind.moves))
    page.section("Long-run shares", by_gap, state => share_line(visits, state, names))
  }

  page.groups(@islands, @unreachable, @dead_ends, @traps, names)
  page.removal(@unnecessary_kinds, @removable_together, warning: removal_warning)
  page.lines.join("\n")
}

// Each reason that the sampler isn't clean has a line that begins with FAULT.
fn SamplerReport.verdict_lines(self) -> List<Text> {
  var lines = List<Text>()
  if not @wrong_costs.is_empty() { lines.push("FAULT: A move claims a wrong cost.") }
  if not @stray_moves.is_empty() { lines.push("FAULT: A move leads to an invalid state.") }
  lines.push(
    if @keeps_target {
      "The target is kept."
    } else {
      "FAULT: The target isn't kept, since the flow into some state differs from the flow out."
    }
  )

  lines.push(match @period {
    none => "FAULT: Not every state reaches every other, so there's no period."
    some(1) => "The period is 1."
    some(period) =>
      "FAULT: The period is {period}, so the chance of being in a state never settles."
  })

  lines.push(match @long_run {
    :found(visits) => "The long-run shares' distance from the target is {@distance_text(visits)}."
    :not_connected => "There are no long-run shares, since not every state reaches every other."
    :too_many_states =>
      "The long-run shares weren't worked out, since there are over {max_states.with_commas()} "
        + "states and the target isn't kept."
  })

  lines
}

// A target that isn't kept is never shown as being met.
fn SamplerReport.distance_text(self, visits: Visits) -> Text {
  if @keeps_target { return "0" }
  if visits.distance < 1e-9 { "under 0.000000001" } else { visits.distance.to_fixed(9) }
}

fn kind_line(kind: SamplerKind) -> Text {
  summary_line(kind.name, mark_of(kind.is_faulty()), kind.moves, [
    (kind.wrong_costs, "wrong cost"),
    (kind.stray_moves, "invalid destination"),
    (kind.unbalanced_pairs, "unbalanced pair"),
  ])
}

// If the target isn't kept, either sort of pair may be the cause, so each has its own examples.
fn SamplerReport.add_pairs(self, edit page: Page, names: [Text]) {
  pairs = @unbalanced_pairs
  if @keeps_target {
    return page.section("Unbalanced pairs that cancel out", pairs, pair => pair_line(pair, names))
  }

  (one_way, two_way) = split_positions(pairs, pair => pair.reverse_hastings is none)
  page.section("Unbalanced pairs", two_way, at => pair_line(pairs[at], names))
  page.section(
    "Unbalanced pairs with nothing proposed back",
    one_way,
    at => pair_line(pairs[at], names),
  )
}

fn pair_line(pair: UnbalancedPair, names: [Text]) -> Text {
  step = "{names[pair.from]} -> {names[pair.to]}"
  back =
    pair.reverse_hastings.map(acceptance => "{acceptance} back") else "nothing is proposed back"
  "{step} has flow {pair.forward}, and back has {pair.reverse}. "
    + "Hastings accepts {pair.forward_hastings}, and {back}"
}

fn share_line(visits: Visits, state: Size, names: [Text]) -> Text {
  "{names[state]} has {visits.shares[state]}, and its target is {visits.target_shares[state]}"
}
