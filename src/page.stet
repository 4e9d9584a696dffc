// The parts of a printed report that aren't particular to one audit.

import json

import ./costs { WrongCost }
import ./input { StrayMove }
import ./landscape { Group }

pub data Page { examples: Size, excused: Set<Text> = Set(), lines: List<Text> }

pub fn headline(
  is_clean: Bool,
  state_count: Size,
  best_cost: Int,
  has_excused_faults: Bool = false,
) -> Text {
  all_clear = if has_excused_faults { "No unexcused faults" } else { "No faults" }
  verdict = if is_clean { all_clear } else { "Faults found" }
  "{verdict} in {state_count.with_noun("state", "states")}. The best cost is {best_cost}."
}

// Adds a heading and the first few findings, or nothing if there are none.
pub fn Page.section<T>(
  edit self,
  title: Str,
  findings: [T],
  line: fn(T) -> Text,
  limit: Size? = none,
) {
  if findings.is_empty() { return }
  shown = findings.first_items(limit else @examples)
  @lines.push("{title} ({findings.size.with_commas()})")
  for finding in shown { @lines.push("  {line(finding)}") }
  if shown.size < findings.size {
    @lines.push("  and {(findings.size - shown.size).with_commas()} more")
  }
}

// A section whose findings name their kind. Those of excused kinds come last, so that they don't
// crowd out the others.
pub fn Page.moves<T>(edit self, title: Str, moves: [T], kind: fn(T) -> Text, line: fn(T) -> Text) {
  if @excused.is_empty() { return @section(title, moves, line) }

  var first = List<Size>(), last = List<Size>()
  for at, move in moves {
    if @excused.has(kind(move)) { last.push(at) } else { first.push(at) }
  }

  @section(title, first + last, at => line(moves[at]))
}

// `names` has the names of the valid states, and `name` gives any other's.
pub fn Page.bad_moves<State>(
  edit self,
  wrong_costs: [WrongCost],
  stray_moves: [StrayMove<State>],
  names: [Text],
  name: fn(State) -> Text,
) {
  @moves("Wrong costs", wrong_costs, move => move.kind, move => wrong_cost_line(move, names))
  @moves(
    "Moves to invalid states",
    stray_moves,
    move => move.kind,
    move => stray_line(move, names, name),
  )
}

pub fn Page.groups(
  edit self,
  islands: [Group],
  unreachable: [Group],
  dead_ends: [Group],
  traps: [Group],
  names: [Text],
) {
  if islands.size > 1 {
    @section("Islands", islands, group => group_line(group, names))
  }

  @section("Unreachable from elsewhere", unreachable, group => group_line(group, names))
  @section("Dead ends", dead_ends, group => group_line(group, names))
  @section("Local traps", traps, group => group_line(group, names))
}

pub fn Page.removal(edit self, unnecessary: [Text], together: [Text]) {
  if unnecessary.is_empty() { return }
  @lines.push("Each unnecessary by itself: {kind_names(unnecessary)}")
  @lines.push("Removable together: {kind_names(together)}")
}

// A name is put in quotes if it could otherwise be read as another kind, as several or as none.
pub fn kind_name(kind: Str) -> Text {
  has_clear_ends = not kind.is_empty() and kind == kind.trim()
  has_punctuation = kind.has(',') or kind.has(':') or kind.has('"')
  if has_clear_ends and not has_punctuation and not kind.has_controls() { return kind }
  json.quote(kind)
}

fn kind_names(kinds: [Text]) -> Text { kinds.map(kind => kind_name(kind)).join(", ") }

// A kind's line. `faults` has a count of each sort of fault, and what one is called.
pub fn summary_line(
  kind: Str,
  moves: Int,
  is_faulty: Bool,
  faults: [(Int, Str)],
  is_excused: Bool = false,
) -> Text {
  var counts: List<Text> = [moves.with_noun("move", "moves")]
  for (count, fault) in faults {
    if count > 0 { counts.push(count.with_noun(fault, "{fault}s")) }
  }

  mark = if not is_faulty { "ok" } else if is_excused { "excused" } else { "FAULTY" }
  "{kind_name(kind)}: {mark}, {counts.join(", ")}"
}

fn wrong_cost_line(move: WrongCost, names: [Text]) -> Text {
  step = "{names[move.from]} -> {names[move.to]}"
  "{kind_name(move.kind)}: {step} claims {move.claimed}, but is {move.actual}"
}

fn stray_line<State>(move: StrayMove<State>, names: [Text], name: fn(State) -> Text) -> Text {
  "{kind_name(move.kind)}: {names[move.from]} -> {name(move.to)}"
}

fn group_line(group: Group, names: [Text]) -> Text {
  first = names[group.states[0]]
  if group.states.size == 1 { return "{first}, cost {group.best_cost}" }
  "{first} and {(group.states.size - 1).with_noun("other", "others")}, best cost {group.best_cost}"
}
