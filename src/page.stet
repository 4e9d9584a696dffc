// The parts of a printed report that aren't particular to one audit.

import json

import ./costs { WrongCost }
import ./input { StrayMove }
import ./landscape { Group }

pub const wrong_costs_title = "Wrong costs"
pub const stray_moves_title = "Moves to invalid states"

pub data Page { examples: Size, lines: List<Text> }

pub fn verdict_of(is_clean: Bool) -> Str {
  if is_clean { "No faults" } else { "Faults found" }
}

pub fn headline(verdict: Str, state_count: Size, best_cost: Int) -> Text {
  "{verdict} in {state_count.with_noun("state", "states")}. The best cost is {best_cost}."
}

// Adds a heading and the first few findings, or nothing if there are none.
pub fn Page.section<T>(
  edit self,
  title: Str,
  findings: [T],
  line: fn(T) -> Text,
  limit: Size? = none,
) {
  if findings.is_empty() { return }
  shown = findings.first_items(limit else @examples)
  @lines.push("{title} ({findings.size.with_commas()})")
  for finding in shown { @lines.push("  {line(finding)}") }
  if shown.size < findings.size {
    @lines.push("  and {(findings.size - shown.size).with_commas()} more")
  }
}

pub fn Page.groups(
  edit self,
  islands: [Group],
  unreachable: [Group],
  dead_ends: [Group],
  traps: [Group],
  names: [Text],
) {
  if islands.size > 1 {
    @section("Islands", islands, group => group_line(group, names))
  }

  @section("Unreachable from elsewhere", unreachable, group => group_line(group, names))
  @section("Dead ends", dead_ends, group => group_line(group, names))
  @section("Local traps", traps, group => group_line(group, names))
}

// Names the kinds that can be removed, if there are any, and then gives the `warning`.
pub fn Page.removal(edit self, unnecessary: [Text], together: [Text], warning: Str? = none) {
  if unnecessary.is_empty() { return }
  @lines.push("Each unnecessary by itself: {kind_names(unnecessary)}")
  @lines.push("Removable together: {kind_names(together)}")
  if warning is some(line) { @lines.push(line) }
}

// A name is put in quotes if it could otherwise be read as another kind, as several or as none.
pub fn kind_name(kind: Str) -> Text {
  has_clear_ends = not kind.is_empty() and kind == kind.trim()
  has_punctuation = kind.has(',') or kind.has(':') or kind.has('"')
  if has_clear_ends and not has_punctuation and not kind.has_controls() { return kind }
  json.quote(kind)
}

fn kind_names(kinds: [Text]) -> Text { kinds.map(kind => kind_name(kind)).join(", ") }

pub fn mark_of(is_faulty: Bool) -> Str {
  if is_faulty { "FAULTY" } else { "ok" }
}

// A kind's line. `faults` has a count of each sort of fault, and what one is called.
pub fn summary_line(kind: Str, mark: Str, moves: Int, faults: [(Int, Str)]) -> Text {
  var counts: List<Text> = [moves.with_noun("move", "moves")]
  for (count, fault) in faults {
    if count > 0 { counts.push(count.with_noun(fault, "{fault}s")) }
  }

  "{kind_name(kind)}: {mark}, {counts.join(", ")}"
}

pub fn wrong_cost_line(move: WrongCost, names: [Text]) -> Text {
  step = "{names[move.from]} -> {names[move.to]}"
  "{kind_name(move.kind)}: {step} claims {move.claimed}, but is {move.actual}"
}

// `names` has the names of the valid states, and `name` gives any other's.
pub fn stray_line<State>(move: StrayMove<State>, names: [Text], name: fn(State) -> Text) -> Text {
  "{kind_name(move.kind)}: {names[move.from]} -> {name(move.to)}"
}

fn group_line(group: Group, names: [Text]) -> Text {
  first = names[group.states[0]]
  if group.states.size == 1 { return "{first}, cost {group.best_cost}" }
  "{first} and {(group.states.size - 1).with_noun("other", "others")}, best cost {group.best_cost}"
}
