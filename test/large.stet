// Audits large searches of several awkward shapes, and prints their times. An argument of 10 makes
// each about ten times as large.

import moveaudit { Move, Report, audit }

import ../demo/tours
import ../tests/helpers/timing { timed, wants_larger }

fn main() {
  is_larger = wants_larger()
  scale = if is_larger { 10 } else { 1 }
  timed("tours", () => round_trips(if is_larger { 10 } else { 9 }))
  timed("one-way line", () => one_way_line(100_000 * scale))
  timed("busy state", () => skips_over_busy_state(500_000 * scale, has_every_step: true))
  timed(
    "busy state with a gap",
    () => skips_over_busy_state(500_000 * scale, has_every_step: false),
  )
  timed("busy ring", () => skips_over_ring(300_000 * scale))
  timed("restarts", () => excused_restarts(300_000 * scale))
  timed("star", () => star(10_000 * scale))
  timed("all pairs", () => all_pairs(if is_larger { 2000 } else { 600 }))
}

fn round_trips(towns: Size) -> Bool {
  states = tours.all_tours(towns)
  report = audit(states, tours.length, tours.first_draft)
  report.wrong_costs.size == states.size * (towns - 2)
    and report.missing_reversals.size == states.size
    and report.is_connected()
}

// No two states reach each other, so none can be merged, and every leap needs a long detour.
fn one_way_line(count: Size) -> Bool {
  report = audit_numbers(count, from => {
    [move("step", from + 1), move("leap", from + count / 2)].filter(each => each.to < count)
  })

  report.unnecessary_kinds == ["leap"] and report.dead_ends.size == 1
}

// Each skip has a detour of two steps through state `n`, unless the step to the last is left out.
fn skips_over_busy_state(n: Size, has_every_step: Bool) -> Bool {
  report = audit_numbers(2 * n + 1, from => {
    if from < n { return [move("step", n), move("skip", n + 1 + from)] }
    if from > n { return [] }
    List.filled_by(if has_every_step { n } else { n - 1 }, at => move("step", n + 1 + at))
  })

  if has_every_step { report.unnecessary_kinds == ["skip"] } else { report.unnecessary_kinds == [] }
}

// The same, where each detour goes through its own state of a two-way ring.
fn skips_over_ring(n: Size) -> Bool {
  report = audit_numbers(3 * n, from => {
    if from < n { return [move("step", n + from), move("skip", 2 * n + from)] }
    if from >= 2 * n { return [] }
    [move("step", n + (from + 1) % n), move("step", n + (from - 1) % n), move("step", n + from)]
  })

  report.unnecessary_kinds == ["skip"]
}

// A ring where every restart has a wrong cost, and so has the very last step.
fn excused_restarts(count: Size) -> Bool {
  last = count - 1
  judged = audit_numbers(count, from => {
    [
      Move { ..move("restart", 0), cost_change: 1 },
      move("step", (from + last) % count),
      Move { ..move("step", (from + 1) % count), cost_change: if from == last { 7 } else { 0 } },
    ]
  }).excusing(["restart"])

  judged.faulty_kinds() == ["step"]
    and "{judged}".contains("Wrong costs ({(count + 1).with_commas()})\n  step: {last} -> 0 ")
}

// One state has a move to every other, and its bias is a sum with that many denominators.
fn star(count: Size) -> Bool {
  report = audit_numbers(count, from => {
    if from == 0 { return List.filled_by(count, to => move("out", to)) }
    [move("in", 0), move("stay", from, weight: 2 * count + from)]
  })

  report.uneven_pairs.size == count - 1 and report.biased_states.size == count
}

fn all_pairs(count: Size) -> Bool {
  report =
    audit_numbers(count, from => List.filled_by(count, to => move("jump", to, from + to + 1)))
  report.uneven_pairs.size == count * (count - 1) / 2 and report.is_connected()
}

fn audit_numbers(count: Size, moves: fn(Int) -> List<Move<Int>>) -> Report<Int> {
  audit(List.filled_by(count, state => state), _ => 0, moves)
}

fn move(kind: Str, to: Int, weight: Int = 1) -> Move<Int> {
  Move { kind, to, cost_change: 0, weight }
}
