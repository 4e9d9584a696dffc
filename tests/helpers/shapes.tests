// Searches that can be made at any size, for test/growth.sh to count the work of auditing them.
// Each `audit_and_count` function audits one of size 2^bits, and returns its number of moves.

import moveaudit { Acceptance, Move, audit, audit_sampler }
import ./sampler_moves { metropolis, with_acceptance }

// A cost that's different for nearly every state.
fn cost(state: Int) -> Int { Int((u64(state + 1) *% 0x9E3779B97F4A7C15) >> 34) }

fn move(kind: Str, from: Int, to: Int, weight: Int = 1) -> Move<Int> {
  Move { kind, to, cost_change: cost(to) - cost(from), weight }
}

fn audit_and_count(bits: Size, moves: fn(Int) -> List<Move<Int>>) -> Int {
  audit(List.filled_by(1 << bits, state => state), cost, moves).kinds.sum(kind => kind.moves)
}

// Flips one bit, preferring a cheaper result, or starts again from state 0.
fn audit_and_count_flips_and_restart(bits: Size) -> Int {
  audit_and_count(bits, from => {
    flips = List.filled_by(bits, bit => from ^ (1 << bit))
    flips.map(to => move("flip", from, to, weight: (1 << 30) - cost(to)))
      + [move("restart", from, 0)]
  })
}

// A state's neighbors are one bit away from it, or one step along a line.
type Layout = cube | line
type Weights = even | by_cost

// Whether every state has a move to state 0, or state 0 has one to every state.
type Hub = no_hub | inward | outward

fn audit_and_count_shape(bits: Size, layout: Layout, weights: Weights, hub: Hub) -> Int {
  audit_and_count(bits, from => shape_moves(bits, layout, weights, hub, from))
}

// The same moves, with a Metropolis acceptance for a target that prefers cheaper states.
fn audit_and_count_sampler(bits: Size, layout: Layout, weights: Weights, hub: Hub) -> Int {
  report = audit_sampler(List.filled_by(1 << bits, state => state), cost, target_weight, from => {
    shape_moves(bits, layout, weights, hub, from).map(each => {
      with_acceptance(each, metropolis(target_weight(from), target_weight(each.to)))
    })
  })

  report.kinds.sum(kind => kind.moves)
}

fn target_weight(state: Int) -> Int { (1 << 30) - cost(state) }

fn shape_moves(
  bits: Size,
  layout: Layout,
  weights: Weights,
  hub: Hub,
  from: Int,
) -> List<Move<Int>> {
  var moves = neighbors(bits, layout, from).map(to => move("step", from, to))
  if hub is :inward { moves.push(move("restart", from, 0)) }
  if hub is :outward and from == 0 {
    moves.append(List.filled_by(1 << bits, to => move("scatter", from, to)))
  }

  if weights is :by_cost {
    for edit each in moves { each.weight = (1 << 30) - cost(each.to) }
  }

  moves
}

fn neighbors(bits: Size, layout: Layout, state: Int) -> List<Int> {
  match layout {
    :cube => List.filled_by(bits, bit => state ^ (1 << bit))
    :line => [state - 1, state + 1].filter(to => 0 <= to < (1 << bits))
  }
}

// Adds one item to a set, or two that are next to each other. Its author forgot to take any out.
fn audit_and_count_only_adds(bits: Size) -> Int {
  audit_and_count(bits, from => {
    var moves = List<Move<Int>>()
    for (kind, items) in [("add", 1), ("add two", 3)] {
      for bit in 0..bits {
        added = items << bit
        if added < (1 << bits) and from & added == 0 { moves.push(move(kind, from, from | added)) }
      }
    }

    moves
  })
}

// Steps that only lead to higher states, and a shortcut that takes `span` of them at once. If it
// `is_needed`, it's the only way out of state 0.
fn audit_and_count_one_way(bits: Size, layout: Layout, span: Size, is_needed: Bool) -> Int {
  audit_and_count(bits, from => {
    var moves = steps_up(bits, layout, from).map(to => move("step", from, to))
    var end = from
    for _ in 0..span { end = steps_up(bits, layout, end).last() else end }
    moves.push(move("shortcut", from, end))
    if is_needed and from == 0 { moves.retain(each => each.kind == "shortcut") }
    moves
  })
}

fn steps_up(bits: Size, layout: Layout, state: Int) -> List<Int> {
  neighbors(bits, layout, state).filter(to => to > state)
}

// Where a skip's detour goes. What's busy can be one state or a two-way ring. The detour can also
// be gathered into it, spread out from it and meet again, or have nothing to do with it.
type Detour = state | ring | funnel | diamond | bypass
type Audit = plain | sampler

// One-way moves from 2^bits starts to as many ends. Each start can skip to its end, or get there by
// a short detour. They're shared among `busy_count` busy states or rings.
fn audit_and_count_busy_detours(bits: Size, detour: Detour, busy_count: Size, which: Audit) -> Int {
  n = 1 << bits
  var moves = List.filled(4 * n + 2 * busy_count, List<Move<Int>>())
  for other in 0..n {
    (middle, end, start, busy) =
      (n + other, 2 * n + other, 3 * n + other, 4 * n + other % busy_count)
    routes: List<List<Int>> = match detour {
      :state => [[start, busy, end]]
      :ring => [[start, middle, end], [middle, n + (other + busy_count) % n, middle]]
      :funnel => [[start, n + other % (n / 8), busy, end]]
      :diamond => [[start, busy, middle, busy + busy_count, end]]
      :bypass => [[other, busy, end], [start, middle, end]]
    }

    for route in routes {
      for at in 1..route.size {
        moves[route[at - 1]].push(move("step", route[at - 1], route[at]))
      }
    }

    moves[start].push(move("skip", start, end))
  }

  states = List.filled_by(moves.size, state => state)
  unnecessary = match which {
    :plain => audit(states, cost, from => moves[from]).unnecessary_kinds
    :sampler => audit_sampler(
      states,
      cost,
      _ => 1,
      from => moves[from].map(each => with_acceptance(each, Acceptance(1, 1))),
    ).unnecessary_kinds
  }

  if unnecessary != ["skip"] { panic("only the skips have detours") }
  moves.sum(from => from.size)
}
