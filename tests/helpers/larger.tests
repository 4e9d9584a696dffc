// Generates searches that are larger than a `Drawn` one, in shapes that random moves seldom make.
// Some have more than the 64 states whose routes are worked out at once.

import random

import moveaudit { Move }
import ./searches { Search }

type Shape = scattered | one_way | chained_rings | nearly_clean

pub data Larger { shape: Shape, seed: u64 }

pub fn Larger.search(self) -> Search {
  var rng = random.new(@seed)
  count = rng.between(8, 90)

  // With few levels there are long plateaus, and with many there are few ties.
  levels = [2, 4, 1 << 40][rng.below(3)]
  var search = Search(List.filled_by(count, _ => rng.between(-levels, levels) / 2))

  // The shape is laid out in an order that has nothing to do with the list's.
  var order = search.states()
  rng.shuffle(edit order)
  match @shape {
    :scattered => scatter(edit search, edit rng)
    :one_way => flow(edit search, order, edit rng)
    :chained_rings => chain_rings(edit search, order, edit rng)
    :nearly_clean => nearly_clean(edit search, order, edit rng)
  }

  search.rename(rng.next())
  search
}

// Moves of eight kinds between any two states, with every sort of fault.
fn scatter(edit search: Search, edit rng: random.Rng) {
  count = search.costs.size
  for _ in 0..rng.between(count / 2, 2 * count) {
    (from, to) = (rng.below(count), rng.below(count + 3))
    (kind, weight) = ("kind {rng.below(8)}", rng.below(3))
    error = if rng.chance(0.1) { 1 } else { 0 }
    cost_change = (search.costs.get(to) else 0) - search.costs[from] + error
    search.moves[from].push(Move { kind, to, cost_change, weight })
    if to < count and rng.chance(0.5) { search.one_way(kind, to, from, weight) }
  }
}

// A one-way line, which may have a gap, and leaps along it that need long detours.
fn flow(edit search: Search, order: [Int], edit rng: random.Rng) {
  gap = rng.below(2 * order.size)
  for at in 1..order.size {
    if at != gap { search.one_way("step", order[at - 1], order[at]) }
  }

  for _ in 0..12 {
    to = rng.between(1, order.size - 1)
    search.one_way("leap {rng.below(4)}", order[rng.below(to)], order[to])
  }
}

// One-way rings of up to six states, and bridges that join them into longer circles or lines.
fn chain_rings(edit search: Search, order: [Int], edit rng: random.Rng) {
  length = rng.between(2, 6)
  for ring in order.chunks(length) {
    for at, state in ring { search.one_way("turn", state, ring[(at + 1) % ring.size]) }
  }

  for _ in 0..rng.between(1, 2 * order.size / length) {
    search.one_way(
      "bridge {rng.below(4)}",
      order[rng.below(order.size)],
      order[rng.below(order.size)],
    )
  }
}

// A fair ring, which is clean unless it's cut in two or has one stray move. Neither makes it
// uneven.
fn nearly_clean(edit search: Search, order: [Int], edit rng: random.Rng) {
  cuts = rng.sample(order, rng.below(3))
  for at, state in order {
    next = order[(at + 1) % order.size]
    if cuts.has(state) {
      search.one_way("stay", state, state)
      search.one_way("stay", next, next)
    } else {
      search.both_ways("step", state, next)
    }
  }

  strays_at = rng.below(3 * order.size)
  for at, state in order {
    to = if at == strays_at { order.size } else { state }
    search.moves[state].push(Move { kind: "rest", to, cost_change: 0 })
  }
}
