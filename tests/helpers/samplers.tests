// Samplers for the tests to audit, written out as tables by position, as searches are.

import random

import moveaudit { Acceptance, Move, SamplerMove, SamplerReport, audit_sampler }
import ./exact { Exact }
import ./sampler_moves { with_acceptance }
import ./searches { Search }

// `acceptances` has an item for each of the search's moves.
pub data Sampler { search: Search, targets: List<Int>, acceptances: List<List<Acceptance>> }

// A sampler that has a state for each target weight, costs of 0, and no moves yet.
pub fn Sampler.new(targets: [Int]) -> Sampler {
  Sampler { search: Search(targets.map(_ => 0)), targets, acceptances: targets.map(_ => []) }
}

// Adds a move whose cost change is right, or is 0 if it leads outside the states.
pub fn Sampler.add(
  edit self,
  kind: Str,
  from: Int,
  to: Int,
  weight: Int = 1,
  accept: (Int, Int) = (1, 1),
) {
  cost_change = if @search.costs.get(to) is some(cost) { cost - @search.costs[from] } else { 0 }
  @search.moves[from].push(Move { kind, to, cost_change, weight })
  @acceptances[from].push(Acceptance(accept.0, accept.1))
}

pub fn Sampler.states(self) -> List<Int> { @search.states() }

pub fn Sampler.moves(self, from: Int) -> List<SamplerMove<Int>> {
  moves = @search.moves[from]
  List.filled_by(moves.size, index => with_acceptance(moves[index], @acceptances[from][index]))
}

pub fn Sampler.report(self) -> SamplerReport<Int> {
  search = @search
  audit_sampler(
    search.states().map(position => search.name(position)),
    state => search.costs[search.position(state)],
    state => @targets[search.position(state)],
    state => {
      @moves(search.position(state)).map(move => SamplerMove { ..move, to: search.name(move.to) })
    },
  )
}

// The same search, without proposing the moves that are never accepted.
pub fn Sampler.accepted(self) -> Search {
  var search = copy @search
  for from, acceptances in @acceptances {
    for index, acceptance in acceptances {
      if acceptance.numerator == 0 { search.moves[from][index].weight = 0 }
    }
  }

  search
}

pub fn Sampler.target_share(self, state: Int) -> Exact {
  Exact(@targets[state]).over(exact.sum(@targets.map(weight => Exact(weight))))
}

// The chance that `from` proposes a move to `to` that passes `keep`, and accepts it.
pub fn Sampler.chance(self, from: Int, to: Int, keep: fn(Text) -> Bool) -> Exact {
  total = @search.moves[from].sum(move => move.weight)
  var chance = Exact(0)
  for index, move in @search.moves[from] {
    if move.to == to and move.weight > 0 and keep(move.kind) {
      Acceptance { numerator, denominator } = @acceptances[from][index]
      chance = chance.plus(Exact(move.weight, total).times(Exact(numerator, denominator)))
    }
  }

  chance
}

// The flow between each two states by the kinds that pass `keep`, as `[from][to]`.
pub fn Sampler.flows(self, keep: fn(Text) -> Bool) -> List<List<Exact>> {
  @states().map(from => {
    share = @target_share(from)
    @states().map(to => share.times(@chance(from, to, keep)))
  })
}

// The chance of being in each state after one step from each, as `[from][to]`. Whatever doesn't
// lead to another valid state stays put.
pub fn Sampler.step_chances(self) -> List<List<Exact>> {
  @states().map(from => {
    var row = @states().map(to => if to == from { Exact(0) } else { @chance(from, to, _ => true) })
    row[from] = Exact(1).minus(exact.sum(row))
    row
  })
}

// Solves for the shares that one step leaves as they are, by exact Gauss-Jordan elimination.
pub fn Sampler.exact_shares(self) -> List<Exact> {
  states = @states()
  chances = @step_chances()
  var rows = states.map(to => {
    states.map(from => chances[from][to].minus(Exact(Int(from == to)))) + [Exact(0)]
  })

  // One of those equations follows from the others, so it gives way to "they add up to 1".
  rows[0] = List.filled(states.size + 1, Exact(1))
  for column in states {
    found = rows[column..].find_where(row => not row[column].is_zero()) else panic("it's solvable")
    rows.swap(column, column + found)
    pivot = rows[column].map(cell => cell.over(rows[column][column]))
    rows = rows.map(row => {
      List.filled_by(row.size, at => row[at].minus(row[column].times(pivot[at])))
    })

    rows[column] = pivot
  }

  rows.map(row => row[states.size])
}

pub fn Sampler.is_connected(self) -> Bool {
  @accepted().reach((_, _) => true).all(row => not row.has(false))
}

// Four states of equal weight that step left or right. Each end has only one move, so it sends too
// much unless its acceptance `at_ends` is 1/2.
pub fn line_of_four(at_ends: (Int, Int)) -> Sampler {
  var sampler = Sampler([1, 1, 1, 1])
  for from in 0..4 {
    accept = if from == 0 or from == 3 { at_ends } else { (1, 1) }
    if from > 0 { sampler.add("left", from, from - 1, accept: accept) }
    if from < 3 { sampler.add("right", from, from + 1, accept: accept) }
  }

  sampler
}

// A correct Metropolis sampler on three rungs, each half as likely as the one below. The move up
// from the top leads outside the states, so it strays unless its acceptance `past_top` is 0.
pub fn ladder(past_top: (Int, Int)) -> Sampler {
  var sampler = Sampler([4, 2, 1])
  sampler.search.costs = [0, 1, 2]
  for from in 0..3 {
    sampler.add("down", from, from - 1, accept: if from == 0 { (0, 1) } else { (1, 1) })
    sampler.add("up", from, from + 1, accept: if from == 2 { past_top } else { (1, 2) })
  }

  sampler
}

// A one-way ring of three. No pair balances, but the target is kept. Its period is 3 if every turn
// is accepted.
pub fn turns(accept: (Int, Int)) -> Sampler {
  var sampler = Sampler([1, 1, 1])
  for from in 0..3 { sampler.add("turn", from, (from + 1) % 3, accept: accept) }
  sampler
}

// Two states, each with a flip to the other. State 0's has the acceptance `there`, and state 1's
// has `back`.
pub fn flips(targets: [Int], there: (Int, Int) = (1, 1), back: (Int, Int) = (1, 1)) -> Sampler {
  var sampler = Sampler(targets)
  sampler.add("flip", 0, 1, accept: there)
  sampler.add("flip", 1, 0, accept: back)
  sampler
}

// Two states, where the flip from state 0 is never accepted and claims a wrong cost. So state 1
// can't be reached.
pub fn refused_flip() -> Sampler {
  var sampler = Sampler([1, 1])
  sampler.search.costs = [0, 1]
  sampler.add("flip", 0, 1, accept: (0, 1))
  sampler.search.moves[0][0].cost_change = 5
  sampler.add("flip", 1, 0)
  sampler
}

// A line whose moves lead to the same state where they would leave it. `weights` gives those of a
// state's moves down and up.
pub fn drift(count: Size, weights: fn(Int) -> (Int, Int)) -> Sampler {
  var sampler = Sampler(List.filled(count, 1))
  for from in 0..count {
    (down, up) = weights(from)
    sampler.add("down", from, max(from - 1, 0), weight: down)
    sampler.add("up", from, min(from + 1, count - 1), weight: up)
  }

  sampler
}

// Two states that flip or rest, whose target weights are 2^62 and one more. No float tells those
// apart. The flip from state 1 has the acceptance `back`.
pub fn near_twins(back: (Int, Int)) -> Sampler {
  var sampler = flips([1 << 62, (1 << 62) + 1], back: back)
  for state in 0..2 { sampler.add("rest", state, state) }
  sampler
}

// With few values flows are often equal, and with huge ones their products fit no fixed size.
pub type Numbers = ones | few | huge

fn Numbers.draw(self, edit rng: random.Rng) -> Int {
  match self {
    :ones => 1
    :few => rng.between(1, 3)
    :huge => Int.max_value() - rng.below(3)
  }
}

// How to make a sampler of a generated search.
pub data Odds { targets: Numbers, acceptances: Numbers, refuses_some: Bool, seed: u64 }

pub fn Odds.sampler(self, search: Search) -> Sampler {
  var rng = random.new(@seed)
  targets = search.costs.map(_ => @targets.draw(edit rng))
  acceptances = search.moves.map(moves => moves.map(_ => {
    (a, b) = (@acceptances.draw(edit rng), @acceptances.draw(edit rng))
    Acceptance(if @refuses_some and rng.chance(0.2) { 0 } else { min(a, b) }, max(a, b))
  }))

  Sampler { search, targets, acceptances }
}

// Random moves seldom keep a target or have a period. So this sends walkers round some loops, and
// gives each state a target weight of the walkers that pass it. That's kept, unless it's spoiled.
pub data Loops { is_lazy: Bool, has_rests: Bool, is_spoiled: Bool, is_huge: Bool, seed: u64 }

pub fn Loops.sampler(self) -> Sampler {
  var rng = random.new(@seed)
  (phases, width) = (rng.between(1, 6), rng.between(1, 3))
  var sampler = Sampler(List.filled(phases * width, 0)), order = sampler.states()
  rng.shuffle(edit order)
  most = if @is_huge { 1 << 54 } else { 3 }
  accept = if @is_lazy { (rng.between(1, most), most) } else { (1, 1) }
  for trip in 0..width + rng.below(4) {
    // A loop goes through the phases in turn, once or more. The first loops cover every state.
    var stops = List.filled_by(phases * rng.between(1, 3), at => {
      order[
        (at % phases) * width + if trip < width and at < phases { trip } else { rng.below(width) }
      ]
    })

    if rng.chance(0.2) { stops.reverse() }
    walkers = rng.between(1, most)
    for at, from in stops {
      sampler.add("kind {rng.below(3)}", from, stops[(at + 1) % stops.size], walkers, accept)
      sampler.targets[from] += walkers
    }
  }

  if @has_rests {
    sampler.add("rest", order[0], order[0])
    sampler.targets[order[0]] += 1
  }

  if @is_spoiled { sampler.targets[rng.below(order.size)] += 1 }
  sampler
}
