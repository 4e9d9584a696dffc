// Searches for the tests to audit, written out as tables by position. A move to a position past the
// last state is a stray.

import random

import moveaudit { Move, Report, audit }

// `names` has the state that the audit is given for each position. Any other is its own name.
pub data Search { costs: List<Int>, moves: List<List<Move<Int>>>, names: List<Int> = [] }

// A search that has a state for each cost, and no moves yet.
pub fn Search.new(costs: [Int]) -> Search { Search { costs, moves: costs.map(_ => []) } }

// Adds a move whose cost change is right.
pub fn Search.one_way(edit self, kind: Str, from: Int, to: Int, weight: Int = 1) {
  @moves[from].push(Move { kind, to, cost_change: @costs[to] - @costs[from], weight })
}

pub fn Search.both_ways(edit self, kind: Str, a: Int, b: Int) {
  @one_way(kind, a, b)
  @one_way(kind, b, a)
}

pub fn Search.states(self) -> List<Int> { List.filled_by(@costs.size, state => state) }

pub fn Search.name(self, position: Int) -> Int { @names.get(position) else position }

pub fn Search.position(self, name: Int) -> Int { @names.find(name) else name }

// Shuffles the names of the states and the strays, so that mistaking a state for its position gives
// a wrong answer.
pub fn Search.rename(edit self, seed: u64) {
  var rng = random.new(seed)
  @names = List.filled_by(@costs.size + stray_count, position => position)
  rng.shuffle(edit @names)
}

pub fn Search.report(self) -> Report<Int> {
  audit(
    @states().map(position => @name(position)),
    state => @costs[@position(state)],
    state => @moves[@position(state)].map(move => Move { ..move, to: @name(move.to) }),
  )
}

// The kinds, in the order that they first appear.
pub fn Search.kinds(self) -> List<Text> {
  Set.of(@moves.flat_map(moves => moves.map(move => move.kind))).keys()
}

// Choices of kinds to excuse: none, all, each alone and all but each.
pub fn Search.excuses(self) -> List<List<Text>> {
  kinds = @kinds()
  var choices: List<List<Text>> = [[], kinds]
  for kind in kinds {
    choices.push([kind])
    choices.push(kinds.filter(other => other != kind))
  }

  choices
}

pub fn Search.has_stray_move(self) -> Bool {
  @moves.any(moves => moves.any(move => move.weight > 0 and move.to >= @costs.size))
}

// The chance that `from` proposes `to`, as a numerator and a denominator.
pub fn Search.chance(self, from: Int, to: Int) -> (Int, Int) {
  total = @moves[from].sum(move => move.weight)
  if total == 0 { return (0, 1) }
  (@moves[from].filter(move => move.to == to).sum(move => move.weight), total)
}

// Whether each state can reach each other by the moves that pass `keep`, as `[from][to]`. This is
// Warshall's algorithm, which has nothing in common with the package's searches.
pub fn Search.reach(self, keep: fn(Int, Move<Int>) -> Bool) -> List<List<Bool>> {
  count = @costs.size
  var reaches = List.filled_by(count, from => List.filled_by(count, to => from == to))
  for from, moves in @moves {
    for move in moves {
      if move.weight > 0 and move.to < count and keep(from, move) { reaches[from][move.to] = true }
    }
  }

  for via in 0..count {
    for from in 0..count {
      if not reaches[from][via] { continue }
      for to in 0..count {
        if reaches[via][to] { reaches[from][to] = true }
      }
    }
  }

  reaches
}

// How many different invalid states a generated search can lead to.
const stray_count = 3

// A generated search has few states, kinds and weights, so that its moves often meet.
type Few = Int where 0 <= it <= 2
type Place = Int where 0 <= it <= 6
data DrawnMove { kind: Few, from: Place, to: Place, weight: Few, is_wrong: Bool, is_two_way: Bool }

pub data Drawn { first_cost: Few, other_costs: List<Few>, moves: List<DrawnMove>, seed: u64 }
  where other_costs.size <= 6

pub fn Drawn.search(self) -> Search {
  var costs: List<Int> = [@first_cost]
  for cost in @other_costs { costs.push(cost) }

  var search = Search(costs)
  for move in @moves {
    // A move that lands just past the last state goes on to one of the invalid ones.
    from = move.from % costs.size
    var to = move.to % (costs.size + 1)
    if to == costs.size { to += search.moves[from].size % stray_count }
    kind = "kind {move.kind}"
    cost_change = (costs.get(to) else 0) - costs[from] + if move.is_wrong { 1 } else { 0 }
    search.moves[from].push(Move { kind, to, cost_change, weight: move.weight })
    if move.is_two_way and to < costs.size { search.one_way(kind, to, from, move.weight) }
  }

  search.rename(@seed)
  search
}
