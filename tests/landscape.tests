import moveaudit { Group, Move }
import ./helpers/larger { Larger }
import ./helpers/searches { Drawn, Search }

fn members(groups: [Group]) -> List<List<Int>> {
  groups.map(group => group.states.map(state => Int(state)))
}

test "steps of two split a line into its even and odd states" {
  var search = Search([5, 3, 4, 1, 9])
  for state in 0..3 { search.both_ways("hop", state, state + 2) }
  report = search.report()
  expect report.islands
    == [Group { states: [0, 2, 4], best_cost: 4 }, Group { states: [1, 3], best_cost: 1 }]
  expect report.unreachable.is_empty() and report.dead_ends.is_empty()
}

test "one-way moves make a single island with a start and a dead end" {
  var search = Search([0, 0, 0, 0])
  search.one_way("add", 0, 1)
  search.one_way("add", 1, 2)
  search.both_ways("swap", 2, 3)
  report = search.report()
  expect report.islands.size == 1
  expect members(report.unreachable) == [[0]] and members(report.dead_ends) == [[2, 3]]
}

test "a move that's never proposed joins no islands" {
  var search = Search([0, 0])
  search.one_way("bridge", 0, 1, weight: 0)
  expect members(search.report().islands) == [[0], [1]]
}

// The groups of states that can all reach each other, in the order of their first states.
fn circles(reaches: [List<Bool>]) -> List<List<Int>> {
  states = List.filled_by(reaches.size, state => state)
  var found = List<List<Int>>()
  for a in states {
    _ = found.push_unique(states.filter(b => reaches[a][b] and reaches[b][a]))
  }

  found
}

fn expect_plain_islands(search: Search) {
  var undirected = copy search
  for from, moves in search.moves {
    for move in moves {
      if move.weight > 0 and move.to < search.costs.size {
        undirected.one_way("back", move.to, from)
      }
    }
  }

  islands = search.report().islands
  expect members(islands) == circles(undirected.reach((_, _) => true))
  expect islands.all(island => island.states.map(at => search.costs[at]).min() == island.best_cost)
}

test "islands match what's reachable once every move is given a way back" (drawn: Drawn) {
  expect_plain_islands(drawn.search())
}

test "islands match on larger searches" (larger: Larger) { expect_plain_islands(larger.search()) }

fn expect_plain_one_way_groups(search: Search) {
  reaches = search.reach((_, _) => true)
  var unreachable = List<List<Int>>(), dead_ends = List<List<Int>>()
  for circle in circles(reaches) {
    others = search.states().filter(state => not circle.has(state))
    can_enter = others.any(other => reaches[other][circle[0]])
    can_leave = others.any(other => reaches[circle[0]][other])
    if can_leave and not can_enter { unreachable.push(circle) }
    if can_enter and not can_leave { dead_ends.push(circle) }
  }

  report = search.report()
  expect members(report.unreachable) == unreachable and members(report.dead_ends) == dead_ends
}

test "unreachable groups and dead ends match a table of what reaches what" (drawn: Drawn) {
  expect_plain_one_way_groups(drawn.search())
}

test "unreachable groups and dead ends match on larger searches" (larger: Larger) {
  expect_plain_one_way_groups(larger.search())
}

fn line_of(costs: [Int]) -> Search {
  var search = Search(costs)
  for state in 1..costs.size { search.both_ways("step", state - 1, state) }
  search
}

test "a dip is a trap, and so is a flat valley" {
  expect line_of([2, 5, 3, 3, 4, 0]).report().traps
    == [Group { states: [0], best_cost: 2 }, Group { states: [2, 3], best_cost: 3 }]
}

test "a plateau that leads down isn't a trap" {
  expect line_of([3, 3, 3, 1]).report().traps.is_empty()
}

test "states that tie for the best cost aren't traps" {
  report = line_of([-1, 4, -1]).report()
  expect report.best_cost == -1 and report.traps.is_empty()
}

test "traps go by the full costs, however far apart, and not by the claimed changes" {
  var search = Search([Int.min_value() + 1, Int.max_value(), Int.min_value()])
  for (from, to) in [(0, 1), (1, 0), (1, 2), (2, 1)] {
    search.moves[from].push(Move { kind: "step", to, cost_change: -1 })
  }

  expect search.report().traps == [Group { states: [0], best_cost: Int.min_value() + 1 }]
}

test "a state that has no moves is a trap if there's a better one" {
  expect members(Search([1, 0]).report().traps) == [[0]]
}

fn expect_plain_traps(search: Search) {
  states = search.states()
  slides = search.reach((from, move) => search.costs[move.to] <= search.costs[from])
  expected = circles(slides).filter(circle => {
    is_stuck = states.all(state => circle.has(state) or not slides[circle[0]][state])
    is_stuck and search.costs.any(cost => cost < search.costs[circle[0]])
  })

  report = search.report()
  expect members(report.traps) == expected

  // Wherever a search starts, it can slide to a best state or into a trap that was reported.
  ends = states.filter(state => search.costs[state] == report.best_cost)
    + members(report.traps).flat_map(trap => trap)
  expect states.all(start => ends.any(end => slides[start][end]))
}

test "traps match a table of what's reachable without going uphill" (drawn: Drawn) {
  expect_plain_traps(drawn.search())
}

test "traps match on larger searches" (larger: Larger) { expect_plain_traps(larger.search()) }
