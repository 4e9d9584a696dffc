import moveaudit { Group }
import ./searches { Drawn, Search }

fn members(groups: [Group]) -> List<List<Int>> {
  groups.map(group => group.states.map(state => Int(state)))
}

test "steps of two split a line into its even and odd states" {
  var search = Search([5, 3, 4, 1, 9])
  for state in 0..3 { search.both_ways("hop", state, state + 2) }
  report = search.report()
  expect report.islands
    == [Group { states: [0, 2, 4], best_cost: 4 }, Group { states: [1, 3], best_cost: 1 }]
  expect report.unreachable.is_empty() and report.dead_ends.is_empty()
}

test "one-way moves make a single island with a start and a dead end" {
  var search = Search([0, 0, 0, 0])
  search.one_way("add", 0, 1)
  search.one_way("add", 1, 2)
  search.both_ways("swap", 2, 3)
  report = search.report()
  expect report.islands.size == 1
  expect members(report.unreachable) == [[0]] and members(report.dead_ends) == [[2, 3]]
}

test "a move that's never proposed joins no islands" {
  var search = Search([0, 0])
  search.one_way("bridge", 0, 1, weight: 0)
  expect members(search.report().islands) == [[0], [1]]
}

// The groups of states that can all reach each other, in the order of their first states.
fn circles(reaches: [List<Bool>]) -> List<List<Int>> {
  states = List.filled_by(reaches.size, state => state)
  var found = List<List<Int>>()
  for a in states {
    _ = found.push_unique(states.filter(b => reaches[a][b] and reaches[b][a]))
  }

  found
}

test "islands match what's reachable once every move is given a way back" (drawn: Drawn) {
  search = drawn.search()
  var undirected = copy search
  for from, moves in search.moves {
    for move in moves {
      if move.weight > 0 and move.to < search.costs.size {
        undirected.one_way("back", move.to, from)
      }
    }
  }

  islands = search.report().islands
  expect members(islands) == circles(undirected.reach((_, _) => true))
  expect islands.all(island => island.states.map(at => search.costs[at]).min() == island.best_cost)
}

test "unreachable groups and dead ends match a table of what reaches what" (drawn: Drawn) {
  search = drawn.search()
  reaches = search.reach((_, _) => true)
  var unreachable = List<List<Int>>(), dead_ends = List<List<Int>>()
  for circle in circles(reaches) {
    others = search.states().filter(state => not circle.has(state))
    can_enter = others.any(other => reaches[other][circle[0]])
    can_leave = others.any(other => reaches[circle[0]][other])
    if can_leave and not can_enter { unreachable.push(circle) }
    if can_enter and not can_leave { dead_ends.push(circle) }
  }

  report = search.report()
  expect members(report.unreachable) == unreachable and members(report.dead_ends) == dead_ends
}
