// A local search for the shortest round trip through some towns, with two typical mistakes.

import moveaudit { Move }

// The towns in the order that they're visited. Town 0 is always first.
pub type Tour = List<Int>

// Where each town is, on a grid of streets.
const east = [0, 7, 3, 9, 1, 5, 8, 2, 12, 11]
const north = [0, 1, 9, 6, 5, 4, 11, 13, 2, 9]

fn distance(a: Int, b: Int) -> Int { (east[a] - east[b]).abs() + (north[a] - north[b]).abs() }

// Every tour of the first `town_count` towns.
pub fn all_tours(town_count: Size) -> List<Tour> {
  require 1 <= town_count <= east.size

  var tours: List<Tour> = [[0]]
  for town in 1..town_count {
    tours =
      tours.flat_map(tour => List.filled_by(town, at => tour[..at + 1] + [town] + tour[at + 1..]))
  }

  tours.sorted()
}

// The full cost, which is slow and plainly right.
pub fn length(tour: Tour) -> Int {
  var total = 0
  for at, town in tour { total += distance(town, after(tour, at)) }
  total
}

fn after(tour: Tour, at: Int) -> Int { tour[(at + 1) % tour.size] }

// Reverses the stretch from `i` to `j`, which only changes the two roads at its ends.
fn reversal(tour: Tour, i: Int, j: Int) -> Move<Tour> {
  var to = copy tour
  to[i..j + 1].reverse()
  added = distance(tour[i - 1], tour[j]) + distance(tour[i], after(tour, j))
  dropped = distance(tour[i - 1], tour[i]) + distance(tour[j], after(tour, j))
  Move { kind: "reverse", to, cost_change: added - dropped }
}

// Swaps two towns. The mistake: if they're neighbors, the road between them isn't really dropped.
fn exchange(tour: Tour, i: Int, j: Int) -> Move<Tour> {
  var to = copy tour
  to.swap(i, j)
  added = roads_at(tour, i, tour[j]) + roads_at(tour, j, tour[i])
  dropped = roads_at(tour, i, tour[i]) + roads_at(tour, j, tour[j])
  Move { kind: "swap", to, cost_change: added - dropped }
}

// The length of the roads into and out of `town`, if it were visited at position `at`.
fn roads_at(tour: Tour, at: Int, town: Int) -> Int {
  distance(tour[at - 1], town) + distance(town, after(tour, at))
}

// Visits the last town right after town 0. The mistake: no move sends it back.
fn promotion(tour: Tour) -> Move<Tour> {
  last = tour.size - 1
  to: Tour = [0, tour[last]] + tour[1..last]
  Move { kind: "promote", to, cost_change: length(to) - length(tour) }
}

pub fn first_draft(tour: Tour) -> List<Move<Tour>> {
  mended(tour) + each_pair(tour, exchange) + [promotion(tour)]
}

pub fn mended(tour: Tour) -> List<Move<Tour>> { each_pair(tour, reversal) }

fn each_pair(tour: Tour, make: fn(Tour, Int, Int) -> Move<Tour>) -> List<Move<Tour>> {
  var moves = List<Move<Tour>>()
  for i in 1..tour.size {
    for j in i + 1..tour.size { moves.push(make(tour, i, j)) }
  }

  moves
}
