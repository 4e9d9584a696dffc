// Splits states into circles, which are the largest groups whose members can all reach each other.
//
// This is Gabow's path-based search. The graph package finds the same groups, but claims nothing
// about them, and the rules on routes, verdicts and traps all rest on these.

part circles_proof

import graph { Graph }

import ./steps { Step, are_within, reaches, stays_inside }

// `labels` has each state's circle. A circle is numbered after all the others that it leads to.
pub data Circles { count: Size, labels: List<Size> }

pub spec fn are_circles(steps: [Step], state_count: Int, circles: Circles) -> Bool {
  circles.labels.size == state_count
    and are_within(steps, state_count)
    and (every label in circles.labels { label < circles.count })
    and (every step in steps { circles.labels[step.1] <= circles.labels[step.0] })
    and every a in 0..state_count {
      every b in 0..state_count {
        if circles.labels[a] == circles.labels[b] { reaches(steps, a, b) }
      }
    }
}

// Since no step leads to a higher label, two states that reach each other have the same one.
pub proof fn labels_never_rise(steps: [Step], circles: Circles, start: Int, end: Int) {
  require are_circles(steps, circles.labels.size, circles), 0 <= start < circles.labels.size
  require reaches(steps, start, end)
  claim 0 <= end < circles.labels.size and circles.labels[end] <= circles.labels[start]

  stays_inside(steps, circles.labels.map(label => label <= circles.labels[start]), start, end)
}

pub fn circles_of(state_count: Size, steps: [Step]) -> Circles {
  claim are_circles(steps, state_count, result)

  edges = graph_of(state_count, steps)
  var search = Search { steps: proof_only(steps), marks: List.filled(state_count, Mark.unseen) }
  var followed = List.filled(state_count, Size(0))
  for start in 0..state_count {
    if search.marks[start] is :unseen { explore(edit search, edges, edit followed, start) }
  }

  labels = search.marks.map(mark => {
    :closed(label) = mark else panic("the search closes every state")
    label
  })

  Circles { count: search.closed_count, labels }
}

pub fn graph_of(state_count: Size, steps: [Step]) -> Graph {
  claim result.node_count == state_count and is_graph_of(result, steps)

  Graph.from_edges(state_count, steps) else panic("there are at most 2^30 states and steps")
}

// Closes every state that `start` reaches, by a depth-first search. `followed` counts the steps
// that have been taken from each state.
fn explore(edit search: Search, edges: Graph, edit followed: List<Size>, start: Size) {
  proved require is_graph_of(edges, search.steps), is_up_to_date(search, edges, followed, [])
  proved require search.open.is_empty(), start < search.marks.size, search.marks[start] is :unseen
  claim search.open.is_empty() and is_up_to_date(search, edges, followed, [])
  claim extends(search, old search) and search.marks[start] is not :unseen

  // The places of the open states that may have more steps to follow.
  var path: List<Size> = [search.enter(start)]
  while search.starts.last() is some(last_run) {
    invariant is_path(path, search.open.size)
    invariant is_up_to_date(search, edges, followed, path)

    if path.last() is some(place) and place >= last_run {
      state = search.open[place]
      if edges.successors(state).get(followed[state]) is some(next) {
        if search.follow(place, next) is some(entered) { path.push(entered) }
        followed[state] += 1
      } else {
        _ = path.pop()
      }
    } else {
      search.close_last_run()
    }
  }
}

// A state is open from when it's first seen until its circle is known. It then has a place in
// `open`.
type Mark = unseen | open(Size) | closed(Size)

// The open states are split into runs, at the places in `starts`. Each of them reaches all the
// states in its own run and in later ones. A run that has no steps left to follow is a circle.
type Search {
  steps: ProofOnly<List<Step>>,
  marks: List<Mark>,
  open: List<Size> = [],
  starts: List<Size> = [],
  closed_count: Size = 0,
}
  claim are_marks(@marks, @open, @closed_count)
  claim are_starts(@starts, @open.size)
  claim reach_ahead(@steps, @open, @starts)
  claim reach_their_circles(@steps, @marks)

// Takes a step from the open state at `from`, in the last run. Returns `to`'s place if it's new.
fn Search.follow(edit self, from: Size, to: Size) -> Size? {
  proved require from < @open.size, to < @marks.size, is_in_last_run(@starts, from)
  proved require @steps.has((Int(@open[from]), Int(to)))
  claim extends(self, old self) and allows(self, (old @open)[from], to)
  claim keeps_closed(self, old self)
  claim if result is some(place) {
    place == old @open.size and @open == old @open + [to]
  } else {
    @open == old @open
  }

  match @marks[to] {
    :unseen => return @enter(to)
    :open(place) => @merge_back_to(place)
    :closed(_) => {}
  }

  none
}

// Opens a state as a run of its own, and returns its place.
fn Search.enter(edit self, state: Size) -> Size {
  proved require state < @marks.size, @marks[state] is :unseen
  proved require every earlier in @open { reaches(@steps, earlier, state) }
  claim result == old @open.size
    and @open == old @open + [state]
    and @starts == old @starts + [result]
  claim extends(self, old self) and keeps_closed(self, old self)

  place = @open.size
  @marks[state] = :open(place)
  @open.push(state)
  @starts.push(place)
  place
}

// A step back to `place` makes one run of all the runs from its own onward.
fn Search.merge_back_to(edit self, place: Size) {
  proved require place < @open.size, every state in @open { reaches(@steps, state, @open[place]) }
  claim @open == old @open and @marks == old @marks and is_in_last_run(@starts, place)
  claim extends(self, old self)

  // Every open state reaches `place`, and `place` already reached those that join its run.
  prove every to in 0..@open.size {
    if is_ahead(@starts, place, to) { reaches(@steps, @open[place], @open[to]) }
  }

  while @starts.last() is some(start) and start > place { _ = @starts.pop() }
}

// Gives the last run the next label. Its steps all stay inside it, or lead to closed states.
fn Search.close_last_run(edit self) {
  proved require @starts.size > 0
  claim @open == (old @open)[..(old @starts)[old @starts.size - 1]]
  claim extends(self, old self)
  claim every state, mark in @marks {
    if mark is :closed(_) {
      (old @marks)[state] is :closed(_)
        or ((old @marks)[state] is :open(place) and place >= @open.size)
    }
  }

  spec before = @marks
  first = @starts.pop() else panic("there's a run to close")
  for at in first..@open.size {
    invariant are_closed_between(@marks, before, first, at, @closed_count)

    @marks[@open[at]] = :closed(@closed_count)
  }

  @open.truncate(first)
  @closed_count += 1
}
