// A sampler's move graph, with the target that it aims at and each move's chance of being accepted.

import big { Integer }

import ./input { Move, Problem, StrayMove }
import ./move_graph { Edge, MoveGraph, Node }
import ./recording

// The chance that a move is accepted once it's proposed. It needn't be in lowest terms.
pub data Acceptance { numerator: Int, denominator: Int }

pub fn Acceptance.new(numerator: Int, denominator: Int) -> Acceptance {
  Acceptance { numerator, denominator }
}

fn Acceptance.is_valid(self) -> Bool { @denominator >= 1 and 0 <= @numerator <= @denominator }

// One move that a sampler may propose from some state. The other fields are as in a `Move`.
pub data SamplerMove<State> {
  kind: Text,
  to: State,
  cost_change: Int,
  weight: Int = 1,
  // If the move is turned down, the sampler stays put.
  acceptance: Acceptance = Acceptance(1, 1),
}

// Why a sampler couldn't be audited, besides any `Problem`. A state is given by its position.
pub type SamplerProblem = bad_target_weight(Size) | bad_acceptance(Size)

pub SamplerProblem is Shown {
  fn text(self) -> Text {
    match self {
      :bad_target_weight(at) => "state {at} has a target weight under 1"
      :bad_acceptance(at) =>
        "a move from state {at} has an acceptance outside 0 to 1, or with a denominator under 1"
    }
  }
}

pub type TargetWeight = Int where it >= 1
pub type Chance = Acceptance where it.is_valid()

// `proposed` has the moves as they're proposed, and `acceptances` has a chance for each of its
// edges.
pub data Sampler {
  proposed: MoveGraph,
  acceptances: List<List<Chance>>,
  target_weights: List<TargetWeight>,
}
  where proposed.nodes.size > 0,
    acceptances.size == proposed.nodes.size,
    target_weights.size == proposed.nodes.size,
    every at, node in proposed.nodes { acceptances[at].size == node.edges.size }

pub fn build<State: Key + Copy + Owned, E>(
  states: [State],
  cost: fn(State) -> Int fails E,
  target_weight: fn(State) -> Int fails E,
  moves: fn(State) -> List<SamplerMove<State>> fails E,
) -> (Sampler, List<StrayMove<State>>) fails Problem | SamplerProblem | E {
  var target_weights = List<TargetWeight>()
  for at, state in states {
    weight = TargetWeight.of(target_weight(state)) else fail SamplerProblem.bad_target_weight(at)
    target_weights.push(weight)
  }

  // The graph asks for each state's moves once, and in order.
  var acceptances = List<List<Chance>>()
  (proposed, outside) = recording.build(states, cost, state => {
    offered = moves(state)
    acceptances.push(acceptances_of(offered, acceptances.size))
    without_acceptances(offered)
  })

  strays = outside.filter(move => acceptances[move.from][move.index].numerator > 0)
  (Sampler { proposed, acceptances, target_weights }, strays)
}

// A move that's never proposed isn't checked, and is never accepted.
fn acceptances_of<State>(moves: [SamplerMove<State>], from: Size) -> List<Chance> {
  var found = List<Chance>()
  for move in moves {
    acceptance = if move.weight > 0 { move.acceptance } else { Acceptance(0, 1) }
    if not acceptance.is_valid() { fail SamplerProblem.bad_acceptance(from) }
    found.push(acceptance)
  }

  found
}

fn without_acceptances<State: Owned>(take moves: List<SamplerMove<State>>) -> List<Move<State>> {
  var found = List<Move<State>>()
  for move in take moves {
    SamplerMove { kind, to, cost_change, weight, .. } = take move
    found.push(Move { kind, to, cost_change, weight })
  }

  found
}

// The sum of the target weights, which may not fit in an Int.
pub fn Sampler.total_target(self) -> Integer {
  claim result.value() == @target_weights.sum() and result.value() >= @target_weights.size

  var total: i128 = 0
  for weight in @target_weights { total += weight }
  Integer.from_i128(total)
}

// The graph of the steps that the sampler can take. A move that's never accepted leads nowhere.
pub fn Sampler.accepted(self) -> MoveGraph {
  claim @is_accepted(result)

  nodes = List.filled_by(@proposed.nodes.size, from => {
    node = @proposed.nodes[from]
    edges = List.filled_by(node.edges.size, index => {
      edge = node.edges[index]
      if @acceptances[from][index].numerator > 0 { edge } else { Edge { ..edge, to: none } }
    })

    Node { cost: node.cost, edges, total_weight: node.total_weight }
  })

  MoveGraph { nodes, kinds: @proposed.kinds }
}

// Whether `graph` is the proposed one, with no destination for a move that's never accepted.
pub spec fn Sampler.is_accepted(self, graph: MoveGraph) -> Bool {
  graph.kinds == @proposed.kinds
    and graph.nodes.size == @proposed.nodes.size
    and every from, node in graph.nodes {
      proposed = @proposed.nodes[from]
      node.cost == proposed.cost
        and node.edges.size == proposed.edges.size
        and every index, edge in node.edges {
          edge.kind == proposed.edges[index].kind
            and if @acceptances[from][index].numerator == 0 {
              edge.to is none
            } else {
              edge.to == proposed.edges[index].to
            }
        }
    }
}
