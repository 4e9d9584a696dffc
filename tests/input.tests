import moveaudit { Move, Problem, StrayMove, audit }

fn free(_state: Text) -> Int { 0 }

fn to_a(weights: [Int]) -> List<Move<Text>> {
  weights.map(weight => Move { kind: "go", to: "a", cost_change: 0, weight })
}

const both: List<Text> = ["a", "b"]

test "an empty list of states is refused" {
  expect audit(List<Text>(), free, _ => to_a([])) fails :no_states
}

test "a repeated state is refused" {
  expect audit(both + both, free, _ => to_a([])) fails :repeated_state(2)
}

test "a negative weight is refused" {
  expect audit(both, free, state => to_a([
    5,
    if state == "b" { -1 } else { 1 },
  ])) fails :negative_weight(1)
}

test "a state's weights may add up to the largest Int, and no more" {
  expect audit(both, free, _ => to_a([Int.max_value() - 1, 1])) succeeds
  expect audit(both, free, _ => to_a([Int.max_value(), 1])) fails :too_much_weight(0)
}

test "a refusal says which state is at fault" {
  expect "{Problem.no_states}" == "there are no states to audit"
  expect "{Problem.repeated_state(7)}" == "state 7 is the same as an earlier one"
  expect "{Problem.negative_weight(7)}" == "a move from state 7 has a negative weight"
  expect "{Problem.too_much_weight(7)}"
    == "the weights from state 7 add up to more than an Int can hold"
}

test "a move to an invalid state is reported, unless it's never proposed" {
  report = audit(["b"].map(name => "{name}"), free, _ => to_a([0, 3]))
  expect report.stray_moves == [StrayMove<Text> { kind: "go", from: 0, index: 1, to: "a" }]
}

data Broken {}

fn broken_cost(_state: Text) -> Int { fail Broken {} }

test "a failure of the author's cost function is passed on" {
  expect audit(both, broken_cost, _ => to_a([])) fails Broken {}
}

fn broken_moves(state: Text) -> List<Move<Text>> {
  if state == "b" { fail Broken {} }
  to_a([1])
}

test "a failure of the author's moves is passed on, even from the last state" {
  expect audit(both, free, broken_moves) fails Broken {}
}

test "each function is called once for each state, and never for a stray" {
  var costed = List<Text>(), expanded = List<Text>()
  _ = audit(
    ["b", "c"].map(name => "{name}"),
    state => {
      costed.push(state)
      0
    },
    state => {
      expanded.push(state)
      to_a([1, 1])
    },
  )

  expect costed == ["b", "c"] and expanded == ["b", "c"]
}
