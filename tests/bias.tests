import moveaudit { BiasedState }
import ./helpers/larger { Larger }
import ./helpers/searches { Drawn, Search }

test "the middle of a line is favored over its ends" {
  var search = Search([0, 0, 0])
  search.both_ways("step", 0, 1)
  search.both_ways("step", 1, 2)
  expect search.report().biased_states == [
    BiasedState { state: 0, is_favored: false, gain: -0.5 },
    BiasedState { state: 1, is_favored: true, gain: 1.0 },
    BiasedState { state: 2, is_favored: false, gain: -0.5 },
  ]
}

test "a one-way ring is uneven, but favors no state" {
  var search = Search([0, 0, 0])
  for state in 0..3 { search.one_way("turn", state, (state + 1) % 3) }
  report = search.report()
  expect report.uneven_pairs.size == 3 and report.biased_states.is_empty()
}

test "a bias is found when its denominator is too large for any fixed size" {
  // Each state sends one unit of its weight to the next, and their totals differ by one.
  var search = Search([0, 0, 0])
  for state in 0..3 {
    search.one_way("turn", state, (state + 1) % 3)
    search.one_way("stay", state, state, weight: Int.max_value() - 1 - state)
  }

  expect search.report().biased_states.map(biased => biased.is_favored) == [true, false, false]
}

test "a gain that's too small for any float is still a gain" {
  // State 0 sends 10/16 of its walker to state 1. It gets that back from the others, along with the
  // twentieth difference of 1/x at 2^58, which is about 2^-1157.
  var search = Search(List.filled(23, 0)), binomial = 1
  search.one_way("go", 0, 1, weight: 10)
  search.one_way("stay", 0, 0, weight: 6)
  for k in 0..=20 {
    x = (1 << 58) + k
    weight = if k % 2 == 0 { 16 * binomial } else { x - 16 * binomial }
    search.one_way("go", k + 2, 0, weight)
    search.one_way("stay", k + 2, k + 2, weight: 16 * x - weight)
    binomial = binomial * (20 - k) / (k + 1)
  }

  report = search.report()
  expect report.biased_states[0] == BiasedState { state: 0, is_favored: true, gain: 0.0 }
  expect report.describe(state => "s{state}", examples: 23).contains("s0 gains under 0.1%")
}

fn expect_plain_bias(search: Search) {
  states = search.states()

  // With this many walkers on each state, every move takes a whole number of them.
  var crowd = 1
  for state in states {
    (_, total) = search.chance(state, state)
    crowd = crowd / crowd.gcd(total) * total
  }

  var walkers = states.map(_ => crowd)
  for from in states {
    for to in states {
      (weight, total) = search.chance(from, to)
      walkers[from] -= crowd / total * weight
      walkers[to] += crowd / total * weight
    }
  }

  expect search.report().biased_states
    == states.filter(state => walkers[state] != crowd).map(state => BiasedState {
      state,
      is_favored: walkers[state] > crowd,
      gain: F64(walkers[state] - crowd) / F64(crowd),
    })
}

test "biased states match one step of an even spread of walkers" (drawn: Drawn) {
  expect_plain_bias(drawn.search())
}

test "biased states match on larger searches" (larger: Larger) {
  expect_plain_bias(larger.search())
}
