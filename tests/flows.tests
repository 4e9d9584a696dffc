import moveaudit { BigFraction }
import ./helpers/exact { Exact }
import ./helpers/larger { Larger }
import ./helpers/samplers {
  Odds, Sampler, drift, ladder, line_of_four, near_twins, refused_flip, turns,
}
import ./helpers/searches { Drawn }

// Each unbalanced pair's states, its flows and its Hastings acceptances.
fn pairs(sampler: Sampler) -> List<Text> {
  sampler.report().unbalanced_pairs.map(pair => {
    back = pair.reverse_hastings.map(acceptance => "{acceptance}") else "none"
    "{pair.from} {pair.to}: {pair.forward} {pair.reverse}, {pair.forward_hastings} {back}"
  })
}

test "the ends of a line send too much flow, unless they accept half their moves" {
  expect pairs(line_of_four((1, 1))) == ["0 1: 1/4 1/8, 1/2 1", "3 2: 1/4 1/8, 1/2 1"]
  expect pairs(line_of_four((1, 2))).is_empty()
}

test "a Metropolis sampler balances, even with a stray move" {
  expect pairs(ladder(each((0, 1), (1, 2)))).is_empty()
}

test "a way back that's never proposed has no Hastings acceptance" {
  expect pairs(turns((1, 1))) == ["0 1: 1/3 0, 0 none", "1 2: 1/3 0, 0 none", "2 0: 1/3 0, 0 none"]
  expect pairs(turns((1, 2))) == ["0 1: 1/6 0, 0 none", "1 2: 1/6 0, 0 none", "2 0: 1/6 0, 0 none"]
}

test "a way back that's proposed but never accepted has a Hastings acceptance" {
  expect pairs(refused_flip()) == ["1 0: 1/2 0, 1 1"]
}

test "all neighbors on a drifting line are unbalanced" {
  expect pairs(drift(100, _ => (49, 51)))
    == List.filled_by(99, from => "{from} {from + 1}: 51/10000 49/10000, 49/51 1")
}

test "flows that differ by less than a float could show are unbalanced" {
  [pair] = near_twins((1, 1)).report().unbalanced_pairs else panic("there's one pair")
  expect pair.from == 1 and pair.to == 0
  expect "{pair.forward}" == "4611686018427387905/18446744073709551618"
  expect pair.forward_hastings == BigFraction(1 << 62, (1 << 62) + 1)
  expect pair.reverse_hastings == BigFraction(1, 1)
  expect pairs(near_twins((1 << 62, (1 << 62) + 1))).is_empty()
}

test "moves to the same state are added together, each with its own acceptance" {
  var sampler = Sampler([1, 1])
  for below in [2, 3, 6] { sampler.add("out", 0, 1, accept: (1, below)) }
  sampler.add("back", 1, 0, accept: (1, 3))
  expect pairs(sampler).is_empty()
}

test "one state's unbalanced pairs are in the order of its moves" {
  var sampler = Sampler([1, 1, 1])
  sampler.add("out", 0, 2)
  sampler.add("out", 0, 1, weight: 2)
  expect pairs(sampler) == ["0 2: 1/9 0, 0 none", "0 1: 2/9 0, 0 none"]
}

fn plain_hastings(sampler: Sampler, a: Int, b: Int) -> Text {
  (there, back) = (sampler.search.chance(a, b), sampler.search.chance(b, a))
  if there.0 == 0 { return "none" }
  acceptance = Exact(sampler.targets[b])
    .times(Exact(back.0, back.1))
    .over(Exact(sampler.targets[a]).times(Exact(there.0, there.1)))
  if acceptance.exceeds(Exact(1)) { "1" } else { "{acceptance}" }
}

fn expect_plain_pairs(sampler: Sampler) {
  flows = sampler.flows(_ => true)
  var expected = List<Text>()
  for a in sampler.states() {
    for b in sampler.states().filter(b => flows[a][b].exceeds(flows[b][a])) {
      acceptances = "{plain_hastings(sampler, a, b)} {plain_hastings(sampler, b, a)}"
      expected.push("{a} {b}: {flows[a][b]} {flows[b][a]}, {acceptances}")
    }
  }

  expect pairs(sampler).sorted() == expected.sorted()
}

test "unbalanced pairs match a plain table of flows" (drawn: Drawn, odds: Odds) {
  expect_plain_pairs(odds.sampler(drawn.search()))
}

test "unbalanced pairs match in larger samplers" (larger: Larger, odds: Odds) {
  expect_plain_pairs(odds.sampler(larger.search()))
}
