import moveaudit { SamplerKind }
import ./helpers/exact
import ./helpers/larger { Larger }
import ./helpers/samplers {
  Loops, Odds, Sampler, ladder, line_of_four, near_twins, refused_flip, turns,
}
import ./helpers/searches { Drawn }

fn expect_blame(sampler: Sampler, keeps_target: Bool, faulty: List<Text>) {
  report = sampler.report()
  expect report.keeps_target == keeps_target and report.faulty_kinds() == faulty
}

test "both kinds of step along a line are blamed until its ends accept half their moves" {
  expect_blame(line_of_four((1, 1)), keeps_target: false, faulty: ["right", "left"])
  expect_blame(line_of_four((1, 2)), keeps_target: true, faulty: [])
}

test "a stray move is its kind's fault, but counts as staying put" {
  expect_blame(ladder((0, 1)), keeps_target: true, faulty: [])
  expect_blame(ladder((1, 2)), keeps_target: true, faulty: ["up"])
}

test "unbalanced pairs that cancel out are nobody's fault" {
  expect_blame(turns(each((1, 1), (1, 2))), keeps_target: true, faulty: [])
}

test "a move that's never accepted still counts among its kind's" {
  report = refused_flip().report()
  expect not report.keeps_target
  expect report.kinds
    == [SamplerKind { name: "flip", moves: 2, wrong_costs: 1, unbalanced_pairs: 1 }]
}

test "a target that's missed by one part in 2^62 isn't kept" {
  expect_blame(near_twins((1, 1)), keeps_target: false, faulty: ["flip"])
  expect_blame(near_twins((1 << 62, (1 << 62) + 1)), keeps_target: true, faulty: [])
}

test "a kind is blamed for its own flows across an unbalanced pair, either way, and no others" {
  var sampler = Sampler([1, 1, 1])
  sampler.add("even", 0, 1)
  sampler.add("even", 1, 0)
  sampler.add("with", 0, 1, weight: 2)
  sampler.add("against", 1, 0)
  sampler.add("there", 1, 2)
  sampler.add("back", 2, 1)
  sampler.add("rest", 2, 2, weight: 2)
  expect_blame(sampler, keeps_target: false, faulty: ["with", "against"])
}

fn expect_plain_blame(sampler: Sampler) {
  states = sampler.states()
  flows = sampler.flows(_ => true)
  keeps_target = states.all(state => {
    exact.sum(states.map(other => flows[other][state])) == exact.sum(flows[state])
  })

  report = sampler.report()
  expect report.keeps_target == keeps_target

  (proposed, accepted) = (sampler.search.report().kinds, sampler.accepted().report().kinds)
  expected = List.filled_by(proposed.size, at => {
    own = sampler.flows(kind => kind == proposed[at].name)
    differing = states.sum(a => states.count(b => {
      a < b and flows[a][b] != flows[b][a] and own[a][b] != own[b][a]
    }))

    SamplerKind {
      name: proposed[at].name,
      moves: proposed[at].moves,
      wrong_costs: proposed[at].wrong_costs,
      stray_moves: accepted[at].stray_moves,
      unbalanced_pairs: if keeps_target { 0 } else { differing },
    }
  })

  expect report.kinds == expected
  faulty = expected.filter(kind => kind != SamplerKind { name: kind.name, moves: kind.moves })
  expect report.faulty_kinds() == faulty.map(kind => kind.name)
}

test "keeping the target and blame match a plain table of flows" (drawn: Drawn, odds: Odds) {
  expect_plain_blame(odds.sampler(drawn.search()))
}

test "keeping the target and blame match in larger samplers" (larger: Larger, odds: Odds) {
  expect_plain_blame(odds.sampler(larger.search()))
}

test "walkers that go round loops keep their target" (loops: Loops) {
  sampler = loops.sampler()
  expect_plain_blame(sampler)
  expect loops.is_spoiled or sampler.report().keeps_target
}
