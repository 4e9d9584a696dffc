import random

import moveaudit { Visits }
import ./helpers/samplers {
  Loops, Odds, Sampler, drift, ladder, line_of_four, near_twins, refused_flip, turns,
}
import ./helpers/searches { Drawn }

fn visits_of(sampler: Sampler) -> Visits {
  :found(visits) = sampler.report().long_run else panic("it has long-run shares")
  visits
}

fn is_near(found: F64, expected: F64) -> Bool { (found - expected).abs() <= 1e-9 }

fn expect_visits(sampler: Sampler, shares: [F64], distance: F64) {
  visits = visits_of(sampler)
  expect visits.shares.size == shares.size and is_near(visits.distance, distance)
  for at, share in shares { expect is_near(visits.shares[at].to_float(), share) }
}

test "the middle of a line is visited twice as often as its ends, whatever its period" {
  expect_visits(line_of_four((1, 1)), [1.0 / 6.0, 1.0 / 3.0, 1.0 / 3.0, 1.0 / 6.0], 1.0 / 6.0)
  expect_visits(line_of_four((1, 2)), [0.25, 0.25, 0.25, 0.25], 0.0)
}

test "the long-run shares are the target, if that's kept" {
  expect_visits(ladder(each((0, 1), (1, 2))), [4.0 / 7.0, 2.0 / 7.0, 1.0 / 7.0], 0.0)
  expect_visits(turns((1, 1)), [1.0 / 3.0, 1.0 / 3.0, 1.0 / 3.0], 0.0)
}

test "there are no long-run shares if a state can't be reached, even if the target is kept" {
  expect refused_flip().report().long_run is :not_connected
  expect Sampler(List.filled(each(2, 2049), 1)).report().long_run is :not_connected
}

test "a slight drift along a line adds up to very uneven shares" {
  visits = visits_of(drift(100, _ => (49, 51)))
  expect is_near(visits.shares[0].to_float(), 0.000761111)
  expect is_near(visits.shares[99].to_float(), 0.039946950)
  expect is_near(visits.distance, 0.417498808)
}

test "the target weights may add up to more than an Int holds" {
  expect_visits(near_twins((1, 1)), [0.5, 0.5], 0.0)
  expect visits_of(near_twins((1, 1))).target_shares.map(share => share.to_float()) == [0.5, 0.5]
}

test "two wells share the visits, though the way between is too rare for a float" {
  visits = visits_of(drift(2000, state => if state < 1000 { (9, 1) } else { (1, 9) }))
  for end in [0, 1999] { expect is_near(visits.shares[end].to_float(), 0.444444444) }
  for next in [1, 1998] { expect is_near(visits.shares[next].to_float(), 0.049382716) }
  expect is_near(visits.distance, 0.995847584)

  // That's 4/9^1000.
  expect "{visits.shares[999]}" == "2.28850e-954"
}

test "shares are solved for up to 2,048 states, and known for more if the target is kept" {
  expect is_near(visits_of(drift(2048, _ => (2, 1))).shares[0].to_float(), 0.5)
  expect drift(2049, _ => (2, 1)).report().long_run is :too_many_states
  expect_visits(drift(2049, _ => (1, 1)), List.filled(2049, 1.0 / 2049.0), 0.0)
}

test "the deepest wells are weighed rightly, in whatever order the states are listed" (seed: u64) {
  // Each step toward the middle has a chance near 2^-126, and only one step tells the wells apart.
  var rng = random.new(seed), sampler = Sampler(List.filled(60, 1)), order = sampler.states()
  rng.shuffle(edit order)
  most = Int.max_value()
  for at, state in order {
    (inward, outward) = if at < 30 { (at + 1, max(at - 1, 0)) } else { (at - 1, min(at + 1, 59)) }
    sampler.add("in", state, order[inward], accept: (if at == 7 { 3 } else { 1 }, most))
    sampler.add("out", state, order[outward], weight: most - 1)
  }

  shares = visits_of(sampler).shares
  expect is_near(shares[order[0]].to_float(), 0.25) and is_near(shares[order[59]].to_float(), 0.75)
}

fn expect_exact_visits(sampler: Sampler) {
  if not sampler.is_connected() {
    expect sampler.report().long_run is :not_connected
    return
  }

  // Even a tiny share has to have the digits that are printed.
  visits = visits_of(sampler)
  var gaps = 0.0
  for state, exact_share in sampler.exact_shares() {
    (share, target) = (exact_share.to_float(), sampler.target_share(state).to_float())
    expect (visits.shares[state].to_float() - share).abs() <= share * 1e-12
    expect (visits.target_shares[state].to_float() - target).abs() <= target * 1e-12
    gaps += (share - target).abs()
  }

  expect is_near(visits.distance, gaps / 2.0)
}

test "long-run shares match an exact solution" (drawn: Drawn, odds: Odds, has_ring: Bool) {
  var search = drawn.search()
  if has_ring {
    for from in search.states() { search.one_way("turn", from, (from + 1) % search.costs.size) }
  }

  expect_exact_visits(odds.sampler(search))
}

test "long-run shares match for walkers that go round loops" (loops: Loops) {
  expect_exact_visits(loops.sampler())
}
