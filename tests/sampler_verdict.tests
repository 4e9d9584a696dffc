import ./helpers/larger { Larger }
import ./helpers/samplers {
  Loops, Odds, Sampler, drift, ladder, line_of_four, near_twins, refused_flip, turns,
}
import ./helpers/searches { Drawn }

fn expect_verdict(sampler: Sampler, period: Int?, is_clean: Bool) {
  report = sampler.report()
  expect report.period == period and report.is_clean() == is_clean
}

test "a line has period 2, until its ends turn moves down" {
  expect_verdict(line_of_four((1, 1)), period: 2, is_clean: false)
  expect_verdict(line_of_four((1, 2)), period: 1, is_clean: true)
}

test "a sampler with a stray move isn't clean, though its target is kept" {
  expect_verdict(ladder((0, 1)), period: 1, is_clean: true)
  expect_verdict(ladder((1, 2)), period: 1, is_clean: false)
}

test "a one-way ring is clean once it can stay put" {
  expect_verdict(turns(each((1, 1), (5, 5))), period: 3, is_clean: false)
  expect_verdict(turns((1, 2)), period: 1, is_clean: true)
}

test "there's no period if a state can't be reached" {
  expect_verdict(refused_flip(), period: none, is_clean: false)
}

test "a move to the same state is a round trip of length 1" {
  expect_verdict(drift(100, _ => (49, 51)), period: 1, is_clean: false)
}

test "a sampler that just misses its target is clean with its Hastings acceptance" {
  expect_verdict(near_twins((1, 1)), period: 1, is_clean: false)
  expect_verdict(near_twins((1 << 62, (1 << 62) + 1)), period: 1, is_clean: true)
}

test "a single state with no moves stays put" {
  expect_verdict(Sampler([7]), period: 1, is_clean: true)
}

test "a stray or refused move is a way to stay put, but one that's never proposed isn't" {
  (weight, to, above) = (each(0, 1), each(0, 2, 9), each(0, 1))
  var sampler = turns((1, 1))
  sampler.add("extra", 1, to, weight, accept: (above, 1))
  period = if weight == 0 or (to == 2 and above == 1) { 3 } else { 1 }
  expect sampler.report().period == period
}

test "a wrong cost isn't clean, even on a move that's never accepted" {
  var sampler = turns((1, 2))
  for from in 0..3 { sampler.add("idle", from, from, accept: (0, 1)) }
  expect sampler.report().is_clean()
  sampler.search.moves[0][1].cost_change = 1
  expect_verdict(sampler, period: 1, is_clean: false)
}

// Follows every walk from state 0. One with three steps for each state can go to any loop, round it
// and back.
fn plain_period(sampler: Sampler) -> Int {
  states = sampler.states()
  sources = {
    chances = sampler.step_chances()
    states.map(to => states.filter(from => not chances[from][to].is_zero()))
  }

  var is_at = states.map(state => state == 0), period = 0
  for length in 1..=3 * states.size {
    is_at = sources.map(froms => froms.any(from => is_at[from]))
    if is_at[0] { period = period.gcd(length) }
  }

  period
}

fn expect_plain_verdict(sampler: Sampler) {
  report = sampler.report()
  period: Int? = if sampler.is_connected() { plain_period(sampler) } else { none }
  expect report.period == period
  expect report.is_clean()
    == (period == 1 and report.keeps_target and report.faulty_kinds().is_empty())
}

test "the period matches a count of round trips" (drawn: Drawn, odds: Odds, loops: Loops) {
  expect_plain_verdict(odds.sampler(drawn.search()))
  expect_plain_verdict(loops.sampler())
}

test "the period matches in larger samplers" (larger: Larger, odds: Odds) {
  expect_plain_verdict(odds.sampler(larger.search()))
}

// Whether the chance of being in each state is its target share after 2^400 steps from any start,
// and again after one more. This goes by neither flows nor periods.
fn settles_on_target(sampler: Sampler) -> Bool {
  step = sampler.step_chances().map(row => row.map(chance => chance.to_float()))
  var far = copy step
  for _ in 0..400 { far = followed_by(far, far) }
  targets = sampler.states().map(state => sampler.target_share(state).to_float())
  (far + followed_by(far, step)).all(row => {
    sampler.states().all(state => (row[state] - targets[state]).abs() < 1e-9)
  })
}

// Each row is scaled to add up to 1 again, or its rounding would be squared too.
fn followed_by(first: [List<F64>], second: [List<F64>]) -> List<List<F64>> {
  first.map(row => {
    var next = row.map(_ => 0.0), total = 0.0
    for via, chance in row {
      for to, onward in second[via] {
        next[to] += chance * onward
        total += chance * onward
      }
    }

    next.map(chance => chance / total)
  })
}

test "a clean sampler settles on its target from any start" (drawn: Drawn, odds: Odds) {
  sampler = odds.sampler(drawn.search())
  if sampler.report().is_clean() { expect settles_on_target(sampler) }
}

test "loops are clean just if they settle on their target" (loops: Loops) {
  sampler = loops.sampler()
  is_clean = sampler.report().is_clean()

  // A huge target that's spoiled is missed by less than a float can show.
  if is_clean or not (loops.is_huge and loops.is_spoiled) {
    expect settles_on_target(sampler) == is_clean
  }
}
