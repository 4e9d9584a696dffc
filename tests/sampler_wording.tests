import moveaudit { SamplerReport, UnbalancedPair }
import ./helpers/larger { Larger }
import ./helpers/reading { lines_under }
import ./helpers/samplers {
  Loops, Odds, Sampler, drift, flips, ladder, line_of_four, near_twins, refused_flip, turns,
}
import ./helpers/searches { Drawn }

test "the text gives both a missed target and a period as faults, and equal gaps in order" {
  expect "{line_of_four((1, 1)).report()}" == """
    Faults found in 4 states. The best cost is 0.
    FAULT: The target isn't kept, since the flow into some state differs from the flow out.
    FAULT: The period is 2, so the chance of being in a state never settles.
    The long-run shares' distance from the target is 0.166666667.
    Move kinds (2)
      right: FAULTY, 3 moves, 2 unbalanced pairs
      left: FAULTY, 3 moves, 2 unbalanced pairs
    Unbalanced pairs (2)
      0 -> 1 has flow 1/4, and back has 1/8. Hastings accepts 1/2, and 1 back
      3 -> 2 has flow 1/4, and back has 1/8. Hastings accepts 1/2, and 1 back
    Long-run shares (4)
      0 has 0.166666667, and its target is 0.250000000
      1 has 0.333333333, and its target is 0.250000000
      2 has 0.333333333, and its target is 0.250000000
      and 1 more
    """
}

test "the text gives a stray move as the only fault of a sampler that keeps its target" {
  expect ladder((1, 2)).report().describe(state => "s{state}", examples: 2) == """
    Faults found in 3 states. The best cost is 0.
    FAULT: A move leads to an invalid state.
    The target is kept.
    The period is 1.
    The long-run shares' distance from the target is 0.
    Move kinds (2)
      down: ok, 3 moves
      up: FAULTY, 3 moves, 1 invalid destination
    Moves to invalid states (1)
      up: s2 -> s3
    Long-run shares (3)
      s0 has 0.571428571, and its target is 0.571428571
      s1 has 0.285714286, and its target is 0.285714286
      and 1 more
    """
}

test "a clean sampler's unbalanced pairs are said to cancel out" {
  expect turns((1, 2)).report().describe(state => "s{state}", examples: 1) == """
    No faults in 3 states. The best cost is 0.
    The target is kept.
    The period is 1.
    The long-run shares' distance from the target is 0.
    Move kinds (1)
      turn: ok, 3 moves
    Unbalanced pairs that cancel out (3)
      s0 -> s1 has flow 1/6, and back has 0. Hastings accepts 0, and nothing is proposed back
      and 2 more
    Long-run shares (3)
      s0 has 0.333333333, and its target is 0.333333333
      and 2 more
    """
}

test "the text says why there's no period and there are no shares" {
  expect "{refused_flip().report()}" == """
    Faults found in 2 states. The best cost is 0.
    FAULT: A move claims a wrong cost.
    FAULT: The target isn't kept, since the flow into some state differs from the flow out.
    FAULT: Not every state reaches every other, so there's no period.
    There are no long-run shares, since not every state reaches every other.
    Move kinds (1)
      flip: FAULTY, 2 moves, 1 wrong cost, 1 unbalanced pair
    Wrong costs (1)
      flip: 0 -> 1 claims 5, but is 1
    Unbalanced pairs (1)
      1 -> 0 has flow 1/2, and back has 0. Hastings accepts 1, and 1 back
    Unreachable from elsewhere (1)
      1, cost 1
    Dead ends (1)
      0, cost 0
    """
}

test "the share that's furthest from its target comes first" {
  expect "{drift(100, _ => (49, 51)).report()}".contains("""
    Long-run shares (100)
      99 has 0.039946950, and its target is 0.010000000
    """)
}

test "a distance that's too small to show isn't written as none" {
  page = "{near_twins((1, 1)).report()}"
  expect page.contains("distance from the target is under 0.000000001.")
  expect page.contains("1 -> 0 has flow 4611686018427387905/18446744073709551618, and back has")
}

test "a share that's too small for a float is still readable" {
  page = drift(1000, _ => (9, 1)).report().describe(state => "s{state}", examples: 1000)

  // That's 8/9^1000.
  expect page.contains("s999 has 4.57700e-954, and its target is 0.001000000")
}

test "a tiny share that's far out comes before large ones that only rounding moves" {
  // A Metropolis sampler on a ring, except that the last state is slow to leave.
  targets: List<Int> = List.filled_by(20, state => (1 << 58) + 999_999_937 * state * state) + [1]
  var sampler = Sampler(targets)
  for from in 0..21 {
    for to in [(from + 1) % 21, (from + 20) % 21] {
      accept = if from == 20 { (1, 3) } else { (min(targets[to], targets[from]), targets[from]) }
      sampler.add("step", from, to, accept: accept)
    }
  }

  expect "{sampler.report()}".contains("""
    Long-run shares (21)
      20 has 5.20417e-19, and its target is 1.73472e-19
    """)
}

test "a tiny share that's far out comes first, even if a large one's gap is equal" {
  heavy = Int(10).pow(18)
  expect "{flips([heavy, 1], there: (1, 2 * heavy)).report()}".ends_with("""
    Long-run shares (2)
      1 has 5.00000e-19, and its target is 1.00000e-18
      0 has 1.000000000, and its target is 1.000000000
    """)
}

test "small gaps that are equal are in the states' order" {
  expect "{flips([3, 1], there: (33333, 100000)).report()}".ends_with("""
    Long-run shares (2)
      0 has 0.750001875, and its target is 0.750000000
      1 has 0.249998125, and its target is 0.250000000
    """)
}

test "equal gaps are in order wherever an acceptance is cut off, and whichever state is heavier" {
  (weight, whole) = (each(3, 7, 999, 30_001), Int(10).pow(each(2..=18)))
  if weight > whole { return }
  accept = (whole / weight, whole)
  sampler = each(flips([weight, 1], there: accept), flips([1, weight], back: accept))
  expect "{sampler.report()}".contains("Long-run shares (2)\n  0 has ")
}

test "the text says when there were too many states to work out the shares" {
  page = "{drift(2049, _ => (2, 1)).report()}"
  expect not page.contains("Long-run shares (")
  expect page.lines().has(
    "The long-run shares weren't worked out, since there are over 2,048 states and the target isn't kept."
  )
}

const removal_warning =
  "Removing a kind can spoil the target or the period, so audit again without it."

test "the text warns of removing a kind that the period needs" {
  var sampler = flips([1, 1])
  for state in 0..2 { sampler.add("stay", state, state) }
  report = sampler.report()
  expect report.is_clean()
  expect "{report}".ends_with("""
    Each unnecessary by itself: stay
    Removable together: stay
    Removing a kind can spoil the target or the period, so audit again without it.
    """)

  without = flips([1, 1]).report()
  expect without.period == 2 and without.unnecessary_kinds.is_empty()
  for words in ["Each unnecessary", "Removable together", removal_warning] {
    expect not "{without}".contains(words)
  }

  expect "{sampler.search.report()}".ends_with("\nRemovable together: stay")
}

test "the text warns of removing even a kind that's never proposed" {
  var sampler = Sampler([1, 1])
  for from in 0..2 {
    sampler.add("flip,once", from, 1 - from, accept: (1, 2))
    sampler.add("off", from, from, weight: 0)
  }

  report = sampler.report()
  expect report.is_clean()
  expect "{report}".ends_with("""
    Move kinds (2)
      "flip,once": ok, 2 moves
      off: ok, 0 moves
    Long-run shares (2)
      0 has 0.500000000, and its target is 0.500000000
      1 has 0.500000000, and its target is 0.500000000
    Each unnecessary by itself: off
    Removable together: off
    Removing a kind can spoil the target or the period, so audit again without it.
    """)
}

fn line_of_three(has_rests: Bool) -> Sampler {
  var sampler = Sampler([1, 1, 1])
  for (from, to) in [(0, 1), (1, 0), (1, 2), (2, 1)] { sampler.add("step", from, to) }
  if has_rests {
    for end in [0, 2] { sampler.add("rest", end, end) }
  }

  sampler
}

test "the text warns of removing a kind that the target needs" {
  report = line_of_three(has_rests: true).report()
  expect report.is_clean()
  expect "{report}".ends_with("\nRemovable together: rest\n{removal_warning}")

  without = line_of_three(has_rests: false).report()
  :found(visits) = without.long_run else panic("it's connected")
  expect not without.keeps_target
  expect visits.shares.map(share => share.to_float()) == [0.25, 0.5, 0.25]
}

// A ring of four that turns one way, and jumps across. State 0's jump has the acceptance `first`.
fn turns_and_jumps(first: (Int, Int), turns_first: Bool) -> Sampler {
  var sampler = Sampler([1, 1, 1, 1])
  for from in 0..4 {
    if turns_first { sampler.add("turn", from, (from + 1) % 4) }
    sampler.add("jump", from, (from + 2) % 4, accept: if from == 0 { first } else { (1, 2) })
    if not turns_first { sampler.add("turn", from, (from + 1) % 4) }
  }

  sampler
}

test "correct one-way moves don't crowd out a wrong acceptance" {
  turns_first = each(true, false)
  clean = turns_and_jumps((1, 2), turns_first).report()
  expect clean.is_clean() and "{clean}".contains("\nUnbalanced pairs that cancel out (4)\n")

  // The report lists both sorts together, in the order of the moves.
  report = turns_and_jumps((1, 3), turns_first).report()
  expect report.faulty_kinds().sorted() == ["jump", "turn"]
  expect report.unbalanced_pairs.map(pair => "{pair.from}-{pair.to}").join(" ")
    == if turns_first { "0-1 1-2 2-3 2-0 3-0" } else { "0-1 1-2 2-0 2-3 3-0" }
  expect "{report}".contains("""
    Unbalanced pairs (1)
      2 -> 0 has flow 1/16, and back has 1/24. Hastings accepts 1, and 1 back
    Unbalanced pairs with nothing proposed back (4)
      0 -> 1 has flow 1/8, and back has 0. Hastings accepts 0, and nothing is proposed back
      1 -> 2 has flow 1/8, and back has 0. Hastings accepts 0, and nothing is proposed back
      2 -> 3 has flow 1/8, and back has 0. Hastings accepts 0, and nothing is proposed back
      and 1 more
    """)
}

test "the pairs that a forgotten move upsets don't crowd out its own" {
  var sampler = Sampler(List.filled(5, 1))
  for from in 0..5 {
    for to in 0..5 {
      if to != from and (from, to) != (0, 4) { sampler.add("jump", from, to) }
    }
  }

  expect "{sampler.report()}".contains("""
    Unbalanced pairs (3)
      0 -> 1 has flow 1/15, and back has 1/20. Hastings accepts 3/4, and 1 back
      0 -> 2 has flow 1/15, and back has 1/20. Hastings accepts 3/4, and 1 back
      0 -> 3 has flow 1/15, and back has 1/20. Hastings accepts 3/4, and 1 back
    Unbalanced pairs with nothing proposed back (1)
      4 -> 0 has flow 1/20, and back has 0. Hastings accepts 0, and nothing is proposed back
    """)
}

// The heading that a pair belongs under, going by the sampler's own moves.
fn heading_of(sampler: Sampler, keeps_target: Bool, pair: UnbalancedPair) -> Str {
  if keeps_target { return "Unbalanced pairs that cancel out" }
  is_proposed_back = sampler.search.chance(pair.to, pair.from).0 > 0
  if is_proposed_back { "Unbalanced pairs" } else { "Unbalanced pairs with nothing proposed back" }
}

// Each heading counts its own pairs and shows the first few, and no pair is shown anywhere else.
fn expect_pairs_shown(sampler: Sampler, report: SamplerReport<Int>, examples: Size) {
  var expected = List<Text>()
  for sort in ["", " with nothing proposed back", " that cancel out"] {
    title = "Unbalanced pairs{sort}"
    steps = report.unbalanced_pairs
      .filter(pair => heading_of(sampler, report.keeps_target, pair) == title)
      .map(pair => "  s{report.states[pair.from]} -> s{report.states[pair.to]}")
    if steps.is_empty() { continue }
    expected.push("{title} ({steps.size})")
    expected.extend(steps.first_items(examples))
    if steps.size > examples { expected.push("  and {steps.size - examples} more") }
  }

  page = report.describe(state => "s{state}", examples)
  expect page.lines()
    .map(line => line.cut_text(" has flow ").0)
    .join("\n")
    .contains(expected.join("\n"))
  expect page.count("\nUnbalanced pairs") == expected.count(line => line.starts_with("Unbalanced"))
  expect page.count(" has flow ") == expected.count(line => line.contains(" -> "))
}

fn expect_true_page(sampler: Sampler) {
  report = sampler.report()
  page = report.describe(state => "s{state}", examples: 9999)
  expect page.starts_with("No faults") == report.is_clean()
  expect page.contains("\nFAULT: ") == not report.is_clean()
  expect page.contains("\nThe target is kept.") == report.keeps_target
  for examples in [0, 1, 3, 9999] { expect_pairs_shown(sampler, report, examples) }

  // What the two audits have in common is printed alike.
  plain = sampler.accepted().report().describe(state => "s{state}", examples: 9999)
  for title in ["Moves to invalid", "Islands", "Unreachable", "Dead ends", "Local traps"] {
    expect lines_under(page, title) == lines_under(plain, title)
  }

  for label in ["Each unnecessary", "Removable together"] {
    expect page.lines().filter(line => line.starts_with(label))
      == plain.lines().filter(line => line.starts_with(label))
  }

  // Advice on removal only goes by routes, so it's never given without the warning.
  has_advice = not report.unnecessary_kinds.is_empty()
  expect page.ends_with("\n{removal_warning}") == has_advice
  expect page.count(removal_warning) == Int(has_advice) and not plain.contains(removal_warning)

  var last_gap = 1.0, seen = Set<Int>()
  for line in lines_under(page, "Long-run shares") {
    :found(visits) = report.long_run else panic("only shares that were found are printed")
    at = report.states.find_where(state => line.starts_with("s{state} ")) else panic("it's a state")
    (share, target) = (visits.shares[at], visits.target_shares[at])
    expect line.ends_with(" has {share}, and its target is {target}")
    gap = (share.to_float() - target.to_float()).abs()
    expect gap <= last_gap + 1e-10
    last_gap = gap
    seen.add(at)
  }

  expect seen.size == if report.is_connected() { report.states.size } else { 0 }
}

test "a sampler's page says what was found" (drawn: Drawn, odds: Odds, loops: Loops) {
  expect_true_page(odds.sampler(drawn.search()))
  expect_true_page(loops.sampler())
}

test "a larger sampler's page says what was found" (larger: Larger, odds: Odds) {
  expect_true_page(odds.sampler(larger.search()))
}
