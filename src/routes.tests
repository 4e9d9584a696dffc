import random

test "a route may pass through several circles, but only one way" {
  steps: List<Step> = [(0, 1), (1, 0), (1, 2), (2, 3), (3, 2), (3, 4)]
  expect has_routes(6, steps, [(1, 0), (0, 4), (0, 3), (5, 5)])
  expect not has_routes(6, steps, [(0, 4), (2, 1)])
  expect not has_routes(6, steps, [(0, 5)])
  expect has_routes(6, steps, [])
}

fn reached_from(start: Int, steps: [Step]) -> List<Int> {
  var reached: List<Int> = [start], done = 0
  while done < reached.size {
    for (from, to) in steps {
      if from == reached[done] { _ = reached.push_unique(to) }
    }

    done += 1
  }

  reached
}

// Returns the trips from a few states that have a route, and those that haven't.
fn draw_trips(count: Size, steps: [Step], edit rng: random.Rng) -> (List<Step>, List<Step>) {
  var possible = List<Step>(), impossible = List<Step>()
  for _ in 0..6 {
    from = rng.below(count)
    reached = reached_from(from, steps)
    for to in 0..count {
      if reached.has(to) { possible.push((from, to)) } else { impossible.push((from, to)) }
    }
  }

  (possible, impossible)
}

// Generated lists are too short to need a second word of goals.
test "routes agree with a plain search on more than 64 states" (seed: u64) {
  count = 150
  var rng = random.new(seed)
  steps = List.filled_by(190, _ => (rng.below(count), rng.below(count)))
  (possible, impossible) = draw_trips(count, steps, edit rng)

  // Spare states make a pass cost more, so the short searches go further before they give up.
  for padded in [count, 20 * count] {
    expect has_routes(padded, steps, possible)
    for trip in rng.sample(impossible, 5) {
      expect not has_routes(padded, steps, possible + [trip])
    }
  }
}

// There are more busy states than a word holds, and some routes that go through none of them.
test "routes agree with a plain search where many states are busy" (seed: u64) {
  (count, busy_count) = (400, 80)
  var rng = random.new(seed), steps = List<Step>()
  for _ in 0..count {
    from = rng.below(count - 1)
    steps.push((from, rng.between(from + 1, count - 1)))
  }

  for middle in rng.sample(List.filled_by(count - 2, at => at + 1), busy_count) {
    (before, after) = (rng.below(middle), rng.between(middle + 1, count - 1))
    steps.append(List.filled(100, if rng.chance(0.5) { (before, middle) } else { (middle, after) }))
  }

  (possible, impossible) = draw_trips(count, steps, edit rng)
  expect has_routes(count, steps, possible)
  for trip in rng.sample(impossible, 10) { expect not has_routes(count, steps, possible + [trip]) }
}
