import random

test "a route may pass through several circles, but only one way" {
  steps: List<Step> = [(0, 1), (1, 0), (1, 2), (2, 3), (3, 2), (3, 4)]
  expect has_routes(6, steps, [(1, 0), (0, 4), (0, 3), (5, 5)])
  expect not has_routes(6, steps, [(0, 4), (2, 1)])
  expect not has_routes(6, steps, [(0, 5)])
  expect has_routes(6, steps, [])
}

fn reached_from(start: Int, steps: [Step]) -> List<Int> {
  var reached: List<Int> = [start], done = 0
  while done < reached.size {
    for (from, to) in steps {
      if from == reached[done] { _ = reached.push_unique(to) }
    }

    done += 1
  }

  reached
}

// Generated lists are too short to need a second word of goals.
test "it agrees with a plain search on more than 64 states" (seed: u64) {
  count = 150
  var rng = random.new(seed)
  steps = List.filled_by(190, _ => (rng.below(count), rng.below(count)))

  var possible = List<Step>(), impossible = List<Step>()
  for _ in 0..6 {
    from = rng.below(count)
    reached = reached_from(from, steps)
    for to in 0..count {
      if reached.has(to) { possible.push((from, to)) } else { impossible.push((from, to)) }
    }
  }

  // Spare states make a pass cost more, so the short searches go further before they give up.
  rng.shuffle(edit impossible)
  for padded in [count, 20 * count] {
    expect has_routes(padded, steps, possible)
    for trip in impossible.first_items(5) {
      expect not has_routes(padded, steps, possible + [trip])
    }
  }
}
