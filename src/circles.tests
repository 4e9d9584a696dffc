test "circles are numbered after those that they lead to" {
  steps: List<Step> = [(0, 1), (1, 0), (1, 2), (2, 3), (3, 2), (3, 4), (5, 5)]
  expect circles_of(6, steps) == Circles { count: 4, labels: [2, 2, 1, 1, 0, 3] }
}

test "a step back merges several runs, and a step into a closed circle merges none" {
  steps: List<Step> = [(0, 1), (1, 4), (1, 2), (2, 4), (2, 3), (3, 1)]
  expect circles_of(5, steps) == Circles { count: 3, labels: [2, 1, 1, 1, 0] }
}

test "a long ring doesn't need a deep stack" {
  count = 200_000
  expect circles_of(count, List.filled_by(count, from => (from, (from + 1) % count))).count == 1
}
