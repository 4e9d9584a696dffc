import moveaudit { audit }

test "the audit finds both mistakes, and blames only the swaps of neighbors" {
  tours = all_tours(6)
  report = audit(tours, length, first_draft)
  expect report.faulty_kinds() == ["swap", "promote"]
  expect report.missing_reversals.size == 120

  // Each of the 120 tours has four pairs of neighbors that can be swapped.
  expect report.wrong_costs.size == 120 * 4
  for wrong in report.wrong_costs {
    at = first_difference(tours[wrong.from], tours[wrong.to])
    expect tours[wrong.from][at + 1] == tours[wrong.to][at]
  }
}

fn first_difference(a: Tour, b: Tour) -> Int {
  var at = 0
  while a[at] == b[at] { at += 1 }
  at
}

test "the mended moves are clean" { expect audit(all_tours(6), length, mended).is_clean() }
