// Orders the states by the gaps between their long-run shares and their targets.
//
// A gap is as inexact as the shares that it's the difference of, however small it is itself. So
// each is known only as a range, and those whose ranges overlap are a tie. Rounding the gaps
// wouldn't do, since two that are equal can always fall on either side of a boundary.

import ./long_run { Visits }

// A gap is from `low` to `high`. Its share is far out if it misses the target by over a millionth
// of it, which six digits can show.
data Gap { state: Size, low: F64, high: F64, is_far_out: Bool }

// The states, with the largest gap first. A tie goes to the earlier state.
pub fn largest_first(visits: Visits, move_count: Int) -> List<Size> {
  // A share is worked out through each of the states, from sums over their moves.
  count = visits.shares.size
  rounding = 4.0 * F64.epsilon() * F64(count + move_count / count)
  gaps = List.filled_by(count, state => gap_of(visits, state, rounding))
  has_far_out = gaps.any(gap => gap.is_far_out)

  // Gaps that tie have the same rank, and those that may be 0 have rank 0.
  var ranks = List.filled(count, 0), rank = 0, reach = 0.0
  for gap in gaps.sorted_by(gap => gap.low) {
    if gap.low > reach { rank += 1 }
    ranks[gap.state] = rank

    // A large share's range can cover a tiny one's whole gap. If it may be right, it mustn't tie
    // with one that's far out.
    if gap.low > 0.0 or not has_far_out { reach = max(reach, gap.high) }
  }

  gaps.map(gap => gap.state).sorted_by(state => -ranks[state])
}

// `rounding` is the largest part of a share that may be wrong.
fn gap_of(visits: Visits, state: Size, rounding: F64) -> Gap {
  (share, target) = (visits.shares[state].to_float(), visits.target_shares[state].to_float())
  (gap, error) = ((share - target).abs(), max(share, target) * rounding)
  Gap { state, low: max(gap - error, 0.0), high: gap + error, is_far_out: gap > target * 1e-6 }
}
