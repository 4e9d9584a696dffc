// Orders the states by the gaps between their long-run shares and their targets.
//
// A gap is as inexact as the shares that it's the difference of, however small it is itself. So
// each is known only as a range, and those whose ranges overlap are a tie. Rounding the gaps
// wouldn't do, since two that are equal can always fall on either side of a boundary.

import ./long_run { Visits }

// A gap is from `low` to `high`. Its share is far out if it misses the target by over a millionth
// of it, which six digits can show.
data Gap { state: Size, low: F64, high: F64, is_far_out: Bool }

// How far a share may be thrown off by each state or move that it's worked out through, in units of
// a float's epsilon. Taking out a state rounds four times, in two sums, a quotient and a product,
// and a move's chance takes as many operations. It's an allowance, and not a proved bound.
const roundings_per_step = 4.0

// The states, with the largest gap first. A tie goes to the earlier state.
pub fn largest_first(visits: Visits, move_count: Int) -> List<Size> {
  // A share is worked out through each of the states, from sums over their moves.
  count = visits.shares.size
  rounding = roundings_per_step * F64.epsilon() * F64(count + move_count / count)
  var gaps = List.filled_by(count, state => gap_of(visits, state, rounding))
  if gaps.any(gap => gap.is_far_out) { close_doubtful_gaps(edit gaps) }
  ranks = ranks_of(gaps)
  gaps.map(gap => gap.state).sorted_by(state => -ranks[state])
}

// Takes each gap that may be 0 to be just that. A large share's range can cover a tiny one's whole
// gap, and a share that may be right mustn't tie with one that's far out.
fn close_doubtful_gaps(edit gaps: [Gap]) {
  for edit gap in gaps {
    if gap.low == 0.0 { gap.high = 0.0 }
  }
}

// Each state's rank. Gaps that tie have the same one, and those that may be 0 have rank 0.
fn ranks_of(gaps: [Gap]) -> List<Int> {
  var ranks = List.filled(gaps.size, 0), rank = 0, reach = 0.0
  for gap in gaps.sorted_by(gap => gap.low) {
    if gap.low > reach { rank += 1 }
    ranks[gap.state] = rank
    reach = max(reach, gap.high)
  }

  ranks
}

// `rounding` is the largest part of a share that may be wrong.
fn gap_of(visits: Visits, state: Size, rounding: F64) -> Gap {
  (share, target) = (visits.shares[state].to_float(), visits.target_shares[state].to_float())
  (gap, error) = ((share - target).abs(), max(share, target) * rounding)
  Gap { state, low: max(gap - error, 0.0), high: gap + error, is_far_out: gap > target * 1e-6 }
}
