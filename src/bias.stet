// Finds the states that the proposals favor or neglect.
//
// Put one walker on each state, and let each make one proposal, which is accepted if it's valid. If
// every state then still expects one walker, the moves keep an even spread. Uneven pairs can cancel
// out, as they do on a one-way ring, so this is a different question from theirs.

import big { Integer }

import ./proposals { UnevenPair }
import ./ratio { Ratio }

// A state that expects more walkers than it began with, if `is_favored`, or else fewer. That's
// decided exactly. `gain` is the difference, rounded to a float, so -1.0 means that none are left.
pub data BiasedState { state: Size, is_favored: Bool, gain: F64 }

// A sum of fractions, kept as a numerator for each denominator. There are usually few of those.
type Terms = Map<Denominator, i128>
type Denominator = Int where it > 0

// An even pair moves as many walkers each way, so only the uneven ones matter.
pub fn biased_states(state_count: Size, pairs: [UnevenPair]) -> List<BiasedState> {
  var gains = List.filled(state_count, Terms())
  for pair in pairs {
    gains[pair.to].get_or_insert(pair.forward.denominator, 0) += pair.forward.numerator
    gains[pair.from].get_or_insert(pair.forward.denominator, 0) -= pair.forward.numerator
    gains[pair.from].get_or_insert(pair.reverse.denominator, 0) += pair.reverse.numerator
    gains[pair.to].get_or_insert(pair.reverse.denominator, 0) -= pair.reverse.numerator
  }

  var found = List<BiasedState>()
  for state, terms in gains {
    total = ratio.sum(terms.entry_list(), term => {
      Ratio(Integer.from_i128(term.value), Integer.from_int(term.key))
    })

    if total.numerator.is_zero() { continue }
    gain = total.numerator.divide_to_float(total.denominator)
      else panic("a gain is under the number of states")
    found.push(BiasedState { state, is_favored: not total.numerator.negative, gain })
  }

  found
}
