// Finds the states that the proposals favor or neglect.
//
// Put one walker on each state, and let each make one proposal, which is accepted if it's valid. If
// every state then still expects one walker, the moves keep an even spread. Uneven pairs can cancel
// out, as they do on a one-way ring, so this is a different question from theirs.

import big { Integer }

import ./proposals { UnevenPair }

// A state that expects more walkers than it began with, if `is_favored`, or else fewer. That's
// decided exactly. `gain` is the difference, rounded to a float, so -1.0 means that none are left.
pub data BiasedState { state: Size, is_favored: Bool, gain: F64 }

// A sum of fractions, kept as a numerator for each denominator. There are usually few of those.
type Terms = Map<Int, i128>

// An even pair moves as many walkers each way, so only the uneven ones matter.
pub fn biased_states(state_count: Size, pairs: [UnevenPair]) -> List<BiasedState> {
  var gains = List.filled(state_count, Terms())
  for pair in pairs {
    gains[pair.to].get_or_insert(pair.forward.denominator, 0) += pair.forward.numerator
    gains[pair.from].get_or_insert(pair.forward.denominator, 0) -= pair.forward.numerator
    gains[pair.from].get_or_insert(pair.reverse.denominator, 0) += pair.reverse.numerator
    gains[pair.to].get_or_insert(pair.reverse.denominator, 0) -= pair.reverse.numerator
  }

  var found = List<BiasedState>()
  for state, terms in gains {
    (numerator, denominator) = add_up(terms.entry_list())
    if numerator.is_zero() { continue }
    gain = numerator.divide_to_float(denominator) else panic("a gain is under the number of states")
    found.push(BiasedState { state, is_favored: not numerator.negative, gain })
  }

  found
}

// Returns the sum's numerator, and its denominator, which is positive and can outgrow any Int.
//
// A state that many others lead to may have a term for each. Adding those one by one would go over
// the whole of the growing sum each time, so each half is added up first.
fn add_up(terms: [MapEntry<Int, i128>]) -> (Integer, Integer) {
  decreases terms.size

  match terms {
    [] => (Integer.from_int(0), Integer.from_int(1))
    [only] => (Integer.from_i128(only.value), Integer.from_int(only.key))
    else => {
      (a, b) = add_up(terms[..terms.size / 2])
      (c, d) = add_up(terms[terms.size / 2..])
      (a.mul(d).add(c.mul(b)), b.mul(d))
    }
  }
}
