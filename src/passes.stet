// One pass over the links finds the routes between every circle and up to 64 marked ones.

part passes_proof

import ./steps { Step, are_within, reaches, stays_inside }

// Whether the marked circles are looked for ahead of each circle, or behind it.
pub type Side = ahead | behind

// Returns a word for each circle, whose bit n is set if `marked[n]` is on that side of it. Each
// link comes after all the links that it leads to.
pub fn words_of(circle_count: Size, links: [Step], marked: [Int], side: Side) -> List<u64> {
  claim result.size == circle_count and are_true_words(links, marked, side, result)
  claim if side is :ahead and are_in_order(links) { miss_no_mark(links, marked, result) }

  var words = List.filled(circle_count, u64(0))
  for bit, circle in marked { words[circle] |= u64(1) << bit }

  for done in 0..links.size {
    invariant words.size == circle_count and are_true_words(links, marked, side, words)
    invariant if side is :ahead and are_in_order(links) { are_passed_back(links[..done], words) }

    // The links beyond `far` came earlier, so its word is complete.
    (near, far) = side.ends_of(links, done)
    (had, gained) = (words[near], words[far])
    proof inherited_bits(links, marked, side, near, far, had, gained)
    words[near] = had | gained
  }

  prove if side is :ahead and are_in_order(links) { miss_no_mark(links, marked, words) } by {
    no_mark_is_missed(links, marked, words)
  }

  words
}

// The ends of the link that a pass takes after `done` others. The second is on this side of the
// first.
fn Side.ends_of(self, links: [Step], done: Size) -> (Int, Int) {
  if self is :ahead { return links[done] }
  (from, to) = links[links.size - 1 - done]
  (to, from)
}

pub fn has_bit(word: u64, bit: Int) -> Bool {
  require 0 <= bit < 64

  (word >> bit) & 1 == 1
}

// Whether each link leads to a lower number, and they're sorted by where they start.
pub spec fn are_in_order(links: [Step]) -> Bool {
  every at, link in links {
    link.1 < link.0 and every earlier in links[..at] { earlier.0 <= link.0 }
  }
}

pub spec fn are_true_words(links: [Step], marked: [Int], side: Side, words: [u64]) -> Bool {
  every circle, word in words { is_true_word(links, marked, side, circle, word) }
}

// Whether each bit that's set stands for a marked circle that's on this side of `circle`.
pub spec fn is_true_word(links: [Step], marked: [Int], side: Side, circle: Int, word: u64) -> Bool {
  every bit in 0..64 {
    if has_bit(word, bit) {
      bit < marked.size and is_on_side(links, side, circle, marked[bit])
    }
  }
}

spec fn is_on_side(links: [Step], side: Side, circle: Int, other: Int) -> Bool {
  if side is :ahead { reaches(links, circle, other) } else { reaches(links, other, circle) }
}

// Whether each circle has the bits of all the marked ones that it reaches.
spec fn miss_no_mark(links: [Step], marked: [Int], words: [u64]) -> Bool {
  every circle, word in words {
    every bit in 0..min(marked.size, 64) {
      if reaches(links, circle, marked[bit]) { has_bit(word, bit) }
    }
  }
}
