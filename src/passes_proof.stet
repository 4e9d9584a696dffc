// Why a pass sets a bit only if there's a route, and misses none that's ahead.

part of passes

proof fn inherited_bits(
  links: [Step],
  marked: [Int],
  side: Side,
  near: Int,
  far: Int,
  had: u64,
  gained: u64,
) {
  require if side is :ahead { links.has((near, far)) } else { links.has((far, near)) }
  require is_true_word(links, marked, side, near, had),
    is_true_word(links, marked, side, far, gained)
  claim is_true_word(links, marked, side, near, had | gained)
}

spec fn have_own_marks(marked: [Int], words: [u64]) -> Bool {
  every bit in 0..min(marked.size, 64) {
    0 <= marked[bit] < words.size and has_bit(words[marked[bit]], bit)
  }
}

// Whether each link's start has all the bits that its end has.
spec fn are_passed_back(links: [Step], words: [u64]) -> Bool {
  are_within(links, words.size) and every link in links {
    every bit in 0..64 {
      if has_bit(words[link.1], bit) { has_bit(words[link.0], bit) }
    }
  }
}

// No link leads from a circle that lacks a bit to one that has it, so no route does.
proof fn no_mark_is_missed(links: [Step], marked: [Int], words: [u64]) {
  require words.size <= Int.max_value(),
    have_own_marks(marked, words),
    are_passed_back(links, words)
  claim miss_no_mark(links, marked, words)

  prove every circle, word in words {
    every bit in 0..min(marked.size, 64) {
      if reaches(links, circle, marked[bit]) { has_bit(word, bit) }
    }
  } by {
    if not has_bit(word, bit) {
      stays_inside(links, words.map(each => not has_bit(each, bit)), circle, marked[bit])
    }
  }
}
