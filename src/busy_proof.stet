// Why two circles whose words share a busy one have a route between them.

part of busy

proof fn shared_bits_are_routes(links: [Step], busy: [Int], ahead: [u64], behind: [u64]) {
  require are_true_words(links, busy, :ahead, ahead), are_true_words(links, busy, :behind, behind)
  claim every start, word in ahead {
    every end, other in behind {
      if word & other != 0 { reaches(links, start, end) }
    }
  } by {
    shared_bit_is_route(links, busy, start, end, word, other)
  }
}

proof fn shared_bit_is_route(links: [Step], busy: [Int], start: Int, end: Int, a: u64, b: u64) {
  require is_true_word(links, busy, :ahead, start, a), is_true_word(links, busy, :behind, end, b)
  require a & b != 0
  claim reaches(links, start, end)

  // The route goes through the busy circle that the lowest shared bit stands for.
  bit = Int((a & b).trailing_zeros())
  prove 0 <= bit < 64 and has_bit(a, bit) and has_bit(b, bit) by bits
}
