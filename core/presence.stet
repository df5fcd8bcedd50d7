// Facts about words of presence bits. Only proofs use these.

// How many bits are set.
pub spec fn ones(word: u64) -> Int {
  opaque

  claim result >= 0

  ones_below(word, 64)
}

pub spec fn ones_in(words: [u64]) -> Int { words.sum(word => ones(word)) }

spec fn ones_below(word: u64, end: Int) -> Int {
  claim result >= 0
  claim (result == 0) == every k in 0..end { not has_bit(word, k) }

  if end <= 0 { 0 } else { ones_below(word, end - 1) + Int(has_bit(word, end - 1)) }
}

pub proof fn only_zero_has_no_ones(word: u64) {
  about ones(word)
  claim (ones(word) == 0) == (word == 0)
}

pub proof fn only_zeros_have_no_ones(words: [u64]) {
  about ones_in(words)
  claim ones_in(words) >= 0
  claim (ones_in(words) == 0) == every word in words { word == 0 }
}

pub proof fn flipping_one(word: u64, place: Int) {
  require 0 <= place < 64
  claim every k in 0..64 {
    has_bit(word ^ (u64(1) << place), k) == (has_bit(word, k) != (k == place))
  }

  claim ones(word ^ (u64(1) << place)) == ones(word) + if has_bit(word, place) { -1 } else { 1 }

  spec after = word ^ (u64(1) << place)
  prove every end in 0..65 {
    ones_below(after, end)
      == ones_below(word, end)
        + if end <= place { 0 } else if has_bit(word, place) { -1 } else { 1 }
  }
}

// Flipping some of the bits under a mask does the same to every word that agrees under that mask.
pub proof fn flipping_masked(word: u64, mask: u64, flipped: u64) {
  require flipped & mask == flipped
  claim ones(word ^ flipped) - ones(word) == ones((word & mask) ^ flipped) - ones(word & mask)

  spec seen = word & mask

  prove every end in 0..65 {
    ones_below(word ^ flipped, end) - ones_below(word, end)
      == ones_below(seen ^ flipped, end) - ones_below(seen, end)
  }
}

pub proof fn clearing_lowest(word: u64) {
  require word != 0
  claim word.trailing_zeros() < 64 and has_bit(word, word.trailing_zeros()) by bits
  claim word & (word - 1) == word ^ (u64(1) << word.trailing_zeros()) by bits
}
