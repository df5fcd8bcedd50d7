// How a list of words describes a frame's presence bits.

part of frames

pub spec fn are_ascending(words: [Word]) -> Bool {
  every j in 0..words.size {
    every i in 0..j { words[i].number < words[j].number }
  }
}

pub spec fn ones_of(words: [Word]) -> Int { words.sum(word => ones(word.bits)) }

pub spec fn is_in_words(layout: Layout, words: [Word], instruction: Int, side: Side) -> Bool {
  any word in words { layout.is_in_word(word.number, word.bits, instruction, side) }
}

// Whether these are words of `presence`, and all its others are 0.
pub spec fn are_words_of(words: [Word], presence: [u64]) -> Bool {
  (every word in words { presence.get(word.number) == word.bits })
    and every number, bits in presence {
      bits == 0 or any word in words { word.number == number }
    }
}

// The same for the words below `end`, which are in order.
spec fn are_words_below(words: [Word], presence: [u64], end: Int) -> Bool {
  are_ascending(words)
    and (every word in words {
      word.bits != 0 and word.number < end and presence.get(word.number) == word.bits
    })
    and every number, bits in presence {
      number >= end or bits == 0 or any word in words { word.number == number }
    }
}

pub proof fn have_all_ones(words: [Word], presence: [u64]) {
  require are_words_of(words, presence) and are_ascending(words)
  claim ones_of(words) == ones_in(presence)

  if words.last() is some(last) {
    have_all_ones(words[..words.size - 1], presence.with_item_at(last.number, 0))
  }
}
