// Packs an idle frame's tokens down to their values, and unpacks them again.

import ./frames {
  Frame, Word, are_ascending, are_words_of, find_operands, is_in_words, ones_of, tidy_index,
}
import ./layouts { Layout, Slot, block_size, has_constants, is_loaded }
import ./presence { ones_in }
import ./stores { Side, Tag }

// Which operands are waiting, and the slots of their values in ascending order. When iterations
// pile up, they're usually all waiting for the same thing.
pub type Pattern {
  pub readonly words: List<Word>,
  pub readonly token_count: Int,
  pub readonly slots: List<Slot>,
}

pub spec fn Pattern.is_valid(self, layout: Layout) -> Bool {
  opaque

  are_ascending(@words)
    and @token_count == ones_of(@words)
    and (every j in 0..@slots.size {
      every i in 0..j { @slots[i] < @slots[j] }
    })
    and every tag: Tag {
      if is_in_words(layout, @words, tag.instruction, tag.side) {
        any slot in @slots { slot == layout.slot_at(tag.instruction, tag.side) }
      }
    }
}

pub spec fn Pattern.is_for(self, frame: Frame) -> Bool {
  frame.token_count == @token_count
    and every word in @words { frame.presence.get(word.number) == word.bits }
}

// Whether a pattern and the values from `at` on are a frame's tokens.
pub spec fn is_packed(pattern: Pattern, values: [F64], at: Int, frame: Frame) -> Bool {
  opaque

  are_words_of(pattern.words, frame.presence)
    and pattern.token_count == frame.token_count
    and 0 <= at
    and at + pattern.slots.size <= values.size
    and every i, slot in pattern.slots { identical(frame.values.get(slot), some(values[at + i])) }
}

pub proof fn stays_packed(pattern: Pattern, before: [F64], after: [F64], at: Int, frame: Frame) {
  about is_packed(pattern, before, at, frame), is_packed(pattern, after, at, frame)

  require before.is_prefix_of(after) and is_packed(pattern, before, at, frame)

  claim is_packed(pattern, after, at, frame)
}

pub fn Pattern.new(layout: Layout, take words: List<Word>) -> Pattern {
  proved require are_ascending(words)
  claim result.is_valid(layout)
    and result.words == old words
    and result.token_count == ones_of(old words)

  var operands = List<(Size, Side)>()
  find_operands(layout, words, edit operands)
  var slots = operands.map(((instruction, side)) => layout.slot_of(instruction, side)).sorted()
  slots.dedup()
  prove every (instruction, side) in operands { slots.has(layout.slot_of(instruction, side)) }
  Pattern { words, token_count: operands.size, slots }
}

// If the counts are the same, the frame can't have a bit in any other word.
pub fn Pattern.fits(self, frame: Frame) -> Bool {
  claim if result { @is_for(frame) }

  frame.token_count == @token_count and @words.all(word => frame.presence[word.number] == word.bits)
}

// Takes the tokens out of a frame, and adds their values to a list.
pub fn Pattern.pack(self, edit frame: Frame, edit values: List<F64>, layout: ProofOnly<Layout>) {
  proved require @is_valid(layout) and frame.is_valid(layout) and @is_for(frame)
  claim frame.is_valid(layout) and frame.token_count == 0
  claim (old values).is_prefix_of(values) and is_packed(self, values, old values.size, old frame)

  for done, word in @words {
    invariant ones_in(frame.presence) == @token_count - ones_of(@words[..done])
    invariant every number, bits in frame.presence {
      bits == (old frame.presence)[number]
        or any earlier in @words[..done] { earlier.number == number }
    }

    frame.presence[word.number] = 0
  }

  prove every bits in frame.presence { bits == 0 }
  frame.token_count = 0
  if edit frame.index is some(index) { index.clear() }
  for done, slot in @slots {
    invariant (old values).is_prefix_of(values) and values.size == old values.size + done

    values.push(frame.values[slot])
  }
}

// Puts the tokens that were packed from `shelved` into an empty frame.
pub fn Pattern.unpack(
  self,
  values: [F64],
  at: Size,
  edit frame: Frame,
  layout: ProofOnly<Layout>,
  shelved: ProofOnly<Frame>,
) {
  proved require @is_valid(layout)
    and shelved.is_valid(layout)
    and is_packed(self, values, at, shelved)
  proved require frame.is_valid(layout) and frame.token_count == 0
  claim frame.presence == shelved.presence and frame.token_count == shelved.token_count
  claim Frame { ..frame, iteration: shelved.iteration }.is_valid(layout)

  for word in @words {
    invariant every number, bits in frame.presence { bits == 0 or bits == shelved.presence[number] }

    frame.presence[word.number] = word.bits
    if edit frame.index is some(index) { index.add(word.number / block_size) }
  }

  prove frame.presence == shelved.presence
  frame.token_count = @token_count
  if edit frame.index is some(index) { tidy_index(edit index, frame.presence, frame.token_count) }

  // Without this step, it takes a long search to see that the frame is valid again.
  prove frame.has_sound_index() and (frame.index is not none) == layout.is_indexed()
  for done, slot in @slots {
    invariant frame.values.size == shelved.values.size
      and has_constants(layout.origins, frame.values)
    invariant every earlier in @slots[..done] {
      identical(frame.values.get(earlier), shelved.values.get(earlier))
    }

    frame.values[slot] = values[at + done]
  }

  prove every instruction in 0..layout.cells.size {
    every side: Side {
      if shelved.has(layout, instruction, side) {
        is_loaded(layout, frame.values, shelved.iteration, instruction, side)
      }
    }
  } by {
    spec tag = Tag { instruction, side, iteration: 0 }
    prove if shelved.has(layout, instruction, side) {
      is_in_words(layout, @words, tag.instruction, tag.side)
    }
  }
}
