// One iteration's tokens. A frame has a presence bit for each operand, and a slot for each value.
// In a large graph that's watched, it also has an index of which presence bits to look at.

part proofs/frames

import ./accounts { is_right, may_wait, needs_pair, value_at }
import ./layouts { Layout, block_size, has_constants, is_loaded, keeps_values }
import ./matchers { Firing }
import ./presence { flipping_one, ones, ones_in }
import ./sparse_sets { SparseSet }
import ./stores { Side, Tag, Token }
import ./wirings { other_side }

pub data Frame {
  values: List<F64>,
  presence: List<u64>,
  iteration: Size = 0,
  token_count: Int = 0,  // How many presence bits are set.

  // The blocks of `presence` that may have a bit set, so that tokens can be listed without a
  // search. A frame has one just if its layout is indexed.
  index: SparseSet? = none,

  // How many batches need these values. A frame that has any can't be shelved.
  batch_count: Int = 0,
  is_listed_as_idle: Bool = false,
}

// Whether a token is waiting at this operand.
pub spec fn Frame.has(self, layout: Layout, instruction: Int, side: Side) -> Bool {
  @presence.get(layout.word_of(instruction)) is some(bits)
    and has_bit(bits, layout.place_of(instruction, side))
}

// Each token is counted, is still without its partner, and has its own iteration's value.
pub spec fn Frame.is_valid(self, layout: Layout) -> Bool {
  opaque

  @values.size == layout.blank_values.size
    and has_constants(layout.origins, @values)
    and @presence.size == layout.word_count()
    and @token_count == ones_in(@presence)
    and (@index is not none) == layout.is_indexed()
    and @has_sound_index()
    and every instruction in 0..layout.cells.size {
      every side: Side {
        if @has(layout, instruction, side) {
          needs_pair(layout.wiring, instruction)
            and not @has(layout, instruction, other_side(side))
            and is_loaded(layout, @values, @iteration, instruction, side)
        }
      }
    }
}

// Makes a frame with no tokens.
pub fn Frame.new(layout: Layout) -> Frame {
  claim result.is_valid(layout) and result.token_count == 0 and result.batch_count == 0

  Frame {
    values: layout.blank_values,
    presence: List.filled(layout.word_count(), 0),
    index: if layout.is_indexed() { SparseSet(layout.index_size()) } else { none },
  }
}

// About how much memory a frame takes. A value, a word and a block's place in the index are 8 bytes
// each.
pub fn frame_bytes(layout: Layout) -> Size {
  8 * (layout.blank_values.size + layout.word_count() + layout.index_size())
}

// Puts in a token whose partner isn't there.
pub fn Frame.put(edit self, layout: Layout, token: Token) {
  proved require @is_valid(layout)
    and may_wait(layout.wiring, token)
    and token.iteration == @iteration
  proved require not @has(layout, token.instruction, :left)
    and not @has(layout, token.instruction, :right)
  claim @is_valid(layout) and @token_count == old @token_count + 1
  claim keeps_values(layout, @iteration, old @values, @values)
  claim every instruction in 0..layout.cells.size {
    every side: Side {
      @has(layout, instruction, side)
        == ((old self).has(layout, instruction, side)
          or instruction == token.instruction and side == token.side)
    }
  }

  (word, bit) = layout.bit_of(token.instruction, token.side)
  proof flipping_one(@presence[word], layout.place_of(token.instruction, token.side))
  @presence[word] ^= bit
  if edit @index is some(index) { index.add(word / block_size) }
  @set(layout, token.instruction, token.side, token.value)
  @token_count += 1
}

// Puts in the operands of some firings that are ready.
pub fn Frame.load(edit self, layout: Layout, firings: [Firing]) {
  proved require @is_valid(layout)
  proved require every firing in firings {
    is_right(layout.wiring, firing) and firing.iteration == @iteration
  }

  claim @is_valid(layout) and keeps_values(layout, @iteration, old @values, @values)
  claim every firing in firings { @is_ready(layout, firing.instruction) }

  for firing in firings {
    @set(layout, firing.instruction, :left, firing.left)
    @set(layout, firing.instruction, :right, firing.right)
  }
}

pub spec fn Frame.is_ready(self, layout: Layout, instruction: Int) -> Bool {
  is_loaded(layout, @values, @iteration, instruction, :left)
    and is_loaded(layout, @values, @iteration, instruction, :right)
}

// Gives an operand's slot its value.
inline fn Frame.set(edit self, layout: Layout, instruction: Size, side: Side, value: F64) {
  proved require identical(value_at(layout.wiring, instruction, side, @iteration), some(value))
  claim is_loaded(layout, @values, @iteration, instruction, side)
  claim keeps_values(layout, @iteration, old @values, @values)

  slot = layout.slot_of(instruction, side)
  @values[slot] = value
}

// A word of presence bits that isn't 0.
pub data Word { number: u32, bits: u64 }

// Returns the words that have any tokens, in order.
pub fn Frame.words(self) -> List<Word> {
  proved require @has_sound_index()
  claim are_words_of(result, @presence)
    and are_ascending(result)
    and ones_of(result) == ones_in(@presence)

  if @index is some(index) { return indexed_words(index, @presence) }

  var words = List<Word>()
  for number, bits in @presence {
    if bits != 0 { words.push(Word { number: u32(number), bits }) }
  }

  words
}

fn indexed_words(index: SparseSet, presence: [u64]) -> List<Word> {
  proved require covers(index, presence)
  claim every word in result { word.bits != 0 }
  claim are_words_of(result, presence)
    and are_ascending(result)
    and ones_of(result) == ones_in(presence)

  var words = List<Word>()
  blocks = index.in_order()
  for done, block in blocks {
    invariant are_words_below(
      words,
      presence,
      if done == 0 { 0 } else { (blocks[done - 1] + 1) * block_size },
    )

    for number in block * block_size..(block + 1) * block_size {
      invariant are_words_below(words, presence, number)

      if presence[number] != 0 { words.push(Word { number, bits: presence[number] }) }
    }
  }

  proof have_all_ones(words, presence)
  words
}

pub spec fn Frame.has_sound_index(self) -> Bool {
  @index is not some(index) or is_sound(index, @presence, @token_count)
}

// An index misses no token, and its size follows how many there are, however large the frame is.
// This has its own copy of the limit, so that raising the one in `tidy_index` breaks the proof.
spec fn is_sound(index: SparseSet, presence: [u64], token_count: Int) -> Bool {
  covers(index, presence) and index.members.size <= 2 * token_count + 8
}

spec fn covers(index: SparseSet, presence: [u64]) -> Bool {
  every number, bits in presence { bits == 0 or index.has(number / block_size) }
}

// Brings any index up to date after a change to one word.
pub fn Frame.index_word(edit self, word: u32) {
  proved require @token_count == ones_in(@presence)
  proved require @index is not some(index) or every number, bits in @presence {
    bits == 0 or number == word or index.has(number / block_size)
  }

  claim @has_sound_index() and (@index is none) == (old @index is none)

  if edit @index is some(index) {
    index.add(word / block_size)
    tidy_index(edit index, @presence, @token_count)
  }
}

// Rebuilding an index leaves at most one block for each token. Waiting until it has twice that
// means that most are dropped, which pays for the rebuilding. The spare ones keep a frame with
// hardly any tokens from being rebuilt at each change.
const most_blocks_per_token = 2
const spare_blocks = 8

// Blocks stay in the index when they're emptied, until they're most of it.
pub inline fn tidy_index(edit index: SparseSet, presence: [u64], token_count: Int) {
  proved require covers(index, presence) and token_count == ones_in(presence)
  claim is_sound(index, presence, token_count)

  if index.members.size > most_blocks_per_token * token_count + spare_blocks {
    rebuild(edit index, presence)
  }
}

fn rebuild(edit index: SparseSet, presence: [u64]) {
  proved require covers(index, presence)
  claim covers(index, presence) and index.members.size <= ones_in(presence)

  words = indexed_words(index, presence)
  index.clear()
  for done, word in words {
    invariant index.members.size <= ones_of(words[..done])
    invariant every earlier in words[..done] { index.has(earlier.number / block_size) }

    index.add(word.number / block_size)
  }
}

// Replaces `operands` with the instruction and the side of each bit that's set.
pub inline fn find_operands(layout: Layout, words: [Word], edit operands: List<(Size, Side)>) {
  proved require are_ascending(words)
  claim operands.size == ones_of(words)
  claim every (instruction, side) in operands { is_in_words(layout, words, instruction, side) }
  claim every tag: Tag {
    operands.count_of((tag.instruction, tag.side))
      == Int(is_in_words(layout, words, tag.instruction, tag.side))
  }

  operands.clear()
  for word in words { layout.add_operands(word.number, word.bits, edit operands) }
}
