// A matching store that needs no search. Each iteration has a frame, so a token's tag is its
// address: the iteration picks the frame, and the destination picks a presence bit in it.
//
// A frame is as large as the graph, however few tokens it has. So when another one is needed, an
// iteration that has nothing ready gives up its own, and its tokens are packed onto a shelf, where
// they take one number for each wire that has any.

import ./layouts { Layout, Slot }
import ./stores { Token }

pub type FrameId = u32

pub data Frame {
  values: List<F64>,
  presence: List<u64>,
  iteration: Size = 0,
  token_count: Int = 0,  // How many presence bits are set.

  // How many batches need these values. A frame that has any can't be shelved.
  batch_count: Int = 0,
  is_listed_as_idle: Bool = false,
}

pub type FrameStore {
  pub frames: List<Frame> = [],
  free: List<FrameId> = [],  // Their presence bits are all clear.
  idle: List<FrameId> = [],  // Some of these may have become busy again.

  // The iterations are `first..end`, and the first shelf has the first of them.
  first: Size,
  end: Size,
  shelves: Deque<Shelf> = Deque(),
  patterns: List<Pattern> = [],
  pattern_by_words: Map<List<Word>, u16> = Map(),
  latest_pattern: u16 = 0,

  // About how much memory all this takes.
  pub readonly bytes: Size = 0,
}

const iterations_per_shelf = 64

// What an iteration takes even if it has no tokens: its home, and its share of a shelf.
pub const iteration_bytes = 10

// Where some consecutive iterations' tokens are, and the values of those that aren't in a frame.
// Values are only added, and the whole shelf is dropped when its last iteration is retired.
type Shelf { homes: List<Home>, values: List<F64> = [] }

// A shelved iteration has a pattern, and its values start at a position on its shelf.
type Home = framed(FrameId) | shelved(u16, u32)

// Which operands are waiting, and the slots of their values in ascending order. When iterations
// pile up, they're usually all waiting for the same thing.
type Pattern { words: List<Word>, token_count: Int, slots: List<Slot> }

// A word of presence bits that isn't 0.
type Word { number: u32, bits: u64 }

pub fn FrameStore.new(first: Size) -> FrameStore { FrameStore { first, end: first } }

pub fn frame_bytes(layout: Layout) -> Size { 8 * (layout.blank_values.size + layout.word_count()) }

// Returns an iteration's frame, and takes its tokens off their shelf if they're on one. The
// iteration may be the one after the newest. Call `rest` when you've finished with the frame.
pub fn FrameStore.frame_of(edit self, layout: Layout, iteration: Size) -> FrameId {
  if iteration < @end and @home_of(iteration) is :framed(id) { return id }

  id = @vacant_frame(layout)
  if iteration == @end and (@shelves.is_empty() or iteration % iterations_per_shelf == 0) {
    @shelves.push_back(Shelf { homes: List.filled(iterations_per_shelf, :framed(id)) })
  }

  edit shelf = @shelves[@shelf_number(iteration)]
  edit frame = @frames[id]
  if replace(edit shelf.homes[iteration % iterations_per_shelf], :framed(id))
      is :shelved(pattern, at) {
    @patterns[pattern].unpack(shelf.values[at..], edit frame)
  }

  frame.iteration = iteration
  if iteration == @end {
    @end += 1
    @bytes += iteration_bytes
  }

  id
}

inline fn FrameStore.shelf_number(self, iteration: Size) -> Int {
  iteration / iterations_per_shelf - @first / iterations_per_shelf
}

inline fn FrameStore.home_of(self, iteration: Size) -> Home {
  require @first <= iteration < @end

  @shelves[@shelf_number(iteration)].homes[iteration % iterations_per_shelf]
}

// The values of an iteration that has a batch, and so has a frame.
pub fn FrameStore.values_in(self, iteration: Size) -> [F64] {
  :framed(id) = @home_of(iteration) else panic("a busy iteration isn't shelved")
  @frames[id].values
}

// Offers a frame for shelving, if no batch needs it.
pub fn FrameStore.rest(edit self, id: FrameId) {
  edit frame = @frames[id]
  if frame.batch_count > 0 or frame.is_listed_as_idle { return }
  frame.is_listed_as_idle = true
  @idle.push(id)
}

pub fn FrameStore.is_oldest_busy(self) -> Bool {
  @home_of(@first) is :framed(id) and @frames[id].batch_count > 0
}

// Forgets the oldest iteration, unless it still has a token or a batch.
pub fn FrameStore.retire_oldest(edit self) -> Bool {
  match @home_of(@first) {
    :framed(id) => {
      if @frames[id].token_count > 0 or @frames[id].batch_count > 0 { return false }
      @free.push(id)
    }
    :shelved(pattern, _) => if @patterns[pattern].token_count > 0 { return false }
  }

  @first += 1
  @bytes -= iteration_bytes
  if @first % iterations_per_shelf == 0 and @shelves.pop_front() is some(shelf) {
    @bytes -= 8 * shelf.values.size
  }

  true
}

// Puts in a token whose partner isn't there.
pub fn Frame.put(edit self, layout: Layout, token: Token) {
  (word, bit) = layout.bit_of(token.instruction, token.side)
  @presence[word] |= bit
  @values[layout.slot_of(token.instruction, token.side)] = token.value
  @token_count += 1
}

// Returns an iteration's waiting tokens, in order of instruction.
pub fn FrameStore.tokens_in(self, layout: Layout, iteration: Size) -> List<Token> {
  match @home_of(iteration) {
    :framed(id) => {
      frame = @frames[id]
      tokens_of(layout, frame.words(), iteration, slot => frame.values[slot])
    }
    :shelved(number, at) => {
      pattern = @patterns[number]
      values = @shelves[@shelf_number(iteration)].values[at..]
      tokens_of(layout, pattern.words, iteration, slot => {
        values[pattern.slots.partition_point(other => other < slot)]
      })
    }
  }
}

fn tokens_of(
  layout: Layout,
  words: [Word],
  iteration: Size,
  value_in: fn(Slot) -> F64,
) -> List<Token> {
  var tokens = List<Token>()
  for word in words {
    for (instruction, side) in layout.operands_in(word.number, word.bits) {
      value = value_in(layout.slot_of(instruction, side))
      tokens.push(Token { instruction, side, iteration, value })
    }
  }

  tokens.sorted_by(token => token.instruction)
}

fn Frame.words(self) -> List<Word> {
  var words = List<Word>()
  for number, bits in @presence {
    if bits != 0 { words.push(Word { number: u32(number), bits }) }
  }

  words
}

fn FrameStore.vacant_frame(edit self, layout: Layout) -> FrameId {
  if @free.pop() is some(id) { return id }

  // The frame that went idle last is usually the one with the longest wait ahead of it.
  while @idle.pop() is some(id) {
    @frames[id].is_listed_as_idle = false
    if @frames[id].batch_count == 0 and @shelve(layout, id) { return id }
  }

  @frames.push(Frame { values: layout.blank_values, presence: List.filled(layout.word_count(), 0) })
  @bytes += frame_bytes(layout)
  u32(@frames.size - 1)
}

// Returns false if a Home has no number for the pattern or the position.
fn FrameStore.shelve(edit self, layout: Layout, id: FrameId) -> Bool {
  if @patterns.get(@latest_pattern) is not some(latest) or not latest.fits(@frames[id]) {
    @latest_pattern = @pattern_for(layout, @frames[id].words()) else return false
  }

  iteration = @frames[id].iteration
  edit shelf = @shelves[@shelf_number(iteration)]
  pattern = @patterns[@latest_pattern]
  at = u32.of(shelf.values.size) else return false
  place = iteration % iterations_per_shelf
  shelf.homes[place] = :shelved(@latest_pattern, at)
  pattern.pack(edit @frames[id], edit shelf.values)
  if place == iterations_per_shelf - 1 { shelf.values.shrink_to_fit() }
  @bytes += 8 * pattern.slots.size
  true
}

fn FrameStore.pattern_for(edit self, layout: Layout, take words: List<Word>) -> u16? {
  if @pattern_by_words.get(words) is some(number) { return number }

  number = try u16.of(@patterns.size)
  operands = words.flat_map(word => layout.operands_in(word.number, word.bits))
  var slots = operands.map(((instruction, side)) => layout.slot_of(instruction, side)).sorted()
  slots.dedup()
  @bytes += 256 + 32 * words.size + 4 * operands.size
  @pattern_by_words[words] = number
  @patterns.push(Pattern { words, token_count: operands.size, slots })
  number
}

// If the counts are the same, the frame can't have a bit in any other word.
fn Pattern.fits(self, frame: Frame) -> Bool {
  frame.token_count == @token_count and @words.all(word => frame.presence[word.number] == word.bits)
}

// Takes the tokens out of a frame, and adds their values to a list.
fn Pattern.pack(self, edit frame: Frame, edit values: List<F64>) {
  for word in @words { frame.presence[word.number] = 0 }
  frame.token_count = 0
  for slot in @slots { values.push(frame.values[slot]) }
}

fn Pattern.unpack(self, values: [F64], edit frame: Frame) {
  for word in @words { frame.presence[word.number] = word.bits }
  frame.token_count = @token_count
  for i, slot in @slots { frame.values[slot] = values[i] }
}
