// A matching store that needs no search. Each iteration has a frame, so a token's tag is its
// address: the iteration picks the frame, and the destination picks a presence bit in it.
//
// A frame is as large as the graph, however few tokens it has. So when another one is needed, an
// iteration that has nothing ready gives up its own, and its tokens are packed onto a shelf.

import ./layouts { Layout, Slot }
import ./stores { Token }

pub type FrameId = u32

pub data Frame {
  values: List<F64>,
  presence: List<u64>,
  iteration: Size = 0,
  token_count: Int = 0,  // How many presence bits are set.

  // How many batches need these values. A frame that has any can't be shelved.
  batch_count: Int = 0,
  is_listed_as_idle: Bool = false,
}

pub type FrameStore {
  pub frames: List<Frame> = [],
  free: List<FrameId> = [],  // Their presence bits are all clear.
  idle: List<FrameId> = [],  // Some of these may have become busy again.

  // Where each iteration's tokens are, from `first` on.
  homes: Deque<Home> = Deque(),
  first: Size,
  shelves: List<Shelf> = [],
  shelf_by_words: Map<List<Word>, u16> = Map(),
  latest_shelf: u16 = 0,

  // About how much memory the frames and shelves take.
  pub readonly bytes: Size = 0,
}

type Home = framed(FrameId) | shelved(u16, u32)  // A shelf, and a row of it.

// A word of presence bits that isn't 0.
type Word { number: u32, bits: u64 }

// The iterations that have just these operands waiting. Each has a row of values, one for each
// slot.
type Shelf {
  words: List<Word>,
  token_count: Int,
  slots: List<Slot>,
  values: List<F64> = [],
  row_count: u32 = 0,
  free_rows: List<u32> = [],
}

pub fn FrameStore.new(first: Size) -> FrameStore { FrameStore { first } }

pub fn frame_bytes(layout: Layout) -> Size { 8 * (layout.blank_values.size + layout.word_count()) }

// Returns an iteration's frame, and takes its tokens off their shelf if they're on one. The
// iteration may be the one after the newest. Call `rest` when you've finished with the frame.
pub fn FrameStore.frame_of(edit self, layout: Layout, iteration: Size) -> FrameId {
  at = iteration - @first
  if @homes.get(at) is some(:framed(id)) { return id }

  id = @vacant_frame(layout)
  edit frame = @frames[id]
  frame.iteration = iteration
  if at == @homes.size {
    @homes.push_back(:framed(id))
  } else if replace(edit @homes[at], :framed(id)) is :shelved(shelf, row) {
    @shelves[shelf].unpack(row, edit frame)
  }

  id
}

// The values of an iteration that has a batch, and so has a frame.
pub fn FrameStore.values_in(self, iteration: Size) -> [F64] {
  :framed(id) = @homes[iteration - @first] else panic("a busy iteration isn't shelved")
  @frames[id].values
}

// Offers a frame for shelving, if no batch needs it.
pub fn FrameStore.rest(edit self, id: FrameId) {
  edit frame = @frames[id]
  if frame.batch_count > 0 or frame.is_listed_as_idle { return }
  frame.is_listed_as_idle = true
  @idle.push(id)
}

pub fn FrameStore.is_oldest_busy(self) -> Bool {
  @homes[0] is :framed(id) and @frames[id].batch_count > 0
}

// Forgets the oldest iteration, unless it still has a token or a batch.
pub fn FrameStore.retire_oldest(edit self) -> Bool {
  match copy @homes[0] {
    :framed(id) => {
      if @frames[id].token_count > 0 or @frames[id].batch_count > 0 { return false }
      @free.push(id)
    }
    :shelved(shelf, row) => {
      if @shelves[shelf].token_count > 0 { return false }
      @shelves[shelf].free_rows.push(row)
    }
  }

  @homes.pop_front()
  @first += 1
  true
}

// Puts in a token whose partner isn't there.
pub fn Frame.put(edit self, layout: Layout, token: Token) {
  (word, bit) = layout.bit_of(token.instruction, token.side)
  @presence[word] |= bit
  @values[layout.slot_of(token.instruction, token.side)] = token.value
  @token_count += 1
}

// Returns an iteration's waiting tokens, in order of instruction.
pub fn FrameStore.tokens_in(self, layout: Layout, iteration: Size) -> List<Token> {
  match @homes[iteration - @first] {
    :framed(id) => {
      frame = @frames[id]
      tokens_of(layout, frame.words(), iteration, slot => frame.values[slot])
    }
    :shelved(number, row) => {
      shelf = @shelves[number]
      values = shelf.values.chunk(row, shelf.slots.size)
      tokens_of(layout, shelf.words, iteration, slot => {
        values[shelf.slots.partition_point(other => other < slot)]
      })
    }
  }
}

fn tokens_of(
  layout: Layout,
  words: [Word],
  iteration: Size,
  value_in: fn(Slot) -> F64,
) -> List<Token> {
  var tokens = List<Token>()
  for word in words {
    for (instruction, side) in layout.operands_in(word.number, word.bits) {
      value = value_in(layout.slot_of(instruction, side))
      tokens.push(Token { instruction, side, iteration, value })
    }
  }

  tokens.sorted_by(token => token.instruction)
}

fn Frame.words(self) -> List<Word> {
  var words = List<Word>()
  for number, bits in @presence {
    if bits != 0 { words.push(Word { number: u32(number), bits }) }
  }

  words
}

fn FrameStore.vacant_frame(edit self, layout: Layout) -> FrameId {
  if @free.pop() is some(id) { return id }

  // The frame that went idle last is usually the one with the longest wait ahead of it.
  while @idle.pop() is some(id) {
    @frames[id].is_listed_as_idle = false
    if @frames[id].batch_count == 0 and @shelve(layout, id) { return id }
  }

  @frames.push(Frame { values: layout.blank_values, presence: List.filled(layout.word_count(), 0) })
  @bytes += frame_bytes(layout)
  u32(@frames.size - 1)
}

// Returns false if there's no number left for another shelf.
fn FrameStore.shelve(edit self, layout: Layout, id: FrameId) -> Bool {
  if @shelves.get(@latest_shelf) is not some(latest) or not latest.fits(@frames[id]) {
    @latest_shelf = @shelf_for(layout, @frames[id].words()) else return false
  }

  edit shelf = @shelves[@latest_shelf]
  edit frame = @frames[id]
  if shelf.free_rows.is_empty() { @bytes += 8 * shelf.slots.size }
  @homes[frame.iteration - @first] = :shelved(@latest_shelf, shelf.pack(edit frame))
  true
}

fn FrameStore.shelf_for(edit self, layout: Layout, take words: List<Word>) -> u16? {
  if @shelf_by_words.get(words) is some(number) { return number }

  number = try u16.of(@shelves.size)
  operands = words.flat_map(word => layout.operands_in(word.number, word.bits))
  var slots = operands.map(((instruction, side)) => layout.slot_of(instruction, side)).sorted()
  slots.dedup()
  @bytes += 256 + 32 * words.size + 4 * operands.size
  @shelf_by_words[words] = number
  @shelves.push(Shelf { words, token_count: operands.size, slots })
  number
}

// If the counts are the same, the frame can't have a bit in any other word.
fn Shelf.fits(self, frame: Frame) -> Bool {
  frame.token_count == @token_count and @words.all(word => frame.presence[word.number] == word.bits)
}

// Moves a frame's tokens into a row, and returns its number.
fn Shelf.pack(edit self, edit frame: Frame) -> u32 {
  for word in @words { frame.presence[word.number] = 0 }
  frame.token_count = 0
  if @free_rows.pop() is some(row) {
    for i, slot in @slots { @values[Int(row) * @slots.size + i] = frame.values[slot] }
    return row
  }

  for slot in @slots { @values.push(frame.values[slot]) }
  @row_count += 1
  @row_count - 1
}

fn Shelf.unpack(edit self, row: u32, edit frame: Frame) {
  for word in @words { frame.presence[word.number] = word.bits }
  frame.token_count = @token_count
  for i, slot in @slots { frame.values[slot] = @values[Int(row) * @slots.size + i] }
  @free_rows.push(row)
}
