// A matching store that needs no search. Each iteration has a frame, so a token's tag is its
// address: the iteration picks the frame, and the destination picks a presence bit in it.
//
// A frame is as large as the graph, however few tokens it has. So when another one is needed, an
// iteration that has nothing ready gives up its own, and its tokens are packed onto a shelf, where
// they take one number for each wire that has any.

part proofs/frame_stores

import ./accounts { may_wait, needs_pair }
import ./frames { Frame, Word, are_ascending, frame_bytes, ones_of }
import ./layouts { Layout }
import ./patterns { Pattern, is_packed }
import ./sizes
import ./stores { Side, Tag, Token, partner_of }
import ./token_buffers { TokenBuffer }
import ./wirings { other_side }

pub type FrameId = u32

// Where an iteration's tokens are. For one that's shelved, proofs keep its frame as it was.
pub type Place = retired | in_frame(FrameId) | on_shelf(Frame)

pub type FrameStore {
  pub frames: List<Frame> = [],
  free: List<FrameId> = [],  // Their presence bits are all clear.
  idle: List<FrameId> = [],  // Some of these may have become busy again.

  // The iterations are `first..end`, and the first shelf has the first of them.
  pub readonly first: Size,
  pub readonly end: Size,
  shelves: Deque<Shelf> = Deque(),
  patterns: List<Pattern> = [],
  pattern_by_words: Map<List<Word>, u16> = Map(),
  latest_pattern: u16 = 0,
  unpacked_count: Size = 0,  // How many times this step has taken an iteration off its shelf.

  // About how much memory all this takes.
  pub readonly bytes: Size = 0,
  pub readonly places: ProofOnly<List<Place>>,  // By iteration, from 0.
  pub readonly layout: ProofOnly<Layout>,
}

pub spec fn FrameStore.is_valid(self, layout: Layout) -> Bool { @is_valid_but_for(layout, -1) }

// Each iteration in flight has a frame of its own, or has been shelved. Any other frame is empty.
pub spec fn are_placed(layout: Layout, frames: [Frame], places: [Place], first: Int) -> Bool {
  (every iteration, place in places {
    match place {
      :retired => iteration < first
      :in_frame(id) =>
        iteration >= first and frames.get(id) is some(frame) and frame.iteration == iteration
      :on_shelf(frame) =>
        iteration >= first and frame.iteration == iteration and frame.is_valid(layout)
    }
  })
    and every id, frame in frames {
      frame.is_valid(layout)
        and (is_in_use(frames, places, id) or frame.token_count == 0 and frame.batch_count <= 0)
    }
}

pub spec fn is_in_use(frames: [Frame], places: [Place], id: Int) -> Bool {
  frames.get(id) is some(frame)
    and places.get(frame.iteration) is some(:in_frame(own))
    and own == id
}

// Whether a token with this tag is waiting.
pub spec fn has_token(layout: Layout, frames: [Frame], places: [Place], tag: Tag) -> Bool {
  match places.get(tag.iteration) {
    some(:in_frame(id)) =>
      frames.get(id) is some(frame) and frame.has(layout, tag.instruction, tag.side)
    some(:on_shelf(frame)) => frame.has(layout, tag.instruction, tag.side)
    some(:retired) | none => false
  }
}

pub spec fn FrameStore.has(self, layout: Layout, tag: Tag) -> Bool {
  has_token(layout, @frames, @places, tag)
}

pub spec fn FrameStore.with_frames(self, frames: List<Frame>) -> FrameStore {
  FrameStore { ..self, frames }
}

// How many tokens are waiting.
pub spec fn FrameStore.total(self) -> Int {
  @frames.sum(frame => frame.token_count) + @places.sum(place => shelved_count(place))
}

spec fn shelved_count(place: Place) -> Int {
  if place is :on_shelf(frame) { frame.token_count } else { 0 }
}

pub spec fn FrameStore.total_in(self, iteration: Int) -> Int { @frame_for(iteration).token_count }

spec fn FrameStore.frame_for(self, iteration: Int) -> Frame {
  match @places.get(iteration) {
    some(:in_frame(id)) if id < @frames.size => @frames[id]
    some(:on_shelf(frame)) => frame
    else => Frame { values: [], presence: [] }
  }
}

// Whether a later store has the same tokens, and has left alone every frame that a batch needs.
pub spec fn FrameStore.is_kept_in(self, layout: Layout, later: FrameStore) -> Bool {
  later.total() == @total()
    and (every tag: Tag { later.has(layout, tag) == @has(layout, tag) })
    and are_undisturbed(@frames, later.frames)
}

pub spec fn are_undisturbed(before: [Frame], after: [Frame]) -> Bool {
  before.size <= after.size and every id, frame in after {
    if before.get(id) is some(was) {
      frame.batch_count == was.batch_count
        and (was.batch_count <= 0
          or frame.iteration == was.iteration
            and frame.token_count == was.token_count
            and identical(frame.values, was.values))
    } else {
      frame.batch_count == 0
    }
  }
}

const iterations_per_shelf = 64

// What an iteration takes even if it has no tokens: its home, and its share of a shelf.
pub const iteration_bytes = 10

// Where some consecutive iterations' tokens are, and the values of those that aren't in a frame.
// Values are only added, and the whole shelf is dropped when its last iteration is retired.
type Shelf { homes: List<Home>, values: List<F64> = [] }

// A shelved iteration has a pattern, and its values start at a position on its shelf.
type Home = framed(FrameId) | shelved(u16, u32)

pub fn FrameStore.new(layout: Layout, first: Size) -> FrameStore {
  claim result.is_valid(layout) and every tag: Tag { not result.has(layout, tag) }
  claim result.first == first
    and result.end == first
    and result.frames.is_empty()
    and result.total() == 0

  FrameStore {
    first,
    end: first,
    layout: proof_only(layout),
    places: proof_only(range_list(0, first).map(_ => Place.retired)),
  }
}

// Returns an iteration's frame, and takes its tokens off their shelf if they're on one. The
// iteration may be the one after the newest. Call `rest` when you've finished with the frame.
pub fn FrameStore.frame_of(edit self, layout: Layout, iteration: Size) -> FrameId {
  proved require @is_valid(layout) and @first <= iteration <= @end
  claim @is_valid(layout) and (old self).is_kept_in(layout, self)
  claim @first == old @first and @end == max(old @end, iteration + 1)
  claim is_in_use(@frames, @places, result) and @frames[result].iteration == iteration
  claim if iteration == old @end { @frames[result].token_count == 0 }

  if iteration < @end and @home_of(iteration) is :framed(id) { return id }

  id = @vacant_frame(layout)
  @move_in(layout, iteration, id)
  id
}

fn FrameStore.vacant_frame(edit self, layout: Layout) -> FrameId {
  proved require @is_valid(layout)
  claim @is_valid_but_for(layout, result) and (old self).is_kept_in(layout, self)
  claim every iteration, place in @places {
    place is not :in_frame(_) or (old @places)[iteration] is :in_frame(_)
  }

  if @free.pop() is some(id) { return id }

  // A step that has unpacked more often than there are frames keeps going back to the same
  // iterations, and would fill their shelves with copies. Otherwise the frame that went idle last
  // is usually the one with the longest wait ahead of it.
  while @unpacked_count <= @frames.size and @idle.pop() is some(id) {
    invariant @is_valid(layout) and (old self).is_kept_in(layout, self)
    invariant @free.is_empty() and identical(@places, old @places)

    @frames[id].is_listed_as_idle = false
    if @frames[id].batch_count == 0 and @shelve(layout, id) { return id }
  }

  @frames.push(Frame(layout))
  prove @frames[@frames.size - 1].is_valid(layout)
  @bytes += frame_bytes(layout)
  u32(@frames.size - 1)
}

// Returns false if a Home has no number for the pattern or the position.
fn FrameStore.shelve(edit self, layout: Layout, id: FrameId) -> Bool {
  proved require @is_valid(layout)
    and @free.is_empty()
    and id < @frames.size
    and @frames[id].batch_count == 0
  claim @is_valid_but_for(layout, if result { id } else { -1 })
    and (old self).is_kept_in(layout, self)
  claim if result {
    every iteration, place in @places {
      place is not :in_frame(_) or (old @places)[iteration] is :in_frame(_)
    }
  } else {
    identical(@places, old @places)
  }

  if @patterns.get(@latest_pattern) is not some(latest) or not latest.fits(@frames[id]) {
    @latest_pattern = @pattern_for(layout, @frames[id].words()) else return false
  }

  prove is_in_use(@frames, @places, id)
  @move_out(layout, id)
}

inline fn FrameStore.move_out(edit self, layout: Layout, id: FrameId) -> Bool {
  proved require @is_valid(layout)
    and @free.is_empty()
    and is_in_use(@frames, @places, id)
    and @frames[id].batch_count == 0
  proved require @patterns.get(@latest_pattern) is some(latest) and latest.is_for(@frames[id])
  claim @is_valid_but_for(layout, if result { id } else { -1 })
    and (old self).is_kept_in(layout, self)
  claim if result {
    every iteration, place in @places {
      place is not :in_frame(_) or (old @places)[iteration] is :in_frame(_)
    }
  } else {
    identical(@places, old @places)
  }

  iteration = @frames[id].iteration
  edit shelf = @shelves[@shelf_number(iteration)]
  pattern = @patterns[@latest_pattern]
  at = u32.of(shelf.values.size) else return false
  place = iteration % iterations_per_shelf
  shelf.homes[place] = :shelved(@latest_pattern, at)
  @places = proof_only(@places.with_item_at(iteration, :on_shelf(@frames[id])))
  pattern.pack(edit @frames[id], edit shelf.values, proof_only(layout))
  if place == iterations_per_shelf - 1 { shelf.values.shrink_to_fit() }
  @bytes += sizes.value * pattern.slots.size
  prove are_placed(layout, @frames, @places, @first)
  prove are_free(@free, @places, @frames.size, id)
  prove has_homes(@shelves.items(), @first, @end, @patterns, @places)
  true
}

fn FrameStore.pattern_for(edit self, layout: Layout, take words: List<Word>) -> u16? {
  proved require @is_valid(layout) and are_ascending(words)
  claim @is_valid(layout)
  claim if result is some(number) {
    @patterns.get(number) is some(pattern)
      and pattern.words == old words
      and pattern.token_count == ones_of(old words)
  }

  if @pattern_by_words.get(words) is some(number) { return number }

  number = try u16.of(@patterns.size)
  pattern = Pattern(layout, words)
  @bytes += sizes.pattern + sizes.pattern_word * words.size + sizes.number * pattern.token_count
  @pattern_by_words[words] = number
  @patterns.push(pattern)
  number
}

inline fn FrameStore.move_in(edit self, layout: Layout, iteration: Size, id: FrameId) {
  proved require @is_valid_but_for(layout, id) and @first <= iteration <= @end
  proved require @places.get(iteration) is not some(:in_frame(_))
  claim @is_valid(layout) and (old self).is_kept_in(layout, self)
  claim @first == old @first and @end == max(old @end, iteration + 1)
  claim is_in_use(@frames, @places, id) and @frames[id].iteration == iteration
  claim if iteration == old @end { @frames[id].token_count == 0 }

  spec shelved = @frame_for(iteration)
  if iteration == @end and (@shelves.is_empty() or iteration % iterations_per_shelf == 0) {
    @shelves.push_back(Shelf { homes: List.filled(iterations_per_shelf, :framed(id)) })
  }

  edit shelf = @shelves[@shelf_number(iteration)]
  edit frame = @frames[id]
  if replace(edit shelf.homes[iteration % iterations_per_shelf], :framed(id))
      is :shelved(pattern, at) {
    @patterns[pattern].unpack(shelf.values, at, edit frame, proof_only(layout), proof_only(shelved))
    @unpacked_count += 1
  }

  frame.iteration = iteration
  prove frame.is_valid(layout)
  if iteration == @end {
    @end += 1
    @bytes += iteration_bytes
    @places = proof_only(@places + [Place.in_frame(id)])
  } else {
    @places = proof_only(@places.with_item_at(iteration, :in_frame(id)))
  }

  prove are_placed(layout, @frames, @places, @first)
  prove are_free(@free, @places, @frames.size, -1)
  prove has_homes(@shelves.items(), @first, @end, @patterns, @places)
}

inline fn FrameStore.shelf_number(self, iteration: Size) -> Int {
  iteration / iterations_per_shelf - @first / iterations_per_shelf
}

inline fn FrameStore.home_of(self, iteration: Size) -> Home {
  require @first <= iteration < @end
  proved require @is_valid(@layout)
  claim @shelves.get(shelf_at(@first, iteration)) is some(shelf)
    and is_home(result, shelf.values, @patterns, @places.get(iteration))

  @shelves[@shelf_number(iteration)].homes[iteration % iterations_per_shelf]
}

// Offers a frame for shelving, if no batch needs it.
pub fn FrameStore.rest(edit self, id: FrameId) {
  proved require @is_valid(@layout)
  claim @is_valid(@layout) and (old self).is_kept_in(@layout, self)

  edit frame = @frames[id]
  if frame.batch_count > 0 or frame.is_listed_as_idle { return }
  frame.is_listed_as_idle = true
  @idle.push(id)
}

// Lets the next step shelve iterations again, if this one had stopped.
pub fn FrameStore.end_step(edit self) {
  proved require @is_valid(@layout)
  claim @is_valid(@layout) and (old self).is_kept_in(@layout, self)

  @unpacked_count = 0
}

pub fn FrameStore.is_oldest_busy(self) -> Bool {
  proved require @is_valid(@layout)
  claim result == any frame in @frames { frame.iteration == @first and frame.batch_count > 0 }

  @home_of(@first) is :framed(id) and @frames[id].batch_count > 0
}

// Forgets the oldest iteration, unless it still has a token or a batch.
pub fn FrameStore.retire_oldest(edit self) -> Bool {
  proved require @is_valid(@layout)
  claim @is_valid(@layout) and (old self).is_kept_in(@layout, self)
  claim @first == old @first + Int(result) and @end == old @end
  claim result
    == ((old self).total_in(old @first) == 0
      and not any frame in old @frames { frame.iteration == old @first and frame.batch_count > 0 })

  match @home_of(@first) {
    :framed(id) => {
      if @frames[id].token_count > 0 or @frames[id].batch_count > 0 { return false }
      @free.push(id)
    }
    :shelved(pattern, _) => if @patterns[pattern].token_count > 0 { return false }
  }

  @places = proof_only(@places.with_item_at(@first, :retired))
  @first += 1
  @bytes -= iteration_bytes
  if @first % iterations_per_shelf == 0 and @shelves.pop_front() is some(shelf) {
    @bytes -= sizes.value * shelf.values.size
  }

  prove are_placed(@layout, @frames, @places, @first)
  prove are_free(@free, @places, @frames.size, -1)
  prove has_homes(@shelves.items(), @first, @end, @patterns, @places)
  true
}

pub inline fn FrameStore.is_empty_in(self, iteration: Size) -> Bool {
  proved require @is_valid(@layout)
  claim result == (@total_in(iteration) == 0)
  claim if result {
    every tag: Tag { tag.iteration != iteration or not @has(@layout, tag) }
  }

  match @home_of(iteration) {
    :framed(id) => @frames[id].token_count == 0
    :shelved(number, _) => @patterns[number].token_count == 0
  }
}

// Fills a buffer with an iteration's waiting tokens, in order of instruction.
pub inline fn FrameStore.list_tokens(
  self,
  layout: Layout,
  iteration: Size,
  edit buffer: TokenBuffer,
) {
  proved require @is_valid(layout)
  claim buffer.tokens.size == @total_in(iteration)
  claim every token in buffer.tokens {
    token.iteration == iteration and may_wait(layout.wiring, token)
  }

  claim every tag: Tag {
    buffer.tokens.count(token => tag.is_on(token))
      == Int(tag.iteration == iteration and @has(layout, tag))
  }

  match @home_of(iteration) {
    :framed(id) => buffer.fill_from_frame(layout, @frames[id])
    :shelved(number, at) => {
      values = @shelves[@shelf_number(iteration)].values
      buffer.fill_from_shelf(
        layout,
        @patterns[number],
        values,
        at,
        iteration,
        proof_only(@frame_for(iteration)),
      )
    }
  }

  buffer.sort_by_instruction()
}

// Returns an iteration's waiting tokens, in order of instruction.
pub fn FrameStore.tokens_in(self, layout: Layout, iteration: Size) -> List<Token> {
  proved require @is_valid(layout)

  var buffer = TokenBuffer()
  @list_tokens(layout, iteration, edit buffer)
  buffer.tokens
}
