// Fires a step a batch at a time. It does just what a Matcher would, in the same order, and the two
// can hand a run to each other between steps.

import ./batches { BatchId, Catalog, Link, Member }
import ./frames { Frame, FrameId, FrameStore }
import ./layouts { Layout }
import ./matchers { Emission, Firing, Matcher }
import ./stores { Token }
import ./windows { Window }
import ./wirings { Destination, Wiring }

pub type Batcher {
  pub readonly window: Window,
  pub readonly token_count: Size,  // In the store.
  layout: Layout,
  store: FrameStore,
  catalog: Catalog,

  // The batches from `first_ready` on are ready. Those before it have fired.
  queue: List<Ready> = [],
  first_ready: Size = 0,

  // These have fired, and their values are in the frame just past the window. Their tokens aren't
  // delivered until the throttle lets that iteration in.
  held: List<BatchId> = [],

  // Whether the latest step may have finished, stalled or started an iteration, or found a new
  // route. If it hasn't, the window needn't slide.
  pub readonly has_news: Bool = false,

  // Whether an iteration has more batches than `most_parts`, and their order needn't be kept.
  should_merge: Bool = false,
  parts: List<BatchId> = [],  // Scratch space for merging.
}

// Each loop variable that arrives by itself starts its own line of batches, and they only divide.
const most_parts = 3

type Ready { frame: FrameId, batch: BatchId }

// Takes over from a matcher whose throttle is holding nothing.
pub fn Batcher.new(
  wiring: Wiring,
  take layout: Layout,
  matcher: Matcher,
  keeps_order: Bool,
) -> Batcher {
  require not matcher.is_holding()
  claim result.token_count == matcher.store.size

  window = matcher.window
  store = FrameStore(layout, window.first)
  var batcher = Batcher {
    window,
    token_count: matcher.store.size,
    catalog: Catalog(layout, keeps_order),
    layout,
    store,
  }

  batcher.load_waiting(matcher.store.tokens())
  for firings in matcher.ready.chunks_by(firing => firing.iteration) {
    batcher.load_ready(wiring, firings)
  }

  batcher
}

// The tokens are in order of iteration.
fn Batcher.load_waiting(edit self, tokens: [Token]) {
  var at = 0
  for iteration in @window.first..@window.end {
    id = @store.frame_of(@layout, iteration)
    while tokens.get(at) is some(token) and token.iteration == iteration {
      @store.frames[id].put(@layout, token)
      at += 1
    }

    @store.rest(id)
  }
}

// The firings are all of one iteration.
fn Batcher.load_ready(edit self, wiring: Wiring, firings: [Firing]) {
  id = @store.frame_of(@layout, firings[0].iteration)
  edit frame = @store.frames[id]
  for firing in firings {
    cell = @layout.cells[firing.instruction]
    frame.values[cell.left] = firing.left
    frame.values[cell.right] = firing.right
  }

  instructions = firings.map(firing => u32(firing.instruction))
  for batch in @catalog.batches_of(wiring, @layout, instructions) {
    @queue.push(Ready { frame: id, batch })
    frame.batch_count += 1
  }
}

pub fn Batcher.to_matcher(self, wiring: Wiring) -> Matcher {
  claim result.store.size == @token_count

  var ready = List<Firing>(), held = List<(Destination, F64)>()
  @list_ready(edit ready)
  for batch in @held {
    values = @store.values_in(@window.end)
    for member in @catalog.batches[batch].members {
      :next(wire) = wiring.actions[member.instruction] else panic("only a next is held")
      value = values[@layout.cells[member.instruction].result]
      for destination in wiring.destinations_of(wire) { held.push((destination, value)) }
    }
  }

  waiting = @tokens()
  if waiting.size != @token_count { panic("the frames have as many tokens as were counted") }
  Matcher.resumed(wiring, @window, waiting, ready, held)
}

// About how much memory the store and the catalog take.
pub fn Batcher.bytes(self) -> Size { @store.bytes + @catalog.bytes }

pub fn Batcher.most_routes(self) -> Size { @catalog.most_routes }

pub fn Batcher.has_ready(self) -> Bool { @first_ready < @queue.size }

// Returns the waiting tokens, in order of iteration and then of instruction.
pub fn Batcher.tokens(self) -> List<Token> {
  var tokens = List<Token>()
  for iteration in @window.first..@window.end {
    tokens.append(@store.tokens_in(@layout, iteration))
  }

  tokens
}

fn Batcher.list_ready(self, edit firings: List<Firing>) {
  for ready in @queue[@first_ready..] {
    list_firings(@catalog.batches[ready.batch].members, @store.frames[ready.frame], edit firings)
  }
}

fn list_firings(members: [Member], frame: Frame, edit firings: List<Firing>) {
  for member in members { firings.push(firing_of(member, frame)) }
}

inline fn firing_of(member: Member, frame: Frame) -> Firing {
  Firing {
    instruction: member.instruction,
    iteration: frame.iteration,
    left: frame.values[member.left],
    right: frame.values[member.right],
  }
}

// Fires everything that's ready, and returns how many instructions that was. If the step is
// watched, they're added to `fired`.
pub inline fn Batcher.fire(
  edit self,
  wiring: Wiring,
  is_watched: Bool,
  edit fired: List<Firing>,
  edit emitted: List<Emission>,
) -> Size {
  if @first_ready >= 256 {
    @queue.remove_range(0, @first_ready)
    @first_ready = 0
  }

  end = @queue.size
  var at = @first_ready, count = end - at
  @first_ready = end
  loop {
    (stop, added_tokens) = fire_links(
      @catalog.links,
      edit @store.frames,
      edit @queue,
      at,
      end,
      is_watched,
      edit fired,
      proof_only(@catalog),
    )
    @token_count += added_tokens
    if stop == end { return count }

    ready = @queue[stop]
    if is_watched {
      list_firings(@catalog.batches[ready.batch].members, @store.frames[ready.frame], edit fired)
    }

    count += @fire_batch(wiring, ready, edit emitted) - 1
    at = stop + 1
  }
}

// Fires `queue[start..end]` as far as the first batch that isn't a link, or whose route doesn't
// fit. Returns where it stopped, and how many tokens it added to the store.
inline fn fire_links(
  links: [Link],
  edit frames: [Frame],
  edit queue: List<Ready>,
  start: Size,
  end: Size,
  is_watched: Bool,
  edit fired: List<Firing>,
  catalog: ProofOnly<Catalog>,
) -> (Size, Int) {
  var added_tokens = 0
  for at in start..end {
    ready = queue[at]
    link = links[ready.batch]
    edit frame = frames[ready.frame]
    if not link.fits(frame) { return (at, added_tokens) }

    if is_watched { fired.push(firing_of(link.member, frame)) }
    link.fire(edit frame, catalog, proof_only(ready.batch))
    added_tokens += link.added_tokens
    queue.push(Ready { frame: ready.frame, batch: link.made_ready })
  }

  (end, added_tokens)
}

simd fn Batcher.fire_batch(
  edit self,
  wiring: Wiring,
  ready: Ready,
  edit emitted: List<Emission>,
) -> Size {
  batch = @catalog.batches[ready.batch]
  count = batch.members.size
  if batch.is_next {
    @send_to_next(wiring, ready)
    return count
  }

  edit frame = @store.frames[ready.frame]
  batch.compute(
    edit frame,
    edit emitted,
    proof_only(@layout),
    proof_only(@catalog.lists[ready.batch]),
  )
  @deliver(wiring, ready)
  count
}

simd fn Batcher.send_to_next(edit self, wiring: Wiring, ready: Ready) {
  if @catalog.batches[ready.batch].has_destinations {
    iteration = @store.frames[ready.frame].iteration + 1
    id = @store.frame_of(@layout, iteration)
    instructions: ProofOnly<List<u32>> = proof_only(@catalog.lists[ready.batch])
    @store.frames.edit_two(ready.frame, id, (from, to) => {
      @catalog.batches[ready.batch].carry(from, edit to, @catalog.layout, instructions)
      to.batch_count += 1
    })

    if iteration < @window.end {
      @deliver(wiring, Ready { frame: id, batch: ready.batch })
    } else {
      @held.push(ready.batch)
    }
  }

  @store.frames[ready.frame].batch_count -= 1
  @store.rest(ready.frame)
  @has_news = true
}

// Delivers the tokens of a batch that has fired, whose values are in the frame that they go to.
inline fn Batcher.deliver(edit self, wiring: Wiring, fired: Ready) {
  edit frame = @store.frames[fired.frame]
  loop {
    if @catalog.batches[fired.batch].route is some(route) and route.fits(frame) {
      route.deliver(edit frame, proof_only(@layout), proof_only(@catalog.lists[fired.batch]))
      @token_count += route.added_tokens
      for batch in route.made_ready { @queue.push(Ready { frame: fired.frame, batch }) }
      frame.batch_count += route.made_ready.size - 1
      break
    }

    @catalog.change_route(wiring, @layout, fired.batch, frame)
    @has_news = true
  }

  if frame.batch_count == 0 {
    @store.rest(fired.frame)
    @has_news = true
  } else if frame.batch_count > most_parts and not @catalog.keeps_order {
    @should_merge = true
    @has_news = true
  }
}

// Merges the ready batches of each iteration that has too many.
fn Batcher.merge_batches(edit self, wiring: Wiring) {
  @should_merge = false
  @queue.remove_range(0, @first_ready)
  @queue.sort_by_int(ready => ready.frame)
  @first_ready = @queue.size
  var at = 0
  while at < @first_ready {
    frame = @queue[at].frame
    @parts.clear()
    while at < @first_ready and @queue[at].frame == frame {
      @parts.push(@queue[at].batch)
      at += 1
    }

    count_before = @parts.size
    if count_before > most_parts { @catalog.merge(wiring, @layout, edit @parts) }
    for batch in @parts { @queue.push(Ready { frame, batch }) }
    @store.frames[frame].batch_count += @parts.size - count_before
  }
}

// Retires the iterations that have finished, and then starts the next one if there's room.
pub simd fn Batcher.slide_window(edit self, wiring: Wiring) {
  @has_news = false
  if @should_merge { @merge_batches(wiring) }
  while @window.in_flight() > 0 and @store.retire_oldest() { @window.retire_oldest() }
  if @held.is_empty() or not @window.admit_next() { return }

  frame = @store.frame_of(@layout, @window.end - 1)
  for i in 0..@held.size { @deliver(wiring, Ready { frame, batch: @held[i] }) }
  @held.clear()
}

// If the oldest iteration has nothing ready, returns its tokens, whose partners can never arrive.
pub fn Batcher.stuck_tokens(self) -> List<Token>? {
  if @window.in_flight() == 0 or @store.is_oldest_busy() { return none }
  @store.tokens_in(@layout, @window.first)
}
