// Fires a step a batch at a time. It does just what a Matcher would, in the same order, and the two
// can hand a run to each other between steps.

part proofs/batchers

import ./accounts {
  are_within, consumed_by, emission_of, emissions_of, is_due, is_right, may_wait, needs_pair,
  sent_by, takes_token,
}
import ./batches {
  BatchId, Catalog, Link, Member, arrivals, consumes_own_operands, feeds, firings_of, has_members,
  has_operands, has_results, have_fired, is_matched, links_fire_one, merges_operands, sends_nothing,
  share_operands, stay_fired, times_listed,
}
import ./frame_stores {
  FrameId, FrameStore, Place, are_all_before, are_placed, are_undisturbed, has_token, is_in_use,
  totals_add_up, totals_start_and_end, waits_alone,
}
import ./frames { Frame }
import ./layouts { Layout, keeps_values }
import ./matchers { Emission, Firing, Matcher, are_held, count_held, count_to }
import ./stores { Side, Tag, Token, are_in_order, partner_of }
import ./token_buffers { TokenBuffer }
import ./watching { Detail }
import ./windows { Window }
import ./wirings { Destination, Wiring, count_for }

pub type Batcher {
  pub readonly window: Window,
  pub readonly token_count: Size,  // In the store.
  layout: Layout,
  store: FrameStore,
  catalog: Catalog,

  // The batches from `first_ready` on are ready. Those before it have fired.
  queue: List<Ready> = [],
  first_ready: Size = 0,

  // These have fired, and their values are in the frame just past the window. Their tokens aren't
  // delivered until the throttle lets that iteration in.
  held: List<Ready> = [],

  // Whether the latest step may have finished, stalled or started an iteration, or found a new
  // route. If it hasn't, the window needn't slide.
  pub readonly has_news: Bool = false,

  // Whether an iteration has more batches than `most_parts`, in a run that isn't watched.
  should_merge: Bool = false,
  parts: List<BatchId> = [],  // Scratch space for merging.
}

// Each loop variable that arrives by itself starts its own line of batches, and they only divide.
const most_parts = 3

// Dropping the batches that have fired moves the rest of the queue, which a narrow step shouldn't
// pay for each time. This many take only 2 KB, so the queue still stays in the fastest cache.
const most_fired_in_queue = 256

type Ready { frame: FrameId, batch: BatchId, firings: ProofOnly<List<Firing>> }

pub spec fn Batcher.is_valid(self, wiring: Wiring) -> Bool { @is_valid_but_for(wiring, -1, 0) }

pub spec fn Batcher.wiring(self) -> Wiring { @layout.wiring }

pub spec fn Batcher.is_watched(self) -> Bool { @layout.is_watched }

// What will fire in the next step.
pub spec fn Batcher.ready(self) -> [Firing] { @firings_before(@queue.size) }

pub spec fn Batcher.waiting_count(self, tag: Tag) -> Int { Int(@store.has(@layout, tag)) }

pub spec fn Batcher.held_count(self, tag: Tag) -> Int { sent_in(@layout.wiring, @held, tag) }

// How many tokens with a tag are live.
pub spec fn Batcher.count(self, tag: Tag) -> Int {
  @count_with(@store.frames, @queue[min(@first_ready, @queue.size)..], tag)
}

pub fn Batcher.is_holding(self) -> Bool { not @held.is_empty() }

pub spec fn Batcher.has_taken_over(self, matcher: Matcher) -> Bool {
  @is_valid(matcher.wiring)
    and identical(@window, matcher.window)
    and @token_count == matcher.store.size
    and not @is_holding()
    and every tag: Tag {
      @waiting_count(tag) == matcher.store.count(tag)
        and consumed_by(@ready(), tag) == consumed_by(matcher.ready, tag)
    }
}

// Takes over from a matcher whose throttle is holding nothing. There's no telling beforehand how
// well the iterations will pack, so it gives up as soon as it has taken more than `budget` bytes.
pub fn Batcher.taking_over(
  wiring: Wiring,
  take layout: Layout,
  matcher: Matcher,
  budget: Size,
) -> Batcher? {
  require not matcher.is_holding()
  proved require identical(matcher.wiring, wiring) and identical(layout.wiring, wiring)
  claim if result is some(batcher) {
    batcher.has_taken_over(matcher)
      and batcher.bytes() <= budget
      and batcher.is_watched() == old layout.is_watched
  }

  window = matcher.window
  store = try store_with(layout, window, matcher.store.tokens(), budget)
  var batcher = Batcher {
    window,
    token_count: matcher.store.size,
    catalog: Catalog(layout),
    layout,
    store,
  }

  runs = matcher.ready.chunks_by(firing => firing.iteration)
  for done, firings in runs {
    invariant batcher.is_valid(wiring) and identical(batcher.window, window)
    invariant batcher.bytes() <= budget
    invariant every tag: Tag {
      batcher.waiting_count(tag) == matcher.store.count(tag)
        and batcher.count(tag)
          == matcher.store.count(tag) + consumed_by(runs[..done].flat_map(run => run), tag)
    }

    batcher.load_ready(wiring, firings)
    if batcher.bytes() > budget { return none }
  }

  prove identical(runs.flat_map(run => run), matcher.ready)
  proof describes_ready(batcher, wiring)
  batcher
}

// The tokens are in order of iteration.
fn store_with(layout: Layout, window: Window, tokens: [Token], budget: Size) -> FrameStore? {
  proved require every token in tokens {
    may_wait(layout.wiring, token) and window.first <= token.iteration < window.end
  }

  proved require are_in_order(tokens)
  claim if result is some(filled) {
    filled.is_valid(layout)
      and filled.first == window.first
      and filled.end == window.end
      and has_just(layout, filled, tokens)
      and filled.bytes <= budget
  }

  var store = FrameStore(layout, window.first), at = 0
  for iteration in window.first..window.end {
    invariant store.is_valid(layout) and store.first == window.first and store.end == iteration
    invariant 0 <= at <= tokens.size and has_just(layout, store, tokens[..at])
    invariant at == tokens.size or tokens[at].iteration >= iteration

    id = store.frame_of(layout, iteration)
    while tokens.get(at) is some(token) and token.iteration == iteration {
      invariant store.is_valid(layout)
        and store.first == window.first
        and store.end == iteration + 1
      invariant is_in_use(store.frames, store.places, id)
        and store.frames[id].iteration == iteration
      invariant 0 <= at <= tokens.size and has_just(layout, store, tokens[..at])
      invariant at == tokens.size or tokens[at].iteration >= iteration

      spec before = store.frames
      prove every side: Side { not store.frames[id].has(layout, token.instruction, side) } by {
        spec tag = Tag { instruction: token.instruction, side, iteration }
        prove tokens[..at].count(one => tag.is_on(one)) == 0
        prove not store.has(layout, tag)
      }

      store.frames[id].put(layout, token)
      proof stays_placed(layout, before, store.frames, store.places, store.first, id)
      at += 1
    }

    store.rest(id)
    if store.bytes > budget { return none }
  }

  store
}

// The firings are all of one iteration.
fn Batcher.load_ready(edit self, wiring: Wiring, firings: [Firing]) {
  proved require @is_valid(wiring)
    and not @is_holding()
    and are_within(firings, @window.first, @window.end)
  proved require every firing in firings {
    is_right(wiring, firing) and firing.iteration == firings[0].iteration
  }

  claim @is_valid(wiring) and identical(@window, old @window)
  claim every tag: Tag {
    @waiting_count(tag) == (old self).waiting_count(tag)
      and @count(tag) == (old self).count(tag) + consumed_by(firings, tag)
  }

  iteration = firings[0].iteration
  ready = firings.map(firing => u32(firing.instruction))
  spec instructions = ready
  id = @store.frame_of(@layout, iteration)
  batches = @catalog.batches_of(wiring, @layout, ready)
  proof stays_valid(wiring, old self, self, -1, 0)
  proof has_none_in_transit(@context(), @store.frames, @queue[@first_ready..], @held, -1, id)

  spec found = self
  edit frame = @store.frames[id]
  frame.load(@layout, firings)
  enqueue(edit @queue, id, batches, iteration, proof_only(@catalog))
  frame.batch_count += batches.size
  proof share_operands(@layout, @catalog.lists, batches, instructions, frame)
  proof adds_batches(wiring, found, self, id, batches, 0, 0)
  proof consumes_own_operands(@layout, instructions, iteration)
  prove identical(firings, firings_of(@layout, instructions, iteration))
}

pub fn Batcher.to_matcher(self, wiring: Wiring) -> Matcher {
  proved require @is_valid(wiring)
  claim identical(result.wiring, wiring)
    and identical(result.window, @window)
    and identical(result.ready, @ready())
  claim result.store.size == @token_count and (@is_holding() or not result.is_holding())
  claim every tag: Tag {
    result.store.count(tag) == @waiting_count(tag) and result.held_count(tag) == @held_count(tag)
  }

  proof describes_ready(self, wiring)
  Matcher.resumed(wiring, @window, @tokens(), @list_ready(), @list_held(wiring))
}

fn Batcher.list_held(self, wiring: Wiring) -> List<(Destination, F64)> {
  proved require @is_valid(wiring)
  claim are_held(wiring, result, @window.end) and (@is_holding() or result.is_empty())
  claim every tag: Tag { count_held(result, @window.end, tag) == @held_count(tag) }

  proof keeps_frames_busy(@context(), @store.frames, @queue[@first_ready..], @held, -1, 0)
  var held = List<(Destination, F64)>()
  for done, sent in @held {
    invariant every tag: Tag {
      count_held(held, @window.end, tag) == sent_in(wiring, @held[..done], tag)
    }

    list_results(
      wiring,
      @layout,
      @catalog.batches[sent.batch].members,
      @store.frames[sent.frame],
      edit held,
      proof_only(@catalog.lists[sent.batch]),
    )
  }

  held
}

// Adds the tokens that a batch of `next` instructions has carried to a frame.
fn list_results(
  wiring: Wiring,
  layout: Layout,
  members: [Member],
  frame: Frame,
  edit held: List<(Destination, F64)>,
  instructions: ProofOnly<List<u32>>,
) {
  proved require identical(layout.wiring, wiring) and are_held(wiring, held, frame.iteration)
  proved require has_members(layout, instructions, members, false)
    or has_members(layout, instructions, members, true)
  proved require has_results(layout, instructions, frame.values, frame.iteration)
  claim are_held(wiring, held, frame.iteration)
  claim every tag: Tag {
    count_to(held, tag)
      == count_to(old held, tag) + arrivals(layout, instructions, frame.values, tag)
  }

  for done, member in members {
    invariant every tag: Tag {
      count_to(held, tag)
        == count_to(old held, tag) + arrivals(layout, instructions[..done], frame.values, tag)
    }

    :next(wire) = wiring.actions[member.instruction] else panic("only a next is held")
    value = frame.values[layout.cells[member.instruction].result]
    destinations = wiring.destinations_of(wire)
    prove every destination in destinations {
      is_due(wiring, destination, frame.iteration, value)
    } by {
      spec tag = Tag { instruction: destination.instruction, side: destination.side, iteration: 0 }
      prove feeds(layout, instructions[done], frame.values, tag)
      prove arrivals(layout, instructions, frame.values, tag) > 0
    }

    spec before = held
    for listed, destination in destinations {
      invariant every tag: Tag {
        count_to(held, tag) == count_to(before, tag) + count_for(destinations[..listed], tag)
      }

      held.push((destination, value))
    }
  }
}

// About how much memory the store and the catalog take.
pub fn Batcher.bytes(self) -> Size { @store.bytes + @catalog.bytes }

pub fn Batcher.most_routes(self) -> Size { @catalog.most_routes }

pub fn Batcher.has_ready(self) -> Bool { @first_ready < @queue.size }

// Returns the waiting tokens, in order of iteration and then of instruction.
pub fn Batcher.tokens(self) -> List<Token> {
  proved require @is_valid(@wiring())
  claim result.size == @token_count
  claim every token in result {
    may_wait(@wiring(), token) and @window.first <= token.iteration < @window.end
  }

  claim every tag: Tag {
    result.count(token => tag.is_on(token)) == @waiting_count(tag)
  }

  proof totals_start_and_end(@store, @layout)
  var tokens = List<Token>(), buffer = TokenBuffer()
  tokens.reserve(@token_count)
  for iteration in @window.first..@window.end {
    invariant tokens.size == @store.total_before(iteration)

    invariant every tag: Tag {
      tokens.count(token => tag.is_on(token))
        == if tag.iteration < iteration { @waiting_count(tag) } else { 0 }
    }

    if tokens.size == @token_count {
      proof are_all_before(@store, @layout, iteration)
      break
    }

    proof totals_add_up(@store, @layout, iteration)
    if @store.is_empty_in(iteration) { continue }
    @store.list_tokens(@layout, iteration, edit buffer)
    for token in buffer.tokens { tokens.push(token) }
  }

  proof waits_within_window(self, @wiring())
  tokens
}

fn Batcher.list_ready(self) -> List<Firing> {
  proved require @is_valid(@wiring())
  claim identical(result, @ready())

  var firings = List<Firing>()
  for at in @first_ready..@queue.size {
    invariant identical(firings, @firings_before(at))

    ready = @queue[at]
    list_firings(
      @catalog.batches[ready.batch].members,
      @store.frames[ready.frame],
      edit firings,
      proof_only(@layout),
      proof_only(@catalog.lists[ready.batch]),
    )
  }

  firings
}

fn list_firings(
  members: [Member],
  frame: Frame,
  edit firings: List<Firing>,
  layout: ProofOnly<Layout>,
  instructions: ProofOnly<List<u32>>,
) {
  proved require has_members(layout, instructions, members, false)
    or has_members(layout, instructions, members, true)
  proved require has_operands(layout, instructions, frame.values, frame.iteration)
  claim identical(firings, old firings + firings_of(layout, instructions, frame.iteration))

  firings.reserve(members.size)
  for member in members { firings.push(firing_of(member, frame)) }
}

inline fn firing_of(member: Member, frame: Frame) -> Firing {
  Firing {
    instruction: member.instruction,
    iteration: frame.iteration,
    left: frame.values[member.left],
    right: frame.values[member.right],
  }
}

// Fires everything that's ready, and returns how many instructions that was. A full step adds
// them to `fired`.
pub inline fn Batcher.fire(
  edit self,
  wiring: Wiring,
  detail: Detail,
  edit fired: List<Firing>,
  edit emitted: List<Emission>,
) -> Size {
  spec ready = (old self).ready()
  proved require @is_valid(wiring) and detail.suits(@is_watched())
  claim @is_valid(wiring) and identical(@window, old @window)
  claim result == ready.size
    and identical(fired, if detail == :full { old fired + ready } else { old fired })
  claim identical(emitted, old emitted + emissions_of(wiring, ready))
  claim every tag: Tag {
    if takes_token(wiring, tag) {
      @count(tag) == (old self).count(tag) - consumed_by(ready, tag) + sent_by(wiring, ready, tag)
    }
  }

  // A step with no news has left no iteration idle, and started none.
  claim if not @has_news {
    @is_holding() == (old self).is_holding() and every firing in ready {
      any later in @ready() { later.iteration == firing.iteration }
    }
  }

  if @first_ready >= most_fired_in_queue {
    @queue.remove_range(0, @first_ready)
    @first_ready = 0
  }

  count = @fire_queue(wiring, detail, edit fired, edit emitted)
  proof if not @has_news { stays_busy(wiring, old self, self) }
  count
}

inline fn Batcher.fire_queue(
  edit self,
  wiring: Wiring,
  detail: Detail,
  edit fired: List<Firing>,
  edit emitted: List<Emission>,
) -> Size {
  proved require @is_valid(wiring) and detail.suits(@is_watched())
  claim @has_fired(wiring, old self, old @queue.size)
    and @first_ready == old @queue.size
    and result == (old self).ready().size
  claim identical(fired, if detail == :full { old fired + (old self).ready() } else { old fired })
  claim identical(emitted, old emitted + emissions_of(wiring, (old self).ready()))

  end = @queue.size

  // Each batch counts as one until it has fired, so the links needn't be counted.
  var count = end - @first_ready
  loop {
    invariant count == (old self).firings_before(@first_ready).size + end - @first_ready
    invariant identical(
      fired,
      if detail == :full { old fired + (old self).firings_before(@first_ready) } else { old fired },
    )
    invariant identical(
      emitted,
      old emitted + emissions_of(wiring, (old self).firings_before(@first_ready)),
    )

    spec before_links = self
    @fire_links(proof_only(wiring), end, detail, edit fired)
    proof fires_on(wiring, old self, before_links, self)
    if @first_ready == end { return count }

    spec before_batch = self
    count += @fire_first(wiring, detail, edit fired, edit emitted) - 1
    proof fires_on(wiring, old self, before_batch, self)
    if @first_ready == end { return count }
  }
}

// Fires batches as far as `end`, or the first that isn't a link or whose route doesn't fit.
inline fn Batcher.fire_links(
  edit self,
  wiring: ProofOnly<Wiring>,
  end: Size,
  detail: Detail,
  edit fired: List<Firing>,
) {
  proved require @is_valid(wiring) and @first_ready <= end <= @queue.size
  proved require detail.suits(@is_watched())
  claim @first_ready <= end
    and @has_fired(wiring, old self, @first_ready)
    and (old self).firings_before(@first_ready).size == @first_ready - old @first_ready
  claim identical(
    fired,
    if detail == :full { old fired + (old self).firings_before(@first_ready) } else { old fired },
  )
  claim emissions_of(wiring, (old self).firings_before(@first_ready)).size == 0

  before: ProofOnly<Batcher> = proof_only(self)
  (stop, added_tokens) = fire_links(
    @catalog.links,
    edit @store.frames,
    edit @queue,
    @first_ready,
    end,
    detail,
    edit fired,
    before,
  )
  @token_count += added_tokens
  @first_ready = stop
}

// Returns where it stopped, and how many tokens it added to the store.
inline fn fire_links(
  links: [Link],
  edit frames: [Frame],
  edit queue: List<Ready>,
  start: Size,
  end: Size,
  detail: Detail,
  edit fired: List<Firing>,
  before: ProofOnly<Batcher>,
) -> (Size, Int) {
  proved require before.is_valid(before.layout.wiring)
    and start == before.first_ready
    and start <= end <= queue.size
  proved require identical(links, before.catalog.links)
    and identical(frames, before.store.frames)
    and identical(queue, before.queue)
    and detail.suits(before.is_watched())
  claim result.0 <= end and before.has_linked(frames, queue, result.0, result.1)
  claim identical(
    fired,
    if detail == :full { old fired + before.firings_before(result.0) } else { old fired },
  )

  var added_tokens = 0
  for at in start..end {
    invariant before.has_linked(frames, queue, at, added_tokens)
    invariant identical(
      fired,
      if detail == :full { old fired + before.firings_before(at) } else { old fired },
    )

    spec (frames_before, queue_before) = (frames, queue)
    proof takes_first(before.context(), frames, queue[at..], before.held, -1, 0)
    ready = queue[at]
    link = links[ready.batch]
    edit frame = frames[ready.frame]
    if not link.fits(frame) { return (at, added_tokens) }

    proof links_fire_one(before.catalog, ready.batch, frame)
    proof one_more(before.queue, start, at)
    firing = firing_of(link.member, frame)
    link.fire(edit frame, detail, proof_only(before.catalog), proof_only(ready.batch))
    if detail == :full { fired.push(firing) }
    queue.push(Ready {
      frame: ready.frame,
      batch: link.made_ready,
      firings: proof_only(
        firings_of(before.layout, before.catalog.lists[link.made_ready], frame.iteration)
      ),
    })

    proof links_one_more(
      before,
      frames_before,
      queue_before,
      frames,
      queue[queue.size - 1],
      at,
      added_tokens,
      link.added_tokens,
    )
    added_tokens += link.added_tokens
  }

  (end, added_tokens)
}

// Fires the first batch that's ready, and returns how many instructions it has.
inline fn Batcher.fire_first(
  edit self,
  wiring: Wiring,
  detail: Detail,
  edit fired: List<Firing>,
  edit emitted: List<Emission>,
) -> Size {
  proved require @is_valid(wiring) and @first_ready < @queue.size
  claim @first_ready == old @first_ready + 1
    and @has_fired(wiring, old self, @first_ready)
    and result == (old self).firings_before(@first_ready).size
  claim identical(
    fired,
    if detail == :full { old fired + (old self).firings_before(@first_ready) } else { old fired },
  )
  claim identical(
    emitted,
    old emitted + emissions_of(wiring, (old self).firings_before(@first_ready)),
  )

  proof takes_first(@context(), @store.frames, @queue[@first_ready..], @held, -1, 0)
  ready = @queue[@first_ready]
  @first_ready += 1
  prove identical((old self).firings_before(@first_ready), ready.firings)
  if detail == :full {
    list_firings(
      @catalog.batches[ready.batch].members,
      @store.frames[ready.frame],
      edit fired,
      proof_only(@layout),
      proof_only(@catalog.lists[ready.batch]),
    )
  }

  @fire_batch(wiring, ready, edit emitted)
}

simd fn Batcher.fire_batch(
  edit self,
  wiring: Wiring,
  ready: Ready,
  edit emitted: List<Emission>,
) -> Size {
  proved require @is_valid_but_for(wiring, ready.frame, 1)
    and @context().is_ready(@store.frames, ready)
  claim @is_valid(wiring) and @follows(old self) and @has_gained(old self, [], ready.firings)
  claim result == ready.firings.size
    and identical(emitted, old emitted + emissions_of(wiring, ready.firings))
  claim @has_news or @is_quiet_since(old self)

  batch = @catalog.batches[ready.batch]
  count = batch.members.size
  if batch.is_next {
    prove every firing in ready.firings { emission_of(wiring, firing) is none }
    @send_to_next(wiring, ready)
    return count
  }

  batch.compute(
    edit @store.frames[ready.frame],
    edit emitted,
    proof_only(@layout),
    proof_only(@catalog.lists[ready.batch]),
  )
  @deliver(wiring, ready, proof_only(1))
  count
}

simd fn Batcher.send_to_next(edit self, wiring: Wiring, ready: Ready) {
  proved require @is_valid_but_for(wiring, ready.frame, 1)
    and @context().is_ready(@store.frames, ready)
  proved require @catalog.batches[ready.batch].is_next
  claim @is_valid(wiring)
    and @follows(old self)
    and @has_gained(old self, [], ready.firings)
    and @has_news

  if @catalog.batches[ready.batch].has_destinations {
    sent = @carry(proof_only(wiring), ready)
    if @store.frames[sent.frame].iteration < @window.end {
      @deliver(wiring, sent, proof_only(1))
    } else {
      proof holds_one(@context(), @store.frames, @queue[@first_ready..], @held, sent)
      @held.push(sent)
    }
  } else {
    proof sends_nothing(
      @layout,
      @catalog.batches[ready.batch],
      @catalog.lists[ready.batch],
      @store.frames[ready.frame].iteration,
    )
    @store.frames[ready.frame].batch_count -= 1
    proof changes_frame(wiring, old self, self, ready.frame, 1, 0)
  }

  prove @is_valid(wiring) and @follows(old self) and @has_gained(old self, [], ready.firings)
  @rest(ready.frame, proof_only(wiring), proof_only(-1), proof_only(0))
}

// Moves a batch of `next` instructions, and its values, to the following iteration's frame.
inline fn Batcher.carry(edit self, wiring: ProofOnly<Wiring>, ready: Ready) -> Ready {
  proved require @is_valid_but_for(wiring, ready.frame, 1)
    and @context().is_ready(@store.frames, ready)
  proved require @catalog.batches[ready.batch].is_next
  claim result.batch == ready.batch and identical(result.firings, ready.firings)
  claim @store.is_valid(@layout)
    and @store.total() == @token_count
    and every tag: Tag { @store.has(@layout, tag) == (old @store).has(@layout, tag) }
  claim @context().fits(@store.frames, @queue[@first_ready..], @held, result.frame, 1)
  claim @store.first == old @store.first
    and @store.frames.get(result.frame) is some(frame)
    and frame.iteration <= @window.end
    and @store.end == max(old @store.end, frame.iteration + 1)
    and (frame.iteration < @window.end or frame.token_count == 0)
    and is_carried(
      @layout,
      @catalog.lists[ready.batch],
      ready.firings,
      frame.values,
      frame.iteration,
    )

  spec (context, queue) = (@context(), @queue[@first_ready..])
  id = @store.frame_of(@layout, @store.frames[ready.frame].iteration + 1)
  spec found = @store.frames
  proof is_undisturbed(context, context, old @store.frames, found, queue, @held, ready.frame, 1)
  proof keeps_frames_busy(context, found, queue, @held, ready.frame, 1)
  prove found[id].iteration < @window.end or found[id].token_count == 0 by {
    prove @held.size == 0
      or context.is_held(found, @held[0]) and is_in_use(found, @store.places, @held[0].frame)
  }

  @store.frames[ready.frame].batch_count -= 1
  spec left = @store.frames
  proof edits_frame(context, found, left, queue, [], @held, ready.frame, 1, 0)
  proof has_none_in_transit(context, left, queue, @held, ready.frame, id)

  instructions: ProofOnly<List<u32>> = proof_only(@catalog.lists[ready.batch])
  @store.frames.edit_two(ready.frame, id, (from, to) => {
    @catalog.batches[ready.batch].carry(from, edit to, @catalog.layout, instructions)
    to.batch_count += 1
  })

  proof edits_frame(context, left, @store.frames, queue, [], @held, id, 0, 1)
  proof stays_placed(@layout, left, @store.frames, @store.places, @store.first, id)
  Ready { ..ready, frame: id }
}

// Notes that a frame may have gone idle.
inline fn Batcher.rest(
  edit self,
  id: FrameId,
  wiring: ProofOnly<Wiring>,
  busy: ProofOnly<Int>,
  in_transit: ProofOnly<Int>,
) {
  proved require @is_valid_but_for(wiring, busy, in_transit)
    and (busy < @store.frames.size or in_transit == 0)
  claim @is_valid_but_for(wiring, busy, in_transit)
    and (old @store).is_kept_in(@layout, @store)
    and @has_news

  @store.rest(id)
  @has_news = true
}

// Delivers the tokens of a batch that has fired, whose values are in the frame that they go to.
inline fn Batcher.deliver(edit self, wiring: Wiring, fired: Ready, in_transit: ProofOnly<Int>) {
  proved require in_transit >= 1
    and @is_valid_but_for(wiring, fired.frame, in_transit)
    and @can_deliver(fired)
  claim @is_valid_but_for(wiring, fired.frame, in_transit - 1)
    and @follows(old self)
    and @has_gained(old self, [], fired.firings)
  claim identical(@held, old @held) and (@has_news or @is_quiet_since(old self))
  claim in_transit == 1 or @has_same_values(old self, fired.frame)

  loop {
    invariant @is_valid_but_for(wiring, fired.frame, in_transit)
      and (old @catalog).grows_into(@catalog)
    invariant identical(@store, old @store)
      and identical(@queue, old @queue)
      and @token_count == old @token_count

    if @take_route(proof_only(wiring), fired, in_transit) { break }

    spec before = self
    @catalog.change_route(wiring, @layout, fired.batch, @store.frames[fired.frame])
    @has_news = true
    proof stays_valid(wiring, before, self, fired.frame, in_transit)
  }

  proof keeps_frames_busy(
    @context(),
    @store.frames,
    @queue[@first_ready..],
    @held,
    fired.frame,
    in_transit - 1,
  )
  batch_count = @store.frames[fired.frame].batch_count
  if batch_count == 0 {
    @rest(fired.frame, proof_only(wiring), proof_only(fired.frame), proof_only(in_transit - 1))
  } else if batch_count > most_parts and not @layout.is_watched {
    @should_merge = true
    @has_news = true
  }
}

// Delivers them by the batch's latest route, unless that doesn't fit.
inline fn Batcher.take_route(
  edit self,
  wiring: ProofOnly<Wiring>,
  fired: Ready,
  in_transit: ProofOnly<Int>,
) -> Bool {
  proved require in_transit >= 1
    and @is_valid_but_for(wiring, fired.frame, in_transit)
    and @can_deliver(fired)
  claim if not result { identical(self, old self) }
  claim if result {
    @is_valid_but_for(wiring, fired.frame, in_transit - 1)
      and @follows(old self)
      and @has_gained(old self, [], fired.firings)
      and is_edit_of(@layout, old @store.frames, @store.frames, fired.frame)
      and @has_same_values(old self, fired.frame)
  }

  edit frame = @store.frames[fired.frame]
  route = @catalog.batches[fired.batch].route else return false
  if not route.fits(frame) { return false }

  route.deliver(edit frame, proof_only(@layout), proof_only(@catalog.lists[fired.batch]))
  @token_count += route.added_tokens
  enqueue(edit @queue, fired.frame, route.made_ready, frame.iteration, proof_only(@catalog))
  frame.batch_count += route.made_ready.size - 1
  proof share_operands(@layout, @catalog.lists, route.made_ready, route.outcome.ready, frame)
  proof adds_batches(
    wiring,
    old self,
    self,
    fired.frame,
    route.made_ready,
    in_transit,
    in_transit - 1,
  )
  true
}

inline fn enqueue(
  edit queue: List<Ready>,
  frame: FrameId,
  batches: [BatchId],
  iteration: Size,
  catalog: ProofOnly<Catalog>,
) {
  claim (old queue).is_prefix_of(queue)
    and are_entries(catalog, queue[old queue.size..], frame, iteration, batches)

  for batch in batches {
    queue.push(Ready {
      frame,
      batch,
      firings: proof_only(firings_of(catalog.layout, catalog.lists.get(batch) else [], iteration)),
    })
  }
}

// Merges the ready batches of each iteration that has too many.
fn Batcher.merge_batches(edit self, wiring: Wiring) {
  proved require @is_valid(wiring)
  claim @is_valid(wiring) and @has_gained(old self, [], []) and identical(@window, old @window)

  @should_merge = false
  @queue.remove_range(0, @first_ready)
  @first_ready = 0
  @queue.sort_by_int(ready => ready.frame)
  proof reorders(@context(), @store.frames, (old @queue)[old @first_ready..], @queue, @held)
  end = @queue.size
  while @first_ready < end { @merge_first(wiring, end) }
}

// Moves the first frame's batches to the back of the queue, and merges them if there are too many.
inline fn Batcher.merge_first(edit self, wiring: Wiring, end: Size) {
  proved require @is_valid(wiring) and @first_ready < end <= @queue.size
  claim @is_valid(wiring)
    and @has_gained(old self, [], [])
    and end <= @queue.size
    and identical(@window, old @window)

  id = @queue[@first_ready].frame
  proof takes_first(@context(), @store.frames, @queue[@first_ready..], @held, -1, 0)
  spec frame = @store.frames[id]
  @parts.clear()
  while @first_ready < end and @queue[@first_ready].frame == id {
    invariant @first_ready <= end
      and @context().fits(@store.frames, @queue[@first_ready..], @held, id, @parts.size)
    invariant every part in @parts {
      part < @catalog.lists.size
        and has_operands(@layout, @catalog.lists[part], frame.values, frame.iteration)
    }

    invariant every tag: Tag {
      consumed_in(@queue[old @first_ready..], tag)
        == consumed_in(@queue[@first_ready..], tag)
          + if tag.iteration == frame.iteration {
            times_listed(@catalog.lists, @parts, tag.instruction)
          } else {
            0
          }
    }

    proof takes_first(@context(), @store.frames, @queue[@first_ready..], @held, id, @parts.size)
    proof consumes_own_operands(
      @layout,
      @catalog.lists[@queue[@first_ready].batch],
      frame.iteration,
    )
    @parts.push(@queue[@first_ready].batch)
    @first_ready += 1
  }

  spec taken = self
  count_before = @parts.size
  if count_before > most_parts {
    @catalog.merge(wiring, @layout, edit @parts)
    proof merges_operands(@layout, taken.catalog.lists, @catalog.lists, taken.parts, @parts, frame)
    proof stays_valid(wiring, taken, self, id, count_before)
  }

  spec merged = self
  enqueue(edit @queue, id, @parts, @store.frames[id].iteration, proof_only(@catalog))
  @store.frames[id].batch_count += @parts.size - count_before
  proof adds_batches(wiring, merged, self, id, @parts, count_before, 0)
}

// Retires the iterations that have finished, and then starts the next one if there's room.
pub simd fn Batcher.slide_window(edit self, wiring: Wiring) {
  proved require @is_valid(wiring)
  claim @is_valid(wiring) and @window.limit == old @window.limit
  claim not @is_holding() or @window.is_full()
  claim every tag: Tag {
    if takes_token(wiring, tag) { @count(tag) == (old self).count(tag) }
  }

  @has_news = false
  @store.end_step()
  if @should_merge { @merge_batches(wiring) }
  while @window.in_flight() > 0 and @retire_oldest(proof_only(wiring)) {
    invariant @is_valid(wiring)
      and @has_gained(old self, [], [])
      and @window.limit == old @window.limit
  }

  if @is_holding() and not @window.is_full() { @admit_held(wiring) }
}

inline fn Batcher.retire_oldest(edit self, wiring: ProofOnly<Wiring>) -> Bool {
  proved require @is_valid(wiring) and @window.in_flight() > 0
  claim @is_valid(wiring) and @has_gained(old self, [], []) and @window.limit == old @window.limit

  is_retired = @store.retire_oldest()
  if is_retired { @window.retire_oldest() }
  is_retired
}

inline fn Batcher.admit_held(edit self, wiring: Wiring) {
  proved require @is_valid(wiring) and @is_holding() and not @window.is_full()
  claim @is_valid(wiring)
    and @has_gained(old self, [], [])
    and @window.limit == old @window.limit
    and not @is_holding()

  var held = @held.take()
  @window.admit_next()
  spec (admitted, id) = (self, held[0].frame)
  proof admits(wiring, old self, self)
  for done, fired in held {
    invariant @is_valid_but_for(wiring, id, held.size - done)
      and @follows(admitted)
      and not @is_holding()
    invariant every tag: Tag {
      if takes_token(wiring, tag) {
        @count(tag) == admitted.count(tag) + sent_in(wiring, held[..done], tag)
      }
    }

    @deliver(wiring, fired, proof_only(held.size - done))
  }

  proof has_none_in_transit(@context(), @store.frames, @queue[@first_ready..], @held, id, -1)

  // This keeps the list's memory for the next iteration.
  held.clear()
  @held = held
}

// If the oldest iteration has nothing ready, returns its tokens, whose partners can never arrive.
pub fn Batcher.stuck_tokens(self) -> List<Token>? {
  proved require @is_valid(@wiring())
  claim (result is none)
    == (@window.in_flight() == 0 or any firing in @ready() { firing.iteration == @window.first })

  claim if result is some(tokens) {
    every tag: Tag {
      tokens.count(token => tag.is_on(token))
        == if tag.iteration == @window.first { @waiting_count(tag) } else { 0 }
    }
  }

  proof describes_ready(self, @wiring())
  if @window.in_flight() == 0 or @store.is_oldest_busy() { return none }
  @store.tokens_in(@layout, @window.first)
}
