// How a Batcher's queue and frames stay in step.

part of batchers

// Whether the batcher is sound, while `in_transit` batches that are in neither list need one frame.
spec fn Batcher.is_valid_but_for(self, wiring: Wiring, id: Int, in_transit: Int) -> Bool {
  @catalog.is_for(wiring, @layout)
    and @store.is_valid(@layout)
    and @token_count == @store.total()
    and @store.first == @window.first
    and @store.end == @window.end + Int(@is_holding())
    and @first_ready <= @queue.size
    and @context().fits(@store.frames, @queue[@first_ready..], @held, id, in_transit)
}

// What stays the same while frames are edited.
pub spec data Context { layout: Layout, lists: List<List<u32>>, end: Int }

spec fn Batcher.context(self) -> Context {
  Context { layout: @layout, lists: @catalog.lists, end: @window.end }
}

// Whether the frames have the values that these batches need, and count the batches that need them.
spec fn Context.fits(
  self,
  frames: [Frame],
  ready: [Ready],
  held: [Ready],
  id: Int,
  in_transit: Int,
) -> Bool {
  opaque

  (every one in ready { @is_ready(frames, one) })
    and (every one in held { @is_held(frames, one) })
    and in_transit >= 0
    and every at, frame in frames {
      frame.batch_count
        == users(ready, at) + users(held, at) + if at == id { in_transit } else { 0 }
    }
}

spec fn users(batches: [Ready], id: Int) -> Int { batches.count(one => one.frame == id) }

spec fn Context.is_ready(self, frames: [Frame], one: Ready) -> Bool {
  frames.get(one.frame) is some(frame)
    and frame.iteration < @end
    and @lists.get(one.batch) is some(instructions)
    and identical(one.firings, firings_of(@layout, instructions, frame.iteration))
    and has_operands(@layout, instructions, frame.values, frame.iteration)
}

spec fn Context.is_held(self, frames: [Frame], one: Ready) -> Bool {
  frames.get(one.frame) is some(frame)
    and frame.iteration == @end
    and frame.token_count == 0
    and @lists.get(one.batch) is some(instructions)
    and is_carried(@layout, instructions, one.firings, frame.values, frame.iteration)
}

// Whether a batch of `next` instructions has fired, and these values have its results.
spec fn is_carried(
  layout: Layout,
  instructions: [u32],
  firings: [Firing],
  values: [F64],
  iteration: Int,
) -> Bool {
  opaque

  (every instruction in instructions { layout.wiring.actions.get(instruction) is some(:next(_)) })
    and have_fired(layout, instructions, firings, values, iteration)
}

proof fn stays_carried(
  layout: Layout,
  instructions: [u32],
  firings: [Firing],
  iteration: Size,
  before: [F64],
  after: [F64],
) {
  about is_carried(layout, instructions, firings, before, iteration),
    keeps_values(layout, iteration, before, after)

  require is_carried(layout, instructions, firings, before, iteration)
    and keeps_values(layout, iteration, before, after)

  claim is_carried(layout, instructions, firings, after, iteration)

  stay_fired(layout, instructions, firings, iteration, before, after)
}

spec fn firings_in(batches: [Ready]) -> [Firing] { batches.flat_map(one => one.firings) }

spec fn consumed_in(batches: [Ready], tag: Tag) -> Int {
  batches.sum(one => consumed_by(one.firings, tag))
}

spec fn sent_in(wiring: Wiring, batches: [Ready], tag: Tag) -> Int {
  batches.sum(one => sent_by(wiring, one.firings, tag))
}

proof fn flattens(wiring: Wiring, batches: [Ready]) {
  claim every tag: Tag {
    consumed_by(firings_in(batches), tag) == consumed_in(batches, tag)
      and sent_by(wiring, firings_in(batches), tag) == sent_in(wiring, batches, tag)
  }
}

proof fn one_more(batches: [Ready], start: Int, at: Int) {
  require 0 <= start <= at < batches.size
  claim identical(
    firings_in(batches[start..at + 1]),
    firings_in(batches[start..at]) + batches[at].firings,
  )
}

// Every batch's frame counts it.
proof fn keeps_frames_busy(
  context: Context,
  frames: [Frame],
  ready: [Ready],
  held: [Ready],
  id: Int,
  in_transit: Int,
) {
  require context.fits(frames, ready, held, id, in_transit)
  claim every one in ready {
    context.is_ready(frames, one) and frames[one.frame].batch_count > 0
  }

  claim every one in held {
    context.is_held(frames, one) and frames[one.frame].batch_count > 0
  }

  claim every at, frame in frames {
    frame.batch_count >= if at == id { in_transit } else { 0 }
  }
}

proof fn takes_first(
  context: Context,
  frames: [Frame],
  ready: [Ready],
  held: [Ready],
  id: Int,
  in_transit: Int,
) {
  require context.fits(frames, ready, held, id, in_transit) and ready.size > 0
  require in_transit == 0 or id == ready[0].frame
  claim context.fits(frames, ready[1..], held, ready[0].frame, in_transit + 1)
  claim context.is_ready(frames, ready[0]) and frames[ready[0].frame].batch_count > 0
  claim every tag: Tag {
    consumed_in(ready, tag) == consumed_by(ready[0].firings, tag) + consumed_in(ready[1..], tag)
  }
}

proof fn has_none_in_transit(
  context: Context,
  frames: [Frame],
  ready: [Ready],
  held: [Ready],
  id: Int,
  other: Int,
) {
  require context.fits(frames, ready, held, id, 0)
  claim context.fits(frames, ready, held, other, 0)
}

// One frame has been edited, and some more of its batches are ready.
proof fn edits_frame(
  context: Context,
  before: [Frame],
  after: [Frame],
  ready: [Ready],
  added: [Ready],
  held: [Ready],
  id: Int,
  was_in_transit: Int,
  in_transit: Int,
) {
  require context.fits(before, ready, held, id, was_in_transit) and in_transit >= 0
  require is_edit_of(context.layout, before, after, id)
  require before[id].iteration < context.end or after[id].token_count == before[id].token_count
  require after[id].batch_count - before[id].batch_count == added.size + in_transit - was_in_transit
  require every one in added { one.frame == id and context.is_ready(after, one) }
  claim context.fits(after, ready + added, held, id, in_transit)
}

spec fn is_edit_of(layout: Layout, before: [Frame], after: [Frame], id: Int) -> Bool {
  0 <= id < before.size
    and after.size == before.size
    and identical(after, before.with_item_at(id, after[id]))
    and after[id].is_valid(layout)
    and after[id].iteration == before[id].iteration
    and (identical(after[id].values, before[id].values)
      or keeps_values(layout, before[id].iteration, before[id].values, after[id].values))
}

// An edit to a frame that's in use only concerns its own iteration.
proof fn stays_placed(
  layout: Layout,
  before: [Frame],
  after: [Frame],
  places: [Place],
  first: Int,
  id: Int,
) {
  require are_placed(layout, before, places, first)
    and is_edit_of(layout, before, after, id)
    and is_in_use(before, places, id)
  claim are_placed(layout, after, places, first)
  claim every tag: Tag {
    if tag.iteration == before[id].iteration {
      has_token(layout, before, places, tag) == before[id].has(layout, tag.instruction, tag.side)
        and has_token(layout, after, places, tag)
          == after[id].has(layout, tag.instruction, tag.side)
    } else {
      has_token(layout, after, places, tag) == has_token(layout, before, places, tag)
    }
  }
}

// The store has changed in ways that no batch can see, or the catalog has grown.
proof fn is_undisturbed(
  was: Context,
  now: Context,
  before: [Frame],
  after: [Frame],
  ready: [Ready],
  held: [Ready],
  id: Int,
  in_transit: Int,
) {
  require was.fits(before, ready, held, id, in_transit)
    and are_undisturbed(before, after)
    and (id < before.size or in_transit == 0)
  require identical(now.layout, was.layout) and was.lists.is_prefix_of(now.lists)
  require now.end == was.end or (now.end > was.end and held.size == 0)
  claim now.fits(after, ready, held, id, in_transit)

  keeps_frames_busy(was, before, ready, held, id, in_transit)
}

// Whether a later batcher is as sound as this one, and has only had its store rearranged.
proof fn stays_valid(wiring: Wiring, before: Batcher, after: Batcher, id: Int, in_transit: Int) {
  require before.is_valid_but_for(wiring, id, in_transit)
    and (id < before.store.frames.size or in_transit == 0)
  require after.store.is_valid(before.layout)
    and before.store.is_kept_in(before.layout, after.store)
  require after.store.first == after.window.first
    and after.store.end == before.store.end
    and after.window.end == before.window.end
  require before.catalog.grows_into(after.catalog) and identical(after.layout, before.layout)
  require identical(after.queue, before.queue) and identical(after.held, before.held)
  require after.first_ready == before.first_ready and after.token_count == before.token_count
  claim after.is_valid_but_for(wiring, id, in_transit)

  is_undisturbed(
    before.context(),
    after.context(),
    before.store.frames,
    after.store.frames,
    before.queue[before.first_ready..],
    before.held,
    id,
    in_transit,
  )
}

// Whether `added` has these batches, as they're ready in one frame.
spec fn are_entries(
  catalog: Catalog,
  added: [Ready],
  id: Int,
  iteration: Size,
  ids: [BatchId],
) -> Bool {
  added.size == ids.size and every i, one in added {
    one.frame == id
      and one.batch == ids[i]
      and identical(
        one.firings,
        firings_of(catalog.layout, catalog.lists.get(one.batch) else [], iteration),
      )
  }
}

proof fn counts_entries(
  catalog: Catalog,
  added: [Ready],
  id: Int,
  iteration: Size,
  ids: [BatchId],
) {
  require are_entries(catalog, added, id, iteration, ids)
  claim every tag: Tag {
    consumed_in(added, tag)
      == if tag.iteration == iteration {
        times_listed(catalog.lists, ids, tag.instruction)
      } else {
        0
      }
  }

  if ids.size > 0 {
    counts_entries(catalog, added[..ids.size - 1], id, iteration, ids[..ids.size - 1])
    consumes_own_operands(catalog.layout, catalog.lists.get(ids[ids.size - 1]) else [], iteration)
  }
}

// Whether each iteration that had a batch still has one.
spec fn stay_busy(before: [Frame], after: [Frame]) -> Bool {
  after.size == before.size and every id, frame in before {
    after[id].iteration == frame.iteration and (frame.batch_count <= 0 or after[id].batch_count > 0)
  }
}

// Whether nothing has happened since `before` that the window would have to slide for.
spec fn Batcher.is_quiet_since(self, before: Batcher) -> Bool {
  not before.has_news
    and identical(@held, before.held)
    and stay_busy(before.store.frames, @store.frames)
}

// How many live tokens have a tag, if the frames and the ready batches are these.
spec fn Batcher.count_with(self, frames: [Frame], ready: [Ready], tag: Tag) -> Int {
  Int(has_token(@layout, frames, @store.places, tag)) + consumed_in(ready, tag) + @held_count(tag)
}

// Whether the live tokens are those of `before`, less some that were consumed, plus some that were
// sent.
spec fn Batcher.has_gained(self, before: Batcher, consumed: [Firing], sent: [Firing]) -> Bool {
  every tag: Tag {
    if takes_token(before.layout.wiring, tag) {
      @count(tag)
        == before.count(tag) - consumed_by(consumed, tag) + sent_by(before.layout.wiring, sent, tag)
    }
  }
}

// What's ready is right, is inside the window, and is all that keeps an iteration there busy.
pub proof fn describes_ready(batcher: Batcher, wiring: Wiring) {
  spec ready = batcher.ready()

  require batcher.is_valid(wiring)

  claim every firing in ready { is_right(wiring, firing) }
  claim are_within(ready, batcher.window.first, batcher.window.end)
  claim batcher.has_ready() == (ready.size > 0)
  claim every tag: Tag {
    batcher.count(tag)
      == batcher.waiting_count(tag) + consumed_by(ready, tag) + batcher.held_count(tag)
  }

  claim every firing in ready { is_busy(batcher.store.frames, firing.iteration) }
  claim every frame in batcher.store.frames {
    if frame.batch_count > 0 and frame.iteration < batcher.window.end {
      any firing in ready { firing.iteration == frame.iteration }
    }
  }

  (frames, queue) = (batcher.store.frames, batcher.queue[batcher.first_ready..])
  flattens(wiring, queue)
  keeps_frames_busy(batcher.context(), frames, queue, batcher.held, -1, 0)
  prove every one in queue {
    one.firings.size > 0 and every firing in one.firings {
      is_right(wiring, firing) and firing.iteration == frames[one.frame].iteration
    }
  }

  prove every firing in ready {
    any one in queue {
      firing.iteration == frames[one.frame].iteration and is_right(wiring, firing)
    }
  }

  prove every one in queue {
    any firing in ready { firing.iteration == frames[one.frame].iteration }
  } by {
    prove any firing in ready { identical(firing, one.firings[0]) }
  }

  prove every id, frame in frames {
    if frame.batch_count > 0 and frame.iteration < batcher.window.end {
      any one in queue { one.frame == id }
    }
  } by {
    prove frame.iteration >= batcher.window.end or users(batcher.held, id) == 0
  }
}

// The firings of the ready batches, as far as a place in the queue.
spec fn Batcher.firings_before(self, at: Int) -> [Firing] {
  if @first_ready <= at <= @queue.size { firings_in(@queue[@first_ready..at]) } else { [] }
}

// Whether this is `before`, with perhaps some more batches known and some more ready.
spec fn Batcher.follows(self, before: Batcher) -> Bool {
  identical(@layout, before.layout)
    and identical(@window, before.window)
    and before.catalog.grows_into(@catalog)
    and before.queue.is_prefix_of(@queue)
    and @first_ready == before.first_ready
}

spec fn Batcher.has_same_values(self, before: Batcher, id: Int) -> Bool {
  @store.frames.get(id) is some(frame)
    and before.store.frames.get(id) is some(was)
    and frame.iteration == was.iteration
    and identical(frame.values, was.values)
}

spec fn Batcher.can_deliver(self, fired: Ready) -> Bool {
  @store.frames.get(fired.frame) is some(frame)
    and frame.iteration < @window.end
    and @catalog.lists.get(fired.batch) is some(instructions)
    and have_fired(@layout, instructions, fired.firings, frame.values, frame.iteration)
}

// Whether this is what `before` becomes when its queue has fired as far as `at`.
spec fn Batcher.has_fired(self, wiring: Wiring, before: Batcher, at: Int) -> Bool {
  @is_valid(wiring)
    and identical(@layout, before.layout)
    and identical(@window, before.window)
    and before.first_ready <= at <= before.queue.size
    and before.queue.is_prefix_of(@queue)
    and @has_gained(before, before.firings_before(at), before.firings_before(at))
    and (@has_news or @is_quiet_since(before))
}

proof fn fires_on(wiring: Wiring, first: Batcher, second: Batcher, third: Batcher) {
  spec (earlier, later) =
    (first.firings_before(second.first_ready), second.firings_before(third.first_ready))

  require second.has_fired(wiring, first, second.first_ready)
    and third.has_fired(wiring, second, third.first_ready)
  require third.first_ready <= first.queue.size

  claim identical(first.firings_before(third.first_ready), earlier + later)
  claim identical(
    emissions_of(wiring, earlier + later),
    emissions_of(wiring, earlier) + emissions_of(wiring, later),
  )
  claim third.has_fired(wiring, first, third.first_ready)

  (a, b) = (
    first.queue[first.first_ready..second.first_ready],
    second.queue[second.first_ready..third.first_ready],
  )
  prove identical(first.queue[first.first_ready..third.first_ready], a + b)
}

// Whether these are the frames and the queue after the links before `at` have fired.
spec fn Batcher.has_linked(
  self,
  frames: [Frame],
  queue: [Ready],
  at: Int,
  added_tokens: Int,
) -> Bool {
  firings = @firings_before(at)
  @first_ready <= at <= @queue.size
    and @queue.is_prefix_of(queue)
    and firings.size == at - @first_ready
    and emissions_of(@layout.wiring, firings).size == 0
    and are_placed(@layout, frames, @store.places, @store.first)
    and stay_busy(@store.frames, frames)
    and @context().fits(frames, queue[at..], @held, -1, 0)
    and frames.sum(frame => frame.token_count)
      == @store.frames.sum(frame => frame.token_count) + added_tokens
    and every tag: Tag {
      if takes_token(@layout.wiring, tag) {
        @count_with(frames, queue[at..], tag)
          == @count(tag) - consumed_by(firings, tag) + sent_by(@layout.wiring, firings, tag)
      }
    }
}

proof fn links_one_more(
  batcher: Batcher,
  before: [Frame],
  queue: [Ready],
  after: [Frame],
  added: Ready,
  at: Int,
  added_tokens: Int,
  more_tokens: Int,
) {
  spec (layout, lists) = (batcher.layout, batcher.catalog.lists)

  require batcher.has_linked(before, queue, at, added_tokens) and at < batcher.queue.size
  require is_edit_of(layout, before, after, added.frame) and added.frame == queue[at].frame
  require queue[at].firings.size == 1 and emission_of(layout.wiring, queue[at].firings[0]) is none
  require queue[at].batch < lists.size and added.batch < lists.size
  require after[added.frame].batch_count == before[added.frame].batch_count
  require after[added.frame].token_count == before[added.frame].token_count + more_tokens
  require identical(
    added.firings,
    firings_of(layout, lists[added.batch], after[added.frame].iteration),
  )
  require have_fired(
    layout,
    lists[queue[at].batch],
    queue[at].firings,
    after[added.frame].values,
    after[added.frame].iteration,
  )
  require is_matched(
    layout,
    lists[queue[at].batch],
    Frame { ..before[added.frame], values: after[added.frame].values },
    after[added.frame],
    lists[added.batch],
  )

  claim batcher.has_linked(after, queue + [added], at + 1, added_tokens + more_tokens)

  (context, id, rest) = (batcher.context(), added.frame, queue[at..][1..])
  takes_first(context, before, queue[at..], batcher.held, -1, 0)
  edits_frame(context, before, after, rest, [added], batcher.held, id, 1, 0)
  has_none_in_transit(context, after, rest + [added], batcher.held, id, -1)
  stays_placed(layout, before, after, batcher.store.places, batcher.store.first, id)
  consumes_own_operands(layout, lists[added.batch], after[id].iteration)
  one_more(batcher.queue, batcher.first_ready, at)
  prove identical((queue + [added])[at + 1..], rest + [added])
  prove every tag: Tag {
    if takes_token(layout.wiring, tag) {
      batcher.count_with(after, rest + [added], tag)
        == batcher.count_with(before, queue[at..], tag)
          - consumed_by(queue[at].firings, tag)
          + sent_by(layout.wiring, queue[at].firings, tag)
    }
  }
}

// Whether only the frames, the queue and the count of tokens can differ from `before`.
spec fn Batcher.is_edit_of(self, before: Batcher, id: Int) -> Bool {
  @follows(before)
    and identical(@catalog, before.catalog)
    and identical(@held, before.held)
    and identical(@store, before.store.with_frames(@store.frames))
    and is_edit_of(@layout, before.store.frames, @store.frames, id)
    and is_in_use(before.store.frames, before.store.places, id)
    and before.store.frames[id].iteration < @window.end
    and @token_count - before.token_count
      == @store.frames[id].token_count - before.store.frames[id].token_count
}

// One frame has been edited, and these batches have become ready in it.
proof fn adds_batches(
  wiring: Wiring,
  before: Batcher,
  after: Batcher,
  id: Int,
  ids: [BatchId],
  was_in_transit: Int,
  in_transit: Int,
) {
  require before.is_valid_but_for(wiring, id, was_in_transit)
    and after.is_edit_of(before, id)
    and in_transit >= 0
  require are_entries(
    after.catalog,
    after.queue[before.queue.size..],
    id,
    after.store.frames[id].iteration,
    ids,
  )
  require after.store.frames[id].batch_count - before.store.frames[id].batch_count
    == ids.size + in_transit - was_in_transit
  require every one in ids {
    one < after.catalog.lists.size
      and has_operands(
        after.layout,
        after.catalog.lists[one],
        after.store.frames[id].values,
        after.store.frames[id].iteration,
      )
  }

  claim after.is_valid_but_for(wiring, id, in_transit)
    and (in_transit > 0 or after.is_valid(wiring))
  claim every tag: Tag {
    after.count(tag) - before.count(tag)
      == if tag.iteration == after.store.frames[id].iteration {
        times_listed(after.catalog.lists, ids, tag.instruction)
          + Int(after.store.frames[id].has(after.layout, tag.instruction, tag.side))
          - Int(before.store.frames[id].has(after.layout, tag.instruction, tag.side))
      } else {
        0
      }
  }

  (context, ready, added) =
    (before.context(), before.queue[before.first_ready..], after.queue[before.queue.size..])
  prove identical(after.queue[after.first_ready..], ready + added)
  edits_frame(
    context, before.store.frames, after.store.frames, ready, added, before.held, id, was_in_transit,
    in_transit,
  )
  stays_placed(
    before.layout, before.store.frames, after.store.frames, before.store.places, before.store.first,
    id,
  )
  counts_entries(after.catalog, added, id, after.store.frames[id].iteration, ids)
}

// One frame's values or its count of batches have changed.
proof fn changes_frame(
  wiring: Wiring,
  before: Batcher,
  after: Batcher,
  id: Int,
  was_in_transit: Int,
  in_transit: Int,
) {
  require before.is_valid_but_for(wiring, id, was_in_transit)
    and was_in_transit > 0
    and in_transit >= 0
  require 0 <= id < before.store.frames.size
  require not is_in_use(before.store.frames, before.store.places, id)
    or after.is_edit_of(before, id)
  require identical(after.queue, before.queue)
    and id < after.store.frames.size
    and after.store.frames[id].presence == before.store.frames[id].presence
  require after.store.frames[id].batch_count - before.store.frames[id].batch_count
    == in_transit - was_in_transit
  claim after.is_valid_but_for(wiring, id, in_transit)
    and (in_transit > 0 or after.is_valid(wiring))
  claim every tag: Tag { after.count(tag) == before.count(tag) }

  keeps_frames_busy(
    before.context(),
    before.store.frames,
    before.queue[before.first_ready..],
    before.held,
    id,
    was_in_transit,
  )
  adds_batches(wiring, before, after, id, [], was_in_transit, in_transit)
}

proof fn holds_one(context: Context, frames: [Frame], ready: [Ready], held: [Ready], sent: Ready) {
  require context.fits(frames, ready, held, sent.frame, 1) and context.is_held(frames, sent)
  claim context.fits(frames, ready, held + [sent], -1, 0)
}

proof fn reorders(
  context: Context,
  frames: [Frame],
  before: [Ready],
  after: [Ready],
  held: [Ready],
) {
  require context.fits(frames, before, held, -1, 0) and is_permutation(after, before)
  claim context.fits(frames, after, held, -1, 0)
  claim every tag: Tag { consumed_in(after, tag) == consumed_in(before, tag) }
}

// The held batches are all in the frame of the iteration that has been let in.
proof fn admits(wiring: Wiring, before: Batcher, after: Batcher) {
  require before.is_valid(wiring) and before.is_holding() and after.held.size == 0
  require identical(after, Batcher { ..before, held: after.held, window: after.window })
  require after.window.first == before.window.first and after.window.end == before.window.end + 1
  claim after.is_valid_but_for(wiring, before.held[0].frame, before.held.size)
  claim every one in before.held { one.frame == before.held[0].frame and after.can_deliver(one) }

  keeps_frames_busy(
    before.context(),
    before.store.frames,
    before.queue[before.first_ready..],
    before.held,
    -1,
    0,
  )
  prove every one in before.held {
    is_in_use(before.store.frames, before.store.places, one.frame)
  }

  prove every one in before.held { one.frame == before.held[0].frame }
  prove every id in 0..before.store.frames.size {
    users(before.held, id) == if id == before.held[0].frame { before.held.size } else { 0 }
  }
}

proof fn stays_busy(wiring: Wiring, before: Batcher, after: Batcher) {
  require before.is_valid(wiring)
    and after.is_valid(wiring)
    and after.window.end == before.window.end
  require stay_busy(before.store.frames, after.store.frames)
  claim every firing in before.ready() {
    any later in after.ready() { later.iteration == firing.iteration }
  } by {
    describes_ready(before, wiring)
    describes_ready(after, wiring)
  }
}

spec fn is_busy(frames: [Frame], iteration: Int) -> Bool {
  any frame in frames { frame.iteration == iteration and frame.batch_count > 0 }
}

// Whether a store has these tokens, and no others, and no batches.
spec fn has_just(layout: Layout, store: FrameStore, tokens: [Token]) -> Bool {
  store.total() == tokens.size
    and (every frame in store.frames { frame.batch_count == 0 })
    and every tag: Tag {
      Int(store.has(layout, tag)) == tokens.count(token => tag.is_on(token))
    }
}

// Only a token that the throttle is holding is outside the window.
pub proof fn waits_within_window(batcher: Batcher, wiring: Wiring) {
  require batcher.is_valid(wiring)
  claim every tag: Tag {
    batcher.waiting_count(tag) == 0 or batcher.window.first <= tag.iteration < batcher.window.end
  }

  claim batcher.store.total_before(batcher.window.end) == batcher.token_count
  claim batcher.window.in_flight() > 0 or batcher.token_count == 0
  claim every tag: Tag {
    batcher.held_count(tag) == 0 or tag.iteration == batcher.window.end
  }

  (store, end) = (batcher.store, batcher.window.end)
  totals_start_and_end(store, batcher.layout)
  if batcher.is_holding() {
    keeps_frames_busy(
      batcher.context(),
      store.frames,
      batcher.queue[batcher.first_ready..],
      batcher.held,
      -1,
      0,
    )
    frame = store.frames[batcher.held[0].frame]
    prove is_in_use(store.frames, store.places, batcher.held[0].frame)
      and frame.token_count == 0
      and frame.iteration == end
    prove every bits in frame.presence { bits == 0 }
    totals_add_up(store, batcher.layout, end)
    prove every one in batcher.held {
      every tag: Tag {
        tag.iteration == end or sent_by(wiring, one.firings, tag) == 0
      }
    }
  }
}

pub proof fn keeps_partners_apart(batcher: Batcher, wiring: Wiring, tag: Tag) {
  require batcher.is_valid(wiring) and batcher.waiting_count(tag) > 0
  claim needs_pair(wiring, tag.instruction) and batcher.waiting_count(partner_of(tag)) == 0

  waits_alone(batcher.store, batcher.layout, tag)
}
