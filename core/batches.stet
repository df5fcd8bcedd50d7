// Matches many tokens at once.
//
// A batch is some instructions of one iteration that became ready together. Which partners their
// tokens meet depends only on the batch's conditions and on a few presence bits. So the tokens are
// matched one by one the first time, and the outcome is kept as a route. Whenever the batch finds
// the same conditions and bits again, that route delivers all its tokens, a word of bits at a time.

part proofs/batches

import ./accounts {
  consumed_by, emission_of, emissions_of, needs_pair, operand_at, sends, sent_by, takes_token,
  value_at,
}
import ./frames { Frame, tidy_index }
import ./graphs { Output }
import ./kernels { Calculation, Kernel, has_neared, is_at_goal }
import ./layouts {
  Cell, Layout, Slot, block_size, constant_is_loaded, is_loaded, keeps_values, slot_is_for_result,
}
import ./matchers { Emission, Firing }
import ./operations { Operation, is_true }
import ./presence { flipping_masked, flipping_one, ones, ones_in }
import ./sizes
import ./sparse_sets { SparseSet }
import ./stores { Side, Tag }
import ./watching { Detail }
import ./wirings { Destination, Wiring, count_for, is_reader, other_side }

pub type BatchId = u32

// A batch's tokens all go to one iteration, so either all its members are a `next`, or none is.
pub data Batch {
  members: List<Member>,  // In the order that they fire.
  is_next: Bool,
  has_destinations: Bool,
  kernel: Kernel,
  outputs: List<(Output, Slot)>,
  route: Route? = none,  // The latest that was taken.
  other_routes: List<Route> = [],
}

pub data Member { instruction: u32, left: Slot, right: Slot }

pub spec fn is_member(layout: Layout, member: Member) -> Bool {
  layout.cells.get(member.instruction) is some(cell)
    and member.left == cell.left
    and member.right == cell.right
}

// Whether a batch has these instructions, and does the work of each.
pub spec fn Batch.is_for(self, layout: Layout, instructions: [u32]) -> Bool {
  has_members(layout, instructions, @members, @is_next)
    and has_work(layout, instructions, @kernel.calculations, @outputs, @has_destinations)
}

pub spec fn has_members(
  layout: Layout,
  instructions: [u32],
  members: [Member],
  are_next: Bool,
) -> Bool {
  members.size == instructions.size and members.size > 0 and every i, member in members {
    member.instruction == instructions[i]
      and is_member(layout, member)
      and (layout.wiring.actions[member.instruction] is :next(_)) == are_next
  }
}

pub spec fn has_work(
  layout: Layout,
  instructions: [u32],
  calculations: [Calculation],
  outputs: [(Output, Slot)],
  has_destinations: Bool,
) -> Bool {
  opaque

  identical(
    calculations,
    instructions.filter_map(instruction => calculation_of(layout, instruction)),
  )
    and identical(outputs, instructions.filter_map(instruction => output_of(layout, instruction)))
    and (has_destinations
      or every instruction in instructions { is_unread_next(layout, instruction) })
}

pub spec fn calculation_of(layout: Layout, instruction: Int) -> Calculation? {
  Cell { left, right, result, .. } = try layout.cells.get(instruction)
  match try layout.wiring.actions.get(instruction) {
    :compute(operation, _) => Calculation { operation, left, right, result }
    :next(_) => Calculation { operation: :gate, left, right, result }
    :switch(_, _) | :output(_) => none
  }
}

pub spec fn output_of(layout: Layout, instruction: Int) -> (Output, Slot)? {
  some(:output(output)) = layout.wiring.actions.get(instruction) else return none
  (output, (try layout.cells.get(instruction)).left)
}

pub spec fn is_unread_next(layout: Layout, instruction: Int) -> Bool {
  layout.wiring.actions.get(instruction) is not some(:next(_))
    or every tag: Tag { not feeds(layout, instruction, [], tag) }
}

// Whether an instruction sends a token to a tag's operand, if a frame has these values.
pub spec fn feeds(layout: Layout, instruction: Int, values: [F64], tag: Tag) -> Bool {
  :wire(read) = operand_at(layout.wiring, tag.instruction, tag.side) else return false
  match layout.wiring.actions.get(instruction) {
    some(:compute(_, wire)) | some(:next(wire)) => read.number == wire
    some(:switch(if_true, if_false)) => read.number
      == if choice_of(layout, instruction, values) { if_true } else { if_false }
    some(:output(_)) | none => false
  }
}

pub spec fn choice_of(layout: Layout, instruction: Int, values: [F64]) -> Bool {
  values.get(layout.slot_at(instruction, :left)) is some(value) and is_true(value)
}

// How many tokens these instructions send to a tag's operand.
pub spec fn arrivals(layout: Layout, instructions: [u32], values: [F64], tag: Tag) -> Int {
  instructions.count(instruction => feeds(layout, instruction, values, tag))
}

// Whether every operand that these instructions send to has its value.
pub spec fn has_results(
  layout: Layout,
  instructions: [u32],
  values: [F64],
  iteration: Int,
) -> Bool {
  opaque

  every tag: Tag {
    if arrivals(layout, instructions, values, tag) > 0 {
      is_loaded(layout, values, iteration, tag.instruction, tag.side)
    }
  }
}

// Whether both operands of each of these instructions have their values.
pub spec fn has_operands(
  layout: Layout,
  instructions: [u32],
  values: [F64],
  iteration: Int,
) -> Bool {
  opaque

  every instruction in instructions {
    is_loaded(layout, values, iteration, instruction, :left)
      and is_loaded(layout, values, iteration, instruction, :right)
  }
}

// What delivering a batch's tokens has to do. Each of those, and each that was waiting, is now
// either waiting or an operand of an instruction in `ready`.
pub spec fn is_matched(
  layout: Layout,
  instructions: [u32],
  before: Frame,
  after: Frame,
  ready: [u32],
) -> Bool {
  after.is_valid(layout)
    and has_operands(layout, ready, after.values, after.iteration)
    and every tag: Tag {
      if takes_token(layout.wiring, tag) {
        Int(after.has(layout, tag.instruction, tag.side)) + times_in(ready, tag.instruction)
          == Int(before.has(layout, tag.instruction, tag.side))
            + arrivals(layout, instructions, before.values, tag)
      }
    }
}

pub spec fn times_in(instructions: [u32], instruction: Int) -> Int {
  instructions.count(one => one == instruction)
}

// How many times an instruction is in some batches. `lists` has every batch's instructions.
pub spec fn times_listed(lists: [List<u32>], ids: [BatchId], instruction: Int) -> Int {
  ids.sum(id => times_in(lists.get(id) else [], instruction))
}

// Whether some batches have just these instructions, in any order.
pub spec fn are_batches_of(lists: [List<u32>], ids: [BatchId], instructions: [u32]) -> Bool {
  opaque

  (every id in ids { id < lists.size }) and every instruction: Int {
    times_listed(lists, ids, instruction) == times_in(instructions, instruction)
  }
}

pub spec fn are_alike(lists: [List<u32>], a: [BatchId], b: [BatchId]) -> Bool {
  opaque

  (every id in a { id < lists.size })
    and (every id in b { id < lists.size })
    and every instruction: Int {
      times_listed(lists, a, instruction) == times_listed(lists, b, instruction)
    }
}

// Does the arithmetic of a batch that has no `next`, and adds what its outputs give to `emitted`.
pub inline fn Batch.compute(
  self,
  edit frame: Frame,
  edit emitted: List<Emission>,
  layout: ProofOnly<Layout>,
  instructions: ProofOnly<List<u32>>,
) {
  spec firings = firings_of(layout, instructions, old frame.iteration)
  proved require @is_for(layout, instructions) and not @is_next
  proved require frame.is_valid(layout)
    and has_operands(layout, instructions, frame.values, frame.iteration)
  claim frame.is_valid(layout)
    and keeps_values(layout, frame.iteration, old frame.values, frame.values)
  claim have_fired(layout, instructions, firings, frame.values, frame.iteration)
  claim identical(emitted, old emitted + emissions_of(layout.wiring, firings))

  goal: ProofOnly<List<F64>> = proof_only(layout.goal(frame.values, frame.iteration))
  proof has_goals(layout, self, instructions, frame, frame)
  @kernel.compute(edit frame.values, goal)
  proof reaches_goals(layout, self, instructions, old frame, old frame, frame)
  proof lists_outputs(layout, instructions, frame)
  for done, (output, slot) in @outputs {
    invariant identical(emitted, old emitted + emissions_of(layout.wiring, firings)[..done])

    emitted.push(Emission { output, iteration: frame.iteration, value: frame.values[slot] })
  }
}

// Copies the values of a batch of `next` instructions to the following iteration's frame.
pub inline fn Batch.carry(
  self,
  from: Frame,
  edit to: Frame,
  layout: ProofOnly<Layout>,
  instructions: ProofOnly<List<u32>>,
) {
  proved require @is_for(layout, instructions) and @is_next
  proved require from.is_valid(layout)
    and has_operands(layout, instructions, from.values, from.iteration)
  proved require to.is_valid(layout) and to.iteration == from.iteration + 1
  claim to.is_valid(layout) and keeps_values(layout, to.iteration, old to.values, to.values)
  claim have_fired(
    layout,
    instructions,
    firings_of(layout, instructions, from.iteration),
    to.values,
    to.iteration,
  )

  goal: ProofOnly<List<F64>> = proof_only(layout.goal(to.values, to.iteration))
  proof has_goals(layout, self, instructions, from, to)
  @kernel.carry(from.values, edit to.values, goal)
  proof reaches_goals(layout, self, instructions, from, old to, to)
}

// These instructions, with the operands that the graph defines for them in an iteration.
pub spec fn firings_of(layout: Layout, instructions: [u32], iteration: Size) -> [Firing] {
  opaque

  claim result.size == instructions.size
  claim every i, firing in result {
    identical(firing, firing_at(layout, instructions[i], iteration))
  }

  instructions.map(instruction => firing_at(layout, instruction, iteration))
}

pub spec fn firing_at(layout: Layout, instruction: u32, iteration: Size) -> Firing {
  Firing {
    instruction,
    iteration,
    left: value_at(layout.wiring, instruction, :left, iteration) else 0.0,
    right: value_at(layout.wiring, instruction, :right, iteration) else 0.0,
  }
}

// Whether an iteration's frame has these firings' results, for a route to deliver.
pub spec fn have_fired(
  layout: Layout,
  instructions: [u32],
  firings: [Firing],
  values: [F64],
  iteration: Int,
) -> Bool {
  has_results(layout, instructions, values, iteration) and every tag: Tag {
    sent_by(layout.wiring, firings, tag)
      == if tag.iteration == iteration { arrivals(layout, instructions, values, tag) } else { 0 }
  }
}

pub data Route {
  conditions: List<(Slot, Bool)>,
  changes: List<Change>,
  added_tokens: Int,  // It's negative if the store is left with fewer.
  made_ready: List<BatchId>,
  outcome: ProofOnly<Outcome>,
}

// In one block of presence bits, those under `mask` have to be `expected`, and `flipped` then
// change.
pub data Change {
  mask: Block = no_bits,
  expected: Block = no_bits,
  flipped: Block = no_bits,
  first_word: u32,
}

pub type Block = [u64; block_size]

const no_bits: Block = [0; block_size]

// About how much memory it takes.
fn Route.bytes(self) -> Size {
  sizes.route
    + sizes.condition * @conditions.size
    + sizes.change * @changes.size
    + sizes.number * @made_ready.size
}

pub inline fn Route.fits(self, frame: Frame) -> Bool {
  claim if result { @is_open(frame) }

  for change in @changes {
    words = frame.presence[Int(change.first_word)..Int(change.first_word) + block_size]
    var wrong: u64 = 0
    for k in 0..block_size { wrong |= (words[k] & change.mask[k]) ^ change.expected[k] }
    if wrong != 0 { return false }
  }

  @conditions.all(((slot, holds)) => is_true(frame.values[slot]) == holds)
}

pub inline fn Route.deliver(
  self,
  edit frame: Frame,
  layout: ProofOnly<Layout>,
  instructions: ProofOnly<List<u32>>,
) {
  proved require @follows(layout, instructions) and @is_open(frame)
  proved require frame.is_valid(layout)
    and has_results(layout, instructions, frame.values, frame.iteration)
  claim is_matched(layout, instructions, old frame, frame, @outcome.ready)
  claim frame.token_count == old frame.token_count + @added_tokens

  for done, change in @changes {
    invariant every word, bits in frame.presence {
      bits
        == (old frame.presence)[word]
          ^ if is_covered(@changes[..done], word) {
            @outcome.before[word] ^ @outcome.after[word]
          } else {
            0
          }
    }

    edit words = frame.presence[Int(change.first_word)..Int(change.first_word) + block_size]
    for k in 0..block_size { words[k] ^= change.flipped[k] }
  }

  frame.token_count += @added_tokens
  proof replays_bits(layout, @outcome, @added_tokens, old frame.presence, frame.presence)
  if edit frame.index is some(index) {
    add_blocks(edit index, @changes)
    tidy_index(edit index, frame.presence, frame.token_count)
  }

  proof replays(layout, instructions, @outcome, @added_tokens, old frame, frame)
}

fn add_blocks(edit index: SparseSet, changes: [Change]) {
  claim every block: Int {
    if (old index).has(block) { index.has(block) }
  }

  claim every change in changes { index.has(change.first_word / block_size) }

  for change in changes { index.add(change.first_word / block_size) }
}

// A batch and its latest route in one flat record, for the commonest kind of batch: a link in a
// chain, which is one calculation that changes at most one word and makes one batch ready.
pub data Link {
  mask: u64 = 0,
  expected: u64 = 0,
  flipped: u64 = 0,
  word: u32 = 0,
  member: Member = Member { instruction: 0, left: 0, right: 0 },
  result: Slot = 0,
  added_tokens: i32 = 0,
  made_ready: BatchId = 0,
  operation: Operation = :gate,
}

pub inline fn Link.fits(self, frame: Frame) -> Bool { frame.presence[@word] & @mask == @expected }

// Does a link's calculation, and delivers its tokens.
pub inline fn Link.fire(
  self,
  edit frame: Frame,
  detail: Detail,
  catalog: ProofOnly<Catalog>,
  id: ProofOnly<BatchId>,
) {
  spec layout = catalog.layout
  spec instructions = catalog.lists.get(id) else []
  proved require identical(catalog.links.get(id), some(self)) and detail.suits(layout.is_watched)
  proved require frame.presence.get(@word) is some(bits) and bits & @mask == @expected
  proved require frame.is_valid(layout)
    and has_operands(layout, instructions, frame.values, frame.iteration)
  claim keeps_values(layout, frame.iteration, old frame.values, frame.values)
  claim have_fired(
    layout,
    instructions,
    firings_of(layout, instructions, frame.iteration),
    frame.values,
    frame.iteration,
  )
  claim catalog.lists.get(@made_ready) is some(ready)
    and is_matched(layout, instructions, Frame { ..old frame, values: frame.values }, frame, ready)
  claim frame.token_count == old frame.token_count + @added_tokens

  prove catalog.batches[id].route is some(route) and @is_for(layout, instructions, route)
  (left, right) = (frame.values[@member.left], frame.values[@member.right])
  frame.presence[@word] ^= @flipped
  frame.token_count += @added_tokens
  proof slot_is_for_result(
    layout, @member.instruction, frame.iteration, frame.iteration, left, right,
  )
  frame.values[@result] = @operation.apply(left, right)
  proof if catalog.batches[id].route is some(route) {
    link_follows(layout, self, route, old frame.presence, frame.presence)
    replays_bits(layout, route.outcome, @added_tokens, old frame.presence, frame.presence)
  }

  if detail == :full and frame.index is not none and @flipped != 0 { frame.index_word(@word) }

  spec computed = Frame { ..old frame, values: frame.values }
  proof results_are_in(layout, instructions, old frame, old frame, computed)
  proof if catalog.batches[id].route is some(route) {
    replays(layout, instructions, route.outcome, @added_tokens, computed, frame)
    share_operands(layout, catalog.lists, route.made_ready, route.outcome.ready, frame)
    prove every instruction: Int {
      times_in(catalog.lists[@made_ready], instruction)
        == times_in(route.outcome.ready, instruction)
    }
  }
}

// No frame has the bits that this expects.
const not_a_link = Link { mask: 0, expected: 1 }

// Every batch that has come up so far.
pub type Catalog {
  pub readonly batches: List<Batch> = [],
  pub readonly links: List<Link> = [],  // By batch.
  ids: Map<List<u32>, BatchId> = Map(),
  merges: Map<List<BatchId>, List<BatchId>> = Map(),

  // About how much memory it takes, and the most routes that any batch has.
  pub readonly bytes: Size = 0,
  pub readonly most_routes: Size = 0,
  pub readonly layout: ProofOnly<Layout>,
  pub readonly lists: ProofOnly<List<List<u32>>> = proof_only([]),  // Each batch's instructions.
}
  claim @lists.size == @batches.size and @links.size == @batches.size
  claim every id, batch in @batches { batch.is_for(@layout, @lists[id]) }
  claim every id, batch in @batches { batch.is_routed(@layout, @lists, @lists[id], @links[id]) }
  claim every instructions, id in @ids { @lists.get(id) == instructions }
  claim every parts, merged in @merges { are_alike(@lists, parts, merged) }

pub spec fn Catalog.is_for(self, wiring: Wiring, layout: Layout) -> Bool {
  identical(@layout, layout) and identical(layout.wiring, wiring)
}

// A batch keeps its number for good.
pub spec fn Catalog.grows_into(self, later: Catalog) -> Bool {
  identical(later.layout, @layout) and @lists.is_prefix_of(later.lists)
}

pub fn Catalog.new(layout: Layout) -> Catalog {
  claim identical(result.layout, layout)

  Catalog { layout: proof_only(layout) }
}

// Divides instructions that are ready in one iteration into batches. Only a caller who watches the
// steps can tell in what order they fire, so in any other run that takes at most two.
pub fn Catalog.batches_of(
  edit self,
  wiring: Wiring,
  layout: Layout,
  take ready: List<u32>,
) -> List<BatchId> {
  proved require @is_for(wiring, layout)
  claim (old self).grows_into(self) and are_batches_of(@lists, result, old ready)

  if not layout.is_watched {
    ready.sort_by_int(instruction => (Int(is_next(wiring, instruction)) << 32) + instruction)
  }

  var ids = List<BatchId>()
  runs = ready.chunks_by(instruction => is_next(wiring, instruction))
  for done, instructions in runs {
    invariant (old self).grows_into(self) and ids.size == done

    ids.push(@ids.get(instructions) else @add(wiring, layout, instructions))
  }

  proof runs_are_batches(@lists, ids, ready.chunks_by(instruction => is_next(wiring, instruction)))

  ids
}

fn is_next(wiring: Wiring, instruction: u32) -> Bool {
  wiring.actions.get(instruction) is some(:next(_))
}

// Replaces some batches with as few as have the same members.
pub fn Catalog.merge(edit self, wiring: Wiring, layout: Layout, edit parts: List<BatchId>) {
  proved require @is_for(wiring, layout) and every id in parts { id < @lists.size }
  claim (old self).grows_into(self) and are_alike(@lists, old parts, parts)

  if @merges.get(parts) is some(known) {
    parts.clear()
    return parts.extend(known)
  }

  var ready = List<u32>()
  for done, id in parts {
    invariant are_batches_of(@lists, parts[..done], ready)

    instructions = @batches[id].members.map(member => member.instruction)
    prove instructions == @lists[id]
    ready.append(instructions)
  }

  spec members = ready
  merged = @batches_of(wiring, layout, ready)
  prove are_batches_of(@lists, parts, members)
  @bytes += sizes.merge + sizes.number * parts.size
  @merges[parts] = merged
  parts = merged
}

fn Catalog.add(edit self, wiring: Wiring, layout: Layout, instructions: [u32]) -> BatchId {
  proved require @is_for(wiring, layout)
  proved require every instruction in instructions {
    is_next(wiring, instruction) == is_next(wiring, instructions[0])
  }

  claim (old self).grows_into(self) and @lists.get(result) == instructions

  id = u32(@batches.size)
  @batches.push(Batch(wiring, layout, instructions))
  @links.push(not_a_link)
  @lists = proof_only(@lists + [instructions])
  @ids[copy instructions] = id
  @bytes += sizes.batch
    + sizes.member * instructions.size
    + sizes.output * @batches[id].outputs.size
  id
}

fn Batch.new(wiring: Wiring, layout: Layout, instructions: [u32]) -> Batch {
  proved require identical(layout.wiring, wiring)
  proved require every instruction in instructions {
    is_next(wiring, instruction) == is_next(wiring, instructions[0])
  }

  claim result.is_for(layout, instructions)
    and result.route is none
    and result.other_routes.is_empty()

  var calculations = List<Calculation>(), outputs = List<(Output, Slot)>(), has_destinations = false
  for done, instruction in instructions {
    invariant has_work(layout, instructions[..done], calculations, outputs, has_destinations)

    Cell { left, right, result, .. } = layout.cells[instruction]
    match wiring.actions[instruction] {
      :compute(operation, _) => calculations.push(Calculation { operation, left, right, result })
      :next(wire) => {
        calculations.push(Calculation { operation: :gate, left, right, result })
        if not wiring.destinations_of(wire).is_empty() { has_destinations = true }
      }
      :output(output) => outputs.push((output, left))
      :switch(_, _) => {}
    }
  }

  members = instructions.map(instruction => {
    Member {
      instruction,
      left: layout.cells[instruction].left,
      right: layout.cells[instruction].right,
    }
  })

  Batch {
    members,
    is_next: is_next(wiring, instructions[0]),
    has_destinations,
    kernel: Kernel(calculations),
    outputs,
  }
}

// Replaces a batch's route with one that fits. `frame` is the one that the tokens go to.
pub fn Catalog.change_route(edit self, wiring: Wiring, layout: Layout, id: BatchId, frame: Frame) {
  proved require @is_for(wiring, layout) and frame.is_valid(layout)
  claim (old self).grows_into(self)

  route = if @batches[id].other_routes.find_where(other => other.fits(frame)) is some(at) {
    @batches[id].other_routes.swap_remove(at)
  } else {
    @match_tokens(wiring, layout, id, frame)
  }

  edit batch = @batches[id]
  @links[id] = link_of(wiring, layout, batch.members, route, proof_only(@lists[id])) else not_a_link
  if replace(edit batch.route, route) is some(latest) { batch.other_routes.push(latest) }
  @most_routes = max(@most_routes, batch.other_routes.size + 1)
}

fn link_of(
  wiring: Wiring,
  layout: Layout,
  members: [Member],
  route: Route,
  instructions: ProofOnly<List<u32>>,
) -> Link? {
  proved require identical(layout.wiring, wiring) and route.follows(layout, instructions)
  proved require has_members(layout, instructions, members, false)
    or has_members(layout, instructions, members, true)
  claim if result is some(link) { link.is_for(layout, instructions, route) }

  [member] = members else return none
  [made_ready] = route.made_ready else return none
  :compute(operation, _) = wiring.actions[member.instruction] else return none
  result = layout.cells[member.instruction].result
  var link = Link { member, result, made_ready, operation }
  for done, change in route.changes {
    invariant is_word_of(route.outcome, link.word, link.mask, link.expected, link.flipped)
      or (link.mask, link.expected, link.flipped, link.word) == (0, 0, 0, 0)
    invariant every word, mask in route.outcome.mask {
      mask == 0
        or not is_covered(route.changes[..done], word)
        or (word == link.word and link.mask != 0)
    }

    for k in 0..block_size {
      invariant is_word_of(route.outcome, link.word, link.mask, link.expected, link.flipped)
        or (link.mask, link.expected, link.flipped, link.word) == (0, 0, 0, 0)
      invariant every word, mask in route.outcome.mask {
        if mask != 0
            and (is_covered(route.changes[..done], word)
              or change.first_word <= word < change.first_word + k) {
          word == link.word and link.mask != 0
        }
      }

      if change.mask[k] == 0 { continue }
      if link.mask != 0 { return none }
      (link.mask, link.expected, link.flipped) =
        (change.mask[k], change.expected[k], change.flipped[k])
      link.word = change.first_word + u32(k)
    }
  }

  link.added_tokens = i32(route.added_tokens)
  link
}

// Follows each of a batch's tokens to its destination, and notes what it finds there.
fn Catalog.match_tokens(
  edit self,
  wiring: Wiring,
  layout: Layout,
  id: BatchId,
  frame: Frame,
) -> Route {
  proved require @is_for(wiring, layout) and frame.is_valid(layout)
  claim (old self).grows_into(self)
    and id < (old @lists).size
    and result.is_for(layout, @lists, @lists[id])

  spec instructions = @lists.get(id) else []
  var conditions = Map<Slot, Bool>(), draft = Draft(frame, proof_only(layout))
  for done, member in @batches[id].members {
    invariant draft.is_valid(layout, frame)
      and draft.outcome.is_sent_by(layout, instructions[..done])
    invariant every slot, holds in conditions {
      frame.values.get(slot) is some(value) and is_true(value) == holds
    }

    invariant every earlier in @batches[id].members[..done] {
      if is_switch(layout, earlier.instruction) { conditions.has(earlier.left) }
    }

    wire = match wiring.actions[member.instruction] {
      :compute(_, wire) | :next(wire) => wire
      :switch(if_true, if_false) => {
        holds = is_true(frame.values[member.left])
        conditions[member.left] = holds
        if holds { if_true } else { if_false }
      }
      :output(_) => continue
    }

    spec sent = draft.outcome.sent
    destinations = wiring.destinations_of(wire)
    for followed, destination in destinations {
      invariant draft.is_valid(layout, frame)
        and identical(draft.outcome.sent, sent + destinations[..followed])

      draft.follow(layout, frame, destination, proof_only(wire))
    }

    prove every tag: Tag {
      count_for(draft.outcome.sent, tag)
        == count_for(sent, tag) + Int(feeds(layout, member.instruction, frame.values, tag))
    }
  }

  spec changes = draft.changes
  route = Route {
    conditions: conditions.map((slot, holds) => (slot, holds)),
    changes: draft.changes.values(),
    added_tokens: draft.added_tokens,
    made_ready: @batches_of(wiring, layout, draft.ready),
    outcome: draft.outcome,
  }

  @bytes += route.bytes()
  prove every word, mask in route.outcome.mask { mask == 0 or is_covered(route.changes, word) } by {
    prove mask == 0 or changes.has(u32(word) - u32(word) % block_size)
  }

  prove are_changes_of(route.changes, route.outcome)
  prove has_conditions(layout, instructions, frame.values, route.conditions)
  route
}

// A route, while its tokens are being followed.
type Draft {
  changes: Map<u32, Change> = Map(),  // By first word.
  ready: List<u32> = [],
  added_tokens: Int = 0,
  outcome: ProofOnly<Outcome>,
}

fn Draft.new(frame: Frame, layout: ProofOnly<Layout>) -> Draft {
  proved require frame.is_valid(layout)
  claim result.is_valid(layout, frame) and result.outcome.sent.size == 0

  Draft {
    outcome: proof_only(
      Outcome {
        values: frame.values,
        sent: [],
        ready: [],
        before: frame.presence,
        after: frame.presence,
        mask: frame.presence.map(_ => u64(0)),
      }
    ),
  }
}

fn Draft.follow(
  edit self,
  layout: Layout,
  frame: Frame,
  destination: Destination,
  wire: ProofOnly<Size>,
) {
  proved require @is_valid(layout, frame)
    and is_reader(layout.wiring.graph.instructions, wire, destination)
  claim @is_valid(layout, frame) and identical(@outcome.sent, old @outcome.sent + [destination])

  Destination { instruction, side, other_value } = destination
  if other_value is none {
    (word, own) = layout.bit_of(instruction, side)
    (_, partner) = layout.bit_of(instruction, if side == :left { :right } else { :left })
    spec (own_place, partner_place) =
      (layout.place_of(instruction, side), layout.place_of(instruction, other_side(side)))
    proof follows_one_word(
      @outcome.before[word],
      @outcome.after[word],
      @outcome.mask[word],
      own_place,
      partner_place,
    )
    proof flipping_one(@outcome.after[word], own_place)
    proof flipping_one(@outcome.after[word], partner_place)
    k = word % block_size
    edit change = @changes.get_or_insert(word - k, Change { first_word: word - k })
    prove is_change_of(change, @outcome)
    change.mask[k] |= own | partner
    change.expected[k] = frame.presence[word] & change.mask[k]
    present = change.expected[k] ^ change.flipped[k]
    if present & own != 0 { panic("a wire has at most one token in each iteration") }

    waits = present & partner == 0
    flipped = if waits { own } else { partner }
    change.flipped[k] ^= flipped
    @added_tokens += if waits { 1 } else { -1 }
    if not waits { @ready.push(u32(instruction)) }
    @outcome = proof_only(
      Outcome {
        ..@outcome,
        after: @outcome.after.with_item_at(word, @outcome.after[word] ^ flipped),
        mask: @outcome.mask.with_item_at(word, @outcome.mask[word] | (own | partner)),
      }
    )
  } else {
    @ready.push(u32(instruction))
  }

  @outcome = proof_only(Outcome { ..@outcome, sent: @outcome.sent + [destination], ready: @ready })
  prove every tag: Tag { @outcome.accounts_for(layout, tag) } by {
    prove (old @outcome).accounts_for(layout, tag)
  }

  prove @outcome.is_valid(layout, @added_tokens)
}
