// Matches many tokens at once.
//
// A batch is some instructions of one iteration that became ready together. Which partners their
// tokens meet depends only on the batch's conditions and on a few presence bits. So the tokens are
// matched one by one the first time, and the outcome is kept as a route. Whenever the batch finds
// the same conditions and bits again, that route delivers all its tokens, a word of bits at a time.

import ./frames { Frame }
import ./graphs { Output }
import ./kernels { Calculation, Kernel }
import ./layouts { Cell, Layout, Slot, block_size }
import ./operations { Operation, is_true }
import ./wirings { Wiring }

pub type BatchId = u32

// A batch's tokens all go to one iteration, so either all its members are a `next`, or none is.
pub data Batch {
  members: List<Member>,  // In the order that they fire.
  is_next: Bool,
  has_destinations: Bool,
  kernel: Kernel,
  outputs: List<(Output, Slot)>,
  route: Route? = none,  // The latest that was taken.
  other_routes: List<Route> = [],
}

pub data Member { instruction: u32, left: Slot, right: Slot }

pub data Route {
  conditions: List<(Slot, Bool)>,
  changes: List<Change>,
  added_tokens: Int,  // It's negative if the store is left with fewer.
  made_ready: List<BatchId>,
}

// In one block of presence bits, those under `mask` have to be `expected`, and `flipped` then
// change.
pub data Change {
  mask: Block = no_bits,
  expected: Block = no_bits,
  flipped: Block = no_bits,
  first_word: u32,
}

pub type Block = [u64; block_size]

const no_bits: Block = [0; block_size]

pub inline fn Route.fits(self, frame: Frame) -> Bool {
  for change in @changes {
    words = frame.presence[Int(change.first_word)..Int(change.first_word) + block_size]
    var wrong: u64 = 0
    for k in 0..block_size { wrong |= (words[k] & change.mask[k]) ^ change.expected[k] }
    if wrong != 0 { return false }
  }

  @conditions.all(((slot, holds)) => is_true(frame.values[slot]) == holds)
}

pub inline fn Route.deliver(self, edit frame: Frame) {
  for change in @changes {
    edit words = frame.presence[Int(change.first_word)..Int(change.first_word) + block_size]
    for k in 0..block_size { words[k] ^= change.flipped[k] }
  }

  frame.token_count += @added_tokens
}

// A batch and its latest route in one flat record, for the commonest kind of batch: a link in a
// chain, which is one calculation that changes at most one word and makes one batch ready.
pub data Link {
  mask: u64 = 0,
  expected: u64 = 0,
  flipped: u64 = 0,
  word: u32 = 0,
  member: Member = Member { instruction: 0, left: 0, right: 0 },
  result: Slot = 0,
  added_tokens: i32 = 0,
  made_ready: BatchId = 0,
  operation: Operation = :gate,
}

// No frame has the bits that this expects.
const not_a_link = Link { mask: 0, expected: 1 }

// Every batch that has come up so far.
pub type Catalog {
  pub readonly batches: List<Batch> = [],
  pub readonly links: List<Link> = [],  // By batch.
  ids: Map<List<u32>, BatchId> = Map(),
  merges: Map<List<BatchId>, List<BatchId>> = Map(),

  // Only a caller that watches the steps can tell in what order a step's instructions fired.
  pub readonly keeps_order: Bool,

  // About how much memory it takes, and the most routes that any batch has.
  pub readonly bytes: Size = 0,
  pub readonly most_routes: Size = 0,
}

pub fn Catalog.new(keeps_order: Bool) -> Catalog { Catalog { keeps_order } }

// Divides instructions that are ready in one iteration into batches. That takes at most two if
// their order needn't be kept.
pub fn Catalog.batches_of(
  edit self,
  wiring: Wiring,
  layout: Layout,
  take ready: List<u32>,
) -> List<BatchId> {
  if not @keeps_order {
    ready.sort_by_int(instruction => (Int(is_next(wiring, instruction)) << 32) + instruction)
  }

  var ids = List<BatchId>()
  for instructions in ready.chunks_by(instruction => is_next(wiring, instruction)) {
    ids.push(@ids.get(instructions) else @add(wiring, layout, instructions))
  }

  ids
}

fn is_next(wiring: Wiring, instruction: u32) -> Bool { wiring.actions[instruction] is :next(_) }

// Replaces some batches with as few as have the same members.
pub fn Catalog.merge(edit self, wiring: Wiring, layout: Layout, edit parts: List<BatchId>) {
  if @merges.get(parts) is some(known) {
    parts.clear()
    return parts.extend(known)
  }

  ready = parts.flat_map(id => @batches[id].members.map(member => member.instruction))
  merged = @batches_of(wiring, layout, ready)
  @bytes += 128 + 4 * parts.size
  @merges[parts] = merged
  parts = merged
}

fn Catalog.add(edit self, wiring: Wiring, layout: Layout, instructions: [u32]) -> BatchId {
  var calculations = List<Calculation>(), outputs = List<(Output, Slot)>(), has_destinations = false
  for instruction in instructions {
    Cell { left, right, result, .. } = layout.cells[instruction]
    match wiring.actions[instruction] {
      :compute(operation, _) => calculations.push(Calculation { operation, left, right, result })
      :next(wire) => {
        calculations.push(Calculation { operation: :gate, left, right, result })
        if not wiring.destinations_of(wire).is_empty() { has_destinations = true }
      }
      :output(output) => outputs.push((output, left))
      :switch(_, _) => {}
    }
  }

  members = instructions.map(instruction => {
    Member {
      instruction,
      left: layout.cells[instruction].left,
      right: layout.cells[instruction].right,
    }
  })

  id = u32(@batches.size)
  @batches.push(Batch {
    members,
    is_next: is_next(wiring, instructions[0]),
    has_destinations,
    kernel: Kernel(calculations),
    outputs,
  })

  @links.push(not_a_link)
  @ids[copy instructions] = id
  @bytes += 448 + 32 * instructions.size
  id
}

// Replaces a batch's route with one that fits. `frame` is the one that the tokens go to.
pub fn Catalog.change_route(edit self, wiring: Wiring, layout: Layout, id: BatchId, frame: Frame) {
  route = if @batches[id].other_routes.find_where(other => other.fits(frame)) is some(at) {
    @batches[id].other_routes.swap_remove(at)
  } else {
    @match_tokens(wiring, layout, id, frame)
  }

  edit batch = @batches[id]
  @links[id] = link_of(wiring, layout, batch.members, route) else not_a_link
  if replace(edit batch.route, route) is some(latest) { batch.other_routes.push(latest) }
  @most_routes = max(@most_routes, batch.other_routes.size + 1)
}

fn link_of(wiring: Wiring, layout: Layout, members: [Member], route: Route) -> Link? {
  [member] = members else return none
  [made_ready] = route.made_ready else return none
  :compute(operation, _) = wiring.actions[member.instruction] else return none
  result = layout.cells[member.instruction].result
  var link = Link { member, result, made_ready, operation }
  for change in route.changes {
    for k in 0..block_size {
      if change.mask[k] == 0 { continue }
      if link.mask != 0 { return none }
      (link.mask, link.expected, link.flipped) =
        (change.mask[k], change.expected[k], change.flipped[k])
      link.word = change.first_word + u32(k)
    }
  }

  link.added_tokens = i32(route.added_tokens)
  link
}

// Follows each of a batch's tokens to its destination, and notes what it finds there.
fn Catalog.match_tokens(
  edit self,
  wiring: Wiring,
  layout: Layout,
  id: BatchId,
  frame: Frame,
) -> Route {
  var conditions = Map<Slot, Bool>(), changes = Map<u32, Change>(), ready = List<u32>()
  var added_tokens = 0
  for member in @batches[id].members {
    wire = match wiring.actions[member.instruction] {
      :compute(_, wire) | :next(wire) => wire
      :switch(if_true, if_false) => {
        holds = is_true(frame.values[member.left])
        conditions[member.left] = holds
        if holds { if_true } else { if_false }
      }
      :output(_) => continue
    }

    for destination in wiring.destinations_of(wire) {
      instruction = destination.instruction
      if destination.other_value is not none {
        ready.push(u32(instruction))
        continue
      }

      (word, own) = layout.bit_of(instruction, destination.side)
      (_, partner) =
        layout.bit_of(instruction, if destination.side == :left { :right } else { :left })
      k = word % block_size
      edit change = changes.get_or_insert(word - k, Change { first_word: word - k })
      change.mask[k] |= own | partner
      change.expected[k] = frame.presence[word] & change.mask[k]
      present = change.expected[k] ^ change.flipped[k]
      if present & own != 0 { panic("a wire has at most one token in each iteration") }

      if present & partner == 0 {
        change.flipped[k] ^= own
        added_tokens += 1
      } else {
        change.flipped[k] ^= partner
        added_tokens -= 1
        ready.push(u32(instruction))
      }
    }
  }

  @bytes += 256 + 104 * changes.size + 8 * conditions.size
  Route {
    conditions: conditions.map((slot, holds) => (slot, holds)),
    changes: changes.values(),
    added_tokens,
    made_ready: @batches_of(wiring, layout, ready),
  }
}
