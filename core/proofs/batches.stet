// Why a route does what matching its tokens one by one would, in any frame that it fits.

part of batches

// What happened when a batch's tokens were matched one by one.
pub spec data Outcome {
  values: List<F64>,  // The frame's, for the conditions.
  sent: List<Destination>,
  ready: List<u32>,

  // Every word of presence bits, and which of the bits were looked at.
  before: List<u64>,
  after: List<u64>,
  mask: List<u64>,
}

spec fn is_set(layout: Layout, words: [u64], instruction: Int, side: Side) -> Bool {
  words.get(layout.word_of(instruction)) is some(bits)
    and has_bit(bits, layout.place_of(instruction, side))
}

// Each token that was sent is now waiting or part of a firing, and only the masked bits had a say.
spec fn Outcome.is_valid(self, layout: Layout, added_tokens: Int) -> Bool {
  opaque

  @before.size == layout.word_count()
    and @after.size == @before.size
    and @mask.size == @before.size
    and added_tokens == ones_in(@after) - ones_in(@before)
    and (every word, mask in @mask {
      (@before[word] ^ @after[word]) & mask == @before[word] ^ @after[word]
    })
    and (every instruction in @ready { instruction < layout.cells.size })
    and every tag: Tag { @accounts_for(layout, tag) }
}

spec fn Outcome.accounts_for(self, layout: Layout, tag: Tag) -> Bool {
  Tag { instruction, side, .. } = tag
  waits = is_set(layout, @after, instruction, side)
  (not takes_token(layout.wiring, tag)
      or Int(waits) + times_in(@ready, instruction)
        == Int(is_set(layout, @before, instruction, side)) + count_for(@sent, tag))
    and if is_set(layout, @mask, instruction, side) {
      needs_pair(layout.wiring, instruction)
        and is_set(layout, @mask, instruction, other_side(side))
        and not (waits and is_set(layout, @after, instruction, other_side(side)))
    } else {
      waits == is_set(layout, @before, instruction, side)
    }
}

// Whether these are the words of an outcome that have any mask, a block at a time.
spec fn are_changes_of(changes: [Change], outcome: Outcome) -> Bool {
  (every change in changes { is_change_of(change, outcome) })
    and (every j in 0..changes.size {
      every i in 0..j { changes[i].first_word != changes[j].first_word }
    })
    and every word, mask in outcome.mask { mask == 0 or is_covered(changes, word) }
}

spec fn is_covered(changes: [Change], word: Int) -> Bool {
  any change in changes { change.first_word == word - word % block_size }
}

spec fn is_change_of(change: Change, outcome: Outcome) -> Bool {
  change.first_word % block_size == 0 and every k in 0..block_size {
    is_word_of(
      outcome,
      change.first_word + k,
      change.mask[k],
      change.expected[k],
      change.flipped[k],
    )
  }
}

spec fn is_word_of(outcome: Outcome, word: Int, mask: u64, expected: u64, flipped: u64) -> Bool {
  outcome.mask.get(word) == mask
    and outcome.before.get(word) is some(before)
    and outcome.after.get(word) is some(after)
    and expected == before & mask
    and flipped == before ^ after
}

spec fn Outcome.is_sent_by(self, layout: Layout, instructions: [u32]) -> Bool {
  opaque

  every tag: Tag {
    count_for(@sent, tag) == arrivals(layout, instructions, @values, tag)
  }
}

// Whether a frame has the bits that an outcome looked at.
spec fn Outcome.has_same_bits(self, presence: [u64]) -> Bool {
  presence.size == @mask.size
    and @before.size == @mask.size
    and every word, mask in @mask { presence[word] & mask == @before[word] & mask }
}

spec fn Outcome.is_applied(self, before: [u64], after: [u64]) -> Bool {
  after.size == before.size
    and @before.size == before.size
    and @after.size == before.size
    and every word, bits in after { bits == before[word] ^ (@before[word] ^ @after[word]) }
}

// Whether each switch goes the same way with either list of values.
spec fn choose_alike(layout: Layout, instructions: [u32], a: [F64], b: [F64]) -> Bool {
  every instruction in instructions {
    if is_switch(layout, instruction) {
      choice_of(layout, instruction, a) == choice_of(layout, instruction, b)
    }
  }
}

spec fn is_switch(layout: Layout, instruction: Int) -> Bool {
  layout.wiring.actions.get(instruction) is some(:switch(_, _))
}

spec fn has_conditions(
  layout: Layout,
  instructions: [u32],
  values: [F64],
  conditions: [(Slot, Bool)],
) -> Bool {
  every instruction in instructions {
    if is_switch(layout, instruction) {
      any (slot, holds) in conditions {
        slot == layout.slot_at(instruction, :left)
          and holds == choice_of(layout, instruction, values)
      }
    }
  }
}

proof fn replays_one_word(bits: u64, before: u64, after: u64, mask: u64) {
  require bits & mask == before & mask and (before ^ after) & mask == before ^ after
  claim ones(bits ^ (before ^ after)) - ones(bits) == ones(after) - ones(before)
  claim every k in 0..64 {
    if has_bit(mask, k) {
      has_bit(bits, k) == has_bit(before, k)
        and has_bit(bits ^ (before ^ after), k) == has_bit(after, k)
    } else {
      has_bit(bits ^ (before ^ after), k) == has_bit(bits, k)
    }
  } by bits

  flipping_masked(bits, mask, before ^ after)
  flipping_masked(before, mask, before ^ after)
  prove before ^ (before ^ after) == after by bits
}

proof fn replays_bits(
  layout: Layout,
  outcome: Outcome,
  added_tokens: Int,
  before: [u64],
  after: [u64],
) {
  require outcome.is_valid(layout, added_tokens)
    and outcome.has_same_bits(before)
    and outcome.is_applied(before, after)
  claim ones_in(after) == ones_in(before) + added_tokens
  claim every tag: Tag {
    Tag { instruction, side, .. } = tag
    if is_set(layout, outcome.mask, instruction, side) {
      is_set(layout, before, instruction, side) == is_set(layout, outcome.before, instruction, side)
        and is_set(layout, after, instruction, side)
          == is_set(layout, outcome.after, instruction, side)
    } else {
      is_set(layout, after, instruction, side) == is_set(layout, before, instruction, side)
    }
  }

  prove every word in 0..before.size {
    ones(after[word]) - ones(before[word]) == ones(outcome.after[word]) - ones(outcome.before[word])
  } by {
    replays_one_word(before[word], outcome.before[word], outcome.after[word], outcome.mask[word])
  }

  prove every end in 0..before.size + 1 {
    ones_in(after[..end]) - ones_in(before[..end])
      == ones_in(outcome.after[..end]) - ones_in(outcome.before[..end])
  }
}

// An outcome can be reused in any frame that has the same conditions and the same masked bits.
proof fn replays(
  layout: Layout,
  instructions: [u32],
  outcome: Outcome,
  added_tokens: Int,
  before: Frame,
  after: Frame,
) {
  require outcome.is_valid(layout, added_tokens) and outcome.is_sent_by(layout, instructions)
  require choose_alike(layout, instructions, outcome.values, before.values)
  require outcome.has_same_bits(before.presence)
    and outcome.is_applied(before.presence, after.presence)
  require before.is_valid(layout)
    and has_results(layout, instructions, before.values, before.iteration)
  require identical(after.values, before.values) and after.iteration == before.iteration
  require after.token_count == before.token_count + added_tokens
  require (after.index is none) == (before.index is none) and after.has_sound_index()
  claim is_matched(layout, instructions, before, after, outcome.ready)

  replays_bits(layout, outcome, added_tokens, before.presence, after.presence)
  prove every tag: Tag {
    if takes_token(layout.wiring, tag) {
      Int(after.has(layout, tag.instruction, tag.side)) + times_in(outcome.ready, tag.instruction)
        == Int(before.has(layout, tag.instruction, tag.side))
          + arrivals(layout, instructions, before.values, tag)
    }
  } by {
    count_same(
      instructions,
      one => feeds(layout, one, outcome.values, tag),
      one => feeds(layout, one, before.values, tag),
    )
  }

  prove every instruction in 0..layout.cells.size {
    every side: Side {
      if after.has(layout, instruction, side) {
        needs_pair(layout.wiring, instruction)
          and not after.has(layout, instruction, other_side(side))
          and is_loaded(layout, after.values, after.iteration, instruction, side)
      }
    }
  } by {
    prove outcome.accounts_for(layout, Tag { instruction, side, iteration: 0 })
    prove outcome.accounts_for(layout, Tag { instruction, side: other_side(side), iteration: 0 })
    prove takes_token(layout.wiring, Tag { instruction, side, iteration: 0 })
      or not after.has(layout, instruction, side)
  }

  prove every instruction in outcome.ready {
    every side: Side {
      is_loaded(layout, after.values, after.iteration, instruction, side)
    }
  } by {
    if not takes_token(layout.wiring, Tag { instruction, side, iteration: 0 }) {
      constant_is_loaded(layout, after.values, after.iteration, instruction, side)
    }
  }
}

// Whether a route is for a batch of these instructions. `lists` has every batch's instructions.
pub spec fn Route.is_for(self, layout: Layout, lists: [List<u32>], instructions: [u32]) -> Bool {
  @follows(layout, instructions) and are_batches_of(lists, @made_ready, @outcome.ready)
}

pub spec fn Route.follows(self, layout: Layout, instructions: [u32]) -> Bool {
  opaque

  @outcome.is_valid(layout, @added_tokens)
    and @outcome.is_sent_by(layout, instructions)
    and are_changes_of(@changes, @outcome)
    and has_conditions(layout, instructions, @outcome.values, @conditions)
}

pub spec fn Route.is_open(self, frame: Frame) -> Bool {
  (every change in @changes {
    every k in 0..block_size {
      frame.presence.get(change.first_word + k) is some(bits)
        and bits & change.mask[k] == change.expected[k]
    }
  })
    and every (slot, holds) in @conditions {
      frame.values.get(slot) is some(value) and is_true(value) == holds
    }
}

// Whether a link is one calculation, and does what a route does.
pub spec fn Link.is_for(self, layout: Layout, instructions: [u32], route: Route) -> Bool {
  opaque

  instructions == [@member.instruction]
    and is_member(layout, @member)
    and layout.wiring.actions.get(@member.instruction) is some(:compute(operation, _))
    and operation == @operation
    and layout.cells[@member.instruction].result == @result
    and route.made_ready == [@made_ready]
    and route.added_tokens == @added_tokens
    and is_word_of(route.outcome, @word, @mask, @expected, @flipped)
    and every word, mask in route.outcome.mask { mask == 0 or word == @word }
}

proof fn link_follows(layout: Layout, link: Link, route: Route, before: [u64], after: [u64]) {
  require link.is_for(layout, [link.member.instruction], route)
    and route.follows(layout, [link.member.instruction])
  require before.size == layout.word_count()
    and link.word < before.size
    and before[link.word] & link.mask == link.expected
  require after == before.with_item_at(link.word, before[link.word] ^ link.flipped)
  claim route.outcome.has_same_bits(before) and route.outcome.is_applied(before, after)

  prove route.outcome.is_valid(layout, route.added_tokens)
}

pub spec fn Batch.is_routed(
  self,
  layout: Layout,
  lists: [List<u32>],
  instructions: [u32],
  link: Link,
) -> Bool {
  (every route in @other_routes { route.is_for(layout, lists, instructions) })
    and (@route is not some(latest) or latest.is_for(layout, lists, instructions))
    and (link.mask == 0 and link.expected == 1
      or @route is some(route) and link.is_for(layout, instructions, route))
}

proof fn runs_are_batches(lists: [List<u32>], ids: [BatchId], runs: [List<u32>]) {
  require ids.size == runs.size and every i, id in ids { lists.get(id) == runs[i] }
  claim every instruction: Int {
    times_listed(lists, ids, instruction) == times_in(runs.flat_map(run => run), instruction)
  }

  if ids.size > 0 {
    runs_are_batches(lists, ids[..ids.size - 1], runs[..ids.size - 1])
  }
}

pub proof fn stay_batches_of(
  lists: [List<u32>],
  longer: [List<u32>],
  ids: [BatchId],
  instructions: [u32],
) {
  about are_batches_of(lists, ids, instructions), are_batches_of(longer, ids, instructions)

  require lists.is_prefix_of(longer) and are_batches_of(lists, ids, instructions)

  claim are_batches_of(longer, ids, instructions)
}

proof fn stay_alike(lists: [List<u32>], longer: [List<u32>], a: [BatchId], b: [BatchId]) {
  about are_alike(lists, a, b), are_alike(longer, a, b)

  require lists.is_prefix_of(longer) and are_alike(lists, a, b)

  claim are_alike(longer, a, b)
}

spec fn Draft.is_valid(self, layout: Layout, frame: Frame) -> Bool {
  @outcome.is_valid(layout, @added_tokens)
    and @outcome.ready == @ready
    and @outcome.before == frame.presence
    and identical(@outcome.values, frame.values)
    and (every first_word, change in @changes {
      change.first_word == first_word and is_change_of(change, @outcome)
    })
    and every word: u32 {
      (@outcome.mask.get(word) else 0) == 0 or @changes.has(word - word % block_size)
    }
}

// What following one token does to the word that has its bit and its partner's.
proof fn follows_one_word(before: u64, after: u64, mask: u64, own: Int, partner: Int) {
  require 0 <= own < 64,
    0 <= partner < 64,
    own != partner,
    (before ^ after) & mask == before ^ after

  spec wider = mask | (u64(1) << own | u64(1) << partner)
  claim every k in 0..64 {
    has_bit(wider, k) == (has_bit(mask, k) or k == own or k == partner)
  } by bits

  claim (((before & wider) ^ (before ^ after)) & (u64(1) << own) != 0)
    == has_bit(after, own) by bits
  claim (((before & wider) ^ (before ^ after)) & (u64(1) << partner) != 0)
    == has_bit(after, partner) by bits
  claim (before ^ (after ^ (u64(1) << own))) & wider == before ^ (after ^ (u64(1) << own)) by bits
  claim (before ^ (after ^ (u64(1) << partner))) & wider
    == before ^ (after ^ (u64(1) << partner)) by bits
  claim (before ^ after) ^ (u64(1) << own) == before ^ (after ^ (u64(1) << own)) by bits
  claim (before ^ after) ^ (u64(1) << partner) == before ^ (after ^ (u64(1) << partner)) by bits
}

// Whether a batch that fires in one frame has its results go to the other.
spec fn leads_to(layout: Layout, instructions: [u32], from: Frame, to: Frame) -> Bool {
  from.is_valid(layout)
    and to.is_valid(layout)
    and has_operands(layout, instructions, from.values, from.iteration)
    and every instruction in instructions {
      if layout.wiring.actions.get(instruction) is some(:next(_)) {
        to.iteration == from.iteration + 1
      } else {
        identical(to, from)
      }
    }
}

// The calculation's operands are at their goals, and its result's goal is what it gives.
spec fn has_goal(layout: Layout, one: Calculation, from: Frame, to: Frame) -> Bool {
  from.values.get(one.left) is some(left)
    and from.values.get(one.right) is some(right)
    and identical(layout.value_in(one.left, from.iteration), some(left))
    and identical(layout.value_in(one.right, from.iteration), some(right))
    and one.result < to.values.size
    and identical(layout.value_in(one.result, to.iteration), some(one.operation.apply(left, right)))
}

proof fn one_has_goal(
  layout: Layout,
  instructions: [u32],
  instruction: u32,
  from: Frame,
  to: Frame,
) {
  require leads_to(layout, instructions, from, to) and instructions.has(instruction)
  claim calculation_of(layout, instruction) is not some(one) or has_goal(layout, one, from, to)

  prove is_loaded(layout, from.values, from.iteration, instruction, :left)
    and is_loaded(layout, from.values, from.iteration, instruction, :right)

  cell = layout.cells[instruction]
  slot_is_for_result(
    layout,
    instruction,
    from.iteration,
    to.iteration,
    from.values[cell.left],
    from.values[cell.right],
  )
}

proof fn has_goals(layout: Layout, batch: Batch, instructions: [u32], from: Frame, to: Frame) {
  require batch.is_for(layout, instructions) and leads_to(layout, instructions, from, to)
  claim every one in batch.kernel.calculations {
    has_goal(layout, one, from, to) and (one.operation == :gate or not batch.is_next)
  }

  prove every instruction in instructions {
    calculation_of(layout, instruction) is not some(one) or has_goal(layout, one, from, to)
  } by {
    one_has_goal(layout, instructions, instruction, from, to)
  }
}

proof fn reaches_goals(
  layout: Layout,
  batch: Batch,
  instructions: [u32],
  from: Frame,
  to: Frame,
  after: Frame,
) {
  spec goal = layout.goal(to.values, to.iteration)

  require batch.is_for(layout, instructions) and leads_to(layout, instructions, from, to)
  require identical(after, Frame { ..to, values: after.values })
    and has_neared(to.values, after.values, goal)
  require every one in batch.kernel.calculations { is_at_goal(after.values, goal, one.result) }

  claim keeps_values(layout, to.iteration, to.values, after.values) and after.is_valid(layout)
  claim have_fired(
    layout,
    instructions,
    firings_of(layout, instructions, from.iteration),
    after.values,
    to.iteration,
  )

  has_goals(layout, batch, instructions, from, to)
  results_are_in(layout, instructions, from, to, after)
}

proof fn results_are_in(layout: Layout, instructions: [u32], from: Frame, to: Frame, after: Frame) {
  spec firings = firings_of(layout, instructions, from.iteration)

  require leads_to(layout, instructions, from, to)
    and identical(after, Frame { ..to, values: after.values })
  require keeps_values(layout, to.iteration, to.values, after.values)
  require every instruction in instructions {
    calculation_of(layout, instruction) is not some(one)
      or identical(after.values.get(one.result), layout.value_in(one.result, to.iteration))
  }

  claim after.is_valid(layout)
    and have_fired(layout, instructions, firings, after.values, to.iteration)

  prove every i, instruction in instructions {
    every tag: Tag {
      sends(layout.wiring, firings[i], tag)
          == (tag.iteration == to.iteration and feeds(layout, instruction, after.values, tag))
        and (not feeds(layout, instruction, after.values, tag)
          or is_loaded(layout, after.values, to.iteration, tag.instruction, tag.side))
    }
  } by {
    prove is_loaded(layout, from.values, from.iteration, instruction, :left)
      and is_loaded(layout, from.values, from.iteration, instruction, :right)

    slot_is_for_result(
      layout,
      instruction,
      from.iteration,
      to.iteration,
      firings[i].left,
      firings[i].right,
    )
  }

  prove has_results(layout, instructions, after.values, to.iteration)
}

proof fn lists_outputs(layout: Layout, instructions: [u32], frame: Frame) {
  spec outputs = instructions.filter_map(instruction => output_of(layout, instruction))
  spec emissions = emissions_of(layout.wiring, firings_of(layout, instructions, frame.iteration))

  require every instruction in instructions {
    is_loaded(layout, frame.values, frame.iteration, instruction, :left)
  }

  claim emissions.size == outputs.size and every i, emission in emissions {
    emission.output == outputs[i].0
      and emission.iteration == frame.iteration
      and identical(frame.values.get(outputs[i].1), some(emission.value))
  }

  if instructions.size > 0 {
    earlier = instructions[..instructions.size - 1]
    lists_outputs(layout, earlier, frame)
  }
}

pub proof fn consumes_own_operands(layout: Layout, instructions: [u32], iteration: Size) {
  spec firings = firings_of(layout, instructions, iteration)
  claim every tag: Tag {
    consumed_by(firings, tag)
      == if tag.iteration == iteration { times_in(instructions, tag.instruction) } else { 0 }
  }
}

pub proof fn sends_nothing(layout: Layout, batch: Batch, instructions: [u32], iteration: Size) {
  require batch.is_for(layout, instructions) and batch.is_next and not batch.has_destinations
  claim every tag: Tag {
    sent_by(layout.wiring, firings_of(layout, instructions, iteration), tag) == 0
  }

  prove every tag: Tag {
    every firing in firings_of(layout, instructions, iteration) {
      not sends(layout.wiring, firing, tag)
    }
  }
}

pub proof fn keep_operands(
  layout: Layout,
  instructions: [u32],
  iteration: Size,
  before: [F64],
  after: [F64],
) {
  about has_operands(layout, instructions, before, iteration),
    keeps_values(layout, iteration, before, after)

  require has_operands(layout, instructions, before, iteration)
    and keeps_values(layout, iteration, before, after)

  claim has_operands(layout, instructions, after, iteration)
}

pub proof fn stay_fired(
  layout: Layout,
  instructions: [u32],
  firings: [Firing],
  iteration: Size,
  before: [F64],
  after: [F64],
) {
  require every instruction in instructions {
    layout.wiring.actions.get(instruction) is some(:next(_))
  }

  require have_fired(layout, instructions, firings, before, iteration)
    and keeps_values(layout, iteration, before, after)
  claim have_fired(layout, instructions, firings, after, iteration)
}

pub proof fn share_operands(
  layout: Layout,
  lists: [List<u32>],
  ids: [BatchId],
  instructions: [u32],
  frame: Frame,
) {
  require are_batches_of(lists, ids, instructions)
    and has_operands(layout, instructions, frame.values, frame.iteration)
  claim every id in ids {
    id < lists.size and has_operands(layout, lists[id], frame.values, frame.iteration)
  }

  prove every id in ids {
    every instruction in lists[id] { instructions.has(instruction) }
  } by {
    prove times_in(lists[id], instruction) > 0
  }
}

// A link is one instruction, which isn't an output.
pub proof fn links_fire_one(catalog: Catalog, id: BatchId, frame: Frame) {
  spec firings = firings_of(catalog.layout, catalog.lists.get(id) else [], frame.iteration)

  require catalog.links.get(id) is some(link)
    and frame.presence.get(link.word) is some(bits)
    and bits & link.mask == link.expected
  require has_operands(catalog.layout, catalog.lists[id], frame.values, frame.iteration)

  spec member = catalog.links[id].member
  claim firings.size == 1
    and emission_of(catalog.layout.wiring, firings[0]) is none
    and firings[0].instruction == member.instruction
  claim identical(frame.values.get(member.left), some(firings[0].left))
    and identical(frame.values.get(member.right), some(firings[0].right))

  prove catalog.batches[id].route is some(route)
    and catalog.links[id].is_for(catalog.layout, catalog.lists[id], route)
}

pub proof fn merges_operands(
  layout: Layout,
  lists: [List<u32>],
  longer: [List<u32>],
  parts: [BatchId],
  merged: [BatchId],
  frame: Frame,
) {
  require lists.is_prefix_of(longer) and are_alike(longer, parts, merged)
  require every id in parts {
    id < lists.size and has_operands(layout, lists[id], frame.values, frame.iteration)
  }

  claim every id in merged {
    id < longer.size and has_operands(layout, longer[id], frame.values, frame.iteration)
  }

  claim every instruction: Int {
    times_listed(longer, merged, instruction) == times_listed(lists, parts, instruction)
  }

  prove every id in merged {
    every instruction in longer[id] {
      any part in parts { lists[part].has(instruction) }
    }
  } by {
    prove times_listed(longer, merged, instruction) > 0
  }
}
