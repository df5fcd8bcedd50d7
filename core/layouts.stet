// Where an iteration's tokens go in its frame.
//
// A frame has a slot for each value, and a presence bit for each operand. A wire has at most one
// value in an iteration, so its tokens share one slot, and differ only in their bits. Instructions
// that are likely to fire together get slots and bits that are side by side.

part proofs/layouts

import ./accounts { needs_pair, operand_at, value_at, value_on }
import ./graphs { Operand, definitions_of, wire_numbered }
import ./meanings { Definition, fires_rightly, rank, value_of }
import ./operations { Operation, is_true }
import ./presence { clearing_lowest, flipping_one, ones }
import ./stores { Side, Tag }
import ./wirings { BareAction, Wiring, other_side }

pub type Slot = u32

// One instruction's part of a frame. The result of a `next` is a slot of the following frame. A
// switch's results are its value's own slot, so neither it nor an output uses `result`.
pub data Cell { left: Slot = 0, right: Slot = 0, result: Slot = 0, position: u32 = 0 }

pub type Layout {
  pub readonly cells: List<Cell>,        // By instruction.
  pub readonly blank_values: List<F64>,  // A new frame's slots, with the constants filled in.
  by_position: List<u32>,
  // The run's `Policy.is_watched`, which batches all read from here.
  pub readonly is_watched: Bool,
  pub readonly wiring: ProofOnly<Wiring>,
  // By slot, the wire or constant that it was made for.
  pub readonly origins: ProofOnly<List<Operand>>,
  by_wire: ProofOnly<List<Slot?>>,
}
  claim @cells.size == @wiring.actions.size and is_order_of(@by_position, @cells)
  claim @origins.size == @blank_values.size and has_constants(@origins, @blank_values)

  // A wire's writers and its readers all use one slot.
  claim every instruction, cell in @cells {
    has_slots(@wiring, @by_wire, @origins, instruction, cell)
  }

  // So wires that share a slot never have different values in one iteration.
  claim every wire: Size {
    if @by_wire.get(wire) is some(some(slot)) {
      slot < @origins.size
        and is_copy_of(definitions_of(@wiring.graph), wire_numbered(wire), @origins[slot])
    }
  }

pub spec fn has_constants(origins: [Operand], values: [F64]) -> Bool {
  every slot, origin in origins {
    origin is not :constant(value) or identical(values.get(slot), some(value))
  }
}

// The one value that a slot can have in an iteration.
pub spec fn Layout.value_in(self, slot: Int, iteration: Int) -> F64? {
  value_on(@wiring, try @origins.get(slot), iteration)
}

// Whether an operand has a value in this iteration, and that's in its slot.
pub spec fn is_loaded(
  layout: Layout,
  values: [F64],
  iteration: Int,
  instruction: Int,
  side: Side,
) -> Bool {
  values.get(layout.slot_at(instruction, side)) is some(value)
    and identical(value_at(layout.wiring, instruction, side, iteration), some(value))
}

// Whether each slot that has changed now has its one value for this iteration.
pub spec fn keeps_values(layout: Layout, iteration: Int, before: [F64], after: [F64]) -> Bool {
  opaque

  after.size == before.size and every slot, value in after {
    identical(value, before[slot]) or identical(layout.value_in(slot, iteration), some(value))
  }
}

// So no result can overwrite a constant, or an operand that's still to be used.
pub proof fn operands_are_kept(layout: Layout, iteration: Size, before: [F64], after: [F64]) {
  about keeps_values(layout, iteration, before, after)

  require keeps_values(layout, iteration, before, after)

  claim after.size == before.size
  claim if has_constants(layout.origins, before) { has_constants(layout.origins, after) }
  claim every instruction in 0..layout.cells.size {
    every side: Side {
      if is_loaded(layout, before, iteration, instruction, side) {
        is_loaded(layout, after, iteration, instruction, side)
      }
    }
  }
}

pub proof fn constant_is_loaded(
  layout: Layout,
  values: [F64],
  iteration: Size,
  instruction: Size,
  side: Side,
) {
  require instruction < layout.cells.size and has_constants(layout.origins, values)
  require operand_at(layout.wiring, instruction, side) is :constant(_)
  claim is_loaded(layout, values, iteration, instruction, side)
}

// A result's slot is for that result, and is the one that its readers use.
pub proof fn slot_is_for_result(
  layout: Layout,
  instruction: Size,
  iteration: Size,
  target: Size,
  left: F64,
  right: F64,
) {
  require instruction < layout.cells.size
  require target == iteration + Int(layout.wiring.actions[instruction] is :next(_))
  require identical(value_at(layout.wiring, instruction, :left, iteration), some(left))
  require identical(value_at(layout.wiring, instruction, :right, iteration), some(right))

  spec cell = layout.cells[instruction]
  claim match layout.wiring.actions[instruction] {
    :compute(operation, wire) =>
      layout.carries(cell.result, wire, target, operation.apply(left, right))
    :switch(if_true, if_false) =>
      layout.carries(cell.right, if is_true(left) { if_true } else { if_false }, target, right)
    :next(wire) => layout.carries(cell.result, wire, target, left)
    :output(_) => true
  }

  graph = layout.wiring.graph
  fires_rightly(definitions_of(graph), graph.instructions[instruction], iteration, left, right)
}

// Whether a wire has this value in an iteration, and this slot.
pub spec fn Layout.carries(self, slot: Int, wire: Size, iteration: Int, value: F64) -> Bool {
  0 <= slot < @blank_values.size
    and identical(@value_in(slot, iteration), some(value))
    and identical(value_on(@wiring, wire_numbered(wire), iteration), some(value))
    and every tag: Tag {
      if operand_at(@wiring, tag.instruction, tag.side) is :wire(own) and own.number == wire {
        @slot_at(tag.instruction, tag.side) == slot
      }
    }
}

// What the slots have once every value of an iteration is in.
pub spec fn Layout.goal(self, values: [F64], iteration: Int) -> [F64] {
  opaque

  claim result.size == values.size
  claim every slot, value in result {
    identical(value, @value_in(slot, iteration) else values[slot])
  }

  range_list(0, values.size)
    .map(slot => @value_in(slot, iteration) else (values.get(slot) else 0.0))
}

// An operand's slot is for that operand's value, whatever else shares it.
pub proof fn slot_is_for_operand(layout: Layout, instruction: Size, side: Side, iteration: Size) {
  require instruction < layout.cells.size
  claim 0 <= layout.slot_at(instruction, side) < layout.blank_values.size
  claim if value_at(layout.wiring, instruction, side, iteration) is some(value) {
    identical(layout.value_in(layout.slot_at(instruction, side), iteration), some(value))
  }
}

// Whether every slot's number would fit in a Slot.
pub fn can_lay_out(wiring: Wiring) -> Bool {
  wiring.wire_count() + wiring.actions.size < Int(u32.max_value())
}

pub fn Layout.new(wiring: Wiring, is_watched: Bool) -> Layout {
  claim identical(result.wiring, wiring)
  claim result.is_indexed() == (is_watched and wiring.actions.size > most_without_index)
  claim result.is_watched == is_watched

  sources = sources_of(wiring)
  by_position = in_likely_order(wiring, sources)
  var slots = Slots { by_wire: List.filled(wiring.wire_count(), none) }
  var cells = List.filled(by_position.size, Cell {})
  for position, instruction in by_position {
    invariant slots.is_valid(wiring) and cells.size == by_position.size
    invariant every at in 0..position {
      cells[by_position[at]].position == at
        and has_constant_slots(wiring, slots.origins, by_position[at], cells[by_position[at]])
    }

    cells[instruction].position = u32(position)
    (left, right) = sources[instruction]
    if left is :constant(value) {
      cells[instruction].left = slots.for_constant(value, proof_only(wiring))
    }

    if right is :constant(value) {
      cells[instruction].right = slots.for_constant(value, proof_only(wiring))
    }
  }

  for position, instruction in by_position {
    invariant slots.is_valid(wiring) and is_order_of(by_position, cells)
    invariant every at, cell in cells {
      has_constant_slots(wiring, slots.origins, at, cell)
        and (cell.position >= position or has_result_slot(wiring, slots.by_wire, at, cell))
    }

    if wiring.actions[instruction] is :compute(_, wire) {
      cells[instruction].result = slots.for_wire(wire, proof_only(wiring))
    }
  }

  // This goes in order of instruction, so that a switch comes before whatever reads its results.
  for instruction in 0..cells.size {
    invariant slots.is_valid(wiring) and is_order_of(by_position, cells)
    invariant every at, cell in cells {
      has_constant_slots(wiring, slots.origins, at, cell)
        and has_result_slot(wiring, slots.by_wire, at, cell)
        and (at >= instruction or has_slots(wiring, slots.by_wire, slots.origins, at, cell))
    }

    edit cell = cells[instruction]
    (left, right) = sources[instruction]
    if left is :wire(wire) { cell.left = slots.for_wire(wire, proof_only(wiring)) }
    if right is :wire(wire) { cell.right = slots.for_wire(wire, proof_only(wiring)) }
    match wiring.actions[instruction] {
      :switch(if_true, if_false) => {
        proof switch_copies(definitions_of(wiring.graph), if_true, slots.origins[cell.right])
        proof switch_copies(definitions_of(wiring.graph), if_false, slots.origins[cell.right])
        slots.by_wire[if_true] = cell.right
        slots.by_wire[if_false] = cell.right
      }
      :next(wire) => cell.result = slots.for_wire(wire, proof_only(wiring))
      :compute(_, _) | :output(_) => {}
    }
  }

  Layout {
    cells,
    blank_values: slots.values,
    by_position,
    is_watched,
    wiring: proof_only(wiring),
    origins: slots.origins,
    by_wire: proof_only(slots.by_wire),
  }
}

// Words of presence bits are tested and changed this many at a time.
pub const block_size = 4

// How many words of presence bits a frame has. An instruction's two bits are in the same one.
pub fn Layout.word_count(self) -> Size { (@cells.size / 32 + 1).round_up(block_size) }

// Going through the presence bits of this many instructions takes about as long as listing a token.
const most_without_index = 2048

// Whether each frame keeps an index of where its tokens are. A run that's watched may have them
// listed after every step.
pub fn Layout.is_indexed(self) -> Bool { @is_watched and @cells.size > most_without_index }

// How many blocks a frame's index has to have room for.
pub fn Layout.index_size(self) -> Size {
  if @is_indexed() { @word_count() / block_size } else { 0 }
}

// An operand's presence bit is at this place in this word.
pub spec fn Layout.word_of(self, instruction: Int) -> Int {
  if @cells.get(instruction) is some(cell) { cell.position / 32 } else { -1 }
}

pub spec fn Layout.place_of(self, instruction: Int, side: Side) -> Int {
  claim 0 <= result < 64

  cell = @cells.get(instruction) else return 0
  2 * (cell.position % 32) + Int(side == :right)
}

// Whether an operand's bit is set in the word with this number.
pub spec fn Layout.is_in_word(self, word: Int, bits: u64, instruction: Int, side: Side) -> Bool {
  word >= 0 and @word_of(instruction) == word and has_bit(bits, @place_of(instruction, side))
}

// Returns the number of the word that has an operand's presence bit, and that bit.
pub fn Layout.bit_of(self, instruction: Size, side: Side) -> (u32, u64) {
  claim result.0 == @word_of(instruction) and result.1 == u64(1) << @place_of(instruction, side)

  position = @cells[instruction].position
  (position / 32, u64(1) << (2 * Int(position % 32) + Int(side == :right)))
}

// Adds the instruction and the side of each operand whose bit is set in a word.
pub inline fn Layout.add_operands(self, word: Size, bits: u64, edit operands: List<(Size, Side)>) {
  claim operands.size == old operands.size + ones(bits)
  claim every (instruction, side) in operands {
    (old operands).has((instruction, side)) or @is_in_word(word, bits, instruction, side)
  }

  claim every tag: Tag {
    operands.count_of((tag.instruction, tag.side))
      == (old operands).count_of((tag.instruction, tag.side))
        + Int(@is_in_word(word, bits, tag.instruction, tag.side))
  }

  var rest = bits
  while rest != 0 {
    invariant operands.size + ones(rest) == old operands.size + ones(bits)
    invariant every k in 0..64 {
      if has_bit(rest, k) { has_bit(bits, k) }
    }

    invariant every tag: Tag {
      operands.count_of((tag.instruction, tag.side))
          + Int(@is_in_word(word, rest, tag.instruction, tag.side))
        == (old operands).count_of((tag.instruction, tag.side))
          + Int(@is_in_word(word, bits, tag.instruction, tag.side))
    }

    proof clearing_lowest(rest)
    proof flipping_one(rest, rest.trailing_zeros())
    bit = rest.trailing_zeros()
    operands.push((@by_position[word * 32 + bit / 2], if bit % 2 == 0 { :left } else { :right }))
    rest &= rest - 1
  }
}

pub spec fn Layout.slot_at(self, instruction: Int, side: Side) -> Int {
  cell = @cells.get(instruction) else return -1
  if side == :left { cell.left } else { cell.right }
}

pub fn Layout.slot_of(self, instruction: Size, side: Side) -> Slot {
  if side == :left { @cells[instruction].left } else { @cells[instruction].right }
}

// Slot 0 is the constant 0, which is the right operand of every instruction that has only one.
type Slots {
  by_wire: List<Slot?>,
  values: List<F64> = [0.0],
  origins: ProofOnly<List<Operand>> = proof_only([:constant(0.0)]),
}

fn Slots.for_constant(edit self, value: F64, wiring: ProofOnly<Wiring>) -> Slot {
  proved require @is_valid(wiring)
  claim @is_valid(wiring) and (old self).are_kept_in(self)
  claim identical(@origins.get(result), some(:constant(value)))

  if value.bits() == 0 { 0 } else { @add(value, proof_only(:constant(value))) }
}

fn Slots.for_wire(edit self, wire: Size, wiring: ProofOnly<Wiring>) -> Slot {
  proved require @is_valid(wiring)
  claim @is_valid(wiring) and (old self).are_kept_in(self)
  claim is_slot_of(@by_wire, @origins, result, wire_numbered(wire))

  slot = @by_wire[wire] else @add(0.0, proof_only(wire_numbered(wire)))
  @by_wire[wire] = slot
  slot
}

fn Slots.add(edit self, blank_value: F64, origin: ProofOnly<Operand>) -> Slot {
  @origins = proof_only(@origins + [origin])
  @values.push(blank_value)
  u32(@values.size - 1)
}

// An operand, with just the number of its wire.
type Source = wire(Size) | constant(F64)

// Returns each instruction's operands.
fn sources_of(wiring: Wiring) -> List<(Source, Source)> {
  claim result.size == wiring.actions.size
  claim every instruction in 0..result.size {
    has_source(wiring, result, instruction, :left)
      and has_source(wiring, result, instruction, :right)
  }

  var sources = List.filled(wiring.actions.size, (Source.constant(0.0), Source.constant(0.0)))
  for number in 0..wiring.wire_count() {
    destinations = wiring.destinations_of(number)
    for done, destination in destinations {
      invariant sources.size == wiring.actions.size and are_noted_below(wiring, sources, number)
      invariant every one in destinations[..done] {
        is_noted(wiring, sources, one.instruction, one.side)
      }

      edit pair = sources[destination.instruction]
      wire = Source.wire(number)
      if destination.side == :left { pair.0 = wire } else { pair.1 = wire }
      value = destination.other_value else continue
      if destination.side == :left { pair.1 = :constant(value) } else { pair.0 = :constant(value) }
    }
  }

  prove every instruction in 0..sources.size {
    has_source(wiring, sources, instruction, :left)
      and has_source(wiring, sources, instruction, :right)
  } by {
    prove is_noted_below(wiring, sources, wiring.wire_count(), Tag {
      instruction,
      side: :left,
      iteration: 0,
    })

    prove is_noted_below(wiring, sources, wiring.wire_count(), Tag {
      instruction,
      side: :right,
      iteration: 0,
    })
  }

  sources
}

// Sorts the instructions by the step in which they'd fire if their iteration had all its variables
// at once, and then by operation. A bad guess only costs speed.
fn in_likely_order(wiring: Wiring, sources: [(Source, Source)]) -> List<u32> {
  claim result.size == wiring.actions.size
    and every instruction in result { instruction < result.size }
  claim every j in 0..result.size {
    every i in 0..j { result[i] != result[j] }
  }

  claim every instruction in 0..result.size {
    any listed in result { listed == instruction }
  }

  var steps_by_wire = List<Size>.filled(wiring.wire_count(), 0), keys = List<Int>()
  for instruction, action in wiring.actions {
    (left, right) = sources[instruction]
    step = 1 + max(step_of(steps_by_wire, left), step_of(steps_by_wire, right))
    match action {
      :compute(_, wire) => steps_by_wire[wire] = step
      :switch(if_true, if_false) => {
        steps_by_wire[if_true] = step
        steps_by_wire[if_false] = step
      }
      :next(_) | :output(_) => {}
    }

    keys.push(step * (Operation.all.size + 1) + kind_of(action))
  }

  var order = List.filled_by(keys.size, instruction => u32(instruction))
  order.sort_by_int(instruction => keys[instruction])
  order
}

fn step_of(steps_by_wire: [Size], source: Source) -> Size {
  if source is :wire(wire) { steps_by_wire[wire] } else { 0 }
}

fn kind_of(action: BareAction) -> Int {
  if action is :compute(operation, _) { Int(operation) } else { Operation.all.size }
}
