// Where an iteration's tokens go in its frame.
//
// A frame has a slot for each value, and a presence bit for each operand. A wire has at most one
// value in an iteration, so its tokens share one slot, and differ only in their bits. Instructions
// that are likely to fire together get slots and bits that are side by side.

import ./graphs { Action }
import ./operations { Operation }
import ./stores { Side }
import ./wirings { Wiring }

pub type Slot = u32

// One instruction's part of a frame. The result of a `next` is a slot of the following frame. A
// switch's results are its value's own slot, so neither it nor an output uses `result`.
pub data Cell { left: Slot = 0, right: Slot = 0, result: Slot = 0, position: u32 = 0 }

pub type Layout {
  pub readonly cells: List<Cell>,        // By instruction.
  pub readonly blank_values: List<F64>,  // A new frame's slots, with the constants filled in.
  by_position: List<u32>,
}

// Whether every slot's number would fit in a Slot.
pub fn can_lay_out(wiring: Wiring) -> Bool {
  wiring.wire_count() + wiring.actions.size < Int(u32.max_value())
}

// What an operand reads: a wire's number, or a constant.
type Source = wire(Size) | constant(F64)

pub fn Layout.new(wiring: Wiring) -> Layout {
  sources = sources_of(wiring)
  by_position = in_likely_order(wiring, sources)
  var slots = Slots { by_wire: List.filled(wiring.wire_count(), none) }
  var cells = List.filled(by_position.size, Cell {})
  for position, instruction in by_position {
    cells[instruction].position = u32(position)
    (left, right) = sources[instruction]
    if left is :constant(value) { cells[instruction].left = slots.for_constant(value) }
    if right is :constant(value) { cells[instruction].right = slots.for_constant(value) }
  }

  for instruction in by_position {
    if wiring.actions[instruction] is :compute(_, wire) {
      cells[instruction].result = slots.for_wire(wire.number)
    }
  }

  // This goes in order of instruction, so that a switch comes before whatever reads its results.
  for instruction, edit cell in cells {
    (left, right) = sources[instruction]
    if left is :wire(number) { cell.left = slots.for_wire(number) }
    if right is :wire(number) { cell.right = slots.for_wire(number) }
    match wiring.actions[instruction] {
      :switch(if_true, if_false) => {
        slots.by_wire[if_true.number] = cell.right
        slots.by_wire[if_false.number] = cell.right
      }
      :next(wire) => cell.result = slots.for_wire(wire.number)
      :compute(_, _) | :output(_) => {}
    }
  }

  Layout { cells, blank_values: slots.values, by_position }
}

// Words of presence bits are tested and changed this many at a time.
pub const block_size = 4

// How many words of presence bits a frame has. An instruction's two bits are in the same one.
pub fn Layout.word_count(self) -> Size { (@cells.size / 32 + 1).round_up(block_size) }

// Returns the number of the word that has an operand's presence bit, and that bit.
pub fn Layout.bit_of(self, instruction: Size, side: Side) -> (u32, u64) {
  position = @cells[instruction].position
  (position / 32, u64(1) << (2 * Int(position % 32) + Int(side == :right)))
}

// Returns the instruction and the side of each operand whose bit is set in a word.
pub fn Layout.operands_in(self, word: Size, bits: u64) -> List<(Size, Side)> {
  var operands = List<(Size, Side)>(), rest = bits
  while rest != 0 {
    bit = rest.trailing_zeros()
    operands.push((@by_position[word * 32 + bit / 2], if bit % 2 == 0 { :left } else { :right }))
    rest &= rest - 1
  }

  operands
}

pub fn Layout.slot_of(self, instruction: Size, side: Side) -> Slot {
  if side == :left { @cells[instruction].left } else { @cells[instruction].right }
}

// Slot 0 is the constant 0, which is the right operand of every instruction that has only one.
type Slots { by_wire: List<Slot?>, values: List<F64> = [0.0] }

fn Slots.for_constant(edit self, value: F64) -> Slot {
  if value.bits() == 0 { 0 } else { @add(value) }
}

fn Slots.for_wire(edit self, number: Size) -> Slot {
  slot = @by_wire[number] else @add(0.0)
  @by_wire[number] = slot
  slot
}

fn Slots.add(edit self, value: F64) -> Slot {
  @values.push(value)
  u32(@values.size - 1)
}

fn sources_of(wiring: Wiring) -> List<(Source, Source)> {
  var sources = List.filled(wiring.actions.size, (Source.constant(0.0), Source.constant(0.0)))
  for number in 0..wiring.wire_count() {
    for destination in wiring.destinations_at(number) {
      edit pair = sources[destination.instruction]
      if destination.side == :left { pair.0 = :wire(number) } else { pair.1 = :wire(number) }
      value = destination.other_value else continue
      if destination.side == :left { pair.1 = :constant(value) } else { pair.0 = :constant(value) }
    }
  }

  sources
}

// Sorts the instructions by the step in which they'd fire if their iteration had all its variables
// at once, and then by operation. A bad guess only costs speed.
fn in_likely_order(wiring: Wiring, sources: [(Source, Source)]) -> List<u32> {
  var steps_by_wire = List<Size>.filled(wiring.wire_count(), 0), keys = List<Int>()
  for instruction, action in wiring.actions {
    (left, right) = sources[instruction]
    step = 1 + max(step_of(steps_by_wire, left), step_of(steps_by_wire, right))
    match action {
      :compute(_, wire) => steps_by_wire[wire.number] = step
      :switch(if_true, if_false) => {
        steps_by_wire[if_true.number] = step
        steps_by_wire[if_false.number] = step
      }
      :next(_) | :output(_) => {}
    }

    keys.push(step * (Operation.all.size + 1) + kind_of(action))
  }

  var order = List.filled_by(keys.size, instruction => u32(instruction))
  order.sort_by_int(instruction => keys[instruction])
  order
}

fn step_of(steps_by_wire: [Size], source: Source) -> Size {
  if source is :wire(number) { steps_by_wire[number] } else { 0 }
}

fn kind_of(action: Action) -> Int {
  if action is :compute(operation, _) { Int(operation) } else { Operation.all.size }
}
