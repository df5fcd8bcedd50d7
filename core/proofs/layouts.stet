// Why a layout's slots and positions are as it claims.

part of layouts

// Whether `operand` has the value of `origin` in every iteration in which it has any.
spec fn is_copy_of(wires: [Definition], operand: Operand, origin: Operand) -> Bool {
  opaque

  every iteration: Size {
    value_of(wires, operand, iteration) is none
      or identical(value_of(wires, operand, iteration), value_of(wires, origin, iteration))
  }
}

proof fn is_own_copy(wires: [Definition], operand: Operand) {
  about is_copy_of(wires, operand, operand)
  claim is_copy_of(wires, operand, operand)
}

proof fn switch_copies(wires: [Definition], wire: Size, origin: Operand) {
  require wires.get(wire) is some(:switched(_, _, value)) and is_copy_of(wires, value, origin)
  claim is_copy_of(wires, wire_numbered(wire), origin)
}

// Whether each instruction has a position of its own.
spec fn is_order_of(by_position: [u32], cells: [Cell]) -> Bool {
  by_position.size == cells.size and every at in 0..cells.size {
    by_position[at] < cells.size
      and cells[by_position[at]].position == at
      and cells[at].position < cells.size
      and by_position[cells[at].position] == at
  }
}

spec fn has_source(
  wiring: Wiring,
  sources: [(Source, Source)],
  instruction: Int,
  side: Side,
) -> Bool {
  sources.get(instruction) is some(pair)
    and identical(
      if side == :left { pair.0 } else { pair.1 },
      source_of(operand_at(wiring, instruction, side)),
    )
}

spec fn source_of(operand: Operand) -> Source {
  match operand {
    :wire(wire) => :wire(wire.number)
    :constant(value) => :constant(value)
  }
}

// Whether `sources` has an operand that's a wire, and any constant beside it.
spec fn is_noted(
  wiring: Wiring,
  sources: [(Source, Source)],
  instruction: Int,
  side: Side,
) -> Bool {
  has_source(wiring, sources, instruction, side)
    and (needs_pair(wiring, instruction)
      or has_source(wiring, sources, instruction, other_side(side)))
}

spec fn is_noted_below(wiring: Wiring, sources: [(Source, Source)], wire: Int, tag: Tag) -> Bool {
  not (1 <= rank(operand_at(wiring, tag.instruction, tag.side)) <= wire)
    or is_noted(wiring, sources, tag.instruction, tag.side)
}

spec fn are_noted_below(wiring: Wiring, sources: [(Source, Source)], wire: Int) -> Bool {
  every tag: Tag { is_noted_below(wiring, sources, wire, tag) }
}

// Whether each slot stands for the wires that have it, and starts with any constant that it's for.
spec fn Slots.is_valid(self, wiring: Wiring) -> Bool {
  @by_wire.size == wiring.graph.wire_count
    and @origins.size == @values.size
    and identical(@origins.get(0), some(:constant(0.0)))
    and has_constants(@origins, @values)
    and every wire: Size {
      if @by_wire.get(wire) is some(some(slot)) {
        slot < @origins.size
          and is_copy_of(definitions_of(wiring.graph), wire_numbered(wire), @origins[slot])
      }
    }
}

// Whether `later` has all the same slots, and perhaps more.
spec fn Slots.are_kept_in(self, later: Slots) -> Bool {
  @origins.size <= later.origins.size
    and (every slot, origin in @origins { identical(later.origins[slot], origin) })
    and every number, slot in @by_wire { slot is none or later.by_wire.get(number) == some(slot) }
}

spec fn is_slot_of(by_wire: [Slot?], origins: [Operand], slot: Slot, operand: Operand) -> Bool {
  match operand {
    :wire(wire) => by_wire.get(wire.number) is some(some(own)) and own == slot
    :constant(_) => identical(origins.get(slot), some(operand))
  }
}

spec fn has_slots(
  wiring: Wiring,
  by_wire: [Slot?],
  origins: [Operand],
  instruction: Int,
  cell: Cell,
) -> Bool {
  is_slot_of(by_wire, origins, cell.left, operand_at(wiring, instruction, :left))
    and is_slot_of(by_wire, origins, cell.right, operand_at(wiring, instruction, :right))
    and match wiring.actions.get(instruction) {
      some(:compute(_, wire)) | some(:next(wire)) =>
        is_slot_of(by_wire, origins, cell.result, wire_numbered(wire))
      some(:switch(if_true, if_false)) => {
        is_slot_of(by_wire, origins, cell.right, wire_numbered(if_true))
          and is_slot_of(by_wire, origins, cell.right, wire_numbered(if_false))
      }
      else => true
    }
}

spec fn has_constant_slots(
  wiring: Wiring,
  origins: [Operand],
  instruction: Int,
  cell: Cell,
) -> Bool {
  (left, right) = (operand_at(wiring, instruction, :left), operand_at(wiring, instruction, :right))
  (left is :wire(_) or identical(origins.get(cell.left), some(left)))
    and (right is :wire(_) or identical(origins.get(cell.right), some(right)))
}

spec fn has_result_slot(wiring: Wiring, by_wire: [Slot?], instruction: Int, cell: Cell) -> Bool {
  wiring.actions.get(instruction) is not some(:compute(_, wire))
    or is_slot_of(by_wire, [], cell.result, wire_numbered(wire))
}
