// The arithmetic of instructions that fire together, sorted so that each operation is one loop.

import ./layouts { Slot }
import ./operations { Operation }

// No result in a kernel is an operand in it too, so the order of its calculations doesn't matter.
pub data Calculation { operation: Operation, left: Slot, right: Slot, result: Slot }

pub type Kernel { groups: List<Group> }

type Group { operation: Operation, slots: List<Slots> }
type Slots { left: Slot, right: Slot, result: Slot }

pub fn Kernel.new(take calculations: List<Calculation>) -> Kernel {
  calculations.sort_by_int(one => Int(one.operation))
  groups = calculations.chunks_by(one => one.operation).map(alike => Group {
    operation: alike[0].operation,
    slots: alike.map(one => Slots { left: one.left, right: one.right, result: one.result }),
  })

  Kernel { groups }
}

pub fn Kernel.compute(self, edit values: [F64]) {
  for group in @groups {
    for slots in group.slots {
      values[slots.result] = group.operation.apply(values[slots.left], values[slots.right])
    }
  }
}

// Passes each left operand on unchanged, to its result's slot in another frame.
pub fn Kernel.carry(self, from: [F64], edit to: [F64]) {
  for group in @groups {
    for slots in group.slots { to[slots.result] = from[slots.left] }
  }
}
