// What a graph calculates, with no tokens, steps or throttle. Only claims use this.

import ./graphs { Instruction, Operand, Start, wire_numbered }
import ./operations { Operation, is_true }
import ./stores { Side }

// Where a wire's values come from. A graph has one of these for each wire, in order of number.
pub type Definition =
  | variable(F64, Operand?)  // Its first value, and what `next` was given.
  | computed(Operation, Operand, Operand)
  | switched(Operand, Bool, Operand)   // The condition, what that has to be, and the value.
  | merged(Operand, Operand, Operand)  // The condition, and then the two branches.

// Returns an operand's value in an iteration, or none if that iteration skips it. Only a variable
// takes anything from another iteration.
pub spec fn value_of(wires: [Definition], operand: Operand, iteration: Int) -> F64? {
  opaque

  decreases (max(iteration, 0), rank(operand))

  number = match operand {
    :constant(value) => return value
    :wire(wire) => wire.number
  }

  definition = try wires.get(number)
  if not reads_earlier(definition, number) { return none }
  match definition {
    :variable(first, next) => if iteration <= 0 {
      first
    } else {
      value_of(wires, try next, iteration - 1)
    }
    :computed(operation, left, right) =>
      operation.apply(try value_of(wires, left, iteration), try value_of(wires, right, iteration))
    :switched(condition, side, value) => {
      if is_true(try value_of(wires, condition, iteration)) != side { return none }
      value_of(wires, value, iteration)
    }
    :merged(condition, if_true, if_false) => {
      holds = is_true(try value_of(wires, condition, iteration))
      value_of(wires, if holds { if_true } else { if_false }, iteration)
    }
  }
}

// A wire's mark makes no difference to its values.
pub proof fn marks_are_ignored(wires: [Definition], operand: Operand, iteration: Int) {
  about value_of(wires, operand, iteration)

  claim if operand is :wire(wire) {
    identical(
      value_of(wires, operand, iteration),
      value_of(wires, wire_numbered(wire.number), iteration),
    )
  }
}

// The values that an operand has, from one iteration to the next.
pub spec data Stream { wires: List<Definition>, operand: Operand }

pub spec fn Stream.value(self, iteration: Int) -> F64? { value_of(@wires, @operand, iteration) }

pub spec fn Stream.values_before(self, end: Int) -> [F64] {
  if end <= 0 { return [] }
  earlier = @values_before(end - 1)
  if @value(end - 1) is some(value) { earlier + [value] } else { earlier }
}

pub spec fn Stream.ends_by(self, end: Int) -> Bool {
  every iteration: Size { iteration < end or @value(iteration) is none }
}

// Whether these are all its values, in order of iteration.
pub spec fn Stream.has_just(self, values: [F64]) -> Bool {
  any end: Int { @ends_by(end) and identical(values, @values_before(end)) }
}

// An operand only depends on those with a lower rank.
pub spec fn rank(operand: Operand) -> Int {
  if operand is :wire(wire) { wire.number + 1 } else { 0 }
}

pub spec fn reads_earlier(definition: Definition, number: Int) -> Bool {
  match definition {
    :variable(_, _) => true
    :computed(_, a, b) | :switched(a, _, b) => rank(a) <= number and rank(b) <= number
    :merged(a, b, c) => rank(a) <= number and rank(b) <= number and rank(c) <= number
  }
}

pub spec fn with_next(wires: [Definition], number: Int, next: Operand) -> [Definition] {
  some(:variable(first, _)) = wires.get(number) else return wires
  wires.with_item_at(number, :variable(first, next))
}

// An instruction that has only one operand has 0 for its right one.
pub spec fn operand_of(instruction: Instruction, side: Side) -> Operand {
  if side == :left { instruction.left } else { instruction.right else :constant(0.0) }
}

pub spec fn is_start_of(wires: [Definition], start: Start) -> Bool {
  wires.get(start.wire.number) is some(:variable(first, _)) and identical(first, start.value)
}

// Whether an instruction does its part in the definitions of the wires that it writes.
pub spec fn is_part_of(wires: [Definition], instruction: Instruction) -> Bool {
  (left, right) = (operand_of(instruction, :left), operand_of(instruction, :right))
  if not (1 <= max(rank(left), rank(right)) <= wires.size) { return false }
  match instruction.action {
    :compute(operation, wire) => match wires.get(wire.number) {
      some(:computed(own, a, b)) => own == operation and identical(a, left) and identical(b, right)
      some(:merged(condition, if_true, if_false)) => {
        operation == :gate
          and right is :wire(trigger)
          and wires.get(trigger.number) is some(:switched(tested, side, _))
          and identical(tested, condition)
          and identical(left, if side { if_true } else { if_false })
      }
      else => false
    }
    :switch(if_true, if_false) => {
      identical(wires.get(if_true.number), some(:switched(left, true, right)))
        and identical(wires.get(if_false.number), some(:switched(left, false, right)))
    }
    :next(wire) => wires.get(wire.number) is some(:variable(_, some(next)))
      and identical(next, left)
      and instruction.right is none
    :output(_) => instruction.right is none
  }
}

pub spec fn writes(instruction: Instruction, wire: Int) -> Bool {
  match instruction.action {
    :compute(_, own) | :next(own) => own.number == wire
    :switch(if_true, if_false) => if_true.number == wire or if_false.number == wire
    :output(_) => false
  }
}

// Whether the instruction `first` writes a wire, and no other does but a merge's second gate.
pub spec fn has_writer(
  instructions: [Instruction],
  wires: [Definition],
  wire: Int,
  first: Int,
) -> Bool {
  definition = wires.get(wire) else return false
  (every at, instruction in instructions {
    writes(instruction, wire) == is_writer(definition, first, at)
  })
    and match definition {
      :variable(_, none) => true
      :merged(_, _, _) => is_gate(instructions, wires, first, wire, true)
        and is_gate(instructions, wires, first + 1, wire, false)
      else => 0 <= first < instructions.size
    }
}

pub spec fn is_writer(definition: Definition, first: Int, instruction: Int) -> Bool {
  match definition {
    :variable(_, none) => false
    :merged(_, _, _) => instruction == first or instruction == first + 1
    else => instruction == first
  }
}

spec fn is_gate(
  instructions: [Instruction],
  wires: [Definition],
  at: Int,
  wire: Int,
  side: Bool,
) -> Bool {
  instructions.get(at) is some(gate)
    and gate.right is some(:wire(trigger))
    and trigger.number < wire
    and wires.get(trigger.number) is some(:switched(_, own, :constant(_)))
    and own == side
}

pub spec fn start_count(starts: [Start], wire: Int) -> Int {
  starts.count(start => start.wire.number == wire)
}

// An instruction that fires on the right operands gives its wire the right value.
pub proof fn fires_rightly(
  wires: [Definition],
  instruction: Instruction,
  iteration: Size,
  left: F64,
  right: F64,
) {
  require every number, definition in wires { reads_earlier(definition, number) }
  require is_part_of(wires, instruction)
  require identical(value_of(wires, operand_of(instruction, :left), iteration), some(left))
  require identical(value_of(wires, operand_of(instruction, :right), iteration), some(right))
  claim match instruction.action {
    :compute(operation, wire) =>
      identical(value_of(wires, :wire(wire), iteration), some(operation.apply(left, right)))
    :switch(if_true, if_false) => {
      wire = if is_true(left) { if_true } else { if_false }
      identical(value_of(wires, :wire(wire), iteration), some(right))
    }
    :next(wire) => identical(value_of(wires, :wire(wire), iteration + 1), some(left))
    :output(_) => true
  }
}
