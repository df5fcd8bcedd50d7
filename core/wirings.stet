// A graph as the machine needs it: what each instruction does, and where each wire leads.

import ./graphs { Action, Graph, Operand, Wire }
import ./stores { Side }

// An operand that a wire leads to. If the instruction's other operand is also a wire, then
// `other_value` is none, and a token has to go through the store.
pub data Destination { instruction: Size, side: Side, other_value: F64? }

pub type Wiring {
  pub readonly actions: List<Action>,  // By instruction.
  destinations: List<Destination>,     // In order of wire, and then of instruction.
  bounds: List<Size>,                  // Wire w has the destinations bounds[w]..bounds[w + 1].
}

pub fn Wiring.new(graph: Graph) -> Wiring {
  var bounds = List<Size>.filled(graph.wire_count + 1, 0), total = 0
  for instruction in graph.instructions {
    if instruction.left is :wire(wire) { bounds[wire.number] += 1 }
    if instruction.right is some(:wire(wire)) { bounds[wire.number] += 1 }
  }

  for edit bound in bounds {
    total += bound
    bound = total
  }

  // Each wire's part is filled from its end, which leaves its bound at its start.
  blank = Destination { instruction: 0, side: :left, other_value: none }
  var destinations = List.filled(total, blank)
  for instruction, operands in reverse graph.instructions {
    left = operands.left
    right = operands.right else :constant(0.0)
    for (side, own, other) in [(Side.right, right, left), (Side.left, left, right)] {
      :wire(wire) = own else continue
      bounds[wire.number] -= 1
      destinations[bounds[wire.number]] = Destination {
        instruction,
        side,
        other_value: constant_of(other),
      }
    }
  }

  Wiring {
    actions: graph.instructions.map(instruction => instruction.action),
    destinations,
    bounds,
  }
}

pub fn Wiring.wire_count(self) -> Size { @bounds.size - 1 }

pub fn Wiring.destinations_of(self, wire: Wire) -> [Destination] { @destinations_at(wire.number) }

pub fn Wiring.destinations_at(self, wire_number: Size) -> [Destination] {
  @destinations[@bounds[wire_number]..@bounds[wire_number + 1]]
}

fn constant_of(operand: Operand) -> F64? {
  if operand is :constant(value) { value } else { none }
}
