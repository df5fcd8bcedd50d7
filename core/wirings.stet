// A graph as the machine needs it: what each instruction does, and where each wire leads.

part proofs/wirings

import ./graphs { Action, Graph, Instruction, Operand, Output }
import ./meanings { operand_of, rank }
import ./operations { Operation }
import ./stores { Side, Tag }

// An operand that a wire leads to. If the instruction's other operand is also a wire, then
// `other_value` is none, and a token has to go through the store.
pub data Destination { instruction: Size, side: Side, other_value: F64? }

// An action with just the numbers of its wires, since their marks would only slow a run.
pub type BareAction = compute(Operation, Size) | switch(Size, Size) | next(Size) | output(Output)

pub fn bare(action: Action) -> BareAction {
  match action {
    :compute(operation, wire) => :compute(operation, wire.number)
    :switch(if_true, if_false) => :switch(if_true.number, if_false.number)
    :next(wire) => :next(wire.number)
    :output(output) => :output(output)
  }
}

pub type Wiring {
  pub readonly actions: List<BareAction>,  // By instruction.
  destinations: List<Destination>,         // In order of wire, and then of instruction.
  bounds: List<Size>,                      // Wire w has the destinations bounds[w]..bounds[w + 1].
  pub readonly graph: ProofOnly<Graph>,
}
  claim @actions.size == @graph.instructions.size and @bounds.size == @graph.wire_count + 1
  claim every at, action in @actions { identical(action, bare(@graph.instructions[at].action)) }
  claim every wire in 0..@bounds.size - 1 {
    @bounds[wire] <= @bounds[wire + 1] <= @destinations.size
      and are_readers_from(
        @graph.instructions,
        0,
        wire,
        @destinations[@bounds[wire]..@bounds[wire + 1]],
      )
  }

// Whether these are the operands that read a wire, each listed once.
pub spec fn are_readers(
  instructions: [Instruction],
  wire: Int,
  destinations: [Destination],
) -> Bool {
  (every destination in destinations { is_reader(instructions, wire, destination) })
    and every tag: Tag {
      count_for(destinations, tag)
        == Int(rank(operand_in(instructions, tag.instruction, tag.side)) == wire + 1)
    }
}

pub spec fn is_reader(instructions: [Instruction], wire: Int, destination: Destination) -> Bool {
  Destination { instruction, side, other_value } = destination
  wire >= 0
    and rank(operand_in(instructions, instruction, side)) == wire + 1
    and match operand_in(instructions, instruction, other_side(side)) {
      :wire(_) => other_value is none
      :constant(value) => identical(other_value, some(value))
    }
}

// How many of these are the operand that a tag names.
pub spec fn count_for(destinations: [Destination], tag: Tag) -> Int {
  destinations.count(one => one.instruction == tag.instruction and one.side == tag.side)
}

pub spec fn operand_in(instructions: [Instruction], number: Int, side: Side) -> Operand {
  instruction = instructions.get(number) else return :constant(0.0)
  operand_of(instruction, side)
}

pub spec fn other_side(side: Side) -> Side {
  if side == :left { :right } else { :left }
}

pub fn Wiring.new(graph: Graph) -> Wiring {
  claim identical(result.graph, graph)

  spec instructions = graph.instructions
  var bounds = List<Size>.filled(graph.wire_count + 1, 0), total = 0
  bounds[..graph.wire_count].copy_from(graphs.reader_counts_of(graph))
  prove every wire, bound in bounds {
    bound == read_count(instructions, 2 * instructions.size, wire)
  } by {
    counts_agree(instructions, instructions.size, wire)
  }

  for done, edit bound in bounds {
    invariant total == start_of(bounds, done) and is_ascending(bounds[..done])

    total += bound
    bound = total
  }

  // Each wire's part is filled from its end, which leaves its bound at its start.
  spec ends = bounds
  blank = Destination { instruction: 0, side: :left, other_value: none }
  var destinations = List.filled(total, blank)
  prove is_filled_from(instructions, 2 * instructions.size, ends, bounds, destinations)

  var actions = List.filled(graph.instructions.size, BareAction.next(0))
  for instruction, operands in reverse graph.instructions {
    invariant every at in instruction..actions.size {
      identical(actions[at], bare(instructions[at].action))
    }

    invariant is_filled_from(instructions, 2 * instruction, ends, bounds, destinations)

    actions[instruction] = bare(operands.action)
    left = operands.left
    right = operands.right else :constant(0.0)
    for (side, own, other) in [(Side.right, right, left), (Side.left, left, right)] {
      destination = Destination { instruction, side, other_value: constant_of(other) }
      list_under(
        own,
        destination,
        edit bounds,
        edit destinations,
        proof_only(instructions),
        proof_only(ends),
      )
    }
  }

  Wiring { actions, destinations, bounds, graph: proof_only(graph) }
}

// Adds an operand to the front of its wire's part of `destinations`, unless it's a constant.
inline fn list_under(
  operand: Operand,
  destination: Destination,
  edit bounds: [Size],
  edit destinations: [Destination],
  instructions: ProofOnly<List<Instruction>>,
  ends: ProofOnly<List<Size>>,
) {
  spec at = 2 * destination.instruction + Int(destination.side == :right)
  proved require identical(
    operand,
    operand_in(instructions, destination.instruction, destination.side),
  )
  proved require operand is not :wire(wire) or is_reader(instructions, wire.number, destination)
  proved require is_ascending(ends)
    and is_filled_from(instructions, at + 1, ends, bounds, destinations)
  claim is_filled_from(instructions, at, ends, bounds, destinations)

  if operand is :wire(wire) {
    bounds[wire.number] -= 1
    destinations[bounds[wire.number]] = destination
  }

  prove every wire in 0..ends.size {
    are_readers_from(instructions, at, wire, destinations[bounds[wire]..ends[wire]])
  } by {
    spec after = destinations[bounds[wire]..ends[wire]]
    if reads(instructions, at, wire) { adds_reader(instructions, at, wire, after) }
  }
}

pub fn Wiring.wire_count(self) -> Size { @bounds.size - 1 }

pub fn Wiring.destinations_of(self, wire_number: Size) -> [Destination] {
  claim are_readers(@graph.instructions, wire_number, result)

  @destinations[@bounds[wire_number]..@bounds[wire_number + 1]]
}

fn constant_of(operand: Operand) -> F64? {
  if operand is :constant(value) { value } else { none }
}
