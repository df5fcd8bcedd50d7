// A program for the machine: instructions, and the wires that carry tokens between them.
//
// An instruction can only read wires that already exist, and the calls here never give a wire two
// tokens in one iteration. So tokens can't collide, and a graph's results don't depend on timing.
// Only `next` leads back to an earlier wire, and its token belongs to the following iteration.
//
// A wire or an output has the mark of the calls that led to it, up to and including the one that
// returned it. It belongs to every graph that began with those calls, and to no other.

import ./marks { Digest, Mark }
import ./meanings {
  Definition, has_writer, is_part_of, is_start_of, operand_of, rank, reads_earlier, start_count,
}
import ./operations { Operation }

pub type Wire { pub readonly number: Size, mark: Mark }

Wire is Equal

// A wire's values depend only on its number, so a proof can use this in place of the real one.
pub spec fn wire_numbered(number: Size) -> Operand { :wire(Wire { number, mark: 0 }) }

// A constant is part of its instruction. It's never a token, so every iteration can use it.
pub type Operand = wire(Wire) | constant(F64)

// Identifies one of a graph's streams of results.
pub type Output { pub readonly number: Size, mark: Mark }

Output is Equal

// What an instruction does when it fires, and where its result goes.
pub type Action = compute(Operation, Wire) | switch(Wire, Wire) | next(Wire) | output(Output)

pub data Instruction { action: Action, left: Operand, right: Operand? }

// A token that's on a wire when the run begins, in iteration 0.
pub data Start { wire: Wire, value: F64 }

pub type Graph {
  pub readonly instructions: List<Instruction> = [],
  pub readonly starts: List<Start> = [],
  pub readonly wire_count: Size = 0,
  pub readonly output_count: Size = 0,
  outputs: List<Output> = [],        // By number.
  awaiting_next: Set<Size> = Set(),  // The wires from `start` that have no `next` yet.
  ledger: Ledger = Ledger {},
}
  // The instructions and the starting tokens carry out the wires' definitions.
  claim @ledger.origins.definitions.size == @wire_count
  claim every number, definition in @ledger.origins.definitions {
    reads_earlier(definition, number)
  }
  claim every instruction in @instructions { is_part_of(@ledger.origins.definitions, instruction) }
  claim every start in @starts { is_start_of(@ledger.origins.definitions, start) }
  claim every wire in @awaiting_next {
    @ledger.origins.definitions.get(wire) is some(:variable(_, none))
  }
  claim switches_come_first(@instructions)

  // No call gives a wire a second source of tokens, or two outputs one number.
  claim @ledger.origins.writers.size == @wire_count
    and @ledger.origins.next_writer == @instructions.size
  claim every wire, writer in @ledger.origins.writers {
    has_writer(@instructions, @ledger.origins.definitions, wire, writer)
  }
  claim every wire, definition in @ledger.origins.definitions {
    start_count(@starts, wire) == Int(definition is :variable(_, _))
  }
  claim are_numbered(@instructions, @output_count)

  // No call lets in a wire that the graph didn't make, or forgets one that it did.
  claim @ledger.wires.size == @wire_count
    and every number, wire in @ledger.wires { wire.number == number }
  claim @outputs.size == @output_count
  claim every start in @starts { is_among(@ledger.wires, :wire(start.wire)) }
  claim every instruction in @instructions { uses_only(@ledger.wires, @outputs, instruction) }
  claim every pub method {
    (old @ledger.wires).is_prefix_of(@ledger.wires) and (old @outputs).is_prefix_of(@outputs)
  }

  claim @ledger.reader_counts.size == @wire_count
    and are_counted(@instructions, @ledger.reader_counts)

  // A call that fails leaves the graph as it was.
  claim every pub method {
    if fails { identical(self, old self) }
  }

// What a graph keeps track of as its calls add wires and instructions. A Graph's claims don't hold
// halfway through a call, so the helpers that do one part of it have to be methods of this instead.
type Ledger {
  wires: List<Wire> = [],          // By number.
  reader_counts: List<Size> = [],  // By wire. These save each run a pass over the instructions.
  digest: Digest = Digest(),       // Of the calls that have succeeded.
  origins: ProofOnly<Origins> =
    proof_only(Origins { definitions: [], writers: [], next_writer: 0 }),
}

// By wire, its definition and the number of the instruction that writes it. `next_writer` is the
// number that the next instruction will have.
spec data Origins { definitions: List<Definition>, writers: List<Int>, next_writer: Int }

pub fn outputs_of(graph: Graph) -> [Output] { graph.outputs }
pub fn reader_counts_of(graph: Graph) -> [Size] { graph.ledger.reader_counts }

pub spec fn writers_of(graph: Graph) -> [Int] { graph.ledger.origins.writers }
pub spec fn definitions_of(graph: Graph) -> [Definition] { graph.ledger.origins.definitions }

// Whether an operand is a constant, or one of these wires.
spec fn is_among(wires: [Wire], operand: Operand) -> Bool {
  operand is not :wire(wire) or wires.get(wire.number) == wire
}

spec fn has_foreign(graph: Graph, operands: [Operand]) -> Bool {
  any operand in operands { not is_among(graph.ledger.wires, operand) }
}

spec fn uses_only(wires: [Wire], outputs: [Output], instruction: Instruction) -> Bool {
  is_among(wires, operand_of(instruction, :left))
    and is_among(wires, operand_of(instruction, :right))
    and match instruction.action {
      :compute(_, wire) | :next(wire) => is_among(wires, :wire(wire))
      :switch(if_true, if_false) =>
        is_among(wires, :wire(if_true)) and is_among(wires, :wire(if_false))
      :output(output) => outputs.get(output.number) == output
    }
}

// How many of these instructions' operands read this wire.
pub spec fn reader_count(instructions: [Instruction], wire: Int) -> Int {
  instructions.count(one => rank(operand_of(one, :left)) == wire + 1)
    + instructions.count(one => rank(operand_of(one, :right)) == wire + 1)
}

spec fn are_counted(instructions: [Instruction], reader_counts: [Size]) -> Bool {
  every wire, count in reader_counts { count == reader_count(instructions, wire) }
}

pub spec fn are_numbered(instructions: [Instruction], output_count: Int) -> Bool {
  every later, instruction in instructions {
    if instruction.action is :output(output) {
      output.number < output_count and every earlier in instructions[..later] {
        earlier.action is not :output(other) or other.number < output.number
      }
    }
  }
}

// Nothing reads or writes a switch's wires until after the switch.
pub spec fn switches_come_first(instructions: [Instruction]) -> Bool {
  every later in 0..instructions.size {
    every earlier in 0..later + 1 {
      if instructions[later].action is :switch(if_true, if_false) {
        rank(operand_of(instructions[earlier], :left)) <= min(if_true.number, if_false.number)
          and rank(operand_of(instructions[earlier], :right))
            <= min(if_true.number, if_false.number)
          and (earlier == later
            or instructions[earlier].action is not :switch(a, b)
            or max(a.number, b.number) < min(if_true.number, if_false.number))
      }
    }
  }
}

pub type BuildError = only_constants | unknown_wire | not_a_variable | second_next

BuildError is Shown {
  fn text(self) -> Text {
    match self {
      :only_constants => "an instruction needs a wire, since only a token can make it fire"
      :unknown_wire => "that wire belongs to another graph"
      :not_a_variable => "next can only feed a wire that start returned"
      :second_next => "that variable already has a next value, so merge the two first"
    }
  }
}

pub fn Graph.new() -> Graph { Graph {} }

// Returns a wire that has one token, in iteration 0. Pass it to `next` to make it a loop variable.
pub fn Graph.start(edit self, value: F64) -> Operand {
  @ledger.digest.add(:start, [:constant(value)])
  wire = @ledger.new_wire(edit @wire_count, proof_only(:variable(value, none)))
  @starts.push(Start { wire, value })
  _ = @awaiting_next.add(wire.number)
  :wire(wire)
}

// Makes each token on `value` the value of `variable` in the following iteration. A loop ends when
// no token reaches its `next` instructions, so put a switch before each.
pub fn Graph.next(edit self, variable: Operand, value: Operand) fails BuildError {
  claim (fails :unknown_wire) == has_foreign(old self, [variable, value])

  @check_known(variable)
  @check_operands(value, none)
  :wire(wire) = variable else fail :not_a_variable
  if not @awaiting_next.has(wire.number) {
    fail if @starts.any(start => start.wire == wire) { :second_next } else { :not_a_variable }
  }

  @ledger.digest.add(:next, [variable, value])
  _ = @awaiting_next.swap_remove(wire.number)
  @ledger.origins = proof_only(
    Origins {
      ..@ledger.origins,
      definitions: meanings.with_next(@ledger.origins.definitions, wire.number, value),
      writers: @ledger.origins.writers.with_item_at(wire.number, @instructions.size),
    }
  )
  @ledger.add_instruction(edit @instructions, Instruction {
    action: :next(wire),
    left: value,
    right: none,
  })
}

// Records every token that reaches `value`.
pub fn Graph.output(edit self, value: Operand) -> Output fails BuildError {
  claim (fails :unknown_wire) == has_foreign(old self, [value])

  @check_operands(value, none)
  @ledger.digest.add(:output, [value])
  output = Output { number: @output_count, mark: @ledger.digest.mark() }
  @outputs.push(output)
  @output_count += 1
  @ledger.add_instruction(edit @instructions, Instruction {
    action: :output(output),
    left: value,
    right: none,
  })

  output
}

pub fn Graph.add(edit self, a: Operand, b: Operand) -> Operand fails BuildError {
  @compute(:add, a, b)
}

pub fn Graph.subtract(edit self, a: Operand, b: Operand) -> Operand fails BuildError {
  @compute(:subtract, a, b)
}

pub fn Graph.multiply(edit self, a: Operand, b: Operand) -> Operand fails BuildError {
  @compute(:multiply, a, b)
}

pub fn Graph.divide(edit self, a: Operand, b: Operand) -> Operand fails BuildError {
  @compute(:divide, a, b)
}

pub fn Graph.min(edit self, a: Operand, b: Operand) -> Operand fails BuildError {
  @compute(:min, a, b)
}

pub fn Graph.max(edit self, a: Operand, b: Operand) -> Operand fails BuildError {
  @compute(:max, a, b)
}

pub fn Graph.negate(edit self, a: Operand) -> Operand fails BuildError {
  @compute(:negate, a, none)
}

pub fn Graph.abs(edit self, a: Operand) -> Operand fails BuildError { @compute(:abs, a, none) }
pub fn Graph.floor(edit self, a: Operand) -> Operand fails BuildError { @compute(:floor, a, none) }
pub fn Graph.sqrt(edit self, a: Operand) -> Operand fails BuildError { @compute(:sqrt, a, none) }

pub fn Graph.sin(edit self, radians: Operand) -> Operand fails BuildError {
  @compute(:sin, radians, none)
}

pub fn Graph.cos(edit self, radians: Operand) -> Operand fails BuildError {
  @compute(:cos, radians, none)
}

// A comparison gives 1 if it holds, and otherwise 0.
pub fn Graph.less(edit self, a: Operand, b: Operand) -> Operand fails BuildError {
  @compute(:less, a, b)
}

pub fn Graph.equal(edit self, a: Operand, b: Operand) -> Operand fails BuildError {
  @compute(:equal, a, b)
}

pub fn Graph.less_or_equal(edit self, a: Operand, b: Operand) -> Operand fails BuildError {
  @compute(:less_or_equal, a, b)
}

// Passes `value` on once `trigger` has arrived too. This also turns a constant into a token.
pub fn Graph.gate(edit self, value: Operand, trigger: Operand) -> Operand fails BuildError {
  @compute(:gate, value, trigger)
}

// Returns two wires. `value` goes to the first if `condition` is true, which is anything but zero,
// and otherwise to the second. A wire that nothing reads gets no tokens, so either can be ignored.
pub fn Graph.switch(edit self, condition: Operand, value: Operand) -> (Operand, Operand)
    fails BuildError {
  claim (fails :unknown_wire) == has_foreign(old self, [condition, value])

  @check_operands(condition, value)
  @ledger.digest.add(:switch, [condition, value])
  @add_switch(condition, value)
}

fn Graph.add_switch(edit self, condition: Operand, value: Operand) -> (Operand, Operand) {
  proved require is_among(@ledger.wires, condition) and is_among(@ledger.wires, value)
  proved require condition is :wire(_) or value is :wire(_)

  if_true = @ledger.new_wire(edit @wire_count, proof_only(:switched(condition, true, value)))
  if_false = @ledger.new_wire(edit @wire_count, proof_only(:switched(condition, false, value)))
  @ledger.add_instruction(edit @instructions, Instruction {
    action: :switch(if_true, if_false),
    left: condition,
    right: value,
  })

  (:wire(if_true), :wire(if_false))
}

// Joins the two branches of a switch, by passing on the one that `condition` chooses. If the other
// one gets a token too, nothing will consume it, and the graph stalls.
pub fn Graph.merge(edit self, condition: Operand, if_true: Operand, if_false: Operand) -> Operand
    fails BuildError {
  claim (fails :unknown_wire) == has_foreign(old self, [condition, if_true, if_false])

  @check_known(if_true)
  @check_known(if_false)
  @check_operands(condition, none)
  @ledger.digest.add(:merge, [condition, if_true, if_false])

  // Both gates write to one wire, but the switch only opens one of them in each iteration.
  (true_trigger, false_trigger) = @add_switch(condition, :constant(0.0))
  wire = @ledger.new_wire(edit @wire_count, proof_only(:merged(condition, if_true, if_false)))
  action = Action.compute(:gate, wire)
  @ledger.add_instruction(edit @instructions, Instruction {
    action,
    left: if_true,
    right: true_trigger,
  })

  // Without this step, it takes a long search to count both gates' operands at once.
  prove are_counted(@instructions, @ledger.reader_counts)
  @ledger.add_instruction(edit @instructions, Instruction {
    action,
    left: if_false,
    right: false_trigger,
  })

  :wire(wire)
}

fn Graph.compute(edit self, operation: Operation, left: Operand, right: Operand?) -> Operand
    fails BuildError {
  claim (fails :unknown_wire) == has_foreign(old self, [left, right else left])

  @check_operands(left, right)
  @ledger.digest.add(:compute(operation), [left, right else :constant(0.0)])
  wire = @ledger.new_wire(
    edit @wire_count,
    proof_only(:computed(operation, left, right else :constant(0.0))),
  )
  @ledger.add_instruction(edit @instructions, Instruction {
    action: :compute(operation, wire),
    left,
    right,
  })

  :wire(wire)
}

// The call has to be in the digest already, and the instruction that writes the wire has to be
// added next.
fn Ledger.new_wire(edit self, edit count: Size, definition: ProofOnly<Definition>) -> Wire {
  @origins = proof_only(
    Origins {
      ..@origins,
      definitions: @origins.definitions + [definition],
      writers: @origins.writers + [@origins.next_writer],
    }
  )
  wire = Wire { number: count, mark: @digest.mark() }
  @wires.push(wire)
  @reader_counts.push(0)
  count += 1
  wire
}

fn Ledger.add_instruction(
  edit self,
  edit instructions: List<Instruction>,
  instruction: Instruction,
) {
  if instruction.left is :wire(wire) { @reader_counts[wire.number] += 1 }
  if instruction.right is some(:wire(wire)) { @reader_counts[wire.number] += 1 }
  instructions.push(instruction)
  @origins = proof_only(Origins { ..@origins, next_writer: instructions.size })
}

fn Graph.check_operands(self, left: Operand, right: Operand?) fails BuildError {
  @check_known(left)
  if right is some(operand) { @check_known(operand) }
  if left is not :wire(_) and right is not some(:wire(_)) { fail :only_constants }
}

fn Graph.check_known(self, operand: Operand) fails BuildError {
  if operand is :wire(wire) and @ledger.wires.get(wire.number) != wire { fail :unknown_wire }
}

// Lists the starting tokens and then the numbered instructions, one on each line.
pub fn Graph.listing(self) -> Text {
  var text = ""
  for start in @starts {
    text.add("start {signed_text(start.value)} -> {start.wire}\n")
  }

  for number, instruction in @instructions { text.add("{number}: {instruction}\n") }
  text
}

Wire is Shown {
  fn text(self) -> Text { "w{@number}" }
}

Operand is Shown {
  fn text(self) -> Text {
    match self {
      :wire(wire) => "{wire}"
      :constant(value) => signed_text(value)
    }
  }
}

// Stet writes -0 as 0, but a graph can tell them apart.
fn signed_text(value: F64) -> Text {
  if value.bits() == (-0.0).bits() { "-0" } else { "{value}" }
}

Instruction is Shown {
  fn text(self) -> Text {
    operands = if @right is some(right) { "{@left} {right}" } else { "{@left}" }
    match @action {
      :compute(operation, wire) => "{operation.name} {operands} -> {wire}"
      :switch(if_true, if_false) => "switch {operands} -> {if_true} else {if_false}"
      :next(wire) => "next {operands} -> {wire}"
      :output(_) => "output {operands}"
    }
  }
}
