// Compares graphs with a model in which each wire and output keeps the whole list of calls that led
// to it. It belongs to just the graphs whose own calls begin with that list.

import dataflow { BuildError, Graph, Machine, Operand, Output, Report, Wire }
import ./helpers/probes { refuses }

table Kind      | arity: Size {
  start         | 1
  next          | 2
  output        | 1
  switch        | 2
  merge         | 3
  add           | 2
  subtract      | 2
  multiply      | 2
  divide        | 2
  min           | 2
  max           | 2
  less          | 2
  less_or_equal | 2
  equal         | 2
  gate          | 2
  negate        | 1
  abs           | 1
  floor         | 1
  sqrt          | 1
  sin           | 1
  cos           | 1
}

// `position` tells apart the wires of one call.
data Origin { calls: List<Text>, position: Size }

type Model {
  graph: Graph = Graph(),
  calls: List<Text> = [],
  wires: List<(Operand, Origin)> = [],  // In order of number.
  outputs: List<(Output, Origin)> = [],
}

fn Model.has(self, origin: Origin) -> Bool { @calls.first_items(origin.calls.size) == origin.calls }

// A constant is given by its bits, so that the model doesn't rely on how a listing writes numbers.
fn exact_text(operand: Operand) -> Text {
  if operand is :constant(value) { "{value.bits()}" } else { "{operand}" }
}

// Makes a call with as many of the operands as it takes.
fn Model.call(edit self, kind: Kind, operands: [Operand; 3]) fails BuildError {
  (a, b, c) = (operands[0], operands[1], operands[2])
  calls = @calls + ["{kind.name} {operands[..kind.arity].map(exact_text)}"]
  wires: List<Operand> = match kind {
    :start => {
      :constant(value) = a else return
      [@graph.start(value)]
    }
    :next => {
      @graph.next(a, b)
      []
    }
    :output => {
      @outputs.push((@graph.output(a), Origin { calls, position: 0 }))
      []
    }
    :switch => {
      (if_true, if_false) = @graph.switch(a, b)
      [if_true, if_false]
    }
    :merge => {
      merged = @graph.merge(a, b, c)
      @graph.instructions.last_items(2).filter_map(gate => gate.right) + [merged]
    }
    :add => [@graph.add(a, b)]
    :subtract => [@graph.subtract(a, b)]
    :multiply => [@graph.multiply(a, b)]
    :divide => [@graph.divide(a, b)]
    :min => [@graph.min(a, b)]
    :max => [@graph.max(a, b)]
    :less => [@graph.less(a, b)]
    :less_or_equal => [@graph.less_or_equal(a, b)]
    :equal => [@graph.equal(a, b)]
    :gate => [@graph.gate(a, b)]
    :negate => [@graph.negate(a)]
    :abs => [@graph.abs(a)]
    :floor => [@graph.floor(a)]
    :sqrt => [@graph.sqrt(a)]
    :sin => [@graph.sin(a)]
    :cos => [@graph.cos(a)]
  }

  for position, wire in wires { @wires.push((wire, Origin { calls, position })) }
  @calls = calls
}

// 0 and 5e-324 have the same bits as the numbers of the first two wires.
const constants = [0.0, -0.0, 5e-324, F64.nan()]

// There are few of these, so that two graphs often make the same call.
type Choice = Int where 0 <= it < 7
data Call { kind: Kind, choices: [Choice; 3] }
type Calls = List<Call> where it.size <= 8
type Difference = List<Call> where it.size <= 1

fn Model.operand(self, choice: Choice) -> Operand {
  match choice {
    0 | 1 => @wires[choice].0
    2 => @wires[@wires.size - 1].0
    else => :constant(constants[choice - 3])
  }
}

const a_start = Call { kind: :start, choices: [3, 3, 3] }
const an_output = Call { kind: :output, choices: [0, 0, 0] }

// Returns the model after these calls, some of which may fail.
fn Model.after(take self, calls: [Call]) -> Model {
  for Call { kind, choices } in calls {
    @call(kind, [@operand(choices[0]), @operand(choices[1]), @operand(choices[2])]) catch error {
      expect error != :unknown_wire
    }
  }

  self
}

fn two_starts() -> Model { Model {}.after([a_start, a_start]) }

fn Model.is_unknown_to(take self, kind: Kind, position: Size, wire: Operand) -> Bool {
  var operands = [@wires[0].0; 3]
  operands[position] = wire
  @call(kind, operands) catch error { return error == :unknown_wire }
  false
}

// What can be read back from a graph or its machine is what its calls returned.
fn Model.expect_own_handles(self) {
  var read_back = @graph.starts.map(start => Operand.wire(start.wire))
  for instruction in @graph.instructions {
    read_back.extend([instruction.left, instruction.right else instruction.left])
    match instruction.action {
      :compute(_, wire) | :next(wire) => read_back.push(:wire(wire))
      :switch(if_true, if_false) => read_back.extend([:wire(if_true), :wire(if_false)])
      :output(output) => expect output == @outputs[output.number].0
    }
  }

  expect read_back.all(operand => operand is not :wire(wire) or operand == @wires[wire.number].0)

  var machine = Machine(@graph) catch _ { return }
  machine.step() catch _ {}
  expect machine.emitted.all(emission => emission.output == @outputs[emission.output.number].0)
}

test "a graph takes just those wires of another that were made before the two differed" (
  before: Calls,
  only_in_a: Difference,
  only_in_b: Difference,
  later: Calls,
  kind: Kind,
) {
  a = two_starts().after(before).after(only_in_a).after(later).after([an_output])
  b = two_starts().after(before).after(only_in_b).after(later).after([an_output])
  b.expect_own_handles()
  for (wire, origin) in a.wires {
    expect b.wires.all(((own, own_origin)) => (own == wire) == (own_origin == origin))
    if kind == :start { continue }
    for position in 0..kind.arity {
      expect b.is_unknown_to(kind, position, wire) == not b.has(origin)
    }
  }

  // A graph with a `next` may never end.
  var report: Report? = none
  if not b.calls.any(call => call.starts_with("next")) {
    report = some(dataflow.run(b.graph)) catch _ { none }
  }

  for (output, origin) in a.outputs {
    expect b.outputs.all(((own, own_origin)) => (own == output) == (own_origin == origin))
    if report is some(finished) { expect refuses(finished, output) == not b.has(origin) }
  }
}

test "no two calls lead to the same wire or output, however alike they are" {
  base = two_starts()
  var wires = Map<Wire, Origin>(), outputs = Map<Output, Origin>()
  for kind in Kind.all {
    for number in 0..7.pow(kind.arity) {
      call = Call { kind, choices: [number % 7, number / 7 % 7, number / 49] }
      model = base.after([call, a_start, an_output])
      for (operand, origin) in model.wires {
        expect operand is :wire(wire) and wires.get_or_insert(wire, origin) == origin
      }

      for (output, origin) in model.outputs {
        expect outputs.get_or_insert(output, origin) == origin
      }
    }
  }
}

test "the same calls in another order give other wires" (first: Call, second: Call) {
  a = two_starts().after([first, second, a_start])
  b = two_starts().after([second, first, a_start])
  for (wire, origin) in a.wires {
    expect b.is_unknown_to(:output, 0, wire) == not b.has(origin)
  }
}
