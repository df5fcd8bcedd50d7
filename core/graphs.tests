test "each call adds one instruction, with its operands in order" {
  var graph = Graph()
  x = graph.start(3.0)
  difference = graph.subtract(:constant(1.5), x)
  _ = graph.output(graph.divide(graph.cos(x), difference))
  expect graph.listing().lines() == [
    "start 3 -> w0",
    "0: subtract 1.5 w0 -> w1",
    "1: cos w0 -> w2",
    "2: divide w2 w1 -> w3",
    "3: output w3",
  ]
}

test "each number in a listing reads back as the one that was given, sign and all" (bits: u64) {
  size = each(F64.from_bits(bits), 0.0, 5e-324, F64.max_value(), F64.infinity(), F64.nan())
  value = each(size, -size)
  var graph = Graph()
  x = graph.start(value)
  _ = [graph.add(:constant(value), x), graph.add(x, :constant(value))]

  // These are the positions of the starting value, the left operand and the right one.
  lines = graph.listing().lines()
  for line, position in [1, 2, 3] {
    text = lines[line].words().list()[position]
    if value.is_nan() {
      expect text == "NaN"
    } else {
      expect (text.to_float() else text.to_inf_or_nan())?.bits() == value.bits()
    }
  }
}

test "each call adds the operation that it's named after" {
  var graph = Graph()
  x = graph.start(0.0)
  _ = [graph.add(x, x), graph.subtract(x, x), graph.multiply(x, x), graph.divide(x, x)]
  _ = [graph.min(x, x), graph.max(x, x), graph.less(x, x), graph.less_or_equal(x, x)]
  _ = [graph.equal(x, x), graph.gate(x, x), graph.negate(x), graph.abs(x)]
  _ = [graph.floor(x), graph.sqrt(x), graph.sin(x), graph.cos(x)]
  for number, operation in Operation.all {
    expect graph.instructions[number].action == :compute(operation, graph.ledger.wires[number + 1])
  }
}

test "an instruction that no token could fire is refused" {
  var graph = Graph()
  expect graph.add(:constant(1.0), :constant(2.0)) fails :only_constants
  expect graph.cos(:constant(1.0)) fails :only_constants
  expect graph.output(:constant(1.0)) fails :only_constants
  expect graph.switch(:constant(1.0), :constant(2.0)) fails :only_constants
  expect graph.listing() == "" and graph.wire_count == 0 and graph.output_count == 0
}

test "a wire that the graph doesn't have is refused" {
  var graph = Graph(), other = Graph()
  own = graph.start(1.0)
  foreign = other.negate(other.start(1.0))
  expect graph.add(own, foreign) fails :unknown_wire
  expect graph.add(foreign, own) fails :unknown_wire
  expect graph.output(foreign) fails :unknown_wire
  expect graph.switch(own, foreign) fails :unknown_wire
  expect graph.merge(own, foreign, own) fails :unknown_wire
  expect graph.merge(own, own, foreign) fails :unknown_wire
}

test "a merge is a switch and two gates" {
  var graph = Graph()
  _ = graph.merge(graph.start(1.0), :constant(5.0), :constant(6.0))
  expect graph.listing().lines()[1..]
    == ["0: switch w0 0 -> w1 else w2", "1: gate 5 w1 -> w3", "2: gate 6 w2 -> w3"]
}

test "next can feed only a wire from start, and only once" {
  var graph = Graph()
  variable = graph.start(0.0)
  negated = graph.negate(variable)
  expect graph.next(negated, variable) fails :not_a_variable
  expect graph.next(:constant(1.0), variable) fails :not_a_variable
  expect graph.next(variable, :constant(1.0)) fails :only_constants
  expect graph.next(
    :wire(Wire { ..graph.ledger.wires[0], number: 2 }),
    variable,
  ) fails :unknown_wire
  graph.next(variable, negated)
  expect graph.next(variable, negated) fails :second_next
  expect graph.listing() == "start 0 -> w0\n0: negate w0 -> w1\n1: next w1 -> w0\n"
}
