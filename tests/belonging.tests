// A graph or a report takes just the wires and outputs that belong to it.

import dataflow { Graph, Machine, Operand }
import ../demo/tides { gull_harbor, plain_height, tide_graph }
import ./helpers/probes { refuses }

fn values_on(take graph: Graph, wire: Operand) -> List<F64> {
  output = graph.output(wire)
  dataflow.run(graph).values(output)
}

test "another graph's wire is refused in any position, and leaves the graph as it was" {
  var a = Graph(), b = Graph()
  (x, y) = (a.start(1.0), b.start(100.0))
  expect b.add(x, y) fails :unknown_wire
  expect b.add(y, x) fails :unknown_wire
  expect b.negate(x) fails :unknown_wire
  expect b.switch(x, y) fails :unknown_wire
  expect b.merge(y, y, x) fails :unknown_wire
  expect b.next(x, y) fails :unknown_wire
  expect b.next(y, x) fails :unknown_wire
  expect b.next(x, :constant(1.0)) fails :unknown_wire
  expect b.output(x) fails :unknown_wire
  expect b.listing() == "start 100 -> w0\n"

  sum = b.add(y, :constant(1.0))
  expect values_on(b, sum) == [101.0]
}

test "another graph's output is refused by a report, and isn't what a machine emits" {
  var a = Graph(), b = Graph()
  (of_a, of_b) = (a.output(a.start(1.0)), b.output(b.start(100.0)))
  var machine = Machine(b)
  machine.step()
  expect machine.emitted.map(emission => emission.output) == [of_b]
  expect machine.emitted[0].output != of_a

  report = dataflow.run(b)
  expect report.values(of_b) == [100.0] and refuses(report, of_a)
}

test "a wire is refused if an earlier call differed, though its own was the same" {
  (first, second) = each((1.0, 2.0), (0.0, -0.0))
  var a = Graph(), b = Graph()
  negated = a.negate(a.start(first))
  _ = b.negate(b.start(second))
  expect [a, b].all(graph => graph.listing().ends_with("0: negate w0 -> w1\n"))
  expect b.output(negated) fails :unknown_wire
}

test "a copy shares the wires that were made before it, and no later ones" {
  var c = Graph()
  x = c.start(3.0)
  var d = copy c
  p = c.add(x, :constant(1.0))
  q = d.multiply(x, :constant(10.0))
  expect d.output(p) fails :unknown_wire
  expect c.output(q) fails :unknown_wire
  expect values_on(c, p) == [4.0] and values_on(d, q) == [30.0]
}

test "calls that failed don't count, and nor do later ones" {
  var a = Graph(), b = Graph()
  x = a.start(5.0)
  expect a.add(:constant(1.0), :constant(2.0)) fails :only_constants
  negated = a.negate(x)
  _ = b.negate(b.start(5.0))
  _ = b.start(7.0)
  expect values_on(b, negated) == [-5.0]
}

test "an output can be used with a rebuilt graph, but not with one for other hours" {
  heights = tide_graph(gull_harbor, 24).heights
  expect dataflow.run(tide_graph(gull_harbor, 24).graph).values(heights)
    == List.filled_by(24, hour => plain_height(gull_harbor, hour))
  expect refuses(dataflow.run(tide_graph(gull_harbor, 48).graph), heights)
}
