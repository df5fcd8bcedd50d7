// Graphs that are small enough for their steps to be worked out by hand.

import dataflow { Graph, Output }

// (x + 1) + 10x - x, whose three terms are all ready at once.
pub fn three_terms() -> (Graph, Output) {
  var graph = Graph()
  x = graph.start(2.0)
  (a, b, c) = (graph.add(x, :constant(1.0)), graph.multiply(x, :constant(10.0)), graph.negate(x))
  output = graph.output(graph.add(graph.add(a, b), c))
  (graph, output)
}
