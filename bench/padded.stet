// Times ten million firings of a small loop, in a graph that also has a million instructions that
// never fire.

import dataflow { Graph }
import ./loads

const padding = 1_000_000

fn main() { time("backlog", padded(loads.backlog(750_000).graph)) }

fn padded(take graph: Graph) -> Graph {
  var never_taken = graph.switch(graph.start(0.0), :constant(0.0)).0
  for _ in 0..padding { never_taken = graph.negate(never_taken) }
  graph
}

fn time(name: Str, graph: Graph) {
  start = Clock.monotonic()
  firings = dataflow.run(graph).statistics.firings
  elapsed = Clock.monotonic() - start
  Console.print("{name}: {firings} firings, {elapsed.ms()} ms")
}
