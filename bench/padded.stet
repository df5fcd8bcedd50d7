// Times ten million firings of each kind of small loop, in a graph that also has a million
// instructions that seldom or never fire.

import dataflow { Graph }
import ./loads

const padding = 1_000_000

fn main() {
  time("backlog", padded(loads.backlog(750_000).graph))
  time("tide", padded(loads.tide(12, 141_000).graph))
  time("carried", padded(loads.irregular(40, 10, 2, 200_000).graph))
  time("ring", padded(loads.ring(4, 500_000).graph))
  time("branches", padded(loads.branches(2, 500_000).graph))
  time("chain", padded(loads.chain(45, 200_000).graph))
  time("rare", loads.rare_branch(padding, 900_000).graph)
}

fn padded(take graph: Graph) -> Graph {
  var never_taken = graph.switch(graph.start(0.0), :constant(0.0)).0
  for _ in 0..padding { never_taken = graph.negate(never_taken) }
  graph
}

fn time(name: Str, graph: Graph) {
  start = Clock.monotonic()
  firings = dataflow.run(graph).statistics.firings
  elapsed = Clock.monotonic() - start
  Console.print("{name}: {firings} firings, {elapsed.ms()} ms")
}
