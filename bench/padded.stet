// Times ten million firings of each kind of small loop, in a graph that also has a million
// instructions that seldom or never fire.

import dataflow { Graph }
import ./loads

const padding = 1_000_000

fn main() {
  time("backlog", loads.with_idle(loads.backlog(750_000), padding).graph)
  time("tide", loads.with_idle(loads.tide(12, 141_000), padding).graph)
  time("carried", loads.with_idle(loads.irregular(40, 10, 2, 200_000), padding).graph)
  time("ring", loads.with_idle(loads.ring(4, 500_000), padding).graph)
  time("branches", loads.with_idle(loads.branches(2, 500_000), padding).graph)
  time("chain", loads.with_idle(loads.chain(45, 200_000), padding).graph)
  time("rare", loads.rare_branch(padding, 900_000).graph)
}

fn time(name: Str, graph: Graph) {
  start = Clock.monotonic()
  firings = dataflow.run(graph).statistics.firings
  elapsed = Clock.monotonic() - start
  Console.print("{name}: {firings} firings, {elapsed.ms()} ms")
}
