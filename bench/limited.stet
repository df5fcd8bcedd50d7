// Times large runs that run out of steps, each after ten million firings or more.

import dataflow { Graph, Latencies, Settings }
import ../demo/tides { gull_harbor, tide_graph }

fn main() {
  time("count", endless_count(1), Settings { step_limit: 10_000_000 })
  time("outputs", endless_count(1_000_000), Settings { step_limit: 20 })
  time("tide", tide_graph(gull_harbor, 1_000_000).graph, Settings { step_limit: 1_000_000 })
  time("waiting", endless_count(1), Settings {
    latencies: Latencies { add: 1000, next: 1000 },
    step_limit: 7_000_000_500,
  })
}

// Sends 0, 1, 2 and so on to each output, forever.
fn endless_count(output_count: Size) -> Graph {
  var graph = Graph()
  x = graph.start(0.0)
  graph.next(x, graph.add(x, :constant(1.0)))
  for _ in 0..output_count { _ = graph.output(x) }
  graph
}

fn time(name: Str, graph: Graph, settings: Settings) {
  start = Clock.monotonic()
  _ = dataflow.run(graph, settings) catch :out_of_steps(out) {
    elapsed = Clock.monotonic() - start
    highest = out.latest.map(entry => entry.iteration).max() else panic("each of these emits")
    Console.print(
      "{name}: {elapsed.ms()} ms, {out.statistics.firings} firings, {out.statistics.steps} steps, "
        + "{out.latest.size} latest, up to iteration {highest}"
    )
    return
  }

  panic("{name} finished within its limit")
}
