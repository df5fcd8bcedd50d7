// Times large runs that run out of steps, each after ten million firings or more.

import dataflow { Graph, Latencies, Settings }
import ./loads

fn main() {
  time("count", loads.endless_count(1).graph, Settings { step_limit: 10_000_000 })
  time("outputs", loads.endless_count(1_000_000).graph, Settings { step_limit: 20 })
  time("tide", loads.example_tide(1_000_000).graph, Settings { step_limit: 1_000_000 })
  time("waiting", loads.endless_count(1).graph, Settings {
    latencies: Latencies { add: 1000, next: 1000 },
    step_limit: 7_000_000_500,
  })
}

fn time(name: Str, graph: Graph, settings: Settings) {
  start = Clock.monotonic()
  _ = dataflow.run(graph, settings) catch :out_of_steps(out) {
    elapsed = Clock.monotonic() - start
    highest = out.latest.map(entry => entry.iteration).max() else panic("each of these emits")
    Console.print(
      "{name}: {elapsed.ms()} ms, {out.statistics.firings} firings, {out.statistics.steps} steps, "
        + "{out.latest.size} latest, up to iteration {highest}"
    )
    return
  }

  panic("{name} finished within its limit")
}
