// Times large runs on limited processors and with latencies, which have long queues, a great many
// firings running, or a great many iterations in flight.

import dataflow { Graph, Latencies, Settings }
import ../demo/tides { tide_latencies }
import ./loads

fn main() {
  timed = Settings { latencies: tide_latencies }
  tide = loads.example_tide(141_000).graph
  time("tide", tide, Settings { ..timed, processors: 1 })
  time("unlimited", tide, timed)
  time("negates", loads.negates(1_000_000).graph, Settings {
    processors: 3,
    latencies: Latencies { negate: 2 },
  })

  wide = loads.wide_loop(1_000_000, 10).graph
  time("queued", wide, Settings { ..timed, processors: 3 })
  time("pipelined", wide, Settings { ..timed, processors: 1000, pipelined: true })
  time("running", loads.wide_loop(200_000, 50).graph, timed)
  time("chain", loads.chain(4000, 2500).graph, timed)
  time("backlog", loads.backlog(750_000).graph, timed)

  longest = Latencies { add: 1000, subtract: 1000, multiply: 1000, divide: 1000, cos: 1000 }
  time("longest", tide, Settings { processors: 1, latencies: longest })
}

fn time(name: Str, graph: Graph, settings: Settings) {
  start = Clock.monotonic()
  statistics = dataflow.run(graph, settings).statistics
  elapsed = Clock.monotonic() - start
  Console.print(
    "{name}: {elapsed.ms()} ms, {statistics.firings} firings, {statistics.steps} steps, "
      + "{statistics.busy_steps} busy, peak queue {statistics.peak_queue}"
  )
}
