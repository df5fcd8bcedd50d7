// Predicts a month of tides, and shows what the throttle and the processors do to speed and to the
// store.

import dataflow { Graph, Latencies, Machine, Settings, Throttle }
import unicode
import ./tides { TideGraph, gull_harbor, plain_height, tide_graph, tide_latencies }

const hours = 30 * 24
const chart_width = 72
const small_store = 64

fn main() {
  tide = tide_graph(gull_harbor, hours)
  print_tide(tide)
  print_throttle_table(tide)
  print_profiles(tide.graph)
  print_small_store(tide.graph)
  print_processor_table(tide)
}

fn print_tide(tide: TideGraph) {
  report = dataflow.run(tide.graph)
  Console.print(
    "Gull Harbor: {gull_harbor.terms.size} terms, {tide.graph.instructions.size} instructions, {hours} hours"
  )
  Console.print(
    "\nThe first three days. The month's mean is {report.values(tide.mean)[0].to_fixed(2)} m."
  )
  heights = report.values(tide.heights)[..chart_width]
  for meter in reverse 0..5 {
    Console.print("{meter + 1} m |{bars(heights, F64(meter), F64(meter + 1))}".trim_end())
  }
}

fn print_throttle_table(tide: TideGraph) {
  var rows: List<List<Text>> = [
    ["throttle", "steps", "firings/step", "peak firings", "peak store", "in flight", "plain loop"],
  ]
  for throttle in [some(1), some(2), some(3), some(4), some(6), some(8), some(32), none] {
    report = dataflow.run(tide.graph, Settings { throttle })
    statistics = report.statistics
    rows.push([
      name_of(throttle),
      statistics.steps.with_commas(),
      statistics.firings_per_step().to_fixed(2),
      "{statistics.peak_firings}",
      "{statistics.peak_store}",
      "{statistics.peak_in_flight}",
      compare_with_plain_loop(report.values(tide.heights)),
    ])
  }

  print_table(rows)
}

fn print_processor_table(tide: TideGraph) {
  Latencies { add, subtract, multiply, divide, cos, .. } = tide_latencies
  Console.print(
    "\nAt a throttle of 8, where add takes {add} steps, subtract {subtract}, multiply {multiply}, "
      + "divide {divide} and cos {cos}.\nEach speedup is over one processor of the same kind."
  )

  var rows: List<List<Text>> = [
    [
      "processors", "pipelined", "steps", "speedup", "utilization", "peak queue", "peak store",
      "plain loop",
    ],
  ]
  for pipelined in [false, true] {
    single = Settings { throttle: 8, processors: 1, latencies: tide_latencies, pipelined }
    single_steps = dataflow.run(tide.graph, single).statistics.steps
    for processors in [some(1), some(2), some(4), some(8), some(16), some(32), none] {
      report = dataflow.run(tide.graph, Settings { ..single, processors })
      statistics = report.statistics
      rows.push([
        if processors is some(count) { "{count}" } else { "unlimited" },
        if pipelined { "yes" } else { "no" },
        statistics.steps.with_commas(),
        (F64(single_steps) / F64(statistics.steps)).to_fixed(2),
        if statistics.utilization() is some(share) { share.to_fixed(3) } else { "-" },
        "{statistics.peak_queue}",
        "{statistics.peak_store}",
        compare_with_plain_loop(report.values(tide.heights)),
      ])
    }
  }

  print_table(rows)
}

fn compare_with_plain_loop(heights: [F64]) -> Text {
  plain = List.filled_by(hours, hour => plain_height(gull_harbor, hour))
  if heights == plain { "same" } else { "DIFFERENT" }
}

fn print_table(rows: [List<Text>]) {
  Console.print("\n{unicode.format_table(rows, List.filled(rows[0].size, :right)).trim_end()}")
}

fn print_profiles(graph: Graph) {
  full_bar = dataflow.run(graph).statistics.peak_firings
  Console.print("\nFirings in each of the first {chart_width} steps. A full bar is {full_bar}.")
  for throttle in [some(1), some(2), some(4), none] {
    var machine = Machine(graph, Settings { throttle }), firings = List<F64>()
    for _ in 0..chart_width {
      machine.step()
      firings.push(F64(machine.fired.size))
    }

    Console.print("{name_of(throttle).pad_start(4)} {bars(firings, 0.0, F64(full_bar))}")
  }
}

fn print_small_store(graph: Graph) {
  Console.print("\nWith room for only {small_store} tokens in the store:")
  for throttle in [some(8), none] {
    outcome = {
      report = dataflow.run(graph, Settings { throttle, store_capacity: small_store })
      "finished in {report.statistics.steps.with_commas()} steps"
    } catch error {
      "{error}"
    }

    Console.print("{name_of(throttle).pad_start(4)} {outcome}")
  }
}

fn name_of(throttle: Throttle?) -> Text {
  if throttle is some(limit) { "{limit}" } else { "none" }
}

// Draws one row of a bar chart, which shows the part of each value between `low` and `high`.
fn bars(values: [F64], low: F64, high: F64) -> Text {
  blocks = [" ", "▁", "▂", "▃", "▄", "▅", "▆", "▇", "█"]
  values
    .map(value => blocks[(8.0 * (value - low) / (high - low)).ceil().to_int_clamped(0, 8)])
    .join("")
}
