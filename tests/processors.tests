// Small runs on limited processors and with latencies, which were worked out by hand.

import dataflow {
  Graph, Latencies, Latency, Machine, Output, Processors, Settings, StoreFull, Token,
}
import ../bench/loops { add_counter }
import ./helpers/small_graphs { three_terms }

// Returns the machine as it is after each step.
fn steps_of(graph: Graph, settings: Settings) -> List<Machine> {
  var machine = Machine(graph, settings), steps = List<Machine>()
  while not machine.is_finished() {
    machine.step()
    steps.push(machine)
  }

  expect machine.statistics == dataflow.run(graph, settings).statistics
  steps
}

fn fired_in(steps: [Machine]) -> List<List<Size>> {
  steps.map(step => step.fired.map(firing => firing.instruction))
}

// The numbers of the steps that emitted anything.
fn emitting(steps: [Machine]) -> List<Size> {
  steps.filter(step => not step.emitted.is_empty()).map(step => step.statistics.steps)
}

// Outputs -i for each i in 0..2.
fn short_loop() -> (Graph, Output) {
  var graph = Graph()
  (i, _) = add_counter(edit graph, 2)
  output = graph.output(graph.negate(i))
  (graph, output)
}

fn steps_of_short_loop(settings: Settings) -> List<Machine> {
  (graph, output) = short_loop()
  report = dataflow.run(graph, settings)
  expect report.statistics.firings == 14
  expect report.values(output).map(value => value.bits()) == [(-0.0).bits(), (-1.0).bits()]
  steps_of(graph, settings)
}

test "what finds no processor free is queued, and the lowest instruction goes first" {
  (graph, output) = three_terms()
  settings = Settings { processors: 2 }
  expect fired_in(steps_of(graph, settings)) == [[0, 1], [2, 3], [4], [5]]

  report = dataflow.run(graph, settings)
  statistics = report.statistics
  expect report.values(output) == [21.0]
  expect statistics.busy_steps == 6 and statistics.peak_busy == 2
  expect statistics.peak_queue == 1 and statistics.peak_store == 0
  expect statistics.busy_per_step() == 1.5 and statistics.utilization() == 0.75
}

test "the oldest iteration goes before a lower instruction" {
  steps = steps_of_short_loop(Settings { processors: 1 })
  expect steps.size == 14 and steps[4].queued == 1
  expect steps[4].fired.map(firing => (firing.instruction, firing.iteration)) == [(4, 0)]
}

test "nothing is busy or queued before the first step, or once a finished machine is stepped" {
  (processors, utilization) = each((some(1), some(0.0)), (none, none))
  var machine = Machine(three_terms().0, Settings { processors })
  expect machine.busy == 0 and machine.queued == 0 and machine.statistics.peak_queue == 0
  expect machine.statistics.busy_per_step() == 0.0
  expect machine.statistics.utilization() == utilization

  while not machine.is_finished() { machine.step() }
  statistics = machine.statistics
  expect machine.busy == 1
  machine.step()
  expect machine.busy == 0 and machine.queued == 0 and machine.statistics == statistics
}

test "a processor is busy for as long as its firing runs" {
  graph = three_terms().0
  settings = Settings { processors: 2, latencies: Latencies { multiply: 3 } }
  steps = steps_of(graph, settings)
  expect fired_in(steps) == [[0, 1], [2], [], [3], [4], [5]]
  expect steps.map(step => step.busy) == [2, 2, 1, 1, 1, 1]
  expect steps.map(step => step.queued) == [1, 0, 0, 0, 0, 0]
  expect steps.map(step => step.store_use()) == [1, 2, 1, 0, 0, 0]
  expect dataflow.run(graph, Settings { ..settings, store_capacity: 1 }) fails :store_full(full)
    and full == StoreFull { step: 2, needed: 2, capacity: 1 }
}

test "a pipelined processor is busy only in a firing's first step" {
  (graph, output) = three_terms()
  plain = Settings { processors: 1, latencies: Latencies { multiply: 3 } }
  expect fired_in(steps_of(graph, plain)) == [[0], [1], [], [], [2], [3], [4], [5]]
  slow = dataflow.run(graph, plain)
  expect slow.values(output) == [21.0] and slow.statistics.busy_steps == 8
  expect slow.statistics.peak_queue == 2 and slow.statistics.peak_store == 1

  pipelined = Settings { ..plain, pipelined: true }
  steps = steps_of(graph, pipelined)
  expect fired_in(steps) == [[0], [1], [2], [], [3], [4], [5]] and steps[3].busy == 0
  quick = dataflow.run(graph, pipelined)
  expect quick.values(output) == [21.0]
  expect quick.statistics.busy_steps == 6 and quick.statistics.peak_store == 2
}

test "a run doesn't finish until its last firing has ended" {
  var graph = Graph()
  _ = graph.output(graph.start(5.0))
  steps = steps_of(graph, Settings { latencies: Latencies { output: 1000 } })
  expect steps.size == 1000 and steps[0].fired.size == 1 and emitting(steps) == [1000]
  expect not steps[998].is_finished() and steps[998].in_flight() == 1

  last = steps[999]
  expect last.fired.is_empty() and last.emitted.map(emission => emission.value) == [5.0]
  expect last.statistics.firings == 1 and last.statistics.busy_steps == 1000
  expect last.statistics.utilization() is none
}

test "an iteration stays in the throttle's window while one of its firings runs" {
  (throttle, step_count, second) = each((1, 28, 26), (2, 17, 17))
  steps = steps_of_short_loop(Settings { throttle, latencies: Latencies { negate: 10 } })
  expect steps.size == step_count and emitting(steps) == [13, second]
}

test "an iteration hasn't stalled while one of its firings runs" {
  var graph = Graph()
  x = graph.start(4.0)
  (_, never_taken) = graph.switch(x, x)
  _ = graph.add(graph.sqrt(x), never_taken)

  var machine = Machine(graph, Settings { latencies: Latencies { sqrt: 5 } })
  for _ in 0..4 { machine.step() }
  expect machine.step() fails :stalled(stall)
    and stall.tokens == [Token { instruction: 2, side: :left, iteration: 0, value: 2.0 }]
}

test "a merge is timed as its switch and gates" {
  var graph = Graph()
  _ = graph.merge(graph.start(1.0), :constant(2.0), :constant(3.0))
  steps = steps_of(graph, Settings { latencies: Latencies { switch: 2, gate: 3 } })
  expect fired_in(steps) == [[0], [], [1], [], []]
}

test "a step is listed by instruction just if processors are limited or a latency is above 1" {
  var graph = Graph()
  (x, y) = (graph.start(1.0), graph.start(2.0))
  _ = [graph.output(y), graph.output(x)]
  (settings, order) = each(
    (Settings { pipelined: true, latencies: Latencies { output: 1 } }, [1, 0]),
    (Settings { processors: Int.max_value() }, [0, 1]),
    (Settings { latencies: Latencies { cos: 2 } }, [0, 1]),
  )
  step = steps_of(graph, settings)[0]
  expect step.fired.map(firing => firing.instruction) == order
  expect step.emitted.map(emission => emission.output.number) == order
}

expect Processors.of(0) is none and Processors.of(1) == 1
expect Latency.of(0) is none and Latency.of(1000) == 1000 and Latency.of(1001) is none
