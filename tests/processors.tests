// Small runs on limited processors, which were worked out by hand.

import dataflow { Graph, Machine, Output, Processors, Settings }

// Returns the machine as it is after each step.
fn steps_of(graph: Graph, settings: Settings) -> List<Machine> {
  var machine = Machine(graph, settings), steps = List<Machine>()
  while not machine.is_finished() {
    machine.step()
    steps.push(machine)
  }

  expect machine.statistics == dataflow.run(graph, settings).statistics
  steps
}

fn fired_in(steps: [Machine]) -> List<List<Size>> {
  steps.map(step => step.fired.map(firing => firing.instruction))
}

// (x + 1) + 10x - x, whose three terms are all ready at once.
fn three_terms() -> (Graph, Output) {
  var graph = Graph()
  x = graph.start(2.0)
  (a, b, c) = (graph.add(x, :constant(1.0)), graph.multiply(x, :constant(10.0)), graph.negate(x))
  output = graph.output(graph.add(graph.add(a, b), c))
  (graph, output)
}

// Outputs -i for each i in 0..2.
fn short_loop() -> (Graph, Output) {
  var graph = Graph()
  counter = graph.start(0.0)
  (i, _) = graph.switch(graph.less(counter, :constant(2.0)), counter)
  graph.next(counter, graph.add(i, :constant(1.0)))
  output = graph.output(graph.negate(i))
  (graph, output)
}

fn steps_of_short_loop(settings: Settings) -> List<Machine> {
  (graph, output) = short_loop()
  report = dataflow.run(graph, settings)
  expect report.statistics.firings == 14
  expect report.values(output).map(value => value.bits()) == [(-0.0).bits(), (-1.0).bits()]
  steps_of(graph, settings)
}

test "what finds no processor free is queued, and the lowest instruction goes first" {
  (graph, output) = three_terms()
  settings = Settings { processors: 2 }
  expect fired_in(steps_of(graph, settings)) == [[0, 1], [2, 3], [4], [5]]

  report = dataflow.run(graph, settings)
  statistics = report.statistics
  expect report.values(output) == [21.0]
  expect statistics.busy_steps == 6 and statistics.peak_busy == 2
  expect statistics.peak_queue == 1 and statistics.peak_store == 0
  expect statistics.busy_per_step() == 1.5 and statistics.utilization() == 0.75
}

test "the oldest iteration goes before a lower instruction" {
  steps = steps_of_short_loop(Settings { processors: 1 })
  expect steps.size == 14 and steps[4].queued == 1
  expect steps[4].fired.map(firing => (firing.instruction, firing.iteration)) == [(4, 0)]
}

test "nothing is busy or queued before the first step, or once a finished machine is stepped" {
  (processors, utilization) = each((some(1), some(0.0)), (none, none))
  var machine = Machine(three_terms().0, Settings { processors })
  expect machine.busy == 0 and machine.queued == 0 and machine.statistics.peak_queue == 0
  expect machine.statistics.busy_per_step() == 0.0
  expect machine.statistics.utilization() == utilization

  while not machine.is_finished() { machine.step() }
  statistics = machine.statistics
  expect machine.busy == 1
  machine.step()
  expect machine.busy == 0 and machine.queued == 0 and machine.statistics == statistics
}

expect Processors.of(0) is none and Processors.of(1) == 1
