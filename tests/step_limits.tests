// Small runs with a limit on their steps, which were worked out by hand.

import dataflow {
  Emission, Graph, Latencies, Machine, OutOfSteps, Output, RunError, Settings, StepLimit, StoreFull,
  Token,
}
import ../bench/loops { add_counter, add_endless_loop }
import ./helpers/small_graphs { three_terms }

// Returns the error's details, which `run` and a stepped machine have to agree on.
fn run_out(graph: Graph, settings: Settings) -> OutOfSteps {
  limit = settings.step_limit else panic("this run needs a limit")
  var machine = Machine(graph, settings)
  for _ in 1..limit { machine.step() }
  machine.step() catch :out_of_steps(out) {
    expect out.statistics.steps == limit and out.statistics == machine.statistics
    expect dataflow.run(graph, settings) fails :out_of_steps(same) and same == out
    return out
  }

  panic("the machine didn't run out of steps")
}

// Outputs 0, 1, 2 and so on, forever.
fn endless_count() -> (Graph, Output) {
  var graph = Graph()
  output = graph.output(add_endless_loop(edit graph, 2))
  (graph, output)
}

test "an endless loop runs out of steps" {
  (step_limit, firings, iteration) = each((100, 150, 49), (101, 152, 50), (1, 2, 0))
  (graph, output) = endless_count()
  out = run_out(graph, Settings { step_limit })
  expect out.statistics.firings == firings
  expect out.statistics.peak_firings == 2 and out.statistics.peak_store == 0
  expect out.latest == [Emission { output, iteration, value: F64(iteration) }]
}

test "the error says how many steps were taken" {
  (step_limit, steps) = each((1, "1 step"), (100, "100 steps"), (1000, "1,000 steps"))
  error = RunError.out_of_steps(run_out(endless_count().0, Settings { step_limit }))
  expect "{error}" == "the run hadn't finished after {steps}"
}

test "Newton's method never makes the square equal 2" {
  var graph = Graph()
  x = graph.start(1.0)
  (root, guess) = graph.switch(graph.equal(graph.multiply(x, x), :constant(2.0)), x)
  sum = graph.add(guess, graph.divide(:constant(2.0), guess))
  graph.next(x, graph.multiply(sum, :constant(0.5)))
  (_, guesses) = (graph.output(root), graph.output(guess))

  out = run_out(graph, Settings { step_limit: 70 })
  expect out.statistics.firings == 80
  expect out.latest == [Emission { output: guesses, iteration: 9, value: 1.414213562373095 }]
}

test "a run that finishes in its last step succeeds" {
  var graph = Graph()
  (i, _) = add_counter(edit graph, 2)
  (negated, plain) = (graph.output(graph.negate(i)), graph.output(i))

  statistics = dataflow.run(graph, Settings { step_limit: 10 }).statistics
  expect statistics.steps == 10 and statistics.firings == 16
  expect run_out(graph, Settings { step_limit: 9 }).statistics.firings == 15

  out = run_out(graph, Settings { step_limit: 7 })
  expect out.statistics.firings == 12
  expect out.latest.map(entry => (entry.output, entry.iteration, entry.value.bits()))
    == [(negated, 0, (-0.0).bits()), (plain, 1, (1.0).bits())]
}

test "an output's latest is its highest iteration, even if a lower one was emitted after it" {
  var graph = Graph()
  counter = graph.start(0.0)
  graph.next(counter, graph.add(counter, :constant(1.0)))
  (later, first) = graph.switch(counter, counter)
  var sum = first
  for _ in 0..3 { sum = graph.add(sum, :constant(10.0)) }
  output = graph.output(graph.merge(counter, later, sum))

  var machine = Machine(graph)
  for _ in 0..6 { machine.step() }
  expect machine.emitted == [Emission { output, iteration: 0, value: 30.0 }]

  out = run_out(graph, Settings { step_limit: 6 })
  expect out.statistics.firings == 20
  expect out.latest == [Emission { output, iteration: 1, value: 1.0 }]
}

test "an output that was last heard from long ago is still among the latest" {
  var (graph, counts) = endless_count()
  once = graph.output(graph.start(7.0))
  expect run_out(graph, Settings { step_limit: 10_000 }).latest == [
    Emission { output: counts, iteration: 4999, value: 4999.0 },
    Emission { output: once, iteration: 0, value: 7.0 },
  ]
}

test "a limit combines with a limit on processors" {
  (graph, output) = three_terms()
  out = run_out(graph, Settings { processors: 2, step_limit: 3 })
  expect out.statistics.firings == 5 and out.statistics.busy_steps == 5
  expect out.statistics.peak_queue == 1 and out.latest.is_empty()
  expect dataflow.run(graph, Settings { processors: 2, step_limit: 4 }).values(output) == [21.0]
}

test "if the last step fills the store, that's the error" {
  graph = three_terms().0
  settings = Settings { processors: 2, latencies: Latencies { multiply: 3 }, store_capacity: 1 }
  expect dataflow.run(graph, Settings { ..settings, step_limit: 2 }) fails :store_full(full)
    and full == StoreFull { step: 2, needed: 2, capacity: 1 }

  statistics = run_out(graph, Settings { ..settings, step_limit: 1 }).statistics
  expect statistics.firings == 2 and statistics.peak_store == 1
}

test "if the last step stalls, that's the error" {
  var graph = Graph()
  x = graph.start(4.0)
  (_, never_taken) = graph.switch(x, x)
  _ = graph.add(graph.negate(graph.sqrt(x)), never_taken)

  expect run_out(graph, Settings { step_limit: 1 }).statistics.firings == 2
  expect dataflow.run(graph, Settings { step_limit: 2 }) fails :stalled(stall)
    and stall.tokens == [Token { instruction: 3, side: :left, iteration: 0, value: -2.0 }]
}

test "a run can run out of steps while it's only waiting for a firing to end" {
  var graph = Graph()
  output = graph.output(graph.start(5.0))
  slow = Settings { latencies: Latencies { output: 1000 } }
  expect dataflow.run(graph, Settings { ..slow, step_limit: 1000 }).values(output) == [5.0]

  step_limit = each(1, 2, 3, 500, 999)
  out = run_out(graph, Settings { ..slow, step_limit })
  expect out.statistics.firings == 1 and out.statistics.busy_steps == step_limit
  expect out.latest.is_empty()
}

test "a machine that has run out of steps takes no more" {
  var machine = Machine(endless_count().0, Settings { step_limit: 1 })
  for _ in 0..3 {
    expect machine.step() fails :out_of_steps(out) and out.statistics == machine.statistics
    expect machine.statistics.steps == 1 and machine.fired.size == 2 and not machine.is_finished()
  }
}

test "a machine that finished in its last step stays finished" {
  var machine = Machine(three_terms().0, Settings { step_limit: 4 })
  for _ in 0..6 { machine.step() }
  expect machine.is_finished() and machine.statistics.steps == 4
}

expect StepLimit.of(-1) is none and StepLimit.of(0) is none and StepLimit.of(1) == 1
