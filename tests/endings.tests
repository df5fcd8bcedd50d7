// `run` and a stepped Machine change between the two ways of matching at different times. They
// still have to end alike, even with hundreds of iterations in flight.

import dataflow { Graph, Machine, RunError, Settings, Statistics, StepLimit, Throttle }
import random
import ../bench/loops { add_counter }
import ../demo/tides { gull_harbor, tide_graph }
import ./helpers/comparisons { is_same_error }
import ./helpers/programs { graph_of, random_program }
import ./helpers/random_runs { with_random_timing }
import ./helpers/wide_graphs { random_tangle, random_wide_graph }

// Returns the statistics, unless both fail.
fn expect_same_ending(graph: Graph, settings: Settings) -> Statistics? {
  var ran: Statistics? = none, run_error: RunError? = none
  { ran = dataflow.run(graph, settings).statistics } catch error { run_error = error }

  var stepped: Statistics? = none, step_error: RunError? = none
  {
    var machine = Machine(graph, settings)
    while not machine.is_finished() { machine.step() }
    stepped = machine.statistics
  } catch error {
    step_error = error
  }

  expect ran == stepped and is_same_error(run_error, step_error)
  ran
}

// A fast loop draws ahead of a slow one. If they're joined, its tokens pile up in the store.
fn two_speeds(count: Size, is_joined: Bool) -> Graph {
  var graph = Graph()
  (fast, slow) = (add_counter(edit graph, count).0, add_counter(edit graph, count, delay: 8).0)
  if is_joined { _ = graph.output(graph.add(fast, slow)) }
  graph
}

test "a run and a stepped machine end with the same statistics or error" (seed: u32) {
  var rng = random.new(seed)
  graph = match rng.below(3) {
    0 => tide_graph(gull_harbor, rng.below(720)).graph
    1 => two_speeds(rng.below(1500), is_joined: rng.chance(0.5))
    else => random_wide_graph(seed, rng.below(300))
  }

  for throttle in [none, Throttle.of(1 + rng.below(32)), Throttle.of(1 + rng.below(600))] {
    peak = expect_same_ending(graph, Settings { throttle })?.peak_store else 100
    for capacity in [peak, peak - 1, rng.below(peak + 1)] {
      _ = expect_same_ending(graph, Settings { throttle, store_capacity: Size.of(capacity) })
    }
  }
}

test "no setting changes the outputs, the number of firings or a stall's tokens" (
  seed: u32,
  choice: u32,
) {
  graph = match each(0..3) {
    0 => graph_of(random_program(seed)).0
    1 => random_wide_graph(seed, 30)
    else => random_tangle(seed)
  }

  settings = with_random_timing(Settings { throttle: Throttle.of(choice % 5) }, seed +% choice)
  _ = expect_same_ending(graph, settings)
  ideal = dataflow.run(graph) catch stall {
    expect dataflow.run(graph, settings) fails error and is_same_error(error, stall)
    return
  }

  report = dataflow.run(graph, settings)
  expect report.statistics.firings == ideal.statistics.firings
  for instruction in graph.instructions {
    :output(output) = instruction.action else continue
    expect report.values(output).map(value => value.bits())
      == ideal.values(output).map(value => value.bits())
  }
}

test "a run and a stepped machine run out of steps alike" (seed: u32) {
  var rng = random.new(seed)
  graph = match rng.below(3) {
    0 => tide_graph(gull_harbor, rng.below(720)).graph
    1 => two_speeds(rng.below(1500), is_joined: rng.chance(0.5))
    else => random_wide_graph(seed, rng.below(300))
  }

  for throttle in [none, Throttle.of(1 + rng.below(32))] {
    steps = expect_same_ending(graph, Settings { throttle })?.steps else 1000
    for limit in [steps - 1, rng.below(steps)] {
      _ = expect_same_ending(graph, Settings { throttle, step_limit: StepLimit.of(limit) })
    }
  }
}

test "a limit changes nothing if the run ends within it, and otherwise stops it just there" (
  seed: u32,
  choice: u32,
) {
  graph = each(graph_of(random_program(seed)).0, random_wide_graph(seed, 30), random_tangle(seed))
  ideal = Settings { throttle: Throttle.of(choice % 5), store_capacity: Size.of(choice % 200) }
  settings = each(ideal, with_random_timing(ideal, seed +% choice))
  needed = steps_to_end(graph, settings)
  for step_limit in [needed - 1, needed, needed + 1, Int.max_value()] {
    if step_limit < 1 { continue }
    limited = Settings { ..settings, step_limit }
    if step_limit < needed {
      expect dataflow.run(graph, limited) fails :out_of_steps(out)
        and out.statistics.steps == step_limit
    } else {
      expect_same_result(graph, settings, limited)
    }
  }
}

// How many steps a run takes to finish or to fail.
fn steps_to_end(graph: Graph, settings: Settings) -> Size {
  var machine = Machine(graph, settings) catch _ { return 0 }
  while not machine.is_finished() {
    machine.step() catch _ { break }
  }

  machine.statistics.steps
}

fn expect_same_result(graph: Graph, settings: Settings, other: Settings) {
  expected = dataflow.run(graph, settings) catch expected_error {
    expect dataflow.run(graph, other) fails error and is_same_error(error, expected_error)
    return
  }

  report = dataflow.run(graph, other)
  expect report.statistics == expected.statistics
  for instruction in graph.instructions {
    :output(output) = instruction.action else continue
    expect report.values(output).map(value => value.bits())
      == expected.values(output).map(value => value.bits())
  }
}
