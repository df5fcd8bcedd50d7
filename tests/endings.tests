// `run` and a stepped Machine change between the two ways of matching at different times. They
// still have to end alike, even with hundreds of iterations in flight.

import dataflow { Graph, Machine, RunError, Settings, Statistics, StepLimit, Throttle }
import random
import ./helpers/comparisons { is_same_error, value_bits }
import ./helpers/random_runs { each_random_graph, random_long_loop, with_random_timing }

// Returns the statistics, unless both fail.
fn expect_same_ending(graph: Graph, settings: Settings) -> Statistics? {
  var ran: Statistics? = none, run_error: RunError? = none
  { ran = dataflow.run(graph, settings).statistics } catch error { run_error = error }

  var stepped: Statistics? = none, step_error: RunError? = none
  {
    var machine = Machine(graph, settings)
    while not machine.is_finished() { machine.step() }
    stepped = machine.statistics
  } catch error {
    step_error = error
  }

  expect ran == stepped and is_same_error(run_error, step_error)
  ran
}

// Two runs have to give the same values or the same error. Returns each one's statistics, unless
// both fail.
fn expect_same_outcome(
  graph: Graph,
  first: Settings,
  second: Settings,
) -> (Statistics, Statistics)? {
  expected = dataflow.run(graph, first) catch expected_error {
    expect dataflow.run(graph, second) fails error and is_same_error(error, expected_error)
    return none
  }

  report = dataflow.run(graph, second)
  for instruction in graph.instructions {
    :output(output) = instruction.action else continue
    expect value_bits(report.values(output)) == value_bits(expected.values(output))
  }

  (expected.statistics, report.statistics)
}

test "a run and a stepped machine end with the same statistics or error" (seed: u32) {
  var rng = random.new(seed)
  graph = random_long_loop(seed, edit rng)
  for throttle in [none, Throttle.of(1 + rng.below(32)), Throttle.of(1 + rng.below(600))] {
    peak = expect_same_ending(graph, Settings { throttle })?.peak_store else 100
    for capacity in [peak, peak - 1, rng.below(peak + 1)] {
      _ = expect_same_ending(graph, Settings { throttle, store_capacity: Size.of(capacity) })
    }
  }
}

test "no setting changes the outputs, the number of firings or a stall's tokens" (
  seed: u32,
  choice: u32,
) {
  graph = each_random_graph(seed, 30)
  settings = with_random_timing(Settings { throttle: Throttle.of(choice % 5) }, seed +% choice)
  _ = expect_same_ending(graph, settings)
  if expect_same_outcome(graph, Settings {}, settings) is some((ideal, timed)) {
    expect timed.firings == ideal.firings
  }
}

test "a run and a stepped machine run out of steps alike" (seed: u32) {
  var rng = random.new(seed)
  graph = random_long_loop(seed, edit rng)
  for throttle in [none, Throttle.of(1 + rng.below(32))] {
    steps = expect_same_ending(graph, Settings { throttle })?.steps else 1000
    for limit in [steps - 1, rng.below(steps)] {
      _ = expect_same_ending(graph, Settings { throttle, step_limit: StepLimit.of(limit) })
    }
  }
}

test "a limit changes nothing if the run ends within it, and otherwise stops it just there" (
  seed: u32,
  choice: u32,
) {
  graph = each_random_graph(seed, 30)
  ideal = Settings { throttle: Throttle.of(choice % 5), store_capacity: Size.of(choice % 200) }
  settings = each(ideal, with_random_timing(ideal, seed +% choice))
  needed = steps_to_end(graph, settings)
  for step_limit in [needed - 1, needed, needed + 1, Int.max_value()] {
    if step_limit < 1 { continue }
    limited = Settings { ..settings, step_limit }
    if step_limit < needed {
      expect dataflow.run(graph, limited) fails :out_of_steps(out)
        and out.statistics.steps == step_limit
    } else if expect_same_outcome(graph, settings, limited) is some((without, within_limit)) {
      expect within_limit == without
    }
  }
}

// How many steps a run takes to finish or to fail.
fn steps_to_end(graph: Graph, settings: Settings) -> Size {
  var machine = Machine(graph, settings) catch _ { return 0 }
  while not machine.is_finished() {
    machine.step() catch _ { break }
  }

  machine.statistics.steps
}
