import dataflow { Latencies, Machine, Processors, Settings, Statistics, StoreFull, Throttle }

fn expect_plain_results(harbor: Harbor, hours: Size, settings: Settings) {
  tide = tide_graph(harbor, hours)
  report = dataflow.run(tide.graph, settings)
  heights = List.filled_by(hours, hour => plain_height(harbor, hour))
  expect report.values(tide.heights).map(bits_of) == heights.map(bits_of)

  var mean = 0.0
  for hour, height in heights { mean += (height - mean) / F64(hour + 1) }
  expect report.values(tide.mean).map(bits_of) == [bits_of(mean)]
}

// Processors differ in which NaN an operation gives.
fn bits_of(value: F64) -> u64? {
  if value.is_nan() { none } else { value.bits() }
}

// Nothing is held back at the last of these, so no higher setting could behave differently.
test "the heights are the plain loop's, bit for bit, at every throttle setting" {
  hours = each(0, 1, 2, 48)
  for throttle in 1..=hours + 1 {
    expect_plain_results(gull_harbor, hours, Settings { throttle })
  }

  expect_plain_results(gull_harbor, hours, Settings {})
}

test "that holds for any harbor" (harbor: Harbor, hours: u8, throttle: Throttle?) {
  expect_plain_results(harbor, hours, Settings { throttle })
}

test "and on any processors, with any latencies" (settings: Settings) {
  unlimited = Settings { ..settings, store_capacity: none, step_limit: none }
  expect_plain_results(gull_harbor, 6, unlimited)

  steps = dataflow.run(tide_graph(gull_harbor, 6).graph, unlimited).statistics.steps
  expect_plain_results(gull_harbor, 6, Settings { ..unlimited, step_limit: steps })
}

test "one term makes a wave of its own amplitude and period" {
  harbor = Harbor {
    mean_level: 3.0,
    terms: [Term { amplitude: 2.0, period: 4.0, phase: tau / 4.0 }],
  }

  tide = tide_graph(harbor, 5)
  heights = dataflow.run(tide.graph).values(tide.heights).map(height => height.round_to(9))
  expect heights == [3.0, 1.0, 3.0, 5.0, 3.0]
}

fn peak_store(hours: Size, throttle: Throttle?) -> Size {
  dataflow.run(tide_graph(gull_harbor, hours).graph, Settings { throttle }).statistics.peak_store
}

test "a longer run needs a larger store only if there's no throttle" {
  expect peak_store(800, 8) == peak_store(200, 8)
  expect peak_store(800, none) > peak_store(200, none) + 200
}

test "a throttle lets the tide fit a store that would otherwise fill" {
  graph = tide_graph(gull_harbor, 400).graph
  expect dataflow.run(graph, Settings { store_capacity: 64 }) fails :store_full(_)
  expect dataflow.run(graph, Settings { store_capacity: 64, throttle: 8 }).statistics.peak_store
    <= 64
}

// Steps a machine to its end.
fn stepped(graph: Graph, settings: Settings) -> Statistics {
  var machine = Machine(graph, settings)
  while not machine.is_finished() { machine.step() }
  machine.statistics
}

test "a run and a stepped machine end alike at a throttle of 120" {
  graph = tide_graph(gull_harbor, 720).graph
  expected = Statistics {
    steps: 3619,
    firings: 51_124,
    peak_firings: 19,
    peak_store: 375,
    peak_in_flight: 120,
    busy_steps: 51_124,
    peak_busy: 19,
  }

  settings = Settings { throttle: 120, store_capacity: each(none, some(375)) }
  expect dataflow.run(graph, settings).statistics == expected
  expect stepped(graph, settings) == expected

  too_small = Settings { throttle: 120, store_capacity: 374 }
  expect dataflow.run(graph, too_small) fails :store_full(StoreFull {
    step: 2318,
    needed: 375,
    capacity: 374,
  })

  expect stepped(graph, too_small) fails :store_full(StoreFull {
    step: 2318,
    needed: 375,
    capacity: 374,
  })
}

test "a month on limited processors takes the steps that it should, run whole or stepped" {
  // The columns are steps, busy steps, and the peaks of busy, queue, firings, store and in flight.
  (timing, row) = each(
    (Settings {}, [3619, 51_124, 19, 0, 19, 39, 8]),
    (Settings { processors: 14 }, [4334, 51_124, 14, 6, 14, 26, 5]),
    (timed(none), [14_470, 313_924, 76, 0, 25, 55, 8]),
    (timed(1), [313_924, 313_924, 1, 14, 1, 3, 2]),
    (timed(16), [19_725, 313_924, 16, 14, 14, 20, 5]),
    (Settings { ..timed(2), pipelined: true }, [25_676, 51_124, 2, 16, 2, 15, 4]),
  )
  settings = Settings { ..timing, throttle: 8 }
  expected = Statistics {
    steps: row[0],
    firings: 51_124,
    busy_steps: row[1],
    peak_busy: row[2],
    peak_queue: row[3],
    peak_firings: row[4],
    peak_store: row[5],
    peak_in_flight: row[6],
    processors: settings.processors,
  }

  tide = tide_graph(gull_harbor, 720)
  expect dataflow.run(tide.graph, settings).statistics == expected
  expect_plain_results(gull_harbor, 720, settings)

  var machine = Machine(tide.graph, settings), heights = List<F64>()
  while not machine.is_finished() {
    machine.step()
    for emission in machine.emitted {
      if emission.output == tide.heights { heights.push(emission.value) }
    }
  }

  expect machine.statistics == expected
  expect heights == List.filled_by(720, hour => plain_height(gull_harbor, hour))
}

fn timed(processors: Processors?) -> Settings { Settings { processors, latencies: tide_latencies } }
