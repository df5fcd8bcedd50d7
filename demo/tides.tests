import dataflow { Machine, Settings, Statistics, StoreFull, Throttle }

fn expect_plain_results(harbor: Harbor, hours: Size, throttle: Throttle?) {
  tide = tide_graph(harbor, hours)
  report = dataflow.run(tide.graph, Settings { throttle })
  heights = List.filled_by(hours, hour => plain_height(harbor, hour))
  expect report.values(tide.heights).map(bits_of) == heights.map(bits_of)

  var mean = 0.0
  for hour, height in heights { mean += (height - mean) / F64(hour + 1) }
  expect report.values(tide.mean).map(bits_of) == [bits_of(mean)]
}

// Processors differ in which NaN an operation gives.
fn bits_of(value: F64) -> u64? {
  if value.is_nan() { none } else { value.bits() }
}

// Nothing is held back at the last of these, so no higher setting could behave differently.
test "the heights are the plain loop's, bit for bit, at every throttle setting" {
  hours = each(0, 1, 2, 48)
  for throttle in 1..=hours + 1 { expect_plain_results(gull_harbor, hours, throttle) }
  expect_plain_results(gull_harbor, hours, none)
}

test "that holds for any harbor" (harbor: Harbor, hours: u8, throttle: Throttle?) {
  expect_plain_results(harbor, hours, throttle)
}

test "one term makes a wave of its own amplitude and period" {
  harbor = Harbor {
    mean_level: 3.0,
    terms: [Term { amplitude: 2.0, period: 4.0, phase: tau / 4.0 }],
  }

  tide = tide_graph(harbor, 5)
  heights = dataflow.run(tide.graph).values(tide.heights).map(height => height.round_to(9))
  expect heights == [3.0, 1.0, 3.0, 5.0, 3.0]
}

fn peak_store(hours: Size, throttle: Throttle?) -> Size {
  dataflow.run(tide_graph(gull_harbor, hours).graph, Settings { throttle }).statistics.peak_store
}

test "a longer run needs a larger store only if there's no throttle" {
  expect peak_store(800, 8) == peak_store(200, 8)
  expect peak_store(800, none) > peak_store(200, none) + 200
}

test "a throttle lets the tide fit a store that would otherwise fill" {
  graph = tide_graph(gull_harbor, 400).graph
  expect dataflow.run(graph, Settings { store_capacity: 64 }) fails :store_full(_)
  expect dataflow.run(graph, Settings { store_capacity: 64, throttle: 8 }).statistics.peak_store
    <= 64
}

// Steps a machine to its end.
fn stepped(graph: Graph, settings: Settings) -> Statistics {
  var machine = Machine(graph, settings)
  while not machine.is_finished() { machine.step() }
  machine.statistics
}

test "a run and a stepped machine end alike at a throttle of 120" {
  graph = tide_graph(gull_harbor, 720).graph
  expected = Statistics {
    steps: 3619,
    firings: 51_124,
    peak_firings: 19,
    peak_store: 375,
    peak_in_flight: 120,
    busy_steps: 51_124,
    peak_busy: 19,
  }

  settings = Settings { throttle: 120, store_capacity: each(none, some(375)) }
  expect dataflow.run(graph, settings).statistics == expected
  expect stepped(graph, settings) == expected

  too_small = Settings { throttle: 120, store_capacity: 374 }
  expect dataflow.run(graph, too_small) fails :store_full(StoreFull {
    step: 2318,
    needed: 375,
    capacity: 374,
  })

  expect stepped(graph, too_small) fails :store_full(StoreFull {
    step: 2318,
    needed: 375,
    capacity: 374,
  })
}
