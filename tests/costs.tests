// Time and memory on graphs of awkward shapes. A test that does far too much work fails by running
// into the test runner's own limit.

import dataflow { Graph, Latencies, Machine, Operand, Settings }
import sim
import ../bench/loops { add_counter, delayed }
import ./helpers/probes { bytes_in }

// Returns a condition that holds in about half the iterations. Each `number` gives a different one.
fn add_coin(edit graph: Graph, index: Operand, number: Int) -> Operand {
  angle = graph.multiply(graph.multiply(index, index), :constant(F64(number + 2).sqrt()))
  graph.less(graph.sin(angle), :constant(0.0))
}

test "a wire with many readers doesn't take more memory for each way that the branches go" {
  var graph = Graph()
  (index, _) = add_counter(edit graph, 400)
  for number in 0..12 {
    condition = delayed(edit graph, add_coin(edit graph, index, number), number)
    _ = delayed(edit graph, graph.switch(condition, :constant(1.0)).0, 12 - number)
  }

  // This is calculated in the step in which the branches end.
  popular = delayed(edit graph, index, 17)
  for _ in 0..4000 {
    graph.next(graph.start(0.0), popular)
    _ = graph.negate(popular)
  }

  var machine = Machine(graph, Settings { throttle: 1 })
  while not machine.is_finished() { machine.step() }

  // README.md allows this graph's batches about 10 MB, and the rest of the machine takes 1 MB.
  expect bytes_in(machine) < 12_000_000
}

// In some steps, the loops take turns at sending tokens to two iterations that have nothing ready.
test "one step of many loops at two speeds takes no more memory than batches are allowed" {
  var graph = Graph()
  _ = add_counter(edit graph, 20)
  (slow, _) = add_counter(edit graph, 20, delay: 100)
  for number in 0..3000 {
    delay = 4 + 8 * (number % 2)
    previous = graph.start(0.0)
    graph.next(previous, delayed(edit graph, add_counter(edit graph, 20, delay).0, delay))
    _ = graph.add(previous, slow)
  }

  // This gives batches the room to take over.
  _ = delayed(edit graph, graph.switch(graph.start(0.0), :constant(0.0)).0, 20_000)

  var machine = Machine(graph)
  for _ in 0..100 {
    allocated = sim.bytes_allocated(() => machine.step())
    expect allocated < 1024 * (256 + graph.instructions.size) + 128 * machine.statistics.peak_store
  }
}

// Steps a graph to its end, and returns the total of the tokens that were listed after each step.
fn list_every_step(graph: Graph) -> Int {
  var machine = Machine(graph), total = 0
  while not machine.is_finished() {
    machine.step()
    total += machine.waiting_tokens().size
  }

  total
}

test "a store that was once very full is quick to list when it's empty" {
  var graph = Graph()
  early = graph.start(1.0)
  late = graph.negate(early)
  for _ in 0..100_000 { _ = graph.add(early, late) }
  _ = delayed(edit graph, late, 100_000)
  expect list_every_step(graph) == 0
}

test "a few tokens are quick to list, however far a fast loop is ahead of a slow one" {
  var graph = Graph()
  _ = [add_counter(edit graph, 20_000), add_counter(edit graph, 20_000, delay: 12)]
  expect list_every_step(graph) == 40_000
}

// Every step of the slow loop's last round is like one of the round before, so none is reviewed.
test "a store is quick to list when it has just emptied, with a fast loop far ahead" {
  var graph = Graph()
  (fast, _) = add_counter(edit graph, 20_000)
  for _ in 0..200 { _ = graph.negate(fast) }

  (index, _) = add_counter(edit graph, 4, delay: 90_000)
  (early, _) = graph.switch(graph.less(fast, :constant(4.0)), fast)
  late = delayed(edit graph, index, 10)
  for _ in 0..6000 { _ = graph.add(early, late) }

  var machine = Machine(graph)
  while not machine.is_finished() {
    machine.step()
    if machine.store_use() == 0 { expect machine.waiting_tokens().is_empty() }
  }
}

test "a step with latencies is quick and small, however far a fast loop is ahead of a slow one" {
  var graph = Graph()
  _ = [add_counter(edit graph, 40_000), add_counter(edit graph, 40_000, delay: 4)]
  var machine = Machine(graph, Settings { latencies: Latencies { add: 2 } })
  while not machine.is_finished() { machine.step() }
  expect machine.statistics.peak_in_flight > 20_000 and bytes_in(machine) < 10_000
}

test "a longer run on limited processors takes no more memory" {
  var graph = Graph()
  _ = graph.output(graph.cos(add_counter(edit graph, 1_000_000).0))
  latencies = Latencies { add: 3, cos: 20 }
  var machine = Machine(graph, Settings { processors: 2, latencies, pipelined: each(false, true) })
  for _ in 0..1000 { machine.step() }
  early = bytes_in(machine)
  for _ in 0..200_000 { machine.step() }
  expect bytes_in(machine) < early + 1000
}

test "a machine with a limit on its steps takes no more memory as it emits more" {
  var graph = Graph()
  _ = graph.output(add_counter(edit graph, 1_000_000).0)
  var machine = Machine(graph, Settings { step_limit: 1_000_000 })
  for _ in 0..10_000 { machine.step() }
  early = bytes_in(machine)
  for _ in 0..200_000 { machine.step() }
  expect bytes_in(machine) < early + 1000
}
