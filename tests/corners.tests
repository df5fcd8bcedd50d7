// Odd corners of building and running, each worked out by hand.

import dataflow { Graph, Latencies, Machine, Settings, StoreFull }

test "each call that fails says why, and adds nothing to the listing" {
  var graph = Graph(), other = Graph()
  x = graph.start(1.0)
  n = graph.negate(x)
  graph.next(x, n)

  expect graph.merge(:constant(1.0), x, n) fails error
    and "{error}" == "an instruction needs a wire, since only a token can make it fire"
  expect graph.next(n, x) fails error
    and "{error}" == "next can only feed a wire that start returned"
  expect graph.next(x, n) fails error
    and "{error}" == "that variable already has a next value, so merge the two first"
  expect graph.negate(other.start(2.0)) fails error
    and "{error}" == "that wire belongs to another graph"
  expect graph.listing().lines() == ["start 1 -> w0", "0: negate w0 -> w1", "1: next w1 -> w0"]
}

test "a merge takes NaN as true, and -0 as false" {
  (condition, chosen) = each((F64.nan(), 5.0), (-0.0, 6.0))
  var graph = Graph()
  output = graph.output(graph.merge(graph.start(condition), :constant(5.0), :constant(6.0)))

  report = dataflow.run(graph)
  expect report.values(output) == [chosen]
  expect report.statistics.steps == 3 and report.statistics.firings == 3
}

test "a next starts an iteration only if something reads its variable" {
  var graph = Graph()
  (x, y) = (graph.start(1.0), graph.start(2.0))
  graph.next(y, x)
  unread = dataflow.run(graph).statistics
  expect (unread.steps, unread.firings, unread.peak_in_flight) == (1, 1, 1)

  output = graph.output(y)
  report = dataflow.run(graph)
  statistics = report.statistics
  expect report.values(output) == [2.0, 1.0]
  expect (statistics.steps, statistics.firings, statistics.peak_in_flight) == (2, 3, 1)
}

test "a machine that has failed keeps what its last step did, and delivers nothing more" {
  var graph = Graph()
  x = graph.start(3.0)
  _ = graph.output(x)
  _ = graph.add(graph.negate(x), graph.abs(x))

  settings = Settings { processors: 2, latencies: Latencies { output: 5 }, store_capacity: 0 }
  var machine = Machine(graph, settings)
  for _ in 0..6 {
    expect machine.step() fails :store_full(StoreFull { step: 1, needed: 1, capacity: 0 })
    expect machine.fired.map(firing => firing.instruction) == [0, 1] and machine.emitted.is_empty()
    expect machine.busy == 2 and machine.queued == 1 and machine.statistics.steps == 1
  }
}

test "a merge's inner wire doesn't belong to a graph that made the same switch by itself" {
  var a = Graph(), b = Graph()
  _ = a.merge(a.start(1.0), :constant(5.0), :constant(6.0))
  _ = b.switch(b.start(1.0), :constant(0.0))
  expect [a, b].all(
    graph => graph.listing().starts_with("start 1 -> w0\n0: switch w0 0 -> w1 else w2\n")
  )

  inner = a.instructions[1].right else panic("a gate has two operands")
  expect b.output(inner) fails :unknown_wire
  output = a.output(inner)
  expect dataflow.run(a).values(output) == [0.0]
}
