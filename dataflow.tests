import ./bench/loops { add_counter, delayed }

// The length of (3, 4), divided by that 3. The 3 has to wait in the store for three steps.
fn secant() -> (Graph, Output) {
  var graph = Graph()
  (x, y) = (graph.start(3.0), graph.start(4.0))
  length = graph.sqrt(graph.add(graph.multiply(x, x), graph.multiply(y, y)))
  output = graph.output(graph.divide(length, x))
  (graph, output)
}

test "a run gives the outputs, and measures how much fired at once" {
  (graph, output) = secant()
  report = run(graph)
  expect report.values(output) == [5.0 / 3.0]
  expect report.statistics == Statistics {
    steps: 5,
    firings: 6,
    peak_firings: 2,
    peak_store: 1,
    peak_in_flight: 1,
    busy_steps: 6,
    peak_busy: 2,
  }

  expect report.statistics.firings_per_step() == 1.2
}

test "each step fires everything that's ready, and nothing that the same step made ready" {
  var machine = Machine(secant().0), steps = List<List<Int>>()
  expect machine.waiting_tokens()
    == [Token { instruction: 4, side: :right, iteration: 0, value: 3.0 }]
  while not machine.is_finished() {
    machine.step()
    steps.push(machine.fired.map(firing => firing.instruction))
  }

  expect steps == [[0, 1], [2], [3], [4], [5]]

  machine.step()
  expect machine.fired.is_empty() and machine.emitted.is_empty() and machine.statistics.steps == 5
}

test "a constant can be either operand" {
  var graph = Graph()
  x = graph.start(8.0)
  left = graph.output(graph.divide(:constant(2.0), x))
  right = graph.output(graph.divide(x, :constant(2.0)))
  report = run(graph)
  expect report.values(left) == [0.25] and report.values(right) == [4.0]
}

test "a listing tells -0 from 0, as a run does" {
  (zero, text, quotient) = each((-0.0, "-0", -F64.infinity()), (0.0, "0", F64.infinity()))
  var graph = Graph()
  by_constant = graph.output(graph.divide(graph.start(1.0), :constant(zero)))
  by_start = graph.output(graph.divide(:constant(1.0), graph.start(zero)))
  report = run(graph)
  expect report.values(by_constant) == [quotient] and report.values(by_start) == [quotient]
  expect graph.listing().lines() == [
    "start 1 -> w0",
    "start {text} -> w2",
    "0: divide w0 {text} -> w1",
    "1: output w1",
    "2: divide 1 w2 -> w3",
    "3: output w3",
  ]
}

test "an empty graph finishes in no steps" {
  statistics = run(Graph()).statistics
  expect statistics.steps == 0 and statistics.firings_per_step() == 0.0
}

test "a store is full only when more tokens have to wait than it has room for" {
  graph = secant().0
  expect run(graph, Settings { store_capacity: 1 }).statistics.peak_store == 1

  full = RunError.store_full(StoreFull { step: 0, needed: 1, capacity: 0 })
  expect run(graph, Settings { store_capacity: 0 }) fails :store_full(StoreFull {
    step: 0,
    needed: 1,
    capacity: 0,
  })

  expect "{full}"
    == "the matching store is full: step 0 needs room for 1 token, and it has room for 0"
}

test "a full store's text has commas in both counts, and none in the step" {
  var graph = Graph()
  var a = graph.start(1.0)
  for _ in 0..1201 { a = graph.negate(a) }
  b = graph.negate(a)
  for _ in 0..1500 { _ = graph.add(a, b) }

  (store_capacity, room) = each((1499, "1,499"), (999, "999"))
  start = "the matching store is full: step 1201 needs room for 1,500 tokens"
  expect run(graph, Settings { store_capacity }) fails error
    and "{error}" == "{start}, and it has room for {room}"
  expect run(graph, Settings { store_capacity: 1500 }) succeeds
}

test "the other errors' texts have commas in a count, and none in an iteration or an instruction" {
  token = Token { instruction: 1234, side: :left, iteration: 5678, value: 0.0 }
  expect "{RunError.stalled(Stall { tokens: List.filled(1000, token) })}"
    == "the graph stalled in iteration 5678 with 1,000 tokens waiting: "
      + "instruction 1234 has only its left operand"

  out = OutOfSteps { statistics: Statistics { steps: 1_000_000 }, latest: [] }
  expect "{RunError.out_of_steps(out)}" == "the run hadn't finished after 1,000,000 steps"
}

test "a machine that has failed stays failed" {
  var graph = Graph()
  x = graph.negate(graph.start(1.0))
  _ = graph.add(x, graph.negate(x))

  var machine = Machine(graph, Settings { store_capacity: 0 })
  for _ in 0..3 {
    expect machine.step() fails :store_full(StoreFull { step: 1, .. })
    expect not machine.is_finished()
  }
}

test "a switch and a merge run only the branch that's chosen" {
  (input, expected, firings) = each((-9.0, 9.0, 6), (9.0, 4.0, 7))
  var graph = Graph()
  x = graph.start(input)
  is_negative = graph.less(x, :constant(0.0))
  (negative, other) = graph.switch(is_negative, x)
  merged =
    graph.merge(is_negative, graph.negate(negative), graph.add(graph.sqrt(other), :constant(1.0)))
  output = graph.output(merged)

  report = run(graph)
  expect report.values(output) == [expected] and report.statistics.firings == firings
}

test "a token whose partner went the other way stalls the graph" {
  var graph = Graph()
  x = graph.start(2.0)
  (_, never_taken) = graph.switch(x, x)
  _ = graph.add(never_taken, x)

  stall = Stall { tokens: [Token { instruction: 1, side: :right, iteration: 0, value: 2.0 }] }
  expect run(graph) fails :stalled(Stall { tokens: [Token { instruction: 1, side: :right, .. }] })
  expect "{RunError.stalled(stall)}"
    == "the graph stalled in iteration 0 with 1 token waiting: instruction 1 has only its right operand"
}

test "a merge that gets both branches stalls, and doesn't drop one" {
  var graph = Graph()
  _ = graph.output(graph.merge(graph.start(1.0), graph.start(5.0), graph.start(6.0)))
  expect run(graph) fails :stalled(Stall { tokens: [Token { instruction: 2, side: :left, .. }] })
}

fn any_throttle() -> Throttle? { each(none, some(1), some(2), some(5), some(Int.max_value())) }

test "a loop carries values from each iteration to the next" {
  var graph = Graph()
  (index, is_running) = add_counter(edit graph, 10)
  total = graph.start(0.0)
  (so_far, final) = graph.switch(is_running, total)
  graph.next(total, graph.add(so_far, graph.multiply(index, index)))
  output = graph.output(final)
  expect run(graph, Settings { throttle: any_throttle() }).values(output) == [285.0]
}

test "early operands from many iterations each wait for their own partner" {
  var graph = Graph()
  (index, _) = add_counter(edit graph, 50)
  output = graph.output(graph.multiply(index, delayed(edit graph, index, 40)))
  report = run(graph, Settings { throttle: any_throttle() })
  expect report.values(output) == List.filled_by(50, i => F64(i * i))
}

test "the throttle limits the iterations in flight, and so the store's use" {
  var graph = Graph()
  (index, _) = add_counter(edit graph, 50)
  _ = graph.multiply(index, delayed(edit graph, index, 40))

  throttle = each(1..=8)
  statistics = run(graph, Settings { throttle }).statistics
  expect statistics.peak_in_flight == throttle and statistics.peak_store == throttle
  expect statistics.firings == 50 * 45 + 2
}

test "at a throttle of 1, an iteration starts in the step after the last one ends" {
  var graph = Graph()
  (index, _) = add_counter(edit graph, 10)
  _ = delayed(edit graph, index, 5)
  expect run(graph, Settings { throttle: 1 }).statistics.steps == 10 * 7 + 2
}

test "outputs are in order of iteration, even when a later one finishes first" {
  var graph = Graph()
  (index, _) = add_counter(edit graph, 4)
  is_first = graph.equal(index, :constant(0.0))
  (first, later) = graph.switch(is_first, index)
  output = graph.output(graph.merge(is_first, delayed(edit graph, first, 30), later))
  expect run(graph).values(output) == [0.0, 1.0, 2.0, 3.0]
}

test "a stall is reported even while an endless loop keeps the machine busy" {
  var graph = Graph()
  counter = graph.start(0.0)
  graph.next(counter, graph.add(counter, :constant(1.0)))

  // This is a common slip. The rate has no `next`, so only iteration 0 gets it.
  rate = graph.start(0.5)
  _ = graph.multiply(counter, rate)
  expect run(graph, Settings { throttle: any_throttle() }) fails :stalled(Stall {
    tokens: [Token { instruction: 2, side: :left, iteration: 1, .. }],
  })
}

test "a stall is reported as one even if the store is also full" {
  var graph = Graph()
  x = graph.start(1.0)
  _ = graph.merge(x, :constant(0.0), graph.negate(graph.negate(graph.negate(x))))
  expect run(graph, Settings { store_capacity: 0 }) fails :stalled(_)
}

test "the results of two loops of different lengths never meet" {
  var graph = Graph(), finals = List<Operand>()
  for count in [2.0, 3.0] {
    variable = graph.start(0.0)
    (index, final) = graph.switch(graph.less(variable, :constant(count)), variable)
    graph.next(variable, graph.add(index, :constant(1.0)))
    finals.push(final)
  }

  _ = graph.output(graph.add(finals[0], finals[1]))
  expect run(graph, Settings { throttle: any_throttle() }) fails :stalled(stall)
    and stall.tokens == [Token { instruction: 8, side: :left, iteration: 2, value: 2.0 }]
}
