// The machine with no tuning: a Map for its store, and lists for all the rest. The real one has to
// do the same in every step, down to the order of the firings.

import dataflow {
  Emission, Firing, Graph, Latencies, Latency, Operand, OutOfSteps, Output, RunError, Settings,
  Side, Stall, Statistics, StoreFull, Throttle, Token,
}
import random
import ../bench/loops { add_counter }
import ../core/engines { Policy }
import ../core/machines
import ./helpers/comparisons { emission_bits, firing_bits, is_same_error, token_bits, value_bits }
import ./helpers/programs { graph_of, random_program }
import ./helpers/random_runs { each_random_graph, with_random_timing }
import ./helpers/wide_graphs { random_tangle, random_wide_graph }

type PlainMachine {
  graph: Graph,
  settings: Settings,
  readers: List<List<(Size, Side)>>,
  store: Map<(Size, Size), Token> = Map(),
  ready: List<Firing> = [],
  running: List<(Firing, Size)> = [],  // With the step in which each started.
  latencies: List<Latency>,            // By instruction.
  held: List<(Size, F64)> = [],
  first: Size = 0,
  end: Size = 1,
  statistics: Statistics = Statistics {},
  fired: List<Firing> = [],
  emitted: List<Emission> = [],
  all_emitted: List<Emission> = [],
  busy: Size = 0,
  queued: Size = 0,
  error: RunError? = none,
}

fn PlainMachine.new(graph: Graph, settings: Settings) -> PlainMachine {
  var readers = List.filled(graph.wire_count, List<(Size, Side)>())
  for number, instruction in graph.instructions {
    if instruction.left is :wire(wire) { readers[wire.number].push((number, :left)) }
    if instruction.right is some(:wire(wire)) { readers[wire.number].push((number, :right)) }
  }

  latencies = graph.instructions.map(one => latency_named("{one}".cut(' ').0, settings.latencies))
  var machine = PlainMachine { graph, settings, readers, latencies }
  machine.statistics.processors = settings.processors
  for start in graph.starts { machine.send(start.wire.number, 0, start.value) }
  machine.end_step()
  machine
}

// This goes by the names that are printed, so that it shares no table with the real machine.
fn latency_named(kind: Str, latencies: Latencies) -> Latency {
  printed = "{latencies}"
  rest = printed.cut_text(" {kind}: ").1 else panic("{kind} has no latency")
  rest.cut(' ').0.trim_suffix(",").to_int() else panic("a latency is a number")
}

fn PlainMachine.is_running(self) -> Bool { @error is none and @ready.size + @running.size > 0 }

fn PlainMachine.step(edit self) {
  step = @statistics.steps + 1
  is_sorted = @settings.processors is not none or @settings.latencies != Latencies {}
  if is_sorted { @ready.sort_by(place_of) }
  @busy = if @settings.pipelined { 0 } else { @running.size }
  @fired.clear()
  for firing in @ready.take() {
    if @settings.processors == @busy {
      @ready.push(firing)
    } else {
      @busy += 1
      @fired.push(firing)
      @running.push((firing, step))
    }
  }

  @queued = @ready.size
  var ended = List<Firing>()
  for (firing, started) in @running.take() {
    has_ended = step == started + @latencies[firing.instruction] - 1
    if has_ended { ended.push(firing) } else { @running.push((firing, started)) }
  }

  if is_sorted { ended.sort_by(place_of) }
  @emitted.clear()
  for firing in ended {
    Firing { instruction, iteration, left, right } = firing
    match @graph.instructions[instruction].action {
      :compute(operation, wire) => @send(wire.number, iteration, operation.apply(left, right))
      :switch(if_true, if_false) =>
        @send(if left == 0.0 { if_false.number } else { if_true.number }, iteration, right)
      :next(wire) => @send(wire.number, iteration + 1, left)
      :output(output) => @emitted.push(Emission { output, iteration, value: left })
    }
  }

  @all_emitted.extend(@emitted)
  @statistics.steps += 1
  @statistics.firings += @fired.size
  @statistics.peak_firings = max(@statistics.peak_firings, @fired.size)
  @statistics.busy_steps += @busy
  @statistics.peak_busy = max(@statistics.peak_busy, @busy)
  @statistics.peak_queue = max(@statistics.peak_queue, @queued)
  @end_step()
}

fn place_of(firing: Firing) -> (Size, Size) { (firing.iteration, firing.instruction) }

fn PlainMachine.send(edit self, wire: Size, iteration: Size, value: F64) {
  for (instruction, side) in copy @readers[wire] {
    if iteration == @end { return @held.push((wire, value)) }

    operands = @graph.instructions[instruction]
    partner = if side == :left { operands.right else Operand.constant(0.0) } else { operands.left }
    other = if partner is :constant(constant) {
      constant
    } else if @store.swap_remove((iteration, instruction)) is some(token) {
      token.value
    } else {
      @store[(iteration, instruction)] = Token { instruction, side, iteration, value }
      continue
    }

    (left, right) = if side == :left { (value, other) } else { (other, value) }
    @ready.push(Firing { instruction, iteration, left, right })
  }
}

fn PlainMachine.end_step(edit self) {
  while @first < @end and not @is_active(@first) and not @store.any((tag, _) => tag.0 == @first) {
    @first += 1
  }

  if not @held.is_empty() and (@settings.throttle is not some(limit) or @end - @first < limit) {
    @end += 1
    for (wire, value) in @held.take() { @send(wire, @end - 1, value) }
  }

  @statistics.peak_in_flight = max(@statistics.peak_in_flight, @end - @first)
  @statistics.peak_store = max(@statistics.peak_store, @store.size)
  if @first < @end and not @is_active(@first) {
    @error = :stalled(Stall { tokens: @waiting().filter(token => token.iteration == @first) })
  } else if @settings.store_capacity is some(capacity) and @store.size > capacity {
    @error = :store_full(StoreFull { step: @statistics.steps, needed: @store.size, capacity })
  } else if @settings.step_limit is some(limit) and @statistics.steps >= limit and @is_running() {
    @error = :out_of_steps(OutOfSteps { statistics: @statistics, latest: @latest() })
  }
}

fn PlainMachine.latest(self) -> List<Emission> {
  var latest = List<Emission>()
  for instruction in @graph.instructions {
    :output(output) = instruction.action else continue
    own = @all_emitted.filter(emission => emission.output == output)
    if own.max_by(emission => emission.iteration) is some(highest) { latest.push(highest) }
  }

  latest
}

fn PlainMachine.is_active(self, iteration: Size) -> Bool {
  @ready.any(firing => firing.iteration == iteration)
    or @running.any(((firing, _)) => firing.iteration == iteration)
}

fn PlainMachine.waiting(self) -> List<Token> {
  @store.values().sorted_by(token => (token.iteration, token.instruction))
}

fn expect_same_steps(graph: Graph, settings: Settings, policy: Policy) {
  var plain = PlainMachine(graph, settings)
  var machine = machines.load(graph, settings, policy) catch error {
    expect is_same_error(error, plain.error)
    return
  }

  while plain.is_running() {
    expect not machine.is_finished()
    plain.step()
    var error: RunError? = none
    machine.step() catch caught { error = caught }
    expect is_same_error(error, plain.error)
    expect firing_bits(machine.fired) == firing_bits(plain.fired)
    expect emission_bits(machine.emitted) == emission_bits(plain.emitted)
    expect machine.statistics == plain.statistics
    expect machine.busy == plain.busy and machine.queued == plain.queued
    expect machine.store_use() == plain.store.size
    expect machine.in_flight() == plain.end - plain.first
    if plain.statistics.steps % 7 == 0 or not plain.is_running() {
      expect token_bits(machine.waiting_tokens()) == token_bits(plain.waiting())
    }
  }

  expect machine.is_finished() == (plain.error is none)
}

fn expect_same_run(graph: Graph, settings: Settings) {
  var plain = PlainMachine(graph, settings)
  while plain.is_running() { plain.step() }

  report = dataflow.run(graph, settings) catch error {
    expect is_same_error(error, plain.error)
    return
  }

  expect plain.error is none and report.statistics == plain.statistics
  emissions = plain.all_emitted.sorted_by(emission => emission.iteration)
  for instruction in graph.instructions {
    :output(output) = instruction.action else continue
    own = emissions.filter(emission => emission.output == output)
    expect value_bits(report.values(output)) == value_bits(own.map(emission => emission.value))
  }
}

// This is how `run` drives a machine. It may fire a step's instructions in any order.
fn expect_same_unwatched(graph: Graph, settings: Settings, policy: Policy) {
  var plain = PlainMachine(graph, settings)
  var machine = machines.load(graph, settings, Policy { ..policy, is_watched: false }) catch error {
    expect is_same_error(error, plain.error)
    return
  }

  while plain.is_running() {
    var error: RunError? = none, emissions = List<Emission>()
    machines.advance(edit machine) catch caught { error = caught }
    while plain.statistics.steps < machine.statistics.steps {
      plain.step()
      emissions.extend(plain.emitted)
    }

    expect is_same_error(error, plain.error) and machine.statistics == plain.statistics
    expect machine.is_finished() == (plain.error is none and not plain.is_running())
    expect token_bits(machine.waiting_tokens()) == token_bits(plain.waiting())
    expect in_order(machine.emitted) == in_order(emissions)
  }
}

fn in_order(emissions: [Emission]) -> List<(Output, Size, u64)> {
  emission_bits(emissions.sorted_by(emission => (emission.output.number, emission.iteration)))
}

fn expect_same(graph: Graph, settings: Settings) {
  expect_same_run(graph, settings)

  // These keep to batches, leave them at once, and leave them in the middle of an iteration.
  for (base_bytes, route_limit) in [(1 << 30, 1000), (0, 1000), (1 << 30, 1)] {
    policy = Policy { next_try: 0, wait: 1, base_bytes, route_limit }
    expect_same_steps(graph, settings, policy)
    expect_same_unwatched(graph, settings, policy)
  }
}

// A store with a limit fills up in some runs, and not in others.
fn settings_of(seed: u32) -> Settings {
  throttles: List<Throttle?> = [none, none, 1, 2, 3, 8]
  store_capacity: Size? = if seed / 6 % 4 == 0 { Int(seed / 24 % 100) } else { none }
  Settings { throttle: throttles[Int(seed % 6)], store_capacity }
}

test "a program with branches does what it does on the plain machine" (seed: u32, choice: u32) {
  graph = graph_of(random_program(seed)).0
  expect_same(graph, settings_of(choice))
}

test "a wide loop does what it does on the plain machine" (seed: u32, choice: u32) {
  graph = random_wide_graph(seed, 40)
  expect_same(graph, settings_of(choice))
}

// Its frames are large enough to keep an index of where their tokens are. The idle instructions
// spread the others over many words of presence bits.
test "a loop in a large graph does what it does on the plain machine" (seed: u32, choice: u32) {
  var graph = random_wide_graph(seed, 40)
  never_taken = graph.switch(graph.start(0.0), :constant(0.0)).0
  for _ in 0..70 {
    var value = never_taken
    for _ in 0..30 { value = graph.negate(value) }
  }

  policy = Policy { next_try: 0, wait: 1, base_bytes: 1 << 30, route_limit: 1000 }
  expect_same_steps(graph, settings_of(choice), policy)
}

// The claims only cover calls that return, so these look for a panic or a hang. The random loops
// are too short to fill a shelf, which has 64 iterations.
test "a slow loop behind a fast one does what it does on the plain machine" {
  var graph = Graph()
  (index, is_running) = add_counter(edit graph, 200)
  total = graph.start(0.0)

  // What waits for the slow loop depends on the iteration, so the shelves have several patterns.
  (so_far, final) = graph.switch(is_running, total)
  is_low = graph.less(graph.sin(index), :constant(0.0))
  (low, high) = graph.switch(is_low, so_far)
  var sum = graph.merge(is_low, graph.add(low, graph.switch(is_low, index).0), high)
  for _ in 0..8 { sum = graph.add(sum, :constant(0.5)) }
  graph.next(total, sum)
  _ = [graph.output(sum), graph.output(final)]

  expect_same(graph, Settings { throttle: each(none, some(63), some(64), some(65)) })
}

// Callers can reach a merge's inner wires through `instructions`, and can wire anything to
// anything.
test "a graph that's wired at random does what it does on the plain machine" (
  seed: u32,
  choice: u32,
) {
  expect_same(random_tangle(seed), settings_of(choice))
}

test "a scheduled run does what it does on the plain machine" (seed: u32, choice: u32) {
  graph = each_random_graph(seed, 12)
  settings = with_random_timing(settings_of(choice), seed +% choice)
  expect_same_run(graph, settings)

  // Any other run would change to batches at once.
  policy = Policy { next_try: 0, wait: 1, base_bytes: 1 << 30 }
  expect_same_steps(graph, settings, policy)
  expect_same_unwatched(graph, settings, policy)
}

test "a run with a limit on its steps does what it does on the plain machine" (
  seed: u32,
  choice: u32,
) {
  graph = each_random_graph(seed, 12)
  ideal = settings_of(choice)
  settings = each(ideal, with_random_timing(ideal, seed +% choice))
  var plain = PlainMachine(graph, settings)
  while plain.is_running() { plain.step() }

  // The limit is the step in which the run would have ended, or any before that.
  needed = max(1, plain.statistics.steps)
  var rng = random.new(choice)
  expect_same(graph, Settings { ..settings, step_limit: each(needed, 1 + rng.below(needed)) })
}
