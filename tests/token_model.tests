// Compares every step of the machine with a model that keeps all its tokens in one plain list.

import dataflow {
  Firing, Graph, Machine, Operand, RunError, Settings, Stall, Statistics, StoreFull, Token, Wire,
}
import ./helpers/programs { calculate, graph_of, random_program }

type Model { graph: Graph, settings: Settings, tokens: List<Token> = [], newest_started: Int = 0 }

fn Model.send(edit self, wire: Wire, iteration: Int, value: F64) {
  for instruction, reader in @graph.instructions {
    if reader.left == :wire(wire) {
      @tokens.push(Token { instruction, side: :left, iteration, value })
    }

    if reader.right == some(:wire(wire)) {
      @tokens.push(Token { instruction, side: :right, iteration, value })
    }
  }
}

fn Model.oldest(self) -> Int? { @tokens.map(token => token.iteration).min() }

// The tokens that the throttle isn't holding back.
fn Model.admitted(self) -> List<Token> {
  oldest = @oldest() else return []
  @tokens
    .filter(token => @settings.throttle is not some(limit) or token.iteration - oldest < limit)
    .sorted_by(token => (token.iteration, token.instruction))
}

// Returns the firing that a token is part of, if all its instruction's operands are there.
fn Model.firing_of(self, token: Token) -> Firing? {
  operands = @graph.instructions[token.instruction]
  left = try @value_of(operands.left, Token { ..token, side: :left })
  right = try @value_of(operands.right else :constant(0.0), Token { ..token, side: :right })
  Firing { instruction: token.instruction, iteration: token.iteration, left, right }
}

fn Model.value_of(self, operand: Operand, tag: Token) -> F64? {
  if operand is :constant(value) { return value }
  @tokens.first_where(token => Token { ..tag, value: token.value } == token)?.value
}

fn Model.ready(self) -> List<Firing> {
  var ready = @admitted().filter_map(token => @firing_of(token))
  ready.dedup()
  ready
}

fn Model.waiting(self) -> List<Token> { @admitted().filter(token => @firing_of(token) is none) }

fn Model.error(self, step: Int) -> RunError? {
  oldest = try @oldest()
  if not @ready().any(firing => firing.iteration == oldest) {
    return :stalled(Stall { tokens: @waiting().filter(token => token.iteration == oldest) })
  }

  capacity = try @settings.store_capacity
  needed = @waiting().size
  if needed > capacity { :store_full(StoreFull { step, needed, capacity }) } else { none }
}

// Consumes a firing's tokens, and checks that there's exactly one for each wire that it reads.
fn Model.fire(edit self, firing: Firing) {
  instruction = @graph.instructions[firing.instruction]
  Firing { iteration, left, right, .. } = firing
  before = @tokens.size
  @tokens.retain(token => (token.instruction, token.iteration) != (firing.instruction, iteration))
  expect before - @tokens.size
    == Int(instruction.left is :wire(_)) + Int(instruction.right is some(:wire(_)))

  match instruction.action {
    :compute(operation, wire) => @send(wire, iteration, calculate(operation, left, right))
    :switch(if_true, if_false) =>
      @send(if left == 0.0 { if_false } else { if_true }, iteration, right)
    :next(wire) => @send(wire, iteration + 1, left)
    :output(_) => {}
  }
}

fn compare_steps(graph: Graph, settings: Settings) {
  var model = Model { graph, settings }, statistics = Statistics {}
  for start in graph.starts { model.send(start.wire, 0, start.value) }

  var machine = Machine(graph, settings) catch error {
    expect some(error) == model.error(0)
    return
  }

  loop {
    expect model.error(statistics.steps) is none
    expect machine.waiting_tokens() == model.waiting()
    for token in model.admitted() {
      model.newest_started = max(model.newest_started, token.iteration)
    }

    in_flight = if model.oldest() is some(oldest) { model.newest_started - oldest + 1 } else { 0 }
    expect machine.in_flight() == in_flight
    statistics.peak_in_flight = max(statistics.peak_in_flight, in_flight)
    statistics.peak_store = max(statistics.peak_store, model.waiting().size)
    expect machine.statistics == statistics
    expect machine.is_finished() == model.tokens.is_empty()
    if machine.is_finished() { return }

    ready = model.ready()
    for firing in ready { model.fire(firing) }
    statistics.steps += 1
    statistics.firings += ready.size
    statistics.peak_firings = max(statistics.peak_firings, ready.size)
    statistics.busy_steps += ready.size
    statistics.peak_busy = max(statistics.peak_busy, ready.size)

    machine.step() catch error {
      expect some(error) == model.error(statistics.steps)
      return
    }

    expect machine.fired.sorted_by(firing => (firing.iteration, firing.instruction)) == ready
  }
}

test "every step fires, stores and fails as the model does" (seed: u32, has_small_store: Bool) {
  graph = graph_of(random_program(seed)).0
  store_capacity: Size? = if has_small_store { Int(seed) % 13 } else { none }
  for throttle in [none, some(1), some(2), some(3)] {
    compare_steps(graph, Settings { throttle, store_capacity })
  }
}
