// The processor. It has no program counter: each step fires whatever has all its operands.

import ./graphs { Action, Graph, Operand, Output }
import ./operations { is_true }
import ./stores { Side, Store, Token }
import ./windows { Throttle, Window }

// A setting that's none has no limit.
pub data Settings {
  // How many iterations may be in flight. At 1, each finishes before the next one starts.
  throttle: Throttle? = none,

  // How many tokens may be left waiting in the matching store at the end of a step.
  store_capacity: Size? = none,
}

pub type RunError = store_full(StoreFull) | stalled(Stall)

// After this step, `needed` tokens had to wait. Step 0 is the arrival of the starting tokens.
pub data StoreFull { step: Size, needed: Size, capacity: Size }

// The tokens whose partners can never arrive, in the first iteration that has any. They're in order
// of instruction, and are the same at every throttle setting.
pub data Stall { tokens: List<Token> } where not tokens.is_empty()

RunError is Shown {
  fn text(self) -> Text {
    match self {
      :store_full(full) => {
        "the matching store is full: step {full.step} needs room for "
          + "{full.needed.with_noun("token", "tokens")}, and it has room for {full.capacity}"
      }
      :stalled(stall) => {
        first = stall.tokens[0]
        "the graph stalled in iteration {first.iteration} with "
          + "{stall.tokens.size.with_noun("token", "tokens")} waiting: "
          + "instruction {first.instruction} has only its {first.side.name} operand"
      }
    }
  }
}

// An instruction with its operands. If it has only one, `right` is 0.
pub data Firing { instruction: Size, iteration: Size, left: F64, right: F64 }

// A token that reached an output.
pub data Emission { output: Output, iteration: Size, value: F64 }

pub data Statistics {
  steps: Size = 0,
  firings: Size = 0,
  peak_firings: Size = 0,
  peak_store: Size = 0,
  peak_in_flight: Size = 0,
}

// The mean number of firings in a step, which is how many times faster the run was than firing one
// instruction at a time. It's 0 before the first step.
pub fn Statistics.firings_per_step(self) -> F64 {
  if @steps == 0 { 0.0 } else { F64(@firings) / F64(@steps) }
}

pub type Machine {
  settings: Settings,
  actions: List<Action>,                  // By instruction.
  destinations: List<List<Destination>>,  // By wire.
  matcher: Matcher,
  error: RunError? = none,
  pub readonly statistics: Statistics = Statistics {},

  // These two describe only the latest step, so that a long run needs no more memory.
  pub readonly fired: List<Firing> = [],
  pub readonly emitted: List<Emission> = [],
}

// An operand that a wire leads to. If the instruction's other operand is also a wire, then
// `other_value` is none, and a token has to go through the store.
type Destination { instruction: Size, side: Side, other_value: F64? }

// Every live token is in the store, part of a firing that's ready, or held by the throttle.
type Matcher {
  window: Window,
  store: Store = Store(),
  ready: List<Firing> = [],

  // These all belong to the iteration just past the window, since only those inside it can fire.
  held: List<(Destination, F64)> = [],
}

// Loads a graph, and delivers its starting tokens.
pub fn Machine.new(graph: Graph, settings: Settings = Settings {}) -> Machine fails RunError {
  var machine = Machine {
    settings,
    actions: graph.instructions.map(instruction => instruction.action),
    destinations: destinations_by_wire(graph),
    matcher: Matcher { window: Window(settings.throttle) },
  }

  for start in graph.starts {
    machine.matcher.send(machine.destinations[start.wire.number], 0, start.value)
  }

  machine.end_step()
  machine
}

// Whether every token has been consumed. A machine that has failed is never finished.
pub fn Machine.is_finished(self) -> Bool {
  @error is none and @matcher.ready.is_empty() and @matcher.store.size == 0
}

// How many iterations have started and not left the throttle's window.
pub fn Machine.in_flight(self) -> Size { @matcher.window.in_flight() }

// How many tokens are in the matching store. Those that the throttle is holding aren't in it yet.
pub fn Machine.store_use(self) -> Size { @matcher.store.size }

// The tokens in the matching store, in order of iteration and then of instruction.
pub fn Machine.waiting_tokens(self) -> List<Token> { @matcher.store.tokens() }

// Fires every instruction that's ready. What their results make ready fires in the next step.
// A finished machine fires nothing, and one that has failed gives the same error again.
pub fn Machine.step(edit self) fails RunError {
  claim if succeeds { identical(@fired, old @matcher.ready) }
  claim if succeeds and @settings.store_capacity is some(capacity) { @store_use() <= capacity }
  claim if fails { not @is_finished() }
  claim fails == (@error is not none)
  claim if old @error is not none { fails }

  if @error is some(error) { fail error }

  @fired.clear()
  @emitted.clear()
  if @is_finished() { return }

  swap(edit @fired, edit @matcher.ready)
  for firing in @fired {
    iteration = firing.iteration
    match @actions[firing.instruction] {
      :compute(operation, wire) => {
        value = operation.apply(firing.left, firing.right)
        @matcher.send(@destinations[wire.number], iteration, value)
      }
      :switch(if_true, if_false) => {
        wire = if is_true(firing.left) { if_true } else { if_false }
        @matcher.send(@destinations[wire.number], iteration, firing.right)
      }
      :next(wire) => @matcher.send_to_next(@destinations[wire.number], iteration, firing.left)
      :output(output) => @emitted.push(Emission { output, iteration, value: firing.left })
    }
  }

  @statistics.steps += 1
  @statistics.firings += @fired.size
  @statistics.peak_firings = max(@statistics.peak_firings, @fired.size)
  @end_step()
}

// A step's tokens all arrive at once, so the store is only measured when they're all in. Otherwise
// its peak would depend on the order in which the simulator happened to deliver them.
fn Machine.end_step(edit self) fails RunError {
  @matcher.slide_window()
  needed = @store_use()
  @statistics.peak_in_flight = max(@statistics.peak_in_flight, @in_flight())
  @statistics.peak_store = max(@statistics.peak_store, needed)

  // A stall comes first, since a larger store wouldn't cure it.
  if @matcher.stall() is some(stall) {
    @error = :stalled(stall)
  } else if @settings.store_capacity is some(capacity) and needed > capacity {
    @error = :store_full(StoreFull { step: @statistics.steps, needed, capacity })
  }

  if @error is some(error) { fail error }
}

// Makes one token for each destination.
fn Matcher.send(edit self, destinations: [Destination], iteration: Size, value: F64) {
  for destination in destinations { @deliver(destination, iteration, value) }
}

fn Matcher.send_to_next(edit self, destinations: [Destination], iteration: Size, value: F64) {
  if iteration + 1 < @window.end { return @send(destinations, iteration + 1, value) }
  for destination in destinations { @held.push((destination, value)) }
}

// Retires the iterations that have finished, and then starts the next one if there's room.
fn Matcher.slide_window(edit self) {
  @retire_finished()
  if @held.is_empty() or not @window.admit_next() { return }

  for i in 0..@held.size {
    (destination, value) = @held[i]
    @deliver(destination, @window.end - 1, value)
  }

  @held.clear()
}

fn Matcher.retire_finished(edit self) {
  var oldest_ready = @window.end
  for firing in @ready { oldest_ready = min(oldest_ready, firing.iteration) }
  while @window.first < oldest_ready and not @store.has_any_in(@window.first) {
    @window.retire_oldest()
  }
}

// Tokens never go back to an earlier iteration. So if the oldest one has nothing ready, it never
// will, however busy the later ones are.
fn Matcher.stall(self) -> Stall? {
  oldest = @window.first
  if @window.in_flight() == 0 or @ready.any(firing => firing.iteration == oldest) { return none }
  Stall { tokens: @store.tokens().filter(token => token.iteration == oldest) }
}

fn Matcher.deliver(edit self, destination: Destination, iteration: Size, value: F64) {
  // The token either waits, or becomes its own side of one firing in its own iteration. That firing
  // takes one token from the store if it needs a partner, and otherwise none.
  claim if @ready.size == old @ready.size {
    destination.other_value is none and @store.size == old @store.size + 1
  }

  claim if @ready.size != old @ready.size {
    @ready.size == old @ready.size + 1
      and @store.size == old @store.size - Int(destination.other_value is none)
      and @ready.last() is some(firing)
      and firing.instruction == destination.instruction
      and firing.iteration == iteration
      and identical(value, if destination.side == :left { firing.left } else { firing.right })
  }

  Destination { instruction, side, other_value } = destination
  other = other_value else {
    partner = @store.meet(Token { instruction, side, iteration, value }) else return
    partner.value
  }

  (left, right) = if side == :left { (value, other) } else { (other, value) }
  @ready.push(Firing { instruction, iteration, left, right })
}

fn destinations_by_wire(graph: Graph) -> List<List<Destination>> {
  var by_wire = List.filled(graph.wire_count, List<Destination>())
  for instruction, operands in graph.instructions {
    left = operands.left
    right = operands.right else :constant(0.0)
    for (side, own, other) in [(Side.left, left, right), (Side.right, right, left)] {
      :wire(wire) = own else continue
      by_wire[wire.number].push(Destination { instruction, side, other_value: constant_of(other) })
    }
  }

  by_wire
}

fn constant_of(operand: Operand) -> F64? {
  if operand is :constant(value) { value } else { none }
}
