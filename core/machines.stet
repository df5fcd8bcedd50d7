// The processor. It has no program counter: each step fires whatever has all its operands.

import ./engines { Engine, Policy }
import ./graphs { Graph }
import ./matchers { Emission, Firing, Matcher }
import ./stores { Token }
import ./windows { Throttle, Window }
import ./wirings { Wiring }

// A setting that's none has no limit.
pub data Settings {
  // How many iterations may be in flight. At 1, each finishes before the next one starts.
  throttle: Throttle? = none,

  // How many tokens may be left waiting in the matching store at the end of a step.
  store_capacity: Size? = none,
}

pub type RunError = store_full(StoreFull) | stalled(Stall)

// After this step, `needed` tokens had to wait. Step 0 is the arrival of the starting tokens.
pub data StoreFull { step: Size, needed: Size, capacity: Size }

// The tokens whose partners can never arrive, in the first iteration that has any. They're in order
// of instruction, and are the same at every throttle setting.
pub data Stall { tokens: List<Token> } where not tokens.is_empty()

RunError is Shown {
  fn text(self) -> Text {
    match self {
      :store_full(full) => {
        "the matching store is full: step {full.step} needs room for "
          + "{full.needed.with_noun("token", "tokens")}, and it has room for {full.capacity}"
      }
      :stalled(stall) => {
        first = stall.tokens[0]
        "the graph stalled in iteration {first.iteration} with "
          + "{stall.tokens.size.with_noun("token", "tokens")} waiting: "
          + "instruction {first.instruction} has only its {first.side.name} operand"
      }
    }
  }
}

pub data Statistics {
  steps: Size = 0,
  firings: Size = 0,
  peak_firings: Size = 0,
  peak_store: Size = 0,
  peak_in_flight: Size = 0,
}

// The mean number of firings in a step, which is how many times faster the run was than firing one
// instruction at a time. It's 0 before the first step.
pub fn Statistics.firings_per_step(self) -> F64 {
  if @steps == 0 { 0.0 } else { F64(@firings) / F64(@steps) }
}

pub type Machine {
  settings: Settings,
  wiring: Wiring,
  engine: Engine,
  policy: Policy,
  error: RunError? = none,
  pub readonly statistics: Statistics = Statistics {},

  // These two describe only the latest step, so that a long run needs no more memory.
  pub readonly fired: List<Firing> = [],
  pub readonly emitted: List<Emission> = [],
}
  // So a step that stays under the store's peak can't have filled it.
  claim if @error is none and @settings.store_capacity is some(capacity) {
    @statistics.peak_store <= capacity
  }

// Loads a graph, and delivers its starting tokens.
pub fn Machine.new(graph: Graph, settings: Settings = Settings {}) -> Machine fails RunError {
  load(graph, settings, Policy(graph.instructions.size))
}

pub fn load(graph: Graph, settings: Settings, policy: Policy) -> Machine fails RunError {
  wiring = Wiring(graph)
  var matcher = Matcher(wiring, Window(settings.throttle))
  for start in graph.starts {
    matcher.send(wiring.destinations_of(start.wire), 0, start.value)
  }

  var machine = Machine { settings, wiring, engine: :by_token(matcher), policy }
  machine.end_step()
  machine
}

// Whether every token has been consumed. A machine that has failed is never finished.
pub fn Machine.is_finished(self) -> Bool {
  @error is none and not @engine.has_ready() and @store_use() == 0
}

// How many iterations have started and not left the throttle's window.
pub fn Machine.in_flight(self) -> Size { @engine.window().in_flight() }

// How many tokens are in the matching store. Those that the throttle is holding aren't in it yet.
pub fn Machine.store_use(self) -> Size { @engine.token_count() }

// The tokens in the matching store, in order of iteration and then of instruction.
pub fn Machine.waiting_tokens(self) -> List<Token> { @engine.tokens() }

// Fires every instruction that's ready. What their results make ready fires in the next step.
// A finished machine fires nothing, and one that has failed gives the same error again.
pub fn Machine.step(edit self) fails RunError {
  claim if succeeds and old @engine is :by_token(matcher) { identical(@fired, matcher.ready) }
  claim if succeeds and @settings.store_capacity is some(capacity) { @store_use() <= capacity }
  claim if fails { not @is_finished() }
  claim fails == (@error is not none)
  claim if old @error is not none { fails }

  if @error is some(error) { fail error }

  @fired.clear()
  @emitted.clear()
  if @is_finished() { return }

  if @fire(is_watched: true) { @end_step() }
}

// Steps a machine until it finishes or has a good many outputs in `emitted`. This is quicker than
// `step`, and leaves nothing of use in `fired`.
pub fn advance(edit machine: Machine) fails RunError {
  if machine.error is some(error) { fail error }

  machine.emitted.clear()
  while not machine.is_finished() and machine.emitted.size < 64 {
    while not machine.fire(is_watched: false) {}
    machine.end_step()
  }
}

// Returns false if the step has left `end_step` nothing to do.
inline fn Machine.fire(edit self, is_watched: Bool) -> Bool {
  match edit @engine {
    :by_token(matcher) => {
      matcher.fire(@wiring, edit @fired, edit @emitted)
      @statistics.add_step(@fired.size)
      true
    }
    :by_batch(batcher) => {
      @statistics.add_step(batcher.fire(@wiring, is_watched, edit @fired, edit @emitted))
      batcher.has_news or batcher.token_count > @statistics.peak_store
    }
  }
}

inline fn Statistics.add_step(edit self, firings: Size) {
  @steps += 1
  @firings += firings
  @peak_firings = max(@peak_firings, firings)
}

// A step's tokens all arrive at once, so the store is only measured when they're all in. Otherwise
// its peak would depend on the order in which the simulator happened to deliver them.
fn Machine.end_step(edit self) fails RunError {
  @engine.slide_window(@wiring)
  needed = @store_use()
  @statistics.peak_in_flight = max(@statistics.peak_in_flight, @in_flight())
  @statistics.peak_store = max(@statistics.peak_store, needed)

  // A stall comes first, since a larger store wouldn't cure it.
  if @engine.stuck_tokens() is some(tokens) {
    @error = :stalled(Stall { tokens })
  } else if @settings.store_capacity is some(capacity) and needed > capacity {
    @error = :store_full(StoreFull { step: @statistics.steps, needed, capacity })
  }

  if @error is some(error) { fail error }

  peak_tokens = @statistics.peak_store + @statistics.peak_firings
  @engine.review(edit @policy, @wiring, @statistics.firings, peak_tokens)
}
