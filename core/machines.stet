// The processor. It has no program counter: each step fires whatever has all its operands.

part proofs/machines

import ./accounts {
  are_all_consumed, are_within, consumed_by, emissions_of, has_no_partner, is_right, is_whole_run,
  made_by, may_wait, needs_pair, operand_at, started_by, takes_token, value_at, value_on,
}
import ./engines { Engine, Policy, describes, is_scheduled_step, never_has_both_waiting }
import ./graphs { Graph, Operand, definitions_of, writers_of }
import ./latest { Latest, are_latest }
import ./matchers { Emission, Firing, Matcher }
import ./meanings { has_writer, is_part_of, is_writer, rank, start_count, writes }
import ./operations { is_true }
import ./schedulers { Activity, Work, uses_processors }
import ./stores { Tag, Token, go_together, partner_of, tag_of }
import ./timings { Latencies, Processors, Timing }
import ./watching { Detail }
import ./windows { Throttle, Window }
import ./wirings { Wiring }

pub type StepLimit = Int where 1 <= it

// A setting that's none has no limit.
pub data Settings {
  // How many iterations may be in flight. At 1, each finishes before the next one starts.
  throttle: Throttle? = none,

  // How many tokens may be left waiting in the matching store at the end of a step.
  store_capacity: Size? = none,

  // What's ready waits in a queue until one of these is free.
  processors: Processors? = none,

  // How many steps each kind of instruction runs for.
  latencies: Latencies = Latencies {},

  // A pipelined processor is busy only in a firing's first step, and any other in all of them.
  pipelined: Bool = false,

  // A run fails if it has taken this many steps and hasn't finished.
  step_limit: StepLimit? = none,
}

fn Settings.timing(self) -> Timing {
  Timing { processors: @processors, latencies: @latencies, pipelined: @pipelined }
}

pub type RunError = store_full(StoreFull) | stalled(Stall) | out_of_steps(OutOfSteps)

// After this step, `needed` tokens had to wait. Step 0 is the arrival of the starting tokens.
pub data StoreFull { step: Size, needed: Size, capacity: Size }

// The tokens whose partners can never arrive, in the first iteration that has any. They're in order
// of instruction, and are the same at every setting.
pub data Stall { tokens: List<Token> } where not tokens.is_empty()

// The run had taken as many steps as its limit allows, and hadn't finished.
pub data OutOfSteps {
  statistics: Statistics,

  // The highest iteration that each output has emitted, with its value there. These are in the
  // order in which the outputs were added, and leave out any that has emitted nothing.
  latest: List<Emission>,
}

RunError is Shown {
  fn text(self) -> Text {
    match self {
      :store_full(full) => {
        "the matching store is full: step {full.step} needs room for "
          + "{full.needed.with_noun("token", "tokens")}, "
          + "and it has room for {full.capacity.with_commas()}"
      }
      :stalled(stall) => {
        first = stall.tokens[0]
        "the graph stalled in iteration {first.iteration} with "
          + "{stall.tokens.size.with_noun("token", "tokens")} waiting: "
          + "instruction {first.instruction} has only its {first.side.name} operand"
      }
      :out_of_steps(out) =>
        "the run hadn't finished after {out.statistics.steps.with_noun("step", "steps")}"
    }
  }
}

pub data Statistics {
  steps: Size = 0,
  firings: Size = 0,
  peak_firings: Size = 0,
  peak_store: Size = 0,
  peak_in_flight: Size = 0,
  busy_steps: Size = 0,  // The busy processors, summed over all steps.
  peak_busy: Size = 0,
  peak_queue: Size = 0,
  processors: Processors? = none,  // The run's setting, which `utilization` needs.
}

// The mean number of firings in a step, which is how many times faster the run was than firing one
// instruction in each step. It's 0 before the first step.
pub fn Statistics.firings_per_step(self) -> F64 {
  if @steps == 0 { 0.0 } else { F64(@firings) / F64(@steps) }
}

// The mean number of busy processors in a step. It's 0 before the first step.
pub fn Statistics.busy_per_step(self) -> F64 {
  if @steps == 0 { 0.0 } else { F64(@busy_steps) / F64(@steps) }
}

// The share of the processors' time that they were busy, or none if there's no limit on them.
pub fn Statistics.utilization(self) -> F64? { @busy_per_step() / F64(try @processors) }

pub type Machine {
  settings: Settings,
  wiring: Wiring,
  engine: Engine,
  policy: Policy,
  error: RunError? = none,
  latest: Latest,  // This is empty unless there's a step limit.
  pub readonly statistics: Statistics = Statistics {},

  // These describe only the latest step, so that a long run needs no more memory.
  pub readonly fired: List<Firing> = [],
  pub readonly emitted: List<Emission> = [],
  pub readonly busy: Size = 0,    // How many processors were busy.
  pub readonly queued: Size = 0,  // How many firings were ready, and found no processor free.

  history: ProofOnly<List<Firing>> = proof_only([]),  // Every firing that has ended.
  measures: ProofOnly<List<Measure>>,  // By step. Step 0 is the arrival of the starting tokens.
}
  claim @engine.is_valid(@wiring)
    and @engine.is_fair()
    and @engine.window().limit == @settings.throttle
  claim is_measured(@engine, @statistics)
    and is_on_schedule(@engine.work(), @statistics, @settings, @history)
  claim @engine.is_scheduled() or @queued == 0
  claim @engine.follows(@policy)

  // The statistics are those of the steps that it has taken, however it was driven.
  claim sums_up(@statistics, @measures) and @statistics.processors == @settings.processors

  // No step has had more processors busy than there are, or left one free while a firing was
  // queued.
  claim every measure in @measures {
    uses_processors(@settings.processors, measure.busy, measure.queued)
  }

  // A stall or a full store is never missed, and never reported falsely.
  claim is_verdict(@error, @engine, @statistics, @settings)

  // No run takes more steps than its limit, or runs out of steps before it or once it has finished.
  claim keeps_to_limit(@settings.step_limit, @statistics.steps, @engine.active().size > 0, @error)

  // A run that's out of steps says just where each output had got to.
  claim @settings.step_limit is none or @latest.is_of(emissions_of(@wiring, @history))
  claim if @error is some(:out_of_steps(out)) {
    are_latest(out.latest, emissions_of(@wiring, @history))
  }

  // Operands of different iterations have never met: each had its own iteration's value.
  claim every firing in @history { is_right(@wiring, firing) }

  // No token has been lost or used twice.
  claim is_balanced(@engine, @wiring, @history)

// A run is scheduled just if its settings call for that, and every firing that has been counted has
// ended or is still running.
spec fn is_on_schedule(
  work: Work?,
  statistics: Statistics,
  settings: Settings,
  history: [Firing],
) -> Bool {
  (work is none) == (settings.processors is none and settings.latencies == Latencies {})
    and match work {
      none => {
        statistics.firings == history.size
          and statistics.busy_steps == statistics.firings
          and statistics.peak_busy == statistics.peak_firings
      }
      some(Work { timing, step, running, .. }) => {
        statistics.firings == history.size + running.size
          and step == statistics.steps
          and timing.processors == settings.processors
          and timing.latencies == settings.latencies
          and timing.pipelined == settings.pipelined
      }
    }
}

spec fn keeps_to_limit(limit: StepLimit?, steps: Int, has_work: Bool, error: RunError?) -> Bool {
  is_out = limit == steps and has_work
  (limit is not some(last) or steps <= last) and match error {
    none => not is_out
    some(:out_of_steps(_)) => is_out
    some(:stalled(_) | :store_full(_)) => true
  }
}

// Every token that has been made has been consumed or is still live.
spec fn is_balanced(engine: Engine, wiring: Wiring, history: [Firing]) -> Bool {
  every tag: Tag {
    if takes_token(wiring, tag) {
      made_by(wiring, history, tag) == consumed_by(history, tag) + engine.count(tag)
    }
  }
}

// Whether an error is the fault of the graph or the settings, and not of the machine.
pub spec fn is_deserved(error: RunError, graph: Graph, settings: Settings) -> Bool {
  match error {
    :stalled(stall) => every token in stall.tokens { has_no_partner(graph, token) }
    :store_full(full) => is_over(full, settings)
    :out_of_steps(out) => settings.step_limit == out.statistics.steps
  }
}

// So a step that stays under the store's peak can't have filled it.
spec fn is_verdict(
  error: RunError?,
  engine: Engine,
  statistics: Statistics,
  settings: Settings,
) -> Bool {
  match error {
    none => not engine.is_stuck() and fits(statistics, settings)
    some(:stalled(stall)) => engine.is_stuck() and engine.has_in_oldest(stall.tokens)
    some(:store_full(full)) => {
      not engine.is_stuck()
        and full.step == statistics.steps
        and full.needed == engine.token_count()
        and is_over(full, settings)
    }
    some(:out_of_steps(out)) => {
      not engine.is_stuck() and fits(statistics, settings) and out.statistics == statistics
    }
  }
}

spec fn is_measured(engine: Engine, statistics: Statistics) -> Bool {
  engine.token_count() <= statistics.peak_store
    and engine.window().in_flight() <= statistics.peak_in_flight
    and (engine.window().limit is not some(limit) or statistics.peak_in_flight <= limit)
}

// How much a step fired and kept busy, and how much it left queued, waiting and in flight.
spec data Measure { firings: Int, busy: Int, queued: Int, store_use: Int, in_flight: Int }

spec fn measure_of(engine: Engine, firings: Int, busy: Int, queued: Int) -> Measure {
  Measure {
    firings,
    busy,
    queued,
    store_use: engine.token_count(),
    in_flight: engine.window().in_flight(),
  }
}

spec fn peaks_of(measures: [Measure]) -> Measure {
  last = measures.last()
    else return Measure { firings: 0, busy: 0, queued: 0, store_use: 0, in_flight: 0 }
  higher_of(peaks_of(measures[..measures.size - 1]), last)
}

spec fn higher_of(a: Measure, b: Measure) -> Measure {
  Measure {
    firings: max(a.firings, b.firings),
    busy: max(a.busy, b.busy),
    queued: max(a.queued, b.queued),
    store_use: max(a.store_use, b.store_use),
    in_flight: max(a.in_flight, b.in_flight),
  }
}

spec fn sums_up(statistics: Statistics, measures: [Measure]) -> Bool {
  peaks = peaks_of(measures)
  statistics.steps == measures.size - 1
    and statistics.firings == measures.sum(measure => measure.firings)
    and statistics.busy_steps == measures.sum(measure => measure.busy)
    and statistics.peak_firings == peaks.firings
    and statistics.peak_busy == peaks.busy
    and statistics.peak_queue == peaks.queued
    and statistics.peak_store == peaks.store_use
    and statistics.peak_in_flight == peaks.in_flight
}

pub spec fn settings_of(machine: Machine) -> Settings { machine.settings }
pub spec fn policy_of(machine: Machine) -> Policy { machine.policy }
pub spec fn wiring_of(machine: Machine) -> Wiring { machine.wiring }
pub spec fn history_of(machine: Machine) -> [Firing] { machine.history }

// Whether a run has kept within the limits of its settings.
pub spec fn fits(statistics: Statistics, settings: Settings) -> Bool {
  (settings.store_capacity is not some(capacity) or statistics.peak_store <= capacity)
    and (settings.throttle is not some(limit) or statistics.peak_in_flight <= limit)
    and (settings.step_limit is not some(limit) or statistics.steps <= limit)
}

spec fn is_over(full: StoreFull, settings: Settings) -> Bool {
  settings.store_capacity == full.capacity and full.needed > full.capacity
}

// Loads a graph, and delivers its starting tokens.
pub fn Machine.new(graph: Graph, settings: Settings = Settings {}) -> Machine fails RunError {
  claim if succeeds {
    identical(result.wiring.graph, graph)
      and result.settings == settings
      and result.policy.is_watched
  }

  claim if fails error { is_deserved(error, graph, settings) }

  load(graph, settings, Policy(graph.instructions.size))
}

pub fn load(graph: Graph, settings: Settings, policy: Policy) -> Machine fails RunError {
  claim if succeeds {
    identical(wiring_of(result).graph, graph)
      and settings_of(result) == settings
      and policy_of(result).is_watched == policy.is_watched
      and history_of(result).size == 0
      and result.measures == [measure_of(result.engine, 0, 0, 0)]
  }

  claim if fails error { is_deserved(error, graph, settings) }

  wiring = Wiring(graph)
  var matcher = Matcher(wiring, Window(settings.throttle))
  for done, start in graph.starts {
    invariant every tag: Tag {
      if takes_token(wiring, tag) {
        matcher.count(tag) == started_by(wiring, graph.starts[..done], tag)
      }
    }

    prove identical(value_on(wiring, :wire(start.wire), 0), some(start.value))
    matcher.send(wiring.destinations_of(start.wire.number), 0, start.value)
  }

  var engine = Engine(settings.timing(), matcher), current_policy = policy
  var statistics = Statistics { processors: settings.processors }
  if end_step(edit engine, edit statistics, edit current_policy, wiring, settings) is some(error) {
    proof if error is :stalled(stall) { stalls_for_good(engine, wiring, [], stall.tokens) }
    fail error
  }

  Machine {
    settings,
    wiring,
    engine,
    policy: current_policy,
    latest: Latest(if settings.step_limit is none { 0 } else { graph.output_count }),
    statistics,
    measures: proof_only([measure_of(engine, 0, 0, 0)]),
  }
}

// Whether every token has been consumed. A machine that has failed is never finished.
pub fn Machine.is_finished(self) -> Bool {
  claim result == (@error is none and @engine.active().size == 0)
  claim if result { is_whole_run(@wiring, @history) }

  // No run finishes while a firing that it has counted has yet to deliver its result.
  claim if result { @statistics.firings == @history.size }

  proof describes(@engine, @wiring)
  proof if @error is none and not @engine.has_active() { finishes_all(@wiring, @history) }
  @error is none and not @engine.has_active() and @store_use() == 0
}

// How many iterations have started and not left the throttle's window.
pub fn Machine.in_flight(self) -> Size {
  claim if @settings.throttle is some(limit) { result <= limit }

  @engine.window().in_flight()
}

// How many tokens are in the matching store. Those that the throttle is holding aren't in it yet.
pub fn Machine.store_use(self) -> Size { @engine.token_count() }

// The tokens in the matching store, in order of iteration and then of instruction.
pub fn Machine.waiting_tokens(self) -> List<Token> {
  claim result.size == @store_use()
  claim every tag: Tag {
    result.count(token => tag.is_on(token)) == @engine.waiting_count(tag)
  }

  // Each has its own iteration's value, and needs a partner that isn't there.
  claim every token in result { may_wait(@wiring, token) }
  claim every a in result {
    every b in result { a.side == b.side or not go_together(a, b) }
  }

  tokens = @engine.tokens(proof_only(@wiring))
  prove every a in tokens {
    every b in tokens { a.side == b.side or not go_together(a, b) }
  } by {
    spec (own, other) = (tag_of(a), tag_of(b))
    never_has_both_waiting(@engine, @wiring, own)
  }

  tokens
}

// Starts what's ready on the processors that are free. What the step's results make ready can start
// in the next one. A finished machine fires nothing, and one that has failed gives the same error
// again.
pub fn Machine.step(edit self) fails RunError {
  spec window = (old @engine).window()
  spec is_scheduled = (old @engine).is_scheduled() and (old @engine).active().size > 0
  claim if old @error is none and not is_scheduled {
    identical(@fired, (old @engine).ready())
      and identical(@history, old @history + @fired)
      and identical(@emitted, emissions_of(@wiring, @fired))
      and are_within(@fired, window.first, window.end)
      and @busy == @fired.size
      and @queued == 0
  }

  claim if old @error is none and is_scheduled {
    is_scheduled_step(old @engine, @engine.work(), @wiring, @fired, @busy, @queued)
      and identical(@history, old @history + @engine.ended())
      and identical(@emitted, emissions_of(@wiring, @engine.ended()))
  }

  // A caller who watches can list the waiting tokens quickly after any step, reviewed or not.
  claim @policy.is_watched == old @policy.is_watched
  claim if succeeds and @policy.is_watched { @engine.is_quick_to_list() }

  claim if succeeds and @settings.store_capacity is some(capacity) { @store_use() <= capacity }
  claim if fails { not @is_finished() }
  claim fails == (@error is not none)
  claim if fails error {
    identical(@error, some(error)) and is_deserved(error, @wiring.graph, @settings)
  }

  claim if old @error is not none { fails and identical(self, old self) }

  @report_error()

  proof describes(@engine, @wiring)
  @fired.clear()
  @emitted.clear()
  if @is_finished() {
    @busy = 0
    @queued = 0
  } else {
    @go_on(:full)
  }
}

// This is enough that leaving `advance` to record them costs little for each, and few enough that
// `emitted` stays small however long the run is.
const emissions_per_advance = 64

// Steps a machine until it finishes or has a good many outputs in `emitted`. This is quicker than
// `step`, and leaves nothing of use in `fired`, `busy` or `queued`. Its steps are brief, so the
// machine mustn't be watched.
pub fn advance(edit machine: Machine) fails RunError {
  spec done = (old machine.history).size
  proved require not policy_of(machine).is_watched
  claim not policy_of(machine).is_watched
  claim identical(machine.wiring, old machine.wiring) and machine.settings == old machine.settings
  claim if succeeds {
    (old machine.history).is_prefix_of(machine.history)
      and identical(machine.emitted, emissions_of(machine.wiring, machine.history[done..]))
  }

  claim fails == (machine.error is not none)
  claim if fails error {
    identical(machine.error, some(error))
      and is_deserved(error, machine.wiring.graph, machine.settings)
  }

  machine.report_error()

  machine.emitted.clear()
  spec start = machine
  while not machine.is_finished() and machine.emitted.size < emissions_per_advance {
    invariant machine.has_advanced(start)

    machine.go_on(:brief)
  }
}

spec fn Machine.has_advanced(self, before: Machine) -> Bool {
  @error is none
    and before.history.is_prefix_of(@history)
    and identical(@emitted, before.emitted + emissions_of(@wiring, @history[before.history.size..]))
}

// What a run's steps have to look after. A scheduled run may have a limit on its steps too.
type Kind = plain | limited | scheduled

fn Machine.kind(self) -> Kind {
  if @engine.is_scheduled() { return :scheduled }
  if @settings.step_limit is none { :plain } else { :limited }
}

// Takes one full step, or one or more brief ones.
//
// `take_step` is always given its kind as a constant, so that each inlined copy has only what that
// kind needs. Just looking for a limit would cost a plain run up to 3%. The other kinds' copies are
// in functions of their own, or `step` would be too large to be inlined in its caller's loop, which
// costs up to 16%. It's near that size already, so measure a stepped run after changing a plain
// step.
inline fn Machine.go_on(edit self, detail: Detail) fails RunError {
  proved require @can_step(detail)

  match @kind() {
    :plain if detail == :full => _ = @take_step(:full, :plain)
    :plain => @take_plain_steps()
    :limited => @take_limited_step(detail)
    :scheduled => {
      if detail == :brief { @skip_waiting() }
      @take_scheduled_step(detail)
    }
  }
}

// Takes brief steps until one has to be ended. Choosing the kind again for each would cost 5%.
inline fn Machine.take_plain_steps(edit self) fails RunError {
  spec done = (old @history).size
  proved require @can_step(:brief) and @kind() == :plain
  claim if succeeds { @has_advanced(old self) }

  loop {
    invariant @has_advanced(old self) and @can_step(:brief) and @kind() == :plain

    spec before = @history
    has_ended = @take_step(:brief, :plain)
    prove identical(@history[done..], before[done..] + @history[before.size..])
    if has_ended { return }
  }
}

// With a copy for each detail, a narrow loop's run takes up to a fifth fewer instructions.
fn Machine.take_limited_step(edit self, detail: Detail) fails RunError {
  proved require @can_step(detail) and @kind() == :limited

  _ = if detail == :full { @take_step(:full, :limited) } else { @take_step(:brief, :limited) }
}

fn Machine.take_scheduled_step(edit self, detail: Detail) fails RunError {
  proved require @can_step(detail) and @kind() == :scheduled

  _ = @take_step(detail, :scheduled)
}

spec fn Machine.can_step(self, detail: Detail) -> Bool {
  @error is none
    and @engine.active().size > 0
    and detail.suits(@policy.is_watched)
    and (@fired.is_empty() or detail == :brief)
}

// Takes the steps in which nothing starts or ends in one go, so that long latencies cost no time.
// It stops short of the last step that the limit allows, since that one has to report the error.
fn Machine.skip_waiting(edit self) {
  proved require @error is none
  claim identical(@engine.active(), (old @engine).active())

  if edit @engine is :by_token(_, some(scheduler))
      and scheduler.wait(deadline: @settings.step_limit) is some((steps, activity)) {
    @statistics.add_steps(steps, activity)
    spec measure = measure_of(@engine, 0, activity.busy, activity.queued)
    @measures = proof_only(with_repeats(@measures, measure, steps))
  }
}

// Starts what's ready, as far as there are processors for it, and delivers the results of the
// firings that end. Returns false if it could skip the end of the step, which means that more is
// ready.
inline fn Machine.take_step(edit self, detail: Detail, kind: Kind) -> Bool fails RunError {
  spec ready = (old @engine).active()
  proved require @can_step(detail) and kind == @kind()
  claim @kind() == kind
  claim if kind == :scheduled {
    is_scheduled_step(old @engine, @engine.work(), @wiring, @fired, @busy, @queued)
      and identical(@history, old @history + @engine.ended())
      and identical(@emitted, old @emitted + emissions_of(@wiring, @engine.ended()))
      and @measures == old @measures + [measure_of(@engine, @fired.size, @busy, @queued)]
  }

  claim if kind != :scheduled {
    (identical(@fired, ready) and @busy == ready.size or detail == :brief)
      and identical(@history, old @history + ready)
      and identical(@emitted, old @emitted + emissions_of(@wiring, ready))
      and @statistics.peak_firings == max(old @statistics.peak_firings, ready.size)
      and @measures == old @measures + [measure_of(@engine, ready.size, ready.size, 0)]
  }

  claim @statistics.steps == old @statistics.steps + 1
  claim has_new_peaks(@engine, old @statistics, @statistics)
  claim fails == (@error is not none)
  claim if fails error {
    identical(@error, some(error)) and is_deserved(error, @wiring.graph, @settings)
  }

  claim if succeeds and not result { @engine.active().size > 0 }
  claim if succeeds and detail == :full and @policy.is_watched { @engine.is_quick_to_list() }

  proof describes(@engine, @wiring)
  earlier = @emitted.size
  (activity, has_news) = if kind == :scheduled {
    (@engine.fire_scheduled(@wiring, edit @fired, edit @emitted), true)
  } else {
    (firings, news) = @engine.fire(@wiring, detail, edit @fired, edit @emitted)
    (Activity { firings, busy: firings, queued: 0 }, news)
  }

  if kind != :plain and @settings.step_limit is not none {
    @latest.add(@emitted[earlier..], proof_only(emissions_of(@wiring, @history)))
  }

  @history = proof_only(@history + if kind == :scheduled { @engine.ended() } else { ready })
  if kind == :scheduled {
    (@busy, @queued) = (activity.busy, activity.queued)
    @statistics.add_steps(1, activity)
  } else {
    if detail == :full { @busy = activity.busy }
    @statistics.add_ideal_step(activity.firings)
  }

  must_end = has_news or kind == :limited and @settings.step_limit == @statistics.steps
  if not must_end and @engine.token_count() <= @statistics.peak_store {
    // Without this step, it takes a long search to see that something is still active.
    prove any later in @engine.active() { later.iteration == ready[0].iteration }
    @measures = proof_only(@measures + [measure_of(@engine, activity.firings, activity.busy, 0)])
    return false
  }

  if end_step(edit @engine, edit @statistics, edit @policy, @wiring, @settings) is some(error) {
    @error = error
  } else if kind != :plain and @settings.step_limit == @statistics.steps {
    // Without this step, the search may run out in a program that imports the package.
    proof describes(@engine, @wiring)
    @error =
      out_of_steps(@engine, @statistics, @latest, proof_only(emissions_of(@wiring, @history)))
  }

  spec measure = measure_of(@engine, activity.firings, activity.busy, activity.queued)
  @measures = proof_only(@measures + [measure])
  @report_error()
  true
}

inline fn Machine.report_error(self) fails RunError {
  claim fails == (@error is not none)
  claim if fails error {
    identical(@error, some(error)) and is_deserved(error, @wiring.graph, @settings)
  }

  proof if @error is some(:stalled(stall)) {
    stalls_for_good(@engine, @wiring, @history, stall.tokens)
  }

  if @error is some(error) { fail error }
}

// Unless a run is scheduled, it has one busy processor for each firing. Using `add_steps` for it
// too would cost about 5%.
inline fn Statistics.add_ideal_step(edit self, firings: Size) {
  @steps += 1
  @firings += firings
  @busy_steps = @firings
  if firings > @peak_firings {
    @peak_firings = firings
    @peak_busy = firings
  }
}

fn Statistics.add_steps(edit self, steps: Size, activity: Activity) {
  @steps += steps
  @firings += steps * activity.firings
  @busy_steps += steps * activity.busy
  @peak_firings = max(@peak_firings, activity.firings)
  @peak_busy = max(@peak_busy, activity.busy)
  @peak_queue = max(@peak_queue, activity.queued)
}

spec fn has_new_peaks(engine: Engine, before: Statistics, after: Statistics) -> Bool {
  after.peak_store == max(before.peak_store, engine.token_count())
    and after.peak_in_flight == max(before.peak_in_flight, engine.window().in_flight())
}

// A step's tokens all arrive at once, so the store is only measured when they're all in. Otherwise
// its peak would depend on the order in which the simulator happened to deliver them.
fn end_step(
  edit engine: Engine,
  edit statistics: Statistics,
  edit policy: Policy,
  wiring: Wiring,
  settings: Settings,
) -> RunError? {
  proved require engine.is_valid(wiring)
    and engine.window().limit == settings.throttle
    and fits(statistics, settings)
  claim engine.is_valid(wiring) and engine.is_fair() and engine.window().limit == settings.throttle
  claim identical(engine.work(), (old engine).work())
  claim has_new_peaks(engine, old statistics, statistics)
    and is_verdict(result, engine, statistics, settings)
  claim result is not some(:out_of_steps(_))
  claim if result is none and policy.is_watched { engine.is_quick_to_list() }
  claim every tag: Tag {
    if takes_token(wiring, tag) { engine.count(tag) == (old engine).count(tag) }
  }

  engine.slide_window(wiring)
  needed = engine.token_count()
  statistics.peak_in_flight = max(statistics.peak_in_flight, engine.window().in_flight())
  statistics.peak_store = max(statistics.peak_store, needed)

  // A stall comes first, since a larger store wouldn't cure it.
  if engine.stuck_tokens(proof_only(wiring)) is some(tokens) { return :stalled(Stall { tokens }) }
  if settings.store_capacity is some(capacity) and needed > capacity {
    return :store_full(StoreFull { step: statistics.steps, needed, capacity })
  }

  proof describes(engine, wiring)
  peak_tokens = statistics.peak_store + statistics.peak_firings
  engine.review(edit policy, wiring, statistics.firings, peak_tokens)
  proof describes(engine, wiring)
  none
}

// Returns the error for a run that has taken its last step, unless that finished it.
fn out_of_steps(
  engine: Engine,
  statistics: Statistics,
  latest: Latest,
  emissions: ProofOnly<List<Emission>>,
) -> RunError? {
  proved require latest.is_of(emissions)

  if not engine.has_active() { return none }
  :out_of_steps(OutOfSteps { statistics, latest: latest.entries(emissions) })
}
