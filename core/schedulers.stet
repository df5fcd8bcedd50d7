// Shares a limited number of processors among the firings that are ready, and hands each one back
// when it has run for its latency.

import ./matchers { Firing }
import ./tallies { Tally }
import ./timings { Timing, latency_of }
import ./windows { Window }
import ./wirings { Wiring }

// How many firings a step started, how many processors it kept busy, and how many firings it left
// queued.
pub data Activity { firings: Size, busy: Size, queued: Size }

// A firing that has started. Its result arrives at the end of `last_step`.
type Running { firing: Firing, last_step: Size }

pub type Scheduler {
  pub readonly timing: Timing,
  queue: Heap<Firing> = Heap(),
  running: Heap<Running> = Heap(),
  tally: Tally = Tally(),  // Of both heaps, so that no step has to search them.

  // The latest step, and the firings that ended in it.
  pub readonly step: Size = 0,
  pub readonly ended: List<Firing> = [],
}

pub fn Scheduler.new(timing: Timing) -> Scheduler { Scheduler { timing } }

pub fn Scheduler.add(edit self, ready: [Firing]) {
  for firing in ready {
    @queue.push(firing, goes_before)
    @tally.add(firing.iteration, 1)
  }
}

// Takes a step, and lists what it started in `fired`.
pub fn Scheduler.take_step(edit self, wiring: Wiring, edit fired: List<Firing>) -> Activity {
  still_busy = @still_busy()
  @start(wiring, still_busy, edit fired)
  @end_step()
  Activity { firings: fired.size, busy: still_busy + fired.size, queued: @queue.size }
}

// Takes all the steps from here on in which nothing would start or end. Returns how many there
// were, and what each of them did.
pub fn Scheduler.wait(edit self) -> (Size, Activity)? {
  busy = @still_busy()
  if not @queue.is_empty() and @timing.has_free(busy) { return none }
  steps = (try @running.peek()).last_step - @step - 1
  if steps == 0 { return none }
  @step += steps
  (steps, Activity { firings: 0, busy, queued: @queue.size })
}

// How many processors the next step will find busy.
fn Scheduler.still_busy(self) -> Size {
  if @timing.pipelined { 0 } else { @running.size }
}

fn Scheduler.start(edit self, wiring: Wiring, still_busy: Size, edit fired: List<Firing>) {
  fired.clear()
  while @timing.has_free(still_busy + fired.size) {
    firing = @queue.pop(goes_before) else return
    latency = latency_of(@timing.latencies, wiring.actions[firing.instruction])
    @running.push(Running { firing, last_step: @step + latency }, ends_before)
    fired.push(firing)
  }
}

fn Scheduler.end_step(edit self) {
  @step += 1
  @ended.clear()
  while @running.peek() is some(Running { firing, last_step }) and last_step == @step {
    @ended.push(firing)
    @tally.add(firing.iteration, -1)
    @running.pop(ends_before)
  }
}

pub fn Scheduler.is_empty(self) -> Bool { @queue.is_empty() and @running.is_empty() }

pub fn Scheduler.has_any_in(self, iteration: Size) -> Bool { @tally.get(iteration) != 0 }

// The oldest iteration with a firing that's queued or running. Those that the search passes are
// about to be retired, unless one has stalled, so none is passed twice.
pub fn Scheduler.oldest_in(self, window: Window) -> Size? {
  for iteration in window.first..window.end {
    if @has_any_in(iteration) { return iteration }
  }

  none
}

fn goes_before(a: Firing, b: Firing) -> Bool {
  a.iteration < b.iteration or a.iteration == b.iteration and a.instruction < b.instruction
}

fn ends_before(a: Running, b: Running) -> Bool {
  a.last_step < b.last_step or a.last_step == b.last_step and goes_before(a.firing, b.firing)
}

pub spec fn Scheduler.active(self) -> [Firing] {
  @queue.items() + @running.items().map(one => one.firing)
}
