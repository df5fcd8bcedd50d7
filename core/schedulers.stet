// Shares a limited number of processors among the firings that are ready, and delivers each one's
// result when it has run for its latency.

import ./accounts { consumed_by }
import ./matchers { Emission, Firing, Matcher }
import ./stores { Tag, Token }
import ./tallies { Tally }
import ./timings { Timing, latency_of }
import ./wirings { Wiring }

// How many firings a step started, how many processors it kept busy, and how many firings it left
// queued.
pub data Activity { firings: Size, busy: Size, queued: Size }

// A firing that has started. Its result arrives at the end of `last_step`.
type Running { firing: Firing, last_step: Size }

pub type Scheduler {
  pub readonly timing: Timing,
  pub readonly matcher: Matcher,  // Whatever it makes ready is moved to the queue.
  queue: Heap<Firing> = Heap(),
  running: Heap<Running> = Heap(),
  tally: Tally = Tally(),       // Of both heaps, so that no step has to search them.
  pub readonly step: Size = 0,  // The latest one.
}

pub fn Scheduler.new(timing: Timing, take matcher: Matcher) -> Scheduler {
  var scheduler = Scheduler { timing, matcher }
  scheduler.queue_ready()
  scheduler
}

// Takes a step, and lists what it started in `fired`.
pub fn Scheduler.fire(
  edit self,
  wiring: Wiring,
  edit fired: List<Firing>,
  edit emitted: List<Emission>,
) -> Activity {
  @step += 1
  still_busy = @still_busy()
  @start(wiring, still_busy, edit fired)
  activity = Activity { firings: fired.size, busy: still_busy + fired.size, queued: @queue.size }
  @complete_due(wiring, edit emitted)
  @queue_ready()
  activity
}

// Takes all the steps from here on in which nothing would start or end. Returns how many there
// were, and what each of them did.
pub fn Scheduler.wait(edit self) -> (Size, Activity)? {
  busy = @still_busy()
  if not @queue.is_empty() and @timing.has_free(busy) { return none }
  steps = (try @running.peek()).last_step - @step - 1
  if steps == 0 { return none }
  @step += steps
  (steps, Activity { firings: 0, busy, queued: @queue.size })
}

// How many processors the next step will find busy.
fn Scheduler.still_busy(self) -> Size {
  if @timing.pipelined { 0 } else { @running.size }
}

fn Scheduler.queue_ready(edit self) {
  while @matcher.pop_ready() is some(firing) {
    @queue.push(firing, goes_before)
    @tally.add(firing.iteration, 1)
  }
}

fn Scheduler.start(edit self, wiring: Wiring, still_busy: Size, edit fired: List<Firing>) {
  fired.clear()
  while @timing.has_free(still_busy + fired.size) {
    firing = @queue.pop(goes_before) else return
    latency = latency_of(@timing.latencies, wiring.actions[firing.instruction])
    @running.push(Running { firing, last_step: @step + latency - 1 }, ends_before)
    fired.push(firing)
  }
}

fn Scheduler.complete_due(edit self, wiring: Wiring, edit emitted: List<Emission>) {
  while @running.peek() is some(Running { firing, last_step }) and last_step == @step {
    @matcher.complete(wiring, firing, edit emitted)
    @tally.add(firing.iteration, -1)
    @running.pop(ends_before)
  }
}

pub fn Scheduler.slide_window(edit self) {
  @matcher.slide_window(kept: @oldest_active())
  @queue_ready()
}

pub fn Scheduler.stuck_tokens(self) -> List<Token>? {
  if @tally.get(@matcher.window.first) != 0 { none } else { @matcher.stuck_tokens() }
}

pub fn Scheduler.has_active(self) -> Bool { not (@queue.is_empty() and @running.is_empty()) }

// The oldest iteration with a firing that's queued or running. Those that the search passes are
// about to be retired, unless one has stalled, so none is passed twice.
fn Scheduler.oldest_active(self) -> Size? {
  for iteration in @matcher.window.first..@matcher.window.end {
    if @tally.get(iteration) != 0 { return iteration }
  }

  none
}

fn goes_before(a: Firing, b: Firing) -> Bool {
  a.iteration < b.iteration or a.iteration == b.iteration and a.instruction < b.instruction
}

fn ends_before(a: Running, b: Running) -> Bool {
  a.last_step < b.last_step or a.last_step == b.last_step and goes_before(a.firing, b.firing)
}

pub spec fn Scheduler.active(self) -> [Firing] {
  @queue.items() + @running.items().map(one => one.firing)
}

pub spec fn Scheduler.count(self, tag: Tag) -> Int {
  @matcher.store.count(tag) + consumed_by(@active(), tag) + @matcher.held_count(tag)
}
