// Shares a limited number of processors among the firings that are ready, and hands each one back
// when it has run for its latency.

part proofs/schedulers

import ./accounts { are_within, consumed_by }
import ./matchers { Firing }
import ./stores { Tag }
import ./tallies { Tally }
import ./timings { Processors, Timing, latency_of }
import ./windows { Window }
import ./wirings { Wiring }

// How many firings a step started, how many processors it kept busy, and how many firings it left
// queued.
pub data Activity { firings: Size, busy: Size, queued: Size }

// A firing that has started. Its result arrives at the end of `last_step`.
pub data Running { firing: Firing, last_step: Size }

pub type Scheduler {
  pub readonly timing: Timing,
  queue: Heap<Firing> = Heap(),
  running: Heap<Running> = Heap(),
  tally: Tally = Tally(),  // Of both heaps, so that no step has to search them.

  // The latest step, and the firings that ended in it.
  pub readonly step: Size = 0,
  pub readonly ended: List<Firing> = [],
}
  claim is_heap(@queue.items(), goes_before) and is_heap(@running.items(), ends_before)
  claim is_tallied(@tally, @queue.items(), @running.items())
  claim @timing.pipelined or @timing.processors is not some(limit) or @running.size <= limit

  // No firing has outrun its last step.
  claim every one in @running.items() { one.last_step > @step }

// All of a scheduler but its queue. Only taking steps changes this.
pub spec data Work { timing: Timing, step: Int, running: List<Running>, ended: List<Firing> }

pub spec fn Scheduler.work(self) -> Work {
  Work { timing: @timing, step: @step, running: @running.items(), ended: @ended }
}

pub spec fn Scheduler.queued(self) -> [Firing] { @queue.items() }

// What's queued or running.
pub spec fn Scheduler.active(self) -> [Firing] { active_among(@queue.items(), @running.items()) }

spec fn active_among(queue: [Firing], running: [Running]) -> [Firing] {
  queue + running.map(one => one.firing)
}

// Whether a step has no more processors busy than there are, and none free while a firing is
// queued.
pub spec fn uses_processors(processors: Processors?, busy: Int, queued: Int) -> Bool {
  if processors is some(limit) {
    busy <= limit and (queued == 0 or busy == limit)
  } else {
    queued == 0
  }
}

// How many processors are busy in the next step, if it starts this many firings.
pub spec fn Work.busy_with(self, firings: Int) -> Int {
  if @timing.pipelined { firings } else { firings + @running.size }
}

// Whether `fired` is the front of the queue, in order.
pub spec fn is_front_of(fired: [Firing], queue: [Firing]) -> Bool {
  are_in_order(fired)
    and (every firing in fired {
      any other in queue { identical(firing, other) }
    })
    and (every tag: Tag { consumed_by(fired, tag) <= consumed_by(queue, tag) })
    and every other in queue {
      (any firing in fired { identical(firing, other) })
        or every firing in fired { not goes_before(other, firing) }
    }
}

spec fn are_in_order(firings: [Firing]) -> Bool {
  every j in 0..firings.size {
    every i in 0..j { not goes_before(firings[j], firings[i]) }
  }
}

// Whether a step has made each of `fired` due after its latency, has moved no other firing's last
// step, and has ended just those that were due in it, in order.
pub spec fn keeps_time(before: Work, after: Work, wiring: Wiring, fired: [Firing]) -> Bool {
  after.timing == before.timing
    and after.step == before.step + 1
    and are_in_order(after.ended)
    and every tag: Tag {
      every step: Int {
        due_in(after.running, step, tag)
            + (if step == after.step { consumed_by(after.ended, tag) } else { 0 })
          == due_in(before.running, step, tag) + newly_due_in(before, wiring, fired, step, tag)
      }
    }
}

// How many firings of a tag's instruction and iteration are to end in a step.
spec fn due_in(running: [Running], step: Int, tag: Tag) -> Int {
  running.count(
    one => one.last_step == step
      and one.firing.instruction == tag.instruction
      and one.firing.iteration == tag.iteration
  )
}

spec fn newly_due_in(before: Work, wiring: Wiring, fired: [Firing], step: Int, tag: Tag) -> Int {
  action = wiring.actions.get(tag.instruction) else return 0
  if step == before.step + latency_of(before.timing.latencies, action) {
    consumed_by(fired, tag)
  } else {
    0
  }
}

pub fn Scheduler.new(timing: Timing) -> Scheduler { Scheduler { timing } }

pub fn Scheduler.add(edit self, ready: [Firing]) {
  claim is_permutation(@queued(), (old self).queued() + ready)
  claim identical(@work(), (old self).work())

  for done, firing in ready {
    invariant is_permutation(@queue.items(), (old self).queued() + ready[..done])
    invariant is_heap(@queue.items(), goes_before)
      and is_tallied(@tally, @queue.items(), @running.items())

    @queue.push(firing, goes_before)
    @tally.add(firing.iteration, 1)
  }
}

// Takes a step, and lists what it started in `fired`.
pub fn Scheduler.take_step(edit self, wiring: Wiring, edit fired: List<Firing>) -> Activity {
  spec before = (old self).work()
  claim is_front_of(fired, (old self).queued()) and keeps_time(before, @work(), wiring, fired)
  claim result.firings == fired.size
    and result.busy == before.busy_with(fired.size)
    and result.queued == (old self).queued().size - fired.size
  claim uses_processors(@timing.processors, result.busy, result.queued)
  claim @running.size + @ended.size == before.running.size + fired.size

  // No firing is lost, copied or changed.
  claim is_permutation(@active() + @ended, (old self).active())

  still_busy = @still_busy()
  @start(wiring, still_busy, edit fired)
  prove every tag: Tag {
    consumed_by(@queued() + fired, tag) == consumed_by((old self).queued(), tag)
  }

  @end_step()
  Activity { firings: fired.size, busy: still_busy + fired.size, queued: @queue.size }
}

// Takes all the steps from here on in which nothing would start or end, but not `deadline` or any
// after it. Returns how many there were, and what each of them did.
pub fn Scheduler.wait(edit self, deadline: Int?) -> (Size, Activity)? {
  spec before = (old self).work()
  claim identical(@queued(), (old self).queued())
  claim identical(@work(), Work { ..before, step: before.step + (result?.0 else 0) })
  claim if result is some((steps, activity)) {
    steps > 0
      and (deadline is not some(last) or @step < last)
      and activity.firings == 0
      and activity.busy == before.busy_with(0)
      and activity.queued == @queued().size
      and uses_processors(@timing.processors, activity.busy, activity.queued)
  }

  busy = @still_busy()
  if not @queue.is_empty() and @timing.has_free(busy) { return none }
  next_end = (try @running.peek()).last_step
  steps = min(next_end, deadline else next_end) - @step - 1
  if steps <= 0 { return none }
  @step += steps
  (steps, Activity { firings: 0, busy, queued: @queue.size })
}

// How many processors the next step will find busy.
fn Scheduler.still_busy(self) -> Size {
  if @timing.pipelined { 0 } else { @running.size }
}

// Begins the step after `@step`, so that's where a latency of 1 ends.
fn Scheduler.start(edit self, wiring: Wiring, still_busy: Size, edit fired: List<Firing>) {
  spec before = (old self).work()
  proved require still_busy == before.busy_with(0)
  claim has_started(old self, @queue.items(), @running.items(), wiring, fired)
  claim uses_processors(@timing.processors, still_busy + fired.size, @queue.size)

  fired.clear()
  while @timing.has_free(still_busy + fired.size) {
    invariant is_heap(@queue.items(), goes_before) and is_heap(@running.items(), ends_before)
    invariant is_tallied(@tally, @queue.items(), @running.items())
    invariant every one in @running.items() { one.last_step > @step }
    invariant has_started(old self, @queue.items(), @running.items(), wiring, fired)

    firing = @queue.pop(goes_before) else return
    latency = latency_of(@timing.latencies, wiring.actions[firing.instruction])
    @running.push(Running { firing, last_step: @step + latency }, ends_before)
    fired.push(firing)
  }
}

fn Scheduler.end_step(edit self) {
  claim @step == old @step + 1 and has_ended((old self).work(), @running.items(), @ended)

  @step += 1
  @ended.clear()
  while @running.peek() is some(Running { firing, last_step }) and last_step == @step {
    invariant has_ended((old self).work(), @running.items(), @ended)
    invariant every one in @running.items() {
      one.last_step > @step
        or one.last_step == @step
          and every earlier in @ended { not goes_before(one.firing, earlier) }
    }

    @ended.push(firing)
    @tally.add(firing.iteration, -1)
    @running.pop(ends_before)
  }
}

pub fn Scheduler.is_empty(self) -> Bool { @queue.is_empty() and @running.is_empty() }

pub fn Scheduler.has_any_in(self, iteration: Size) -> Bool {
  claim result == any firing in @active() { firing.iteration == iteration }

  @tally.get(iteration) != 0
}

// The oldest iteration with a firing that's queued or running. Those that the search passes are
// about to be retired, unless one has stalled, so none is passed twice.
pub fn Scheduler.oldest_in(self, window: Window) -> Size? {
  proved require are_within(@active(), window.first, window.end)
  claim are_within(@active(), result else window.end, window.end)
  claim if result is some(oldest) {
    any firing in @active() { firing.iteration == oldest }
  }

  for iteration in window.first..window.end {
    if @has_any_in(iteration) { return iteration }
  }

  none
}

fn goes_before(a: Firing, b: Firing) -> Bool {
  claim result == ((a.iteration, a.instruction) < (b.iteration, b.instruction))

  a.iteration < b.iteration or a.iteration == b.iteration and a.instruction < b.instruction
}

fn ends_before(a: Running, b: Running) -> Bool {
  a.last_step < b.last_step or a.last_step == b.last_step and goes_before(a.firing, b.firing)
}
