// Shares a limited number of processors among the firings that are ready.

import ./accounts { consumed_by }
import ./matchers { Emission, Firing, Matcher }
import ./stores { Tag, Token }
import ./tallies { Tally }
import ./timings { Timing }
import ./wirings { Wiring }

// How many firings a step started, how many processors it kept busy, and how many firings it left
// queued.
pub data Activity { firings: Size, busy: Size, queued: Size }

pub type Scheduler {
  pub readonly timing: Timing,
  pub readonly matcher: Matcher,  // What it has ready joins the queue when the next step begins.
  queue: Heap<Firing> = Heap(),
  tally: Tally = Tally(),  // Of the queue, so that no step has to search it.
}

pub fn Scheduler.new(timing: Timing, take matcher: Matcher) -> Scheduler {
  Scheduler { timing, matcher }
}

// Takes a step, and lists what it started in `fired`.
pub fn Scheduler.fire(
  edit self,
  wiring: Wiring,
  edit fired: List<Firing>,
  edit emitted: List<Emission>,
) -> Activity {
  @queue_ready()
  @start(edit fired)
  for firing in fired {
    @tally.add(firing.iteration, -1)
    @matcher.complete(wiring, firing, edit emitted)
  }

  Activity { firings: fired.size, busy: fired.size, queued: @queue.size }
}

fn Scheduler.queue_ready(edit self) {
  while @matcher.pop_ready() is some(firing) {
    @queue.push(firing, goes_before)
    @tally.add(firing.iteration, 1)
  }
}

fn Scheduler.start(edit self, edit fired: List<Firing>) {
  fired.clear()
  while @timing.processors is not some(limit) or fired.size < limit {
    firing = @queue.pop(goes_before) else return
    fired.push(firing)
  }
}

pub fn Scheduler.slide_window(edit self) { @matcher.slide_window(kept: @oldest_active()) }

pub fn Scheduler.stuck_tokens(self) -> List<Token>? {
  if @tally.get(@matcher.window.first) != 0 { none } else { @matcher.stuck_tokens() }
}

pub fn Scheduler.has_active(self) -> Bool { not (@queue.is_empty() and @matcher.ready.is_empty()) }

// The oldest iteration with a firing that's queued.
fn Scheduler.oldest_active(self) -> Size? {
  for iteration in @matcher.window.first..@matcher.window.end {
    if @tally.get(iteration) != 0 { return iteration }
  }

  none
}

fn goes_before(a: Firing, b: Firing) -> Bool {
  a.iteration < b.iteration or a.iteration == b.iteration and a.instruction < b.instruction
}

pub spec fn Scheduler.active(self) -> [Firing] { @matcher.ready + @queue.items() }

pub spec fn Scheduler.count(self, tag: Tag) -> Int {
  @matcher.store.count(tag) + consumed_by(@active(), tag) + @matcher.held_count(tag)
}
