// Chooses how tokens are matched. Either way gives the same steps, so this only affects speed and
// memory.
//
// A run starts with tokens matched one at a time, which needs no preparation. Once it has gone
// around its loop it changes to batches. It changes back if those take too much memory, seldom
// repeat or are mostly empty, and tries again after a wait that grows each time.
//
// Batches fire everything that's ready in one step. If the settings rule that out, the run is
// scheduled instead, and matches its tokens one at a time throughout.

part proofs/engines

import ./accounts {
  are_within, consumed_by, emissions_of, is_right, may_wait, needs_pair, sent_by, takes_token,
}
import ./batchers { Batcher, describes_ready, keeps_partners_apart, waits_within_window }
import ./frame_stores { FrameStore, iteration_bytes }
import ./frames { frame_bytes }
import ./layouts { Layout }
import ./matchers { Emission, Firing, Matcher }
import ./schedulers { Activity, Scheduler, Work, is_front_of, keeps_time, uses_processors }
import ./stores { Tag, Token, has_what_it_counts, partner_of }
import ./watching { Detail }
import ./windows { Window }
import ./wirings { Wiring }
import ./timings { Timing }

// A scheduler takes over each firing as soon as it's ready. It has no case of its own, since a
// third case would slow every step of every run.
pub type Engine = by_token(Matcher, Scheduler?) | by_batch(Batcher)

pub spec fn Engine.is_valid(self, wiring: Wiring) -> Bool {
  match self {
    :by_token(matcher, none) => identical(matcher.wiring, wiring)
    :by_token(matcher, some(scheduler)) => identical(matcher.wiring, wiring)
      and matcher.ready.is_empty()
      and can_complete(matcher, scheduler.active())
    :by_batch(batcher) => batcher.is_valid(wiring)
  }
}

spec fn can_complete(matcher: Matcher, firings: [Firing]) -> Bool {
  are_within(firings, matcher.window.first, matcher.window.end)
    and every firing in firings { is_right(matcher.wiring, firing) }
}

// What its scheduler is doing, if it has one.
pub spec fn Engine.work(self) -> Work? {
  if self is :by_token(_, some(scheduler)) { scheduler.work() } else { none }
}

// What its scheduler's latest step ended.
pub spec fn Engine.ended(self) -> [Firing] {
  if @work() is some(work) { work.ended } else { [] }
}

// What has its operands, and hasn't started.
pub spec fn Engine.ready(self) -> [Firing] {
  if self is :by_token(_, some(scheduler)) { scheduler.queued() } else { @active() }
}

// What's ready or running. Without a scheduler, all of it starts and ends in the next step.
pub spec fn Engine.active(self) -> [Firing] {
  match self {
    :by_token(matcher, none) => matcher.ready
    :by_token(_, some(scheduler)) => scheduler.active()
    :by_batch(batcher) => batcher.ready()
  }
}

// How many tokens with a tag are in the store.
pub spec fn Engine.waiting_count(self, tag: Tag) -> Int {
  match self {
    :by_token(matcher, _) => matcher.store.count(tag)
    :by_batch(batcher) => batcher.waiting_count(tag)
  }
}

// How many the throttle is holding.
pub spec fn Engine.held_count(self, tag: Tag) -> Int {
  match self {
    :by_token(matcher, _) => matcher.held_count(tag)
    :by_batch(batcher) => batcher.held_count(tag)
  }
}

// How many are live: waiting, held, or part of a firing that's ready or running.
pub spec fn Engine.count(self, tag: Tag) -> Int {
  match self {
    :by_token(matcher, none) => matcher.count(tag)
    :by_token(matcher, some(scheduler)) => matcher.count(tag) + consumed_by(scheduler.active(), tag)
    :by_batch(batcher) => batcher.count(tag)
  }
}

pub spec fn Engine.is_holding(self) -> Bool {
  match self {
    :by_token(matcher, _) => matcher.is_holding()
    :by_batch(batcher) => batcher.is_holding()
  }
}

// Whether the oldest iteration in flight has nothing ready or running.
pub spec fn Engine.is_stuck(self) -> Bool {
  @window().in_flight() > 0 and every firing in @active() { firing.iteration != @window().first }
}

// Whether the throttle only holds tokens back because it has no room for their iteration.
pub spec fn Engine.is_fair(self) -> Bool { not @is_holding() or @window().is_full() }

// Whether these are the oldest iteration's waiting tokens.
pub spec fn Engine.has_in_oldest(self, tokens: [Token]) -> Bool {
  every tag: Tag {
    tokens.count(token => tag.is_on(token))
      == if tag.iteration == @window().first { @waiting_count(tag) } else { 0 }
  }
}

// Whether `tokens` can do without a search through far more empty slots or iterations.
pub spec fn Engine.is_quick_to_list(self) -> Bool {
  places = match self {
    :by_token(matcher, _) => matcher.store.slot_count()
    :by_batch(batcher) => batcher.window.in_flight()
  }

  places <= max(1024, 16 * @token_count())
}

// Whether any batches that it has were laid out for a run with this policy.
pub spec fn Engine.follows(self, policy: Policy) -> Bool {
  self is not :by_batch(batcher) or batcher.is_watched() == policy.is_watched
}

pub fn Engine.new(timing: Timing, take matcher: Matcher) -> Engine {
  claim result.is_valid(old matcher.wiring) and identical(result.window(), old matcher.window)
  claim every tag: Tag { result.count(tag) == (old matcher).count(tag) }
  claim if result.work() is some(work) {
    work.timing == timing and work.step == 0 and work.running.size == 0
  }

  claim (result.work() is none) == timing.is_ideal()

  if timing.is_ideal() { return :by_token(matcher, none) }
  var scheduler = Scheduler(timing)
  hand_over(edit matcher, edit scheduler)
  :by_token(matcher, scheduler)
}

fn hand_over(edit matcher: Matcher, edit scheduler: Scheduler) {
  proved require can_complete(matcher, scheduler.active())
  claim can_complete(matcher, scheduler.active()) and matcher.ready.is_empty()
  claim identical(scheduler.work(), (old scheduler).work())
  claim every tag: Tag {
    matcher.count(tag) + consumed_by(scheduler.active(), tag)
      == (old matcher).count(tag) + consumed_by((old scheduler).active(), tag)
  }

  scheduler.add(matcher.ready)
  matcher.clear_ready()
}

pub fn Engine.is_scheduled(self) -> Bool { self is :by_token(_, some(_)) }

pub fn Engine.window(self) -> Window {
  match self {
    :by_token(matcher, _) => matcher.window
    :by_batch(batcher) => batcher.window
  }
}

pub fn Engine.has_active(self) -> Bool {
  match self {
    :by_token(matcher, scheduler) =>
      not matcher.ready.is_empty() or scheduler is some(own) and not own.is_empty()
    :by_batch(batcher) => batcher.has_ready()
  }
}

pub fn Engine.token_count(self) -> Size {
  match self {
    :by_token(matcher, _) => matcher.store.size
    :by_batch(batcher) => batcher.token_count
  }
}

pub fn Engine.tokens(self, wiring: ProofOnly<Wiring>) -> List<Token> {
  proved require @is_valid(wiring)
  claim result.size == @token_count() and every token in result { may_wait(wiring, token) }
  claim every tag: Tag {
    result.count(token => tag.is_on(token)) == @waiting_count(tag)
  }

  match self {
    :by_token(matcher, _) => matcher.store.tokens()
    :by_batch(batcher) => batcher.tokens()
  }
}

// Fires everything that's ready. Returns how many instructions that was, and whether the step has
// news for the window or for `review`. A brief step may leave nothing of use in `fired`.
pub inline fn Engine.fire(
  edit self,
  wiring: Wiring,
  detail: Detail,
  edit fired: List<Firing>,
  edit emitted: List<Emission>,
) -> (Size, Bool) {
  spec ready = (old self).active()
  proved require @is_valid(wiring) and @work() is none and (fired.is_empty() or detail == :brief)
  proved require self is not :by_batch(batcher) or detail.suits(batcher.is_watched())
  claim every policy: Policy { @follows(policy) == (old self).follows(policy) }
  claim @is_valid(wiring) and @work() is none and identical(@window(), (old self).window())
  claim result.0 == ready.size and (identical(fired, ready) or detail == :brief)
  claim identical(emitted, old emitted + emissions_of(wiring, ready))
  claim every tag: Tag {
    if takes_token(wiring, tag) {
      @count(tag) == (old self).count(tag) - consumed_by(ready, tag) + sent_by(wiring, ready, tag)
    }
  }

  // A step with no news hasn't stalled, finished an iteration or left one waiting to start.
  claim if not result.1 {
    @is_holding() == (old self).is_holding() and every firing in ready {
      any later in @active() { later.iteration == firing.iteration }
    }
  }

  claim if detail == :full and not result.1 { @is_quick_to_list() }

  match edit self {
    :by_token(matcher, _) => {
      matcher.fire(wiring, edit fired, edit emitted)
      (fired.size, true)
    }
    :by_batch(batcher) => {
      count = batcher.fire(wiring, detail, edit fired, edit emitted)
      (
        count,
        batcher.has_news
          or detail == :full and is_sparse_window(batcher.window, batcher.token_count),
      )
    }
  }
}

// Starts what the scheduler has processors for, and delivers the results of the firings that end.
pub fn Engine.fire_scheduled(
  edit self,
  wiring: Wiring,
  edit fired: List<Firing>,
  edit emitted: List<Emission>,
) -> Activity {
  proved require @is_valid(wiring) and @work() is not none
  claim @is_valid(wiring) and identical(@window(), (old self).window())
  claim is_scheduled_step(old self, @work(), wiring, fired, result.busy, result.queued)
  claim result.firings == fired.size
  claim identical(emitted, old emitted + emissions_of(wiring, @ended()))
  claim every firing in @ended() { is_right(wiring, firing) }
  claim every tag: Tag {
    if takes_token(wiring, tag) {
      @count(tag)
        == (old self).count(tag) - consumed_by(@ended(), tag) + sent_by(wiring, @ended(), tag)
    }
  }

  :by_token(matcher, some(scheduler)) = edit self else panic("this run is scheduled")
  activity = scheduler.take_step(wiring, edit fired)
  prove every tag: Tag {
    consumed_by(scheduler.active() + scheduler.ended, tag) == consumed_by((old self).active(), tag)
  }

  matcher.complete(wiring, scheduler.ended, edit emitted)
  hand_over(edit matcher, edit scheduler)
  activity
}

// Whether a step has kept the rules on what starts, what's busy and what ends.
pub spec fn is_scheduled_step(
  engine: Engine,
  next_work: Work?,
  wiring: Wiring,
  fired: [Firing],
  busy: Int,
  queued: Int,
) -> Bool {
  (some(before), some(after)) = (engine.work(), next_work) else return false
  is_front_of(fired, engine.ready())
    and are_within(fired, engine.window().first, engine.window().end)
    and queued == engine.ready().size - fired.size
    and busy == before.busy_with(fired.size)
    and uses_processors(before.timing.processors, busy, queued)
    and keeps_time(before, after, wiring, fired)
    and after.running.size + after.ended.size == before.running.size + fired.size
}

pub fn Engine.slide_window(edit self, wiring: Wiring) {
  proved require @is_valid(wiring)
  claim @is_valid(wiring) and @is_fair() and @window().limit == (old self).window().limit
  claim identical(@work(), (old self).work())
  claim every tag: Tag {
    if takes_token(wiring, tag) { @count(tag) == (old self).count(tag) }
  }

  match edit self {
    :by_token(matcher, none) => matcher.slide_window()
    :by_token(matcher, some(scheduler)) => {
      matcher.slide_window(kept: scheduler.oldest_in(matcher.window))
      hand_over(edit matcher, edit scheduler)
    }
    :by_batch(batcher) => batcher.slide_window(wiring)
  }
}

pub fn Engine.stuck_tokens(self, wiring: ProofOnly<Wiring>) -> List<Token>? {
  proved require @is_valid(wiring)
  claim if result is some(tokens) {
    @is_stuck() and @has_in_oldest(tokens)
  } else {
    not @is_stuck()
  }

  match self {
    :by_token(matcher, some(scheduler)) if scheduler.has_any_in(matcher.window.first) => none
    :by_token(matcher, _) => matcher.stuck_tokens()
    :by_batch(batcher) => batcher.stuck_tokens()
  }
}

// When to change engines. Times are counted in firings.
pub data Policy {
  next_try: Size,
  wait: Size,

  // Batches may take this much memory, and `bytes_per_token` more for the most tokens that have
  // been live at once.
  base_bytes: Size,

  // A batch's routes are searched in turn, so it's slower than its tokens if it has many.
  route_limit: Size = 24,

  // Whether a caller can look at each step. See watching.stet for what follows from that.
  is_watched: Bool = true,
}

// README.md gives this and `base_bytes` as the allowance for batches, so change them together.
const bytes_per_token = 128

// Preparing batches costs about as much as a few iterations do without them, so a run that's
// shorter than that never tries.
pub fn Policy.new(instruction_count: Size) -> Policy {
  base_bytes = 1024 * (256 + instruction_count)
  Policy { next_try: 2048 + instruction_count, wait: base_bytes / 32, base_bytes }
}

fn Policy.budget(self, peak_tokens: Size) -> Size { @base_bytes + bytes_per_token * peak_tokens }

// Changes to the other engine if it's time to. `peak_tokens` is the most that have been live.
pub fn Engine.review(
  edit self,
  edit policy: Policy,
  wiring: Wiring,
  firings: Size,
  peak_tokens: Size,
) {
  proved require @is_valid(wiring) and @is_fair() and not @is_stuck()
  claim @is_valid(wiring) and @is_fair() and not @is_stuck()
  claim @token_count() == old @token_count() and identical(@window(), (old self).window())
  claim identical(@work(), (old self).work())

  // Every token is still waiting, active or held, as it was.
  claim every tag: Tag {
    @waiting_count(tag) == (old self).waiting_count(tag)
      and @held_count(tag) == (old self).held_count(tag)
      and consumed_by(@active(), tag) == consumed_by((old self).active(), tag)
  }

  claim if policy.is_watched { @is_quick_to_list() }
  claim if (old self).follows(policy) { @follows(policy) }

  // No run goes on in batches that are over their budget, even if it has only just changed to them.
  claim if self is :by_batch(batcher) { batcher.bytes() <= (old policy).budget(peak_tokens) }

  budget = policy.budget(peak_tokens)
  is_sparse = @has_sparse_frames(wiring, firings)
    or (policy.is_watched and is_sparse_window(@window(), @token_count()))
  match self {
    :by_token(_, some(_)) => {}
    :by_token(matcher, none) => {
      if firings < policy.next_try or matcher.is_holding() or matcher.window.end < 2 { return }
      if is_sparse { return }
      if batcher_for(wiring, matcher, budget, policy.is_watched) is some(batcher) {
        self = :by_batch(batcher)
        proof keeps_oldest_busy(old self, self)
      } else {
        policy.back_off(firings)
      }
    }
    :by_batch(batcher) => {
      is_within_limits = batcher.bytes() <= budget and batcher.most_routes() <= policy.route_limit
      if is_within_limits and not is_sparse { return }
      self = :by_token(batcher.to_matcher(wiring), none)
      policy.back_off(firings)
    }
  }
}

// Shelving a frame or trying a route can go through the presence bits of the whole graph. Those of
// this many instructions are 16 words, which is about as much work as one firing saves in a batch.
const most_instructions_per_firing = 512

// Whether the mean iteration fires too small a part of the graph for batches to pay.
fn Engine.has_sparse_frames(self, wiring: Wiring, firings: Size) -> Bool {
  firings < wiring.actions.size / most_instructions_per_firing * @window().end
}

// To list its tokens, a batcher visits every iteration in flight, even one that has none. Passing
// an empty one is quick, so a call can afford this many, or a few for each token that it lists.
// Both are well inside what `is_quick_to_list` promises.
const idle_iterations_per_list = 128
const idle_iterations_per_token = 4

fn is_sparse_window(window: Window, token_count: Size) -> Bool {
  window.in_flight() > max(idle_iterations_per_list, idle_iterations_per_token * token_count)
}

fn Policy.back_off(edit self, firings: Size) {
  @next_try = firings + @wait
  @wait *= 4
}

// Returns none if it would be over the budget. The tests here only save work where that's plain.
fn batcher_for(wiring: Wiring, matcher: Matcher, budget: Size, is_watched: Bool) -> Batcher? {
  proved require identical(matcher.wiring, wiring)
  claim if result is some(batcher) {
    batcher.has_taken_over(matcher)
      and batcher.bytes() <= budget
      and batcher.is_watched() == is_watched
  }

  // Even one that's given up never takes in another iteration once it's over its budget.
  claim before FrameStore.frame_of(store, _, _) { store.bytes <= budget }

  if not layouts.can_lay_out(wiring) { return none }
  if matcher.window.in_flight() > budget / iteration_bytes { return none }

  layout = Layout(wiring, is_watched)
  busy = Set.of(matcher.ready.map(firing => firing.iteration))
  if busy.size > budget / frame_bytes(layout) { return none }
  Batcher.taking_over(wiring, layout, matcher, budget)
}
