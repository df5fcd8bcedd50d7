// Chooses how tokens are matched. Either way gives the same steps, so this only affects speed and
// memory.
//
// A run starts with tokens matched one at a time, which needs no preparation. Once it has gone
// around its loop it changes to batches. It changes back if those take too much memory or seldom
// repeat, and tries again after a wait that grows each time.

import ./batchers { Batcher }
import ./frames
import ./layouts { Layout }
import ./matchers { Matcher }
import ./stores { Token }
import ./windows { Window }
import ./wirings { Wiring }

pub type Engine = by_token(Matcher) | by_batch(Batcher)

pub fn Engine.window(self) -> Window {
  match self {
    :by_token(matcher) => matcher.window
    :by_batch(batcher) => batcher.window
  }
}

pub fn Engine.has_ready(self) -> Bool {
  match self {
    :by_token(matcher) => not matcher.ready.is_empty()
    :by_batch(batcher) => batcher.has_ready()
  }
}

pub fn Engine.token_count(self) -> Size {
  match self {
    :by_token(matcher) => matcher.store.size
    :by_batch(batcher) => batcher.token_count
  }
}

pub fn Engine.tokens(self) -> List<Token> {
  match self {
    :by_token(matcher) => matcher.store.tokens()
    :by_batch(batcher) => batcher.tokens()
  }
}

pub fn Engine.slide_window(edit self, wiring: Wiring) {
  match edit self {
    :by_token(matcher) => matcher.slide_window()
    :by_batch(batcher) => batcher.slide_window(wiring)
  }
}

pub fn Engine.stuck_tokens(self) -> List<Token>? {
  match self {
    :by_token(matcher) => matcher.stuck_tokens()
    :by_batch(batcher) => batcher.stuck_tokens()
  }
}

// When to change engines. Times are counted in firings.
pub data Policy {
  next_try: Size,
  wait: Size,

  // Batches may take this much memory, and `bytes_per_token` more for the most tokens that have
  // been live at once.
  base_bytes: Size,

  // A batch's routes are searched in turn, so it's slower than its tokens if it has many.
  route_limit: Size = 24,

  // Whether a step's firings have to come in the order that they would one at a time.
  keeps_order: Bool = true,
}

const bytes_per_token = 128

// Preparing batches costs about as much as a few iterations do without them.
pub fn Policy.new(instruction_count: Size) -> Policy {
  base_bytes = 1024 * (256 + instruction_count)
  Policy { next_try: 2048 + instruction_count, wait: base_bytes / 32, base_bytes }
}

// Changes to the other engine if it's time to. `peak_tokens` is the most that have been live.
pub fn Engine.review(
  edit self,
  edit policy: Policy,
  wiring: Wiring,
  firings: Size,
  peak_tokens: Size,
) {
  claim @token_count() == old @token_count()

  budget = policy.base_bytes + bytes_per_token * peak_tokens
  match self {
    :by_token(matcher) => {
      if firings < policy.next_try or matcher.is_holding() or matcher.window.end < 2 { return }
      if batcher_for(wiring, matcher, budget, policy.keeps_order) is some(batcher) {
        self = :by_batch(batcher)
      } else {
        policy.back_off(firings)
      }
    }
    :by_batch(batcher) => {
      if batcher.bytes() <= budget and batcher.most_routes() <= policy.route_limit { return }
      self = :by_token(batcher.to_matcher(wiring))
      policy.back_off(firings)
    }
  }
}

fn Policy.back_off(edit self, firings: Size) {
  @next_try = firings + @wait
  @wait *= 4
}

// Returns none if too many iterations are in flight, or too many of them would need a frame.
fn batcher_for(wiring: Wiring, matcher: Matcher, budget: Size, keeps_order: Bool) -> Batcher? {
  claim if result is some(batcher) { batcher.token_count == matcher.store.size }

  if not layouts.can_lay_out(wiring) { return none }
  if matcher.window.in_flight() > budget / frames.iteration_bytes { return none }

  layout = Layout(wiring)
  busy = Set.of(matcher.ready.map(firing => firing.iteration))
  if busy.size > budget / frames.frame_bytes(layout) { return none }
  Batcher(wiring, layout, matcher, keeps_order)
}
