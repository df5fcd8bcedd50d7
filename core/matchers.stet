// Matches tokens one at a time.

import ./accounts {
  are_within, consumed_by, emissions_of, is_due, is_right, may_wait, sent_by, takes_token,
}
import ./graphs { Output, definitions_of }
import ./meanings { fires_rightly }
import ./operations { is_true }
import ./stores { Store, Tag, Token }
import ./windows { Window }
import ./wirings { Destination, Wiring, count_for }

// An instruction with its operands. If it has only one, `right` is 0.
pub data Firing { instruction: Size, iteration: Size, left: F64, right: F64 }

// A token that reached an output.
pub data Emission { output: Output, iteration: Size, value: F64 }

// Every live token is in the store, part of a firing that's ready, or held by the throttle.
pub type Matcher {
  pub readonly window: Window,
  pub readonly store: Store = Store(),
  pub readonly ready: List<Firing> = [],

  // These all belong to the iteration just past the window, since only those inside it can fire.
  held: List<(Destination, F64)> = [],
  pub readonly wiring: ProofOnly<Wiring>,
}
  // Each token has the value of its own iteration, and only those that are held are outside the
  // window.
  claim every token: Token {
    if @store.has(token) {
      may_wait(@wiring, token) and @window.first <= token.iteration < @window.end
    }
  }

  claim every firing in @ready { is_right(@wiring, firing) }
  claim are_within(@ready, @window.first, @window.end)
  claim are_held(@wiring, @held, @window.end)

// How many tokens with a tag the throttle is holding.
pub spec fn Matcher.held_count(self, tag: Tag) -> Int { count_held(@held, @window.end, tag) }

pub spec fn count_held(held: [(Destination, F64)], iteration: Int, tag: Tag) -> Int {
  if tag.iteration == iteration { count_to(held, tag) } else { 0 }
}

pub spec fn count_to(held: [(Destination, F64)], tag: Tag) -> Int {
  held.count(one => one.0.instruction == tag.instruction and one.0.side == tag.side)
}

pub spec fn are_held(wiring: Wiring, held: [(Destination, F64)], iteration: Int) -> Bool {
  every (destination, value) in held { is_due(wiring, destination, iteration, value) }
}

// How many tokens with a tag are live.
pub spec fn Matcher.count(self, tag: Tag) -> Int {
  @store.count(tag) + consumed_by(@ready, tag) + @held_count(tag)
}

pub fn Matcher.new(wiring: Wiring, window: Window) -> Matcher {
  claim identical(result.wiring, wiring) and identical(result.window, window)
  claim every tag: Tag { result.count(tag) == 0 }

  Matcher { window, wiring: proof_only(wiring) }
}

// Takes over a run between two steps. No token that's waiting has its partner among the others.
pub fn Matcher.resumed(
  wiring: Wiring,
  window: Window,
  waiting: [Token],
  take ready: List<Firing>,
  take held: List<(Destination, F64)>,
) -> Matcher {
  proved require every token in waiting {
    may_wait(wiring, token) and window.first <= token.iteration < window.end
  }

  proved require every firing in ready { is_right(wiring, firing) }
  proved require are_within(ready, window.first, window.end)
  proved require are_held(wiring, held, window.end)

  claim identical(result.wiring, wiring) and identical(result.window, window)
  claim identical(result.ready, ready) and result.is_holding() == not held.is_empty()
  claim result.store.size == waiting.size
  claim every tag: Tag {
    result.store.count(tag) == waiting.count(token => tag.is_on(token))
      and result.held_count(tag) == count_held(held, window.end, tag)
  }

  var store = Store()
  for token in waiting {
    if store.meet(token) is not none { panic("partners don't both wait") }
  }

  Matcher { window, store, ready, held, wiring: proof_only(wiring) }
}

pub fn Matcher.is_holding(self) -> Bool { not @held.is_empty() }

// Forgets what's ready, for a caller that has taken it over. The caller has to keep each firing's
// iteration in the window until it has passed it to `complete`.
pub fn Matcher.clear_ready(edit self) { @ready.clear() }

// Fires everything that's ready, and lists it in `fired`.
pub fn Matcher.fire(
  edit self,
  wiring: Wiring,
  edit fired: List<Firing>,
  edit emitted: List<Emission>,
) {
  proved require identical(wiring, @wiring)
  claim identical(fired, old @ready)
  claim identical(emitted, old emitted + emissions_of(wiring, fired))
  claim identical(@wiring, wiring) and identical(@window, old @window)
  claim every tag: Tag {
    if takes_token(wiring, tag) {
      @count(tag) == (old self).count(tag) - consumed_by(fired, tag) + sent_by(wiring, fired, tag)
    }
  }

  fired.clear()
  swap(edit fired, edit @ready)
  @complete(wiring, fired, edit emitted)
}

// Sends each firing's result to its readers, or emits it.
pub inline fn Matcher.complete(
  edit self,
  wiring: Wiring,
  firings: [Firing],
  edit emitted: List<Emission>,
) {
  proved require identical(wiring, @wiring) and every firing in firings { is_right(wiring, firing) }
  proved require are_within(firings, @window.first, @window.end)
  claim identical(emitted, old emitted + emissions_of(wiring, firings))
  claim identical(@wiring, wiring) and identical(@window, old @window)
  claim every tag: Tag {
    if takes_token(wiring, tag) {
      @count(tag) == (old self).count(tag) + sent_by(wiring, firings, tag)
    }
  }

  for done, firing in firings {
    invariant identical(emitted, old emitted + emissions_of(wiring, firings[..done]))
    invariant every tag: Tag {
      if takes_token(wiring, tag) {
        @count(tag) == (old self).count(tag) + sent_by(wiring, firings[..done], tag)
      }
    }

    iteration = firing.iteration
    proof fires_rightly(
      definitions_of(wiring.graph),
      wiring.graph.instructions[firing.instruction],
      iteration,
      firing.left,
      firing.right,
    )
    match wiring.actions[firing.instruction] {
      :compute(operation, wire) => {
        value = operation.apply(firing.left, firing.right)
        @send(wiring.destinations_of(wire), iteration, value)
      }
      :switch(if_true, if_false) => {
        wire = if is_true(firing.left) { if_true } else { if_false }
        @send(wiring.destinations_of(wire), iteration, firing.right)
      }
      :next(wire) => @send_to_next(wiring.destinations_of(wire), iteration, firing.left)
      :output(output) => emitted.push(Emission { output, iteration, value: firing.left })
    }
  }
}

// Makes one token for each destination.
pub fn Matcher.send(edit self, destinations: [Destination], iteration: Size, value: F64) {
  proved require @window.first <= iteration < @window.end
  proved require every destination in destinations {
    is_due(@wiring, destination, iteration, value)
  }

  claim every tag: Tag {
    if takes_token(@wiring, tag) {
      @count(tag) == (old self).count(tag) + count_sent(destinations, iteration, tag)
    }
  }

  for destination in destinations { @deliver(destination, iteration, value) }
}

fn Matcher.send_to_next(edit self, destinations: [Destination], iteration: Size, value: F64) {
  proved require @window.first <= iteration < @window.end
  proved require every destination in destinations {
    is_due(@wiring, destination, iteration + 1, value)
  }

  claim every tag: Tag {
    if takes_token(@wiring, tag) {
      @count(tag) == (old self).count(tag) + count_sent(destinations, iteration + 1, tag)
    }
  }

  if iteration + 1 < @window.end { return @send(destinations, iteration + 1, value) }
  for done, destination in destinations {
    invariant every tag: Tag {
      @held_count(tag)
        == (old self).held_count(tag) + count_sent(destinations[..done], iteration + 1, tag)
    }

    @held.push((destination, value))
  }
}

spec fn count_sent(destinations: [Destination], iteration: Int, tag: Tag) -> Int {
  if tag.iteration == iteration { count_for(destinations, tag) } else { 0 }
}

// Retires the iterations that have finished, and then starts the next one if there's room. `kept`
// is one that hasn't, since the caller has yet to complete one of its firings.
pub fn Matcher.slide_window(edit self, kept: Size? = none) {
  claim identical(@wiring, old @wiring) and @window.limit == old @window.limit
  claim not @is_holding() or @window.is_full()
  claim @window.end >= old @window.end
  claim if kept is some(iteration) { @window.first <= max(old @window.first, iteration) }
  claim every tag: Tag {
    if takes_token(@wiring, tag) { @count(tag) == (old self).count(tag) }
  }

  @retire_finished(kept)
  if @held.is_empty() or @window.is_full() { return }

  var held = @held.take()
  @window.admit_next()
  for done, (destination, value) in held {
    invariant every tag: Tag {
      if takes_token(@wiring, tag) {
        @count(tag)
          == (old self).count(tag)
            - count_held(held, @window.end - 1, tag)
            + count_held(held[..done], @window.end - 1, tag)
      }
    }

    @deliver(destination, @window.end - 1, value)
  }

  // This keeps the list's memory for the next iteration.
  held.clear()
  @held = held
}

fn Matcher.retire_finished(edit self, kept: Size?) {
  claim @window.end == old @window.end and @window.limit == old @window.limit
  claim if kept is some(iteration) { @window.first <= max(old @window.first, iteration) }
  claim @window.in_flight() == 0
    or kept is some(iteration) and iteration <= @window.first
    or @store.has_any_in(@window.first)
    or any firing in @ready { firing.iteration == @window.first }

  var oldest_ready = kept else @window.end
  for firing in @ready { oldest_ready = min(oldest_ready, firing.iteration) }
  while @window.first < oldest_ready and not @store.has_any_in(@window.first) {
    @window.retire_oldest()
  }
}

// Tokens never go back to an earlier iteration. So if the oldest one has nothing ready, it never
// will, however busy the later ones are.
pub fn Matcher.stuck_tokens(self) -> List<Token>? {
  claim (result is none)
    == (@window.in_flight() == 0 or any firing in @ready { firing.iteration == @window.first })

  claim if result is some(tokens) {
    every tag: Tag {
      tokens.count(token => tag.is_on(token))
        == if tag.iteration == @window.first { @store.count(tag) } else { 0 }
    }
  }

  oldest = @window.first
  if @window.in_flight() == 0 or @ready.any(firing => firing.iteration == oldest) { return none }
  @store.tokens().filter(token => token.iteration == oldest)
}

fn Matcher.deliver(edit self, destination: Destination, iteration: Size, value: F64) {
  proved require is_due(@wiring, destination, iteration, value)
  proved require @window.first <= iteration < @window.end
  claim every tag: Tag {
    if takes_token(@wiring, tag) {
      @count(tag) == (old self).count(tag) + count_sent([destination], iteration, tag)
    }
  }

  // The token either waits, or becomes its own side of one firing in its own iteration. That firing
  // takes one token from the store if it needs a partner, and otherwise none.
  claim if @ready.size == old @ready.size {
    destination.other_value is none and @store.size == old @store.size + 1
  }

  claim if @ready.size != old @ready.size {
    @ready.size == old @ready.size + 1
      and @store.size == old @store.size - Int(destination.other_value is none)
      and @ready.last() is some(firing)
      and firing.instruction == destination.instruction
      and firing.iteration == iteration
      and identical(value, if destination.side == :left { firing.left } else { firing.right })
  }

  Destination { instruction, side, other_value } = destination
  other = other_value else {
    partner = @store.meet(Token { instruction, side, iteration, value }) else return
    partner.value
  }

  (left, right) = if side == :left { (value, other) } else { (other, value) }
  @ready.push(Firing { instruction, iteration, left, right })
}
