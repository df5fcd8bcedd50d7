// Matches tokens one at a time.

import ./graphs { Output }
import ./operations { is_true }
import ./stores { Store, Token }
import ./windows { Window }
import ./wirings { Destination, Wiring }

// An instruction with its operands. If it has only one, `right` is 0.
pub data Firing { instruction: Size, iteration: Size, left: F64, right: F64 }

// A token that reached an output.
pub data Emission { output: Output, iteration: Size, value: F64 }

// Every live token is in the store, part of a firing that's ready, or held by the throttle.
pub type Matcher {
  pub readonly window: Window,
  pub readonly store: Store = Store(),
  pub readonly ready: List<Firing> = [],

  // These all belong to the iteration just past the window, since only those inside it can fire.
  held: List<(Destination, F64)> = [],
}

pub fn Matcher.new(window: Window) -> Matcher { Matcher { window } }

// Takes over a run between two steps. No token that's waiting has its partner among the others.
pub fn Matcher.resumed(
  window: Window,
  waiting: [Token],
  take ready: List<Firing>,
  take held: List<(Destination, F64)>,
) -> Matcher {
  claim result.store.size == waiting.size

  var store = Store()
  for token in waiting {
    if store.meet(token) is not none { panic("partners don't both wait") }
  }

  Matcher { window, store, ready, held }
}

pub fn Matcher.is_holding(self) -> Bool { not @held.is_empty() }

// Fires everything that's ready, and lists it in `fired`.
pub fn Matcher.fire(
  edit self,
  wiring: Wiring,
  edit fired: List<Firing>,
  edit emitted: List<Emission>,
) {
  claim identical(fired, old @ready)

  fired.clear()
  swap(edit fired, edit @ready)
  for firing in fired {
    iteration = firing.iteration
    match wiring.actions[firing.instruction] {
      :compute(operation, wire) => {
        value = operation.apply(firing.left, firing.right)
        @send(wiring.destinations_of(wire), iteration, value)
      }
      :switch(if_true, if_false) => {
        wire = if is_true(firing.left) { if_true } else { if_false }
        @send(wiring.destinations_of(wire), iteration, firing.right)
      }
      :next(wire) => @send_to_next(wiring.destinations_of(wire), iteration, firing.left)
      :output(output) => emitted.push(Emission { output, iteration, value: firing.left })
    }
  }
}

// Makes one token for each destination.
pub fn Matcher.send(edit self, destinations: [Destination], iteration: Size, value: F64) {
  for destination in destinations { @deliver(destination, iteration, value) }
}

fn Matcher.send_to_next(edit self, destinations: [Destination], iteration: Size, value: F64) {
  if iteration + 1 < @window.end { return @send(destinations, iteration + 1, value) }
  for destination in destinations { @held.push((destination, value)) }
}

// Retires the iterations that have finished, and then starts the next one if there's room.
pub fn Matcher.slide_window(edit self) {
  @retire_finished()
  if @held.is_empty() or not @window.admit_next() { return }

  for i in 0..@held.size {
    (destination, value) = @held[i]
    @deliver(destination, @window.end - 1, value)
  }

  @held.clear()
}

fn Matcher.retire_finished(edit self) {
  var oldest_ready = @window.end
  for firing in @ready { oldest_ready = min(oldest_ready, firing.iteration) }
  while @window.first < oldest_ready and not @store.has_any_in(@window.first) {
    @window.retire_oldest()
  }
}

// Tokens never go back to an earlier iteration. So if the oldest one has nothing ready, it never
// will, however busy the later ones are.
pub fn Matcher.stuck_tokens(self) -> List<Token>? {
  oldest = @window.first
  if @window.in_flight() == 0 or @ready.any(firing => firing.iteration == oldest) { return none }
  @store.tokens().filter(token => token.iteration == oldest)
}

fn Matcher.deliver(edit self, destination: Destination, iteration: Size, value: F64) {
  // The token either waits, or becomes its own side of one firing in its own iteration. That firing
  // takes one token from the store if it needs a partner, and otherwise none.
  claim if @ready.size == old @ready.size {
    destination.other_value is none and @store.size == old @store.size + 1
  }

  claim if @ready.size != old @ready.size {
    @ready.size == old @ready.size + 1
      and @store.size == old @store.size - Int(destination.other_value is none)
      and @ready.last() is some(firing)
      and firing.instruction == destination.instruction
      and firing.iteration == iteration
      and identical(value, if destination.side == :left { firing.left } else { firing.right })
  }

  Destination { instruction, side, other_value } = destination
  other = other_value else {
    partner = @store.meet(Token { instruction, side, iteration, value }) else return
    partner.value
  }

  (left, right) = if side == :left { (value, other) } else { (other, value) }
  @ready.push(Firing { instruction, iteration, left, right })
}
