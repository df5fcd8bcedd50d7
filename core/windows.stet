// The throttle. The iterations in flight are a window that slides forward: one joins it when its
// first token is let in, and leaves when it and all the earlier ones have finished.
//
// An iteration only needs tokens from itself and earlier ones, and the oldest is never held back.
// So no setting can stall a graph.

pub type Throttle = Int where 1 <= it

// The iterations in flight are `first..end`.
pub type Window { pub readonly limit: Throttle?, pub readonly first: Size, pub readonly end: Size }
  claim @first <= @end
  claim if @limit is some(limit) { @end - @first <= limit }

// Iteration 0 is in flight from the start.
pub fn Window.new(limit: Throttle?) -> Window {
  claim result.limit == limit and result.first == 0 and result.end == 1

  Window { limit, first: 0, end: 1 }
}

pub fn Window.in_flight(self) -> Size { @end - @first }

pub fn Window.is_full(self) -> Bool { @limit is some(limit) and @in_flight() >= limit }

// Lets the next iteration in, if there's room for it.
pub fn Window.admit_next(edit self) -> Bool {
  claim result == (@limit is not some(limit) or old @end - @first < limit)
  claim @end == if result { old @end + 1 } else { old @end }
  claim @first == old @first and @limit == old @limit

  // The harm to rule out: a machine with nothing in flight, waiting for its own throttle.
  claim @in_flight() >= 1

  if @is_full() { return false }
  @end += 1
  true
}

pub fn Window.retire_oldest(edit self) {
  require @first < @end
  claim @first == old @first + 1 and @end == old @end and @limit == old @limit

  @first += 1
}
