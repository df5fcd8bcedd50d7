// The throttle. The iterations in flight are a window that slides forward: one joins it when its
// first token is let in, and leaves when it and all the earlier ones have finished.
//
// An iteration only needs tokens from itself and earlier ones, and the oldest is never held back.
// So no setting can stall a graph.

pub type Throttle = Int where 1 <= it

// The iterations in flight are `first..end`.
pub type Window { pub readonly limit: Throttle?, pub readonly first: Size, pub readonly end: Size }
  claim @first <= @end
  claim if @limit is some(limit) { @end - @first <= limit }

// Iteration 0 is in flight from the start.
pub fn Window.new(limit: Throttle?) -> Window {
  claim result.limit == limit and result.first == 0 and result.end == 1

  Window { limit, first: 0, end: 1 }
}

pub fn Window.in_flight(self) -> Size { @end - @first }

pub fn Window.is_full(self) -> Bool {
  claim result == (@limit is some(limit) and @end - @first >= limit)

  // The harm to rule out: a machine with nothing in flight, waiting for its own throttle.
  claim if result { @in_flight() >= 1 }

  @limit is some(limit) and @in_flight() >= limit
}

// Lets the next iteration in.
pub fn Window.admit_next(edit self) {
  proved require not @is_full()
  claim @end == old @end + 1 and @first == old @first and @limit == old @limit

  @end += 1
}

pub fn Window.retire_oldest(edit self) {
  require @first < @end
  claim @first == old @first + 1 and @end == old @end and @limit == old @limit

  @first += 1
}
