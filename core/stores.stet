// The matching store, where a token waits for its partner.
//
// It's a hash table on a token's instruction and iteration, with linear probing. A removal closes
// its gap and leaves no tombstone, so the table only grows when more tokens wait at once.

pub type Side = left | right

// A value and its tag: the operand that it's addressed to, and the iteration that it belongs to.
pub data Token { instruction: Size, side: Side, iteration: Size, value: F64 }

// The number of slots is a power of two, and at most half of them are in use.
pub type Store {
  slots: List<Token?>,
  pub readonly size: Size,

  // Tokens mostly come in runs of one iteration, so the latest one's count is kept out of the Map.
  latest_iteration: Size = 0,
  latest_count: Int = 0,
  count_by_iteration: Map<Size, Int> = Map(),  // It has no entries of 0.
}

const first_slot_count = 16

pub fn Store.new() -> Store {
  Store { slots: List.filled(first_slot_count, none), size: 0 }
}

// Takes out the token's partner and returns it, or else keeps the token until its partner comes.
pub fn Store.meet(edit self, token: Token) -> Token? {
  claim if result is some(partner) {
    partner.iteration == token.iteration and partner.instruction == token.instruction
  }

  claim if result is some(partner) { partner.side != token.side }
  claim if result is not none {
    any slot in old @slots { identical(slot, result) }
  }

  claim @size == if result is none { old @size + 1 } else { old @size - 1 }

  at = find_slot(@slots, token)
  if @slots[at] is some(partner) {
    if partner.side == token.side { panic("a wire has at most one token in each iteration") }
    remove(edit @slots, at)
    @size -= 1
    @count(token.iteration, -1)
    return partner
  }

  @slots[at] = token
  @size += 1
  @count(token.iteration, 1)
  if @size * 2 > @slots.size { @slots = doubled(@slots) }
  none
}

fn Store.count(edit self, iteration: Size, change: Int) {
  if iteration != @latest_iteration {
    if @latest_count != 0 { @count_by_iteration[@latest_iteration] = @latest_count }
    @latest_iteration = iteration
    @latest_count = @count_by_iteration.swap_remove(iteration) else 0
  }

  @latest_count += change
}

pub fn Store.has_any_in(self, iteration: Size) -> Bool {
  if iteration == @latest_iteration {
    @latest_count != 0
  } else {
    @count_by_iteration.has(iteration)
  }
}

// Returns the waiting tokens, in order of iteration and then of instruction.
pub fn Store.tokens(self) -> List<Token> {
  @slots.filter_map(slot => slot).sorted_by(token => (token.iteration, token.instruction))
}

// Returns the slot that has the token's partner, or else the vacant one where the token belongs.
fn find_slot(slots: [Token?], token: Token) -> Size {
  mask = slots.size - 1
  var at = hash(token) & mask
  loop {
    other = slots[at] else return at
    if other.iteration == token.iteration and other.instruction == token.instruction { return at }
    at = (at + 1) & mask
  }
}

// A search stops at a vacant slot, so each later token whose search would cross the gap moves back
// into it.
fn remove(edit slots: [Token?], removed: Size) {
  mask = slots.size - 1
  var gap = removed, at = (removed + 1) & mask
  while slots[at] is some(token) {
    distance_from_home = (at - hash(token)) & mask
    if distance_from_home >= (at - gap) & mask {
      slots[gap] = token
      gap = at
    }

    at = (at + 1) & mask
  }

  slots[gap] = none
}

fn doubled(slots: [Token?]) -> List<Token?> {
  var larger = List<Token?>.filled(slots.size * 2, none)
  for slot in slots {
    if slot is some(token) { larger[find_slot(larger, token)] = token }
  }

  larger
}

// Tags are mostly consecutive numbers, which would form long runs of slots without this mixing.
fn hash(token: Token) -> Size {
  odd: u64 = 0x9e37_79b9_7f4a_7c15
  key = u64(token.iteration) *% odd +% u64(token.instruction)
  Int(((key *% odd) ^ key.mul_high(odd)) >> 8)
}
