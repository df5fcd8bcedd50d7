// The matching store, where a token waits for its partner.
//
// It's a hash table on a token's instruction and iteration, with linear probing. A removal closes
// its gap and leaves no tombstone, so the table's size only has to follow the tokens that are
// waiting.

part proofs/stores

import ./tallies { Tally }

pub type Side = left | right

// A value and its tag: the operand that it's addressed to, and the iteration that it belongs to.
pub data Token { instruction: Size, side: Side, iteration: Size, value: F64 }

pub data Tag { instruction: Size, side: Side, iteration: Size }

pub spec fn Tag.is_on(self, token: Token) -> Bool {
  @instruction == token.instruction and @side == token.side and @iteration == token.iteration
}

pub spec fn tag_of(token: Token) -> Tag {
  Tag { instruction: token.instruction, side: token.side, iteration: token.iteration }
}

pub spec fn partner_of(tag: Tag) -> Tag {
  Tag { ..tag, side: if tag.side == :left { :right } else { :left } }
}

// Whether two tokens are for one instruction in one iteration.
pub spec fn go_together(a: Token, b: Token) -> Bool {
  a.iteration == b.iteration and a.instruction == b.instruction
}

// Whether tokens are in order of iteration and then of instruction, so that no two are partners.
pub spec fn are_in_order(tokens: [Token]) -> Bool {
  every j in 0..tokens.size {
    every i in 0..j {
      tokens[i].iteration < tokens[j].iteration
        or tokens[i].iteration == tokens[j].iteration
          and tokens[i].instruction < tokens[j].instruction
    }
  }
}

// At most half of the slots are in use.
pub type Store { slots: List<Token?>, pub readonly size: Size, tally: Tally = Tally() }
  claim is_power_of_two(@slots.size) and can_find_all(@slots) and has_no_pairs(@slots)
  claim @size == count_all(@slots)
  claim every iteration: Size { @tally.get(iteration) == count_in(@slots, iteration) }

  // Its slots, which `tokens` has to go through, follow the tokens that are waiting now.
  claim @slots.size <= max(1024, 16 * @size)

pub spec fn Store.slot_count(self) -> Int { @slots.size }

pub spec fn Store.count(self, tag: Tag) -> Int { count_tagged(@slots, tag) }

pub spec fn Store.has(self, token: Token) -> Bool {
  any slot in @slots { identical(slot, some(token)) }
}

const first_slot_count = 16

// A table this small never shrinks, since a loop may fill and empty it in every iteration.
const kept_slot_count = 1024

pub fn Store.new() -> Store {
  claim result.size == 0 and every token: Token { not result.has(token) }
  claim every tag: Tag { result.count(tag) == 0 }

  Store { slots: List.filled(first_slot_count, none), size: 0 }
}

// Takes out the token's partner and returns it, or else keeps the token until its partner comes.
pub fn Store.meet(edit self, token: Token) -> Token? {
  claim if result is some(partner) {
    go_together(partner, token) and partner.side != token.side and (old self).has(partner)
  }

  // A partner that's waiting is never missed.
  claim if result is none {
    every other: Token {
      if (old self).has(other) { not go_together(other, token) }
    }
  }

  // No other token is lost, copied or changed.
  claim every tag: Tag {
    @count(tag)
      == (old self).count(tag) + match result {
        some(partner) => -Int(tag.is_on(partner))
        none => Int(tag.is_on(token))
      }
  }

  claim every other: Token {
    if @has(other) {
      (old self).has(other) or (result is none and identical(other, token))
    }
  }

  claim @size == if result is none { old @size + 1 } else { old @size - 1 }

  at = find_slot(@slots, token)
  if @slots[at] is some(partner) {
    if partner.side == token.side { panic("a wire has at most one token in each iteration") }
    remove(edit @slots, at)
    @size -= 1
    @tally.add(token.iteration, -1)
    if @slots.size > max(kept_slot_count, 16 * @size) { @slots = resized(@slots, @slots.size / 2) }
    return partner
  }

  @slots[at] = token
  @size += 1
  @tally.add(token.iteration, 1)
  if @size * 2 > @slots.size { @slots = resized(@slots, @slots.size * 2) }
  none
}

pub fn Store.has_any_in(self, iteration: Size) -> Bool {
  claim result == any slot in @slots { slot is some(token) and token.iteration == iteration }
  claim if not result {
    every token: Token {
      if @has(token) { token.iteration != iteration }
    }
  }

  @tally.get(iteration) != 0
}

// Returns the waiting tokens, in order of iteration and then of instruction.
pub fn Store.tokens(self) -> List<Token> {
  claim are_in_order(result)
  claim result.size == @size and every token in result { @has(token) }
  claim every tag: Tag { result.count(token => tag.is_on(token)) == @count(tag) }

  proof present_tokens(@slots)
  tokens = @slots.filter_map(slot => slot).sorted_by(token => (token.iteration, token.instruction))
  proof stay_apart(@slots)
  tokens
}

// Returns the slot that has the token's partner, or else the vacant one where the token belongs.
fn find_slot(slots: [Token?], token: Token) -> Size {
  proved require is_power_of_two(slots.size) and can_find_all(slots)
  claim result < slots.size and is_full_between(slots, home_of(token, slots.size), result)
  claim if slots[result] is some(other) {
    go_together(other, token)
  } else {
    every slot in slots { slot is not some(other) or not go_together(other, token) }
  }

  mask = slots.size - 1
  var at = home_of(token, slots.size)
  spec home = at
  loop {
    invariant every k in 0..slots.size {
      if is_between(home, k, at) { slots[k] is some(other) and not go_together(other, token) }
    }

    proof wraps(at + 1, slots.size)
    other = slots[at] else return at
    if other.iteration == token.iteration and other.instruction == token.instruction { return at }
    at = (at + 1) & mask
  }
}

// A search stops at a vacant slot, so each later token whose search would cross the gap moves back
// into it.
fn remove(edit slots: [Token?], removed: Size) {
  proved require removed < slots.size and is_power_of_two(slots.size)
  proved require can_find_all(slots) and has_no_pairs(slots)
  claim is_permutation(slots, (old slots).with_item_at(removed, none))
  claim can_find_all(slots) and has_no_pairs(slots)

  mask = slots.size - 1
  slots[removed] = none
  proof wraps(removed + 1, slots.size)
  var gap = removed, at = (removed + 1) & mask
  while slots[at] is some(token) {
    invariant 0 <= gap < slots.size and 0 <= at < slots.size and slots[gap] is none
    invariant is_permutation(slots, (old slots).with_item_at(removed, none))
    invariant has_no_pairs(slots) and can_find_all_but_for(slots, gap, at)

    home = home_of(token, slots.size)
    proof wraps(at - home, slots.size)
    proof wraps(at - gap, slots.size)
    proof wraps(at + 1, slots.size)
    if (at - home) & mask >= (at - gap) & mask {
      slots.swap(gap, at)
      gap = at
    }

    at = (at + 1) & mask
  }
}

fn resized(slots: [Token?], slot_count: Size) -> List<Token?> {
  proved require is_power_of_two(slot_count) and has_no_pairs(slots)
  claim result.size == slot_count and can_find_all(result) and has_no_pairs(result)
  claim have_same_tokens(result, slots)

  var moved = List<Token?>.filled(slot_count, none)
  for done, slot in slots {
    invariant have_same_tokens(moved, slots[..done])

    if slot is some(token) { moved[find_slot(moved, token)] = token }
  }

  moved
}

// The slot where a search for a token, or for its partner, starts.
inline fn home_of(token: Token, slot_count: Size) -> Int {
  hash(token.instruction, token.iteration) & (slot_count - 1)
}

// Tags are mostly consecutive numbers, which would form long runs of slots without this mixing.
fn hash(instruction: Size, iteration: Size) -> Size {
  odd: u64 = 0x9e37_79b9_7f4a_7c15
  key = u64(iteration) *% odd +% u64(instruction)
  Int(((key *% odd) ^ key.mul_high(odd)) >> 8)
}
