// What the hash table's claims are made of.

part of stores

spec fn count_all(slots: [Token?]) -> Int { slots.count(slot => slot is not none) }

spec fn count_in(slots: [Token?], iteration: Int) -> Int {
  slots.count(slot => slot is some(token) and token.iteration == iteration)
}

spec fn count_tagged(slots: [Token?], tag: Tag) -> Int {
  slots.count(slot => slot is some(token) and tag.is_on(token))
}

spec fn have_same_tokens(a: [Token?], b: [Token?]) -> Bool {
  count_all(a) == count_all(b)
    and (every iteration: Size { count_in(a, iteration) == count_in(b, iteration) })
    and (every tag: Tag { count_tagged(a, tag) == count_tagged(b, tag) })
    and every slot in a {
      slot is none or any other in b { identical(slot, other) }
    }
}

// Partners never both wait.
spec fn has_no_pairs(slots: [Token?]) -> Bool {
  every i in 0..slots.size {
    every j in 0..slots.size {
      if i != j and slots[i] is some(a) and slots[j] is some(b) { not go_together(a, b) }
    }
  }
}

// Whether `at` is in `from..to`, which may wrap around the table's end.
spec fn is_between(from: Int, at: Int, to: Int) -> Bool {
  if from <= to { from <= at < to } else { from <= at or at < to }
}

spec fn is_full_between(slots: [Token?], from: Int, to: Int) -> Bool {
  every k in 0..slots.size {
    if is_between(from, k, to) { slots[k] is not none }
  }
}

// No search meets a vacant slot before its token.
spec fn can_find_all(slots: [Token?]) -> Bool {
  every i in 0..slots.size {
    if slots[i] is some(token) { is_full_between(slots, home_of(token, slots.size), i) }
  }
}

// The same, except that a token from `next` on may have the gap in its way.
spec fn can_find_all_but_for(slots: [Token?], gap: Int, next: Int) -> Bool {
  every i in 0..slots.size {
    every k in 0..slots.size {
      if slots[i] is some(token) and is_between(home_of(token, slots.size), k, i) {
        slots[k] is not none or (k == gap and next != gap and not is_between(gap, i, next))
      }
    }
  }
}

spec fn is_power_of_two(size: Int) -> Bool { 1 <= size <= 1 << 56 and size & (size - 1) == 0 }

proof fn wraps(at: Int, size: Int) {
  require is_power_of_two(size), -size < at <= size
  claim at & (size - 1) == if at < 0 { at + size } else if at == size { 0 } else { at } by bits
}

proof fn present_tokens(slots: [Token?]) {
  claim slots.filter_map(slot => slot).size == count_all(slots)
  claim every tag: Tag {
    slots.filter_map(slot => slot).count(token => tag.is_on(token)) == count_tagged(slots, tag)
  }
}

proof fn stay_apart(slots: [Token?]) {
  spec tokens = slots.filter_map(slot => slot)

  require has_no_pairs(slots)

  claim every j in 0..tokens.size {
    every i in 0..j { not go_together(tokens[i], tokens[j]) }
  }

  if slots.size > 0 { stay_apart(slots[..slots.size - 1]) }
}

pub proof fn has_what_it_counts(store: Store) {
  claim every tag: Tag {
    store.count(tag) >= 0
      and (store.count(tag) == 0 or any token: Token { tag.is_on(token) and store.has(token) })
  }

  claim store.size == 0 or any token: Token { store.has(token) }
  claim every a: Token {
    every b: Token {
      if store.has(a) and store.has(b) and go_together(a, b) { a.side == b.side }
    }
  }

  prove every slot in store.slots { slot is not some(token) or store.has(token) }
}
