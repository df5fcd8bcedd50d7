import random

fn token(instruction: Size, side: Side, iteration: Size) -> Token {
  Token { instruction, side, iteration, value: F64(iteration) + 0.5 }
}

test "a token meets only the partner with its own instruction and iteration" {
  var store = Store()
  expect store.meet(token(1, :left, 0)) is none
  expect store.meet(token(1, :right, 1)) is none
  expect store.meet(token(2, :right, 0)) is none
  expect store.meet(token(1, :right, 0)) == token(1, :left, 0)
  expect store.tokens() == [token(2, :right, 0), token(1, :right, 1)]
}

test "iterations that differ only in their high bits don't meet" {
  var store = Store()
  expect store.meet(token(0, :left, 0)) is none
  for bit in 0..56 { expect store.meet(token(0, :right, 1 << bit)) is none }
  expect store.size == 57
}

// A few tags keep the table small, so that searches often wrap around its end. Many make it grow.
test "it agrees with a list that's searched from the start" (seed: u32, tag_count: u8) {
  var rng = random.new(seed), store = Store(), model = List<Token>()
  first = rng.below(1_000_000)
  for serial in 0..400 {
    tag = rng.below(1 + Int(tag_count))
    (instruction, iteration) = (tag % 3, first + tag / 3)
    found = model.find_where(t => t.instruction == instruction and t.iteration == iteration)
    arriving = Token { instruction, side: :left, iteration, value: F64(serial) }
    if found is some(at) {
      expect store.meet(Token { ..arriving, side: :right }) == model.remove(at)
    } else {
      expect store.meet(arriving) is none
      model.push(arriving)
    }

    expect store.size == model.size
    for asked in [iteration, first + rng.below(1 + Int(tag_count) / 3)] {
      expect store.has_any_in(asked) == model.any(t => t.iteration == asked)
    }
  }

  expect store.tokens() == model.sorted_by(t => (t.iteration, t.instruction))
}

test "a steady turnover of tokens needs no more memory" {
  var store = Store()
  for iteration in 0..20_000 {
    _ = store.meet(token(0, :left, iteration))
    if iteration >= 100 {
      expect store.meet(token(0, :right, iteration - 100)) is not none
    }
  }

  expect store.size == 100 and store.slots.size == 256 and store.tally.others.size <= 100
}

test "every token is still found while a large table shrinks" (seed: u32) {
  var rng = random.new(seed), store = Store()
  var iterations = List.filled_by(3000, iteration => iteration)
  for iteration in iterations { _ = store.meet(token(0, :left, iteration)) }
  rng.shuffle(edit iterations)
  for iteration in iterations {
    expect store.meet(token(0, :right, iteration)) == token(0, :left, iteration)
  }

  expect store.slots.size == kept_slot_count
}
