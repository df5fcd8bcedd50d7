import random
import ./graphs { Graph }
import ./stores { Side }
import ./wirings { Wiring }

// Every operand has a wire of its own.
fn layout_of_pairs(count: Size) -> Layout {
  var graph = Graph()
  for _ in 0..count { _ = graph.add(graph.start(0.0), graph.start(0.0)) }
  Layout(Wiring(graph), is_watched: true)
}

// Each token arrives in a step of its own.
fn FrameStore.put(edit self, layout: Layout, token: Token) {
  id = @frame_of(layout, token.iteration)
  @frames[id].put(layout, token)
  @rest(id)
  @end_step()
}

test "tokens stay with their own iterations as frames are shelved and reused" (seed: u32) {
  layout = layout_of_pairs(each(70, 2100))  // The larger one is indexed.
  var rng = random.new(seed), store = FrameStore(layout, 120), model = List<List<Token>>()
  for serial in 0..80 {
    at = rng.below(model.size + 1)
    if at == model.size { model.push([]) }
    instruction = [0, 1, 31, 32, 69][rng.below(5)]
    if model[at].any(token => token.instruction == instruction) { continue }

    token = Token {
      instruction,
      side: Side.all[rng.below(2)],
      iteration: 120 + at,
      value: F64(serial),
    }

    store.put(layout, token)
    model[at].push(token)
  }

  for at, tokens in model {
    expect store.tokens_in(layout, 120 + at) == tokens.sorted_by(token => token.instruction)
  }

  expect store.frames.size == 1
}

// The budget is only reviewed between steps, so this is all that limits one of them.
test "a step takes a few frames' worth for each iteration, however often it visits them" (
  seed: u32,
) {
  layout = layout_of_pairs(200)
  var rng = random.new(seed), store = FrameStore(layout, 0)
  count = 1 + rng.below(8)
  for instruction in 0..200 {
    for _ in 0..1 + rng.below(4) {
      iteration = rng.below(min(count, store.end + 1))
      id = store.frame_of(layout, iteration)
      (word, bit) = layout.bit_of(instruction, :left)
      if store.frames[id].presence[word] & bit == 0 {
        store.frames[id].put(layout, Token { instruction, side: :left, iteration, value: 0.0 })
      }

      store.rest(id)
    }
  }

  expect store.bytes <= 3 * count * frame_bytes(layout)
}

test "a frame that a batch needs isn't shelved or retired" {
  layout = layout_of_pairs(1)
  var store = FrameStore(layout, 0)
  busy = store.frame_of(layout, 0)
  store.rest(busy)
  store.frames[busy].batch_count = 1
  expect store.frame_of(layout, 1) != busy
  expect store.is_oldest_busy() and not store.retire_oldest()
}

test "an iteration is retired only if it has no tokens, whether or not it's shelved" {
  layout = layout_of_pairs(1)
  var store = FrameStore(layout, 0)
  store.rest(store.frame_of(layout, 0))
  store.put(layout, Token { instruction: 0, side: :left, iteration: 1, value: 1.0 })
  if each(false, true) { store.rest(store.frame_of(layout, 2)) }
  expect store.retire_oldest() and not store.retire_oldest()
}

test "an idle iteration takes room only for its own tokens" {
  layout = layout_of_pairs(1000)
  var store = FrameStore(layout, 0)
  for iteration in 0..5000 {
    store.put(layout, Token { instruction: 7, side: :left, iteration, value: 1.0 })
  }

  expect store.frames.size == 1 and store.shelves.map(shelf => shelf.values.size).sum() == 4999
}

test "a steady turnover of iterations needs no more memory" {
  layout = layout_of_pairs(1)
  var store = FrameStore(layout, 0)
  for iteration in 0..5000 {
    store.put(layout, Token { instruction: 0, side: :left, iteration, value: F64(iteration) })
    if iteration < 100 { continue }

    id = store.frame_of(layout, iteration - 100)
    edit frame = store.frames[id]
    expect frame.values[layout.slot_of(0, :left)] == F64(iteration - 100)
    (frame.presence[0], frame.token_count) = (0, 0)
    expect store.retire_oldest()
    expect store.shelves.size <= 3 and store.bytes < 2048 + 100 * iteration_bytes
  }
}

test "an iteration keeps its frame when there's no number left for its pattern" {
  layout = layout_of_pairs(2)
  var store = FrameStore(layout, 0)
  store.patterns = List.filled(1 << 16, Pattern(layout, []))
  tokens = List.filled_by(3, iteration => Token {
    instruction: 1,
    side: :left,
    iteration,
    value: F64(iteration),
  })

  for token in tokens { store.put(layout, token) }

  expect store.frames.size == 3
  for token in tokens { expect store.tokens_in(layout, token.iteration) == [token] }
}
