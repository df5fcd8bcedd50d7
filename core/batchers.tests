import ../tests/wide_graphs { random_wide_graph }

fn bits_of(firings: [Firing]) -> List<(Size, Size, u64, u64)> {
  firings.map(f => (f.instruction, f.iteration, f.left.bits(), f.right.bits()))
}

test "a batcher can take over after any step, and hand back after any later one" (
  seed: u32,
  handover: u8,
  throttle: u8,
) {
  graph = random_wide_graph(seed, 12)
  wiring = Wiring(graph)
  var matcher = Matcher(wiring, Window(if throttle % 4 == 0 { none } else { Int(throttle % 4) }))
  for start in graph.starts {
    matcher.send(wiring.destinations_of(start.wire), 0, start.value)
  }

  var fired = List<Firing>(), emitted = List<Emission>(), steps = 0
  while steps < handover % 32 or matcher.is_holding() {
    if matcher.stuck_tokens() is not none { return }
    matcher.fire(wiring, edit fired, edit emitted)
    matcher.slide_window()
    steps += 1
  }

  var batcher = Batcher(wiring, Layout(wiring), matcher, keeps_order: true)
  while batcher.has_ready() and batcher.stuck_tokens() is none {
    var returned = batcher.to_matcher(wiring)
    expect bits_of(returned.ready) == bits_of(matcher.ready)

    matcher.fire(wiring, edit fired, edit emitted)
    matcher.slide_window()
    returned.fire(wiring, edit fired, edit emitted)
    returned.slide_window()
    expect bits_of(returned.ready) == bits_of(matcher.ready)
    var listed = List<Firing>()
    expect batcher.fire(wiring, true, edit listed, edit emitted) == fired.size
    expect bits_of(listed) == bits_of(fired)
    batcher.slide_window(wiring)
    expect batcher.token_count == matcher.store.size and returned.store.size == matcher.store.size
    expect batcher.window.first == matcher.window.first and batcher.window.end == matcher.window.end
  }

  expect (batcher.stuck_tokens() is none) == (matcher.stuck_tokens() is none)
  expect batcher.has_ready() == not matcher.ready.is_empty()
}
