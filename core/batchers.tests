import ../tests/helpers/comparisons { firing_bits }
import ../tests/helpers/probes { bytes_in }
import ../tests/helpers/starts { started }
import ../tests/helpers/wide_graphs { random_fanned_graph, random_wide_graph }
import ./windows { Throttle }

fn batcher_of(wiring: Wiring, matcher: Matcher, is_watched: Bool) -> Batcher {
  Batcher.taking_over(wiring, Layout(wiring, is_watched), matcher, budget: 1 << 30)
    else panic("these graphs are small")
}

test "a batcher can take over after any step, and hand back after any later one" (
  seed: u32,
  handover: u8,
  throttle: u8,
) {
  graph = random_wide_graph(seed, 12)
  var (wiring, matcher) = started(graph, Throttle.of(throttle % 4))
  var fired = List<Firing>(), emitted = List<Emission>(), steps = 0
  while steps < handover % 32 or matcher.is_holding() {
    if matcher.stuck_tokens() is not none { return }
    matcher.fire(wiring, edit fired, edit emitted)
    matcher.slide_window()
    steps += 1
  }

  var batcher = batcher_of(wiring, matcher, is_watched: true)

  // It takes over just if the budget has room for it.
  (layout, budget) = (Layout(wiring, is_watched: true), batcher.bytes())
  expect Batcher.taking_over(wiring, layout, matcher, budget) is not none
  if budget > 0 {
    expect Batcher.taking_over(wiring, layout, matcher, budget - 1) is none
  }

  while batcher.has_ready() and batcher.stuck_tokens() is none {
    var returned = batcher.to_matcher(wiring)
    expect firing_bits(returned.ready) == firing_bits(matcher.ready)

    matcher.fire(wiring, edit fired, edit emitted)
    matcher.slide_window()
    returned.fire(wiring, edit fired, edit emitted)
    returned.slide_window()
    expect firing_bits(returned.ready) == firing_bits(matcher.ready)
    var listed = List<Firing>()
    expect batcher.fire(wiring, :full, edit listed, edit emitted) == fired.size
    expect firing_bits(listed) == firing_bits(fired)
    batcher.slide_window(wiring)
    expect batcher.token_count == matcher.store.size and returned.store.size == matcher.store.size
    expect batcher.window.first == matcher.window.first and batcher.window.end == matcher.window.end
  }

  expect (batcher.stuck_tokens() is none) == (matcher.stuck_tokens() is none)
  expect batcher.has_ready() == not matcher.ready.is_empty()
}

// The limit on memory is only as good as this count.
test "a batcher never holds much more memory than it counts" (seed: u32, throttle: u8) {
  graph = random_fanned_graph(seed, 12)
  (wiring, matcher) = started(graph, Throttle.of(throttle % 4))
  is_watched = each(true, false)
  var batcher = batcher_of(wiring, matcher, is_watched)
  var fired = List<Firing>(), emitted = List<Emission>()
  while batcher.has_ready() and batcher.stuck_tokens() is none {
    (measured, counted) = (bytes_in(batcher.catalog.batches), batcher.catalog.bytes)
    _ = batcher.fire(wiring, if is_watched { :full } else { :brief }, edit fired, edit emitted)
    batcher.slide_window(wiring)
    expect bytes_in(batcher.store) <= 2 * batcher.store.bytes + 2048
    expect bytes_in(batcher.catalog) <= 2 * batcher.catalog.bytes + 2048

    // In a total, what's overcounted could hide what's left out. This leaves out the Maps, since
    // they grow in jumps.
    expect bytes_in(batcher.catalog.batches) - measured <= 2 * (batcher.catalog.bytes - counted)
  }
}
