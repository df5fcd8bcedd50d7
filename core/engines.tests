import ../bench/loops { add_endless_loop }
import ../tests/helpers/starts { started }
import ./graphs { Graph }
import ./matchers { Emission, Firing }

const budget = 16_000

// Runs a graph with no throttle, and checks that batches are never kept when they're over budget.
// Returns how many of the steps were in batches.
fn steps_in_batches(graph: Graph, steps: Size) -> Int {
  (wiring, matcher) = started(graph, none)
  var engine = Engine.by_token(matcher, none)
  var policy = Policy { next_try: 0, wait: 1, base_bytes: budget, is_watched: each(true, false) }
  var fired = List<Firing>(), emitted = List<Emission>(), count = 0
  for step in 0..steps {
    match edit engine {
      :by_token(by_token, _) => by_token.fire(wiring, edit fired, edit emitted)
      :by_batch(batcher) => {
        _ = batcher.fire(wiring, :brief, edit fired, edit emitted)
        count += 1
      }
    }

    engine.slide_window(wiring)
    engine.review(edit policy, wiring, step, 0)
    if engine is :by_batch(_) { expect engine.window().in_flight() * 8 <= budget }
  }

  count
}

test "a steady loop keeps to batches" {
  var graph = Graph()
  _ = add_endless_loop(edit graph, 3)
  expect steps_in_batches(graph, 10_000) == 10_000 - 3
}

test "a graph with no loop never prepares batches" {
  var graph = Graph()
  var value = graph.start(0.0)
  for _ in 0..20 { value = graph.negate(value) }
  expect steps_in_batches(graph, 20) == 0
}

// Two tokens are live, but ever more iterations are in flight between them.
test "memory doesn't follow the gap between a fast loop and a slow one" {
  var graph = Graph()
  _ = [add_endless_loop(edit graph, 1), add_endless_loop(edit graph, 4)]
  expect 100 < steps_in_batches(graph, 20_000) < 3000
}

test "a long chain with many iterations on it leaves batches, and doesn't take a frame for each" {
  var graph = Graph()
  var value = add_endless_loop(edit graph, 2)
  for _ in 0..100 { value = graph.negate(value) }
  expect 0 < steps_in_batches(graph, 2000) < 100
}
