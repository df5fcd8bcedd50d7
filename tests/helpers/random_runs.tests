// Random graphs of several kinds, and random settings to run them with.

import dataflow { Graph, Latencies, Processors, Settings }
import random
import ../../bench/loops { add_counter }
import ../../demo/tides { gull_harbor, tide_graph }
import ./programs { graph_of, random_program }
import ./wide_graphs { random_tangle, random_wide_graph }

// The test is run once for each kind: a program with branches, a wide loop that goes around this
// many times, and a tangle.
pub fn each_random_graph(seed: u32, iterations: Size) -> Graph {
  match each(0..3) {
    0 => graph_of(random_program(seed)).0
    1 => random_wide_graph(seed, iterations)
    else => random_tangle(seed)
  }
}

// A loop that may have hundreds of iterations in flight.
pub fn random_long_loop(seed: u32, edit rng: random.Rng) -> Graph {
  match rng.below(3) {
    0 => tide_graph(gull_harbor, rng.below(720)).graph
    1 => two_speeds(rng.below(1500), is_joined: rng.chance(0.5))
    else => random_wide_graph(seed, rng.below(300))
  }
}

// A fast loop draws ahead of a slow one. If they're joined, its tokens pile up in the store.
fn two_speeds(count: Size, is_joined: Bool) -> Graph {
  var graph = Graph()
  (fast, slow) = (add_counter(edit graph, count).0, add_counter(edit graph, count, delay: 8).0)
  if is_joined { _ = graph.output(graph.add(fast, slow)) }
  graph
}

// Picks the processors, the latencies and whether they're pipelined.
pub fn with_random_timing(settings: Settings, seed: u32) -> Settings {
  var rng = random.new(seed)
  limits: List<Processors?> = [none, none, 1, 2, 3, 5, 16, Int.max_value()]
  Settings {
    ..settings,
    processors: limits[rng.below(limits.size)],
    latencies: random_latencies(edit rng),
    pipelined: rng.chance(0.5),
  }
}

fn random_latencies(edit rng: random.Rng) -> Latencies {
  longest = [1, 2, 4, 12][rng.below(4)]
  Latencies {
    add: 1 + rng.below(longest),
    subtract: 1 + rng.below(longest),
    multiply: 1 + rng.below(longest),
    divide: 1 + rng.below(longest),
    min: 1 + rng.below(longest),
    max: 1 + rng.below(longest),
    less: 1 + rng.below(longest),
    less_or_equal: 1 + rng.below(longest),
    equal: 1 + rng.below(longest),
    gate: 1 + rng.below(longest),
    negate: 1 + rng.below(longest),
    abs: 1 + rng.below(longest),
    floor: 1 + rng.below(longest),
    sqrt: 1 + rng.below(longest),
    sin: 1 + rng.below(longest),
    cos: 1 + rng.below(longest),
    switch: 1 + rng.below(longest),
    next: 1 + rng.below(longest),
    output: 1 + rng.below(longest),
  }
}
