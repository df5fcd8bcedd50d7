// Random settings to run a graph with.

import dataflow { Latencies, Processors, Settings }
import random

// Picks the processors, the latencies and whether they're pipelined.
pub fn with_random_timing(settings: Settings, seed: u32) -> Settings {
  var rng = random.new(seed)
  limits: List<Processors?> = [none, none, 1, 2, 3, 5, 16, Int.max_value()]
  Settings {
    ..settings,
    processors: limits[rng.below(limits.size)],
    latencies: random_latencies(edit rng),
    pipelined: rng.chance(0.5),
  }
}

fn random_latencies(edit rng: random.Rng) -> Latencies {
  longest = [1, 2, 4, 12][rng.below(4)]
  Latencies {
    add: 1 + rng.below(longest),
    subtract: 1 + rng.below(longest),
    multiply: 1 + rng.below(longest),
    divide: 1 + rng.below(longest),
    min: 1 + rng.below(longest),
    max: 1 + rng.below(longest),
    less: 1 + rng.below(longest),
    less_or_equal: 1 + rng.below(longest),
    equal: 1 + rng.below(longest),
    gate: 1 + rng.below(longest),
    negate: 1 + rng.below(longest),
    abs: 1 + rng.below(longest),
    floor: 1 + rng.below(longest),
    sqrt: 1 + rng.below(longest),
    sin: 1 + rng.below(longest),
    cos: 1 + rng.below(longest),
    switch: 1 + rng.below(longest),
    next: 1 + rng.below(longest),
    output: 1 + rng.below(longest),
  }
}
