// The worked example: an invented harbor's tide, as a dataflow graph and as a plain loop.

import dataflow { Graph, Latencies, Output }
import math { tau }

// One harmonic term, in meters, hours and radians.
pub data Term { amplitude: F64, period: F64, phase: F64 }

// Radians in an hour.
fn Term.speed(self) -> F64 { tau / @period }

pub data Harbor { mean_level: F64, terms: List<Term> }

// These numbers are invented, so don't sail by them.
pub const gull_harbor = Harbor {
  mean_level: 2.6,
  terms: [
    Term { amplitude: 1.30, period: 12.4, phase: 0.4 },
    Term { amplitude: 0.42, period: 12.0, phase: 1.1 },
    Term { amplitude: 0.25, period: 12.7, phase: 5.9 },
    Term { amplitude: 0.11, period: 11.9, phase: 2.3 },
    Term { amplitude: 0.28, period: 23.9, phase: 3.0 },
    Term { amplitude: 0.19, period: 25.8, phase: 4.2 },
    Term { amplitude: 0.08, period: 24.1, phase: 0.7 },
    Term { amplitude: 0.04, period: 26.9, phase: 1.9 },
    Term { amplitude: 0.07, period: 6.2, phase: 5.1 },
    Term { amplitude: 0.03, period: 4.1, phase: 2.8 },
    Term { amplitude: 0.05, period: 330.0, phase: 3.6 },
    Term { amplitude: 0.06, period: 8800.0, phase: 1.4 },
  ],
}

// Invented times for the tide's arithmetic, in steps.
pub const tide_latencies = Latencies { add: 3, subtract: 3, multiply: 4, divide: 12, cos: 20 }

// `heights` gets a value for each hour, and `mean` gets their mean when the loop ends.
pub data TideGraph { graph: Graph, heights: Output, mean: Output }

// Builds a loop with one iteration for each hour, and a last one that finds that it's done.
pub fn tide_graph(harbor: Harbor, hours: Size) -> TideGraph {
  var graph = Graph()

  // The counter goes around in four steps: less, switch, add and next.
  counter = graph.start(0.0)
  is_running = graph.less(counter, :constant(F64(hours)))
  (hour, _) = graph.switch(is_running, counter)
  hours_done = graph.add(hour, :constant(1.0))
  graph.next(counter, hours_done)

  // The terms are independent, and all fire together. Their sum has to be a chain, since adding
  // them in another order would round differently from the plain loop.
  var height = graph.gate(:constant(harbor.mean_level), hour)
  for term in harbor.terms {
    angle = graph.add(graph.multiply(:constant(term.speed()), hour), :constant(term.phase))
    height = graph.add(height, graph.multiply(:constant(term.amplitude), graph.cos(angle)))
  }

  // The running mean goes around in five steps. So without a throttle the counter draws ahead of
  // it, and the heights pile up in the store.
  mean = graph.start(0.0)
  (mean_so_far, final_mean) = graph.switch(is_running, mean)
  change = graph.divide(graph.subtract(height, mean_so_far), hours_done)
  graph.next(mean, graph.add(mean_so_far, change))

  heights = graph.output(height)
  mean_output = graph.output(final_mean)
  TideGraph { graph, heights, mean: mean_output }
}

// The same arithmetic, one operation at a time.
pub fn plain_height(harbor: Harbor, hour: Size) -> F64 {
  var height = harbor.mean_level
  for term in harbor.terms {
    height += term.amplitude * (term.speed() * F64(hour) + term.phase).cos_full_range()
  }

  height
}
