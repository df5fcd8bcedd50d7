// The graphs that the benchmarks are timed on.

import dataflow { Graph, Operand, Output }
import random
import ../demo/tides { Harbor, Term, gull_harbor, tide_graph }
import ./loops { add_counter, add_endless_loop }

pub data Load { graph: Graph, outputs: List<Output> }

// An invented tide, with one iteration for every six minutes.
pub fn tide(term_count: Size, iterations: Size) -> Load {
  var rng = random.new(1), terms = List<Term>()
  for number in 0..term_count {
    period = 10.0 * (4.0 + 24.0 * rng.float())
    terms.push(Term { amplitude: 1.0 / F64(number + 1), period, phase: 6.0 * rng.float() })
  }

  tide_at(Harbor { mean_level: 2.6, terms }, iterations)
}

// The worked example's tide, which takes 71 firings for each hour.
pub fn example_tide(hours: Size) -> Load { tide_at(gull_harbor, hours) }

fn tide_at(harbor: Harbor, iterations: Size) -> Load {
  built = tide_graph(harbor, iterations)
  Load { graph: built.graph, outputs: [built.heights, built.mean] }
}

// Each instruction reads two of the wires just before it. The last few results are carried into the
// next iteration. It doesn't multiply, since that would soon make every value a NaN.
pub fn irregular(size: Size, reach: Size, carried: Size, iterations: Size) -> Load {
  var graph = Graph(), rng = random.new(2)
  (index, is_running) = add_counter(edit graph, iterations)
  variables = List.filled_by(carried, number => graph.start(F64(number)))
  var wires: List<Operand> = [index]
  for variable in variables { wires.push(graph.switch(is_running, variable).0) }
  for _ in 0..size {
    recent = wires.last_items(reach)
    (a, b) = (recent[rng.below(recent.size)], recent[rng.below(recent.size)])
    wires.push(match rng.below(4) {
      0 => graph.add(a, b)
      1 => graph.subtract(a, b)
      2 => graph.min(a, b)
      else => graph.max(a, b)
    })
  }

  for number, variable in variables {
    graph.next(variable, graph.cos(wires[wires.size - 1 - number]))
  }

  output = graph.output(wires[wires.size - 1])
  Load { graph, outputs: [output] }
}

// Each variable is replaced by the mean of its two neighbors, and is output when the loop ends.
pub fn ring(size: Size, iterations: Size) -> Load {
  var graph = Graph()
  (_, is_running) = add_counter(edit graph, iterations)
  variables = List.filled_by(size, number => graph.start(F64(number * number % 101)))
  switched = variables.map(variable => graph.switch(is_running, variable))
  for number, variable in variables {
    sum = graph.add(switched[(number + size - 1) % size].0, switched[(number + 1) % size].0)
    graph.next(variable, graph.multiply(sum, :constant(0.5)))
  }

  outputs = switched.map(((_, final)) => graph.output(final))
  Load { graph, outputs }
}

// Every branch goes its own way in each iteration, so hardly any step is like an earlier one.
pub fn branches(count: Size, iterations: Size) -> Load {
  var graph = Graph()
  (index, _) = add_counter(edit graph, iterations)
  var total = index
  for number in 0..count {
    wave = graph.sin(graph.multiply(index, :constant(F64(number + 2).sqrt())))
    is_low = graph.less(wave, :constant(0.0))
    (low, high) = graph.switch(is_low, wave)
    total = graph.add(total, graph.merge(is_low, graph.sqrt(graph.negate(low)), high))
  }

  output = graph.output(total)
  Load { graph, outputs: [output] }
}

// With no throttle, a great many iterations are in flight, and each has only one token.
pub fn chain(length: Size, iterations: Size) -> Load {
  var graph = Graph()
  var value = add_counter(edit graph, iterations).0
  for _ in 0..length { value = graph.add(value, :constant(1.0)) }
  output = graph.output(value)
  Load { graph, outputs: [output] }
}

// A sum of about half the indexes falls behind its counter. So iterations pile up, and they aren't
// all waiting for the same thing.
pub fn backlog(iterations: Size) -> Load {
  var graph = Graph()
  (index, is_running) = add_counter(edit graph, iterations)
  total = graph.start(0.0)
  (so_far, final) = graph.switch(is_running, total)
  is_wanted = graph.less(graph.sin(graph.multiply(index, :constant(3.0))), :constant(0.0))
  (growing, kept) = graph.switch(is_wanted, so_far)
  (wanted, _) = graph.switch(is_wanted, index)
  graph.next(total, graph.merge(is_wanted, graph.add(growing, wanted), kept))
  output = graph.output(final)
  Load { graph, outputs: [output] }
}

// Adds up those of 20 waves that are above zero, and then passes the total down a chain. The hours
// pile up behind the sum, and hardly any two are waiting for the same things.
pub fn waves(hours: Size, chain_length: Size) -> Load {
  var graph = Graph()
  (hour, is_running) = add_counter(edit graph, hours)
  total = graph.start(0.0)
  (so_far, final) = graph.switch(is_running, total)
  var sum = so_far, last = final
  for k in 2..22 {
    wave = graph.sin(graph.multiply(hour, :constant(F64(k).ln() + F64(k).sqrt())))
    is_up = graph.less(:constant(0.0), wave)
    raised = graph.add(graph.switch(is_up, sum).0, graph.switch(is_up, wave).0)
    sum = graph.merge(is_up, raised, graph.switch(is_up, sum).1)
  }

  graph.next(total, sum)
  for _ in 0..chain_length { last = graph.add(last, :constant(1.0)) }
  output = graph.output(last)
  Load { graph, outputs: [output] }
}

// A loop with an inner one that's unrolled, so that only a tiny part of the graph is ever active.
pub fn unrolled(rounds: Size, inner_rounds: Size) -> Load {
  var graph = Graph()
  (_, is_running) = add_counter(edit graph, rounds)
  x = graph.start(0.3)
  (first, final) = graph.switch(is_running, x)
  var value = first
  for _ in 0..inner_rounds { value = graph.cos(graph.multiply(value, :constant(1.1))) }
  graph.next(x, value)
  output = graph.output(final)
  Load { graph, outputs: [output] }
}

// The same beside a quick loop, whose iterations stay in flight with no tokens in them.
pub fn outrun(rounds: Size, inner_rounds: Size, quick_rounds: Size) -> Load {
  var load = unrolled(rounds, inner_rounds)
  _ = add_counter(edit load.graph, quick_rounds)
  load
}

// A few long loops of random stretches, with few tokens waiting at most times. Each stretch is a
// chain that keeps nothing or a token waiting, or a burst that fills the store for one step.
pub fn stretches(seed: Int, size: Size, rounds: Size) -> Load {
  var graph = Graph(), rng = random.new(seed)
  (_, is_running) = add_counter(edit graph, rounds)
  variables = List.filled_by(1 + rng.below(3), _ => graph.start(0.3))
  for number, variable in variables {
    var value = graph.switch(is_running, variable).0
    while graph.instructions.size < size * (number + 1) / variables.size {
      (first, length, kind) = (value, 1 + rng.below(size / 10), rng.below(4))
      value = graph.negate(value)
      for _ in 0..length {
        match kind {
          0 | 1 => value = graph.negate(value)
          2 => value = graph.min(graph.negate(value), value)
          else => _ = graph.add(first, value)
        }
      }

      if kind == 1 { value = graph.max(value, first) }
    }

    graph.next(variable, value)
  }

  Load { graph, outputs: [] }
}

// A wide branch that's taken just once, beside a narrow one that keeps changing.
pub fn rare_branch(width: Size, iterations: Size) -> Load {
  var graph = Graph()
  (index, _) = add_counter(edit graph, iterations)
  is_low = graph.less(graph.sin(graph.multiply(index, :constant(3.0))), :constant(0.0))
  output = graph.output(graph.switch(is_low, index).0)
  (rare, _) = graph.switch(graph.equal(index, :constant(F64(iterations / 8))), is_low)
  for _ in 0..width { _ = graph.add(rare, rare) }
  Load { graph, outputs: [output] }
}

// Adds a chain of instructions that never fire.
pub fn with_idle(take load: Load, count: Size) -> Load {
  var never_taken = load.graph.switch(load.graph.start(0.0), :constant(0.0)).0
  for _ in 0..count { never_taken = load.graph.negate(never_taken) }
  load
}

// Instructions that are all ready in the first step.
pub fn negates(count: Size) -> Load {
  var graph = Graph()
  x = graph.start(1.0)
  for _ in 0..count { _ = graph.negate(x) }
  Load { graph, outputs: [] }
}

// A loop whose index has `width` readers, with different latencies.
pub fn wide_loop(width: Size, iterations: Size) -> Load {
  var graph = Graph()
  (index, _) = add_counter(edit graph, iterations)
  for _ in 0..width / 2 { _ = [graph.cos(index), graph.add(index, :constant(1.0))] }
  Load { graph, outputs: [] }
}

// Sends 0, 1, 2 and so on to each output, forever. So there's never a report to read them from.
pub fn endless_count(output_count: Size) -> Load {
  var graph = Graph()
  x = add_endless_loop(edit graph, 2)
  for _ in 0..output_count { _ = graph.output(x) }
  Load { graph, outputs: [] }
}
