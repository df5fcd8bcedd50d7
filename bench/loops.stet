// The pieces that the tests and the benchmarks build their graphs from.

import dataflow { Graph, Operand }

// Adds a loop that counts up to `count`, and goes around in `4 + delay` steps. Returns its index,
// and a condition that's true until then.
pub fn add_counter(edit graph: Graph, count: Size, delay: Size = 0) -> (Operand, Operand) {
  variable = graph.start(0.0)
  is_running = graph.less(variable, :constant(F64(count)))
  (index, _) = graph.switch(is_running, variable)
  graph.next(variable, delayed(edit graph, graph.add(index, :constant(1.0)), delay))
  (index, is_running)
}

// Adds a loop that never ends, and goes around in `steps` steps. Returns its variable, which starts
// at 0 and grows by `steps - 1` in each iteration.
pub fn add_endless_loop(edit graph: Graph, steps: Size) -> Operand {
  variable = graph.start(0.0)
  var value = variable
  for _ in 1..steps { value = graph.add(value, :constant(1.0)) }
  graph.next(variable, value)
  variable
}

// Returns `value` after that many more steps.
pub fn delayed(edit graph: Graph, value: Operand, steps: Size) -> Operand {
  var late = value
  for _ in 0..steps { late = graph.add(late, :constant(0.0)) }
  late
}
