// A simulated tagged-token processor. Build a Graph through calls, and run it to see how much of
// the calculation could happen at once.

pub module

import ./core/engines { Policy }
import ./core/graphs
import ./core/machines
import ./core/matchers
import ./core/operations
import ./core/recordings { Recording }
import ./core/stores
import ./core/windows

// Building a graph.
pub type Graph = graphs.Graph
pub type Operand = graphs.Operand
pub type Output = graphs.Output
pub type BuildError = graphs.BuildError

// Reading a graph back.
pub type Instruction = graphs.Instruction
pub type Action = graphs.Action
pub type Operation = operations.Operation
pub type Start = graphs.Start
pub type Wire = graphs.Wire

// Running a graph.
pub type Settings = machines.Settings
pub type Throttle = windows.Throttle
pub type Statistics = machines.Statistics
pub type RunError = machines.RunError
pub type StoreFull = machines.StoreFull
pub type Stall = machines.Stall

// Watching it run, a step at a time.
pub type Machine = machines.Machine
pub type Firing = matchers.Firing
pub type Emission = matchers.Emission
pub type Token = stores.Token
pub type Side = stores.Side

pub type Report { pub readonly statistics: Statistics, values_by_output: List<List<F64>> }

// Returns the values that reached one of the graph's outputs, in order of iteration.
pub fn Report.values(self, output: Output) -> [F64] {
  require output.number < @values_by_output.size

  @values_by_output[output.number]
}

// Runs a graph until every token has been consumed. The report keeps every output, so to watch a
// run that's very long or may never end, step a Machine instead.
pub fn run(graph: Graph, settings: Settings = Settings {}) -> Report fails RunError {
  policy = Policy { ..Policy(graph.instructions.size), keeps_order: false }
  var machine = machines.load(graph, settings, policy)
  var by_output = List.filled(graph.output_count, Recording())
  while not machine.is_finished() {
    machines.advance(edit machine)
    for emission in machine.emitted {
      by_output[emission.output.number].add(emission.iteration, emission.value)
    }
  }

  var values_by_output = List<List<F64>>()
  for recording in take by_output { values_by_output.push(recordings.in_order(recording)) }
  Report { statistics: machine.statistics, values_by_output }
}
