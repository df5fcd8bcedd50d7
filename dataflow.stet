// A simulated tagged-token processor. Build a Graph through calls, and run it to see how much of
// the calculation could happen at once.

pub module

import ./core/accounts { has_no_partner }
import ./core/graphs
import ./core/machines
import ./core/matchers
import ./core/operations
import ./core/runs
import ./core/stores
import ./core/timings
import ./core/windows

// Building a graph.
pub type Graph = graphs.Graph
pub type Operand = graphs.Operand
pub type Output = graphs.Output
pub type BuildError = graphs.BuildError

// Reading a graph back.
pub type Instruction = graphs.Instruction
pub type Action = graphs.Action
pub type Operation = operations.Operation
pub type Start = graphs.Start
pub type Wire = graphs.Wire

// Running a graph.
pub type Settings = machines.Settings
pub type Throttle = windows.Throttle
pub type Processors = timings.Processors
pub type Latencies = timings.Latencies
pub type Latency = timings.Latency
pub type StepLimit = machines.StepLimit
pub type Statistics = machines.Statistics
pub type RunError = machines.RunError
pub type StoreFull = machines.StoreFull
pub type Stall = machines.Stall
pub type OutOfSteps = machines.OutOfSteps

// Watching it run, a step at a time.
pub type Machine = machines.Machine
pub type Firing = matchers.Firing
pub type Emission = matchers.Emission
pub type Token = stores.Token
pub type Side = stores.Side

pub type Report {
  pub readonly statistics: Statistics,
  outputs: List<Output>,
  values_by_output: List<List<F64>>,
}

// Returns the values that reached one of the graph's outputs, in order of iteration. It panics if
// the output belongs to another graph.
pub fn Report.values(self, output: Output) -> [F64] {
  require @outputs.get(output.number) == output
  claim identical(result, @values_by_output[output.number])

  @values_by_output[output.number]
}

// Runs a graph until every token has been consumed. The report keeps every output, so to watch a
// run that's very long, step a Machine instead. Give one that may never end a `step_limit`.
pub fn run(graph: Graph, settings: Settings = Settings {}) -> Report fails RunError {
  // What the graph defines doesn't depend on the settings. So every run that succeeds gives the
  // same values, and none succeeds if a token could be left without its partner.
  claim if succeeds { runs.are_outputs_of(graph, result.values_by_output) }
  claim if succeeds {
    every token: Token { not has_no_partner(graph, token) }
  }

  claim if succeeds { result.outputs == graphs.outputs_of(graph) }
  claim if fails :stalled(stall) {
    every token in stall.tokens { has_no_partner(graph, token) }
  }

  // It reports just what a machine with this graph and these settings ended with.
  claim if succeeds {
    runs.machine_finished_with(graph, settings, result.statistics)
  }

  claim if fails error { runs.machine_failed_with(graph, settings, error) }

  claim if succeeds and settings.throttle is some(limit) {
    result.statistics.peak_in_flight <= limit
  }

  claim if succeeds and settings.store_capacity is some(capacity) {
    result.statistics.peak_store <= capacity
  }

  claim if fails :store_full(full) {
    settings.store_capacity == full.capacity and full.needed > full.capacity
  }

  claim if succeeds and settings.step_limit is some(limit) { result.statistics.steps <= limit }
  claim if fails :out_of_steps(out) { settings.step_limit == out.statistics.steps }

  (statistics, values_by_output) = runs.run(graph, settings)
  Report { statistics, outputs: graphs.outputs_of(graph), values_by_output }
}
