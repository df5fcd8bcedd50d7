// Runs a machine to its end, and collects what reaches each output.

part proofs/runs

import ./accounts { consumed_by, emission_of, emissions_of, has_no_partner, is_right, is_whole_run }
import ./engines { Policy }
import ./graphs { Graph, definitions_of }
import ./machines {
  Machine, RunError, Settings, Statistics, fits, history_of, is_deserved, settings_of, wiring_of,
}
import ./matchers { Emission, Firing }
import ./meanings { Stream }
import ./recordings { Recording }
import ./stores { Tag, Token, partner_of, tag_of }
import ./wirings { Wiring }

// Whether each output has the values that the graph defines for it, in order of iteration.
pub spec fn are_outputs_of(graph: Graph, values_by_output: [List<F64>]) -> Bool {
  every at, instruction in graph.instructions {
    if instruction.action is :output(output) {
      values_by_output.get(output.number) is some(values) and stream_to(graph, at).has_just(values)
    }
  }
}

spec fn stream_to(graph: Graph, instruction: Int) -> Stream {
  operand = if graph.instructions.get(instruction) is some(reader) {
    reader.left
  } else {
    :constant(0.0)
  }

  Stream { wires: definitions_of(graph), operand }
}

spec fn is_for(machine: Machine, graph: Graph, settings: Settings) -> Bool {
  identical(wiring_of(machine).graph, graph) and settings_of(machine) == settings
}

// Whether a machine with this graph and these settings has finished with these statistics.
pub spec fn machine_finished_with(
  graph: Graph,
  settings: Settings,
  statistics: Statistics,
) -> Bool {
  any Machine.is_finished(machine) returned true {
    is_for(machine, graph, settings) and machine.statistics == statistics
  }
}

// Whether such a machine has given this error, as it was loaded or in a step.
pub spec fn machine_failed_with(graph: Graph, settings: Settings, error: RunError) -> Bool {
  (any machines.load(loaded, used, _) failed own {
    identical(loaded, graph) and used == settings and identical(own, error)
  })
    or any machines.advance(machine) failed own {
      is_for(machine, graph, settings) and identical(own, error)
    }
}

// Returns the run's statistics, and each output's values.
pub fn run(graph: Graph, settings: Settings) -> (Statistics, List<List<F64>>) fails RunError {
  claim if succeeds { fits(result.0, settings) and are_outputs_of(graph, result.1) }
  claim if succeeds {
    every token: Token { not has_no_partner(graph, token) }
  }

  claim if fails error { is_deserved(error, graph, settings) }
  claim if succeeds { machine_finished_with(graph, settings, result.0) }
  claim if fails error { machine_failed_with(graph, settings, error) }

  policy = Policy { ..Policy(graph.instructions.size), is_watched: false }
  var machine = machines.load(graph, settings, policy)
  spec wiring = wiring_of(machine)
  var by_output = List.filled(graph.output_count, Recording())
  while not machine.is_finished() {
    invariant have_recorded(graph, by_output, emissions_of(wiring, history_of(machine)))

    spec before = history_of(machine)
    machines.advance(edit machine)
    spec since = history_of(machine)[before.size..]
    proof emits_rightly(wiring, since)
    record(
      edit by_output,
      machine.emitted,
      proof_only(graph),
      proof_only(emissions_of(wiring, before)),
    )
  }

  proof records_all(wiring, history_of(machine), by_output)
  proof leaves_none_waiting(wiring, history_of(machine))
  (machine.statistics, values_of(by_output))
}

inline fn record(
  edit by_output: [Recording],
  emitted: [Emission],
  graph: ProofOnly<Graph>,
  earlier: ProofOnly<List<Emission>>,
) {
  proved require have_recorded(graph, by_output, earlier)
    and every emission in emitted { is_defined(graph, emission) }
  claim have_recorded(graph, by_output, earlier + emitted)

  for done, emission in emitted {
    invariant have_recorded(graph, by_output, earlier + emitted[..done])

    by_output[emission.output.number].add(emission.iteration, emission.value)
  }
}

fn values_of(take by_output: List<Recording>) -> List<List<F64>> {
  spec all = old by_output
  claim result.size == all.size
  claim every number, values in result {
    every stream: Stream {
      if all[number].is_all_of(stream) { stream.has_just(values) }
    }
  }

  var values_by_output = List<List<F64>>()
  for recording in take by_output { values_by_output.push(recordings.in_order(recording)) }

  values_by_output
}
