// A loop that's large enough for a Machine to keep an index of where its tokens are.

import dataflow { Graph, Machine, Output, Settings, Token }
import ../bench/loops { add_counter }

const settings = Settings { throttle: 2 }

// Outputs 6 * i for each i in 0..10. Five copies of i wait while long chains catch up with them.
fn five_chains() -> (Graph, Output) {
  var graph = Graph()
  (i, _) = add_counter(edit graph, 10)
  var value = i
  for _ in 0..5 {
    for _ in 0..600 { value = graph.negate(value) }
    value = graph.add(value, i)
  }

  output = graph.output(value)
  (graph, output)
}

fn machine_midway() -> Machine {
  var machine = Machine(five_chains().0, settings)
  for _ in 0..7225 { machine.step() }
  machine
}

fn tokens_midway() -> List<Token> {
  [4, 5].flat_map(iteration => {
    [1806, 2407, 3008].map(instruction => {
      Token { instruction, side: :right, iteration, value: F64(iteration) }
    })
  })
}

// Steps a machine to its end, and returns what it emits on the way.
fn finish(edit machine: Machine) -> List<F64> {
  var values = List<F64>()
  while not machine.is_finished() {
    machine.step()
    for emission in machine.emitted { values.push(emission.value) }
  }

  values
}

test "a large loop gives its values, and a machine lists the tokens that wait in it" {
  (graph, output) = five_chains()
  report = dataflow.run(graph, settings)
  statistics = report.statistics
  expect graph.instructions.size == 3010
  expect report.values(output) == List.filled_by(10, i => F64(6 * i))
  expect (statistics.steps, statistics.firings, statistics.peak_store) == (15_044, 30_102, 10)
  expect machine_midway().waiting_tokens() == tokens_midway()
}

test "a copy of a large machine goes on from where it was, whatever the original does" {
  var original = machine_midway()
  var saved = copy original
  _ = finish(edit original)
  expect saved.statistics.steps == 7225 and saved.statistics.firings == 14_458
  expect saved.waiting_tokens() == tokens_midway()
  expect finish(edit saved) == [24.0, 30.0, 36.0, 42.0, 48.0, 54.0]

  statistics = dataflow.run(five_chains().0, settings).statistics
  expect original.statistics == statistics and saved.statistics == statistics
}
