// Why each output's recording ends up with all its values.

part of runs

spec fn is_output(graph: Graph, instruction: Int, number: Int) -> Bool {
  graph.instructions.get(instruction) is some(one)
    and one.action is :output(output)
    and output.number == number
}

spec fn is_defined(graph: Graph, emission: Emission) -> Bool {
  every at in 0..graph.instructions.size {
    if is_output(graph, at, emission.output.number) {
      identical(stream_to(graph, at).value(emission.iteration), some(emission.value))
    }
  }
}

spec fn times_emitted(emissions: [Emission], number: Int, iteration: Int) -> Int {
  emissions.count(emission => emission.output.number == number and emission.iteration == iteration)
}

spec fn have_recorded(graph: Graph, by_output: [Recording], emissions: [Emission]) -> Bool {
  by_output.size == graph.output_count and every number, recording in by_output {
    (every iteration: Size {
      recording.count(iteration) == times_emitted(emissions, number, iteration)
    })
      and every at in 0..graph.instructions.size {
        if is_output(graph, at, number) { recording.is_from(stream_to(graph, at)) }
      }
  }
}

proof fn outputs_differ(graph: Graph, a: Int, b: Int, number: Int) {
  about is_output(graph, a, number), is_output(graph, b, number)

  require is_output(graph, a, number) and is_output(graph, b, number)

  claim a == b
}

proof fn emits_rightly(wiring: Wiring, firings: [Firing]) {
  require every firing in firings { is_right(wiring, firing) }
  claim every emission in emissions_of(wiring, firings) { is_defined(wiring.graph, emission) }

  prove every firing in firings {
    emission_of(wiring, firing) is not some(emission)
      or is_output(wiring.graph, firing.instruction, emission.output.number)
        and is_defined(wiring.graph, emission)
  }
}

proof fn emits_each_time(wiring: Wiring, firings: [Firing], tag: Tag, number: Int) {
  require is_output(wiring.graph, tag.instruction, number)
  claim times_emitted(emissions_of(wiring, firings), number, tag.iteration)
    == consumed_by(firings, tag)

  if firings.last() is some(last) {
    emits_each_time(wiring, firings[..firings.size - 1], tag, number)
  }
}

proof fn records_all(wiring: Wiring, history: [Firing], by_output: [Recording]) {
  spec graph = wiring.graph

  require is_whole_run(wiring, history)
    and have_recorded(graph, by_output, emissions_of(wiring, history))

  claim every at, instruction in graph.instructions {
    if instruction.action is :output(output) {
      by_output.get(output.number) is some(recording) and recording.is_all_of(stream_to(graph, at))
    }
  } by {
    if instruction.action is :output(output) {
      prove every iteration: Size {
        by_output[output.number].count(iteration)
          == Int(stream_to(graph, at).value(iteration) is not none)
      } by {
        spec tag = Tag { instruction: at, side: :left, iteration }
        emits_each_time(wiring, history, tag, output.number)
      }
    }
  }
}

proof fn leaves_none_waiting(wiring: Wiring, history: [Firing]) {
  require is_whole_run(wiring, history)
  claim every token: Token { not has_no_partner(wiring.graph, token) } by {
    spec tag = tag_of(token)
    prove consumed_by(history, tag) == consumed_by(history, partner_of(tag))
  }
}
