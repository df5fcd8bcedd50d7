// Compares the machine's results with an interpreter that has a program counter and no tokens.

import dataflow { Settings, Throttle }
import ./helpers/programs { Line, Source, calculate, graph_of, random_program }

type Outcome = finished(List<List<F64>>) | stalled(Int)

fn interpret(program: [Line]) -> Outcome {
  var outputs = List.filled(program.count(line => line is :output(_)), List<F64>())
  var carried = Map<Int, F64>(), iteration = 0
  while iteration == 0 or not carried.is_empty() {
    // A value is none if this iteration skips it.
    var values = List<F64?>(), carrying = Map<Int, F64>(), output = 0
    for line in program {
      if is_stuck(values, line) { return :stalled(iteration) }
      match line {
        :start(value) => values.push(if iteration == 0 { value } else { carried.get(values.size) })
        :compute(operation, a, b) => {
          right = value_of(values, b else :constant(0.0))
          values.push(
            if (value_of(values, a), right) is (some(x), some(y)) {
              calculate(operation, x, y)
            } else {
              none
            }
          )
        }
        :switch(condition, a) => {
          (chosen, value) = (choice(values, condition), value_of(values, a))
          values.push(if chosen == true { value } else { none })
          values.push(if chosen == false { value } else { none })
        }
        :merge(condition, a, b) => values.push(match choice(values, condition) {
          some(true) => value_of(values, a)
          some(false) => value_of(values, b)
          none => none
        })
        :next(variable, a) => if value_of(values, a) is some(value) { carrying[variable] = value }
        :output(a) => {
          if value_of(values, a) is some(value) { outputs[output].push(value) }
          output += 1
        }
      }
    }

    carried = carrying
    iteration += 1
  }

  :finished(outputs)
}

fn value_of(values: [F64?], source: Source) -> F64? {
  match source {
    :value(number) => values[number]
    :constant(value) => value
  }
}

fn choice(values: [F64?], condition: Source) -> Bool? { (try value_of(values, condition)) != 0.0 }

// Whether a line has been given some of what it needs but not all, or something that it can't use.
fn is_stuck(values: [F64?], line: Line) -> Bool {
  match line {
    :compute(_, :value(a), some(:value(b))) | :switch(:value(a), :value(b)) =>
      (values[a] is none) != (values[b] is none)
    :merge(condition, a, b) => [(a, true), (b, false)].any(((branch, side)) => {
      branch is :value(number)
        and (values[number] is not none) != (choice(values, condition) == side)
    })
    else => false
  }
}

fn run_on_machine(program: [Line], throttle: Throttle?) -> Outcome {
  (graph, outputs) = graph_of(program)
  report = dataflow.run(graph, Settings { throttle }) catch :stalled(stall) {
    return :stalled(stall.tokens[0].iteration)
  }

  :finished(outputs.map(output => copy report.values(output)))
}

test "every throttle setting gives the interpreter's outputs, or stalls where it does" (seed: u32) {
  program = random_program(seed)
  expected = interpret(program)
  for throttle in [none, some(1), some(2), some(3), some(7)] {
    expect run_on_machine(program, throttle) == expected
  }
}

test "the random programs include long runs, and stalls in later iterations" {
  outcomes = List.filled_by(200, seed => interpret(random_program(seed)))
  expect outcomes.count(
    outcome => outcome is :finished(outputs) and outputs.any(values => values.size > 5)
  ) >= 50
  expect outcomes.count(outcome => outcome is :stalled(iteration) and iteration > 0) >= 10
}
