// Runs a large graph in which millions of tokens pile up, so that its memory can be measured.

import dataflow { Machine, Statistics }
import ./loads { Load }
import ./results { timed }

type Way = run | stepped

fn main() -> u8 {
  (way, load) = parse(Env.args()) else {
    Log.line("usage: memory run|stepped HOURS CHAIN_LENGTH")
    return 2
  }

  ((total, statistics), elapsed) = timed(() => if way == :run { run(load) } else { step(load) })
  Console.print(results.line("waves", elapsed, statistics, [("total", total.to_fixed(3))]))
  0
}

fn parse(args: [Setting]) -> (Way, Load)? {
  [way, hours, length] = args else return none
  load = loads.waves(try Size.of(try hours.to_int()), try Size.of(try length.to_int()))
  (try Way.from_name(way), load)
}

fn run(load: Load) -> (F64, Statistics) {
  report = dataflow.run(load.graph)
  (report.values(load.outputs[0])[0], report.statistics)
}

// The output is the last instruction to fire.
fn step(load: Load) -> (F64, Statistics) {
  var machine = Machine(load.graph)
  while not machine.is_finished() { machine.step() }
  (machine.emitted[0].value, machine.statistics)
}
