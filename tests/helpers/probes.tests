// Ways to see what a call doesn't return: the memory that a value holds, and a panic.

import dataflow { Output, Report }
import sim
import tasks

// How much memory a value really holds, which is what a copy of it has to allocate.
pub fn bytes_in<T: Owned + Copy>(value: T) -> Int {
  var copies = List<T>()
  copies.reserve(1)
  sim.bytes_allocated(() => copies.push(value))
}

// Whether the report panics when it's asked for this output's values.
pub fn refuses(report: Report, output: Output) -> Bool {
  before = sim.panic_count()
  sim.allow_panics(before + 1)
  _ = tasks.isolated(() => report.values(output).size) catch _ { 0 }
  sim.panic_count() > before
}
