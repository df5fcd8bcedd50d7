// Times ten million firings of large graphs, whose waiting tokens are listed after every step.

import dataflow { Machine, Settings, Throttle }
import ./loads { Load }

fn main() {
  time("empty", loads.unrolled(20, 250_000), throttle: 1)
  time("shelved", loads.unrolled(20, 250_000), throttle: none)
  time("shorter", loads.unrolled(100, 50_000), throttle: 1)
}

fn time(name: Str, load: Load, throttle: Throttle?) {
  start = Clock.monotonic()
  var machine = Machine(load.graph, Settings { throttle }), listed = 0
  while not machine.is_finished() {
    machine.step()
    listed += machine.waiting_tokens().size
  }

  elapsed = Clock.monotonic() - start
  Console.print(
    "{name}: {elapsed.ms()} ms, {listed} tokens, {machine.statistics.steps} steps, "
      + "{machine.statistics.firings} firings"
  )
}
