// Times ten million firings of large graphs, whose waiting tokens are listed after every step.
// Then it times just the lists, in random graphs.

import dataflow { Machine, Settings, Throttle }
import ./loads { Load }

fn main() {
  time("empty", loads.unrolled(20, 250_000), throttle: 1)
  time("shelved", loads.unrolled(20, 250_000), throttle: none)
  time("shorter", loads.unrolled(100, 50_000), throttle: 1)
  time("outrun", loads.outrun(5, 1_000_000, 125), throttle: none)
  for seed in 0..12 { time_calls(seed, throttle: Throttle.of(seed % 3)) }
}

fn time(name: Str, load: Load, throttle: Throttle?) {
  start = Clock.monotonic()
  var machine = Machine(load.graph, Settings { throttle }), listed = 0
  while not machine.is_finished() {
    machine.step()
    listed += machine.waiting_tokens().size
  }

  elapsed = Clock.monotonic() - start
  Console.print(
    "{name}: {elapsed.ms()} ms, {listed} tokens, {machine.statistics.steps} steps, "
      + "{machine.statistics.firings} firings"
  )
}

// Prints the time that the lists took, divided by the number of calls and tokens.
fn time_calls(seed: Int, throttle: Throttle?) {
  var machine = Machine(loads.stretches(seed, 400_000, 3).graph, Settings { throttle })
  var elapsed = 0s, count = 0
  while not machine.is_finished() {
    machine.step()
    start = Clock.monotonic()
    count += 1 + machine.waiting_tokens().size
    elapsed += Clock.monotonic() - start
  }

  Console.print("random: {1000 * elapsed.micros() / count} ns, with seed {seed}")
}
